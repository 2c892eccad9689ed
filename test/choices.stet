// Proofs with the most lines that could conclude them, through the built server.
import ./load

fn main() { load.run_choices() }

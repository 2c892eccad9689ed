// Removes the deepest block and the largest, through the built server.
import ./load

fn main() { load.run_nested() }

// The longest proof by derived rules, with the most atoms, premises and theorems. It takes about
// a minute.
import ../test/any_size/widest_proof { edit_widest_proof }

fn main() { edit_widest_proof(theorems: 5_000, atoms: 250) }

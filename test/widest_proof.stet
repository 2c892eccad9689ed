// Edits the longest proof by derived rules. slow/widest.stet does so at the other limits.
import ./any_size/widest_proof { edit_widest_proof }

fn main() { edit_widest_proof(theorems: 200, atoms: 5) }

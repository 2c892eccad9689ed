// Spoils the longest proof under a chain of theorems. slow/largest.stet does so at the other
// limits.
import ./any_size/longest_chain { spoil_chain }

fn main() { spoil_chain(theorems: 500, negations: 1) }

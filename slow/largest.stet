// The longest proof, with the deepest formulas and the most theorems. It takes about a minute.
import ../test/any_size/longest_chain { spoil_chain }

fn main() { spoil_chain(theorems: 5_000, negations: 248) }

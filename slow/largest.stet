// The longest proof, with the deepest formulas and the most theorems. It takes about a minute.
import ../test/load

fn main() { load.run(theorems: 5_000, negations: 248) }

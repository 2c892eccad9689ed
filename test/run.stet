// The longest proof, through the built server. slow/largest.stet has the other limits.
import ./load

fn main() { load.run(theorems: 500, negations: 1) }

// The longest proof by derived rules, through the built server. slow/widest.stet has the other
// limits.
import ./load

fn main() { load.run_derived(theorems: 200, atoms: 5) }

// The longest proof by derived rules, with the most atoms, premises and theorems. It takes about
// a minute.
import ../test/load

fn main() { load.run_derived(theorems: 5_000, atoms: 250) }

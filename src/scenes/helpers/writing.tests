// Writes the proofs that scenes start from, and expects each edit to be accepted.
import server/scenarios { TestClient }
import ./routes { insert, state_theorem }

// Inserts each line at the end of the proof, or at the place that follows its reason and a comma.
pub fn write_lines(client: TestClient, name: Str, lines: [(Str, Str)]) {
  for (formula, rest) in lines {
    (reason, place) = rest.cut_text(", ")
    expect insert(client, name, formula, reason, place else "end").status() == 201
  }
}

// Proves a theorem whose statement is `A -> A`.
pub fn prove_same(client: TestClient, name: Str) {
  write_lines(client, name, [("A", "assume"), ("A -> A", "implies_intro L1-L1")])
}

// States a theorem, and proves it in one line by citing another.
pub fn prove_by(client: TestClient, name: Str, statement: Str, cited: Str) {
  expect state_theorem(client, name, statement).status() == 201
  expect insert(client, name, statement, "theorem {cited}").status() == 201
}

pub const swap_lines: List<(Str, Str)> = [
  ("A & B", "assume"),
  ("A", "and_elim L1, inside L1"),
  ("B", "and_elim L1, inside L1"),
  ("B & A", "and_intro L3 L2, inside L1"),
  ("A & B -> B & A", "implies_intro L1-L4"),
]

pub fn prove_swap(client: TestClient) {
  expect state_theorem(client, "swap", "A & B -> B & A").status() == 201
  write_lines(client, "swap", swap_lines)
}

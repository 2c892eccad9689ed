import ./formula { parse }
import ./samples { written }

fn faults(text: Str, premises: [Formula] = []) -> List<Fault?> {
  steps = written(text)
  List.filled_by(steps.size, at => fault(steps, premises, at))
}

test "the law of the excluded middle has no faults" {
  found = faults("""
    ~(A | ~A): assume
      A: assume
        A | ~A: or_intro 2
        (A | ~A) & ~(A | ~A): and_intro 3 1
      ~A: not_intro 2-4
      A | ~A: or_intro 5
      (A | ~A) & ~(A | ~A): and_intro 6 1
    ~~(A | ~A): not_intro 1-7
    A | ~A: double_not 8
    """)
  expect found.all(each => each is none)
}

const two_blocks = """
  A: assume
    B: assume
      A: repeat 1
    B -> A: implies_intro 2-3
  C: assume
    C: repeat 5
  """

// The fault in a seventh line after those six.
fn seventh(line: Str) -> Fault? { faults("{two_blocks}\n{line}")[6] }

test "a line can't be cited once its block has closed, even from a block that's as deep" {
  expect seventh("  C: repeat 5") is none
  expect seventh("C: repeat 5") is some(:in_closed_block(_))
  expect seventh("C: repeat 6") is some(:in_closed_block(_))
  expect seventh("  A: repeat 1") is some(:in_closed_block(_))
  expect seventh("  B -> A: repeat 4") is some(:in_closed_block(_))
}

test "a block can be cited once it has closed, and until the one around it does" {
  expect seventh("A -> B -> A: implies_intro 1-4") is none
  expect seventh("  A -> B -> A: implies_intro 1-4") is none
  expect seventh("C -> C: implies_intro 5-5") is none
  expect seventh("  C -> C: implies_intro 5-6") is some(:block_still_open(_))
  expect seventh("B -> A: implies_intro 2-3") is some(:in_closed_block(_))
}

test "a cited block runs from an assumption to a line directly inside it" {
  expect seventh("A -> B: implies_intro 1-2") is some(:not_a_block(_))
  expect seventh("A -> A: implies_intro 1-3") is some(:not_a_block(_))
  expect seventh("A -> C: implies_intro 1-6") is some(:not_a_block(_))
  expect seventh("C -> A: implies_intro 5-1") is some(:not_a_block(_))
  expect seventh("C -> C: implies_intro 6-6") is some(:not_a_block(_))
}

test "a line can't cite itself or a later one" {
  expect faults("A: repeat 1\nA: repeat 3\nA: repeat 2")[..2]
    .all(each => each is some(:not_earlier(_)))
}

test "a step has to fit its rule or its theorem" {
  expect seventh("  D: repeat 5") == :does_not_follow(:repeat)
  expect seventh("B & C -> B & C: theorem same A -> A") is none
  expect seventh("B -> C: theorem same A -> A") == :does_not_fit("same")
}

test "a derived rule takes lines and blocks that are in reach, and a block as an implication" {
  expect seventh("  C & C: theorem both A, B => A & B of 5 5") is none
  expect seventh("(C -> C) & (A -> B -> A): theorem both A, B => A & B of 1-4 5-6") is none
  expect seventh("C & C: theorem both A, B => A & B of 5-6 5-6") == :does_not_fit("both")
  expect seventh("  C & A: theorem both A, B => A & B of 5 1") is some(:in_closed_block(_))
  expect seventh("  C -> C: theorem same A => A of 5-6") is some(:block_still_open(_))
  expect seventh("  C: theorem same A => A of 7") is some(:not_earlier(_))
  expect seventh("  C -> C: theorem same A -> A of 5") == :does_not_fit("same")
}

test "a premise may stand anywhere, but not an instance of it, and it closes with its block" {
  found = faults(
    """
      not A: premise
      ~B: premise
      C: assume
        ~A: premise
      ~A: repeat 4
      """,
    [parse("D"), parse("~A")],
  )
  expect found == [none, :not_a_premise, none, none, :in_closed_block(Citation { line: 3 })]
}

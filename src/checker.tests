import ./formula { parse }
import ./samples { written }

const swap = """
  A & B: assume
    A: and_elim 1
    B: and_elim 1
    B & A: and_intro 3 2
  A & B -> B & A: implies_intro 1-4
  """

fn swap_progress(text: Str) -> Progress {
  progress(written(text), [], parse("A & B -> B & A"), ["anything"])
}

const needs_nothing: Progress = :complete([Subset.of([])])

test "only the mistaken step is wrong, and those that rest on it point to it" {
  spoiled = swap.replace("A: and_elim", "A: repeat")
  blamed = Standing.unsupported(:wrong_line(1))
  expect standings(written(spoiled), [], Set())
    == [:valid, :wrong(:does_not_follow(:repeat)), :valid, blamed, blamed]
  expect swap_progress(spoiled) == :flawed
}

test "a step with a mistake of its own is wrong, even if it also rests on one" {
  found = standings(written("A: repeat 1\nB: repeat 1"), [], Set())
  expect found[1] == :wrong(:does_not_follow(:repeat))
}

test "a step that rests on a theorem is valid once that's proved" {
  steps = written("B -> B: theorem same A -> A\nC | (B -> B): or_intro 1")
  waiting = Standing.unsupported(:unproved_theorem("same"))
  expect standings(steps, [], Set()) == [waiting, waiting]
  expect standings(steps, [], Set.of(["same"])) == [:valid, :valid]
  expect progress(steps, [], parse("C | (B -> B)"), ["same"]) == :complete([Subset.of([true])])
}

test "a step by a derived rule rests on the lines that it cites as well as on the theorem" {
  steps = written("A: repeat 1\nA: theorem same B => B of 1")
  expect standings(steps, [], Set.of(["same"]))[1] == :unsupported(:wrong_line(0))
  expect standings(steps, [], Set())[1] == :unsupported(:unproved_theorem("same"))
  expect progress(steps, [], parse("A"), ["same"]) == :flawed
}

test "lines that the conclusion doesn't use don't count against it" {
  expect swap_progress(swap) == needs_nothing
  expect swap_progress("{swap}\nZ: repeat 1\nZ: theorem anything A") == needs_nothing
}

test "any line outside every block that states the theorem can complete its proof" {
  expect swap_progress("") == :no_conclusion
  expect swap_progress("A & B -> B & A: assume\n  A & B -> B & A: repeat 1") == :no_conclusion
  expect swap_progress("{swap}\nA & B -> B & A: repeat 4") == needs_nothing
}

test "a proof has one way for each set of theorems that would prove it" {
  steps =
    written("A: theorem a A\nA: repeat 1\nA: repeat\nA: theorem b A => A of 1\nA: theorem b A")
  ways: List<Subset> = [[true, false], [true, true], [false, true]].map(way => Subset.of(way))
  expect progress(steps, [], parse("A"), ["a", "b"]) == :complete(ways)
}

test "a line that rests on an unproved theorem and a wrong step is no better than a wrong one" {
  steps = written("A: theorem a A\nA: repeat\nA: theorem a A => A of 2")
  found = standings(steps, [], Set())
  expect found[0] == found[2] and conclusion(steps, parse("A"), found) == 0
}

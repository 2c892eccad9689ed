import ./samples { assumed, worded }

// A line that was rewritten from A to B, as version 2.
fn rewritten() -> Line {
  var line = Line { id: LineId { serial: 1 }, level: 0, wording: assumed("A") }
  expect line.rewrite(1, assumed("B")) == :merged
  line
}

test "two people who make the same rewrite don't compete, however they spell it" {
  var line = rewritten()
  expect line.rewrite(1, assumed("( B )")) == :merged and line == rewritten()

  for text in ["~C", "not C"] { expect line.rewrite(1, assumed(text)) == :disputed }
  expect line.rivals == [assumed("~C")] and line.version == 3
}

test "a rewrite from before a settlement starts a new dispute" {
  var line = rewritten()
  _ = line.rewrite(1, assumed("C"))
  line.settle(3, :current)
  expect line.wording == assumed("B")
  expect line.rewrite(3, assumed("D")) == :disputed
}

test "a rewrite needs a version that the line has had, and can't change its kind" {
  var line = rewritten()
  step = worded("B", :theorem("same", []))
  expect line.rewrite(3, assumed("C")) fails :unknown_version
  expect line.rewrite(each(1, 2), step) fails :changes_kind
  expect line == rewritten()
}

test "a line keeps ten rivals, and a settlement has to name one of them" {
  var line = rewritten()
  expect line.settle(2, :current) fails :not_disputed
  for number in 1..=10 { expect line.rewrite(1, assumed("C{number}")) == :disputed }
  expect line.rewrite(1, assumed("D")) fails :too_many_rivals

  expect line.settle(12, :rival(each(Int.min_value(), 0, 11))) fails :unknown_rival
  line.settle(12, :rival(10))
  expect line.wording == assumed("C10")
}

test "a wording from before derived rules is kept whole, and a theorem's has no citations" {
  links: List<Link> = [Link { line: LineId { serial: 1 } }]
  (was, now): (JustificationV1, Justification) = each(
    (:assume, :assume),
    (:inference(:repeat, links), :inference(:repeat, links)),
    (:theorem("same"), :theorem("same", [])),
  )

  saved = WordingV1 { source: Source("A"), justification: was, author: "ann", cited_edition: 2 }
  expect Wording.upgrade(saved) == Wording { ..worded("A", now), cited_edition: 2 }
}

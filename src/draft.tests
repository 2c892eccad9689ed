import ./line { Justification, Link }
import ./numbering { numbered }
import ./samples { assumed, worded }

fn repeated(text: Str, line: LineId) -> Wording {
  worded(text, :inference(:repeat, [Link { line }]))
}

// Each line's formula and the numbers that it cites, after a dot for each level.
fn Draft.shown(self) -> Text {
  steps = numbered(self, Map())
  List
    .filled_by(steps.size, at => {
      cited = steps[at].citations().map(citation => "({citation.line + 1})").join("")
      "{".".repeat(steps[at].level)}{@lines[at].wording.source.text}{cited}"
    })
    .join(" ")
}

// A block that assumes A, and has a line B that cites it.
fn one_block() -> (Draft, LineId, LineId) {
  var draft = Draft()
  a = draft.insert(:end, assumed("A"))
  b = draft.insert(:inside(a), repeated("B", a))
  (draft, a, b)
}

test "a line goes where it's put, and citations follow the lines that it pushes down" {
  (start, a, b) = one_block()
  (place, expected) = each(
    (Place.end, "A .B(1) X(2)"),
    (Place.before(a), "X(3) A .B(2)"),
    (Place.after(a), "A .B(1) X(2)"),
    (Place.inside(a), "A .B(1) .X(2)"),
    (Place.before(b), "A .X(3) .B(1)"),
    (Place.after(b), "A .B(1) .X(2)"),
  )

  var draft = copy start
  _ = draft.insert(place, repeated("X", b))
  expect draft.shown() == expected
}

test "a new assumption doesn't take in the lines after it" {
  var (draft, _, b) = one_block()
  c = draft.insert(:before(b), assumed("C"))
  _ = draft.insert(:inside(c), repeated("D", c))
  expect draft.shown() == "A .C ..D(2) .B(1)"
}

test "an insertion has to name lines that are there" {
  var (draft, a, b) = one_block()
  missing = LineId { serial: 3 }
  expect draft.insert(:after(missing), repeated("X", a)) fails :unknown_line
  expect draft.insert(:end, repeated("X", missing)) fails :unknown_line
  expect draft.insert(:inside(b), repeated("X", a)) fails :not_a_block
  expect draft.shown() == "A .B(1)"
}

test "a proof has at most 1,000 lines" {
  var draft = Draft()
  for _ in 0..1_000 { _ = draft.insert(:end, assumed("A")) }
  expect draft.insert(:end, assumed("A")) fails :too_many_lines
}

test "a citation has one spelling" {
  for text in ["L7", "L3-L12"] { expect Link.read(text)?.text() == text }
  for text in ["", "7", "L", "l7", "L07", "L+7", "L-7", "L3-", "L1-L2-L3"] {
    expect Link.read(text) is none
  }
}

test "a moved line takes its block with it, and every citation follows" {
  var (draft, a, b) = one_block()
  c = draft.insert(:end, assumed("C"))
  d = draft.insert(:inside(c), repeated("D", b))

  draft.move(c, :before(a))
  expect draft.shown() == "C .D(4) A .B(3)"
  draft.move(c, :after(b))
  expect draft.shown() == "A .B(1) .C ..D(2)"
  draft.move(b, :inside(c))
  expect draft.shown() == "A .C ..D(4) ..B(1)"
  draft.move(d, :after(a))
  expect draft.shown() == "A .C ..B(1) D(3)"
  draft.move(c, :end)
  expect draft.shown() == "A D(4) C .B(1)"
}

test "a block can't be moved into itself" {
  var (draft, a, b) = one_block()
  expect draft.move(a, each(Place.inside(a), :after(a), :before(b), :after(b))) fails :into_itself
  expect draft.shown() == "A .B(1)"
}

test "a line can't be removed while anything depends on it" {
  var (draft, a, b) = one_block()
  c = draft.insert(:end, repeated("C", b))
  expect draft.remove(a, 1) fails :block_not_empty
  expect draft.remove(b, 1) fails :line_is_cited

  _ = draft.rewrite(c, 1, repeated("C", c))
  _ = draft.rewrite(c, 1, repeated("D", b))
  expect draft.remove(b, 1) fails :line_is_cited
  expect draft.remove(c, 3) fails :disputed

  draft.settle(c, 3, :current)
  draft.remove(b, 1)
  expect draft.shown() == "A C(2)"
  expect draft.remove(c, 1) fails :out_of_date
  draft.remove(c, 4)
  expect draft.shown() == "A"
}

test "a removed line's id isn't given to another" {
  var (draft, a, b) = one_block()
  draft.remove(b, 1)
  expect draft.insert(:end, repeated("C", a)) != b
  expect draft.rewrite(b, 1, repeated("D", a)) fails :unknown_line
}

test "a block is removed with all that's inside it, and the other lines stay as they were" {
  var (draft, a, b) = one_block()
  _ = draft.insert(:end, repeated("Z", b))
  others = copy draft.lines
  c = draft.insert(each(Place.before(a), :before(b), :inside(a), :end), assumed("C"))
  d = draft.insert(:inside(c), assumed("D"))
  e = draft.insert(:inside(d), repeated("E", c))
  f = draft.insert(:inside(c), repeated("F", e))
  _ = draft.rewrite(e, 1, repeated("E", f))

  draft.remove_block(c, 9, may_settle: false)
  expect draft.lines == others and draft.version == 10
  expect draft.insert(:end, assumed("G")).serial == 8
}

test "a block's removal needs the current version, and then an assumption" {
  var (draft, a, b) = one_block()
  (was, missing) = (copy draft, LineId { serial: 3 })
  expect draft.remove_block(each(a, b, missing), each(2, 4), may_settle: true) fails :out_of_date
  expect draft.remove_block(missing, 3, may_settle: true) fails :unknown_line
  expect draft.remove_block(b, 3, may_settle: true) fails :not_a_block
  expect draft == was
}

test "a block stays while a line outside it, or that line's rival, cites any of it" {
  var (draft, a, b) = one_block()
  z = draft.insert(:end, assumed("Z"))
  c = draft.insert(each(Place.before(a), :after(a)), repeated("C", z))
  link = each(Link { line: a }, Link { line: b }, Link { assumption: a, line: z })
  justification = each(Justification.inference(:repeat, [link]), :theorem("t", [link]))
  if each(true, false) { _ = draft.rewrite(c, 1, repeated("D", z)) }
  _ = draft.rewrite(c, 1, worded("E", justification))

  was = copy draft
  expect draft.remove_block(a, was.version, may_settle: each(true, false)) fails :line_is_cited
  expect draft == was
}

test "only someone who may settle a dispute can remove it with its block" {
  var (draft, a, b) = one_block()
  c = draft.insert(:end, assumed("C"))
  is_assumption = each(true, false)
  for text in ["X", "Y"] {
    _ = if is_assumption {
      draft.rewrite(a, 1, assumed(text))
    } else {
      draft.rewrite(b, 1, repeated(text, a))
    }
  }

  draft.remove_block(c, 6, may_settle: false)
  was = copy draft
  expect draft.remove_block(a, 7, may_settle: false) fails :disputed
  expect draft == was

  draft.remove_block(a, 7, may_settle: true)
  expect draft.lines.is_empty()
}

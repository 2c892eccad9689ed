import ./samples { grouped }

fn regrouped(text: Str) -> Text { grouped(parse(text)) }

test regrouped {
  "~A & B | C -> D"            => "(((~A & B) | C) -> D)"
  "A -> B | C & ~D"            => "(A -> (B | (C & ~D)))"
  "A -> B -> C"                => "(A -> (B -> C))"
  "A & B & C"                  => "((A & B) & C)"
  "A | B | C"                  => "((A | B) | C)"
  " ~ ( A|B ) "                => "~(A | B)"
  "¬A ∧ B ∨ C → D"             => "(((~A & B) | C) -> D)"
  "not A and B or C implies D" => "(((~A & B) | C) -> D)"
  "nothing or order_2"         => "(nothing | order_2)"
}

fn bad_column(text: Str) -> Int? {
  _ = parse(text) catch Malformed.unexpected(column) { return column }
  none
}

test bad_column {
  ""         => 1
  "A &"      => 4
  "A B"      => 3
  "(A | B"   => 7
  "A)"       => 2
  "A & or"   => 5
  "1A"       => 1
  "¬A ∧ ∧ B" => 6
  "A <-> B"  => 3
}

test "the deepest formulas that fit are read, and a longer one is refused" {
  expect parse("~".repeat(499) + "A") succeeds
  expect parse("(".repeat(249) + "A" + ")".repeat(249)) == :atom("A")
  expect parse("(".repeat(500)) fails :unexpected(501)
  expect parse("~".repeat(500) + "A") fails :too_long
}

test "any text is either refused, or read the same way again once it's fully grouped" (text: Str) {
  formula = parse(each(text, "A & ~{text}", "({text}A) -> B")) catch _ { return }
  if grouped(formula).size <= max_bytes { expect parse(grouped(formula)) == formula }
}

// Writes only the parentheses that README.md's order of connectives calls for. `tightness` is how
// tightly the formula has to bind, from 0 for "implies" to 3 for "not".
fn plainly(formula: Formula, tightness: Int, words: [Str]) -> Text {
  (own, text): (Int, Text) = match formula {
    :atom(name) => (3, name)
    :negation(a) => (3, "{words[3]}{plainly(a, 3, words)}")
    :conjunction(a, b) => (2, "{plainly(a, 2, words)}{words[2]}{plainly(b, 3, words)}")
    :disjunction(a, b) => (1, "{plainly(a, 1, words)}{words[1]}{plainly(b, 2, words)}")
    :implication(a, b) => (0, "{plainly(a, 1, words)}{words[0]}{plainly(b, 0, words)}")
  }

  if own < tightness { "({text})" } else { text }
}

// Every formula with this many connectives. Its atoms all differ, and begin with `atom`.
fn shapes(connectives: Int, atom: Str) -> List<Formula> {
  if connectives == 0 { return [:atom(atom)] }
  var found = shapes(connectives - 1, atom).map(a => Formula.negation(a))
  for on_left in 0..connectives {
    for a in shapes(on_left, "{atom}a") {
      for b in shapes(connectives - 1 - on_left, "{atom}_2") {
        found.extend([:conjunction(a, b), :disjunction(a, b), :implication(a, b)])
      }
    }
  }

  found
}

// The proofs take the parser's word for what a formula means.
test "every formula with up to four connectives is read as it's meant, in each spelling" {
  words: List<Str> =
    each(["->", "|", "&", "~"], ["→", "∨", "∧", "¬"], [" implies ", " or ", " and ", "not "])
  for connectives in 0..=4 {
    for formula in shapes(connectives, "not_") {
      expect parse(plainly(formula, 0, words)) == formula
    }
  }
}

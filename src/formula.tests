import ./samples { grouped }

fn regrouped(text: Str) -> Text { grouped(parse(text)) }

test regrouped {
  "~A & B | C -> D"            => "(((~A & B) | C) -> D)"
  "A -> B | C & ~D"            => "(A -> (B | (C & ~D)))"
  "A -> B -> C"                => "(A -> (B -> C))"
  "A & B & C"                  => "((A & B) & C)"
  "A | B | C"                  => "((A | B) | C)"
  " ~ ( A|B ) "                => "~(A | B)"
  "¬A ∧ B ∨ C → D"             => "(((~A & B) | C) -> D)"
  "not A and B or C implies D" => "(((~A & B) | C) -> D)"
  "nothing or order_2"         => "(nothing | order_2)"
}

fn bad_column(text: Str) -> Int? {
  _ = parse(text) catch Malformed.unexpected(column) { return column }
  none
}

test bad_column {
  ""         => 1
  "A &"      => 4
  "A B"      => 3
  "(A | B"   => 7
  "A)"       => 2
  "A & or"   => 5
  "1A"       => 1
  "¬A ∧ ∧ B" => 6
  "A <-> B"  => 3
}

test "the deepest formulas that fit are read, and a longer one is refused" {
  expect parse("~".repeat(499) + "A") succeeds
  expect parse("(".repeat(249) + "A" + ")".repeat(249)) == :atom("A")
  expect parse("(".repeat(500)) fails :unexpected(501)
  expect parse("~".repeat(500) + "A") fails :too_long
}

test "any text is either refused, or read the same way again once it's fully grouped" (text: Str) {
  formula = parse(each(text, "A & ~{text}", "({text}A) -> B")) catch _ { return }
  if grouped(formula).size <= max_bytes { expect parse(grouped(formula)) == formula }
}

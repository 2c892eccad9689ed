import ./formula { parse }

// Commas separate the citations, and "A => B" is a block from A to B.
fn gives(rule: Rule, cited: Str, goal: Str) -> Bool {
  texts = cited.split(',').filter(text => not text.is_empty())
  formulas = texts.map(text => text.split_text("=>").map(half => parse(half)))
  evidence = formulas.map(each => {
    if each is [assumed, reached] {
      Evidence.derivation(assumed, reached)
    } else {
      Evidence.fact(each[0])
    }
  })

  follows(rule, evidence, parse(goal))
}

// Many of the refused steps are true, but aren't what their rule gives.
test gives {
  :repeat, "A & B", "A & B"              => true
  :repeat, "A & B", "B & A"              => false
  :repeat, "A, A", "A"                   => false
  :and_intro, "A, B", "A & B"            => true
  :and_intro, "A, B", "B & A"            => true
  :and_intro, "A, B", "A & A"            => false
  :and_intro, "A", "A & A"               => false
  :and_elim, "A & B", "A"                => true
  :and_elim, "A & B", "B"                => true
  :and_elim, "A & B & C", "A"            => false
  :and_elim, "A | B", "A"                => false
  :or_intro, "A", "A | B"                => true
  :or_intro, "A", "B | A"                => true
  :or_intro, "A", "B | ~B"               => false
  :or_elim, "A | B, A => C, B => C", "C" => true
  :or_elim, "A | B, B => C, A => C", "C" => true
  :or_elim, "A | B, A => C, A => C", "C" => false
  :or_elim, "A | B, A => C, B => D", "C" => false
  :or_elim, "A | B, A -> C, B -> C", "C" => false
  :implies_intro, "A => B", "A -> B"     => true
  :implies_intro, "A => B", "B -> A"     => false
  :implies_intro, "B", "A -> B"          => false
  :implies_elim, "A -> B, A", "B"        => true
  :implies_elim, "A, A -> B", "B"        => true
  :implies_elim, "A -> B, B", "A"        => false
  :implies_elim, "A => B, A", "B"        => false
  :not_intro, "A => B & ~B", "~A"        => true
  :not_intro, "A => ~B & B", "~A"        => true
  :not_intro, "A => B & ~C", "~A"        => false
  :not_intro, "~A => B & ~B", "A"        => false
  :not_elim, "A, ~A", "B"                => true
  :not_elim, "~A, A", "B"                => true
  :not_elim, "A, ~B", "A"                => false
  :double_not, "~~A", "A"                => true
  :double_not, "A", "~~A"                => false
}

test "no rule gives anything from nothing" { expect not gives(each(Rule.all), "", "A -> A") }

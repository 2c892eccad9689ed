import ./formula { parse }

fn may_cite(line: Str, statement: Str) -> Bool { is_instance(parse(line), parse(statement)) }

test may_cite {
  "A | ~A", "A | ~A"                 => true
  "(P -> Q) | ~(P -> Q)", "A | ~A"   => true
  "B & A -> A & B", "A & B -> B & A" => true
  "P & P -> P & P", "A & B -> B & A" => true
  "P | ~Q", "A | ~A"                 => false
  "P & ~P", "A | ~A"                 => false
  "P | P", "A | ~A"                  => false
  "A", "A -> A"                      => false
}

test "a statement is an instance of itself" (statement: Formula) {
  expect is_instance(statement, statement)
}

import ./formula { parse }
import ./samples { sequent }

fn may_cite(line: Str, statement: Str) -> Bool { gives(sequent(statement), [], parse(line)) }

test may_cite {
  "A | ~A", "A | ~A"                 => true
  "(P -> Q) | ~(P -> Q)", "A | ~A"   => true
  "B & A -> A & B", "A & B -> B & A" => true
  "P & P -> P & P", "A & B -> B & A" => true
  "P | ~Q", "A | ~A"                 => false
  "P & ~P", "A | ~A"                 => false
  "P | P", "A | ~A"                  => false
  "A", "A -> A"                      => false
}

test "a statement is an instance of itself" (statement: Formula) {
  expect gives(Sequent { statement }, [], statement)
}

fn is_right_use(step: Str, theorem: Str) -> Bool {
  used = sequent(step)
  gives(sequent(theorem), used.premises.map(each => Evidence.fact(each)), used.statement)
}

test is_right_use {
  "P -> Q & R, ~(Q & R) => ~P", "A -> B, ~B => ~A"           => true
  "~(Q & R), P -> Q & R => ~P", "A -> B, ~B => ~A"           => true
  "B -> A, ~A => ~B", "A -> B, ~B => ~A"                     => true
  "P -> Q, ~Q => ~Q", "A -> B, ~B => ~A"                     => false
  "P -> Q, ~R => ~P", "A -> B, ~B => ~A"                     => false
  "P, ~P => Q & R", "A, ~A => B"                             => true
  "P, ~R => Q", "A, ~A => B"                                 => false
  "P, Q => P", "A, B => A"                                   => true
  "P, Q => Q", "A, B => A"                                   => true
  "P, Q => P", "A, A => A"                                   => false
  "P | Q, P -> R, Q -> R => R", "A | B, A -> C, B -> C => C" => true
  "P -> R, P | Q, Q -> R => R", "A | B, A -> C, B -> C => C" => false
  "P | Q, Q -> R, P -> R => R", "A | B, A -> C, B -> C => C" => false
}

test "an implication can't stand in for a missing or an extra citation" {
  expect not is_right_use("P -> Q => ~Q -> ~P", "A -> B, ~B => ~A")
  expect not is_right_use("P -> P", "A => A")
  expect not is_right_use("P => P", "A -> A")
  expect not is_right_use("P, Q => R", "A => B")
}

test "a block and the implication that it counts as can stand for one atom" {
  (p, q) = (parse("P"), parse("Q"))
  (same, converse) = (parse("P -> Q"), parse("Q -> P"))
  (block, repeated) = (Evidence.derivation(p, q), sequent("A, A, A => A"))
  expect gives(repeated, [block, :fact(same), block], same)
  expect gives(repeated, [:fact(same), block, block], same)
  expect not gives(repeated, [block, block, block], converse)
  expect not gives(repeated, [:fact(converse), block, block], converse)
  expect not gives(repeated, [block, :derivation(p, p), block], same)
  expect not gives(sequent("A & B => A"), [block], p)
}

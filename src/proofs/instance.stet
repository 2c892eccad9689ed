// Why the guessed substitution fits, if any does.
part of instance

spec fn has_atom(formula: Formula, name: Text) -> Bool {
  match formula {
    :atom(own) => own == name
    :negation(inner) => has_atom(inner, name)
    :conjunction(left, right) | :disjunction(left, right) | :implication(left, right) =>
      has_atom(left, name) or has_atom(right, name)
  }
}

proof fn fits_alike(formula: Formula, statement: Formula, one: Substitution, other: Substitution) {
  require is_substituted(formula, statement, one)
  require every name: Text {
    if has_atom(statement, name) { other.get(name) == one.get(name) }
  }

  claim is_substituted(formula, statement, other)
}

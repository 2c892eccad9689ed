// What formulas mean. The claims use this, and the program never does.
import ./formula { Formula, Sequent }

// One row of a truth table.
pub spec data World { true_atoms: List<Text> }

pub spec fn holds(formula: Formula, world: World) -> Bool {
  match formula {
    :atom(name) => world.true_atoms.has(name)
    :negation(inner) => not holds(inner, world)
    :conjunction(left, right) => holds(left, world) and holds(right, world)
    :disjunction(left, right) => holds(left, world) or holds(right, world)
    :implication(left, right) => not holds(left, world) or holds(right, world)
  }
}

pub spec fn all_hold(formulas: [Formula], world: World) -> Bool {
  every formula in formulas { holds(formula, world) }
}

// Whether the statement is true in every row where all of the premises are.
pub spec fn entails(premises: [Formula], statement: Formula) -> Bool {
  every world: World {
    if all_hold(premises, world) { holds(statement, world) }
  }
}

pub spec fn is_sound(sequent: Sequent) -> Bool { entails(sequent.premises, sequent.statement) }

// A line may cite a theorem for any instance of it: its statement, with a formula for each atom.
import ./formula { Formula }
import ./truth { World, holds, is_tautology }

type Substitution = Map<Text, Formula>

pub fn is_instance(formula: Formula, statement: Formula) -> Bool {
  claim if result and is_tautology(statement) { is_tautology(formula) }

  var substitution = Substitution()
  guess(formula, statement, edit substitution)
  fits(formula, statement, substitution)
}

// Gives each atom the part of the formula that's in its place. `fits` judges the guess.
fn guess(formula: Formula, statement: Formula, edit substitution: Substitution) {
  match (statement, formula) {
    (:atom(name), _) => substitution[name] = formula
    (:negation(pattern), :negation(inner)) => guess(inner, pattern, edit substitution)
    (:conjunction(first, second), :conjunction(left, right))
        | (:disjunction(first, second), :disjunction(left, right))
        | (:implication(first, second), :implication(left, right)) => {
      guess(left, first, edit substitution)
      guess(right, second, edit substitution)
    }
    else => {}
  }
}

fn fits(formula: Formula, statement: Formula, substitution: Substitution) -> Bool {
  claim every world: World {
    if result {
      holds(formula, world) == holds(statement, seen_through(substitution, world))
    }
  }

  match (statement, formula) {
    (:atom(name), _) => substitution.get(name) == formula
    (:negation(pattern), :negation(inner)) => fits(inner, pattern, substitution)
    (:conjunction(first, second), :conjunction(left, right))
      | (:disjunction(first, second), :disjunction(left, right))
      | (:implication(first, second), :implication(left, right)) =>
        fits(left, first, substitution) and fits(right, second, substitution)
    else => false
  }
}

// The world in which each atom is as true as the formula that replaces it.
spec fn seen_through(substitution: Substitution, world: World) -> World {
  claim every name, formula in substitution { result.true_atoms.has(name) == holds(formula, world) }

  World {
    true_atoms: substitution.keys().filter(name => {
      substitution.get(name) is some(formula) and holds(formula, world)
    }),
  }
}

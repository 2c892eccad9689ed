// A line may cite a theorem for any instance of it: its premises and its statement, with one
// formula for each atom throughout.
part proofs/instance

import ./formula { Formula, Sequent }
import ./truth { World, all_hold, holds, is_sound, is_tautology }

type Substitution = Map<Text, Formula>

// Whether a theorem, used as a rule, gives `goal` from what's cited.
pub fn gives(theorem: Sequent, cited: [Formula], goal: Formula) -> Bool {
  // A sound theorem never leads from true citations to a false conclusion.
  claim every world: World {
    if result and is_sound(theorem) and all_hold(cited, world) { holds(goal, world) }
  }

  // Two citations may come in either order, and any other number follow the premises' order.
  claim result
    == (is_use_of(theorem, cited, goal) or (cited is [a, b] and is_use_of(theorem, [b, a], goal)))

  gives_in_order(theorem, cited, goal)
    or (cited is [a, b] and gives_in_order(theorem, [b, a], goal))
}

// Whether one substitution turns each premise into what's cited for it, and the statement into
// `goal`.
spec fn is_use_of(theorem: Sequent, cited: [Formula], goal: Formula) -> Bool {
  any substitution: Substitution {
    are_substituted(cited, theorem.premises, substitution)
      and is_substituted(goal, theorem.statement, substitution)
  }
}

spec fn are_substituted(cited: [Formula], premises: [Formula], substitution: Substitution) -> Bool {
  cited.size == premises.size
    and every at, premise in premises { is_substituted(cited[at], premise, substitution) }
}

fn gives_in_order(theorem: Sequent, cited: [Formula], goal: Formula) -> Bool {
  cited.size == theorem.premises.size
    and is_instance(chained(cited, goal), chained(theorem.premises, theorem.statement))
}

// Makes one formula, as in `P1 -> P2 -> last`, so that one substitution has to fit all of its
// parts.
fn chained(premises: [Formula], take last: Formula) -> Formula {
  first = premises.first() else return last
  :implication(first, chained(premises[1..], last))
}

fn is_instance(formula: Formula, statement: Formula) -> Bool {
  claim if result and is_tautology(statement) { is_tautology(formula) }

  // It's an instance if any substitution at all makes it one.
  claim every other: Substitution {
    if is_substituted(formula, statement, other) { result }
  }

  var substitution = Substitution()
  guess(formula, statement, edit substitution)
  prove every other: Substitution {
    if is_substituted(formula, statement, other) {
      is_substituted(formula, statement, substitution)
    }
  } by {
    fits_alike(formula, statement, other, substitution)
  }

  fits(formula, statement, substitution)
}

spec fn is_substituted(formula: Formula, statement: Formula, substitution: Substitution) -> Bool {
  match statement {
    :atom(name) => substitution.get(name) == formula
    :negation(pattern) =>
      formula is :negation(inner) and is_substituted(inner, pattern, substitution)
    :conjunction(first, second) => formula is :conjunction(left, right)
      and is_substituted(left, first, substitution)
      and is_substituted(right, second, substitution)
    :disjunction(first, second) => formula is :disjunction(left, right)
      and is_substituted(left, first, substitution)
      and is_substituted(right, second, substitution)
    :implication(first, second) => formula is :implication(left, right)
      and is_substituted(left, first, substitution)
      and is_substituted(right, second, substitution)
  }
}

// Gives each atom the part of the formula that's in its place. `fits` judges the guess.
fn guess(formula: Formula, statement: Formula, edit substitution: Substitution) {
  claim every other: Substitution {
    if is_substituted(formula, statement, other) {
      every name: Text {
        substitution.get(name)
          == if has_atom(statement, name) { other.get(name) } else { (old substitution).get(name) }
      }
    }
  }

  match (statement, formula) {
    (:atom(name), _) => substitution[name] = formula
    (:negation(pattern), :negation(inner)) => guess(inner, pattern, edit substitution)
    (:conjunction(first, second), :conjunction(left, right))
        | (:disjunction(first, second), :disjunction(left, right))
        | (:implication(first, second), :implication(left, right)) => {
      guess(left, first, edit substitution)
      guess(right, second, edit substitution)
    }
    else => {}
  }
}

fn fits(formula: Formula, statement: Formula, substitution: Substitution) -> Bool {
  claim result == is_substituted(formula, statement, substitution)
  claim every world: World {
    if result {
      holds(formula, world) == holds(statement, seen_through(substitution, world))
    }
  }

  match (statement, formula) {
    (:atom(name), _) => substitution.get(name) == formula
    (:negation(pattern), :negation(inner)) => fits(inner, pattern, substitution)
    (:conjunction(first, second), :conjunction(left, right))
      | (:disjunction(first, second), :disjunction(left, right))
      | (:implication(first, second), :implication(left, right)) =>
        fits(left, first, substitution) and fits(right, second, substitution)
    else => false
  }
}

// The world in which each atom is as true as the formula that replaces it.
spec fn seen_through(substitution: Substitution, world: World) -> World {
  claim every name, formula in substitution { result.true_atoms.has(name) == holds(formula, world) }

  World {
    true_atoms: substitution.keys().filter(name => {
      substitution.get(name) is some(formula) and holds(formula, world)
    }),
  }
}

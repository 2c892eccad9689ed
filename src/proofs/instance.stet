// Why the bindings amount to a substitution, and an instance of a sound theorem is sound.
part of instance

// Whether the substitution has the same formula for each atom that's bound.
spec fn agrees(substitution: Substitution, bindings: Bindings) -> Bool {
  every name, found in bindings { substitution.get(name) == formula_of(found) }
}

spec fn substitution_of(bindings: Bindings, names: [Text]) -> Substitution {
  claim every name, found in bindings {
    if names.has(name) { result.get(name) == formula_of(found) }
  }

  last = names.last() else return Substitution()
  others = substitution_of(bindings, names[..names.size - 1])
  if bindings.get(last) is some(found) {
    others.with_entry(last, formula_of(found))
  } else {
    others
  }
}

// The world in which each atom is as true as the formula that replaces it.
spec fn seen_through(substitution: Substitution, world: World) -> World {
  claim every name: Text {
    if substitution.get(name) is some(formula) {
      result.true_atoms.has(name) == holds(formula, world)
    }
  }

  World {
    true_atoms: substitution.keys().filter(name => {
      substitution.get(name) is some(formula) and holds(formula, world)
    }),
  }
}

proof fn keeps_truth(formula: Formula, pattern: Formula, substitution: Substitution, world: World) {
  require is_substituted(formula, pattern, substitution)
  claim holds(formula, world) == holds(pattern, seen_through(substitution, world))
}

proof fn uses_are_sound(theorem: Sequent, cited: [Evidence], goal: Formula, world: World) {
  claim if is_use_of(theorem, cited, goal)
      and is_sound(theorem)
      and cited.all(each => evidence_holds(each, world)) {
    holds(goal, world)
  }

  if cited.size == theorem.premises.size
      and is_sound(theorem)
      and cited.all(each => evidence_holds(each, world)) {
    prove every substitution: Substitution {
      if is_substituted(goal, theorem.statement, substitution)
          and every at, premise in theorem.premises {
            is_substituted(formula_of(cited[at]), premise, substitution)
          } {
        holds(goal, world)
      }
    } by {
      prove every at, premise in theorem.premises {
        holds(premise, seen_through(substitution, world))
      } by {
        keeps_truth(formula_of(cited[at]), premise, substitution, world)
      }

      // The theorem's premises hold in that world, so its statement does, and so the goal in this.
      keeps_truth(goal, theorem.statement, substitution, world)
    }
  }
}

// A line may cite a theorem for any instance of it: its premises and its statement, with one
// formula for each atom throughout.
part proofs/instance

import ./formula { Formula, Sequent }
import ./inference { Evidence, evidence_holds }
import ./truth { World, all_hold, holds, is_sound }

type Substitution = SpecMap<Text, Formula>

// What each atom has been found to stand for. It borrows, since copying what ten blocks say for
// each line of the longest proof would take longer than an edit may.
type Bindings = Map<Text, Evidence>

// Whether a theorem, used as a rule, gives `goal` from what's cited.
pub fn gives(theorem: Sequent, cited: [Evidence], goal: Formula) -> Bool {
  // A sound theorem never leads from true citations to a false conclusion.
  claim every world: World {
    if result and is_sound(theorem) and cited.all(each => evidence_holds(each, world)) {
      holds(goal, world)
    }
  } by {
    uses_are_sound(theorem, cited, goal, world)

    // Two citations are just as true when they're swapped.
    if cited is [a, b] { uses_are_sound(theorem, [b, a], goal, world) }
  }

  // Two citations may come in either order, and any other number follow the premises' order.
  claim result
    == (is_use_of(theorem, cited, goal) or (cited is [a, b] and is_use_of(theorem, [b, a], goal)))

  gives_in_order(theorem, cited, goal)
    or (cited is [a, b] and gives_in_order(theorem, [b, a], goal))
}

// Whether one substitution turns each premise into what's cited for it, and the statement into
// `goal`.
spec fn is_use_of(theorem: Sequent, cited: [Evidence], goal: Formula) -> Bool {
  cited.size == theorem.premises.size and any substitution: Substitution {
    is_substituted(goal, theorem.statement, substitution)
      and every at, premise in theorem.premises {
        is_substituted(formula_of(cited[at]), premise, substitution)
      }
  }
}

// A block from A to B counts as the formula A -> B.
spec fn formula_of(evidence: Evidence) -> Formula {
  match evidence {
    :fact(formula) => formula
    :derivation(assumed, reached) => :implication(assumed, reached)
  }
}

spec fn is_substituted(formula: Formula, statement: Formula, substitution: Substitution) -> Bool {
  match statement {
    :atom(name) => substitution.get(name) == formula
    :negation(pattern) =>
      formula is :negation(inner) and is_substituted(inner, pattern, substitution)
    :conjunction(first, second) => formula is :conjunction(left, right)
      and is_substituted(left, first, substitution)
      and is_substituted(right, second, substitution)
    :disjunction(first, second) => formula is :disjunction(left, right)
      and is_substituted(left, first, substitution)
      and is_substituted(right, second, substitution)
    :implication(first, second) => formula is :implication(left, right)
      and is_substituted(left, first, substitution)
      and is_substituted(right, second, substitution)
  }
}

fn gives_in_order(theorem: Sequent, cited: [Evidence], goal: Formula) -> Bool {
  claim result == is_use_of(theorem, cited, goal)

  if cited.size != theorem.premises.size { return false }
  var bindings = Bindings()
  for at, premise in theorem.premises {
    invariant every substitution: Substitution {
      agrees(substitution, bindings) == every done in 0..at {
        is_substituted(formula_of(cited[done]), theorem.premises[done], substitution)
      }
    }

    if not bind(cited[at], premise, edit bindings) { return false }
  }

  fits = bind(:fact(goal), theorem.statement, edit bindings)
  prove agrees(substitution_of(bindings, bindings.keys()), bindings)
  fits
}

// Gives each of the pattern's atoms the part that's in its place. Returns false if their shapes
// differ, or an atom already stands for something else.
fn bind(take found: Evidence, pattern: Formula, edit bindings: Bindings) -> Bool {
  claim every substitution: Substitution {
    (result and agrees(substitution, bindings))
      == (agrees(substitution, old bindings)
        and is_substituted(formula_of(old found), pattern, substitution))
  }

  match (pattern, found) {
    (:atom(name), _) => are_alike(bindings.get_or_insert(name, found), found)
    (:negation(part), :fact(:negation(inner))) => bind(:fact(inner), part, edit bindings)
    (:conjunction(first, second), :fact(:conjunction(left, right)))
      | (:disjunction(first, second), :fact(:disjunction(left, right)))
      | (:implication(first, second), :fact(:implication(left, right))) =>
        bind(:fact(left), first, edit bindings) and bind(:fact(right), second, edit bindings)
    (:implication(first, second), :derivation(assumed, reached)) =>
      bind(:fact(assumed), first, edit bindings) and bind(:fact(reached), second, edit bindings)
    else => false
  }
}

fn are_alike(one: Evidence, other: Evidence) -> Bool {
  claim result == (formula_of(one) == formula_of(other))

  match (one, other) {
    (:fact(:implication(a, b)), :derivation(c, d)) => a == c and b == d
    (:derivation(a, b), :fact(:implication(c, d))) => a == c and b == d
    else => one == other
  }
}

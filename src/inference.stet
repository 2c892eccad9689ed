// The rules of inference, which are those of classical natural deduction.
import ./formula { Formula }
import ./truth { World, holds }

// `needs` is shown to someone who misuses the rule.
pub table Rule  | needs: Str {
  repeat        | "A, and gives A"
  and_intro     | "A and B, and gives A & B"
  and_elim      | "A & B, and gives A or B"
  or_intro      | "A, and gives A | B or B | A"
  or_elim       | "A | B, then a block from A to C and one from B to C, and gives C"
  implies_intro | "a block from A to B, and gives A -> B"
  implies_elim  | "A -> B and A, and gives B"
  not_intro     | "a block from A to B & ~B, and gives ~A"
  not_elim      | "A and ~A, and gives anything"
  double_not    | "~~A, and gives A"
}

// What a citation offers to a rule: one line's formula, or what a block derives from its
// assumption.
pub type Evidence = fact(read Formula) | derivation(assumed: read Formula, reached: read Formula)

pub spec fn evidence_holds(evidence: Evidence, world: World) -> Bool {
  match evidence {
    :fact(formula) => holds(formula, world)
    :derivation(assumed, reached) => not holds(assumed, world) or holds(reached, world)
  }
}

// Two lines, or two blocks, may be cited in either order.
pub fn follows(rule: Rule, cited: [Evidence], goal: Formula) -> Bool {
  // No rule leads from true evidence to a false conclusion.
  claim every world: World {
    if result and cited.all(each => evidence_holds(each, world)) { holds(goal, world) }
  }

  match rule {
    :repeat => cited is [:fact(a)] and goal == a
    :and_intro =>
      cited is [:fact(a), :fact(b)] and (goal == :conjunction(a, b) or goal == :conjunction(b, a))
    :and_elim => cited is [:fact(:conjunction(a, b))] and (goal == a or goal == b)
    :or_intro =>
      cited is [:fact(a)] and goal is :disjunction(left, right) and (left == a or right == a)
    :or_elim => cited is [:fact(cases), :derivation(a, from_a), :derivation(b, from_b)]
      and (cases == :disjunction(a, b) or cases == :disjunction(b, a))
      and from_a == goal
      and from_b == goal
    :implies_intro => cited is [:derivation(a, b)] and goal == :implication(a, b)
    :implies_elim =>
      cited is [:fact(a), :fact(b)] and (a == :implication(b, goal) or b == :implication(a, goal))
    :not_intro => cited is [:derivation(a, :conjunction(left, right))]
      and contradict(left, right)
      and goal == :negation(a)
    :not_elim => cited is [:fact(a), :fact(b)] and contradict(a, b)
    :double_not => cited is [:fact(:negation(:negation(a)))] and goal == a
  }
}

// Each rule gives what README.md's table says that it does.
pub proof fn rules_accept_their_steps(a: Formula, b: Formula, c: Formula) {
  claim follows(:repeat, [:fact(a)], a)
  claim follows(:and_intro, [:fact(a), :fact(b)], :conjunction(a, b))
  claim follows(:and_elim, [:fact(:conjunction(a, b))], a)
  claim follows(:and_elim, [:fact(:conjunction(a, b))], b)
  claim follows(:or_intro, [:fact(a)], :disjunction(a, b))
  claim follows(:or_intro, [:fact(a)], :disjunction(b, a))
  claim follows(:or_elim, [:fact(:disjunction(a, b)), :derivation(a, c), :derivation(b, c)], c)
  claim follows(:implies_intro, [:derivation(a, b)], :implication(a, b))
  claim follows(:implies_elim, [:fact(:implication(a, b)), :fact(a)], b)
  claim follows(:not_intro, [:derivation(a, :conjunction(b, :negation(b)))], :negation(a))
  claim follows(:not_elim, [:fact(a), :fact(:negation(a))], b)
  claim follows(:double_not, [:fact(:negation(:negation(a)))], a)
}

fn contradict(a: Formula, b: Formula) -> Bool { a == :negation(b) or b == :negation(a) }

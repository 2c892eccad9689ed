// Checks one step of a proof, taking the lines that it cites on trust.
import ./formula { Formula, Sequent }
import ./inference { Evidence, Rule, evidence_holds, follows }
import ./instance { gives }
import ./truth { World, all_hold, holds, is_sound }

// A theorem and its lines, as the checker reads them.
pub data Proof { sequent: Sequent, steps: List<Step> }

// A proof is an outline. An assumption is the heading of a block, whose lines are those after it
// that have a higher level. So the first line that doesn't have one closes the block.
pub data Step { level: Size, formula: Formula, reason: Reason }

pub type Reason =
  | assume
  | premise
  | inference(Rule, List<Citation>)
  | theorem(name: Text, sequent: Frozen<Sequent>, citations: List<Citation>)

// Cites `line` itself, or else the block that derives it from `assumption`. Both are positions.
pub data Citation { assumption: Size? = none, line: Size }

pub type Fault =
  | not_earlier(Citation)
  | in_closed_block(Citation)
  | not_a_block(Citation)
  | block_still_open(Citation)
  | not_a_premise
  | does_not_follow(Rule)
  | does_not_fit(theorem: Text)

pub fn Step.citations(self) -> [Citation] {
  if @reason is :inference(_, citations) | :theorem(_, _, citations) { citations } else { [] }
}

// How many assumptions are in force at this line, counting its own.
pub fn Step.depth(self) -> Int {
  if @reason is :assume { @level + 1 } else { @level }
}

// Whether `assumption` opens a block that's still open at line `at`.
pub spec fn is_in_force(steps: [Step], assumption: Int, at: Int) -> Bool {
  0 <= assumption <= at < steps.size
    and steps[assumption].reason is :assume
    and every later in assumption + 1..=at { steps[later].level > steps[assumption].level }
}

// Whether every assumption behind the cited line is still in force at line `at`, apart from the one
// that a cited block gives up.
pub spec fn is_in_scope(steps: [Step], citation: Citation, at: Int) -> Bool {
  citation.line < at and every assumption in 0..=citation.line {
    if is_in_force(steps, assumption, citation.line) and citation.assumption != assumption {
      is_in_force(steps, assumption, at)
    }
  }
}

// Whether a citation is in scope, and a block that it cites has closed and holds its line directly.
pub spec fn may_cite(steps: [Step], citation: Citation, at: Int) -> Bool {
  is_in_scope(steps, citation, at)
    and if citation.assumption is some(first) {
      is_in_force(steps, first, citation.line)
        and not is_in_force(steps, first, at)
        and every inner in first + 1..=citation.line {
          not is_in_force(steps, inner, citation.line)
        }
    }
}

// Whether only assumptions have lines inside them.
pub spec fn is_outline(steps: [Step]) -> Bool {
  every at, step in steps {
    step.level <= if at == 0 { 0 } else { steps[at - 1].depth() }
  }
}

pub spec fn assumptions_hold(steps: [Step], at: Int, world: World) -> Bool {
  every assumption, step in steps {
    if is_in_force(steps, assumption, at) { holds(step.formula, world) }
  }
}

// Whether a line is true wherever the theorem's premises and the assumptions in force there are.
pub spec fn is_entailed(steps: [Step], premises: [Formula], at: Int) -> Bool {
  0 <= at < steps.size and every world: World {
    if all_hold(premises, world) and assumptions_hold(steps, at, world) {
      holds(steps[at].formula, world)
    }
  }
}

// Returns the mistake in the step itself, if there is one. `premises` are the theorem's own.
pub fn fault(steps: [Step], premises: [Formula], at: Size) -> Fault? {
  require at < steps.size

  // No line relies on an assumption from a block that has closed.
  claim if result is none {
    every citation in steps[at].citations() { is_in_scope(steps, citation, at) }
  }

  // A step has a fault only if it cites what it may not, or isn't what its rule or theorem gives.
  claim if is_outline(steps) {
    (result is none)
      == (steps[at].citations().all(citation => may_cite(steps, citation, at))
        and match steps[at].reason {
          :assume => true
          :premise => premises.has(steps[at].formula)
          :theorem(_, sequent, citations) =>
            gives(sequent, citations.map(citation => evidence(steps, citation)), steps[at].formula)
          :inference(rule, citations) =>
            follows(rule, citations.map(citation => evidence(steps, citation)), steps[at].formula)
        })
  }

  // A step without a fault is as true as what it cites.
  claim if result is none
      and every citation in steps[at].citations() { is_entailed(steps, premises, citation.line) }
      and (if steps[at].reason is :theorem(_, sequent, _) { is_sound(sequent) }) {
    is_entailed(steps, premises, at)
  }

  step = steps[at]
  for citation in step.citations() {
    if scope_fault(steps, citation, at) is some(found) { return found }
  }

  match step.reason {
    :assume => none
    :premise => if premises.has(step.formula) { none } else { :not_a_premise }
    :theorem(name, sequent, citations) => {
      cited = citations.map(citation => evidence(steps, citation))
      if gives(sequent, cited, step.formula) { none } else { :does_not_fit(name) }
    }
    :inference(rule, citations) => {
      cited = citations.map(citation => evidence(steps, citation))
      if follows(rule, cited, step.formula) { none } else { :does_not_follow(rule) }
    }
  }
}

fn scope_fault(steps: [Step], citation: Citation, at: Size) -> Fault? {
  require at < steps.size
  claim if result is none { is_in_scope(steps, citation, at) }
  claim if result is none and citation.assumption is some(first) { first <= citation.line }
  claim if is_outline(steps) { (result is none) == may_cite(steps, citation, at) }

  line = citation.line
  if line >= at { return :not_earlier(citation) }
  proof blocks_are_open(steps, line)

  first = citation.assumption else {
    is_open = stays_within(steps, line, at, steps[line].depth())
    return if is_open { none } else { :in_closed_block(citation) }
  }

  if first > line or steps[first].reason is not :assume { return :not_a_block(citation) }

  depth = steps[first].depth()
  if steps[line].depth() != depth or not stays_within(steps, first, line, depth) {
    return :not_a_block(citation)
  }

  if stays_within(steps, first, at, depth) { return :block_still_open(citation) }
  if stays_within(steps, first, at, depth - 1) { return none }

  proof blocks_are_open(steps, first)
  prove if is_outline(steps) {
    any outer in 0..first {
      is_in_force(steps, outer, line) and steps[outer].level == depth - 2
    }
  }

  :in_closed_block(citation)
}

// Whether all the lines after `from`, up to and including `to`, are inside `depth` blocks.
fn stays_within(steps: [Step], from: Size, to: Size, depth: Int) -> Bool {
  require from <= to < steps.size

  every at in from + 1..=to { steps[at].level >= depth }
}

fn evidence(steps: [Step], citation: Citation) -> Evidence {
  reached = steps[citation.line].formula
  if citation.assumption is some(first) {
    :derivation(steps[first].formula, reached)
  } else {
    :fact(reached)
  }
}

// At each level above a line's own, an assumption is in force.
proof fn blocks_are_open(steps: [Step], at: Int) {
  require 0 <= at < steps.size
  claim if is_outline(steps) {
    every level in 0..steps[at].depth() {
      any assumption in 0..=at {
        is_in_force(steps, assumption, at) and steps[assumption].level == level
      }
    }
  }

  if at > 0 { blocks_are_open(steps, at - 1) }
}

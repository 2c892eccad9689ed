// Checks a whole proof: where each line stands, and what the theorem depends on.
part proofs/checker

import ./formula { Formula }
import ./steps { Fault, Step, fault, is_entailed, is_in_force }
import ./truth { entails, is_sound }

pub type Standing = valid | wrong(Fault) | unsupported(Cause)

// What an unsupported step rests on, directly or through other steps.
pub type Cause = wrong_line(Size) | unproved_theorem(Text)

// Whether the lines that a step cites are all valid, and a theorem that it cites is proved.
spec fn is_supported(step: Step, found: [Standing], proved: Set<Text>) -> Bool {
  (if step.reason is :theorem(name, ..) { proved.has(name) })
    and every citation in step.citations() {
      citation.line < found.size and found[citation.line] is :valid
    }
}

// Whether the cause is something that the step cites, or is the cause for a line that it cites.
spec fn is_to_blame(cause: Cause, step: Step, found: [Standing], proved: Set<Text>) -> Bool {
  is_unsound = match cause {
    :wrong_line(line) => line < found.size and found[line] is :wrong(_)
    :unproved_theorem(name) => not proved.has(name)
  }

  is_unsound
    and ((step.reason is :theorem(name, ..) and cause == :unproved_theorem(name))
      or any citation in step.citations() {
        cause == :wrong_line(citation.line) or found.get(citation.line) == :unsupported(cause)
      })
}

// Whether `standing` is right for the step that comes after those that were `found`.
spec fn is_right(
  standing: Standing,
  steps: [Step],
  premises: [Formula],
  at: Size,
  found: [Standing],
  proved: Set<Text>,
) -> Bool {
  at < steps.size and match standing {
    :valid => fault(steps, premises, at) is none and is_supported(steps[at], found, proved)
    :wrong(mistake) => fault(steps, premises, at) == mistake
    :unsupported(cause) => fault(steps, premises, at) is none
      and not is_supported(steps[at], found, proved)
      and is_to_blame(cause, steps[at], found, proved)
  }
}

// The proofs don't know that `fault` returns, so this says that it does.
pub spec fn has_no_fault(steps: [Step], premises: [Formula], at: Size) -> Bool {
  at < steps.size and fault(steps, premises, at) returns _ and fault(steps, premises, at) is none
}

// Returns each line's standing, given the theorem's premises and the names of those that are
// proved.
pub fn standings(steps: [Step], premises: [Formula], proved: Set<Text>) -> List<Standing> {
  claim result.size == steps.size
  claim every at, standing in result {
    is_right(standing, steps, premises, at, result[..at], proved)
  }

  // A line is valid exactly when every step that it depends on is right, however far back.
  claim every last, standing in result {
    (standing is :valid) == every at, step in steps {
      if depends_on(steps, last, at) {
        has_no_fault(steps, premises, at)
          and if step.reason is :theorem(name, ..) { proved.has(name) }
      }
    }
  } by {
    validity_spreads(steps, premises, result, proved, last)
  }

  // No derived rule makes a valid line out of one that isn't, or out of an unproved theorem.
  claim every at, step in steps {
    if result[at] is :valid and step.reason is :theorem(name, _, citations) {
      proved.has(name) and citations.all(citation => result.get(citation.line) == :valid)
    }
  }

  var found = List<Standing>()
  for at, step in steps {
    invariant every done, standing in found {
      (standing is not :wrong(_)) == has_no_fault(steps, premises, done)
    }

    invariant every done, standing in found {
      is_right(standing, steps, premises, done, found[..done], proved)
    }

    found.push(
      if fault(steps, premises, at) is some(mistake) {
        :wrong(mistake)
      } else {
        inherited(step, found, proved)
      }
    )
  }

  found
}

// The standing of a step that has no fault of its own.
fn inherited(step: Step, found: [Standing], proved: Set<Text>) -> Standing {
  if step.reason is :theorem(name, ..) and not proved.has(name) {
    return :unsupported(:unproved_theorem(name))
  }

  for citation in step.citations() {
    match found[citation.line] {
      :valid => {}
      :wrong(_) => return :unsupported(:wrong_line(citation.line))
      :unsupported(cause) => return :unsupported(cause)
    }
  }

  :valid
}

pub spec fn concludes(step: Step, statement: Formula) -> Bool {
  step.level == 0 and step.reason is not :assume and step.formula == statement
}

// The line that concludes a proof is the last one outside every block that states the theorem.
pub fn conclusion(steps: [Step], statement: Formula) -> Size? {
  claim if result is some(last) { last < steps.size and concludes(steps[last], statement) }
  claim every at, step in steps {
    if concludes(step, statement) { result is some(last) and at <= last }
  }

  steps.find_last_where(step => step.depth() == 0 and step.formula == statement)
}

// How far a proof gets without knowing which theorems are proved. A complete one has a conclusion
// that depends on no wrong step, and `needs` names the theorems that it does depend on.
pub type Progress = no_conclusion | flawed | complete(needs: List<Text>)

// Whether line `at` is line `last`, or is cited by a later line that `last` depends on.
pub spec fn depends_on(steps: [Step], last: Int, at: Int) -> Bool {
  decreases max(last - at, 0)

  0 <= at <= last < steps.size
    and (at == last or any later in at + 1..=last {
      depends_on(steps, last, later) and cites_line(steps[later], at)
    })
}

pub spec fn cites_line(step: Step, at: Int) -> Bool {
  any citation in step.citations() { citation.line == at }
}

pub spec fn cites_by_name(step: Step, name: Text) -> Bool {
  step.reason is :theorem(cited, ..) and cited == name
}

pub fn progress(steps: [Step], premises: [Formula], statement: Formula) -> Progress {
  claim (result is :no_conclusion) == (conclusion(steps, statement) is none)

  // A proof is flawed exactly when its conclusion depends on a step that has a fault.
  claim if conclusion(steps, statement) is some(last) {
    (result is :flawed) == any at in 0..steps.size {
      depends_on(steps, last, at) and not has_no_fault(steps, premises, at)
    }
  }

  // A complete proof needs just the theorems that those steps cite.
  claim if result is :complete(needs) and conclusion(steps, statement) is some(last) {
    every name: Text {
      needs.has(name)
        == any at, step in steps { depends_on(steps, last, at) and cites_by_name(step, name) }
    }
  }

  // Every step that a complete proof's conclusion depends on is free of faults.
  claim if result is :complete(needs) {
    conclusion(steps, statement) is some(last) and any used: List<Bool> {
      used.size == steps.size and used[last] and is_faultless_from(0, steps, premises, used, needs)
    }
  }

  // A complete proof's premises entail its statement, if the theorems that it needs are sound.
  claim if result is :complete(needs) and cites_truths(steps, needs) {
    entails(premises, statement)
  }

  last = conclusion(steps, statement) else return :no_conclusion
  var is_used = List.filled(steps.size, false), needs = List<Text>()
  is_used[last] = true
  for at in reverse 0..last + 1 {
    invariant is_used.size == steps.size and is_used[last]
    invariant is_faultless_from(at, steps, premises, is_used, needs)

    invariant every line in 0..steps.size {
      if is_used[line] { depends_on(steps, last, line) }
    }

    invariant every line in at..steps.size {
      if depends_on(steps, last, line) { is_used[line] }
    }

    invariant every line in at..steps.size {
      if is_used[line] { has_no_fault(steps, premises, line) }
    }

    // What's left to show is the used lines above this one.
    invariant if cites_truths(steps, needs) and every line in 0..at {
      if is_used[line] { is_entailed(steps, premises, line) }
    } {
      is_entailed(steps, premises, last)
    }

    if not is_used[at] { continue }
    if fault(steps, premises, at) is not none { return :flawed }
    if steps[at].reason is :theorem(name, ..) { needs.push_unique(name) }
    spec was_used = is_used
    for citation in steps[at].citations() { is_used[citation.line] = true }
    prove every line in 0..steps.size {
      is_used[line] == (was_used[line] or cites_line(steps[at], line))
    }

    // This line is as true as those that it cites, which are now among the ones left to show.
    prove if cites_truths(steps, needs) and every line in 0..at {
      if is_used[line] { is_entailed(steps, premises, line) }
    } {
      is_entailed(steps, premises, at)
    }
  }

  :complete(needs)
}

// Whether each used step from `first` on has no fault, and cites only used steps and `needs`.
spec fn is_faultless_from(
  first: Int,
  steps: [Step],
  premises: [Formula],
  used: [Bool],
  needs: [Text],
) -> Bool {
  every at, step in steps {
    if at >= first and used.get(at) == true {
      fault(steps, premises, at) is none
        and (if step.reason is :theorem(name, ..) { needs.has(name) })
        and every citation in step.citations() { used.get(citation.line) == true }
    }
  }
}

pub spec fn cites_truths(steps: [Step], names: [Text]) -> Bool {
  every step in steps {
    if step.reason is :theorem(name, sequent, _) and names.has(name) { is_sound(sequent) }
  }
}

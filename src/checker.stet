// Checks a whole proof: where each line stands, and what the theorem depends on.
part proofs/checker

import ./formula { Formula }
import ./steps { Fault, Step, fault, is_entailed, is_in_force }
import ./subset { Subset }
import ./truth { entails, is_sound }

pub type Standing = valid | wrong(Fault) | unsupported(Cause)

// What an unsupported step rests on, directly or through other steps.
pub type Cause = wrong_line(Size) | unproved_theorem(Text)

// Whether the lines that a step cites are all valid, and a theorem that it cites is proved.
spec fn is_supported(step: Step, found: [Standing], proved: Set<Text>) -> Bool {
  (if step.reason is :theorem(name, ..) { proved.has(name) })
    and every citation in step.citations() {
      citation.line < found.size and found[citation.line] is :valid
    }
}

// Whether the cause is something that the step cites, or is the cause for a line that it cites.
spec fn is_to_blame(cause: Cause, step: Step, found: [Standing], proved: Set<Text>) -> Bool {
  is_unsound = match cause {
    :wrong_line(line) => line < found.size and found[line] is :wrong(_)
    :unproved_theorem(name) => not proved.has(name)
  }

  is_unsound
    and ((step.reason is :theorem(name, ..) and cause == :unproved_theorem(name))
      or any citation in step.citations() {
        cause == :wrong_line(citation.line) or found.get(citation.line) == :unsupported(cause)
      })
}

// Whether `standing` is right for the step that comes after those that were `found`.
spec fn is_right(
  standing: Standing,
  steps: [Step],
  premises: [Formula],
  at: Size,
  found: [Standing],
  proved: Set<Text>,
) -> Bool {
  at < steps.size and match standing {
    :valid => fault(steps, premises, at) is none and is_supported(steps[at], found, proved)
    :wrong(mistake) => fault(steps, premises, at) == mistake
    :unsupported(cause) => fault(steps, premises, at) is none
      and not is_supported(steps[at], found, proved)
      and is_to_blame(cause, steps[at], found, proved)
  }
}

// The proofs don't know that `fault` returns, so this says that it does.
pub spec fn has_no_fault(steps: [Step], premises: [Formula], at: Size) -> Bool {
  at < steps.size and fault(steps, premises, at) returns _ and fault(steps, premises, at) is none
}

// Returns each line's standing, given the theorem's premises and the names of those that are
// proved.
pub fn standings(steps: [Step], premises: [Formula], proved: Set<Text>) -> List<Standing> {
  claim result.size == steps.size
  claim every at, standing in result {
    is_right(standing, steps, premises, at, result[..at], proved)
  }

  claim every at, standing in result {
    (standing is not :wrong(_)) == has_no_fault(steps, premises, at)
  }

  // A line is valid exactly when every step that it depends on is right, however far back.
  claim every last, standing in result {
    (standing is :valid) == every at, step in steps {
      if depends_on(steps, last, at) {
        has_no_fault(steps, premises, at)
          and if step.reason is :theorem(name, ..) { proved.has(name) }
      }
    }
  } by {
    validity_spreads(steps, premises, result, proved, last)
  }

  // No derived rule makes a valid line out of one that isn't, or out of an unproved theorem.
  claim every at, step in steps {
    if result[at] is :valid and step.reason is :theorem(name, _, citations) {
      proved.has(name) and citations.all(citation => result.get(citation.line) == :valid)
    }
  }

  var found = List<Standing>()
  for at, step in steps {
    invariant every done, standing in found {
      (standing is not :wrong(_)) == has_no_fault(steps, premises, done)
    }

    invariant every done, standing in found {
      is_right(standing, steps, premises, done, found[..done], proved)
    }

    found.push(
      if fault(steps, premises, at) is some(mistake) {
        :wrong(mistake)
      } else {
        inherited(step, found, proved)
      }
    )
  }

  found
}

// The standing of a step that has no fault of its own.
fn inherited(step: Step, found: [Standing], proved: Set<Text>) -> Standing {
  if step.reason is :theorem(name, ..) and not proved.has(name) {
    return :unsupported(:unproved_theorem(name))
  }

  for citation in step.citations() {
    match found[citation.line] {
      :valid => {}
      :wrong(_) => return :unsupported(:wrong_line(citation.line))
      :unsupported(cause) => return :unsupported(cause)
    }
  }

  :valid
}

// Whether line `at` is line `last`, or is cited by a later line that `last` depends on.
pub spec fn depends_on(steps: [Step], last: Int, at: Int) -> Bool {
  decreases max(last - at, 0)

  0 <= at <= last < steps.size
    and (at == last or any later in at + 1..=last {
      depends_on(steps, last, later) and cites_line(steps[later], at)
    })
}

pub spec fn cites_line(step: Step, at: Int) -> Bool {
  any citation in step.citations() { citation.line == at }
}

pub spec fn cites_by_name(step: Step, name: Text) -> Bool {
  step.reason is :theorem(cited, ..) and cited == name
}

pub spec fn depends_on_theorem(steps: [Step], last: Int, name: Text) -> Bool {
  any at, step in steps { depends_on(steps, last, at) and cites_by_name(step, name) }
}

spec fn depends_on_wrong(steps: [Step], found: [Standing], last: Int) -> Bool {
  any at, standing in found { depends_on(steps, last, at) and standing is :wrong(_) }
}

// Whether `needs` has just those of `cites` that line `last` depends on.
pub spec fn are_needs_of(needs: Subset, cites: [Text], steps: [Step], last: Int) -> Bool {
  every at, name in cites { needs.has(at) == depends_on_theorem(steps, last, name) }
}

// What a line depends on, however far back: any wrong step, and which of the theorems in a list.
data Basis { is_flawed: Bool, needs: Subset }

fn bases(steps: [Step], found: [Standing], cites: [Text]) -> List<Basis> {
  require found.size == steps.size
  claim result.size == steps.size
  claim every at, basis in result { basis.is_flawed == depends_on_wrong(steps, found, at) }
  claim every at, basis in result { are_needs_of(basis.needs, cites, steps, at) }

  var known = List<Basis>()
  for at, step in steps {
    invariant known.size == at
    invariant every done, basis in known { basis.is_flawed == depends_on_wrong(steps, found, done) }
    invariant every done, basis in known { are_needs_of(basis.needs, cites, steps, done) }

    var is_flawed = found[at] is :wrong(_)
    var needs = Subset.of(cites.map(name => step.reason is :theorem(own, ..) and own == name))
    for seen, citation in step.citations() {
      invariant is_flawed
        == (found[at] is :wrong(_) or any each in step.citations()[..seen] {
          each.line < at and depends_on_wrong(steps, found, each.line)
        })

      invariant every place, name in cites {
        needs.has(place)
          == (cites_by_name(step, name) or any each in step.citations()[..seen] {
            each.line < at and depends_on_theorem(steps, each.line, name)
          })
      }

      cited = known.get(citation.line) else continue
      is_flawed = is_flawed or cited.is_flawed
      needs = needs.union(cited.needs)
    }

    proof depends_through_citations(steps, at)
    known.push(Basis { is_flawed, needs })
  }

  known
}

pub spec fn concludes(step: Step, statement: Formula) -> Bool {
  step.level == 0 and step.reason is not :assume and step.formula == statement
}

// The positions of the lines outside every block that state the theorem.
fn candidates(steps: [Step], statement: Formula) -> List<Size> {
  claim every at: Size {
    result.has(at) == (at < steps.size and concludes(steps[at], statement))
  }

  claim result.is_sorted()

  var found = List<Size>()
  for at, step in steps {
    if step.depth() == 0 and step.formula == statement { found.push(at) }
  }

  found
}

// How good a conclusion this line would be. A higher grade is better.
spec fn grade(steps: [Step], found: [Standing], at: Int) -> Int {
  if found.get(at) == :valid { 2 } else if depends_on_wrong(steps, found, at) { 0 } else { 1 }
}

// Of the lines outside every block that state the theorem, this is the last that's valid, or else
// the last that depends on no wrong step, or else the last. `found` has each line's standing.
pub fn conclusion(steps: [Step], statement: Formula, found: [Standing]) -> Size? {
  require found.size == steps.size
  claim if result is some(last) { last < steps.size and concludes(steps[last], statement) }
  claim every at, step in steps {
    if concludes(step, statement) {
      result is some(last)
        and grade(steps, found, at) <= grade(steps, found, last)
        and (at <= last or grade(steps, found, at) < grade(steps, found, last))
    }
  }

  (stated, known) = (candidates(steps, statement), bases(steps, found, []))
  stated.last_where(at => found[at] is :valid)
    else stated.last_where(at => not known[at].is_flawed)
    else stated.last()
}

// How far a proof gets without knowing which theorems are proved. A complete one has lines that
// could conclude it and depend on no wrong step. Each of its `ways` is the theorems that such a
// line does depend on, among those that the proof cites, and any one way is enough to prove it.
pub type Progress = no_conclusion | flawed | complete(ways: List<Subset>)

// Whether line `last` could conclude the proof, and depends on no step that has a fault.
pub spec fn completes(steps: [Step], premises: [Formula], statement: Formula, last: Int) -> Bool {
  0 <= last < steps.size and concludes(steps[last], statement) and every at in 0..steps.size {
    if depends_on(steps, last, at) { has_no_fault(steps, premises, at) }
  }
}

// `cites` names the theorems that the steps cite.
pub fn progress(steps: [Step], premises: [Formula], statement: Formula, cites: [Text]) -> Progress {
  claim (result is :no_conclusion) == not any step in steps { concludes(step, statement) }
  claim (result is :complete(_))
    == any last in 0..steps.size { completes(steps, premises, statement, last) }

  // Each way is that of a line that completes the proof, and no such line's way is left out.
  claim if result is :complete(ways) {
    every way in ways {
      any last in 0..steps.size {
        completes(steps, premises, statement, last) and are_needs_of(way, cites, steps, last)
      }
    }
  }

  claim every last in 0..steps.size {
    if completes(steps, premises, statement, last) {
      result is :complete(ways) and any way in ways { are_needs_of(way, cites, steps, last) }
    }
  }

  stated = candidates(steps, statement)
  if stated.is_empty() { return :no_conclusion }

  known = bases(steps, standings(steps, premises, Set()), cites)
  prove every at in stated {
    known[at].is_flawed != completes(steps, premises, statement, at)
  }

  var ways = List<Subset>()
  for at in stated {
    if not known[at].is_flawed { ways.push_unique(known[at].needs) }
  }

  if ways.is_empty() { :flawed } else { :complete(ways) }
}

// A complete proof's premises entail its statement, if the theorems that it depends on are sound.
pub proof fn complete_means_entailed(
  steps: [Step],
  premises: [Formula],
  statement: Formula,
  last: Int,
) {
  require completes(steps, premises, statement, last)
  require every at, step in steps {
    if depends_on(steps, last, at) and step.reason is :theorem(_, sequent, _) { is_sound(sequent) }
  }

  claim entails(premises, statement)

  prove every count in 0..=last + 1 {
    every at in 0..count {
      if depends_on(steps, last, at) { is_entailed(steps, premises, at) }
    }
  }
}

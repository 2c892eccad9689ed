// Why each change keeps the saved data consistent.
part of state

spec fn summaries_of(theorems: SpecMap<Text, Theorem>, names: [Text]) -> Summaries {
  claim every name: Text {
    result.get(name) == if names.has(name) { theorems.get(name)?.summary } else { none }
  }

  last = names.last() else return SpecMap<Text, Summary>()
  others = summaries_of(theorems, names[..names.size - 1])
  if theorems.get(last) is some(theorem) {
    others.with_entry(last, theorem.summary)
  } else {
    others
  }
}

// The verdicts that a recheck finds are all true, if the summaries are right.
proof fn truths_are_closed(state: State, summaries: Map<Text, Summary>, found: Map<Text, Verdict>) {
  require state.has_right_summaries(), is_grounded(found, summaries)
  require every name: Text { summaries.get(name) == state.theorems.row(name)?.summary }
  claim every name, verdict in found {
    if verdict is :proved { state.is_true(name) }
  }

  truths = Truths { names: summaries.keys().filter(name => state.is_true(name)) }
  prove every name, summary in summaries {
    if needs_only(summary, truths) { state.is_true(name) }
  } by {
    follows_from_truths(state, name, truths)
  }

  prove is_closed(truths, summaries)
}

proof fn follows_from_truths(state: State, name: Text, truths: Truths) {
  require state.has_right_summaries(), truths.names.all(each => state.is_true(each))
  claim if state.theorems.row(name) is some(theorem) and needs_only(theorem.summary, truths) {
    state.is_true(name)
  }

  if state.theorems.row(name) is some(theorem)
      and state.drafts.row(name) is some(draft)
      and needs_only(theorem.summary, truths) {
    prove every read: Proof {
      if state.reads_as(theorem, draft, read) and has_progress(read, theorem.summary) {
        is_sound(read.sequent)
      }
    } by {
      progress_is_exact(read, theorem.summary, truths)
      prove every step in read.steps {
        if step.reason is :theorem(cited, sequent, _) and truths.names.has(cited) {
          is_sound(sequent)
        }
      } by {
        if step.reason is :theorem(cited, sequent, _) { true_means_sound(state, cited, sequent) }
      }

      prove every last in 0..read.steps.size {
        if follows_from(read, last, truths) { is_sound(read.sequent) }
      } by {
        complete_means_entailed(read.steps, read.sequent.premises, read.sequent.statement, last)
      }
    }
  }
}

proof fn true_means_sound(state: State, name: Text, sequent: Sequent) {
  claim if state.is_true(name)
      and state.theorems.row(name) is some(theorem)
      and theorem.says(sequent) {
    is_sound(sequent)
  }
}

// Removing a theorem that no other cites leaves the others' summaries right.
proof fn keeps_others(was: State, now: State, gone: Text) {
  require was.has_right_summaries()
  require every name: Text {
    name == gone or now.theorems.row(name) == was.theorems.row(name)
  }

  claim every name: Text {
    if was.theorems.row(name) is some(theorem)
        and not theorem.summary.cites.has(gone)
        and was.drafts.row(name) is some(draft) {
      now.is_summed_up(theorem, draft)
    }
  }
}

proof fn reads_one_way(state: State, theorem: Theorem, draft: Draft, one: Proof, other: Proof) {
  require state.reads_as(theorem, draft, one), state.reads_as(theorem, draft, other)
  claim one == other
}

// Whether line `last` completes the proof, and depends on no theorems but `truths`.
spec fn follows_from(read: Proof, last: Int, truths: Truths) -> Bool {
  completes(read.steps, read.sequent.premises, read.sequent.statement, last)
    and every at, step in read.steps {
      if depends_on(read.steps, last, at) and step.reason is :theorem(cited, ..) {
        truths.names.has(cited)
      }
    }
}

proof fn progress_is_exact(read: Proof, summary: Summary, truths: Truths) {
  require has_progress(read, summary)
  require every step in read.steps {
    if step.reason is :theorem(cited, ..) { summary.cites.has(cited) }
  }

  claim needs_only(summary, truths)
    == any last in 0..read.steps.size { follows_from(read, last, truths) }

  if summary.progress is :complete(ways) {
    prove every way in ways {
      every last in 0..read.steps.size {
        if are_needs_of(way, summary.cites, read.steps, last)
            and completes(read.steps, read.sequent.premises, read.sequent.statement, last) {
          follows_from(read, last, truths) == every at, cited in summary.cites {
            if way.has(at) { truths.names.has(cited) }
          }
        }
      }
    }
  }
}

// Why each change keeps the saved data consistent.
part of state

spec fn summaries_of(theorems: SpecMap<Text, Theorem>, names: [Text]) -> Summaries {
  claim every name: Text {
    result.get(name) == if names.has(name) { theorems.get(name)?.summary } else { none }
  }

  last = names.last() else return SpecMap<Text, Summary>()
  others = summaries_of(theorems, names[..names.size - 1])
  if theorems.get(last) is some(theorem) {
    others.with_entry(last, theorem.summary)
  } else {
    others
  }
}

// The verdicts that a recheck finds are all true, if the summaries are right.
proof fn truths_are_closed(state: State, summaries: Map<Text, Summary>, found: Map<Text, Verdict>) {
  require state.has_right_summaries(), is_grounded(found, summaries)
  require every name: Text { summaries.get(name) == state.theorems.row(name)?.summary }
  claim every name, verdict in found {
    if verdict is :proved { state.is_true(name) }
  }

  truths = Truths { names: summaries.keys().filter(name => state.is_true(name)) }
  prove every name, summary in summaries {
    if summary.progress is :complete(needs) and needs.all(need => state.is_true(need)) {
      state.is_true(name)
    }
  } by {
    follows_from_truths(state, name)
  }

  prove is_closed(truths, summaries)
}

proof fn follows_from_truths(state: State, name: Text) {
  require state.has_right_summaries()
  claim if state.theorems.row(name) is some(theorem)
      and theorem.summary.progress is :complete(needs)
      and needs.all(need => state.is_true(need)) {
    state.is_true(name)
  }

  if state.theorems.row(name) is some(theorem)
      and state.drafts.row(name) is some(draft)
      and theorem.summary.progress is :complete(needs)
      and needs.all(need => state.is_true(need)) {
    prove every read: Proof {
      if state.reads_as(theorem, draft, read) and has_progress(read, theorem.summary.progress) {
        is_sound(read.sequent)
      }
    } by {
      prove every step in read.steps {
        if step.reason is :theorem(cited, sequent, _) and needs.has(cited) { is_sound(sequent) }
      } by {
        if step.reason is :theorem(cited, sequent, _) { true_means_sound(state, cited, sequent) }
      }
    }
  }
}

proof fn true_means_sound(state: State, name: Text, sequent: Sequent) {
  claim if state.is_true(name)
      and state.theorems.row(name) is some(theorem)
      and theorem.says(sequent) {
    is_sound(sequent)
  }
}

// Removing a theorem that no other cites leaves the others' summaries right.
proof fn keeps_others(was: State, now: State, gone: Text) {
  require was.has_right_summaries()
  require every name: Text {
    name == gone or now.theorems.row(name) == was.theorems.row(name)
  }

  claim every name: Text {
    if was.theorems.row(name) is some(theorem)
        and not theorem.summary.cites.has(gone)
        and was.drafts.row(name) is some(draft) {
      now.is_summed_up(theorem, draft)
    }
  }
}

proof fn reads_one_way(state: State, theorem: Theorem, draft: Draft, one: Proof, other: Proof) {
  require state.reads_as(theorem, draft, one), state.reads_as(theorem, draft, other)
  claim one == other
}

proof fn progress_is_exact(read: Proof, progress: Progress) {
  require has_progress(read, progress)
  claim (progress is :complete(_))
    == (conclusion(read.steps, read.sequent.statement) is some(last)
      and every at in 0..read.steps.size {
        if depends_on(read.steps, last, at) { has_no_fault(read.steps, read.sequent.premises, at) }
      })

  claim if progress is :complete(needs)
      and conclusion(read.steps, read.sequent.statement) is some(last) {
    (every at, step in read.steps {
      if depends_on(read.steps, last, at) and step.reason is :theorem(name, ..) { needs.has(name) }
    })
      and every name in needs {
        any at, step in read.steps {
          depends_on(read.steps, last, at) and step.reason is :theorem(cited, ..) and cited == name
        }
      }
  }
}

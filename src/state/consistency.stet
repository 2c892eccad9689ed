// What's true of the saved data after every change: each summary is that of its draft, and each
// verdict is that of the summaries. main.stet has this proved for every route.
part of state

pub spec fn State.is_consistent(self) -> Bool {
  opaque
  @has_right_summaries() and @has_right_verdicts() and @proves_only_truths()
}

pub proof fn new_state_is_consistent() { claim State {}.is_consistent() }

// A theorem is marked proved exactly when it's on no circle, and some line outside every block
// states it and depends on no faulty step and only on theorems that are marked proved. It's then
// true wherever its premises are.
pub proof fn proved_means_valid(
  state: State,
  name: Text,
  theorem: Theorem,
  draft: Draft,
  read: Proof,
) {
  require state.is_consistent(),
    state.theorems.row(name) == theorem,
    state.drafts.row(name) == draft
  require state.reads_as(theorem, draft, read)

  claim (state.verdicts.row(name) == :proved)
    == (state.verdicts.row(name) != :circular and any last, stated in read.steps {
      concludes(stated, read.sequent.statement) and every at, step in read.steps {
        if depends_on(read.steps, last, at) {
          has_no_fault(read.steps, read.sequent.premises, at)
            and if step.reason is :theorem(cited, ..) { state.verdicts.row(cited) == :proved }
        }
      }
    })

  claim if state.verdicts.row(name) == :proved { is_sound(read.sequent) }

  prove every sequent: Sequent {
    if theorem.says(sequent) { sequent == read.sequent }
  }

  prove every other: Proof {
    if state.reads_as(theorem, draft, other) { other == read }
  } by {
    reads_one_way(state, theorem, draft, read, other)
  }

  if not draft.lines.is_empty() {
    proved = Truths {
      names: theorem.summary.cites.filter(cited => state.verdicts.row(cited) == :proved),
    }

    progress_is_exact(read, theorem.summary, proved)
    prove is_backed(theorem.summary, state.verdicts.contents())
      == needs_only(theorem.summary, proved)
    prove every last, stated in read.steps {
      follows_from(read, last, proved)
        == (concludes(stated, read.sequent.statement) and every at, step in read.steps {
          if depends_on(read.steps, last, at) {
            has_no_fault(read.steps, read.sequent.premises, at)
              and if step.reason is :theorem(cited, ..) { state.verdicts.row(cited) == :proved }
          }
        })
    }
  }
}

// Theorems whose lines cite each other in a circle are called circular, and so are never proved.
pub proof fn circles_are_never_proved(state: State, circle: [Text]) {
  require state.is_consistent(), circle.size > 1, circle[0] == circle[circle.size - 1]
  require every at in 1..circle.size {
    state.drafts.row(circle[at - 1]) is some(draft) and cites_theorem(draft.lines, circle[at])
  }

  claim state.verdicts.row(circle[0]) == :circular

  follow(state.summaries(), circle)
}

// A name's version never falls, and rises if its theorem changes or is removed. So whoever has read
// a theorem at its current version has seen all that's in it.
pub spec fn State.has_versions_after(self, was: State) -> Bool {
  opaque
  every name: Text {
    if was.drafts.row(name) is some(earlier) {
      @drafts.row(name) is some(later)
        and later.version >= earlier.version
        and if later.version == earlier.version and was.theorems.row(name) is some(theorem) {
          later.lines == earlier.lines
            and @theorems.row(name)?.statement == theorem.statement
            and @theorems.row(name)?.premises == theorem.premises
        }
    }
  }
}

// Whether each theorem that `was` there still is, and not just another of its name, unless no line
// and no rival is left that cites it.
pub spec fn State.spoils_nothing_in(self, was: State) -> Bool {
  opaque
  every name: Text {
    if was.theorems.row(name) is not none and was.drafts.row(name) is some(earlier) {
      (@theorems.row(name) is not none and @drafts.row(name)?.edition == earlier.edition)
        or every other: Text {
          if @drafts.row(other) is some(draft) {
            not cites_theorem(draft.lines, name)
              and not has_rival_citing(draft.lines, name, earlier.edition)
          }
        }
    }
  }
}

spec fn State.has_right_summaries(self) -> Bool {
  every name: Text {
    match @theorems.row(name) {
      some(theorem) => @drafts.row(name) is some(draft) and @is_summed_up(theorem, draft)
      none => if @drafts.row(name) is some(draft) { draft.lines.is_empty() }
    }
  }
}

spec fn State.is_summed_up(self, theorem: Theorem, draft: Draft) -> Bool {
  summary = theorem.summary
  (every name: Text { summary.cites.has(name) == cites_theorem(draft.lines, name) })
    and summary.cites.all(name => @theorems.row(name) is not none)
    and theorem.disputed_lines == draft.lines.count(line => not line.rivals.is_empty())
    and ((draft.lines.is_empty() and summary.progress is :no_conclusion) or any read: Proof {
      @reads_as(theorem, draft, read) and has_progress(read, summary)
    })
}

// Whether this is the theorem as the checker should read it.
pub spec fn State.reads_as(self, theorem: Theorem, draft: Draft, read: Proof) -> Bool {
  theorem.says(read.sequent) and are_steps_of(read.steps, draft.lines) and @has_sequents(read.steps)
}

// Whether each step that cites a theorem was given its real premises and statement.
pub spec fn State.has_sequents(self, steps: [Step]) -> Bool {
  every step in steps {
    if step.reason is :theorem(name, sequent, _) {
      @theorems.row(name) is some(cited) and cited.says(sequent)
    }
  }
}

pub spec fn Theorem.says(self, sequent: Sequent) -> Bool {
  @statement.says(sequent.statement)
    and @premises.size == sequent.premises.size
    and every at, premise in @premises { premise.says(sequent.premises[at]) }
}

spec fn has_progress(read: Proof, summary: Summary) -> Bool {
  opaque
  Sequent { premises, statement } = read.sequent
  checker.progress(read.steps, premises, statement, summary.cites) returns _
    and checker.progress(read.steps, premises, statement, summary.cites) == summary.progress
}

spec fn State.has_right_verdicts(self) -> Bool {
  every name: Text {
    match @verdicts.row(name) {
      some(verdict) => is_right(verdict, name, @summaries(), @verdicts.contents())
      none => @theorems.row(name) is none
    }
  }
}

spec fn State.proves_only_truths(self) -> Bool {
  every name: Text {
    if @verdicts.row(name) == :proved { @is_true(name) }
  }
}

pub spec fn State.is_true(self, name: Text) -> Bool {
  @theorems.contents().get(name) is some(theorem)
    and any sequent: Sequent { theorem.says(sequent) and is_sound(sequent) }
}

pub spec fn State.summaries(self) -> Summaries {
  claim every name: Text { result.get(name) == @theorems.row(name)?.summary }

  summaries_of(@theorems.contents(), @theorems.contents().keys())
}

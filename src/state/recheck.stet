// Rechecks in two stages: an edited draft is checked to give its summary, and then the summaries
// alone give every theorem's verdict.
part of state

// Returns a draft as the checker reads it.
pub fn State.steps(self, draft: Draft) -> List<Step> {
  claim if succeeds { are_steps_of(result, draft.lines) and @has_sequents(result) }

  claim succeeds == every name: Text {
    if cites_theorem(draft.lines, name) { @theorems.row(name) is not none }
  }

  var sequents = Map<Text, Frozen<Sequent>>()
  for name in draft.cited_theorems() {
    cited = @theorems.get(name) else fail Refusal.unknown_theorem
    sequents[name] = Frozen.of(cited.sequent())
  }

  prove every name, sequent in sequents {
    @theorems.row(name) is some(cited) and cited.says(sequent)
  }

  numbering.numbered(draft, sequents)
}

// Returns the theorem's row as it should be with this proof.
fn State.summed_up(self, theorem: Theorem, draft: Draft) -> Theorem {
  claim if succeeds {
    result.statement == theorem.statement
      and result.premises == theorem.premises
      and @is_summed_up(result, draft)
  }

  cites = draft.cited_theorems()
  if cites.size > max_cited_theorems { fail Refusal.too_many_citations }
  read = Proof { steps: @steps(draft), sequent: theorem.sequent() }
  progress = checker.progress(read.steps, read.sequent.premises, read.sequent.statement, cites)
  disputed_lines = draft.lines.count(line => line.is_disputed())
  Theorem { ..theorem, summary: Summary { cites, progress }, disputed_lines }
}

fn State.recheck(edit self) {
  claim if (old self).has_right_summaries()
      and (every name: Text {
        ((old @verdicts).row(name) is none) == ((old @theorems).row(name) is none)
      }) {
    @is_consistent()
  }

  var summaries = Map<Text, Summary>()
  for row in @theorems.all() { summaries[row.key()] = row.value().summary }
  prove every name: Text { summaries.get(name) == @theorems.row(name)?.summary }

  found = collection.verdicts(summaries)
  proof keeps_circles(SpecMap.of(summaries), @summaries(), none)
  proof if @has_right_summaries() { truths_are_closed(self, summaries, found) }
  for name, verdict in found {
    invariant every done: Text {
      @verdicts.row(done)
        == if found.has(done) and not _rest.has(done) {
          found.get(done)
        } else {
          (old @verdicts).row(done)
        }
    }

    if @verdict(name) != verdict { @verdicts.put(name, verdict) }
  }

  prove every name: Text {
    if @theorems.row(name) is not none {
      @verdicts.contents().get(name) == SpecMap.of(found).get(name)
    }
  }

  prove identical(@summaries(), (old self).summaries())

  // These steps make the proof quicker and steadier.
  prove if (old self).has_right_summaries() {
    every _, summary in summaries {
      is_backed(summary, @verdicts.contents()) == is_backed(summary, SpecMap.of(found))
    }
  }

  prove if (old self).has_right_summaries() { @has_right_summaries() }
}

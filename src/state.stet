// The stored data, and the rules that every change to it follows. Only this module edits the
// tables, and it rechecks the verdicts in the same change, so they're never out of date.
part consistency, older_data/statuses, proofs/state

import server/rules
import server/saved_state { Tx }
import server/store
import ./access
import ./checker {
  Progress, are_needs_of, complete_means_entailed, completes, concludes, depends_on, has_no_fault,
}
import ./collection {
  Summaries, Summary, Truths, Verdict, differ_only_at, follow, is_backed, is_closed, is_grounded,
  is_right, keeps_circles, needs_only,
}
import ./draft { Draft }
import ./formula { Sequent, Source }
import ./line { LineId, Merge, Winner, Wording }
import ./numbering { are_steps_of }
import ./outline { cites_theorem, has_rival_citing }
import ./refusal { Refusal }
import ./steps { Proof, Step }
import ./truth { is_sound }

// These two bound the work of rechecking the whole collection, which other writers wait for.
pub const max_theorems = 5_000
pub const max_cited_theorems = 50  // A Subset has room for 64.

pub data Theorem {
  statement: Source,
  premises: List<Source> = [],
  summary: Summary = Summary {},
  disputed_lines: Size = 0,
}

pub fn Theorem.sequent(self) -> Sequent {
  claim @says(result)

  Sequent { premises: @premises.map(premise => premise.formula()), statement: @statement.formula() }
}

// Finds the drafts in which a rival cites a theorem, by that theorem's name and edition. A rival
// that cites an earlier edition can never win, and only an earlier release's data has those.
pub data DraftIndexes { rival_cites: store.Index<(Text, Int)> }

pub DraftIndexes is store.Indexes<Text, Draft> {
  fn add_keys(edit self, _name: Text, draft: Draft) {
    claim every cited: (Text, Int) {
      @rival_cites.has(cited)
        == ((old @rival_cites).has(cited) or has_rival_citing(draft.lines, cited.0, cited.1))
    }

    for cited in draft.cited_by_rivals() { @rival_cites.add(cited) }
  }
}

// Each table has a row for every theorem, under its name. They're kept apart so that a recheck
// reads no drafts, and writes only small rows.
pub type State {
  pub readonly theorems: store.Table<Text, Theorem> = store.Table(),
  pub readonly drafts: store.Table<Text, Draft, store.InMemory, DraftIndexes> = store.Table(),
  pub readonly verdicts: store.Table<Text, Verdict> = store.Table(),
}

pub State is store.Tables

pub const database = saved_state.Database<State>.new()

pub fn State.theorem(self, name: Str) -> Theorem {
  @theorems.get(name) else fail Refusal.no_such_theorem
}

pub fn State.draft(self, name: Str) -> Draft {
  @drafts.get(name) else panic("every theorem has a draft")
}

pub fn State.version(self, name: Str) -> Int {
  @drafts.read(name, draft => draft.version) else panic("every theorem has a draft")
}

fn State.edition(self, name: Str) -> Size {
  @drafts.read(name, draft => draft.edition) else panic("every theorem has a draft")
}

pub fn State.verdict(self, name: Str) -> Verdict {
  @verdicts.get(name) else panic("every theorem has a verdict")
}

pub fn State.add_theorem(
  edit self,
  name: Str,
  take statement: Source,
  take premises: List<Source> = [],
) {
  claim if succeeds and (old self).is_consistent() { @is_consistent() }
  claim if succeeds { @has_versions_after(old self) }
  claim if succeeds and (old self).is_consistent() { @spoils_nothing_in(old self) }

  if @theorems.has(name) { fail Refusal.name_taken }
  if @theorems.size() >= max_theorems { fail Refusal.too_many_theorems }

  @theorems.insert(name, Theorem { statement, premises })
  if not @drafts.has(name) { @drafts.insert(name, Draft()) }
  @verdicts.insert(name, :unfinished)
  proof keeps_circles((old self).summaries(), @summaries(), name)
  prove if (old self).is_consistent() { @has_right_summaries() }
  prove if (old self).is_consistent() { @has_right_verdicts() }
}

// Nothing else cites a theorem that's removed, so no other verdict changes.
pub fn State.remove_theorem(edit self, name: Str, seen: Int) {
  claim if succeeds and (old self).is_consistent() { @is_consistent() }
  claim if succeeds { @has_versions_after(old self) }
  claim if succeeds and (old self).is_consistent() { @spoils_nothing_in(old self) }

  // Every proof is left as it was, unless it's the one that the maintainer named and has seen.
  claim every other: Text {
    if (old @drafts).row(other) is some(draft) and not (other == name and draft.version == seen) {
      @drafts.row(other) == draft and @theorems.row(other) == (old @theorems).row(other)
    }
  }

  if not @theorems.has(name) { fail Refusal.no_such_theorem }
  if seen != @version(name) { fail Refusal.out_of_date }
  for row in @theorems.all() {
    if row.key() != name and row.value().summary.cites.has(name) {
      fail Refusal.theorem_is_cited(by: row.key())
    }
  }

  for other in @drafts.all_with_key(it => it.rival_cites, (name, @edition(name))).keys() {
    if other != name { fail Refusal.theorem_is_cited(by: other) }
  }

  @theorems.remove(name)
  @verdicts.remove(name)

  // The empty draft stays, so that a new theorem of this name repeats no line id and no version.
  _ = @drafts.update(name, draft => draft.clear())
  proof keeps_circles((old self).summaries(), @summaries(), name)
  prove every other: Text {
    if other != name and (old @theorems).row(other) is some(row) { not row.summary.cites.has(name) }
  }

  prove if (old self).is_consistent() { @has_right_summaries() } by {
    keeps_others(old self, self, name)
  }

  prove if (old self).is_consistent() { differ_only_at((old self).summaries(), @summaries(), name) }

  // This step makes the proof quicker and steadier.
  prove every other: Text {
    if @theorems.row(other) is some(row) {
      is_backed(row.summary, @verdicts.contents())
        == is_backed(row.summary, (old @verdicts).contents())
    }
  }
}

// Merges one edit into a proof, and rechecks it and every theorem that rests on it.
pub fn State.edit_draft<T>(edit self, name: Str, change: fn(edit Draft) -> T fails Refusal) -> T {
  claim if succeeds and (old self).is_consistent() { @is_consistent() }
  claim if succeeds { @has_versions_after(old self) }
  claim if succeeds and (old self).is_consistent() { @spoils_nothing_in(old self) }

  was = @theorem(name)
  var draft = @draft(name)
  outcome = change(edit draft)
  @save(name, @summed_up(was, draft), draft)
  outcome
}

// Returns the theorem's row as it should be with this proof.
fn State.summed_up(self, theorem: Theorem, draft: Draft) -> Theorem {
  claim if succeeds {
    result.statement == theorem.statement
      and result.premises == theorem.premises
      and @is_summed_up(result, draft)
  }

  cites = draft.cited_theorems()
  if cites.size > max_cited_theorems { fail Refusal.too_many_citations }
  read = Proof { steps: @steps(draft), sequent: theorem.sequent() }
  progress = checker.progress(read.steps, read.sequent.premises, read.sequent.statement, cites)
  disputed_lines = draft.lines.count(line => line.is_disputed())
  Theorem { ..theorem, summary: Summary { cites, progress }, disputed_lines }
}

fn State.save(edit self, name: Str, take theorem: Theorem, take draft: Draft) {
  proved require @theorems.row(name)?.statement == theorem.statement
  proved require @theorems.row(name)?.premises == theorem.premises
  proved require @is_summed_up(theorem, draft)
  claim if (old self).is_consistent() { @is_consistent() }

  is_changed = @theorems.get(name)?.summary != theorem.summary
  @drafts.put(name, draft)
  @theorems.put(name, theorem)
  prove if (old self).is_consistent() { @has_right_summaries() }
  proof keeps_circles((old self).summaries(), @summaries(), none)
  if is_changed { @recheck() }
}

pub fn State.rewrite_line(edit self, name: Str, id: LineId, seen: Int, wording: Wording) -> Merge {
  edition = @edition_cited_by(wording)
  @edit_draft(name, draft => {
    // A rival isn't checked until it wins, so say now if it never could.
    cited_edition = edition else fail Refusal.unknown_theorem
    draft.rewrite(id, seen, Wording { ..wording, cited_edition })
  })
}

pub fn State.settle_line(edit self, name: Str, id: LineId, seen: Int, winner: Winner) {
  cites_removed = winner is :rival(number)
    and @drafts.get(name)?.rival(id, number) is some(rival)
    and @edition_cited_by(rival) != rival.cited_edition

  @edit_draft(name, draft => {
    draft.settle(id, seen, winner)
    if cites_removed { fail Refusal.unknown_theorem }
  })
}

// Returns none if the wording cites a theorem that doesn't exist, and 0 if it cites no theorem.
fn State.edition_cited_by(self, wording: Wording) -> Size? {
  cited = wording.cited_theorem() else return 0
  if @theorems.has(cited) { @edition(cited) } else { none }
}

// Returns a draft as the checker reads it.
pub fn State.steps(self, draft: Draft) -> List<Step> {
  claim if succeeds { are_steps_of(result, draft.lines) and @has_sequents(result) }

  claim succeeds == every name: Text {
    if cites_theorem(draft.lines, name) { @theorems.row(name) is not none }
  }

  var sequents = Map<Text, Frozen<Sequent>>()
  for name in draft.cited_theorems() {
    cited = @theorems.get(name) else fail Refusal.unknown_theorem
    sequents[name] = Frozen.of(cited.sequent())
  }

  prove every name, sequent in sequents {
    @theorems.row(name) is some(cited) and cited.says(sequent)
  }

  numbering.numbered(draft, sequents)
}

fn State.recheck(edit self) {
  claim if (old self).has_right_summaries()
      and (every name: Text {
        ((old @verdicts).row(name) is none) == ((old @theorems).row(name) is none)
      }) {
    @is_consistent()
  }

  var summaries = Map<Text, Summary>()
  for row in @theorems.all() { summaries[row.key()] = row.value().summary }
  prove every name: Text { summaries.get(name) == @theorems.row(name)?.summary }

  found = collection.verdicts(summaries)
  proof keeps_circles(SpecMap.of(summaries), @summaries(), none)
  proof if @has_right_summaries() { truths_are_closed(self, summaries, found) }
  for name, verdict in found {
    invariant every done: Text {
      @verdicts.row(done)
        == if found.has(done) and not _rest.has(done) {
          found.get(done)
        } else {
          (old @verdicts).row(done)
        }
    }

    if @verdict(name) != verdict { @verdicts.put(name, verdict) }
  }

  prove every name: Text {
    if @theorems.row(name) is not none {
      @verdicts.contents().get(name) == SpecMap.of(found).get(name)
    }
  }

  prove identical(@summaries(), (old self).summaries())

  // These steps make the proof quicker and steadier.
  prove if (old self).has_right_summaries() {
    every _, summary in summaries {
      is_backed(summary, @verdicts.contents()) == is_backed(summary, SpecMap.of(found))
    }
  }

  prove if (old self).has_right_summaries() { @has_right_summaries() }
}

pub State is saved_state.Stored {
  keeps_members = true

  fn rules(before: State, after: State, edit tx: Tx) {
    // A new table won't compile until it's listed here. main.stet has the claim about `verdicts`.
    State { theorems, drafts, verdicts: _ } = after

    // Other proofs rest on a statement and its premises, and aren't checked against them again.
    statements_are_fixed = theorems.all_changes(before.theorems, (_, was, now) => {
      was is none
        or now is none
        or (was?.statement == now?.statement and was?.premises == now?.premises)
    })

    tx.guard_rule("a statement and its premises never change", statements_are_fixed)

    may_edit =
      tx.role >= access.contributor_rank or drafts.all_changes(before.drafts, (_, _, _) => false)
    tx.guard_rule("only a contributor edits a proof", may_edit)

    may_settle = tx.role >= access.maintainer_rank
      or drafts.all_changes(before.drafts, (_, was, now) => {
        keeps_disputes(was else Draft(), now else Draft())
      })

    tx.guard_rule("only a maintainer settles competing rewrites", may_settle)

    may_set_roles = tx.role >= access.maintainer_rank or tx.members.new_roles().is_empty()
    tx.guard_rule("only a maintainer sets a role", may_set_roles)
  }
}

// Whether each disputed line is still there, with its wording and all of its rivals.
fn keeps_disputes(was: Draft, now: Draft) -> Bool {
  was.lines.all(earlier => {
    not earlier.is_disputed() or now.lines.any(line => {
      line.id == earlier.id
        and line.wording == earlier.wording
        and line.rivals.first_items(earlier.rivals.size) == earlier.rivals
    })
  })
}

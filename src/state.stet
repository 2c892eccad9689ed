// The stored tables. Only this module's parts edit them, and they recheck the verdicts in the same
// change, so those are never out of date.
part state/changes, state/consistency, state/editions, state/recheck, state/rules
part older_data/statuses, proofs/state

import server/rules
import server/saved_state { Tx }
import server/store
import ./access
import ./checker {
  Progress, are_needs_of, complete_means_entailed, completes, concludes, depends_on, has_no_fault,
}
import ./collection {
  Summaries, Summary, Truths, Verdict, differ_only_at, follow, is_backed, is_closed, is_grounded,
  is_right, keeps_circles, needs_only,
}
import ./draft { Draft }
import ./formula { Sequent, Source }
import ./line { LineId, Merge, Winner, Wording }
import ./numbering { are_steps_of }
import ./outline { cites_theorem, has_rival_citing }
import ./refusal { Refusal }
import ./steps { Proof, Step }
import ./truth { is_sound }

// These two bound the work of rechecking the whole collection, which other writers wait for.
pub const max_theorems = 5_000
pub const max_cited_theorems = 50  // A Subset has room for 64.

pub data Theorem {
  statement: Source,
  premises: List<Source> = [],
  summary: Summary = Summary {},
  disputed_lines: Size = 0,
}

pub fn Theorem.sequent(self) -> Sequent {
  claim @says(result)

  Sequent { premises: @premises.map(premise => premise.formula()), statement: @statement.formula() }
}

// Each table has a row for every theorem, under its name. They're kept apart so that a recheck
// reads no drafts, and writes only small rows.
pub type State {
  pub readonly theorems: store.Table<Text, Theorem> = store.Table(),
  pub readonly drafts: store.Table<Text, Draft, store.InMemory, DraftIndexes> = store.Table(),
  pub readonly verdicts: store.Table<Text, Verdict> = store.Table(),
}

pub State is store.Tables

pub const database = saved_state.Database<State>.new()

pub fn State.theorem(self, name: Str) -> Theorem {
  @theorems.get(name) else fail Refusal.no_such_theorem
}

pub fn State.draft(self, name: Str) -> Draft {
  @drafts.get(name) else panic("every theorem has a draft")
}

pub fn State.version(self, name: Str) -> Int {
  @drafts.read(name, draft => draft.version) else panic("every theorem has a draft")
}

pub fn State.verdict(self, name: Str) -> Verdict {
  @verdicts.get(name) else panic("every theorem has a verdict")
}

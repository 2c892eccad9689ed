// The changes that routes make. Each rechecks the verdicts that it could affect before it returns.
part of state

pub fn State.add_theorem(
  edit self,
  name: Str,
  take statement: Source,
  take premises: List<Source> = [],
) {
  claim if succeeds and (old self).is_consistent() { @is_consistent() }
  claim if succeeds { @has_versions_after(old self) }
  claim if succeeds and (old self).is_consistent() { @spoils_nothing_in(old self) }

  if @theorems.has(name) { fail Refusal.name_taken }
  if @theorems.size() >= max_theorems { fail Refusal.too_many_theorems }

  @theorems.insert(name, Theorem { statement, premises })
  if not @drafts.has(name) { @drafts.insert(name, Draft()) }
  @verdicts.insert(name, :unfinished)
  proof keeps_circles((old self).summaries(), @summaries(), name)
  prove if (old self).is_consistent() { @has_right_summaries() }
  prove if (old self).is_consistent() { @has_right_verdicts() }
}

// Nothing else cites a theorem that's removed, so no other verdict changes.
pub fn State.remove_theorem(edit self, name: Str, seen: Int) {
  claim if succeeds and (old self).is_consistent() { @is_consistent() }
  claim if succeeds { @has_versions_after(old self) }
  claim if succeeds and (old self).is_consistent() { @spoils_nothing_in(old self) }

  // Every proof is left as it was, unless it's the one that the maintainer named and has seen.
  claim every other: Text {
    if (old @drafts).row(other) is some(draft) and not (other == name and draft.version == seen) {
      @drafts.row(other) == draft and @theorems.row(other) == (old @theorems).row(other)
    }
  }

  if not @theorems.has(name) { fail Refusal.no_such_theorem }
  if seen != @version(name) { fail Refusal.out_of_date }
  for row in @theorems.all() {
    if row.key() != name and row.value().summary.cites.has(name) {
      fail Refusal.theorem_is_cited(by: row.key())
    }
  }

  for other in @drafts.all_with_key(it => it.rival_cites, (name, @edition(name))).keys() {
    if other != name { fail Refusal.theorem_is_cited(by: other) }
  }

  @theorems.remove(name)
  @verdicts.remove(name)

  // The empty draft stays, so that a new theorem of this name repeats no line id and no version.
  _ = @drafts.update(name, draft => draft.clear())
  proof keeps_circles((old self).summaries(), @summaries(), name)
  prove every other: Text {
    if other != name and (old @theorems).row(other) is some(row) { not row.summary.cites.has(name) }
  }

  prove if (old self).is_consistent() { @has_right_summaries() } by {
    keeps_others(old self, self, name)
  }

  prove if (old self).is_consistent() { differ_only_at((old self).summaries(), @summaries(), name) }

  // This step makes the proof quicker and steadier.
  prove every other: Text {
    if @theorems.row(other) is some(row) {
      is_backed(row.summary, @verdicts.contents())
        == is_backed(row.summary, (old @verdicts).contents())
    }
  }
}

// Merges one edit into a proof, and rechecks it and every theorem that rests on it.
pub fn State.edit_draft<T>(edit self, name: Str, change: fn(edit Draft) -> T fails Refusal) -> T {
  claim if succeeds and (old self).is_consistent() { @is_consistent() }
  claim if succeeds { @has_versions_after(old self) }
  claim if succeeds and (old self).is_consistent() { @spoils_nothing_in(old self) }

  was = @theorem(name)
  var draft = @draft(name)
  outcome = change(edit draft)
  @save(name, @summed_up(was, draft), draft)
  outcome
}

pub fn State.rewrite_line(edit self, name: Str, id: LineId, seen: Int, wording: Wording) -> Merge {
  // A missing theorem gets 404, whatever the wording cites.
  if not @theorems.has(name) { fail Refusal.no_such_theorem }
  noted = @with_cited_edition(wording)
  @edit_draft(name, draft => draft.rewrite(id, seen, noted))
}

// This can't use `edit_draft`, whose closure can't read the other theorems.
pub fn State.settle_line(edit self, name: Str, id: LineId, seen: Int, winner: Winner) {
  claim if succeeds and (old self).is_consistent() { @is_consistent() }
  claim if succeeds { @has_versions_after(old self) }
  claim if succeeds and (old self).is_consistent() { @spoils_nothing_in(old self) }

  was = @theorem(name)
  var draft = @draft(name)

  // A rival's number only says whom the maintainer meant if the line is as they saw it. So this
  // copy is settled first, and the winner is looked at before it's saved.
  draft.settle(id, seen, winner)
  if winner is :rival(_) and @is_spoiled(draft.wording(id)) { fail Refusal.unknown_theorem }
  @save(name, @summed_up(was, draft), draft)
}

fn State.save(edit self, name: Str, take theorem: Theorem, take draft: Draft) {
  proved require @theorems.row(name)?.statement == theorem.statement
  proved require @theorems.row(name)?.premises == theorem.premises
  proved require @is_summed_up(theorem, draft)
  claim if (old self).is_consistent() { @is_consistent() }

  is_changed = @theorems.get(name)?.summary != theorem.summary
  @drafts.put(name, draft)
  @theorems.put(name, theorem)
  prove if (old self).is_consistent() { @has_right_summaries() }
  proof keeps_circles((old self).summaries(), @summaries(), none)
  if is_changed { @recheck() }
}

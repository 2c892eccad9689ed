// Replaces each summary that summary.stet marked as outdated, and so brings the statuses up to
// date. main does this before it listens, so no request ever meets an outdated one.
part of state

// This takes several changes, since one may only write so much. The marks are saved, so a start
// that's cut short leaves the rest to the next.
pub fn update_older_statuses() {
  for names in database.state().outdated_theorems().chunks(200) {
    database.change(rules.no_caller(), (state, tx) => {
      // Otherwise a full server couldn't start, and so couldn't be cleared out.
      tx.allow_when_full()
      state.check_again(names)
    })
  }
}

fn State.outdated_theorems(self) -> List<Text> {
  @theorems.all().keys().filter(name => @theorems.get(name)?.summary.is_outdated == true)
}

// Checks these theorems' proofs afresh, and changes none of them.
fn State.check_again(edit self, names: [Text]) {
  claim if succeeds and (old self).is_consistent() { @is_consistent() }
  claim if succeeds { @has_versions_after(old self) }
  claim if succeeds and (old self).is_consistent() { @spoils_nothing_in(old self) }

  for name in names {
    invariant every each: Text {
      @theorems.row(each)?.statement == (old @theorems).row(each)?.statement
        and @theorems.row(each)?.premises == (old @theorems).row(each)?.premises
    }

    invariant if (old self).is_consistent() { @has_right_summaries() }

    @theorems.put(name, @summed_up(@theorem(name), @draft(name)))
  }

  @recheck()
}

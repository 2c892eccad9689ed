// The rules that the store checks at run time. A change that breaks one isn't saved.
part of state

pub State is saved_state.Stored {
  keeps_members = true

  fn rules(before: State, after: State, edit tx: Tx) {
    // A new table won't compile until it's listed here. main.stet has the claim about `verdicts`.
    State { theorems, drafts, verdicts: _ } = after

    // Other proofs rest on a statement and its premises, and aren't checked against them again.
    statements_are_fixed = theorems.all_changes(before.theorems, (_, was, now) => {
      was is none
        or now is none
        or (was?.statement == now?.statement and was?.premises == now?.premises)
    })

    tx.guard_rule("a statement and its premises never change", statements_are_fixed)

    may_edit =
      tx.role >= access.contributor_rank or drafts.all_changes(before.drafts, (_, _, _) => false)
    tx.guard_rule("only a contributor edits a proof", may_edit)

    may_settle = tx.role >= access.maintainer_rank
      or drafts.all_changes(before.drafts, (_, was, now) => {
        keeps_disputes(was else Draft(), now else Draft())
      })

    tx.guard_rule("only a maintainer settles competing rewrites", may_settle)

    may_set_roles = tx.role >= access.maintainer_rank or tx.members.new_roles().is_empty()
    tx.guard_rule("only a maintainer sets a role", may_set_roles)
  }
}

// Whether each disputed line is still there, with its wording and all of its rivals.
fn keeps_disputes(was: Draft, now: Draft) -> Bool {
  was.lines.all(earlier => {
    not earlier.is_disputed() or now.lines.any(line => {
      line.id == earlier.id
        and line.wording == earlier.wording
        and line.rivals.first_items(earlier.rivals.size) == earlier.rivals
    })
  })
}

import server/members
import ./access { Role }
import ./inference { Rule }
import ./random_edits
import ./samples { assumed, worded }

const first = LineId { serial: 1 }

// The routes never break a rule in `State.rules`, so the next tests do it on purpose. This returns
// whether the rules let someone in `role` make this change to a theorem whose line is disputed.
fn is_allowed(role: Role, change: fn(edit State)) -> Bool {
  var before = State {}
  before.add_theorem("same", Source("A -> A"))
  _ = before.edit_draft("same", draft => draft.insert(:end, assumed("A")))
  for text in ["B", "C"] {
    _ = before.edit_draft("same", draft => draft.rewrite(first, 1, assumed(text)))
  }

  var after = copy before, tx = saved_state.fake_tx("ann", Moment.epoch(), role.rank)
  change(edit after)
  saved_state.run_rules(before, after, edit tx)
  tx.broken_rule is none
}

test "a statement and its premises never change" {
  changed = each(
    Theorem { statement: Source("A") },
    Theorem { statement: Source("A -> A"), premises: [Source("A")] },
  )

  expect not is_allowed(:maintainer, state => state.theorems.put("same", changed))
}

test "only a contributor edits a proof" {
  role = each(Role.all)
  expect is_allowed(role, state => state.add_theorem("other", Source("A"))) == (role != :reader)
  expect is_allowed(role, state => {
    _ = state.edit_draft("same", draft => draft.rewrite(first, 1, assumed("D")))
  }) == (role != :reader)
}

test "only a maintainer settles competing rewrites" {
  role = each(Role.all)
  expect is_allowed(
    role,
    state => state.edit_draft("same", draft => draft.settle(first, 3, :current)),
  ) == (role == :maintainer)
  expect is_allowed(role, state => state.remove_theorem("same", 4)) == (role == :maintainer)
  expect is_allowed(role, state => {
    state.edit_draft("same", draft => draft.remove_block(first, 4, may_settle: true))
  }) == (role == :maintainer)
}

test "only a maintainer sets a role" {
  role = each(Role.all)
  var tx = saved_state.fake_tx("ann", Moment.epoch(), role.rank)
  bo = members.add_account(edit tx, "bo", members.no_password(), database)
  members.set_role(edit tx, bo.id, Role.contributor.rank, members.allowed_by_app(), database)
  saved_state.run_rules(State {}, State {}, edit tx)
  expect (tx.broken_rule is none) == (role == :maintainer)
}

test "the collection has at most 5,000 theorems, and a proof cites at most 50" {
  var state = State {}
  for number in 0..5_000 { state.add_theorem("t{number}", Source("A")) }
  expect state.add_theorem("more", Source("A")) fails :too_many_theorems

  var small = State {}
  for number in 0..=50 { small.add_theorem("t{number}", Source("A")) }
  for number in 0..50 {
    _ = small.edit_draft("t0", draft => draft.insert(:end, worded("A", :theorem("t{number}", []))))
  }

  expect small.edit_draft(
    "t0",
    draft => draft.insert(:end, worded("A", :theorem("t1", []))),
  ) succeeds
  expect small.edit_draft(
    "t0",
    draft => draft.insert(:end, worded("A", :theorem("t50", []))),
  ) fails :too_many_citations
}

test "after any edits, what's shown agrees with a plain model" (seed: u64) {
  set_time_limit(120s)
  _ = random_edits.run(State {}, seed)
}

test "those edits reach every status and kind of edit, and use each rule rightly and wrongly" {
  set_time_limit(120s)
  var seen = Set<Text>()
  for seed in 0..120 { seen.add_all(random_edits.run(State {}, u64(seed))) }

  for verdict in Verdict.all { expect seen.has(verdict.name) }
  for status in ["valid", "wrong", "unsupported"] {
    for rule in Rule.all { expect seen.has("{status} {rule.name}") }
    for cited in ["0", "1", "2", "3", "a block"] { expect seen.has("{status} theorem of {cited}") }
  }

  expect seen.has("valid premise") and seen.has("wrong premise")

  for edited in ["line removed", "theorem removed", "theorem spared", "current won", "rival won"] {
    expect seen.has(edited)
  }

  expect seen.has("sent back")
  for holder in ["line", "rival"] { expect seen.has("held by a {holder}") }
  for kind in ["empty", "full", "disputed"] { expect seen.has("{kind} block removed") }
  for ground in ["out_of_date", "not_a_block", "line_is_cited", "disputed"] {
    expect seen.has("block {ground}")
  }

  refusals: List<Refusal> = [
    :into_itself,
    :unknown_version,
    :changes_kind,
    :unknown_theorem,
    :not_disputed,
    :out_of_date,
    :unknown_rival,
    :disputed,
    :block_not_empty,
    :line_is_cited,
  ]
  for refusal in refusals { expect seen.has(refusal.name) }
}

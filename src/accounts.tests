type Rank = Int where 0 <= it <= 3

fn add_member(edit tx: Tx, name: Str, rank: Rank) -> Text {
  id = members.add_account(edit tx, name, members.no_password(), database).id
  members.set_role(edit tx, id, rank, members.allowed_by_app(), database)
  id
}

// Earlier releases retired nobody, so their data may have any number of first maintainers.
test "a retirement makes every other first maintainer a reader, and changes nobody else" (
  ranks: List<Rank>,
) {
  var tx = saved_state.fake_tx("", Moment.epoch(), first_maintainer_rank), ids = List<Text>()
  for at, rank in ranks { ids.push(add_member(edit tx, "member{at}", rank)) }
  successor = add_member(edit tx, "successor", first_maintainer_rank)

  retire_first_maintainers(edit tx, successor)
  expect tx.members.get(successor)?.role == first_maintainer_rank
  for at, rank in ranks {
    expect tx.members.get(ids[at])?.role == if rank > access.maintainer_rank { 0 } else { rank }
  }
}

// The scenes that try every route. Those about one subject are in scenes/, and the helpers that
// they share in scenes/helpers/. A scene runs the real server on a simulated network, disk and
// clock.
import server/access_test { Customer }
import server/request_search
import server/scenarios { as_user }
import ./scenes/helpers/faculty { change_password, contributor, member, reader, staff, with_server }
import ./scenes/helpers/routes {
  insert, move, remove_block, remove_line, remove_theorem, rewrite, settle, state_theorem,
}
import ./scenes/helpers/writing { prove_by }

// Uses every route once, so that the next two tests have requests to start from.
fn set_up_group(name: Str) -> Customer {
  (maintainer, writer) = (member("{name}-mo", "maintainer"), contributor("{name}-bo"))
  var onlooker = reader("{name}-cy")
  for (was, now) in [("{name}-cy password", "a secret"), ("a secret", "{name}-cy password")] {
    onlooker = as_user("{name}-cy").with_login(change_password(onlooker, was, now))
  }

  (lemma, theorem) = ("{name}-lemma", "{name}-theorem")
  _ = state_theorem(writer, lemma, "A -> A")
  _ = insert(writer, lemma, "A", "assume")
  _ = insert(writer, lemma, "A -> A", "implies_intro L1-L1")
  _ = insert(writer, lemma, "A", "repeat L1")
  _ = move(writer, lemma, "L3", "inside L1")
  for formula in ["B", "C"] { _ = rewrite(writer, lemma, "L3", 1, formula, "repeat L1") }
  _ = settle(maintainer, lemma, "L3", 3, `{"rival":1}`)
  _ = rewrite(writer, lemma, "L3", 1, "D", "repeat L1")
  prove_by(writer, theorem, "B -> B", lemma)
  _ = insert(writer, theorem, "B", "assume")
  _ = insert(writer, theorem, "B & B", "and_intro L2 L2", "after L2")
  _ = insert(writer, theorem, "C -> C", "theorem {lemma}", "before L2")
  _ = insert(writer, theorem, "B", "repeat L2", "inside L2")
  for place in ["before L1", "after L1", "end"] { _ = move(writer, theorem, "L4", place) }
  _ = rewrite(writer, theorem, "L4", 1, "D -> D", "theorem {lemma}")
  _ = remove_line(writer, theorem, "L3")
  _ = state_theorem(writer, "{name}-rule", "A", premises: ["A"])
  _ = insert(writer, "{name}-rule", "A", "premise")
  _ = insert(writer, theorem, "B -> B", "theorem {name}-rule L1")
  _ = insert(writer, "{name}-rule", "B", "assume")
  _ = insert(writer, "{name}-rule", "B", "repeat L2", "inside L2")
  _ = remove_block(writer, "{name}-rule", "L2")
  _ = state_theorem(writer, "{name}-typo", "A")
  _ = remove_theorem(maintainer, "{name}-typo", 1)
  _ = staff(maintainer)

  Customer {
    people: [maintainer, writer, onlooker],
    refused: [
      (onlooker, "POST PUT DELETE /theorems/*"),
      (onlooker, "/members"),
      (onlooker, "/members/*"),
      (writer, "/members"),
      (writer, "/members/*"),
      (writer, "DELETE /theorems/:name"),
      (writer, "/theorems/:name/lines/:id/settle"),
    ],
  }
}

// The faculty shares everything, so this only tests the roles, and that a guest sees nothing.
test "each route refuses those whose role is too low" with scenarios {
  set_time_limit(5m)
  access_test.run(with_server, set_up_group, [:shared("/*")])
}

test "no sequence of requests breaks a rule, panics or gets a 500" (seed: request_search.Seed)
    with scenarios {
  set_time_limit(5m)
  request_search.run(with_server, seed, set_up_group)
}

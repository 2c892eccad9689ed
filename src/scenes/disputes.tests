// Rewrites that compete, and how a maintainer settles them.
import tasks
import server/scenarios { TestClient }
import ./helpers/faculty { contributor, first_maintainer, member, with_server }
import ./helpers/routes { conflict, insert, outcome, remove_line, rewrite, settle, state_theorem }
import ./helpers/writing { prove_swap }

test "only a maintainer who has seen every competing rewrite can settle them" with scenarios {
  with_server(() => {
    (ann, bo, max) = (contributor("ann"), contributor("bo"), member("max", "maintainer"))
    prove_swap(ann)
    expect rewrite(ann, "swap", "L2", 1, "C", "and_elim L1").status() == 200
    expect conflict(rewrite(bo, "swap", "L2", 1, "A", "theorem missing")) == "unknown_theorem"

    late = rewrite(bo, "swap", "L2", 1, "A", "and_elim L1")
    expect late.status() == 202 and late.text_at("line.formula") == "C"
    expect late.text_at("line.rivals.0.author") == "bo" and late.int_at("line.version") == 3

    expect rewrite(ann, "swap", "L2", 3, "D", "and_elim L1").status() == 202
    expect settle(bo, "swap", "L2", 4, `{"rival":1}`).status() == 403
    expect conflict(settle(max, "swap", "L2", 3, `"current"`)) == "out_of_date"

    settled = settle(max, "swap", "L2", 4, `{"rival":1}`)
    expect settled.text_at("line.author") == "bo" and settled.int_at("line.rivals.size") == 0
    expect settled.text_at("theorem_status") == "proved"
  })
}

test "a rival can't win while its proof would cite a 51st theorem" with scenarios {
  with_server(() => {
    (ann, bob, mo) = (contributor("ann"), contributor("bob"), first_maintainer())
    _ = state_theorem(ann, "many", "A -> A")
    for number in 1..=51 { _ = state_theorem(ann, "t{number}", "A -> A") }
    for number in 1..=50 { _ = insert(ann, "many", "A -> A", "theorem t{number}") }
    _ = insert(ann, "many", "B", "repeat")
    expect rewrite(ann, "many", "L51", 1, "C", "repeat").status() == 200
    expect rewrite(bob, "many", "L51", 1, "A -> A", "theorem t51").status() == 202

    shown = ann.get("/theorems/many").body
    expect conflict(settle(mo, "many", "L51", 3, `{"rival":1}`)) == "too_many_citations"
    expect ann.get("/theorems/many").body == shown

    expect remove_line(ann, "many", "L50").status() == 204
    settled = settle(mo, "many", "L51", 3, `{"rival":1}`)
    expect settled.status() == 200 and settled.text_at("line.author") == "bob"
    expect settled.int_at("line.version") == 4 and settled.int_at("line.number") == 50
    expect outcome(ann, "many") == "waiting 50"
  })
}

// States `full`, whose only line assumes ann's B, and has bob's C1 to C10 as its rivals.
fn write_ten_rivals(ann: TestClient, bob: TestClient) {
  _ = state_theorem(ann, "full", "A -> A")
  _ = insert(ann, "full", "A", "assume")
  expect rewrite(ann, "full", "L1", 1, "B", "assume").status() == 200
  for number in 1..=10 {
    expect rewrite(bob, "full", "L1", 1, "C{number}", "assume").status() == 202
  }
}

test "a line with ten rivals refuses another, but accepts a repeat of one" with scenarios {
  with_server(() => {
    ann = contributor("ann")
    write_ten_rivals(ann, contributor("bob"))
    shown = ann.get("/theorems/full")
    expect shown.int_at("lines.0.version") == 12 and shown.int_at("version") == 13

    expect conflict(rewrite(ann, "full", "L1", 1, "D", "assume")) == "too_many_rivals"
    expect rewrite(ann, "full", "L1", 1, "(C3)", "assume").status() == 202
    expect ann.get("/theorems/full").body == shown.body
  })
}

test "a disputed line that's sent back as it stands keeps its author and its rivals"
    with scenarios {
  with_server(() => {
    bob = contributor("bob")
    write_ten_rivals(contributor("ann"), bob)
    shown = bob.get("/theorems/full")
    expect shown.text_at("lines.0.author") == "ann" and shown.int_at("lines.0.rivals.size") == 10

    for version in [1, 12] {
      expect rewrite(bob, "full", "L1", version, "B", "assume").status() == 200
    }

    expect conflict(rewrite(bob, "full", "L1", 13, "B", "assume")) == "unknown_version"
    expect bob.get("/theorems/full").body == shown.body
  })
}

test "of three rewrites that are sent at once, one is merged and two are kept" with scenarios {
  with_server(() => {
    clients = ["ann", "bo", "cy"].map(name => contributor(name))
    prove_swap(clients[0])
    statuses = simulate(only: [], () => tasks.map_index(3, i => {
      rewrite(clients[i], "swap", "L2", 1, "X{i}", "and_elim L1").status()
    }))

    expect statuses.sorted() == [200, 202, 202]
    shown = clients[0].get("/theorems/swap")
    kept = ["", "rivals.0.", "rivals.1."].map(path => shown.text_at("lines.1.{path}formula"))
    expect kept.sorted() == ["X0", "X1", "X2"] and kept[0] == "X{statuses.find(200) else -1}"
  })
}

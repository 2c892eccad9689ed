// Rewrites that compete, and how a maintainer settles them.
import tasks
import server/scenarios
import ./helpers/faculty { contributor, member, with_server }
import ./helpers/routes { conflict, rewrite, settle }
import ./helpers/writing { prove_swap }

test "only a maintainer who has seen every competing rewrite can settle them" with scenarios {
  with_server(() => {
    (ann, bo, max) = (contributor("ann"), contributor("bo"), member("max", "maintainer"))
    prove_swap(ann)
    expect rewrite(ann, "swap", "L2", 1, "C", "and_elim L1").status() == 200
    expect conflict(rewrite(bo, "swap", "L2", 1, "A", "theorem missing")) == "unknown_theorem"

    late = rewrite(bo, "swap", "L2", 1, "A", "and_elim L1")
    expect late.status() == 202 and late.text_at("line.formula") == "C"
    expect late.text_at("line.rivals.0.author") == "bo" and late.int_at("line.version") == 3

    expect rewrite(ann, "swap", "L2", 3, "D", "and_elim L1").status() == 202
    expect settle(bo, "swap", "L2", 4, `{"rival":1}`).status() == 403
    expect conflict(settle(max, "swap", "L2", 3, `"current"`)) == "out_of_date"

    settled = settle(max, "swap", "L2", 4, `{"rival":1}`)
    expect settled.text_at("line.author") == "bo" and settled.int_at("line.rivals.size") == 0
    expect settled.text_at("theorem_status") == "proved"
  })
}

test "of three rewrites that are sent at once, one is merged and two are kept" with scenarios {
  with_server(() => {
    clients = ["ann", "bo", "cy"].map(name => contributor(name))
    prove_swap(clients[0])
    statuses = simulate(only: [], () => tasks.map_index(3, i => {
      rewrite(clients[i], "swap", "L2", 1, "X{i}", "and_elim L1").status()
    }))

    expect statuses.sorted() == [200, 202, 202]
    shown = clients[0].get("/theorems/swap")
    kept = ["", "rivals.0.", "rivals.1."].map(path => shown.text_at("lines.1.{path}formula"))
    expect kept.sorted() == ["X0", "X1", "X2"] and kept[0] == "X{statuses.find(200) else -1}"
  })
}

// Removing an assumption along with every line inside it.
import tasks
import server/scenarios { TestClient }
import ./helpers/faculty {
  before_and_after_crash, contributor, first_maintainer, member, reader, with_server,
}
import ./helpers/routes {
  column, conflict, insert, move, remove_block, remove_line, remove_theorem, rewrite, settle,
  state_theorem, status_of, version_of,
}
import ./helpers/writing { prove_by, prove_same, prove_swap, write_lines }

// Proves `swap` in L1 to L5, and then puts L6's block, which leads nowhere, in the middle of it.
fn write_dead_end(client: TestClient) {
  prove_swap(client)
  write_lines(client, "swap", [
    ("C", "assume, before L3"),
    ("D", "assume, inside L6"),
    ("C & D", "and_intro L6 L7, inside L7"),
    ("B", "repeat L2, inside L6"),
  ])
}

const swap_ids: List<Text> = ["L1", "L2", "L3", "L4", "L5"]

// Proves `ping` and `pong`, and then makes them circular by a citation in L3's block.
fn write_circle_in_block(client: TestClient) {
  _ = state_theorem(client, "ping", "A -> A")
  prove_same(client, "ping")
  prove_by(client, "pong", "A -> A", "ping")
  write_lines(client, "ping", [("B", "assume"), ("A -> A", "theorem pong, inside L3")])
}

test "a colleague removes a whole block in one edit, and the rest is renumbered" with scenarios {
  with_server(() => {
    (ann, bo) = (contributor("ann"), contributor("bo"))
    write_dead_end(ann)
    expect column(ann, "swap", "status")[5] == "wrong" and version_of(ann, "swap") == 10
    expect column(ann, "swap", "reason")[8] == "implies_intro 1-8"

    expect remove_block(bo, "swap", "L6").status() == 204
    before_and_after_crash(() => {
      expect column(ann, "swap", "id") == swap_ids
      expect column(ann, "swap", "reason")[4] == "implies_intro 1-4"
      expect status_of(ann, "swap") == "proved" and version_of(ann, "swap") == 11
    })
  })
}

test "a block's removal that's refused says why, and changes nothing" with scenarios {
  with_server(() => {
    ann = contributor("ann")
    write_dead_end(ann)
    _ = remove_block(ann, "swap", "L6")
    shown = ann.get("/theorems/swap").body

    for (id, code) in [("L1", "line_is_cited"), ("L2", "not_a_block"), ("L6", "unknown_line")] {
      expect conflict(remove_block(ann, "swap", id)) == code
      for version in [10, 12] {
        expect conflict(remove_block(ann, "swap", id, version)) == "out_of_date"
      }
    }

    for version in [0, -1] {
      expect remove_block(ann, "swap", "L1", version).status() == 400
    }

    expect remove_block(ann, "missing", "L1", 1).status() == 404
    expect ann.get("/theorems/swap").body == shown and version_of(ann, "swap") == 11
  })
}

test "a block is removed only by a contributor who has seen all that's in it" with scenarios {
  with_server(() => {
    (ann, bo) = (contributor("ann"), contributor("bo"))
    write_dead_end(ann)
    _ = remove_block(bo, "swap", "L6")
    expect insert(ann, "swap", "C", "assume").text_at("line.id") == "L10"
    expect version_of(ann, "swap") == 12
    _ = insert(bo, "swap", "C", "repeat L10", "inside L10")

    expect conflict(remove_block(ann, "swap", "L10", 12)) == "out_of_date"
    expect ann.delete("/theorems/swap/lines/L10/block").status() == 400
    expect remove_block(reader("cy"), "swap", "L10", 13).status() == 403
    expect conflict(remove_line(ann, "swap", "L10")) == "block_not_empty"
    expect remove_block(ann, "swap", "L10", 13).status() == 204
  })
}

test "citations inside a block don't hold it back, but a wrong one from outside does"
    with scenarios {
  with_server(() => {
    ann = contributor("ann")
    write_dead_end(ann)
    _ = remove_block(ann, "swap", "L6")
    write_lines(ann, "swap", [("C", "assume"), ("C", "repeat L10, inside L10")])
    _ = remove_block(ann, "swap", "L10")

    write_lines(ann, "swap", [
      ("C", "assume"),
      ("C", "repeat L12, inside L12"),
      ("C", "repeat L13, inside L12"),
    ])

    expect rewrite(ann, "swap", "L13", 1, "C", "repeat L14").status() == 200
    expect insert(ann, "swap", "C", "repeat L14").text_at("line.status") == "wrong"
    expect conflict(remove_block(ann, "swap", "L12")) == "line_is_cited"

    expect remove_line(ann, "swap", "L15").status() == 204
    expect remove_block(ann, "swap", "L12").status() == 204
    expect column(ann, "swap", "id") == swap_ids
  })
}

test "removing the block that closes a circle proves its theorems, and frees the one it cited"
    with scenarios {
  with_server(() => {
    (ann, names) = (contributor("ann"), ["ping", "pong"])
    write_circle_in_block(ann)
    version = version_of(ann, "pong")
    expect names.all(name => status_of(ann, name) == "circular")

    expect remove_block(ann, "ping", "L3").status() == 204
    expect names.all(name => status_of(ann, name) == "proved")
    expect ann.get("/theorems").json_at("theorems.0.cites") == "[]"
    expect version_of(ann, "pong") == version
    expect remove_theorem(first_maintainer(), "pong", version).status() == 204
  })
}

test "a contributor can't end a dispute by removing its block, but a maintainer can"
    with scenarios {
  with_server(() => {
    (ann, max) = (contributor("ann"), member("max", "maintainer"))
    write_dead_end(ann)
    for formula in ["X", "Y"] { _ = rewrite(ann, "swap", "L8", 1, formula, "repeat L6") }
    shown = ann.get("/theorems/swap").body
    expect conflict(remove_block(ann, "swap", "L6")) == "disputed"
    expect conflict(remove_block(ann, "swap", "L1")) == "line_is_cited"
    expect conflict(remove_block(max, "swap", "L6", 11)) == "out_of_date"
    expect ann.get("/theorems/swap").body == shown

    is_settled_first = each(true, false)
    if is_settled_first { _ = settle(max, "swap", "L8", 3, `"current"`) }
    expect remove_block(if is_settled_first { ann } else { max }, "swap", "L6").status() == 204
    expect column(ann, "swap", "id") == swap_ids
    expect ann.get("/theorems?disputed=true").int_at("theorems.size") == 0
  })
}

test "a dispute outside a block neither holds it back nor ends with it" with scenarios {
  with_server(() => {
    ann = contributor("ann")
    write_dead_end(ann)
    for formula in ["A", "C"] { _ = rewrite(ann, "swap", "L3", 1, formula, "and_elim L1") }
    expect remove_block(ann, "swap", "L6").status() == 204
    expect ann.get("/theorems/swap").text_at("lines.2.rivals.0.formula") == "C"
  })
}

test "of a block's removal and an edit that touches it at once, just one takes effect"
    with scenarios {
  with_server(() => {
    (ann, bo, kind) = (contributor("ann"), contributor("bo"), each(0..3))
    write_dead_end(ann)
    replies = simulate(only: [], () => tasks.map_index(2, i => match (i, kind) {
      (0, _) => remove_block(ann, "swap", "L6", 10)
      (_, 0) => insert(bo, "swap", "D", "repeat L7", "inside L7")
      (_, 1) => insert(bo, "swap", "C", "repeat L6")
      else => move(bo, "swap", "L3", "inside L6")
    }))

    ids = column(ann, "swap", "id")
    expect version_of(ann, "swap") == 11
    if replies[0].status() == 204 {
      expect conflict(replies[1]) == "unknown_line" and ids == swap_ids
    } else {
      expect conflict(replies[0]) == "out_of_date" and ids.has(replies[1].text_at("line.id"))
      expect ids.size == if kind == 2 { 9 } else { 10 }
    }
  })
}

test "whatever fails, a block goes whole with its verdicts or not at all" with scenarios {
  set_time_limit(120s)
  with_server(() => {
    ann = contributor("ann")
    write_circle_in_block(ann)
    keyed = ann.with_header("idempotency-key", "key")
    reply = simulate(() => remove_block(keyed, "ping", "L3", 5))

    is_removed = version_of(ann, "ping") == 6
    if reply.end is :status(204) { expect is_removed }
    expect column(ann, "ping", "id").join(" ") == if is_removed { "L1 L2" } else { "L1 L2 L3 L4" }
    for name in ["ping", "pong"] {
      expect status_of(ann, name) == if is_removed { "proved" } else { "circular" }
    }

    expect remove_block(keyed, "ping", "L3", 5).status() == 204 and version_of(ann, "ping") == 6
  })
}

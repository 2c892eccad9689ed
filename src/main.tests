// These tests run the real server on a simulated network, disk and clock.
import tasks
import server/access_test { Customer }
import server/request_search
import server/scenarios { TestClient, as_user }
import ./scenes/helpers/faculty {
  before_and_after_crash, change_password, contributor, first_maintainer, member, reader, staff,
  with_server,
}
import ./scenes/helpers/routes {
  column, conflict, insert, move, remove_block, remove_line, remove_theorem, rewrite, settle,
  state_theorem, status_of, version_of,
}
import ./scenes/helpers/writing { prove_by, prove_same, prove_swap, write_lines }

// Proves `swap` in L1 to L5, and then puts L6's block, which leads nowhere, in the middle of it.
fn write_dead_end(client: TestClient) {
  prove_swap(client)
  write_lines(client, "swap", [
    ("C", "assume, before L3"),
    ("D", "assume, inside L6"),
    ("C & D", "and_intro L6 L7, inside L7"),
    ("B", "repeat L2, inside L6"),
  ])
}

const swap_ids: List<Text> = ["L1", "L2", "L3", "L4", "L5"]

test "a colleague removes a whole block in one edit, and the rest is renumbered" with scenarios {
  with_server(() => {
    (ann, bo) = (contributor("ann"), contributor("bo"))
    write_dead_end(ann)
    expect column(ann, "swap", "status")[5] == "wrong" and version_of(ann, "swap") == 10
    expect column(ann, "swap", "reason")[8] == "implies_intro 1-8"

    expect remove_block(bo, "swap", "L6").status() == 204
    before_and_after_crash(() => {
      expect column(ann, "swap", "id") == swap_ids
      expect column(ann, "swap", "reason")[4] == "implies_intro 1-4"
      expect status_of(ann, "swap") == "proved" and version_of(ann, "swap") == 11
    })
  })
}

test "a block's removal that's refused says why, and changes nothing" with scenarios {
  with_server(() => {
    ann = contributor("ann")
    write_dead_end(ann)
    _ = remove_block(ann, "swap", "L6")
    shown = ann.get("/theorems/swap").body

    for (id, code) in [("L1", "line_is_cited"), ("L2", "not_a_block"), ("L6", "unknown_line")] {
      expect conflict(remove_block(ann, "swap", id)) == code
      for version in [10, 12] {
        expect conflict(remove_block(ann, "swap", id, version)) == "out_of_date"
      }
    }

    for version in [0, -1] {
      expect remove_block(ann, "swap", "L1", version).status() == 400
    }

    expect remove_block(ann, "missing", "L1", 1).status() == 404
    expect ann.get("/theorems/swap").body == shown and version_of(ann, "swap") == 11
  })
}

test "a block is removed only by a contributor who has seen all that's in it" with scenarios {
  with_server(() => {
    (ann, bo) = (contributor("ann"), contributor("bo"))
    write_dead_end(ann)
    _ = remove_block(bo, "swap", "L6")
    expect insert(ann, "swap", "C", "assume").text_at("line.id") == "L10"
    expect version_of(ann, "swap") == 12
    _ = insert(bo, "swap", "C", "repeat L10", "inside L10")

    expect conflict(remove_block(ann, "swap", "L10", 12)) == "out_of_date"
    expect ann.delete("/theorems/swap/lines/L10/block").status() == 400
    expect remove_block(reader("cy"), "swap", "L10", 13).status() == 403
    expect conflict(remove_line(ann, "swap", "L10")) == "block_not_empty"
    expect remove_block(ann, "swap", "L10", 13).status() == 204
  })
}

test "citations inside a block don't hold it back, but a wrong one from outside does"
    with scenarios {
  with_server(() => {
    ann = contributor("ann")
    write_dead_end(ann)
    _ = remove_block(ann, "swap", "L6")
    write_lines(ann, "swap", [("C", "assume"), ("C", "repeat L10, inside L10")])
    _ = remove_block(ann, "swap", "L10")

    write_lines(ann, "swap", [
      ("C", "assume"),
      ("C", "repeat L12, inside L12"),
      ("C", "repeat L13, inside L12"),
    ])

    expect rewrite(ann, "swap", "L13", 1, "C", "repeat L14").status() == 200
    expect insert(ann, "swap", "C", "repeat L14").text_at("line.status") == "wrong"
    expect conflict(remove_block(ann, "swap", "L12")) == "line_is_cited"

    expect remove_line(ann, "swap", "L15").status() == 204
    expect remove_block(ann, "swap", "L12").status() == 204
    expect column(ann, "swap", "id") == swap_ids
  })
}

// Proves `ping` and `pong`, and then makes them circular by a citation in L3's block.
fn write_circle_in_block(client: TestClient) {
  _ = state_theorem(client, "ping", "A -> A")
  prove_same(client, "ping")
  prove_by(client, "pong", "A -> A", "ping")
  write_lines(client, "ping", [("B", "assume"), ("A -> A", "theorem pong, inside L3")])
}

test "removing the block that closes a circle proves its theorems, and frees the one it cited"
    with scenarios {
  with_server(() => {
    (ann, names) = (contributor("ann"), ["ping", "pong"])
    write_circle_in_block(ann)
    version = version_of(ann, "pong")
    expect names.all(name => status_of(ann, name) == "circular")

    expect remove_block(ann, "ping", "L3").status() == 204
    expect names.all(name => status_of(ann, name) == "proved")
    expect ann.get("/theorems").json_at("theorems.0.cites") == "[]"
    expect version_of(ann, "pong") == version
    expect remove_theorem(first_maintainer(), "pong", version).status() == 204
  })
}

test "a contributor can't end a dispute by removing its block, but a maintainer can"
    with scenarios {
  with_server(() => {
    (ann, max) = (contributor("ann"), member("max", "maintainer"))
    write_dead_end(ann)
    for formula in ["X", "Y"] { _ = rewrite(ann, "swap", "L8", 1, formula, "repeat L6") }
    shown = ann.get("/theorems/swap").body
    expect conflict(remove_block(ann, "swap", "L6")) == "disputed"
    expect conflict(remove_block(ann, "swap", "L1")) == "line_is_cited"
    expect conflict(remove_block(max, "swap", "L6", 11)) == "out_of_date"
    expect ann.get("/theorems/swap").body == shown

    is_settled_first = each(true, false)
    if is_settled_first { _ = settle(max, "swap", "L8", 3, `"current"`) }
    expect remove_block(if is_settled_first { ann } else { max }, "swap", "L6").status() == 204
    expect column(ann, "swap", "id") == swap_ids
    expect ann.get("/theorems?disputed=true").int_at("theorems.size") == 0
  })
}

test "a dispute outside a block neither holds it back nor ends with it" with scenarios {
  with_server(() => {
    ann = contributor("ann")
    write_dead_end(ann)
    for formula in ["A", "C"] { _ = rewrite(ann, "swap", "L3", 1, formula, "and_elim L1") }
    expect remove_block(ann, "swap", "L6").status() == 204
    expect ann.get("/theorems/swap").text_at("lines.2.rivals.0.formula") == "C"
  })
}

test "of a block's removal and an edit that touches it at once, just one takes effect"
    with scenarios {
  with_server(() => {
    (ann, bo, kind) = (contributor("ann"), contributor("bo"), each(0..3))
    write_dead_end(ann)
    replies = simulate(only: [], () => tasks.map_index(2, i => match (i, kind) {
      (0, _) => remove_block(ann, "swap", "L6", 10)
      (_, 0) => insert(bo, "swap", "D", "repeat L7", "inside L7")
      (_, 1) => insert(bo, "swap", "C", "repeat L6")
      else => move(bo, "swap", "L3", "inside L6")
    }))

    ids = column(ann, "swap", "id")
    expect version_of(ann, "swap") == 11
    if replies[0].status() == 204 {
      expect conflict(replies[1]) == "unknown_line" and ids == swap_ids
    } else {
      expect conflict(replies[0]) == "out_of_date" and ids.has(replies[1].text_at("line.id"))
      expect ids.size == if kind == 2 { 9 } else { 10 }
    }
  })
}

test "whatever fails, a block goes whole with its verdicts or not at all" with scenarios {
  set_time_limit(120s)
  with_server(() => {
    ann = contributor("ann")
    write_circle_in_block(ann)
    keyed = ann.with_header("idempotency-key", "key")
    reply = simulate(() => remove_block(keyed, "ping", "L3", 5))

    is_removed = version_of(ann, "ping") == 6
    if reply.end is :status(204) { expect is_removed }
    expect column(ann, "ping", "id").join(" ") == if is_removed { "L1 L2" } else { "L1 L2 L3 L4" }
    for name in ["ping", "pong"] {
      expect status_of(ann, name) == if is_removed { "proved" } else { "circular" }
    }

    expect remove_block(keyed, "ping", "L3", 5).status() == 204 and version_of(ann, "ping") == 6
  })
}

// Uses every route once, so that the next two tests have requests to start from.
fn set_up_group(name: Str) -> Customer {
  (maintainer, writer) = (member("{name}-mo", "maintainer"), contributor("{name}-bo"))
  var onlooker = reader("{name}-cy")
  for (was, now) in [("{name}-cy password", "a secret"), ("a secret", "{name}-cy password")] {
    onlooker = as_user("{name}-cy").with_login(change_password(onlooker, was, now))
  }

  (lemma, theorem) = ("{name}-lemma", "{name}-theorem")
  _ = state_theorem(writer, lemma, "A -> A")
  _ = insert(writer, lemma, "A", "assume")
  _ = insert(writer, lemma, "A -> A", "implies_intro L1-L1")
  _ = insert(writer, lemma, "A", "repeat L1")
  _ = move(writer, lemma, "L3", "inside L1")
  for formula in ["B", "C"] { _ = rewrite(writer, lemma, "L3", 1, formula, "repeat L1") }
  _ = settle(maintainer, lemma, "L3", 3, `{"rival":1}`)
  _ = rewrite(writer, lemma, "L3", 1, "D", "repeat L1")
  prove_by(writer, theorem, "B -> B", lemma)
  _ = insert(writer, theorem, "B", "assume")
  _ = insert(writer, theorem, "B & B", "and_intro L2 L2", "after L2")
  _ = insert(writer, theorem, "C -> C", "theorem {lemma}", "before L2")
  _ = insert(writer, theorem, "B", "repeat L2", "inside L2")
  for place in ["before L1", "after L1", "end"] { _ = move(writer, theorem, "L4", place) }
  _ = rewrite(writer, theorem, "L4", 1, "D -> D", "theorem {lemma}")
  _ = remove_line(writer, theorem, "L3")
  _ = state_theorem(writer, "{name}-rule", "A", premises: ["A"])
  _ = insert(writer, "{name}-rule", "A", "premise")
  _ = insert(writer, theorem, "B -> B", "theorem {name}-rule L1")
  _ = insert(writer, "{name}-rule", "B", "assume")
  _ = insert(writer, "{name}-rule", "B", "repeat L2", "inside L2")
  _ = remove_block(writer, "{name}-rule", "L2")
  _ = state_theorem(writer, "{name}-typo", "A")
  _ = remove_theorem(maintainer, "{name}-typo", 1)
  _ = staff(maintainer)

  Customer {
    people: [maintainer, writer, onlooker],
    refused: [
      (onlooker, "POST PUT DELETE /theorems/*"),
      (onlooker, "/members"),
      (onlooker, "/members/*"),
      (writer, "/members"),
      (writer, "/members/*"),
      (writer, "DELETE /theorems/:name"),
      (writer, "/theorems/:name/lines/:id/settle"),
    ],
  }
}

// The faculty shares everything, so this only tests the roles, and that a guest sees nothing.
test "each route refuses those whose role is too low" with scenarios {
  set_time_limit(5m)
  access_test.run(with_server, set_up_group, [:shared("/*")])
}

test "no sequence of requests breaks a rule, panics or gets a 500" (seed: request_search.Seed)
    with scenarios {
  set_time_limit(5m)
  request_search.run(with_server, seed, set_up_group)
}

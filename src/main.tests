// These tests run the real server on a simulated network, disk and clock.
import tasks
import server/access_test { Customer }
import server/request_search
import server/scenarios { TestClient, as_user }
import ./scenes/helpers/faculty {
  before_and_after_crash, change_password, contributor, first_maintainer, member, reader, staff,
  with_server,
}
import ./scenes/helpers/routes {
  column, conflict, insert, move, remove_block, remove_line, remove_theorem, rewrite, settle,
  state_theorem, status_of, version_of,
}
import ./scenes/helpers/writing { prove_by, prove_same, prove_swap, write_lines }

test "a theorem with no premises takes no citations" with scenarios {
  with_server(() => {
    ann = contributor("ann")
    prove_swap(ann)
    prove_by(ann, "t", "P & Q -> Q & P", "swap")
    expect insert(ann, "t", "P & Q -> Q & P", "theorem swap L1").text_at("line.mistake")
      == "swap takes nothing, and gives A & B -> B & A"
    expect insert(ann, "t", "P", "theorem swap").text_at("line.mistake")
      == "isn't an instance of the theorem's statement"
    expect column(ann, "t", "reason") == ["theorem swap", "theorem swap 1", "theorem swap"]
  })
}

fn prove_mt(client: TestClient) {
  expect state_theorem(client, "mt", "~A", premises: ["A -> B", "~B"]).status() == 201
  write_lines(client, "mt", [
    ("A -> B", "premise"),
    ("not B", "premise"),
    ("A", "assume"),
    ("B", "implies_elim L1 L3, inside L3"),
    ("B & ~B", "and_intro L4 L2, inside L3"),
    ("~A", "not_intro L3-L5"),
  ])
}

test "a theorem is proved from its premises, and stays so after a restart" with scenarios {
  with_server(() => {
    ann = contributor("ann")
    prove_mt(ann)
    before_and_after_crash(() => {
      expect status_of(ann, "mt") == "proved" and column(ann, "mt", "reason")[1] == "premise"
    })
  })
}

test "a premise is an ordinary step that cites nothing" with scenarios {
  with_server(() => {
    ann = contributor("ann")
    _ = state_theorem(ann, "same", "A", premises: ["A"])
    expect insert(ann, "same", "A", "premise").text_at("theorem_status") == "proved"
    expect insert(ann, "same", "A", "premise L1").status() == 400
    expect conflict(insert(ann, "same", "A", "repeat L1", "inside L1")) == "not_a_block"
    expect conflict(rewrite(ann, "same", "L1", 1, "A", "assume")) == "changes_kind"

    spoiled = rewrite(ann, "same", "L1", 1, "B", "premise")
    expect spoiled.text_at("line.mistake") == "isn't one of this theorem's premises"
  })
}

fn prove_use(client: TestClient) {
  prove_mt(client)
  expect state_theorem(client, "use", "~P", premises: ["P -> Q & R", "~(Q & R)"]).status() == 201
  write_lines(client, "use", [
    ("P -> Q & R", "premise"),
    ("~(Q & R)", "premise"),
    ("~P", "theorem mt L1 L2"),
  ])
}

test "a derived rule's citations follow moved lines, hold them back, and are competed over"
    with scenarios {
  with_server(() => {
    ann = contributor("ann")
    prove_use(ann)
    expect column(ann, "use", "reason")[2] == "theorem mt 1, 2"
      and status_of(ann, "use") == "proved"
    expect move(ann, "use", "L2", "before L1").text_at("theorem_status") == "proved"
    expect column(ann, "use", "reason")[2] == "theorem mt 2, 1"
    expect rewrite(ann, "use", "L3", 1, "~P", "theorem mt L2 L1").text_at("theorem_status")
      == "proved"

    expect conflict(remove_line(ann, "use", "L1")) == "line_is_cited"
    expect conflict(remove_theorem(first_maintainer(), "mt", version_of(ann, "mt")))
      == "theorem_is_cited"

    expect rewrite(ann, "use", "L2", 1, "~(Q & R)", "repeat L1").text_at("line.status") == "wrong"
    shown = ann.get("/theorems/use")
    expect shown.text_at("lines.2.status") == "unsupported"
      and shown.int_at("lines.2.rests_on.line") == 1
    expect shown.text_at("status") == "flawed"
    expect rewrite(ann, "use", "L2", 2, "~(Q & R)", "premise").text_at("theorem_status") == "proved"

    late = rewrite(ann, "use", "L3", 1, "~P", "theorem mt L1")
    expect late.status() == 202 and late.text_at("line.rivals.0.reason") == "theorem mt 2"
  })
}

test "a step that doesn't fit a derived rule is saved, and says what the rule takes"
    with scenarios {
  with_server(() => {
    ann = contributor("ann")
    prove_use(ann)
    misfit = "mt takes A -> B, ~B, and gives ~A"
    for (formula, reason, mistake) in [
      ("~Q", "theorem mt L1 L2", misfit),
      ("~P", "theorem mt L1", misfit),
      ("~P", "theorem mt", misfit),
      ("~P", "theorem mt L1 L2 L2", misfit),
      ("~(S & R)", "premise", "isn't one of this theorem's premises"),
    ] {
      saved = insert(ann, "use", formula, reason, "before L3")
      expect saved.status() == 201 and saved.text_at("line.status") == "wrong"
      expect saved.text_at("line.mistake") == mistake
        and saved.text_at("theorem_status") == "proved"
    }

    expect insert(ann, "use", "~P", "theorem mt" + " L1".repeat(11)).status() == 400
    expect insert(ann, "use", "~P", "theorem mt L1 L99").status() == 409
  })
}

test "contradictory premises give anything, but only from a contradiction that's in reach"
    with scenarios {
  with_server(() => {
    ann = contributor("ann")
    _ = state_theorem(ann, "boom", "B", premises: ["A", "~A"])
    write_lines(ann, "boom", [("A", "premise"), ("~A", "premise"), ("B", "not_elim L1 L2")])
    expect status_of(ann, "boom") == "proved"

    _ = state_theorem(ann, "any", "Q")
    write_lines(ann, "any", [
      ("P", "assume"),
      ("~P", "assume, inside L1"),
      ("Q", "theorem boom L1 L2, inside L2"),
    ])
    expect column(ann, "any", "status")[2] == "valid" and status_of(ann, "any") == "unfinished"
    moved = move(ann, "any", "L3", "end")
    expect moved.text_at("line.status") == "wrong" and moved.text_at("theorem_status") == "flawed"

    _ = state_theorem(ann, "mixed", "Q", premises: ["P", "~R"])
    write_lines(ann, "mixed", [("P", "premise"), ("~R", "premise"), ("Q", "theorem boom L1 L2")])
    expect column(ann, "mixed", "status") == ["valid", "valid", "wrong"]
  })
}

test "indirect proof can be a derived rule, which cites a block" with scenarios {
  with_server(() => {
    ann = contributor("ann")
    _ = state_theorem(ann, "raa", "A", premises: ["~A -> B & ~B"])
    write_lines(ann, "raa", [
      ("~A -> B & ~B", "premise"),
      ("~A", "assume"),
      ("B & ~B", "implies_elim L1 L2, inside L2"),
      ("~~A", "not_intro L2-L3"),
      ("A", "double_not L4"),
    ])

    _ = state_theorem(ann, "dn", "P", premises: ["~~P"])
    write_lines(ann, "dn", [
      ("~~P", "premise"),
      ("~P", "assume"),
      ("~P & ~~P", "and_intro L2 L1, inside L2"),
      ("P", "theorem raa L2-L3"),
    ])

    expect column(ann, "dn", "reason")[3] == "theorem raa 2-3"
    expect status_of(ann, "raa") == "proved" and status_of(ann, "dn") == "proved"
  })
}

test "three citations come in the premises' order, and then wait for the theorem" with scenarios {
  with_server(() => {
    ann = contributor("ann")
    _ = state_theorem(ann, "cases", "C", premises: ["A | B", "A -> C", "B -> C"])
    _ = state_theorem(ann, "pick", "R", premises: ["P | Q", "P -> R", "Q -> R"])
    write_lines(ann, "pick", [("P | Q", "premise"), ("P -> R", "premise"), ("Q -> R", "premise")])
    mixed = insert(ann, "pick", "R", "theorem cases L2 L1 L3")
    expect mixed.text_at("line.status") == "wrong" and mixed.text_at("theorem_status") == "flawed"

    mended = rewrite(ann, "pick", "L4", 1, "R", "theorem cases L1 L2 L3")
    expect mended.text_at("line.status") == "unsupported"
    expect mended.text_at("line.rests_on.theorem") == "cases"
      and mended.text_at("theorem_status") == "waiting"

    version = version_of(ann, "pick")
    write_lines(ann, "cases", [
      ("A | B", "premise"),
      ("A -> C", "premise"),
      ("B -> C", "premise"),
      ("A", "assume"),
      ("C", "implies_elim L2 L4, inside L4"),
      ("B", "assume"),
      ("C", "implies_elim L3 L6, inside L6"),
      ("C", "or_elim L1 L4-L5 L6-L7"),
    ])

    expect status_of(ann, "pick") == "proved" and version_of(ann, "pick") == version
  })
}

test "derived rules that use each other are circular" with scenarios {
  with_server(() => {
    (ann, names) = (contributor("ann"), ["ping", "pong"])
    for name in names { _ = state_theorem(ann, name, "B", premises: ["A"]) }
    for i, name in names {
      write_lines(ann, name, [("A", "premise"), ("B", "theorem {names[1 - i]} L1")])
    }

    expect names.all(name => status_of(ann, name) == "circular")
  })
}

// Proves `swap` in L1 to L5, and then puts L6's block, which leads nowhere, in the middle of it.
fn write_dead_end(client: TestClient) {
  prove_swap(client)
  write_lines(client, "swap", [
    ("C", "assume, before L3"),
    ("D", "assume, inside L6"),
    ("C & D", "and_intro L6 L7, inside L7"),
    ("B", "repeat L2, inside L6"),
  ])
}

const swap_ids: List<Text> = ["L1", "L2", "L3", "L4", "L5"]

test "a colleague removes a whole block in one edit, and the rest is renumbered" with scenarios {
  with_server(() => {
    (ann, bo) = (contributor("ann"), contributor("bo"))
    write_dead_end(ann)
    expect column(ann, "swap", "status")[5] == "wrong" and version_of(ann, "swap") == 10
    expect column(ann, "swap", "reason")[8] == "implies_intro 1-8"

    expect remove_block(bo, "swap", "L6").status() == 204
    before_and_after_crash(() => {
      expect column(ann, "swap", "id") == swap_ids
      expect column(ann, "swap", "reason")[4] == "implies_intro 1-4"
      expect status_of(ann, "swap") == "proved" and version_of(ann, "swap") == 11
    })
  })
}

test "a block's removal that's refused says why, and changes nothing" with scenarios {
  with_server(() => {
    ann = contributor("ann")
    write_dead_end(ann)
    _ = remove_block(ann, "swap", "L6")
    shown = ann.get("/theorems/swap").body

    for (id, code) in [("L1", "line_is_cited"), ("L2", "not_a_block"), ("L6", "unknown_line")] {
      expect conflict(remove_block(ann, "swap", id)) == code
      for version in [10, 12] {
        expect conflict(remove_block(ann, "swap", id, version)) == "out_of_date"
      }
    }

    for version in [0, -1] {
      expect remove_block(ann, "swap", "L1", version).status() == 400
    }

    expect remove_block(ann, "missing", "L1", 1).status() == 404
    expect ann.get("/theorems/swap").body == shown and version_of(ann, "swap") == 11
  })
}

test "a block is removed only by a contributor who has seen all that's in it" with scenarios {
  with_server(() => {
    (ann, bo) = (contributor("ann"), contributor("bo"))
    write_dead_end(ann)
    _ = remove_block(bo, "swap", "L6")
    expect insert(ann, "swap", "C", "assume").text_at("line.id") == "L10"
    expect version_of(ann, "swap") == 12
    _ = insert(bo, "swap", "C", "repeat L10", "inside L10")

    expect conflict(remove_block(ann, "swap", "L10", 12)) == "out_of_date"
    expect ann.delete("/theorems/swap/lines/L10/block").status() == 400
    expect remove_block(reader("cy"), "swap", "L10", 13).status() == 403
    expect conflict(remove_line(ann, "swap", "L10")) == "block_not_empty"
    expect remove_block(ann, "swap", "L10", 13).status() == 204
  })
}

test "citations inside a block don't hold it back, but a wrong one from outside does"
    with scenarios {
  with_server(() => {
    ann = contributor("ann")
    write_dead_end(ann)
    _ = remove_block(ann, "swap", "L6")
    write_lines(ann, "swap", [("C", "assume"), ("C", "repeat L10, inside L10")])
    _ = remove_block(ann, "swap", "L10")

    write_lines(ann, "swap", [
      ("C", "assume"),
      ("C", "repeat L12, inside L12"),
      ("C", "repeat L13, inside L12"),
    ])

    expect rewrite(ann, "swap", "L13", 1, "C", "repeat L14").status() == 200
    expect insert(ann, "swap", "C", "repeat L14").text_at("line.status") == "wrong"
    expect conflict(remove_block(ann, "swap", "L12")) == "line_is_cited"

    expect remove_line(ann, "swap", "L15").status() == 204
    expect remove_block(ann, "swap", "L12").status() == 204
    expect column(ann, "swap", "id") == swap_ids
  })
}

// Proves `ping` and `pong`, and then makes them circular by a citation in L3's block.
fn write_circle_in_block(client: TestClient) {
  _ = state_theorem(client, "ping", "A -> A")
  prove_same(client, "ping")
  prove_by(client, "pong", "A -> A", "ping")
  write_lines(client, "ping", [("B", "assume"), ("A -> A", "theorem pong, inside L3")])
}

test "removing the block that closes a circle proves its theorems, and frees the one it cited"
    with scenarios {
  with_server(() => {
    (ann, names) = (contributor("ann"), ["ping", "pong"])
    write_circle_in_block(ann)
    version = version_of(ann, "pong")
    expect names.all(name => status_of(ann, name) == "circular")

    expect remove_block(ann, "ping", "L3").status() == 204
    expect names.all(name => status_of(ann, name) == "proved")
    expect ann.get("/theorems").json_at("theorems.0.cites") == "[]"
    expect version_of(ann, "pong") == version
    expect remove_theorem(first_maintainer(), "pong", version).status() == 204
  })
}

test "a contributor can't end a dispute by removing its block, but a maintainer can"
    with scenarios {
  with_server(() => {
    (ann, max) = (contributor("ann"), member("max", "maintainer"))
    write_dead_end(ann)
    for formula in ["X", "Y"] { _ = rewrite(ann, "swap", "L8", 1, formula, "repeat L6") }
    shown = ann.get("/theorems/swap").body
    expect conflict(remove_block(ann, "swap", "L6")) == "disputed"
    expect conflict(remove_block(ann, "swap", "L1")) == "line_is_cited"
    expect conflict(remove_block(max, "swap", "L6", 11)) == "out_of_date"
    expect ann.get("/theorems/swap").body == shown

    is_settled_first = each(true, false)
    if is_settled_first { _ = settle(max, "swap", "L8", 3, `"current"`) }
    expect remove_block(if is_settled_first { ann } else { max }, "swap", "L6").status() == 204
    expect column(ann, "swap", "id") == swap_ids
    expect ann.get("/theorems?disputed=true").int_at("theorems.size") == 0
  })
}

test "a dispute outside a block neither holds it back nor ends with it" with scenarios {
  with_server(() => {
    ann = contributor("ann")
    write_dead_end(ann)
    for formula in ["A", "C"] { _ = rewrite(ann, "swap", "L3", 1, formula, "and_elim L1") }
    expect remove_block(ann, "swap", "L6").status() == 204
    expect ann.get("/theorems/swap").text_at("lines.2.rivals.0.formula") == "C"
  })
}

test "of a block's removal and an edit that touches it at once, just one takes effect"
    with scenarios {
  with_server(() => {
    (ann, bo, kind) = (contributor("ann"), contributor("bo"), each(0..3))
    write_dead_end(ann)
    replies = simulate(only: [], () => tasks.map_index(2, i => match (i, kind) {
      (0, _) => remove_block(ann, "swap", "L6", 10)
      (_, 0) => insert(bo, "swap", "D", "repeat L7", "inside L7")
      (_, 1) => insert(bo, "swap", "C", "repeat L6")
      else => move(bo, "swap", "L3", "inside L6")
    }))

    ids = column(ann, "swap", "id")
    expect version_of(ann, "swap") == 11
    if replies[0].status() == 204 {
      expect conflict(replies[1]) == "unknown_line" and ids == swap_ids
    } else {
      expect conflict(replies[0]) == "out_of_date" and ids.has(replies[1].text_at("line.id"))
      expect ids.size == if kind == 2 { 9 } else { 10 }
    }
  })
}

test "whatever fails, a block goes whole with its verdicts or not at all" with scenarios {
  set_time_limit(120s)
  with_server(() => {
    ann = contributor("ann")
    write_circle_in_block(ann)
    keyed = ann.with_header("idempotency-key", "key")
    reply = simulate(() => remove_block(keyed, "ping", "L3", 5))

    is_removed = version_of(ann, "ping") == 6
    if reply.end is :status(204) { expect is_removed }
    expect column(ann, "ping", "id").join(" ") == if is_removed { "L1 L2" } else { "L1 L2 L3 L4" }
    for name in ["ping", "pong"] {
      expect status_of(ann, name) == if is_removed { "proved" } else { "circular" }
    }

    expect remove_block(keyed, "ping", "L3", 5).status() == 204 and version_of(ann, "ping") == 6
  })
}

// Uses every route once, so that the next two tests have requests to start from.
fn set_up_group(name: Str) -> Customer {
  (maintainer, writer) = (member("{name}-mo", "maintainer"), contributor("{name}-bo"))
  var onlooker = reader("{name}-cy")
  for (was, now) in [("{name}-cy password", "a secret"), ("a secret", "{name}-cy password")] {
    onlooker = as_user("{name}-cy").with_login(change_password(onlooker, was, now))
  }

  (lemma, theorem) = ("{name}-lemma", "{name}-theorem")
  _ = state_theorem(writer, lemma, "A -> A")
  _ = insert(writer, lemma, "A", "assume")
  _ = insert(writer, lemma, "A -> A", "implies_intro L1-L1")
  _ = insert(writer, lemma, "A", "repeat L1")
  _ = move(writer, lemma, "L3", "inside L1")
  for formula in ["B", "C"] { _ = rewrite(writer, lemma, "L3", 1, formula, "repeat L1") }
  _ = settle(maintainer, lemma, "L3", 3, `{"rival":1}`)
  _ = rewrite(writer, lemma, "L3", 1, "D", "repeat L1")
  prove_by(writer, theorem, "B -> B", lemma)
  _ = insert(writer, theorem, "B", "assume")
  _ = insert(writer, theorem, "B & B", "and_intro L2 L2", "after L2")
  _ = insert(writer, theorem, "C -> C", "theorem {lemma}", "before L2")
  _ = insert(writer, theorem, "B", "repeat L2", "inside L2")
  for place in ["before L1", "after L1", "end"] { _ = move(writer, theorem, "L4", place) }
  _ = rewrite(writer, theorem, "L4", 1, "D -> D", "theorem {lemma}")
  _ = remove_line(writer, theorem, "L3")
  _ = state_theorem(writer, "{name}-rule", "A", premises: ["A"])
  _ = insert(writer, "{name}-rule", "A", "premise")
  _ = insert(writer, theorem, "B -> B", "theorem {name}-rule L1")
  _ = insert(writer, "{name}-rule", "B", "assume")
  _ = insert(writer, "{name}-rule", "B", "repeat L2", "inside L2")
  _ = remove_block(writer, "{name}-rule", "L2")
  _ = state_theorem(writer, "{name}-typo", "A")
  _ = remove_theorem(maintainer, "{name}-typo", 1)
  _ = staff(maintainer)

  Customer {
    people: [maintainer, writer, onlooker],
    refused: [
      (onlooker, "POST PUT DELETE /theorems/*"),
      (onlooker, "/members"),
      (onlooker, "/members/*"),
      (writer, "/members"),
      (writer, "/members/*"),
      (writer, "DELETE /theorems/:name"),
      (writer, "/theorems/:name/lines/:id/settle"),
    ],
  }
}

// The faculty shares everything, so this only tests the roles, and that a guest sees nothing.
test "each route refuses those whose role is too low" with scenarios {
  set_time_limit(5m)
  access_test.run(with_server, set_up_group, [:shared("/*")])
}

test "no sequence of requests breaks a rule, panics or gets a 500" (seed: request_search.Seed)
    with scenarios {
  set_time_limit(5m)
  request_search.run(with_server, seed, set_up_group)
}

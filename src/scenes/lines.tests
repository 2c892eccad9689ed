// Inserting, moving and rewriting lines, and what each is then shown to be.
import tasks
import server/scenarios { Reply, TestClient }
import ./helpers/faculty { contributor, reader, with_server }
import ./helpers/routes { column, conflict, insert, move, rewrite, state_theorem, status_of }
import ./helpers/writing { prove_by, prove_swap, swap_lines, write_lines }

test "a proof is checked as it's written, and renumbered when a line is put in" with scenarios {
  with_server(() => {
    (ann, bo) = (contributor("ann"), contributor("bo"))
    expect state_theorem(ann, "swap", "A & B -> B & A").status() == 201
    for line in swap_lines {
      expect status_of(ann, "swap") == "unfinished"
      write_lines(ann, "swap", [line])
    }

    expect status_of(reader("cy"), "swap") == "proved"

    added = insert(bo, "swap", "B", "repeat L3", "before L2")
    expect added.text_at("line.mistake") == "cites 4, which doesn't come before it"
    expect added.text_at("line.author") == "bo" and added.text_at("theorem_status") == "proved"
    expect column(ann, "swap", "reason")
      == ["assume", "repeat 4", "and_elim 1", "and_elim 1", "and_intro 4, 3", "implies_intro 1-5"]
  })
}

test "a conclusion that leans on a closed block isn't proved" with scenarios {
  with_server(() => {
    ann = contributor("ann")
    _ = state_theorem(ann, "anything", "A | B")
    _ = insert(ann, "anything", "A", "assume")
    leak = insert(ann, "anything", "A", "repeat L1")
    expect leak.text_at("line.mistake") == "cites 1, which is in a block that has closed"

    last = insert(ann, "anything", "A | B", "or_intro L2")
    expect last.text_at("line.status") == "unsupported" and last.int_at("line.rests_on.line") == 2
    expect last.text_at("theorem_status") == "flawed"
  })
}

test "a block that can't be cited is named by its lines' numbers as they are now" with scenarios {
  with_server(() => {
    ann = contributor("ann")
    _ = state_theorem(ann, "t", "A -> A")
    write_lines(ann, "t", [("A", "assume"), ("B", "assume, inside L1")])
    not_a_block = "which doesn't run from an assumption to a line directly in its block"
    inside = insert(ann, "t", "A -> A", "implies_intro L1-L1", "inside L1")
    expect inside.text_at("line.mistake") == "cites the block 1-1 from inside it"
    too_deep = insert(ann, "t", "A -> B", "implies_intro L1-L2")
    expect too_deep.text_at("line.mistake") == "cites 1-2, {not_a_block}"

    _ = insert(ann, "t", "C", "assume", "before L1")
    shown = ann.get("/theorems/t")
    expect shown.text_at("lines.3.mistake") == "cites the block 2-2 from inside it"
    expect shown.text_at("lines.4.mistake") == "cites 2-3, {not_a_block}"
  })
}

test "a line that makes no sense is refused, and nothing is saved" with scenarios {
  with_server(() => {
    ann = contributor("ann")
    _ = state_theorem(ann, "same", "A -> A")
    for (body, status, code) in [
      (`{"formula":"A &","rule":"assume"}`, 400, "bad_formula"),
      (`{"formula":"A","rule":"magic"}`, 400, "bad_request"),
      (`{"formula":"A","rule":"theorem"}`, 400, "bad_request"),
      (`{"formula":"A","rule":"assume","theorem":"same"}`, 400, "bad_request"),
      (`{"formula":"A","rule":"assume","cites":["L1"]}`, 400, "bad_request"),
      (`{"formula":"A","rule":"repeat","cites":["L1"]}`, 409, "unknown_line"),
      (`{"formula":"A","rule":"theorem","theorem":"other"}`, 409, "unknown_theorem"),
    ] {
      refused = ann.post("/theorems/same/lines", body)
      expect refused.status() == status and refused.text_at("error") == code
    }

    expect insert(ann, "other", "A", "assume").status() == 404
    expect column(ann, "same", "id").is_empty()
  })
}

test "a theorem takes ten citations and the other rules three, and a refusal gives that limit"
    with scenarios {
  with_server(() => {
    ann = contributor("ann")
    _ = state_theorem(ann, "ten", "A", premises: List.filled(10, "A"))
    _ = state_theorem(ann, "t", "P -> P")
    write_lines(ann, "t", [("P", "assume"), ("P", "repeat L1 L1 L1, inside L1")])
    cited = insert(ann, "t", "P", "theorem ten" + " L1".repeat(10), "inside L1")
    expect cited.text_at("line.rests_on.theorem") == "ten" and cited.int_at("line.cites.size") == 10

    for (rule, count, limit) in [
      ("repeat", 4, 3),
      ("repeat", 11, 3),
      ("theorem ten", 11, 10),
      ("theorem t", 11, 10),
    ] {
      reason = rule + " L1".repeat(count)
      for refused in [insert(ann, "t", "P", reason), rewrite(ann, "t", "L2", 1, "P", reason)] {
        expect refused.status() == 400 and refused.text_at("field") == "cites"
        expect refused.text_at("message") == "cites: must have at most {limit} items"
      }
    }
  })
}

test "citations follow a moved line, and the proof is checked again" with scenarios {
  with_server(() => {
    ann = contributor("ann")
    prove_swap(ann)
    expect move(ann, "swap", "L3", "before L2").text_at("theorem_status") == "proved"
    expect column(ann, "swap", "reason")[3] == "and_intro 2, 3"

    expect move(ann, "swap", "L2", "after L1").text_at("theorem_status") == "flawed"
    expect column(ann, "swap", "id") == ["L1", "L3", "L4", "L2", "L5"]
    expect column(ann, "swap", "status") == ["valid", "valid", "wrong", "wrong", "unsupported"]

    expect move(ann, "swap", "L2", "before L4").text_at("theorem_status") == "proved"
    expect conflict(move(ann, "swap", "L1", "after L2")) == "into_itself"
  })
}

test "a rewrite merges with a move of its line, and is rechecked in other theorems" with scenarios {
  with_server(() => {
    (ann, bo) = (contributor("ann"), contributor("bo"))
    prove_swap(ann)
    prove_by(ann, "again", "P & ~Q -> ~Q & P", "swap")
    expect status_of(ann, "again") == "proved"

    _ = move(ann, "swap", "L2", "after L3")
    spoiled = rewrite(bo, "swap", "L2", 1, "A", "repeat L1")
    expect spoiled.status() == 200 and spoiled.int_at("line.number") == 3
    expect spoiled.text_at("line.mistake") == "repeat takes A, and gives A"
    expect status_of(ann, "swap") == "flawed" and status_of(ann, "again") == "waiting"
  })
}

test "a rewrite is told of a missing theorem ahead of any fault with its line" with scenarios {
  with_server(() => {
    ann = contributor("ann")
    prove_swap(ann)
    expect rewrite(ann, "absent", "L2", 1, "A", "theorem missing").status() == 404
    for (id, version, code) in [
      ("L9", 1, "unknown_line"),
      ("L2", 2, "unknown_version"),
      ("L1", 1, "changes_kind"),
    ] {
      expect conflict(rewrite(ann, "swap", id, version, "A", "theorem missing"))
        == "unknown_theorem"
      expect conflict(rewrite(ann, "swap", id, version, "A", "theorem swap")) == code
    }
  })
}

// With `only: []` there are no faults, and just the order of the server's tasks changes.
test "an insertion, a move and a rewrite that are sent at once all take effect" with scenarios {
  with_server(() => {
    (ann, bo, cy) = (contributor("ann"), contributor("bo"), contributor("cy"))
    prove_swap(ann)
    replies = simulate(only: [], () => tasks.map_index(3, i => match i {
      0 => insert(ann, "swap", "B | C", "or_intro L3", "before L4")
      1 => move(bo, "swap", "L3", "before L2")
      else => rewrite(cy, "swap", "L4", 1, "B & A", "and_intro L2 L3")
    }))

    expect replies.map(reply => reply.status()) == [201, 200, 200]
    expect column(ann, "swap", "reason")
      == ["assume", "and_elim 1", "and_elim 1", "or_intro 2", "and_intro 3, 2", "implies_intro 1-5"]
    expect status_of(ann, "swap") == "proved"
  })
}

// The first edit closes a circle, and the second is a line that nothing uses.
fn keyed_edit(client: TestClient, i: Int) -> Reply {
  (formula, reason) = if i == 0 { ("A & B -> B & A", "theorem again") } else { ("Z", "repeat") }
  insert(client.with_header("idempotency-key", "key-{i}"), "swap", formula, reason)
}

// This runs many times, with a crash, a power loss, a full disk or a failed sync at each write.
test "whatever fails, an acknowledged edit is kept with its verdicts, and a retry isn't doubled"
    with scenarios {
  set_time_limit(120s)
  with_server(() => {
    ann = contributor("ann")
    prove_swap(ann)
    prove_by(ann, "again", "P & Q -> Q & P", "swap")
    replies = simulate(() => tasks.map_index(2, i => keyed_edit(ann, i)))

    ids = column(ann, "swap", "id")
    for reply in replies {
      if reply.end is :status(201) { expect ids.has(reply.text_at("line.id")) }
    }

    is_spoiled = column(ann, "swap", "formula")[5..].has("A & B -> B & A")
    for name in ["swap", "again"] {
      expect status_of(ann, name) == if is_spoiled { "circular" } else { "proved" }
    }

    for i in 0..2 { expect keyed_edit(ann, i).status() == 201 }
    expect column(ann, "swap", "id").size == 7 and status_of(ann, "again") == "circular"
  })
}

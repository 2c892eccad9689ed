// These tests run the real server on a simulated network, disk and clock.
import tasks
import server/access_test { Customer }
import server/request_search
import server/scenarios { TestClient, as_user, start }
import ./scenes/helpers/faculty {
  before_and_after_crash, change_password, contributor, crash_and_restart, first_maintainer, log_in,
  member, reader, staff, with_server,
}
import ./scenes/helpers/routes {
  column, conflict, insert, is_cited_in, listed, move, outcome, remove_block, remove_line,
  remove_theorem, rewrite, settle, state_theorem, status_of, version_of,
}
import ./scenes/helpers/writing { prove_by, prove_same, prove_swap, write_lines }

test "only a maintainer who has seen every competing rewrite can settle them" with scenarios {
  with_server(() => {
    (ann, bo, max) = (contributor("ann"), contributor("bo"), member("max", "maintainer"))
    prove_swap(ann)
    expect rewrite(ann, "swap", "L2", 1, "C", "and_elim L1").status() == 200
    expect conflict(rewrite(bo, "swap", "L2", 1, "A", "theorem missing")) == "unknown_theorem"

    late = rewrite(bo, "swap", "L2", 1, "A", "and_elim L1")
    expect late.status() == 202 and late.text_at("line.formula") == "C"
    expect late.text_at("line.rivals.0.author") == "bo" and late.int_at("line.version") == 3

    expect rewrite(ann, "swap", "L2", 3, "D", "and_elim L1").status() == 202
    expect settle(bo, "swap", "L2", 4, `{"rival":1}`).status() == 403
    expect conflict(settle(max, "swap", "L2", 3, `"current"`)) == "out_of_date"

    settled = settle(max, "swap", "L2", 4, `{"rival":1}`)
    expect settled.text_at("line.author") == "bo" and settled.int_at("line.rivals.size") == 0
    expect settled.text_at("theorem_status") == "proved"
  })
}

test "a theorem's version rises with each edit to its proof, and with nothing else" with scenarios {
  with_server(() => {
    (ann, mo) = (contributor("ann"), first_maintainer())
    var version = state_theorem(ann, "u", "A -> A").int_at("version")
    expect version >= 1 and version_of(ann, "u") == version

    for step in 0..12 {
      (reply, status, rises) = match step {
        0 => (insert(ann, "u", "A", "repeat"), 201, true)
        1 => (insert(ann, "u", "B", "repeat"), 201, true)
        2 => (move(ann, "u", "L2", "before L1"), 200, true)
        3 => (rewrite(ann, "u", "L2", 1, "C", "repeat"), 200, true)
        4 => (rewrite(ann, "u", "L2", 1, "C", "repeat"), 200, false)
        5 => (rewrite(ann, "u", "L2", 1, "D", "repeat"), 202, true)
        6 => (rewrite(ann, "u", "L2", 1, "D", "repeat"), 202, false)
        7 => (settle(mo, "u", "L2", 3, `"current"`), 200, true)
        8 => (remove_line(ann, "u", "L1"), 204, true)
        9 => (insert(ann, "u", "A", "repeat L99"), 409, false)
        10 => (insert(ann, "u", "A", "theorem missing"), 409, false)
        else => (state_theorem(ann, "v", "B"), 201, false)
      }

      now = version_of(ann, "u")
      expect reply.status() == status and if rises { now > version } else { now == version }
      expect ann.get("/theorems").int_at("theorems.0.version") == now
      version = now
    }

    crash_and_restart()
    expect version_of(ann, "u") == version
  })
}

// The release that took a proof's last statement for its conclusion saved these files. It had:
// - `base`, flawed, with a valid L2 and a wrong L3, and `use`, waiting on it
// - `goal`, flawed, whose L1 cites `open`, which has no lines, and whose L2 is wrong
// - `loop`, circular, `wrong`, flawed, and `kept`, proved
// - `host`, proved, whose L2 is at version 5 and has two rivals. The first cites a `lemma` that was
//   then removed and stated again, and the second cites `kept`.
const old_journal_0: [u8] = embed "../test/old_data/state.0"
const old_journal_1: [u8] = embed "../test/old_data/state.1"

// The scene starts the server itself.
fn with_old_data(scenario: fn()) {
  scenarios.run(
    main,
    autostart: false,
    settings: ["MAINTAINER_NAME=mo", "MAINTAINER_PASSWORD=mo password"],
    files: [("data/state.0", old_journal_0), ("data/state.1", old_journal_1)],
    scenario,
  )
}

test "an earlier release's data has today's statuses from the first read" with scenarios {
  with_old_data(() => {
    start([])
    before_and_after_crash(() => {
      mo = log_in("mo")
      for (name, expected, version) in [
        ("base", "proved 2", 4),
        ("use", "proved 1", 2),
        ("goal", "waiting 1", 3),
        ("loop", "circular 1", 2),
        ("wrong", "flawed 1", 2),
        ("host", "proved 2", 7),
      ] {
        expect outcome(mo, name) == expected
        expect version_of(mo, name) == version and listed(mo, name, "version") == "{version}"
      }

      expect status_of(mo, "open") == "unfinished"
    })

    crash_and_restart()
    mo = log_in("mo")
    prove_same(mo, "open")
    expect outcome(mo, "goal") == "proved 1"
  })
}

test "a line that's sent back as it stands keeps its author and both versions" with scenarios {
  with_server(() => {
    (ann, bob) = (contributor("ann"), contributor("bob"))

    // A rewrite notes whether the cited name was used before, and an insertion doesn't.
    if each(false, true) {
      _ = state_theorem(ann, "base", "A")
      expect remove_theorem(first_maintainer(), "base", 1).status() == 204
    }

    _ = state_theorem(ann, "base", "A -> A")
    prove_same(ann, "base")
    prove_by(ann, "use", "B -> B", "base")
    shown = ann.get("/theorems/use").body

    same = rewrite(bob, "use", "L1", 1, "B -> B", "theorem base")
    expect same.status() == 200 and same.text_at("line.author") == "ann"
    expect same.int_at("line.version") == 1 and ann.get("/theorems/use").body == shown

    respelled = rewrite(ann, "use", "L1", 1, "B implies B", "theorem base")
    expect respelled.status() == 200 and respelled.int_at("line.version") == 2
    expect respelled.text_at("line.formula") == "B implies B"
  })
}

test "a new spacing or order of citations is still a rewrite" with scenarios {
  with_server(() => {
    prove_swap(contributor("ann"))
    (formula, reason) = each(("B & A ", "and_intro L3 L2"), ("B & A", "and_intro L2 L3"))
    changed = rewrite(contributor("bob"), "swap", "L4", 1, formula, reason)
    expect changed.status() == 200 and changed.text_at("line.author") == "bob"
    expect changed.int_at("line.version") == 2 and changed.text_at("line.formula") == formula
  })
}

test "a removal spares lines that the maintainer hasn't seen, and a new theorem of that name"
    with scenarios {
  with_server(() => {
    (ann, max) = (contributor("ann"), member("max", "maintainer"))
    _ = state_theorem(ann, "t", "A -> A")
    empty = version_of(max, "t")
    prove_same(ann, "t")
    expect conflict(remove_theorem(max, "t", empty)) == "out_of_date"
    expect max.delete("/theorems/t").status() == 400
    expect status_of(max, "t") == "proved" and column(max, "t", "id") == ["L1", "L2"]

    proved = version_of(max, "t")
    expect proved > empty and conflict(remove_theorem(max, "t", proved + 1)) == "out_of_date"
    expect remove_theorem(max, "t", proved).status() == 204
    expect remove_theorem(max, "t", proved).status() == 404

    restated = state_theorem(ann, "t", "B | ~B").int_at("version")
    expect restated > proved
    before_and_after_crash(() => {
      for late in [empty, proved] {
        expect conflict(remove_theorem(max, "t", late)) == "out_of_date"
      }

      expect version_of(max, "t") == restated
    })
  })
}

test "a cited theorem's version is its own, and is checked before its citations" with scenarios {
  with_server(() => {
    (ann, mo) = (contributor("ann"), first_maintainer())
    _ = state_theorem(ann, "a", "A -> A")
    prove_same(ann, "a")
    prove_by(ann, "b", "B -> B", "a")
    (a_version, b_version) = (version_of(mo, "a"), version_of(mo, "b"))
    expect status_of(mo, "b") == "proved"

    _ = rewrite(ann, "a", "L2", 1, "A -> A", "repeat L1")
    expect status_of(mo, "b") == "waiting" and version_of(mo, "b") == b_version
    expect conflict(remove_theorem(mo, "a", a_version)) == "out_of_date"
    expect conflict(remove_theorem(mo, "a", version_of(mo, "a"))) == "theorem_is_cited"
  })
}

test "a maintainer can remove a theorem once no other cites it" with scenarios {
  with_server(() => {
    (ann, max) = (contributor("ann"), member("max", "maintainer"))
    prove_by(ann, "itself", "A", "itself")
    prove_by(ann, "other", "A", "itself")
    expect remove_theorem(ann, "other", version_of(ann, "other")).status() == 403
    version = version_of(max, "itself")
    expect conflict(remove_theorem(max, "itself", version)) == "theorem_is_cited"

    _ = rewrite(ann, "other", "L1", 1, "A", "repeat")
    expect remove_theorem(max, "itself", version).status() == 204
    expect max.get("/theorems/itself").status() == 404
  })
}

// Proves `host`, and then disputes its L2, which is left at version 3, with a rival by `cited`.
fn write_rival(ann: TestClient, bob: TestClient, cited: Str) {
  _ = state_theorem(ann, "host", "A -> A")
  prove_same(ann, "host")
  expect rewrite(ann, "host", "L2", 1, "A -> A", "implies_intro").status() == 200
  expect rewrite(bob, "host", "L2", 1, "A -> A", "theorem {cited}").status() == 202
}

test "a theorem can't be removed while a rival in another proof cites it" with scenarios {
  with_server(() => {
    (ann, bob, mo) = (contributor("ann"), contributor("bob"), first_maintainer())
    _ = state_theorem(ann, "lemma", "A -> A")
    prove_same(ann, "lemma")
    write_rival(ann, bob, "lemma")
    expect listed(mo, "host", "cites") == "[]"

    version = version_of(mo, "lemma")
    before_and_after_crash(() => {
      expect is_cited_in(remove_theorem(mo, "lemma", version), "host")
      expect conflict(remove_theorem(mo, "lemma", version - 1)) == "out_of_date"
    })

    crash_and_restart()
    if each(true, false) {
      expect settle(mo, "host", "L2", 3, `"current"`).status() == 200
      expect remove_theorem(mo, "lemma", version).status() == 204
    } else {
      expect settle(mo, "host", "L2", 3, `{"rival":1}`).text_at("theorem_status") == "proved"
      expect is_cited_in(remove_theorem(mo, "lemma", version), "host")
    }
  })
}

test "a rival in a theorem's own proof neither makes a circle nor holds it back" with scenarios {
  with_server(() => {
    ann = contributor("ann")
    write_rival(ann, contributor("bob"), "host")
    expect status_of(ann, "host") == "flawed"
    expect remove_theorem(first_maintainer(), "host", version_of(ann, "host")).status() == 204
  })
}

test "a rival that an earlier release spoiled can't win, and holds up no removal" with scenarios {
  with_old_data(() => {
    start([])
    mo = log_in("mo")
    expect is_cited_in(remove_theorem(mo, "kept", 3), "host")
    expect conflict(settle(mo, "host", "L2", 5, `{"rival":1}`)) == "unknown_theorem"
    expect remove_theorem(mo, "lemma", 2).status() == 204
    expect conflict(settle(mo, "host", "L2", 5, `{"rival":1}`)) == "unknown_theorem"

    // The same words now cite another theorem, so they're a new rival.
    expect state_theorem(mo, "lemma", "B -> B").status() == 201
    expect rewrite(mo, "host", "L2", 1, "A -> A", "theorem lemma").int_at("line.rivals.size") == 3
    expect is_cited_in(remove_theorem(mo, "lemma", 3), "host")
    expect conflict(settle(mo, "host", "L2", 6, `{"rival":1}`)) == "unknown_theorem"
    expect settle(mo, "host", "L2", 6, each(`{"rival":3}`, `"current"`)).status() == 200
    expect remove_theorem(mo, "kept", 3).status() == 204
  })
}

test "an edit meant for a removed theorem doesn't land in a new one of that name" with scenarios {
  with_server(() => {
    ann = contributor("ann")
    prove_swap(ann)
    expect remove_theorem(first_maintainer(), "swap", version_of(ann, "swap")).status() == 204
    expect insert(ann, "swap", "C", "assume").status() == 404

    expect state_theorem(ann, "swap", "C | D -> D | C").int_at("lines.size") == 0
    expect insert(ann, "swap", "C | D", "assume").status() == 201
    expect conflict(rewrite(ann, "swap", "L1", 1, "B & A", "assume")) == "unknown_line"
  })
}

test "a theorem with no premises takes no citations" with scenarios {
  with_server(() => {
    ann = contributor("ann")
    prove_swap(ann)
    prove_by(ann, "t", "P & Q -> Q & P", "swap")
    expect insert(ann, "t", "P & Q -> Q & P", "theorem swap L1").text_at("line.mistake")
      == "swap takes nothing, and gives A & B -> B & A"
    expect insert(ann, "t", "P", "theorem swap").text_at("line.mistake")
      == "isn't an instance of the theorem's statement"
    expect column(ann, "t", "reason") == ["theorem swap", "theorem swap 1", "theorem swap"]
  })
}

fn prove_mt(client: TestClient) {
  expect state_theorem(client, "mt", "~A", premises: ["A -> B", "~B"]).status() == 201
  write_lines(client, "mt", [
    ("A -> B", "premise"),
    ("not B", "premise"),
    ("A", "assume"),
    ("B", "implies_elim L1 L3, inside L3"),
    ("B & ~B", "and_intro L4 L2, inside L3"),
    ("~A", "not_intro L3-L5"),
  ])
}

test "a theorem is proved from its premises, and stays so after a restart" with scenarios {
  with_server(() => {
    ann = contributor("ann")
    prove_mt(ann)
    before_and_after_crash(() => {
      expect status_of(ann, "mt") == "proved" and column(ann, "mt", "reason")[1] == "premise"
    })
  })
}

test "a premise is an ordinary step that cites nothing" with scenarios {
  with_server(() => {
    ann = contributor("ann")
    _ = state_theorem(ann, "same", "A", premises: ["A"])
    expect insert(ann, "same", "A", "premise").text_at("theorem_status") == "proved"
    expect insert(ann, "same", "A", "premise L1").status() == 400
    expect conflict(insert(ann, "same", "A", "repeat L1", "inside L1")) == "not_a_block"
    expect conflict(rewrite(ann, "same", "L1", 1, "A", "assume")) == "changes_kind"

    spoiled = rewrite(ann, "same", "L1", 1, "B", "premise")
    expect spoiled.text_at("line.mistake") == "isn't one of this theorem's premises"
  })
}

fn prove_use(client: TestClient) {
  prove_mt(client)
  expect state_theorem(client, "use", "~P", premises: ["P -> Q & R", "~(Q & R)"]).status() == 201
  write_lines(client, "use", [
    ("P -> Q & R", "premise"),
    ("~(Q & R)", "premise"),
    ("~P", "theorem mt L1 L2"),
  ])
}

test "a derived rule's citations follow moved lines, hold them back, and are competed over"
    with scenarios {
  with_server(() => {
    ann = contributor("ann")
    prove_use(ann)
    expect column(ann, "use", "reason")[2] == "theorem mt 1, 2"
      and status_of(ann, "use") == "proved"
    expect move(ann, "use", "L2", "before L1").text_at("theorem_status") == "proved"
    expect column(ann, "use", "reason")[2] == "theorem mt 2, 1"
    expect rewrite(ann, "use", "L3", 1, "~P", "theorem mt L2 L1").text_at("theorem_status")
      == "proved"

    expect conflict(remove_line(ann, "use", "L1")) == "line_is_cited"
    expect conflict(remove_theorem(first_maintainer(), "mt", version_of(ann, "mt")))
      == "theorem_is_cited"

    expect rewrite(ann, "use", "L2", 1, "~(Q & R)", "repeat L1").text_at("line.status") == "wrong"
    shown = ann.get("/theorems/use")
    expect shown.text_at("lines.2.status") == "unsupported"
      and shown.int_at("lines.2.rests_on.line") == 1
    expect shown.text_at("status") == "flawed"
    expect rewrite(ann, "use", "L2", 2, "~(Q & R)", "premise").text_at("theorem_status") == "proved"

    late = rewrite(ann, "use", "L3", 1, "~P", "theorem mt L1")
    expect late.status() == 202 and late.text_at("line.rivals.0.reason") == "theorem mt 2"
  })
}

test "a step that doesn't fit a derived rule is saved, and says what the rule takes"
    with scenarios {
  with_server(() => {
    ann = contributor("ann")
    prove_use(ann)
    misfit = "mt takes A -> B, ~B, and gives ~A"
    for (formula, reason, mistake) in [
      ("~Q", "theorem mt L1 L2", misfit),
      ("~P", "theorem mt L1", misfit),
      ("~P", "theorem mt", misfit),
      ("~P", "theorem mt L1 L2 L2", misfit),
      ("~(S & R)", "premise", "isn't one of this theorem's premises"),
    ] {
      saved = insert(ann, "use", formula, reason, "before L3")
      expect saved.status() == 201 and saved.text_at("line.status") == "wrong"
      expect saved.text_at("line.mistake") == mistake
        and saved.text_at("theorem_status") == "proved"
    }

    expect insert(ann, "use", "~P", "theorem mt" + " L1".repeat(11)).status() == 400
    expect insert(ann, "use", "~P", "theorem mt L1 L99").status() == 409
  })
}

test "contradictory premises give anything, but only from a contradiction that's in reach"
    with scenarios {
  with_server(() => {
    ann = contributor("ann")
    _ = state_theorem(ann, "boom", "B", premises: ["A", "~A"])
    write_lines(ann, "boom", [("A", "premise"), ("~A", "premise"), ("B", "not_elim L1 L2")])
    expect status_of(ann, "boom") == "proved"

    _ = state_theorem(ann, "any", "Q")
    write_lines(ann, "any", [
      ("P", "assume"),
      ("~P", "assume, inside L1"),
      ("Q", "theorem boom L1 L2, inside L2"),
    ])
    expect column(ann, "any", "status")[2] == "valid" and status_of(ann, "any") == "unfinished"
    moved = move(ann, "any", "L3", "end")
    expect moved.text_at("line.status") == "wrong" and moved.text_at("theorem_status") == "flawed"

    _ = state_theorem(ann, "mixed", "Q", premises: ["P", "~R"])
    write_lines(ann, "mixed", [("P", "premise"), ("~R", "premise"), ("Q", "theorem boom L1 L2")])
    expect column(ann, "mixed", "status") == ["valid", "valid", "wrong"]
  })
}

test "indirect proof can be a derived rule, which cites a block" with scenarios {
  with_server(() => {
    ann = contributor("ann")
    _ = state_theorem(ann, "raa", "A", premises: ["~A -> B & ~B"])
    write_lines(ann, "raa", [
      ("~A -> B & ~B", "premise"),
      ("~A", "assume"),
      ("B & ~B", "implies_elim L1 L2, inside L2"),
      ("~~A", "not_intro L2-L3"),
      ("A", "double_not L4"),
    ])

    _ = state_theorem(ann, "dn", "P", premises: ["~~P"])
    write_lines(ann, "dn", [
      ("~~P", "premise"),
      ("~P", "assume"),
      ("~P & ~~P", "and_intro L2 L1, inside L2"),
      ("P", "theorem raa L2-L3"),
    ])

    expect column(ann, "dn", "reason")[3] == "theorem raa 2-3"
    expect status_of(ann, "raa") == "proved" and status_of(ann, "dn") == "proved"
  })
}

test "three citations come in the premises' order, and then wait for the theorem" with scenarios {
  with_server(() => {
    ann = contributor("ann")
    _ = state_theorem(ann, "cases", "C", premises: ["A | B", "A -> C", "B -> C"])
    _ = state_theorem(ann, "pick", "R", premises: ["P | Q", "P -> R", "Q -> R"])
    write_lines(ann, "pick", [("P | Q", "premise"), ("P -> R", "premise"), ("Q -> R", "premise")])
    mixed = insert(ann, "pick", "R", "theorem cases L2 L1 L3")
    expect mixed.text_at("line.status") == "wrong" and mixed.text_at("theorem_status") == "flawed"

    mended = rewrite(ann, "pick", "L4", 1, "R", "theorem cases L1 L2 L3")
    expect mended.text_at("line.status") == "unsupported"
    expect mended.text_at("line.rests_on.theorem") == "cases"
      and mended.text_at("theorem_status") == "waiting"

    version = version_of(ann, "pick")
    write_lines(ann, "cases", [
      ("A | B", "premise"),
      ("A -> C", "premise"),
      ("B -> C", "premise"),
      ("A", "assume"),
      ("C", "implies_elim L2 L4, inside L4"),
      ("B", "assume"),
      ("C", "implies_elim L3 L6, inside L6"),
      ("C", "or_elim L1 L4-L5 L6-L7"),
    ])

    expect status_of(ann, "pick") == "proved" and version_of(ann, "pick") == version
  })
}

test "derived rules that use each other are circular" with scenarios {
  with_server(() => {
    (ann, names) = (contributor("ann"), ["ping", "pong"])
    for name in names { _ = state_theorem(ann, name, "B", premises: ["A"]) }
    for i, name in names {
      write_lines(ann, name, [("A", "premise"), ("B", "theorem {names[1 - i]} L1")])
    }

    expect names.all(name => status_of(ann, name) == "circular")
  })
}

// Proves `swap` in L1 to L5, and then puts L6's block, which leads nowhere, in the middle of it.
fn write_dead_end(client: TestClient) {
  prove_swap(client)
  write_lines(client, "swap", [
    ("C", "assume, before L3"),
    ("D", "assume, inside L6"),
    ("C & D", "and_intro L6 L7, inside L7"),
    ("B", "repeat L2, inside L6"),
  ])
}

const swap_ids: List<Text> = ["L1", "L2", "L3", "L4", "L5"]

test "a colleague removes a whole block in one edit, and the rest is renumbered" with scenarios {
  with_server(() => {
    (ann, bo) = (contributor("ann"), contributor("bo"))
    write_dead_end(ann)
    expect column(ann, "swap", "status")[5] == "wrong" and version_of(ann, "swap") == 10
    expect column(ann, "swap", "reason")[8] == "implies_intro 1-8"

    expect remove_block(bo, "swap", "L6").status() == 204
    before_and_after_crash(() => {
      expect column(ann, "swap", "id") == swap_ids
      expect column(ann, "swap", "reason")[4] == "implies_intro 1-4"
      expect status_of(ann, "swap") == "proved" and version_of(ann, "swap") == 11
    })
  })
}

test "a block's removal that's refused says why, and changes nothing" with scenarios {
  with_server(() => {
    ann = contributor("ann")
    write_dead_end(ann)
    _ = remove_block(ann, "swap", "L6")
    shown = ann.get("/theorems/swap").body

    for (id, code) in [("L1", "line_is_cited"), ("L2", "not_a_block"), ("L6", "unknown_line")] {
      expect conflict(remove_block(ann, "swap", id)) == code
      for version in [10, 12] {
        expect conflict(remove_block(ann, "swap", id, version)) == "out_of_date"
      }
    }

    for version in [0, -1] {
      expect remove_block(ann, "swap", "L1", version).status() == 400
    }

    expect remove_block(ann, "missing", "L1", 1).status() == 404
    expect ann.get("/theorems/swap").body == shown and version_of(ann, "swap") == 11
  })
}

test "a block is removed only by a contributor who has seen all that's in it" with scenarios {
  with_server(() => {
    (ann, bo) = (contributor("ann"), contributor("bo"))
    write_dead_end(ann)
    _ = remove_block(bo, "swap", "L6")
    expect insert(ann, "swap", "C", "assume").text_at("line.id") == "L10"
    expect version_of(ann, "swap") == 12
    _ = insert(bo, "swap", "C", "repeat L10", "inside L10")

    expect conflict(remove_block(ann, "swap", "L10", 12)) == "out_of_date"
    expect ann.delete("/theorems/swap/lines/L10/block").status() == 400
    expect remove_block(reader("cy"), "swap", "L10", 13).status() == 403
    expect conflict(remove_line(ann, "swap", "L10")) == "block_not_empty"
    expect remove_block(ann, "swap", "L10", 13).status() == 204
  })
}

test "citations inside a block don't hold it back, but a wrong one from outside does"
    with scenarios {
  with_server(() => {
    ann = contributor("ann")
    write_dead_end(ann)
    _ = remove_block(ann, "swap", "L6")
    write_lines(ann, "swap", [("C", "assume"), ("C", "repeat L10, inside L10")])
    _ = remove_block(ann, "swap", "L10")

    write_lines(ann, "swap", [
      ("C", "assume"),
      ("C", "repeat L12, inside L12"),
      ("C", "repeat L13, inside L12"),
    ])

    expect rewrite(ann, "swap", "L13", 1, "C", "repeat L14").status() == 200
    expect insert(ann, "swap", "C", "repeat L14").text_at("line.status") == "wrong"
    expect conflict(remove_block(ann, "swap", "L12")) == "line_is_cited"

    expect remove_line(ann, "swap", "L15").status() == 204
    expect remove_block(ann, "swap", "L12").status() == 204
    expect column(ann, "swap", "id") == swap_ids
  })
}

// Proves `ping` and `pong`, and then makes them circular by a citation in L3's block.
fn write_circle_in_block(client: TestClient) {
  _ = state_theorem(client, "ping", "A -> A")
  prove_same(client, "ping")
  prove_by(client, "pong", "A -> A", "ping")
  write_lines(client, "ping", [("B", "assume"), ("A -> A", "theorem pong, inside L3")])
}

test "removing the block that closes a circle proves its theorems, and frees the one it cited"
    with scenarios {
  with_server(() => {
    (ann, names) = (contributor("ann"), ["ping", "pong"])
    write_circle_in_block(ann)
    version = version_of(ann, "pong")
    expect names.all(name => status_of(ann, name) == "circular")

    expect remove_block(ann, "ping", "L3").status() == 204
    expect names.all(name => status_of(ann, name) == "proved")
    expect ann.get("/theorems").json_at("theorems.0.cites") == "[]"
    expect version_of(ann, "pong") == version
    expect remove_theorem(first_maintainer(), "pong", version).status() == 204
  })
}

test "a contributor can't end a dispute by removing its block, but a maintainer can"
    with scenarios {
  with_server(() => {
    (ann, max) = (contributor("ann"), member("max", "maintainer"))
    write_dead_end(ann)
    for formula in ["X", "Y"] { _ = rewrite(ann, "swap", "L8", 1, formula, "repeat L6") }
    shown = ann.get("/theorems/swap").body
    expect conflict(remove_block(ann, "swap", "L6")) == "disputed"
    expect conflict(remove_block(ann, "swap", "L1")) == "line_is_cited"
    expect conflict(remove_block(max, "swap", "L6", 11)) == "out_of_date"
    expect ann.get("/theorems/swap").body == shown

    is_settled_first = each(true, false)
    if is_settled_first { _ = settle(max, "swap", "L8", 3, `"current"`) }
    expect remove_block(if is_settled_first { ann } else { max }, "swap", "L6").status() == 204
    expect column(ann, "swap", "id") == swap_ids
    expect ann.get("/theorems?disputed=true").int_at("theorems.size") == 0
  })
}

test "a dispute outside a block neither holds it back nor ends with it" with scenarios {
  with_server(() => {
    ann = contributor("ann")
    write_dead_end(ann)
    for formula in ["A", "C"] { _ = rewrite(ann, "swap", "L3", 1, formula, "and_elim L1") }
    expect remove_block(ann, "swap", "L6").status() == 204
    expect ann.get("/theorems/swap").text_at("lines.2.rivals.0.formula") == "C"
  })
}

test "of three rewrites that are sent at once, one is merged and two are kept" with scenarios {
  with_server(() => {
    clients = ["ann", "bo", "cy"].map(name => contributor(name))
    prove_swap(clients[0])
    statuses = simulate(only: [], () => tasks.map_index(3, i => {
      rewrite(clients[i], "swap", "L2", 1, "X{i}", "and_elim L1").status()
    }))

    expect statuses.sorted() == [200, 202, 202]
    shown = clients[0].get("/theorems/swap")
    kept = ["", "rivals.0.", "rivals.1."].map(path => shown.text_at("lines.1.{path}formula"))
    expect kept.sorted() == ["X0", "X1", "X2"] and kept[0] == "X{statuses.find(200) else -1}"
  })
}

test "of an insertion and a removal that are sent at once, just one takes effect" with scenarios {
  with_server(() => {
    (ann, mo) = (contributor("ann"), first_maintainer())
    version = state_theorem(ann, "t", "A -> A").int_at("version")
    statuses = simulate(only: [], () => tasks.map_index(2, i => match i {
      0 => insert(ann, "t", "A", "assume").status()
      else => remove_theorem(mo, "t", version).status()
    }))

    if statuses[0] == 201 {
      expect statuses[1] == 409 and column(ann, "t", "id") == ["L1"]
    } else {
      expect statuses == [404, 204] and ann.get("/theorems/t").status() == 404
    }
  })
}

test "of a theorem's removal and a rival that cites it at once, just one takes effect"
    with scenarios {
  with_server(() => {
    (ann, mo) = (contributor("ann"), first_maintainer())
    _ = state_theorem(ann, "lemma", "A -> A")
    write_rival(ann, ann, "host")
    replies = simulate(only: [], () => tasks.map_index(2, i => match i {
      0 => rewrite(ann, "host", "L2", 1, "A -> A", "theorem lemma")
      else => remove_theorem(mo, "lemma", 1)
    }))

    if replies[0].status() == 202 {
      expect is_cited_in(replies[1], "host")
      expect settle(mo, "host", "L2", 4, `{"rival":2}`).status() == 200
    } else {
      expect conflict(replies[0]) == "unknown_theorem" and replies[1].status() == 204
    }
  })
}

test "of a block's removal and an edit that touches it at once, just one takes effect"
    with scenarios {
  with_server(() => {
    (ann, bo, kind) = (contributor("ann"), contributor("bo"), each(0..3))
    write_dead_end(ann)
    replies = simulate(only: [], () => tasks.map_index(2, i => match (i, kind) {
      (0, _) => remove_block(ann, "swap", "L6", 10)
      (_, 0) => insert(bo, "swap", "D", "repeat L7", "inside L7")
      (_, 1) => insert(bo, "swap", "C", "repeat L6")
      else => move(bo, "swap", "L3", "inside L6")
    }))

    ids = column(ann, "swap", "id")
    expect version_of(ann, "swap") == 11
    if replies[0].status() == 204 {
      expect conflict(replies[1]) == "unknown_line" and ids == swap_ids
    } else {
      expect conflict(replies[0]) == "out_of_date" and ids.has(replies[1].text_at("line.id"))
      expect ids.size == if kind == 2 { 9 } else { 10 }
    }
  })
}

test "whatever fails, a block goes whole with its verdicts or not at all" with scenarios {
  set_time_limit(120s)
  with_server(() => {
    ann = contributor("ann")
    write_circle_in_block(ann)
    keyed = ann.with_header("idempotency-key", "key")
    reply = simulate(() => remove_block(keyed, "ping", "L3", 5))

    is_removed = version_of(ann, "ping") == 6
    if reply.end is :status(204) { expect is_removed }
    expect column(ann, "ping", "id").join(" ") == if is_removed { "L1 L2" } else { "L1 L2 L3 L4" }
    for name in ["ping", "pong"] {
      expect status_of(ann, name) == if is_removed { "proved" } else { "circular" }
    }

    expect remove_block(keyed, "ping", "L3", 5).status() == 204 and version_of(ann, "ping") == 6
  })
}

test "whatever fails as an earlier release's data is upgraded, the next start finishes it"
    with scenarios {
  set_time_limit(120s)
  with_old_data(() => {
    simulate(() => start(["MAINTAINER_NAME="]))
    start(["MAINTAINER_NAME=mo"])
    mo = log_in("mo")
    expect ["base", "use", "goal"].map(name => outcome(mo, name))
      == ["proved 2", "proved 1", "waiting 1"]
  })
}

// Uses every route once, so that the next two tests have requests to start from.
fn set_up_group(name: Str) -> Customer {
  (maintainer, writer) = (member("{name}-mo", "maintainer"), contributor("{name}-bo"))
  var onlooker = reader("{name}-cy")
  for (was, now) in [("{name}-cy password", "a secret"), ("a secret", "{name}-cy password")] {
    onlooker = as_user("{name}-cy").with_login(change_password(onlooker, was, now))
  }

  (lemma, theorem) = ("{name}-lemma", "{name}-theorem")
  _ = state_theorem(writer, lemma, "A -> A")
  _ = insert(writer, lemma, "A", "assume")
  _ = insert(writer, lemma, "A -> A", "implies_intro L1-L1")
  _ = insert(writer, lemma, "A", "repeat L1")
  _ = move(writer, lemma, "L3", "inside L1")
  for formula in ["B", "C"] { _ = rewrite(writer, lemma, "L3", 1, formula, "repeat L1") }
  _ = settle(maintainer, lemma, "L3", 3, `{"rival":1}`)
  _ = rewrite(writer, lemma, "L3", 1, "D", "repeat L1")
  prove_by(writer, theorem, "B -> B", lemma)
  _ = insert(writer, theorem, "B", "assume")
  _ = insert(writer, theorem, "B & B", "and_intro L2 L2", "after L2")
  _ = insert(writer, theorem, "C -> C", "theorem {lemma}", "before L2")
  _ = insert(writer, theorem, "B", "repeat L2", "inside L2")
  for place in ["before L1", "after L1", "end"] { _ = move(writer, theorem, "L4", place) }
  _ = rewrite(writer, theorem, "L4", 1, "D -> D", "theorem {lemma}")
  _ = remove_line(writer, theorem, "L3")
  _ = state_theorem(writer, "{name}-rule", "A", premises: ["A"])
  _ = insert(writer, "{name}-rule", "A", "premise")
  _ = insert(writer, theorem, "B -> B", "theorem {name}-rule L1")
  _ = insert(writer, "{name}-rule", "B", "assume")
  _ = insert(writer, "{name}-rule", "B", "repeat L2", "inside L2")
  _ = remove_block(writer, "{name}-rule", "L2")
  _ = state_theorem(writer, "{name}-typo", "A")
  _ = remove_theorem(maintainer, "{name}-typo", 1)
  _ = staff(maintainer)

  Customer {
    people: [maintainer, writer, onlooker],
    refused: [
      (onlooker, "POST PUT DELETE /theorems/*"),
      (onlooker, "/members"),
      (onlooker, "/members/*"),
      (writer, "/members"),
      (writer, "/members/*"),
      (writer, "DELETE /theorems/:name"),
      (writer, "/theorems/:name/lines/:id/settle"),
    ],
  }
}

// The faculty shares everything, so this only tests the roles, and that a guest sees nothing.
test "each route refuses those whose role is too low" with scenarios {
  set_time_limit(5m)
  access_test.run(with_server, set_up_group, [:shared("/*")])
}

test "no sequence of requests breaks a rule, panics or gets a 500" (seed: request_search.Seed)
    with scenarios {
  set_time_limit(5m)
  request_search.run(with_server, seed, set_up_group)
}

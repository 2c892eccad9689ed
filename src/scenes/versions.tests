// What raises a theorem's version or a line's, and what doesn't.
import server/scenarios
import ./helpers/faculty { contributor, crash_and_restart, first_maintainer, with_server }
import ./helpers/routes {
  insert, move, remove_line, remove_theorem, rewrite, settle, state_theorem, version_of,
}
import ./helpers/writing { prove_by, prove_same, prove_swap }

test "a theorem's version rises with each edit to its proof, and with nothing else" with scenarios {
  with_server(() => {
    (ann, mo) = (contributor("ann"), first_maintainer())
    var version = state_theorem(ann, "u", "A -> A").int_at("version")
    expect version >= 1 and version_of(ann, "u") == version

    for step in 0..12 {
      (reply, status, rises) = match step {
        0 => (insert(ann, "u", "A", "repeat"), 201, true)
        1 => (insert(ann, "u", "B", "repeat"), 201, true)
        2 => (move(ann, "u", "L2", "before L1"), 200, true)
        3 => (rewrite(ann, "u", "L2", 1, "C", "repeat"), 200, true)
        4 => (rewrite(ann, "u", "L2", 1, "C", "repeat"), 200, false)
        5 => (rewrite(ann, "u", "L2", 1, "D", "repeat"), 202, true)
        6 => (rewrite(ann, "u", "L2", 1, "D", "repeat"), 202, false)
        7 => (settle(mo, "u", "L2", 3, `"current"`), 200, true)
        8 => (remove_line(ann, "u", "L1"), 204, true)
        9 => (insert(ann, "u", "A", "repeat L99"), 409, false)
        10 => (insert(ann, "u", "A", "theorem missing"), 409, false)
        else => (state_theorem(ann, "v", "B"), 201, false)
      }

      now = version_of(ann, "u")
      expect reply.status() == status and if rises { now > version } else { now == version }
      expect ann.get("/theorems").int_at("theorems.0.version") == now
      version = now
    }

    crash_and_restart()
    expect version_of(ann, "u") == version
  })
}

test "a move that leaves a line where it was changes only the theorem's version" with scenarios {
  with_server(() => {
    ann = contributor("ann")
    _ = state_theorem(ann, "t", "A -> A")
    prove_same(ann, "t")
    shown = ann.get("/theorems/t")
    expect shown.int_at("version") == 3

    expect move(ann, "t", "L2", "end").status() == 200
    expect ann.get("/theorems/t").body == shown.body.replace(`"version":3`, `"version":4`)
  })
}

test "a line that's sent back as it stands keeps its author and both versions" with scenarios {
  with_server(() => {
    (ann, bob) = (contributor("ann"), contributor("bob"))

    // A rewrite notes whether the cited name was used before, and an insertion doesn't.
    if each(false, true) {
      _ = state_theorem(ann, "base", "A")
      expect remove_theorem(first_maintainer(), "base", 1).status() == 204
    }

    _ = state_theorem(ann, "base", "A -> A")
    prove_same(ann, "base")
    prove_by(ann, "use", "B -> B", "base")
    shown = ann.get("/theorems/use").body

    same = rewrite(bob, "use", "L1", 1, "B -> B", "theorem base")
    expect same.status() == 200 and same.text_at("line.author") == "ann"
    expect same.int_at("line.version") == 1 and ann.get("/theorems/use").body == shown

    respelled = rewrite(ann, "use", "L1", 1, "B implies B", "theorem base")
    expect respelled.status() == 200 and respelled.int_at("line.version") == 2
    expect respelled.text_at("line.formula") == "B implies B"
  })
}

test "a new spacing or order of citations is still a rewrite" with scenarios {
  with_server(() => {
    prove_swap(contributor("ann"))
    (formula, reason) = each(("B & A ", "and_intro L3 L2"), ("B & A", "and_intro L2 L3"))
    changed = rewrite(contributor("bob"), "swap", "L4", 1, formula, reason)
    expect changed.status() == 200 and changed.text_at("line.author") == "bob"
    expect changed.int_at("line.version") == 2 and changed.text_at("line.formula") == formula
  })
}

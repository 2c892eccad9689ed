// Removing a theorem, and using its name again.
import tasks
import server/scenarios { TestClient }
import ./helpers/faculty {
  before_and_after_crash, contributor, crash_and_restart, first_maintainer, member, with_server,
}
import ./helpers/routes {
  column, conflict, insert, is_cited_in, listed, remove_block, remove_theorem, rewrite, settle,
  state_theorem, status_of, version_of,
}
import ./helpers/writing { prove_by, prove_same, prove_swap, write_lines }

test "a removal spares lines that the maintainer hasn't seen, and a new theorem of that name"
    with scenarios {
  with_server(() => {
    (ann, max) = (contributor("ann"), member("max", "maintainer"))
    _ = state_theorem(ann, "t", "A -> A")
    empty = version_of(max, "t")
    prove_same(ann, "t")
    expect conflict(remove_theorem(max, "t", empty)) == "out_of_date"
    expect max.delete("/theorems/t").status() == 400
    expect status_of(max, "t") == "proved" and column(max, "t", "id") == ["L1", "L2"]

    proved = version_of(max, "t")
    expect proved > empty and conflict(remove_theorem(max, "t", proved + 1)) == "out_of_date"
    expect remove_theorem(max, "t", proved).status() == 204
    expect remove_theorem(max, "t", proved).status() == 404

    restated = state_theorem(ann, "t", "B | ~B").int_at("version")
    expect restated > proved
    before_and_after_crash(() => {
      for late in [empty, proved] {
        expect conflict(remove_theorem(max, "t", late)) == "out_of_date"
      }

      expect version_of(max, "t") == restated
    })
  })
}

test "a cited theorem's version is its own, and is checked before its citations" with scenarios {
  with_server(() => {
    (ann, mo) = (contributor("ann"), first_maintainer())
    _ = state_theorem(ann, "a", "A -> A")
    prove_same(ann, "a")
    prove_by(ann, "b", "B -> B", "a")
    (a_version, b_version) = (version_of(mo, "a"), version_of(mo, "b"))
    expect status_of(mo, "b") == "proved"

    _ = rewrite(ann, "a", "L2", 1, "A -> A", "repeat L1")
    expect status_of(mo, "b") == "waiting" and version_of(mo, "b") == b_version
    expect conflict(remove_theorem(mo, "a", a_version)) == "out_of_date"
    expect conflict(remove_theorem(mo, "a", version_of(mo, "a"))) == "theorem_is_cited"
  })
}

test "a maintainer can remove a theorem once no other cites it" with scenarios {
  with_server(() => {
    (ann, max) = (contributor("ann"), member("max", "maintainer"))
    prove_by(ann, "itself", "A", "itself")
    prove_by(ann, "other", "A", "itself")
    expect remove_theorem(ann, "other", version_of(ann, "other")).status() == 403
    version = version_of(max, "itself")
    expect conflict(remove_theorem(max, "itself", version)) == "theorem_is_cited"

    _ = rewrite(ann, "other", "L1", 1, "A", "repeat")
    expect remove_theorem(max, "itself", version).status() == 204
    expect max.get("/theorems/itself").status() == 404
  })
}

test "an edit meant for a removed theorem doesn't land in a new one of that name" with scenarios {
  with_server(() => {
    ann = contributor("ann")
    prove_swap(ann)
    expect remove_theorem(first_maintainer(), "swap", version_of(ann, "swap")).status() == 204
    expect insert(ann, "swap", "C", "assume").status() == 404

    expect state_theorem(ann, "swap", "C | D -> D | C").int_at("lines.size") == 0
    expect insert(ann, "swap", "C | D", "assume").status() == 201
    expect conflict(rewrite(ann, "swap", "L1", 1, "B & A", "assume")) == "unknown_line"
  })
}

// Proves `host`, and then disputes its L2, which is left at version 3, with a rival by `cited`.
fn write_rival(ann: TestClient, bob: TestClient, cited: Str) {
  _ = state_theorem(ann, "host", "A -> A")
  prove_same(ann, "host")
  expect rewrite(ann, "host", "L2", 1, "A -> A", "implies_intro").status() == 200
  expect rewrite(bob, "host", "L2", 1, "A -> A", "theorem {cited}").status() == 202
}

test "a theorem can't be removed while a rival in another proof cites it" with scenarios {
  with_server(() => {
    (ann, bob, mo) = (contributor("ann"), contributor("bob"), first_maintainer())
    _ = state_theorem(ann, "lemma", "A -> A")
    prove_same(ann, "lemma")
    write_rival(ann, bob, "lemma")
    expect listed(mo, "host", "cites") == "[]"

    version = version_of(mo, "lemma")
    before_and_after_crash(() => {
      expect is_cited_in(remove_theorem(mo, "lemma", version), "host")
      expect conflict(remove_theorem(mo, "lemma", version - 1)) == "out_of_date"
    })

    crash_and_restart()
    if each(true, false) {
      expect settle(mo, "host", "L2", 3, `"current"`).status() == 200
      expect remove_theorem(mo, "lemma", version).status() == 204
    } else {
      expect settle(mo, "host", "L2", 3, `{"rival":1}`).text_at("theorem_status") == "proved"
      expect is_cited_in(remove_theorem(mo, "lemma", version), "host")
    }
  })
}

test "a theorem can be removed once the rival that cites it has gone with its block or its proof"
    with scenarios {
  with_server(() => {
    (ann, bob, mo) = (contributor("ann"), contributor("bob"), first_maintainer())
    for name in ["lemma", "host"] { _ = state_theorem(ann, name, "A -> A") }
    write_lines(ann, "host", [("A", "assume"), ("A", "repeat L1, inside L1")])
    expect rewrite(ann, "host", "L2", 1, "B", "repeat L1").status() == 200
    expect rewrite(bob, "host", "L2", 1, "A -> A", "theorem lemma").status() == 202
    expect is_cited_in(remove_theorem(mo, "lemma", 1), "host")

    removal = if each(true, false) {
      remove_block(mo, "host", "L1", 5)
    } else {
      remove_theorem(mo, "host", 5)
    }

    expect removal.status() == 204 and remove_theorem(mo, "lemma", 1).status() == 204
  })
}

test "a rival in a theorem's own proof neither makes a circle nor holds it back" with scenarios {
  with_server(() => {
    ann = contributor("ann")
    write_rival(ann, contributor("bob"), "host")
    expect status_of(ann, "host") == "flawed"
    expect remove_theorem(first_maintainer(), "host", version_of(ann, "host")).status() == 204
  })
}

test "of an insertion and a removal that are sent at once, just one takes effect" with scenarios {
  with_server(() => {
    (ann, mo) = (contributor("ann"), first_maintainer())
    version = state_theorem(ann, "t", "A -> A").int_at("version")
    statuses = simulate(only: [], () => tasks.map_index(2, i => match i {
      0 => insert(ann, "t", "A", "assume").status()
      else => remove_theorem(mo, "t", version).status()
    }))

    if statuses[0] == 201 {
      expect statuses[1] == 409 and column(ann, "t", "id") == ["L1"]
    } else {
      expect statuses == [404, 204] and ann.get("/theorems/t").status() == 404
    }
  })
}

test "of a theorem's removal and a rival that cites it at once, just one takes effect"
    with scenarios {
  with_server(() => {
    (ann, mo) = (contributor("ann"), first_maintainer())
    _ = state_theorem(ann, "lemma", "A -> A")
    write_rival(ann, ann, "host")
    replies = simulate(only: [], () => tasks.map_index(2, i => match i {
      0 => rewrite(ann, "host", "L2", 1, "A -> A", "theorem lemma")
      else => remove_theorem(mo, "lemma", 1)
    }))

    if replies[0].status() == 202 {
      expect is_cited_in(replies[1], "host")
      expect settle(mo, "host", "L2", 4, `{"rival":2}`).status() == 200
    } else {
      expect conflict(replies[0]) == "unknown_theorem" and replies[1].status() == 204
    }
  })
}

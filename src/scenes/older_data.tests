// Starting on a data folder that an earlier release saved.
import server/scenarios { start }
import /src/main
import ./helpers/faculty { before_and_after_crash, crash_and_restart, first_maintainer }
import ./helpers/routes {
  conflict, is_cited_in, listed, outcome, remove_theorem, rewrite, settle, state_theorem, status_of,
  version_of,
}
import ./helpers/writing { prove_same }

// The release that took a proof's last statement for its conclusion saved these files. It had:
// - `base`, flawed, with a valid L2 and a wrong L3, and `use`, waiting on it
// - `goal`, flawed, whose L1 cites `open`, which has no lines, and whose L2 is wrong
// - `loop`, circular, `wrong`, flawed, and `kept`, proved
// - `host`, proved, whose L2 is at version 5 and has two rivals. The first cites a `lemma` that was
//   then removed and stated again, and the second cites `kept`.
const old_journal_0: [u8] = embed "../../test/old_data/state.0"
const old_journal_1: [u8] = embed "../../test/old_data/state.1"

// The scene starts the server itself.
fn with_old_data(scenario: fn()) {
  scenarios.run(
    main.main,
    autostart: false,
    settings: ["MAINTAINER_NAME=mo", "MAINTAINER_PASSWORD=mo password"],
    files: [("data/state.0", old_journal_0), ("data/state.1", old_journal_1)],
    scenario,
  )
}

test "an earlier release's data has today's statuses from the first read" with scenarios {
  with_old_data(() => {
    start([])
    before_and_after_crash(() => {
      mo = first_maintainer()
      for (name, expected, version) in [
        ("base", "proved 2", 4),
        ("use", "proved 1", 2),
        ("goal", "waiting 1", 3),
        ("loop", "circular 1", 2),
        ("wrong", "flawed 1", 2),
        ("host", "proved 2", 7),
      ] {
        expect outcome(mo, name) == expected
        expect version_of(mo, name) == version and listed(mo, name, "version") == "{version}"
      }

      expect status_of(mo, "open") == "unfinished"
    })

    crash_and_restart()
    mo = first_maintainer()
    prove_same(mo, "open")
    expect outcome(mo, "goal") == "proved 1"
  })
}

test "whatever fails as an earlier release's data is upgraded, the next start finishes it"
    with scenarios {
  set_time_limit(120s)
  with_old_data(() => {
    simulate(() => start(["MAINTAINER_NAME="]))
    start(["MAINTAINER_NAME=mo"])
    mo = first_maintainer()
    expect ["base", "use", "goal"].map(name => outcome(mo, name))
      == ["proved 2", "proved 1", "waiting 1"]
  })
}

test "a rival that an earlier release spoiled can't win, and holds up no removal" with scenarios {
  with_old_data(() => {
    start([])
    mo = first_maintainer()
    expect is_cited_in(remove_theorem(mo, "kept", 3), "host")
    expect conflict(settle(mo, "host", "L2", 5, `{"rival":1}`)) == "unknown_theorem"
    expect remove_theorem(mo, "lemma", 2).status() == 204
    expect conflict(settle(mo, "host", "L2", 5, `{"rival":1}`)) == "unknown_theorem"

    // The same words now cite another theorem, so they're a new rival.
    expect state_theorem(mo, "lemma", "B -> B").status() == 201
    expect rewrite(mo, "host", "L2", 1, "A -> A", "theorem lemma").int_at("line.rivals.size") == 3
    expect is_cited_in(remove_theorem(mo, "lemma", 3), "host")
    expect conflict(settle(mo, "host", "L2", 6, `{"rival":1}`)) == "unknown_theorem"
    expect settle(mo, "host", "L2", 6, each(`{"rival":3}`, `"current"`)).status() == 200
    expect remove_theorem(mo, "kept", 3).status() == 204
  })
}

test "a maintainer who chooses a spoiled rival is first told if the line has changed"
    with scenarios {
  with_old_data(() => {
    start([])
    mo = first_maintainer()
    shown = mo.get("/theorems/host").body
    expect conflict(settle(mo, "host", "L2", 4, `{"rival":1}`)) == "out_of_date"
    expect conflict(settle(mo, "host", "L2", 5, `{"rival":1}`)) == "unknown_theorem"
    expect mo.get("/theorems/host").body == shown
  })
}

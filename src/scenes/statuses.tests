// A theorem's status and conclusion, as its proof and the theorems that it cites change.
import tasks
import server/scenarios
import ./helpers/faculty { contributor, with_server }
import ./helpers/routes {
  column, insert, outcome, remove_line, rewrite, state_theorem, status_of, version_of,
}
import ./helpers/writing { prove_by, prove_same, prove_swap, write_lines }

test "a change reaches every theorem that rests on it, and a circle unproves them" with scenarios {
  with_server(() => {
    ann = contributor("ann")
    _ = state_theorem(ann, "same", "A -> A")
    prove_by(ann, "middle", "~B -> ~B", "same")
    prove_by(ann, "top", "~~C -> ~~C", "middle")
    expect status_of(ann, "top") == "waiting"
    expect ann.get("/theorems/top").text_at("lines.0.rests_on.theorem") == "middle"

    _ = insert(ann, "same", "A", "assume")
    _ = insert(ann, "same", "A -> A", "implies_intro L1-L1")
    expect status_of(ann, "top") == "proved" and column(ann, "top", "status") == ["valid"]

    _ = insert(ann, "same", "~B -> ~B", "theorem middle")
    expect ["same", "middle", "top"].map(name => status_of(ann, name))
      == ["circular", "circular", "waiting"]
  })
}

test "removing the line that closes a circle proves its theorems again" with scenarios {
  with_server(() => {
    ann = contributor("ann")
    prove_swap(ann)
    prove_by(ann, "again", "P & Q -> Q & P", "swap")
    _ = insert(ann, "swap", "Z", "theorem again")
    expect status_of(ann, "swap") == "circular" and status_of(ann, "again") == "circular"

    expect remove_line(ann, "swap", "L6").status() == 204
    expect status_of(ann, "swap") == "proved" and status_of(ann, "again") == "proved"
  })
}

test "starting a second proof leaves a finished one proved" with scenarios {
  with_server(() => {
    ann = contributor("ann")
    for name in ["base", "open"] { _ = state_theorem(ann, name, "A -> A") }
    prove_same(ann, "base")
    prove_by(ann, "use", "B -> B", "base")

    (reason, status) = each(("repeat", "wrong"), ("theorem open", "unsupported"))
    added = insert(ann, "base", "A -> A", reason)
    expect added.text_at("line.status") == status and added.text_at("theorem_status") == "proved"
    expect outcome(ann, "base") == "proved 2" and outcome(ann, "use") == "proved 1"

    _ = rewrite(ann, "base", "L3", 1, "A -> A", "repeat L2")
    expect outcome(ann, "base") == "proved 3"
    _ = insert(ann, "base", "C -> C", "theorem use")
    expect outcome(ann, "base") == "circular 3" and outcome(ann, "use") == "circular 1"
    expect remove_line(ann, "base", "L4").status() == 204
    expect outcome(ann, "base") == "proved 3" and outcome(ann, "use") == "proved 1"
  })
}

test "a change to a cited theorem can change which line is the conclusion" with scenarios {
  with_server(() => {
    ann = contributor("ann")
    for name in ["one", "other", "goal"] { _ = state_theorem(ann, name, "A -> A") }
    write_lines(ann, "goal", [("A -> A", "theorem one"), ("A -> A", "repeat")])
    expect outcome(ann, "goal") == "waiting 1"
    _ = insert(ann, "goal", "A -> A", "theorem other")
    expect outcome(ann, "goal") == "waiting 3"

    version = version_of(ann, "goal")
    prove_same(ann, "one")
    expect outcome(ann, "goal") == "proved 1" and version_of(ann, "goal") == version
    prove_same(ann, "other")
    expect outcome(ann, "goal") == "proved 3"
    expect remove_line(ann, "other", "L2").status() == 204
    expect outcome(ann, "goal") == "proved 1"
    expect remove_line(ann, "one", "L2").status() == 204
    expect outcome(ann, "goal") == "waiting 3"

    for id in ["L1", "L3"] { expect remove_line(ann, "goal", id).status() == 204 }
    expect outcome(ann, "goal") == "flawed 1"
  })
}

test "two edits that close a circle at once leave neither theorem proved" with scenarios {
  with_server(() => {
    (ann, names) = (contributor("ann"), ["one", "two"])
    for name in names { _ = state_theorem(ann, name, "A") }
    replies = simulate(
      only: [],
      () => tasks.map_index(2, i => insert(ann, names[i], "A", "theorem {names[1 - i]}")),
    )

    expect replies.map(reply => reply.text_at("theorem_status")).sorted() == ["circular", "waiting"]
    expect names.all(name => status_of(ann, name) == "circular")
  })
}

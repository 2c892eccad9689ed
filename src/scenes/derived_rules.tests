// Theorems with premises, and lines that cite a theorem as their rule.
import server/scenarios { TestClient }
import ./helpers/faculty { before_and_after_crash, contributor, first_maintainer, with_server }
import ./helpers/routes {
  column, conflict, insert, move, remove_line, remove_theorem, rewrite, state_theorem, status_of,
  version_of,
}
import ./helpers/writing { prove_by, prove_swap, write_lines }

// Proves modus tollens.
fn prove_mt(client: TestClient) {
  expect state_theorem(client, "mt", "~A", premises: ["A -> B", "~B"]).status() == 201
  write_lines(client, "mt", [
    ("A -> B", "premise"),
    ("not B", "premise"),
    ("A", "assume"),
    ("B", "implies_elim L1 L3, inside L3"),
    ("B & ~B", "and_intro L4 L2, inside L3"),
    ("~A", "not_intro L3-L5"),
  ])
}

// Proves `mt`, and then `use`, whose L3 applies it to the premises in L1 and L2.
fn prove_use(client: TestClient) {
  prove_mt(client)
  expect state_theorem(client, "use", "~P", premises: ["P -> Q & R", "~(Q & R)"]).status() == 201
  write_lines(client, "use", [
    ("P -> Q & R", "premise"),
    ("~(Q & R)", "premise"),
    ("~P", "theorem mt L1 L2"),
  ])
}

test "a theorem is proved from its premises, and stays so after a restart" with scenarios {
  with_server(() => {
    ann = contributor("ann")
    prove_mt(ann)
    before_and_after_crash(() => {
      expect status_of(ann, "mt") == "proved" and column(ann, "mt", "reason")[1] == "premise"
    })
  })
}

test "a premise is an ordinary step that cites nothing" with scenarios {
  with_server(() => {
    ann = contributor("ann")
    _ = state_theorem(ann, "same", "A", premises: ["A"])
    expect insert(ann, "same", "A", "premise").text_at("theorem_status") == "proved"
    expect insert(ann, "same", "A", "premise L1").status() == 400
    expect conflict(insert(ann, "same", "A", "repeat L1", "inside L1")) == "not_a_block"
    expect conflict(rewrite(ann, "same", "L1", 1, "A", "assume")) == "changes_kind"

    spoiled = rewrite(ann, "same", "L1", 1, "B", "premise")
    expect spoiled.text_at("line.mistake") == "isn't one of this theorem's premises"
  })
}

test "a theorem with no premises takes no citations" with scenarios {
  with_server(() => {
    ann = contributor("ann")
    prove_swap(ann)
    prove_by(ann, "t", "P & Q -> Q & P", "swap")
    expect insert(ann, "t", "P & Q -> Q & P", "theorem swap L1").text_at("line.mistake")
      == "swap takes nothing, and gives A & B -> B & A"
    expect insert(ann, "t", "P", "theorem swap").text_at("line.mistake")
      == "isn't an instance of the theorem's statement"
    expect column(ann, "t", "reason") == ["theorem swap", "theorem swap 1", "theorem swap"]
  })
}

test "a derived rule's citations follow moved lines, hold them back, and are competed over"
    with scenarios {
  with_server(() => {
    ann = contributor("ann")
    prove_use(ann)
    expect column(ann, "use", "reason")[2] == "theorem mt 1, 2"
      and status_of(ann, "use") == "proved"
    expect move(ann, "use", "L2", "before L1").text_at("theorem_status") == "proved"
    expect column(ann, "use", "reason")[2] == "theorem mt 2, 1"
    expect rewrite(ann, "use", "L3", 1, "~P", "theorem mt L2 L1").text_at("theorem_status")
      == "proved"

    expect conflict(remove_line(ann, "use", "L1")) == "line_is_cited"
    expect conflict(remove_theorem(first_maintainer(), "mt", version_of(ann, "mt")))
      == "theorem_is_cited"

    expect rewrite(ann, "use", "L2", 1, "~(Q & R)", "repeat L1").text_at("line.status") == "wrong"
    shown = ann.get("/theorems/use")
    expect shown.text_at("lines.2.status") == "unsupported"
      and shown.int_at("lines.2.rests_on.line") == 1
    expect shown.text_at("status") == "flawed"
    expect rewrite(ann, "use", "L2", 2, "~(Q & R)", "premise").text_at("theorem_status") == "proved"

    late = rewrite(ann, "use", "L3", 1, "~P", "theorem mt L1")
    expect late.status() == 202 and late.text_at("line.rivals.0.reason") == "theorem mt 2"
  })
}

test "a step that doesn't fit a derived rule is saved, and says what the rule takes"
    with scenarios {
  with_server(() => {
    ann = contributor("ann")
    prove_use(ann)
    misfit = "mt takes A -> B, ~B, and gives ~A"
    for (formula, reason, mistake) in [
      ("~Q", "theorem mt L1 L2", misfit),
      ("~P", "theorem mt L1", misfit),
      ("~P", "theorem mt", misfit),
      ("~P", "theorem mt L1 L2 L2", misfit),
      ("~(S & R)", "premise", "isn't one of this theorem's premises"),
    ] {
      saved = insert(ann, "use", formula, reason, "before L3")
      expect saved.status() == 201 and saved.text_at("line.status") == "wrong"
      expect saved.text_at("line.mistake") == mistake
        and saved.text_at("theorem_status") == "proved"
    }

    expect insert(ann, "use", "~P", "theorem mt" + " L1".repeat(11)).status() == 400
    expect insert(ann, "use", "~P", "theorem mt L1 L99").status() == 409
  })
}

test "contradictory premises give anything, but only from a contradiction that's in reach"
    with scenarios {
  with_server(() => {
    ann = contributor("ann")
    _ = state_theorem(ann, "boom", "B", premises: ["A", "~A"])
    write_lines(ann, "boom", [("A", "premise"), ("~A", "premise"), ("B", "not_elim L1 L2")])
    expect status_of(ann, "boom") == "proved"

    _ = state_theorem(ann, "any", "Q")
    write_lines(ann, "any", [
      ("P", "assume"),
      ("~P", "assume, inside L1"),
      ("Q", "theorem boom L1 L2, inside L2"),
    ])
    expect column(ann, "any", "status")[2] == "valid" and status_of(ann, "any") == "unfinished"
    moved = move(ann, "any", "L3", "end")
    expect moved.text_at("line.status") == "wrong" and moved.text_at("theorem_status") == "flawed"

    _ = state_theorem(ann, "mixed", "Q", premises: ["P", "~R"])
    write_lines(ann, "mixed", [("P", "premise"), ("~R", "premise"), ("Q", "theorem boom L1 L2")])
    expect column(ann, "mixed", "status") == ["valid", "valid", "wrong"]
  })
}

test "indirect proof can be a derived rule, which cites a block" with scenarios {
  with_server(() => {
    ann = contributor("ann")
    _ = state_theorem(ann, "raa", "A", premises: ["~A -> B & ~B"])
    write_lines(ann, "raa", [
      ("~A -> B & ~B", "premise"),
      ("~A", "assume"),
      ("B & ~B", "implies_elim L1 L2, inside L2"),
      ("~~A", "not_intro L2-L3"),
      ("A", "double_not L4"),
    ])

    _ = state_theorem(ann, "dn", "P", premises: ["~~P"])
    write_lines(ann, "dn", [
      ("~~P", "premise"),
      ("~P", "assume"),
      ("~P & ~~P", "and_intro L2 L1, inside L2"),
      ("P", "theorem raa L2-L3"),
    ])

    expect column(ann, "dn", "reason")[3] == "theorem raa 2-3"
    expect status_of(ann, "raa") == "proved" and status_of(ann, "dn") == "proved"
  })
}

test "three citations come in the premises' order, and then wait for the theorem" with scenarios {
  with_server(() => {
    ann = contributor("ann")
    _ = state_theorem(ann, "cases", "C", premises: ["A | B", "A -> C", "B -> C"])
    _ = state_theorem(ann, "pick", "R", premises: ["P | Q", "P -> R", "Q -> R"])
    write_lines(ann, "pick", [("P | Q", "premise"), ("P -> R", "premise"), ("Q -> R", "premise")])
    mixed = insert(ann, "pick", "R", "theorem cases L2 L1 L3")
    expect mixed.text_at("line.status") == "wrong" and mixed.text_at("theorem_status") == "flawed"

    mended = rewrite(ann, "pick", "L4", 1, "R", "theorem cases L1 L2 L3")
    expect mended.text_at("line.status") == "unsupported"
    expect mended.text_at("line.rests_on.theorem") == "cases"
      and mended.text_at("theorem_status") == "waiting"

    version = version_of(ann, "pick")
    write_lines(ann, "cases", [
      ("A | B", "premise"),
      ("A -> C", "premise"),
      ("B -> C", "premise"),
      ("A", "assume"),
      ("C", "implies_elim L2 L4, inside L4"),
      ("B", "assume"),
      ("C", "implies_elim L3 L6, inside L6"),
      ("C", "or_elim L1 L4-L5 L6-L7"),
    ])

    expect status_of(ann, "pick") == "proved" and version_of(ann, "pick") == version
  })
}

test "derived rules that use each other are circular" with scenarios {
  with_server(() => {
    (ann, names) = (contributor("ann"), ["ping", "pong"])
    for name in names { _ = state_theorem(ann, name, "B", premises: ["A"]) }
    for i, name in names {
      write_lines(ann, name, [("A", "premise"), ("B", "theorem {names[1 - i]} L1")])
    }

    expect names.all(name => status_of(ann, name) == "circular")
  })
}

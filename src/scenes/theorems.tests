// Stating theorems, and listing them.
import json
import server/scenarios
import ./helpers/faculty {
  before_and_after_crash, contributor, crash_and_restart, first_maintainer, with_server,
}
import ./helpers/routes { insert, rewrite, settle, state_theorem }
import ./helpers/writing { prove_by, prove_swap }

test "a theorem's name stays taken after a crash" with scenarios {
  with_server(() => {
    ann = contributor("ann")
    expect state_theorem(ann, "Same!", "A -> A").status() == 400
    expect state_theorem(ann, "same", "A -> A").status() == 201

    crash_and_restart()
    expect state_theorem(ann, "same", "B -> B").status() == 409
  })
}

test "a theorem's name has 1 to 64 letters" with scenarios {
  with_server(() => {
    ann = contributor("ann")
    for (size, status) in [(0, 400), (1, 201), (64, 201), (65, 400)] {
      expect state_theorem(ann, "a".repeat(size), "A -> A").status() == status
    }
  })
}

test "a statement that can't be read is refused, with the place" with scenarios {
  with_server(() => {
    refused = state_theorem(contributor("ann"), "same", "A -> -> A")
    expect refused.status() == 400 and refused.text_at("error") == "bad_formula"
    expect refused.text_at("field") == "statement" and refused.contains("column 6")
  })
}

test "a theorem shows its premises as they were written, even after a restart" with scenarios {
  with_server(() => {
    ann = contributor("ann")
    premises: List<Text> = each(["A -> B", "~B"], ["not  A", "A", "A"], List.filled(10, "¬B"), [])
    stated = state_theorem(ann, "mt", "~A", premises)
    expect stated.status() == 201 and stated.int_at("lines.size") == 0
    expect stated.json_at("premises") == json.encode(premises)
    expect state_theorem(ann, "plain", "A").json_at("premises") == "[]"

    _ = insert(ann, "mt", "A", "assume")
    before_and_after_crash(() => {
      expect ann.get("/theorems/mt").json_at("premises") == json.encode(premises)
      expect ann.get("/theorems").json_at("theorems.0.premises") == json.encode(premises)
    })
  })
}

test "a theorem has at most ten premises, and each is one that a statement could be"
    with scenarios {
  with_server(() => {
    ann = contributor("ann")
    expect state_theorem(ann, "t", "A", premises: List.filled(11, "A")).status() == 400
    for bad in ["A &", "", "A".repeat(501)] {
      refused = state_theorem(ann, "t", "A", premises: ["A", bad])
      expect refused.status() == 400 and refused.text_at("error") == "bad_formula"
      expect refused.text_at("field") == "premises[1]"
    }

    expect ann.get("/theorems/t").status() == 404
  })
}

test "theorems are listed in pages, and a maintainer can find the disputed ones" with scenarios {
  with_server(() => {
    ann = contributor("ann")
    prove_swap(ann)
    for name in ["b", "a"] { prove_by(ann, name, "P & Q -> Q & P", "swap") }

    first = ann.get("/theorems?limit=2")
    expect first.int_at("theorems.size") == 2 and first.text_at("theorems.0.name") == "a"
    expect first.text_at("theorems.1.status") == "proved"
      and first.text_at("theorems.1.cites.0") == "swap"
    expect ann.get("/theorems?from={first.text_at("next")}").text_at("theorems.0.name") == "swap"

    for formula in ["B", "C"] { _ = rewrite(ann, "swap", "L2", 1, formula, "and_elim L1") }
    disputed = ann.get("/theorems?disputed=true&limit=1")
    expect disputed.text_at("theorems.0.name") == "swap"
      and disputed.int_at("theorems.0.disputed_lines") == 1

    _ = settle(first_maintainer(), "swap", "L2", 3, `"current"`)
    expect ann.get("/theorems?disputed=true").int_at("theorems.size") == 0
  })
}

test "a page has 50 theorems, unless it's given a limit from 1 to 200" with scenarios {
  with_server(() => {
    ann = contributor("ann")
    for number in 1..=52 { _ = state_theorem(ann, "t{number}", "A -> A") }
    usual = ann.get("/theorems")
    expect usual.int_at("theorems.size") == 50
    expect ann.get("/theorems?from={usual.text_at("next")}").int_at("theorems.size") == 2

    for (limit, size) in [(1, 1), (200, 52)] {
      page = ann.get("/theorems?limit={limit}")
      expect page.status() == 200 and page.int_at("theorems.size") == size
    }

    for limit in [0, 201] { expect ann.get("/theorems?limit={limit}").status() == 400 }
  })
}

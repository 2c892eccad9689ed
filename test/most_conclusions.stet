// Two proofs of the most lines, in which every line could be the conclusion. Each cites as many
// theorems as a proof may, and its conclusion is the last line whose theorems are all proved.
import ./built_server { Server, by_theorem, max_lines, with_server, wording }

const max_cited_theorems = 50
const same = "A -> A"

fn main() {
  with_server(server => {
    for number in 0..max_cited_theorems { server.state_theorem("t{number}", same) }
    cite_in_turn(server)
    cite_in_pairs(server)
  })
}

// The lines cite t0 to t49, round after round. This proves t0 alone.
fn cite_in_turn(server: Server) {
  prove_same(server, "t0")
  server.state_theorem("turns", same)
  for at in 0..max_lines {
    server.insert("turns", by_theorem(same, "t{at % max_cited_theorems}"))
  }

  first_of_last_round = max_lines - max_cited_theorems + 1
  server.expect_proved_by("turns", first_of_last_round)
}

// L1 to L49 cite t1 to t49. Each later line cites a different pair of those for `join`, which is
// the 50th theorem, so no two lines need the same theorems.
fn cite_in_pairs(server: Server) {
  singles = max_cited_theorems - 1
  server.state_theorem("join", "A", ["A", "A"])
  server.insert("join", wording("A", "premise"))
  server.state_theorem("pairs", same)
  for number in 1..=singles { server.insert("pairs", by_theorem(same, "t{number}")) }

  var pairs = List<List<Text>>()
  for later in reverse 2..=singles {
    for earlier in reverse 1..later { pairs.push(["L{earlier}", "L{later}"]) }
  }

  for pair in pairs.first_items(max_lines - singles) {
    server.insert("pairs", by_theorem(same, "join", pair))
  }

  server.expect_status("pairs", "waiting")
  prove_same(server, "t{singles}")
  server.expect_proved_by("pairs", singles)

  // With a second theorem proved, the line that joins the two is valid as well.
  prove_same(server, "t1")
  joined = pairs.find(["L1", "L{singles}"]) else panic("every pair is listed")
  server.expect_proved_by("pairs", singles + joined + 1)
}

fn prove_same(server: Server, name: Str) {
  server.insert(name, wording("A", "assume"))
  server.insert(name, wording(same, "implies_intro", ["L1-L1"]))
}

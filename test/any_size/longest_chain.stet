// Writes a proof of the most lines and a chain of theorems that rest on it, spoils its first step,
// and kills the server to see that all of that was rechecked and saved.
import ../built_server { Server, by_theorem, max_lines, with_server, wording }

// Every formula has 500 bytes. More `negations` make it deeper, and so slower to check.
pub fn spoil_chain(theorems: Int, negations: Size) {
  half = "~".repeat(negations) + "A".repeat(249 - negations)
  statement = "{half}->{half}"
  with_server(server => {
    write_longest_proof(server, statement, half)
    for number in 1..theorems {
      server.state_theorem("t{number}", statement)
      server.insert("t{number}", by_theorem(statement, "t{number - 1}"))
    }

    top = "t{theorems - 1}"
    server.expect_status(top, "proved")

    // One wrong step at the bottom reaches every later line and every theorem.
    server.rewrite("t0", "L2", wording(statement, "repeat"))
    server.crash_and_restart()
    server.expect_status(top, "waiting")
    if server.theorem("t0").lines.count(line => line.status == "unsupported") != max_lines - 2 {
      panic("a line wasn't rechecked")
    }
  })
}

// Each line rests on the one before.
fn write_longest_proof(server: Server, statement: Str, half: Str) {
  server.state_theorem("t0", statement)
  server.insert("t0", wording(half, "assume"))
  server.insert("t0", wording(statement, "implies_intro", ["L1-L1"]))
  for last in 2..max_lines {
    server.insert("t0", wording(statement, "repeat", ["L{last}"]))
  }
}

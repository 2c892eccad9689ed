// Writes a proof of the most lines, each an assumption inside the one before. Then it removes the
// deepest block, and the largest.
import json
import ./built_server { max_lines, with_server, wording }

fn main() {
  with_server(server => {
    server.state_theorem("t", "A")
    server.insert("t", wording("A", "assume"))
    for last in 1..max_lines {
      place = json.object().put("inside", "L{last}")
      server.insert("t", wording("A", "assume").object("place", place))
    }

    server.remove_block("t", "L{max_lines}")
    server.expect_line_count("t", max_lines - 1)
    server.remove_block("t", "L1")
    server.expect_line_count("t", 0)
    server.expect_status("t", "unfinished")
  })
}

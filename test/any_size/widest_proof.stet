// Edits a proof of the most lines, each of which cites ten others for a theorem with ten premises.
import ../built_server { by_theorem, max_lines, with_server, wording }

const max_premises = 10

// A formula has this many `atoms`, each of which is looked up as a line is checked.
pub fn edit_widest_proof(theorems: Int, atoms: Size) {
  formula = List.filled(atoms, "A").join("&")
  with_server(server => {
    for number in 0..theorems {
      server.state_theorem("t{number}", formula, List.filled(max_premises, formula))
    }

    // The first line is mended last, since until then the others are quickly found not to fit.
    server.insert("t1", wording("B", "premise"))
    for last in 1..max_lines {
      cites = List.filled_by(max_premises, at => "L{if at < max_premises - 1 { 1 } else { last }}")
      server.insert("t1", by_theorem(formula, "t0", cites))
    }

    server.expect_status("t1", "flawed")
    server.rewrite("t1", "L1", wording(formula, "premise"))
    server.expect_proved_by("t1", 1)
    server.insert("t0", wording(formula, "premise"))
    server.expect_proved_by("t1", max_lines)
    server.read_largest_page()

    // Removing a block looks at every citation outside it, and rechecks all the lines that are
    // left.
    server.remove_line("t1", "L{max_lines}")
    server.insert("t1", wording(formula, "assume"))
    server.remove_block("t1", "L{max_lines + 1}")
    server.expect_line_count("t1", max_lines - 1)
    server.expect_status("t1", "proved")
  })
}

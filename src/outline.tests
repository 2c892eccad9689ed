import ./formula { Source }
import ./line { Link }

fn citing(serial: Int, take link: Link) -> Line {
  wording = Wording {
    source: Source("A"),
    justification: :inference(:repeat, [link]),
    author: "ann",
  }

  Line { id: LineId { serial }, level: 0, wording }
}

test "the test of a saved draft fails if an id is repeated or a citation leads nowhere" {
  (one, missing) = (LineId { serial: 1 }, LineId { serial: 3 })
  first = citing(1, Link { line: one })
  expect is_linked([first, citing(2, Link { assumption: one, line: one })])
  expect not is_linked([first, first])

  astray = citing(2, each(Link { line: missing }, Link { assumption: missing, line: one }))
  expect not is_linked([first, astray])
  expect not is_linked([Line { ..first, rivals: [astray.wording] }])
}

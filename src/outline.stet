// What the claims say about a draft's lines: that they're well formed, and where an edit puts them.
import ./draft { Place, max_lines }
import ./line { Line, LineId, Wording, names_line }

pub spec fn has_line(lines: [Line], id: LineId) -> Bool {
  any line in lines { line.id == id }
}

pub spec fn cites_theorem(lines: [Line], name: Text) -> Bool {
  any line in lines {
    line.wording.justification is :theorem(cited, _) and cited == name
  }
}

pub spec fn has_rival_citing(lines: [Line], name: Text, edition: Int) -> Bool {
  any line in lines {
    any rival in line.rivals {
      rival.justification is :theorem(cited, _) and cited == name and rival.cited_edition == edition
    }
  }
}

pub spec fn ids_differ(lines: [Line]) -> Bool {
  every later in 0..lines.size {
    every earlier in 0..later { lines[earlier].id != lines[later].id }
  }
}

pub spec fn leads_to_lines(wording: Wording, lines: [Line]) -> Bool {
  every link in wording.links() {
    has_line(lines, link.line) and if link.assumption is some(first) { has_line(lines, first) }
  }
}

pub spec fn citations_lead_to_lines(lines: [Line]) -> Bool {
  every line in lines {
    leads_to_lines(line.wording, lines)
      and every rival in line.rivals { leads_to_lines(rival, lines) }
  }
}

// Each saved draft is tested with this as it's read, so it makes only one pass.
pub fn is_linked(lines: [Line]) -> Bool {
  claim result == (lines.size <= max_lines and ids_differ(lines) and citations_lead_to_lines(lines))

  if lines.size > max_lines { return false }
  ids = Set.of(lines.map(line => line.id))
  ids.size == lines.size and lines.all(line => {
    cites_only(line.wording, ids) and line.rivals.all(rival => cites_only(rival, ids))
  })
}

fn cites_only(wording: Wording, ids: Set<LineId>) -> Bool {
  wording.links().all(link => ids.has(link.line) and ids.has(link.assumption else link.line))
}

// Whether no rival would open or close a block if it won.
pub spec fn rivals_keep_kind(lines: [Line]) -> Bool {
  every line in lines {
    every rival in line.rivals { rival.is_assumption() == line.wording.is_assumption() }
  }
}

// The highest level that a line can have at this position.
pub spec fn deepest_at(lines: [Line], at: Int) -> Int {
  if not 0 < at <= lines.size { return 0 }
  above = lines[at - 1]
  if above.wording.is_assumption() { above.level + 1 } else { above.level }
}

// Whether only assumptions have lines inside them.
pub spec fn is_nested(lines: [Line]) -> Bool {
  every at, line in lines { line.level <= deepest_at(lines, at) }
}

// Whether `from..to` is one line and all the lines inside it.
pub spec fn spans(lines: [Line], from: Int, to: Int) -> Bool {
  0 <= from < to <= lines.size
    and (to == lines.size or lines[to].level <= lines[from].level)
    and every at in from + 1..to { lines[at].level > lines[from].level }
}

// Whether a line that's not in `from..to`, or a rival of one, names a line that is.
pub spec fn has_outside_citation(lines: [Line], from: Int, to: Int) -> Bool {
  any outer, line in lines {
    not from <= outer < to and any inner, cited in lines {
      from <= inner < to
        and (names_line(line.wording, cited.id)
          or any rival in line.rivals { names_line(rival, cited.id) })
    }
  }
}

// Whether the line that a place goes by is there, and has a block if it needs one.
pub spec fn has_place(lines: [Line], place: Place) -> Bool {
  match place {
    :end => true
    :before(id) | :after(id) => has_line(lines, id)
    :inside(id) => any line in lines { line.id == id and line.wording.is_assumption() }
  }
}

// Whether `from..to` is a line with its whole block, and stands where `place` says.
pub spec fn is_at(lines: [Line], from: Int, to: Int, place: Place) -> Bool {
  spans(lines, from, to) and match place {
    :end => to == lines.size and lines[from].level == 0
    :before(id) => to < lines.size and lines[to].id == id and lines[to].level == lines[from].level
    :after(id) => any at, line in lines {
      line.id == id and spans(lines, at, from) and lines[from].level == line.level
    }
    :inside(id) => any at, line in lines {
      line.id == id and at < from and spans(lines, at, to) and lines[from].level == line.level + 1
    }
  }
}

pub spec fn unplaced(line: Line) -> Line { Line { ..line, level: 0 } }

pub spec fn is_shifted(now: Line, was: Line, shift: Int) -> Bool {
  unplaced(now) == unplaced(was) and now.level == was.level + shift
}

// Whether the lines in `from..to` now begin at `start`, with all their levels shifted alike, and
// the other lines are as they were and in the same order.
pub spec fn is_carried(
  was: [Line],
  from: Int,
  to: Int,
  now: [Line],
  start: Int,
  shift: Int,
) -> Bool {
  size = to - from
  0 <= from < to <= was.size
    and now.size == was.size
    and 0 <= start <= now.size - size
    and every at, line in now {
      if start <= at < start + size {
        is_shifted(line, was[at - start + from], shift)
      } else {
        among_others = if at < start { at } else { at - size }
        line == was[if among_others < from { among_others } else { among_others + size }]
      }
    }
}

// Whether the line at `from` and its whole block were carried to `place`.
pub spec fn is_moved(was: [Line], from: Int, to: Int, now: [Line], place: Place) -> Bool {
  spans(was, from, to) and any start, line in now {
    is_carried(was, from, to, now, start, line.level - was[from].level)
      and is_at(now, start, start + to - from, place)
  }
}

// Whether every line is in the same place, and only the one with this id is any different.
pub spec fn changes_only(was: [Line], now: [Line], id: LineId) -> Bool {
  now.size == was.size and every at, line in was {
    now[at] == line or (line.id == id and now[at].id == id and now[at].level == line.level)
  }
}

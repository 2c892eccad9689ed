// Why a line lands where it was put, and the draft stays well formed.
part of draft

// Whether a line of this level can go here without taking in the line after it.
spec fn has_room(lines: [Line], at: Int, level: Int) -> Bool {
  0 <= at <= lines.size
    and level <= deepest_at(lines, at)
    and (at == lines.size or lines[at].level <= level)
}

spec fn is_slot(lines: [Line], at: Int, level: Int, place: Place) -> Bool {
  match place {
    :end => at == lines.size and level == 0
    :before(id) => lines.get(at) is some(line) and line.id == id and line.level == level
    :after(id) => any anchor, line in lines {
      line.id == id and spans(lines, anchor, at) and level == line.level
    }
    :inside(id) => any anchor, line in lines {
      line.id == id and spans(lines, anchor, at) and level == line.level + 1
    }
  }
}

spec fn new_start(from: Int, to: Int, at: Int) -> Int {
  if at <= from { at } else { at - (to - from) }
}

proof fn keeps_links(was: [Line], now: [Line]) {
  require ids_differ(was), citations_lead_to_lines(was)
  require is_permutation(now.map(line => unplaced(line)), was.map(line => unplaced(line)))
  claim ids_differ(now) and citations_lead_to_lines(now)

  prove every line in was { has_line(now, line.id) }
}

// A line that's left cites only lines outside `from..to`, and those are all left too.
proof fn cut_keeps_links(was: [Line], from: Int, to: Int, now: [Line]) {
  require 0 <= from <= to <= was.size, now == was[..from] + was[to..]
  require ids_differ(was), citations_lead_to_lines(was), not has_outside_citation(was, from, to)
  claim ids_differ(now) and citations_lead_to_lines(now)

  prove every at, line in was {
    from <= at < to
      or (leads_to_lines(line.wording, now)
        and every rival in line.rivals { leads_to_lines(rival, now) })
  }
}

proof fn lands_in_place(
  was: [Line],
  from: Int,
  to: Int,
  now: [Line],
  at: Int,
  level: Int,
  place: Place,
) {
  require is_nested(was),
    spans(was, from, to),
    has_room(was, at, level),
    is_slot(was, at, level, place)
  require not is_within(was, from, to, place), at <= from or at >= to
  require is_carried(was, from, to, now, new_start(from, to, at), level - was[from].level)
  claim is_nested(now) and is_moved(was, from, to, now, place)

  start = new_start(from, to, at)
  end = start + to - from
  prove every anchor, line in was {
    if spans(was, anchor, at) and not from <= anchor < to and line.level <= level {
      moved = if anchor < from { anchor } else { anchor - (to - from) }
      0 <= moved < start
        and now[moved] == line
        and spans(now, moved, if line.level == level { start } else { end })
    }
  }
}

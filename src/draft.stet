// A proof that people are editing. An edit names lines by their ids, so it means the same whatever
// has been merged since its author last looked.
part proofs/draft

import json { Json }
import server/store
import ./line { Line, LineId, Merge, Winner, Wording, has_kept, is_sent_back }
import ./outline {
  changes_only, cites_theorem, citations_lead_to_lines, deepest_at, has_line, has_outside_citation,
  has_place, has_rival_citing, ids_differ, is_at, is_carried, is_linked, is_moved, is_nested,
  is_shifted, leads_to_lines, rivals_keep_kind, spans, unplaced,
}
import ./refusal { Refusal }

pub const max_lines = 1_000

pub type Draft {
  pub readonly lines: List<Line> = [],
  last_serial: Size = 0,
  pub readonly edition: Size = 0,  // how many theorems of this name have been removed
  pub readonly version: Int = 1,   // the theorem's, which carries on in the next one of this name
}
  claim @lines.size <= max_lines

  // No two lines have one id, and each citation, even a rival's, leads to a line.
  claim is_linked(@lines)

  // No line has an id that's still to be given out.
  claim every line in @lines { line.id.serial <= @last_serial }

  // Only an assumption has lines inside it, whichever rivals win.
  claim is_nested(@lines) and rivals_keep_kind(@lines)

  // No id is given out twice, even after its line is removed or the draft is cleared.
  claim every method { @last_serial >= old @last_serial }

  // No two states of a proof share a version.
  claim every method { @version > old @version or self == old self }

pub Draft is store.Row

pub type Place =
  | end             // last in the proof, outside every block
  | before(LineId)  // just before a line, in the same block
  | after(LineId)   // just after a line and any block that it opens, in the same block
  | inside(LineId)  // last in the block that an assumption opens

pub Place is Json

pub fn Draft.new() -> Draft { Draft {} }

pub fn Draft.wording(self, id: LineId) -> Wording { @lines[located(@lines, id)].wording }

pub fn Draft.cited_theorems(self) -> List<Text> {
  claim every name: Text { result.has(name) == cites_theorem(@lines, name) }

  Set.of(@lines.filter_map(line => line.wording.cited_theorem())).keys().sorted()
}

// The name and edition of each theorem that a rival cites.
pub fn Draft.cited_by_rivals(self) -> Set<(Text, Int)> {
  claim every cited: (Text, Int) {
    result.has(cited) == has_rival_citing(@lines, cited.0, cited.1)
  }

  var found = Set<(Text, Int)>()
  for line in @lines {
    for rival in line.rivals {
      if rival.cited_theorem() is some(name) { found.add((name, rival.cited_edition)) }
    }
  }

  found
}

// Adds a line, and returns its id. An assumption opens an empty block.
pub fn Draft.insert(edit self, place: Place, take wording: Wording) -> LineId {
  claim succeeds
    == ((old @lines).size < max_lines
      and has_place(old @lines, place)
      and leads_to_lines(old wording, old @lines))

  claim if succeeds { result.serial > old @last_serial }

  // The new line is where it was put, with nothing inside it, and no other line changes.
  claim if succeeds {
    any at, line in @lines {
      line.id == result
        and line.wording == old wording
        and line.rivals.is_empty()
        and is_at(@lines, at, at + 1, place)
        and @lines.without(at) == old @lines
    }
  }

  if @lines.size >= max_lines { fail Refusal.too_many_lines }
  check_links(@lines, wording)
  Slot { at, level } = slot(@lines, place)

  @last_serial += 1
  id = LineId { serial: @last_serial }
  @lines.insert(at, Line { id, level, wording })
  @version += 1

  prove every other: LineId {
    if has_line(old @lines, other) { has_line(@lines, other) }
  }

  prove citations_lead_to_lines(@lines)
  id
}

// Moves a line, along with any block that it opens.
pub fn Draft.move(edit self, id: LineId, place: Place) {
  // Only the lines' order and levels change, so each still cites the lines that it did.
  claim is_permutation(@lines.map(line => unplaced(line)), (old @lines).map(line => unplaced(line)))

  // The whole block goes to that place, unless the place is missing or is in the block itself.
  claim every from, line in old @lines {
    every to in 0..=(old @lines).size {
      if line.id == id and spans(old @lines, from, to) {
        if has_place(old @lines, place) and not is_within(old @lines, from, to, place) {
          succeeds and is_moved(old @lines, from, to, @lines, place)
        } else {
          fails
        }
      }
    }
  }

  from = located(@lines, id)
  to = block_end(@lines, from)
  if place.anchor() is some(anchor) and from <= located(@lines, anchor) < to {
    fail Refusal.into_itself
  }

  Slot { at, level } = slot(@lines, place)
  carry(edit @lines, from, to, at, level - @lines[from].level)
  @version += 1
  proof keeps_links(old @lines, @lines)
  proof lands_in_place(old @lines, from, to, @lines, at, level, place)
}

spec fn is_within(lines: [Line], from: Int, to: Int, place: Place) -> Bool {
  any at, line in lines { from <= at < to and place.anchor() == line.id }
}

// Takes out the lines in `from..to`, and puts them before the line that was at `at`.
fn carry(edit lines: List<Line>, from: Size, to: Size, at: Size, shift: Int) {
  require from < to <= lines.size and (at <= from or to <= at <= lines.size)
  claim is_permutation(lines.map(line => unplaced(line)), (old lines).map(line => unplaced(line)))
  claim is_carried(old lines, from, to, lines, new_start(from, to, at), shift)

  shift_levels(edit lines, from, to, shift)
  if at <= from { exchange(edit lines, at, from, to) } else { exchange(edit lines, from, to, at) }
}

fn shift_levels(edit lines: List<Line>, from: Size, to: Size, shift: Int) {
  require from <= to <= lines.size
  claim lines.map(line => unplaced(line)) == (old lines).map(line => unplaced(line))
  claim every at, line in old lines {
    if from <= at < to { is_shifted(lines[at], line, shift) } else { lines[at] == line }
  }

  for edit line in lines[from..to] { line.level += shift }
}

// Swaps the lines in `start..middle` with those in `middle..end`.
fn exchange(edit lines: List<Line>, start: Size, middle: Size, end: Size) {
  require start <= middle <= end <= lines.size
  claim is_permutation(lines, old lines)
  claim lines.size == (old lines).size
  claim every at, line in lines {
    line
      == (old lines)[
        if at < start or at >= end {
          at
        } else if at < start + end - middle {
          at - start + middle
        } else {
          at - end + middle
        }
      ]
  }

  lines = lines[..start] + lines[middle..end] + lines[start..middle] + lines[end..]
}

pub fn Draft.rewrite(edit self, id: LineId, seen: Int, wording: Wording) -> Merge {
  claim changes_only(old @lines, @lines, id)

  // A line that's sent back changes nothing, not even the theorem's version. Nobody overwrites a
  // wording that they haven't seen, or one that's in dispute.
  claim every at, line in old @lines {
    if line.id == id and succeeds {
      if is_sent_back(wording, line.wording) {
        self == old self
      } else if seen == line.version and line.rivals.is_empty() {
        @lines[at].wording == wording
      } else {
        @lines[at].wording == line.wording and line.rivals.is_prefix_of(@lines[at].rivals)
      }
    }
  }

  // No rewrite is lost, and whoever hasn't seen it can't pass for having done so.
  claim if succeeds {
    any at, line in old @lines {
      line.id == id
        and has_kept(@lines[at], wording, result)
        and (@lines[at] == line or @lines[at].version > line.version)
    }
  }

  at = located(@lines, id)
  check_links(@lines, wording)
  line_version = @lines[at].version
  merge = @lines[at].rewrite(seen, wording)
  if @lines[at].version != line_version { @version += 1 }
  prove every line in old @lines { has_line(@lines, line.id) }
  prove ids_differ(@lines)
  prove citations_lead_to_lines(@lines)
  merge
}

pub fn Draft.settle(edit self, id: LineId, seen: Int, winner: Winner) {
  claim changes_only(old @lines, @lines, id)

  // The line was as the maintainer saw it, and is left with just the wording that they chose.
  claim if succeeds {
    any at, line in old @lines {
      line.id == id
        and line.version == seen
        and @lines[at].version > seen
        and @lines[at].rivals.is_empty()
        and match winner {
          :current => @lines[at].wording == line.wording
          :rival(number) => line.rivals.get(number - 1) == @lines[at].wording
        }
    }
  }

  at = located(@lines, id)
  @lines[at].settle(seen, winner)
  @version += 1
}

// Removes a line that nothing else depends on, if it's still as the caller saw it.
pub fn Draft.remove(edit self, id: LineId, seen: Int) {
  claim if succeeds {
    any at, line in old @lines {
      line.id == id
        and line.version == seen
        and line.rivals.is_empty()
        and spans(old @lines, at, at + 1)
        and @lines == (old @lines).without(at)
    }
  }

  at = located(@lines, id)
  if @lines[at].is_disputed() { fail Refusal.disputed }
  if seen != @lines[at].version { fail Refusal.out_of_date }
  if block_end(@lines, at) > at + 1 { fail Refusal.block_not_empty }
  if is_cited_from_outside(@lines, at, at + 1) { fail Refusal.line_is_cited }

  _ = @lines.remove(at)
  @version += 1
  proof cut_keeps_links(old @lines, at, at + 1, @lines)
}

// Removes an assumption and every line inside it, if the proof is still as the caller saw it. That
// would end any dispute over those lines, which takes a caller who `may_settle`.
pub fn Draft.remove_block(edit self, id: LineId, seen: Int, may_settle: Bool) {
  claim if fails { self == old self }
  claim if succeeds {
    has_line(old @lines, id) and seen == old @version and @version == seen + 1
  }

  // The whole block goes, unless there's a reason to refuse, and every other line is as it was.
  claim every from, line in old @lines {
    every to in 0..=(old @lines).size {
      if line.id == id and spans(old @lines, from, to) {
        if seen == old @version
            and line.wording.is_assumption()
            and not has_outside_citation(old @lines, from, to)
            and (may_settle or every at in from..to { (old @lines)[at].rivals.is_empty() }) {
          succeeds and @lines == (old @lines)[..from] + (old @lines)[to..]
        } else {
          fails
        }
      }
    }
  }

  // Nobody else can be rid of a competing rewrite this way.
  claim may_settle or every line in old @lines { line.rivals.is_empty() or @lines.has(line) }

  if seen != @version { fail Refusal.out_of_date }
  from = located(@lines, id)
  if not @lines[from].wording.is_assumption() { fail Refusal.not_a_block }

  to = block_end(@lines, from)
  if is_cited_from_outside(@lines, from, to) { fail Refusal.line_is_cited }
  if not may_settle and @lines[from..to].any(line => line.is_disputed()) { fail Refusal.disputed }

  @lines.remove_range(from, to)
  @version += 1
  proof cut_keeps_links(old @lines, from, to, @lines)
}

// Whether a line that's not in `from..to`, or a rival of one, cites a line that is.
fn is_cited_from_outside(lines: [Line], from: Size, to: Size) -> Bool {
  require from <= to <= lines.size
  claim result == has_outside_citation(lines, from, to)

  ids = Set.of(lines[from..to].map(line => line.id))
  lines[..from].any(line => line.cites_any(ids)) or lines[to..].any(line => line.cites_any(ids))
}

pub fn Draft.clear(edit self) {
  @lines.clear()
  @edition += 1
  @version += 1
}

fn Place.anchor(self) -> LineId? {
  match self {
    :end => none
    :before(id) | :after(id) | :inside(id) => id
  }
}

fn located(lines: [Line], id: LineId) -> Size {
  lines.find_where(line => line.id == id) else fail Refusal.unknown_line
}

// A citation may be wrong, but it always leads to a line.
fn check_links(lines: [Line], wording: Wording) {
  claim succeeds == leads_to_lines(wording, lines)

  for id in wording.cited_lines() { _ = located(lines, id) }
}

data Slot { at: Size, level: Size }

fn slot(lines: [Line], place: Place) -> Slot {
  claim if ids_differ(lines) { succeeds == has_place(lines, place) }
  claim if succeeds { is_slot(lines, result.at, result.level, place) }
  claim if succeeds and is_nested(lines) { has_room(lines, result.at, result.level) }

  id = place.anchor() else return Slot { at: lines.size, level: 0 }
  anchor = located(lines, id)
  level = lines[anchor].level
  if place is :before(_) { return Slot { at: anchor, level } }
  if place is :after(_) { return Slot { at: block_end(lines, anchor), level } }

  if not lines[anchor].wording.is_assumption() { fail Refusal.not_a_block }
  Slot { at: block_end(lines, anchor), level: level + 1 }
}

// The position after a line and any block that it opens.
fn block_end(lines: [Line], at: Size) -> Size {
  require at < lines.size
  claim spans(lines, at, result)

  var end = at + 1
  while end < lines.size and lines[end].level > lines[at].level { end += 1 }
  end
}

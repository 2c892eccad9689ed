// A proof that people are editing. An edit names lines by their ids, so it means the same whatever
// has been merged since its author last looked.
import json { Json }
import server/store
import ./line { Line, LineId, Merge, Winner, Wording }
import ./refusal { Refusal }

pub const max_lines = 1_000

pub type Draft {
  pub readonly lines: List<Line> = [],
  last_serial: Size = 0,
  pub readonly edition: Size = 0,  // how many theorems of this name have been removed
}

pub Draft is store.Row

pub type Place =
  | end             // last in the proof, outside every block
  | before(LineId)  // just before a line, in the same block
  | after(LineId)   // just after a line and any block that it opens, in the same block
  | inside(LineId)  // last in the block that an assumption opens

pub Place is Json

pub fn Draft.new() -> Draft { Draft {} }

pub fn Draft.cited_theorems(self) -> List<Text> {
  Set.of(@lines.filter_map(line => line.wording.cited_theorem())).keys().sorted()
}

// Adds a line, and returns its id. An assumption opens an empty block.
pub fn Draft.insert(edit self, place: Place, take wording: Wording) -> LineId {
  if @lines.size >= max_lines { fail Refusal.too_many_lines }
  check_links(@lines, wording)
  Slot { at, level } = slot(@lines, place)

  @last_serial += 1
  id = LineId { serial: @last_serial }
  @lines.insert(at, Line { id, level, wording })
  id
}

// Moves a line, along with any block that it opens.
pub fn Draft.move(edit self, id: LineId, place: Place) {
  // Only the lines' order and levels change, so each still cites the lines that it did.
  claim is_permutation(@lines.map(line => unplaced(line)), (old @lines).map(line => unplaced(line)))

  from = located(@lines, id)
  to = block_end(@lines, from)
  if place.anchor() is some(anchor) and from <= located(@lines, anchor) < to {
    fail Refusal.into_itself
  }

  Slot { at, level } = slot(@lines, place)
  shift = level - @lines[from].level
  shift_levels(edit @lines, from, to, shift)
  if at <= from { exchange(edit @lines, at, from, to) } else { exchange(edit @lines, from, to, at) }
}

fn shift_levels(edit lines: List<Line>, from: Size, to: Size, shift: Int) {
  require from <= to <= lines.size
  claim lines.map(line => unplaced(line)) == (old lines).map(line => unplaced(line))

  for edit line in lines[from..to] { line.level += shift }
}

// Swaps the lines in `start..middle` with those in `middle..end`.
fn exchange(edit lines: List<Line>, start: Size, middle: Size, end: Size) {
  require start <= middle <= end <= lines.size
  claim is_permutation(lines, old lines)

  lines = lines[..start] + lines[middle..end] + lines[start..middle] + lines[end..]
}

pub fn Draft.rewrite(edit self, id: LineId, seen: Int, wording: Wording) -> Merge {
  at = located(@lines, id)
  check_links(@lines, wording)
  @lines[at].rewrite(seen, wording)
}

pub fn Draft.settle(edit self, id: LineId, seen: Int, winner: Winner) {
  at = located(@lines, id)
  @lines[at].settle(seen, winner)
}

// Removes a line that nothing else depends on, if it's still as the caller saw it.
pub fn Draft.remove(edit self, id: LineId, seen: Int) {
  at = located(@lines, id)
  if not @lines[at].rivals.is_empty() { fail Refusal.disputed }
  if seen != @lines[at].version { fail Refusal.out_of_date }
  if block_end(@lines, at) > at + 1 { fail Refusal.block_not_empty }
  if @lines.any(other => other.id != id and other.cites(id)) { fail Refusal.line_is_cited }

  _ = @lines.remove(at)
}

pub fn Draft.clear(edit self) {
  @lines.clear()
  @edition += 1
}

pub fn Draft.rival(self, id: LineId, number: Int) -> Wording? {
  rivals = try @lines.first_where(line => line.id == id)?.rivals
  if 1 <= number <= rivals.size { rivals[number - 1] } else { none }
}

spec fn unplaced(line: Line) -> Line { Line { ..line, level: 0 } }

fn Place.anchor(self) -> LineId? {
  match self {
    :end => none
    :before(id) | :after(id) | :inside(id) => id
  }
}

fn located(lines: [Line], id: LineId) -> Size {
  lines.find_where(line => line.id == id) else fail Refusal.unknown_line
}

// A citation may be wrong, but it always leads to a line.
fn check_links(lines: [Line], wording: Wording) {
  for id in wording.cited_lines() { _ = located(lines, id) }
}

data Slot { at: Size, level: Size }

fn slot(lines: [Line], place: Place) -> Slot {
  id = place.anchor() else return Slot { at: lines.size, level: 0 }
  anchor = located(lines, id)
  level = lines[anchor].level
  if place is :before(_) { return Slot { at: anchor, level } }
  if place is :after(_) { return Slot { at: block_end(lines, anchor), level } }

  if not lines[anchor].wording.is_assumption() { fail Refusal.not_a_block }
  Slot { at: block_end(lines, anchor), level: level + 1 }
}

// The position after a line and any block that it opens.
fn block_end(lines: [Line], at: Size) -> Size {
  var end = at + 1
  while end < lines.size and lines[end].level > lines[at].level { end += 1 }
  end
}

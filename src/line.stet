// A line as it's stored. Lines cite each other by id, and are only numbered to be checked or shown,
// so no edit has to mend a citation.
part older_data/wording

import json { Json }
import server/store
import ./formula { Source }
import ./inference { Rule }
import ./refusal { Refusal }

// A line keeps its id for good. It's written as L7, so that nobody takes it for the line's number.
pub data LineId { serial: Int }

pub LineId is Shown, FromText {
  misfit = "must be a line's id, such as L7"

  fn text(self) -> Text { "L{@serial}" }

  fn read(text: Str) -> LineId? {
    id = LineId { serial: try text.strip_prefix("L")?.to_int() }
    if id.text() == text { id } else { none }
  }
}

// Cites `line` itself, as L7 does, or the block that derives it from `assumption`, as L3-L7 does.
pub data Link { assumption: LineId? = none, line: LineId }

pub Link is Shown, FromText {
  misfit = "must be a line such as L7, or a block such as L3-L7"

  fn text(self) -> Text {
    if @assumption is some(first) { "{first}-{@line}" } else { "{@line}" }
  }

  fn read(text: Str) -> Link? {
    match text.cut('-') {
      (first, some(last)) => Link {
        assumption: try LineId.read(first),
        line: try LineId.read(last),
      }
      (line, none) => Link { line: try LineId.read(line) }
    }
  }
}

pub type Justification = assume | premise | inference(Rule, List<Link>) | theorem(Text, List<Link>)

// What a line says and why, and the name of the member who wrote that.
pub data Wording {
  source: Source,
  justification: Justification,
  author: Text,

  // Which theorem of that name a rival cites, as state/editions.stet explains. It means nothing in
  // a line's own wording, or in one that cites no theorem.
  cited_edition: Size = 0,
}

pub const max_rivals = 10

pub data Line {
  id: LineId,
  level: Size,  // how many blocks it's inside, not counting one that it opens
  wording: Wording,
  rivals: List<Wording> = [],  // competing rewrites, which wait for a maintainer
  version: Int = 1,            // goes up whenever the wording or the rivals change
}

pub fn Wording.is_assumption(self) -> Bool { @justification is :assume }

pub fn Wording.links(self) -> [Link] {
  if @justification is :inference(_, links) | :theorem(_, links) { links } else { [] }
}

pub spec fn names_line(wording: Wording, id: LineId) -> Bool {
  any link in wording.links() { link.line == id or link.assumption == id }
}

pub fn Wording.cited_lines(self) -> List<LineId> {
  claim every id: LineId { result.has(id) == names_line(self, id) }

  @links().filter_map(link => link.assumption) + @links().map(link => link.line)
}

pub fn Wording.cited_theorem(self) -> Text? {
  if @justification is :theorem(name, _) { name } else { none }
}

pub fn Line.is_disputed(self) -> Bool { not @rivals.is_empty() }

// Whether the line or one of its rivals cites any of `ids`.
pub fn Line.cites_any(self, ids: Set<LineId>) -> Bool {
  claim result == any id in ids {
    names_line(@wording, id) or any rival in @rivals { names_line(rival, id) }
  }

  @wording.cited_lines().any(id => ids.has(id))
    or @rivals.any(rival => rival.cited_lines().any(id => ids.has(id)))
}

// Whether the two differ only in spelling and author.
fn Wording.agrees_with(self, other: Wording) -> Bool {
  @justification == other.justification and @source.formula() == other.source.formula()
}

fn Wording.is_same_offer(self, other: Wording) -> Bool {
  @cited_edition == other.cited_edition and @agrees_with(other)
}

pub type Merge = merged | disputed

// Whether the line has the rewrite's formula and reason where its author was told that they went.
pub spec fn has_kept(line: Line, sent: Wording, merge: Merge) -> Bool {
  match merge {
    :merged => says_the_same(line.wording, sent)
    :disputed => any rival in line.rivals {
      says_the_same(rival, sent) and rival.cited_edition == sent.cited_edition
    }
  }
}

// The claims don't use `agrees_with`, since a slip in it would lose rewrites and leave them true.
spec fn says_the_same(kept: Wording, sent: Wording) -> Bool {
  kept.justification == sent.justification and kept.source.formula() == sent.source.formula()
}

// Whether `sent` has the same formula, character for character, and the same rule, citations and
// theorem.
pub spec fn is_sent_back(sent: Wording, kept: Wording) -> Bool {
  sent.source.text == kept.source.text and sent.justification == kept.justification
}

// `seen` is the version that the author started from. While a line is disputed, every rewrite joins
// the dispute, or a contributor could win one by sending theirs again.
pub fn Line.rewrite(edit self, seen: Int, wording: Wording) -> Merge {
  // Nobody overwrites a wording that they haven't seen, or one that's in dispute.
  claim @wording == old @wording or (seen == old @version and (old @rivals).is_empty())
  claim self == old self or @version > old @version

  // No rewrite is lost: it's the line's wording or among its rivals, and earlier rivals stay.
  claim (old @rivals).is_prefix_of(@rivals)
  claim if succeeds { has_kept(self, wording, result) }

  // Sending the line back unchanged changes nothing, whichever version it's sent at.
  claim if is_sent_back(wording, old @wording) {
    self == old self and if seen <= old @version { succeeds and result is :merged }
  }

  // Any other rewrite that competes with nothing takes effect.
  claim if not is_sent_back(wording, old @wording)
      and seen == old @version
      and (old @rivals).is_empty()
      and wording.is_assumption() == (old @wording).is_assumption() {
    succeeds and @wording == wording
  }

  if seen > @version { fail Refusal.unknown_version }

  // This would open or close a block around other people's lines.
  if wording.is_assumption() != @wording.is_assumption() { fail Refusal.changes_kind }

  if wording.source == @wording.source and wording.justification == @wording.justification {
    return :merged
  }

  if seen == @version and not @is_disputed() {
    @wording = wording
    @version += 1
    return :merged
  }

  if @wording.agrees_with(wording) { return :merged }
  if @rivals.any(rival => rival.is_same_offer(wording)) { return :disputed }
  if @rivals.size >= max_rivals { fail Refusal.too_many_rivals }

  @rivals.push(wording)
  @version += 1
  :disputed
}

// Rivals are numbered from 1.
pub type Winner = current | rival(Int)
pub Winner is Json

pub fn Line.settle(edit self, seen: Int, winner: Winner) {
  // No rival is thrown out unseen, and the wording that's left is the one that was chosen.
  claim if fails { self == old self }
  claim if succeeds {
    seen == old @version and @version > seen and @rivals.is_empty()
  }

  // A maintainer who has seen every rival can choose any of them.
  claim if seen == old @version
      and not (old @rivals).is_empty()
      and (if winner is :rival(number) { 1 <= number <= (old @rivals).size }) {
    succeeds
  }

  claim if succeeds and winner is :current { @wording == old @wording }
  claim if succeeds and winner is :rival(number) { (old @rivals).get(number - 1) == @wording }

  if not @is_disputed() { fail Refusal.not_disputed }
  if seen != @version { fail Refusal.out_of_date }

  if winner is :rival(number) {
    if not 1 <= number <= @rivals.size { fail Refusal.unknown_rival }
    @wording = @rivals[number - 1]
  }

  @rivals.clear()
  @version += 1
}

// A line as it's stored. Lines cite each other by id, and are only numbered to be checked or shown,
// so no edit has to mend a citation.
import ./formula { Source }
import ./inference { Rule }

// A line keeps its id for good. It's written as L7, so that nobody takes it for the line's number.
pub data LineId { serial: Int }

pub LineId is Shown, FromText {
  misfit = "must be a line's id, such as L7"

  fn text(self) -> Text { "L{@serial}" }

  fn read(text: Str) -> LineId? {
    id = LineId { serial: try text.strip_prefix("L")?.to_int() }
    if id.text() == text { id } else { none }
  }
}

// Cites `line` itself, as L7 does, or the block that derives it from `assumption`, as L3-L7 does.
pub data Link { assumption: LineId? = none, line: LineId }

pub Link is Shown, FromText {
  misfit = "must be a line such as L7, or a block such as L3-L7"

  fn text(self) -> Text {
    if @assumption is some(first) { "{first}-{@line}" } else { "{@line}" }
  }

  fn read(text: Str) -> Link? {
    match text.cut('-') {
      (first, some(last)) => Link {
        assumption: try LineId.read(first),
        line: try LineId.read(last),
      }
      (line, none) => Link { line: try LineId.read(line) }
    }
  }
}

pub type Justification = assume | inference(Rule, List<Link>) | theorem(Text)

// What a line says and why, and the name of the member who wrote that.
pub data Wording { source: Source, justification: Justification, author: Text }

// `level` is how many blocks the line is inside, not counting one that it opens.
pub data Line { id: LineId, level: Size, wording: Wording }

pub fn Wording.is_assumption(self) -> Bool { @justification is :assume }

pub fn Wording.links(self) -> [Link] {
  if @justification is :inference(_, links) { links } else { [] }
}

pub fn Wording.cited_lines(self) -> List<LineId> {
  @links().filter_map(link => link.assumption) + @links().map(link => link.line)
}

pub fn Wording.cited_theorem(self) -> Text? {
  if @justification is :theorem(name) { name } else { none }
}

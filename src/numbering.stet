// Turns a draft's ids into positions, as they are now.
import ./formula { Formula }
import ./line { Line, LineId, Link }
import ./steps { Citation, Reason, Step }

pub type Numbering { positions: Map<LineId, Size> }

pub fn Numbering.new(lines: [Line]) -> Numbering {
  var positions = Map<LineId, Size>()
  for at, line in lines { positions[line.id] = at }
  Numbering { positions }
}

pub fn Numbering.citation(self, link: Link) -> Citation {
  Citation { assumption: link.assumption.map(id => @position(id)), line: @position(link.line) }
}

fn Numbering.position(self, id: LineId) -> Size {
  @positions.get(id) else panic("a draft only cites its own lines")
}

// Returns the proof as the checker reads it. `statements` has those of the theorems that it cites.
pub fn numbered(lines: [Line], statements: Map<Text, Formula>) -> List<Step> {
  numbering = Numbering(lines)
  lines.map(line => {
    reason: Reason = match line.wording.justification {
      :assume => :assume
      :inference(rule, links) => :inference(rule, links.map(link => numbering.citation(link)))
      :theorem(name) => :theorem(name, statements[name])
    }

    Step { level: line.level, formula: line.wording.source.formula(), reason }
  })
}

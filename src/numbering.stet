// Turns a draft's ids into positions, as they are now.
import ./draft { Draft }
import ./formula { Sequent }
import ./line { Justification, Line, LineId, Link, Wording }
import ./outline { has_line, leads_to_lines }
import ./steps { Citation, Reason, Step, is_outline }

pub type Numbering { positions: Map<LineId, Size>, pub readonly lines: ProofOnly<List<Line>> }
  claim every line in @lines { @positions.has(line.id) }
  claim every id, at in @positions { is_position(at, id, @lines) }

pub fn Numbering.new(lines: [Line]) -> Numbering {
  claim result.lines == lines

  var positions = Map<LineId, Size>()
  for at, line in lines { positions[line.id] = at }
  Numbering { positions, lines: proof_only(lines) }
}

pub spec fn is_position(at: Int, id: LineId, lines: [Line]) -> Bool {
  0 <= at < lines.size and lines[at].id == id
}

// Whether the citation has the positions of the very lines that the link names.
pub spec fn is_citation_of(citation: Citation, link: Link, lines: [Line]) -> Bool {
  is_position(citation.line, link.line, lines) and match link.assumption {
    none => citation.assumption is none
    some(id) => citation.assumption is some(at) and is_position(at, id, lines)
  }
}

pub fn Numbering.citation(self, link: Link) -> Citation {
  proved require has_line(@lines, link.line)
  proved require if link.assumption is some(first) { has_line(@lines, first) }
  claim never panics
  claim is_citation_of(result, link, @lines)

  Citation { assumption: link.assumption.map(id => @positions[id]), line: @positions[link.line] }
}

pub spec fn is_reason_of(reason: Reason, justification: Justification, lines: [Line]) -> Bool {
  match justification {
    :assume => reason is :assume
    :premise => reason is :premise
    :theorem(name, links) => reason is :theorem(cited, _, citations)
      and cited == name
      and are_citations_of(citations, links, lines)
    :inference(rule, links) => reason is :inference(used, citations)
      and used == rule
      and are_citations_of(citations, links, lines)
  }
}

spec fn are_citations_of(citations: [Citation], links: [Link], lines: [Line]) -> Bool {
  citations.size == links.size
    and every at, link in links { is_citation_of(citations[at], link, lines) }
}

// Whether each step says what its line does, for the same reason.
pub spec fn are_steps_of(steps: [Step], lines: [Line]) -> Bool {
  steps.size == lines.size and every at, step in steps {
    step.level == lines[at].level
      and lines[at].wording.source.says(step.formula)
      and is_reason_of(step.reason, lines[at].wording.justification, lines)
  }
}

// Returns the proof as the checker reads it. `sequents` has those of the theorems that it cites.
pub fn numbered(draft: Draft, sequents: Map<Text, Frozen<Sequent>>) -> List<Step> {
  proved require every line in draft.lines {
    if line.wording.justification is :theorem(name, _) { sequents.has(name) }
  }

  claim are_steps_of(result, draft.lines) and is_outline(result)
  claim every step in result {
    if step.reason is :theorem(name, sequent, _) { sequents.get(name) == sequent }
  }

  numbering = Numbering(draft.lines)
  var steps = List<Step>()
  for line in draft.lines {
    reason = numbering.reason(line.wording, sequents)
    steps.push(Step { level: line.level, formula: line.wording.source.formula(), reason })
  }

  steps
}

fn Numbering.reason(self, wording: Wording, sequents: Map<Text, Frozen<Sequent>>) -> Reason {
  proved require leads_to_lines(wording, @lines)
  proved require if wording.justification is :theorem(name, _) { sequents.has(name) }
  claim never panics
  claim is_reason_of(result, wording.justification, @lines)
  claim if result is :theorem(name, sequent, _) { sequents.get(name) == sequent }

  match wording.justification {
    :assume => :assume
    :premise => :premise
    :inference(rule, links) => :inference(rule, links.map(link => @citation(link)))
    :theorem(name, links) => :theorem(name, sequents[name], links.map(link => @citation(link)))
  }
}

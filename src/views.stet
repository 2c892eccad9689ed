// What clients are shown: a proof as it's numbered and checked now.
import format
import json { Json }
import ./checker { Cause, Standing }
import ./collection { Verdict }
import ./draft { Draft }
import ./line { LineId, Link, Wording }
import ./numbering { Numbering }
import ./outline { leads_to_lines }
import ./state { State, Theorem, proved_means_valid }
import ./steps { Citation, Fault, Proof, Step }

pub data TheoremView is Json {
  name: Text,
  premises: List<Text>,
  statement: Text,
  status: Verdict,
  version: Int,
  conclusion: Int?,
  lines: List<LineView>,
}

pub data LineView is Json {
  id: LineId,
  number: Int,
  depth: Int,
  wording: format.Flat<WordingView>,
  status: Text,
  mistake: Text?,
  rests_on: CauseView?,
  version: Int,
  rivals: List<RivalView>,
}

pub data RivalView is Json { number: Int, wording: format.Flat<WordingView> }

// `reason` is the justification as it would be printed, with line numbers in place of ids.
pub data WordingView is Json {
  formula: Text,
  rule: Text,
  cites: List<Link>,
  theorem: Text?,
  reason: Text,
  author: Text,
}

pub data CauseView is Json { line: Int? = none, theorem: Text? = none }

pub fn theorem(state: State, name: Str) -> TheoremView {
  claim if succeeds { state.verdicts.row(name) == result.status }

  // The status agrees with the lines that are shown beside it, which are checked afresh.
  claim if succeeds and state.is_consistent() and result.status is not :circular {
    (result.status is :proved)
      == (result.conclusion is some(number) and result.lines.get(number - 1)?.status == "valid")
  }

  (row, draft) = (state.theorem(name), state.draft(name))
  read = Proof { steps: state.steps(draft), sequent: row.sequent() }
  proved = Set.of(draft.cited_theorems().filter(cited => state.verdict(cited) is :proved))
  standings = checker.standings(read.steps, read.sequent.premises, proved)
  conclusion = checker.conclusion(read.steps, read.sequent.statement, standings)
  verdict = state.verdict(name)

  prove every step in read.steps {
    if step.reason is :theorem(cited, ..) {
      proved.has(cited) == (state.verdicts.row(cited) == :proved)
    }
  }

  prove if state.is_consistent() and verdict is not :circular {
    (verdict is :proved) == (conclusion is some(last) and standings[last] is :valid)
  } by {
    proved_means_valid(state, name, row, draft, read)
  }

  TheoremView {
    name,
    premises: row.premises.map(premise => premise.text),
    statement: row.statement.text,
    status: verdict,
    version: draft.version,
    conclusion: conclusion.map(at => at + 1),
    lines: line_views(state, draft, read.steps, standings),
  }
}

fn line_views(state: State, draft: Draft, steps: [Step], standings: [Standing]) -> List<LineView> {
  claim result.size == standings.size
  claim every at, shown in result { (shown.status == "valid") == (standings[at] is :valid) }

  numbering = Numbering(draft.lines)
  var lines = List<LineView>()
  for at, standing in standings {
    line = draft.lines[at]
    lines.push(LineView {
      id: line.id,
      number: at + 1,
      depth: steps[at].depth(),
      wording: format.Flat(wording_view(line.wording, numbering)),
      status: status(standing),
      mistake: if standing is :wrong(fault) { explained(state, steps[at], fault) } else { none },
      rests_on: if standing is :unsupported(cause) { cause_view(cause) } else { none },
      version: line.version,
      rivals: List.filled_by(line.rivals.size, rival => RivalView {
        number: rival + 1,
        wording: format.Flat(wording_view(line.rivals[rival], numbering)),
      }),
    })
  }

  lines
}

fn wording_view(wording: Wording, numbering: Numbering) -> WordingView {
  proved require leads_to_lines(wording, numbering.lines)

  (rule, title): (Text, Text) = match wording.justification {
    :assume => ("assume", "assume")
    :premise => ("premise", "premise")
    :theorem(name, _) => ("theorem", "theorem {name}")
    :inference(rule, _) => (rule.name, rule.name)
  }

  cited = wording.links().map(link => numbers(numbering.citation(link))).join(", ")
  WordingView {
    formula: wording.source.text,
    rule,
    cites: wording.links(),
    theorem: wording.cited_theorem(),
    reason: "{title} {cited}".trim_end(),
    author: wording.author,
  }
}

fn numbers(citation: Citation) -> Text {
  last = citation.line + 1
  if citation.assumption is some(first) { "{first + 1}-{last}" } else { "{last}" }
}

table status(standing: Standing) -> Str {
  :valid          => "valid"
  :wrong(_)       => "wrong"
  :unsupported(_) => "unsupported"
}

fn explained(state: State, step: Step, fault: Fault) -> Text {
  match fault {
    :not_earlier(cited) => "cites {numbers(cited)}, which doesn't come before it"
    :in_closed_block(cited) => "cites {numbers(cited)}, which is in a block that has closed"
    :not_a_block(cited) =>
      "cites {numbers(cited)}, which doesn't run from an assumption to a line directly in its block"
    :block_still_open(cited) => "cites the block {numbers(cited)} from inside it"
    :not_a_premise => "isn't one of this theorem's premises"
    :does_not_follow(rule) => "{rule.name} takes {rule.needs}"
    :does_not_fit(name) => {
      cited = state.theorems.get(name) else panic("a theorem isn't removed while it's cited")
      misfit(step, name, cited)
    }
  }
}

fn misfit(step: Step, name: Str, cited: Theorem) -> Text {
  if cited.premises.is_empty() and step.citations().is_empty() {
    return "isn't an instance of the theorem's statement"
  }

  needs = cited.premises.map(premise => premise.text).join(", ")
  "{name} takes {if needs.is_empty() { "nothing" } else { needs }}, and gives {cited.statement.text}"
}

fn cause_view(cause: Cause) -> CauseView {
  match cause {
    :wrong_line(at) => CauseView { line: at + 1 }
    :unproved_theorem(name) => CauseView { theorem: name }
  }
}

// Lets tests write a wording or a whole proof as text, and a formula with all its parentheses.
import ./formula { Formula, Sequent, Source, parse }
import ./inference { Rule }
import ./line { Justification, Wording }
import ./steps { Citation, Reason, Step }

pub fn worded(text: Str, take justification: Justification) -> Wording {
  source = Source(text) catch _ { panic("a test has a bad formula") }
  Wording { source, justification, author: "ann" }
}

pub fn assumed(text: Str) -> Wording { worded(text, :assume) }

// Each line is a formula, a colon and a reason, and is indented by two spaces for each level. A
// reason cites lines by their numbers, from 1, or is `theorem NAME SEQUENT`, which may be followed
// by `of` and its citations.
pub fn written(text: Str) -> List<Step> {
  text.lines().map(line => {
    (formula, some(reason)) = line.cut(':') else panic("a line needs a reason")
    level = (formula.size - formula.trim_start().size) / 2
    Step { level, formula: parse(formula), reason: written_reason(reason.words().list()) }
  })
}

fn written_reason(words: [Str]) -> Reason {
  match words {
    ["assume"] => :assume
    ["premise"] => :premise
    ["theorem", name, ..] => {
      end = words.find("of") else words.size
      citations = words[min(end + 1, words.size)..].map(word => written_citation(word))
      :theorem(name, Frozen.of(sequent(words[2..end].join(" "))), citations)
    }
    else => {
      rule = Rule.from_name(words[0]) else panic("there's no such rule")
      :inference(rule, words[1..].map(word => written_citation(word)))
    }
  }
}

// Reads a statement, with any premises before it, as in `A -> B, ~B => ~A`.
pub fn sequent(text: Str) -> Sequent {
  (premises, some(statement)) = text.cut_text("=>") else return Sequent { statement: parse(text) }
  Sequent { premises: premises.split(',').map(each => parse(each)), statement: parse(statement) }
}

fn written_citation(word: Str) -> Citation {
  match word.cut('-') {
    (first, some(last)) => Citation { assumption: position(first), line: position(last) }
    (line, none) => Citation { line: position(line) }
  }
}

fn position(number: Str) -> Size { (number.to_int() else panic("that isn't a number")) - 1 }

// Writes every parenthesis, to show how a text was grouped.
pub fn grouped(formula: Formula) -> Text {
  match formula {
    :atom(name) => name
    :negation(inner) => "~{grouped(inner)}"
    :conjunction(left, right) => "({grouped(left)} & {grouped(right)})"
    :disjunction(left, right) => "({grouped(left)} | {grouped(right)})"
    :implication(left, right) => "({grouped(left)} -> {grouped(right)})"
  }
}

// Turns what clients send into the values that are stored.
import error
import json { Json }
import server/http
import ./formula { Source }
import ./inference { Rule }
import ./line { Justification, Link, Wording }

const name_characters = ascii_set_where(c => c is 'a'..='z' | '0'..='9' | '-')

// What a theorem is cited by.
pub type Name = Text
  where 1 <= it.size <= 64 and it.bytes.all(c => name_characters.has(c)),
    "must be 1 to 64 lower-case letters, digits and hyphens"

pub type Version = Int where it >= 1

// The version of a line or a theorem that whoever removes it last saw.
pub data Seen is http.Query { version: Version }

pub const max_premises = 10
pub type Premises = List<Text> where it.size <= max_premises

// A theorem takes one citation for each premise, and no built-in rule takes more than three.
const max_built_in_links = 3

// How many `cites` there may be depends on the rule, so it's not in their type.
pub data SentWording is Json {
  formula: Text,
  rule: Text,
  cites: List<Link> = [],
  theorem: Name? = none,
}

pub fn SentWording.by(self, author: Str) -> Wording {
  Wording { source: source("formula", @formula), justification: @justification(), author }
}

// A rule with the wrong citations is accepted, and is then shown as a wrong step.
fn SentWording.justification(self) -> Justification {
  if (@rule == "theorem") != (@theorem is not none) {
    fail invalid("theorem", "goes with the rule `theorem`, and with no other")
  }

  if @theorem is some(name) { return :theorem(name, @links(max_premises)) }
  if Rule.from_name(@rule) is some(rule) { return :inference(rule, @links(max_built_in_links)) }
  if @rule != "assume" and @rule != "premise" { fail invalid("rule", "isn't a known rule") }
  if not @cites.is_empty() { fail invalid("cites", "must be empty for this rule") }
  if @rule == "premise" { :premise } else { :assume }
}

fn SentWording.links(self, limit: Int) -> List<Link> {
  if @cites.size > limit { fail invalid("cites", "must have at most {limit} items") }
  @cites
}

pub fn source(field: Str, text: Str) -> Source {
  Source(text) catch problem {
    reason: error.Sentence = match problem {
      :too_long => "is longer than {formula.max_bytes} bytes"
      :unexpected(column) => "can't be read at column {column}"
    }

    fail error.with_field(error.bad_request(reason, code: "bad_formula"), field)
  }
}

fn invalid(field: Literal, take reason: error.Sentence) -> error.Error {
  error.with_field(error.bad_request(reason), field)
}

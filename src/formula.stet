// Statements built from and, or, not and implies, and the text that people write them in.
import scan { Scanner }
import server/store

pub type Formula =
  | atom(Text)
  | negation(Formula)
  | conjunction(Formula, Formula)
  | disjunction(Formula, Formula)
  | implication(Formula, Formula)

// What a theorem says: that its statement follows from its premises.
pub data Sequent { premises: List<Formula> = [], statement: Formula }

// This also bounds how deep a formula can be, and so every recursion over one.
pub const max_bytes = 500

pub type Malformed = too_long | unexpected(column: Int)

// A formula as its author wrote it. It's stored in place of the tree, which is far larger.
pub type Source { pub readonly text: Text }
pub Source is store.Row

pub fn Source.new(text: Str) -> Source {
  _ = parse(text)
  Source { text }
}

pub fn Source.formula(self) -> Formula {
  parse(@text) catch _ { panic("a Source was parsed when it was made") }
}

pub spec fn Source.says(self, formula: Formula) -> Bool {
  opaque
  @formula() returns _ and @formula() == formula
}

// "Not" binds most tightly, and then "and", "or" and "implies". "Implies" groups to the right.
pub fn parse(text: Str) -> Formula {
  if text.size > max_bytes { fail Malformed.too_long }

  var input = scan.new(text)
  formula = parse_implication(edit input)
  if input.skip_to_token() is not none { fail unexpected(input) }
  formula
}

table Connective | word: Str | ascii: Str | symbol: Str {
  negation       | "not"     | "~"        | "¬"
  conjunction    | "and"     | "&"        | "∧"
  disjunction    | "or"      | "|"        | "∨"
  implication    | "implies" | "->"       | "→"
}

const atom_characters = ascii_set_where(c => c is 'a'..='z' | 'A'..='Z' | '0'..='9' | '_')

fn eat(edit input: Scanner, connective: Connective) -> Bool {
  input.eat_token(connective.ascii)
    or input.eat_token(connective.symbol)
    or input.eat_keyword(connective.word, atom_characters)
}

// allow(may-not-terminate): each level of nesting consumes a byte, and there are at most max_bytes.
fn parse_implication(edit input: Scanner) -> Formula {
  left = parse_disjunction(edit input)
  if eat(edit input, :implication) {
    :implication(left, parse_implication(edit input))
  } else {
    left
  }
}

fn parse_disjunction(edit input: Scanner) -> Formula {
  var left = parse_conjunction(edit input)
  while eat(edit input, :disjunction) { left = :disjunction(left, parse_conjunction(edit input)) }
  left
}

fn parse_conjunction(edit input: Scanner) -> Formula {
  var left = parse_operand(edit input)
  while eat(edit input, :conjunction) { left = :conjunction(left, parse_operand(edit input)) }
  left
}

fn parse_operand(edit input: Scanner) -> Formula {
  if eat(edit input, :negation) { return :negation(parse_operand(edit input)) }

  if input.eat_token("(") {
    inner = parse_implication(edit input)
    if not input.eat_token(")") { fail unexpected(input) }
    return inner
  }

  start = input
  starts_with_letter = input.skip_to_token()?.is_letter() == true
  name = input.eat_word(atom_characters)
  if not starts_with_letter or Connective.all.any(each => each.word == name) {
    fail unexpected(start)
  }

  :atom(name)
}

// Reports the next token's column, counting characters from 1.
fn unexpected(take input: Scanner) -> Malformed {
  _ = input.skip_to_token()
  :unexpected(input.text_since(0).char_count() + 1)
}

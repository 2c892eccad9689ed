// Why an edit can't be made, and what its sender is told.
import error

// The codes are written out because a case's name isn't a Literal once any case carries a value.
pub table Refusal            | status: u16 | code: Literal {
  no_such_theorem            | 404         | "no_such_theorem"
  name_taken                 | 409         | "name_taken"
  unknown_line               | 409         | "unknown_line"
  unknown_theorem            | 409         | "unknown_theorem"
  not_a_block                | 409         | "not_a_block"
  into_itself                | 409         | "into_itself"
  unknown_version            | 409         | "unknown_version"
  changes_kind               | 409         | "changes_kind"
  out_of_date                | 409         | "out_of_date"
  not_disputed               | 409         | "not_disputed"
  unknown_rival              | 409         | "unknown_rival"
  disputed                   | 409         | "disputed"
  block_not_empty            | 409         | "block_not_empty"
  line_is_cited              | 409         | "line_is_cited"
  theorem_is_cited(by: Text) | 409         | "theorem_is_cited"
  too_many_rivals            | 409         | "too_many_rivals"
  too_many_lines             | 409         | "too_many_lines"
  too_many_citations         | 409         | "too_many_citations"
  too_many_theorems          | 409         | "too_many_theorems"
}

test "a refusal's code is its name" (refusal: Refusal) { expect refusal.code == refusal.name }

table message(refusal: Refusal) -> error.Sentence {
  :no_such_theorem      => "there's no such theorem"
  :name_taken           => "another theorem has that name"
  :unknown_line         => "the edit names a line that isn't in the proof"
  :unknown_theorem      => "the line cites a theorem that doesn't exist"
  :not_a_block          => "only an assumption has lines inside it"
  :into_itself          => "a line can't be placed by itself, or by a line in its own block"
  :unknown_version      => "the line has never had that version"
  :changes_kind         => "an assumption can't become a step, nor a step an assumption"
  :out_of_date          => "the line or theorem has changed since that version"
  :not_disputed         => "the line has no competing rewrites"
  :unknown_rival        => "the line has no rival with that number"
  :disputed             => "the line has competing rewrites, which a maintainer has to settle first"
  :block_not_empty      => "the assumption still has lines in its block"
  :line_is_cited        => "another line, or a competing rewrite of one, cites this line"
  :theorem_is_cited(by) => cited_by(by)
  :too_many_rivals      => "the line has as many competing rewrites as it may"
  :too_many_lines       => "the proof has as many lines as it may"
  :too_many_citations   => "the proof cites as many theorems as it may"
  :too_many_theorems    => "the collection has as many theorems as it may"
}

// A theorem's name has only letters, digits and hyphens, and the log already has it.
fn cited_by(name: Str) -> error.Sentence {
  error.any_text("a line or a competing rewrite in {name} cites this theorem")
}

// Runs a read or a change, and turns its refusal into the error that the client gets.
pub fn reported<T>(work: fn() -> T fails Refusal) -> T {
  work() catch refusal {
    fail error.new(refusal.status, message(refusal), code: "{refusal.code}")
  }
}

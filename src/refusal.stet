// Why an edit can't be made, and what its sender is told.
import error

pub table Refusal    | status: u16 | message: Literal {
  no_such_theorem    | 404         | "there's no such theorem"
  name_taken         | 409         | "another theorem has that name"
  unknown_line       | 409         | "the edit names a line that isn't in the proof"
  unknown_theorem    | 409         | "the line cites a theorem that doesn't exist"
  not_a_block        | 409         | "only an assumption has lines inside it"
  into_itself        | 409         | "a line can't be placed by itself, or by a line in its own block"
  unknown_version    | 409         | "the line has never had that version"
  changes_kind       | 409         | "an assumption can't become a step, nor a step an assumption"
  out_of_date        | 409         | "the line or theorem has changed since that version"
  not_disputed       | 409         | "the line has no competing rewrites"
  unknown_rival      | 409         | "the line has no rival with that number"
  disputed           | 409         | "the line has competing rewrites, which a maintainer has to settle first"
  block_not_empty    | 409         | "the assumption still has lines in its block"
  line_is_cited      | 409         | "another line, or a competing rewrite of one, cites this line"
  too_many_rivals    | 409         | "the line has as many competing rewrites as it may"
  too_many_lines     | 409         | "the proof has as many lines as it may"
  too_many_citations | 409         | "the proof cites as many theorems as it may"
  too_many_theorems  | 409         | "the collection has as many theorems as it may"
}

// A theorem can't be removed, since a line or a rival in the proof of this other one cites it.
pub data StillCited { by: Text }

// Runs a read or a change, and turns its refusal into the error that the client gets.
pub fn reported<T>(work: fn() -> T fails Refusal | StillCited) -> T {
  work() catch problem {
    fail match problem {
      Refusal(refusal) => error.new(refusal.status, "{refusal.message}", code: "{refusal}")

      // A theorem's name has only letters, digits and hyphens, and the log already has it.
      StillCited(cited) => error.conflict(
        error.any_text("a line or a competing rewrite in {cited.by} cites this theorem"),
        code: "theorem_is_cited",
      )
    }
  }
}

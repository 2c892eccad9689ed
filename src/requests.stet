// Turns what clients send into the values that are stored.
import error
import ./formula { Source }

pub fn source(field: Literal, text: Str) -> Source {
  Source(text) catch problem {
    reason: error.Sentence = match problem {
      :too_long => "is longer than {formula.max_bytes} bytes"
      :unexpected(column) => "can't be read at column {column}"
    }

    fail error.with_field(error.bad_request(reason, code: "bad_formula"), field)
  }
}

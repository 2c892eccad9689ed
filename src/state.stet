// The stored data, and the rules that every change to it follows.
import server/saved_state { Tx }
import server/store
import ./formula { Source }

const name_characters = ascii_set_where(c => c is 'a'..='z' | '0'..='9' | '-')

// What a theorem is cited by.
pub type Name = Text
  where 1 <= it.size <= 64 and it.bytes.all(c => name_characters.has(c)),
    "must be 1 to 64 lower-case letters, digits and hyphens"

pub data Theorem { statement: Source }

pub type State { pub theorems: store.Table<Text, Theorem> = store.Table() }
pub State is store.Tables

pub const database = saved_state.Database<State>.new()

pub State is saved_state.Stored {
  keeps_members = true

  fn rules(before: State, after: State, edit tx: Tx) {
    State { theorems } = after  // A new table won't compile until it's listed here.

    // Other proofs rest on a statement, and aren't checked against it again.
    statements_are_fixed = theorems.all_changes(before.theorems, (_, was, now) => {
      was is none or now is none or was?.statement == now?.statement
    })

    tx.guard_rule("a statement never changes", statements_are_fixed)
  }
}

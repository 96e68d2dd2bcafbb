// The stored data, and the rules that every change to it has to pass.
import unicode
import server/saved_state { Tx }
import server/store

pub type Title = Text
  where 1 <= it.char_count() <= 200 and not unicode.trim(it).is_empty(),
    "must be 1 to 200 characters, and not blank"

// Who did something, and when. `by` is a member's id.
pub data Stamp { by: Text, at: Moment }

pub fn Stamp.of(tx: Tx) -> Stamp { Stamp { by: tx.user_id, at: tx.now } }

// One constituent's matter, which has one chronology.
pub data Case { title: Title, opened: Stamp }

// The whole office shares every row, so none of them is `Private`.
pub type State { pub cases: store.Table<Text, Case> = store.Table() }
pub State is store.Tables

pub const database = saved_state.Database<State>.new()

pub State is saved_state.Stored {
  keeps_members = true

  fn rules(before: State, after: State, edit tx: Tx) {
    State { cases } = after  // A new table won't compile until it's listed here.

    cases_stay = cases.all_changes(before.cases, (_, _, case) => case is not none)
    tx.guard_rule("a case is never removed", cases_stay)
  }
}

// The stored data, and the rules that every change to it has to pass. Each kind of row has a file
// in state/, with its type, its queries and all of its rules.
import error
import unicode
import server/saved_state { Tx }
import server/store
import ./access
import ./chronology { Chronology }
import ./term { Term }
import ./timing { Timing }

part state/accounts, state/cases, state/deadlines, state/events, state/statements, state/text

// Who did something, and when. `by` is a member's id.
pub data Stamp { by: Text, name: Text, at: Moment }

pub fn Stamp.of(tx: Tx) -> Stamp {
  member = tx.members.get(tx.user_id) else panic("only a signed-in member changes a case")
  Stamp { by: tx.user_id, name: member.name, at: tx.now }
}

// Whether it has the id, the name and the time of the member who's making this change.
fn Stamp.is_of(self, tx: Tx) -> Bool {
  @by == tx.user_id and @at == tx.now and tx.members.get(@by)?.name == @name
}

// A case's id, and the id of something in it.
pub type Key = (Text, Text)

// The whole office shares every row, so none of them is `Private`.
pub type State {
  pub cases: store.Table<Text, Case> = store.Table(),
  pub events: store.Table<Key, Event> = store.Table(),
  pub statements: store.Table<Key, Statement, store.InMemory, StatementIndexes> = store.Table(),
  pub deadlines: store.Table<Key, Deadline, store.InMemory, DeadlineIndexes> = store.Table(),

  // By member, the id of the admin who was given the code that they can join with. The code's
  // hash is in their `PasswordHistory`, which says why.
  pub code_holders: store.Table<Text, Text> = store.Table(),

  // By member. No reply shows it.
  pub passwords: store.Table<Text, PasswordHistory> = store.Table(),
}

pub State is store.Tables

pub const database = saved_state.Database<State>.new()

pub State is saved_state.Stored {
  keeps_members = true

  fn rules(before: State, after: State, edit tx: Tx) {
    // A new table won't compile until it's listed, so that nobody forgets to give it rules.
    State { cases: _, events: _, statements: _, deadlines: _, code_holders: _, passwords: _ } =
      after

    account_rules(before, after, edit tx)
    case_rules(before, after, edit tx)
    event_rules(before, after, edit tx)
    deadline_rules(before, after, edit tx)
    statement_rules(before, after, edit tx)

    // This rule spans the tables. Keep it here: the `proved require` lines of the functions above
    // reach the routes' proofs only because this function has one too.
    text_shows = new_text_shows(before, after)
    kept_text_shows = tx.keeps_rule("a new title, source or reason shows something", text_shows)
    proved require kept_text_shows
  }
}

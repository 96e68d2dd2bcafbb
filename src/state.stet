// The stored data, and the rules that every change to it has to pass.
import error
import unicode
import server/saved_state { Tx }
import server/store
import ./access

// A search takes time in proportion to a case's events times its statements.
pub const max_events = 500

pub type Title = Text
  where 1 <= it.char_count() <= 200 and not unicode.trim(it).is_empty(),
    "must be 1 to 200 characters, and not blank"

// Who did something, and when. `by` is a member's id.
pub data Stamp { by: Text, name: Text, at: Moment }

pub fn Stamp.of(tx: Tx) -> Stamp {
  member = tx.members.get(tx.user_id) else panic("only a signed-in member changes a case")
  Stamp { by: tx.user_id, name: member.name, at: tx.now }
}

// One constituent's matter, which has one chronology.
pub data Case { title: Title, opened: Stamp }

pub data Event { title: Title, added: Stamp }

// A case's id, and the id of something in it.
pub type Key = (Text, Text)

// The whole office shares every row, so none of them is `Private`.
pub type State {
  pub cases: store.Table<Text, Case> = store.Table(),
  pub events: store.Table<Key, Event> = store.Table(),
}

pub State is store.Tables

pub const database = saved_state.Database<State>.new()

// These fail with 404 if there's no such row.
pub fn State.case(self, id: Str) -> Case { error.found(@cases.get(id)) }
pub fn State.event(self, case: Str, id: Str) -> Event { error.found(@events.get((case, id))) }

pub State is saved_state.Stored {
  keeps_members = true

  fn rules(before: State, after: State, edit tx: Tx) {
    State { cases, events } = after  // A new table won't compile until it's listed here.

    cases_stay = cases.all_changes(before.cases, (_, _, case) => case is not none)
    tx.guard_rule("a case is never removed", cases_stay)

    in_a_case = events.all_changes(before.events, ((case, _), _, _) => cases.has(case))
    tx.guard_rule("an event belongs to a case", in_a_case)

    amended_rightly =
      events.all_old_rows(before.events, event => access.may_amend(tx, event.added.by))
    tx.guard_rule("only its author or a supervisor changes an event", amended_rightly)

    few_events =
      events.all_changes(before.events, ((case, _), _, _) => events.count_under(case) <= max_events)
    tx.guard_rule(
      "a case has at most 500 events",
      few_events,
      message: "A case can have at most 500 events.",
    )
  }
}

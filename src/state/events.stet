// Events and their former titles, and the rules about them.
part of state

// A search takes time in proportion to a case's events times its statements.
const max_events = 500

// An event's renamings are saved again with each new one, and copied whenever it's shown.
pub const max_renamings = 50

pub data Renaming { was: Title, made: Stamp }

// `renamings` has the oldest first.
pub data Event { title: Title, added: Stamp, renamings: List<Renaming> = [] }

// How many times the event has been renamed.
pub fn Event.version(self) -> Size { @renamings.size }

pub fn Event.title_at(self, version: Size) -> Title {
  require version <= @version()
  claim if version == @version() { result == @title }

  if version == @version() { @title } else { @renamings[version].was }
}

pub fn Event.renamed(self, title: Title, made: Stamp) -> Event {
  claim result.title == title

  // What was said about the event keeps its words.
  claim every version in 0..=@version() { result.title_at(version) == @title_at(version) }

  Event { ..self, title, renamings: @renamings + [Renaming { was: @title, made }] }
}

// Fails with 404 if there's no such event.
pub fn State.event(self, case: Str, id: Str) -> Event { error.found(@events.get((case, id))) }

// Fails with 404 if it doesn't.
pub fn State.check_event_exists(self, case: Str, id: Str) { _ = @event(case, id) }

fn event_rules(before: State, after: State, edit tx: Tx) {
  State { cases, events, .. } = after

  in_a_case = events.all_changes(before.events, ((case, _), _, _) => cases.has(case))
  kept_in_a_case = tx.keeps_rule("an event belongs to a case", in_a_case)
  proved require kept_in_a_case

  amended_rightly =
    events.all_old_rows(before.events, event => access.may_amend(tx, event.added.by))
  kept_amended_rightly =
    tx.keeps_rule("only its author or a supervisor changes an event", amended_rightly)
  proved require kept_amended_rightly

  titles_stay = events.all_changes(before.events, (_, was, now) => match (was, now) {
    (none, some(new)) => new.added.is_of(tx) and new.renamings.is_empty()
    (some(earlier), some(later)) => records_renaming(tx, earlier, later)
    (_, none) => true
  })

  kept_titles_stay =
    tx.keeps_rule("an event keeps its author, its former titles and who changed each", titles_stay)
  proved require kept_titles_stay

  renamed_rightly = events.all_changes(before.events, (key, was, now) => {
    was is none or now is none or access.may_change_meaning(tx, after, key)
  })

  kept_renamed_rightly = tx.keeps_rule(
    "only a supervisor renames an event that someone else's statement or deadline names",
    renamed_rightly,
  )
  proved require kept_renamed_rightly

  few_renamings =
    events.all_changes(before.events, (_, _, now) => (now?.renamings.size else 0) <= max_renamings)
  kept_few_renamings = tx.keeps_rule("an event is renamed at most 50 times", few_renamings)
  proved require kept_few_renamings

  few_events =
    events.all_changes(before.events, ((case, _), _, _) => events.count_under(case) <= max_events)
  tx.guard_rule(
    "a case has at most 500 events",
    few_events,
    message: "A case can have at most 500 events.",
  )
}

// Whether `later` has all of `earlier`'s history, and one more renaming, from `earlier`'s title.
fn records_renaming(tx: Tx, earlier: Event, later: Event) -> Bool {
  later.added == earlier.added
    and later.renamings.last() is some(last)
    and later.renamings[..later.renamings.size - 1] == earlier.renamings
    and last.was == earlier.title
    and last.made.is_of(tx)
}

// No change that the rules allow alters a title that a statement uses.
pub proof fn renaming_rewords_nothing(tx: Tx, earlier: Event, later: Event) {
  require records_renaming(tx, earlier, later)
  claim every version in 0..=earlier.version() {
    later.title_at(version) == earlier.title_at(version)
  }
}

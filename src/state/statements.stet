// Statements and the decisions about them, and the rules about both.
part of state

// A search takes time in proportion to a case's events times its statements.
const max_statements = 10_000

// What someone says about an event, and where they learned it. It never changes. The versions are
// those that its events had when it arrived, so it goes on using those titles.
pub data Report {
  event: Text,
  when: Timing,
  source: Remark,
  added: Stamp,
  event_version: Size = 0,
  other_version: Size = 0,
}

pub fn Report.events(self) -> List<Text> {
  if @when.other_event() is some(other) { [@event, other] } else { [@event] }
}

// Only an accepted statement narrows anything.
pub type Status = accepted | set_aside | withdrawn | dismissed

// A change of a statement's status.
pub data Decision { status: Status, reason: Remark, made: Stamp }

// `contradicted` has the ids of the chain that it was set aside for, if it ever was.
pub data Statement {
  report: Report,
  status: Status,
  contradicted: List<Text> = [],
  decisions: List<Decision> = [],
}

// Whether it's `earlier`, with that decision made.
pub spec fn Statement.follows(self, earlier: Statement, decision: Decision) -> Bool {
  @report == earlier.report
    and @contradicted == earlier.contradicted
    and @status == decision.status
    and @decisions == earlier.decisions + [decision]
}

pub data StatementIndexes { status: store.Index<(Text, Text)>, event: store.Index<Key> }

pub StatementIndexes is store.Indexes<Key, Statement> {
  fn add_keys(edit self, key: Key, statement: Statement) {
    @status.add((key.0, statement.status.name))
    @event.add((key.0, statement.report.event))
    if statement.report.when.other_event() is some(other) { @event.add((key.0, other)) }
  }
}

// Fails with 404 if there's no such statement.
pub fn State.statement(self, case: Str, id: Str) -> Statement {
  error.found(@statements.get((case, id)))
}

pub fn State.decide(edit self, case: Str, id: Str, take decision: Decision) {
  claim if succeeds {
    (old @statements).row((case, id)) is some(was)
      and @statements.row((case, id)) is some(now)
      and now.follows(was, old decision)
  }

  claim @statements.differs_only_at(old @statements, (case, id))

  var statement = @statement(case, id)
  statement.status = decision.status
  statement.decisions.push(decision)
  @statements.put((case, id), statement)
}

// Whether a statement in any status names the event. One by the member `not_by` doesn't count.
pub fn State.any_statement_names(self, event: Key, not_by: Str? = none) -> Bool {
  // The rules and the routes both rely on this, so neither would notice a slip in the index.
  claim result == any id: Text {
    @statements.row((event.0, id))?.report is some(report)
      and report.added.by != not_by
      and (report.event == event.1 or report.when.other_event() == event.1)
  }

  @statements.all_with_key(it => it.event, event).any(row => row.value().report.added.by != not_by)
}

fn statement_rules(before: State, after: State, edit tx: Tx) {
  State { events, statements, .. } = after

  few_statements = statements.all_changes(
    before.statements,
    ((case, _), _, _) => statements.count_under(case) <= max_statements,
  )
  tx.guard_rule(
    "a case has at most 10,000 statements",
    few_statements,
    message: "A case can have at most 10,000 statements.",
  )

  reports_stay = statements.all_changes(
    before.statements,
    (_, was, now) => was is none or now?.report == was?.report,
  )
  kept_reports_stay = tx.keeps_rule("a statement is never reworded or removed", reports_stay)
  proved require kept_reports_stay

  moved_rightly = statements.all_changes(before.statements, (_, was, now) => {
    if was is some(earlier) and now is some(later) {
      may_move(tx, earlier, later.status)
    } else {
      true
    }
  })

  kept_moved_rightly =
    tx.keeps_rule("a statement's status changes only as its changer may", moved_rightly)
  proved require kept_moved_rightly

  rulings_stand = statements.all_old_rows(before.statements, statement => {
    access.is_supervisor(tx) or statement.decisions.all(it => it.status is not :accepted)
  })

  kept_rulings_stand =
    tx.keeps_rule("only a supervisor changes a statement that a supervisor accepted", rulings_stand)
  proved require kept_rulings_stand

  history_stays = statements.all_changes(before.statements, (_, was, now) => {
    if was is some(earlier) and now is some(later) {
      records_move(tx, earlier, later)
    } else {
      true
    }
  })

  kept_history_stays =
    tx.keeps_rule("each change of status is recorded, and no record is altered", history_stays)
  proved require kept_history_stays

  events_exist = statements.all_changes(before.statements, ((case, _), was, now) => {
    now?.report == was?.report
      or (now is some(statement) and statement.report.events().all(id => events.has((case, id))))
  })
    and events.all_changes(
      before.events,
      (key, _, _) => events.has(key) or not after.any_statement_names(key),
    )

  kept_events_exist = tx.keeps_rule("a statement's events are in its case", events_exist)
  proved require kept_events_exist

  starts_blank = statements.all_changes(before.statements, ((case, _), was, now) => {
    was is not none
      or (now is some(new)
        and new.report.added.is_of(tx)
        and after.is_current(case, new.report)
        and new.decisions.is_empty())
  })

  kept_starts_blank =
    tx.keeps_rule("a new statement is signed by its author, and has no decisions", starts_blank)
  proved require kept_starts_blank

  // There's no chronology without the events.
  if events_exist { chronology_rules(before, after, edit tx) }
}

fn chronology_rules(before: State, after: State, edit tx: Tx) {
  State { statements, .. } = after

  // This doesn't rely on the route's own search for a chain.
  is_consistent = statements.all_changes(before.statements, ((case, _), _, now) => {
    now?.status != :accepted or Chronology.of(after, case) is not none
  })

  kept_is_consistent =
    tx.keeps_rule("the accepted statements don't contradict each other", is_consistent)
  proved require kept_is_consistent

  starts_rightly = statements.all_changes(before.statements, ((case, id), was, now) => {
    if was is none and now is some(new) { after.is_first_status(case, id, new) } else { true }
  })

  kept_starts_rightly = tx.keeps_rule(
    "a new statement is accepted, or set aside for a chain that contradicts it",
    starts_rightly,
  )
  proved require kept_starts_rightly
}

fn may_move(tx: Tx, statement: Statement, to: Status) -> Bool {
  match (statement.status, to) {
    (:accepted | :set_aside, :withdrawn) => access.may_amend(tx, statement.report.added.by)
    (:set_aside, :accepted | :dismissed) => access.is_supervisor(tx)
    (from, _) => from == to
  }
}

// Whether `later` has all of `earlier`'s history, and one more decision, for its new status.
fn records_move(tx: Tx, earlier: Statement, later: Statement) -> Bool {
  later.contradicted == earlier.contradicted
    and later.status != earlier.status
    and later.decisions.last() is some(last)
    and later.decisions[..later.decisions.size - 1] == earlier.decisions
    and last.status == later.status
    and last.made.is_of(tx)
}

// Whether the report calls its events by their present titles.
fn State.is_current(self, case: Str, report: Report) -> Bool {
  @events.get((case, report.event))?.version() == report.event_version
    and if report.when.other_event() is some(other) {
      @events.get((case, other))?.version() == report.other_version
    } else {
      true
    }
}

fn State.is_first_status(self, case: Str, id: Str, new: Statement) -> Bool {
  match new.status {
    :accepted => new.contradicted.is_empty()
    :set_aside => new.contradicted.all(link => @statements.get((case, link))?.status == :accepted)
      and not chronology.can_all_be_true(self, case, new.contradicted + [id])
    :withdrawn | :dismissed => false
  }
}

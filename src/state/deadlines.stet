// Deadlines, and the rules about them.
part of state

const max_deadlines = 200

// A `Decision` whose status can only be withdrawn. Saved deadlines have this shape, so it stays.
pub data Withdrawal { reason: Remark, made: Stamp }

// The time that `source` allows from one event to another. It isn't evidence about either.
pub data Deadline {
  title: Title,
  source: Remark,
  start: Text,
  end: Text,
  term: Term,
  added: Stamp,
  withdrawal: Withdrawal? = none,
}

// Its withdrawal, if it has one, in the form that a statement's takes.
pub fn Deadline.decisions(self) -> List<Decision> {
  Withdrawal { reason, made } = @withdrawal else return []
  [Decision { status: :withdrawn, reason, made }]
}

pub data DeadlineIndexes { event: store.Index<Key> }

pub DeadlineIndexes is store.Indexes<Key, Deadline> {
  fn add_keys(edit self, key: Key, deadline: Deadline) {
    @event.add((key.0, deadline.start))
    @event.add((key.0, deadline.end))
  }
}

// Fails with 404 if there's no such deadline.
pub fn State.deadline(self, case: Str, id: Str) -> Deadline {
  error.found(@deadlines.get((case, id)))
}

// Whether a deadline in any status names the event. One by the member `not_by` doesn't count.
pub fn State.any_deadline_names(self, event: Key, not_by: Str? = none) -> Bool {
  // The rules and the routes both rely on this, so neither would notice a slip in the index.
  claim result == any id: Text {
    @deadlines.row((event.0, id)) is some(deadline)
      and deadline.added.by != not_by
      and (deadline.start == event.1 or deadline.end == event.1)
  }

  @deadlines.all_with_key(it => it.event, event).any(row => row.value().added.by != not_by)
}

fn deadline_rules(before: State, after: State, edit tx: Tx) {
  State { events, deadlines, .. } = after

  few_deadlines = deadlines.all_changes(
    before.deadlines,
    ((case, _), _, _) => deadlines.count_under(case) <= max_deadlines,
  )
  tx.guard_rule(
    "a case has at most 200 deadlines",
    few_deadlines,
    message: "A case can have at most 200 deadlines.",
  )

  deadlines_stay = deadlines.all_changes(before.deadlines, (_, was, now) => match (was, now) {
    (none, some(new)) => new.added.is_of(tx) and new.withdrawal is none
    (some(earlier), some(later)) => Deadline { ..later, withdrawal: earlier.withdrawal } == earlier
    (_, none) => false
  })

  kept_deadlines_stay = tx.keeps_rule(
    "a deadline is signed by its author, and never reworded or removed",
    deadlines_stay,
  )
  proved require kept_deadlines_stay

  withdrawn_rightly = deadlines.all_changes(before.deadlines, (_, was, now) => {
    if was is some(earlier) and now is some(later) {
      earlier.withdrawal is none
        and access.may_amend(tx, earlier.added.by)
        and later.withdrawal is some(withdrawal)
        and withdrawal.made.is_of(tx)
    } else {
      true
    }
  })

  kept_withdrawn_rightly = tx.keeps_rule(
    "only its author or a supervisor withdraws a deadline, which is signed and final",
    withdrawn_rightly,
  )
  proved require kept_withdrawn_rightly

  ends_exist = deadlines.all_changes(before.deadlines, ((case, _), was, now) => {
    if was is none and now is some(new) {
      new.start != new.end and events.has((case, new.start)) and events.has((case, new.end))
    } else {
      true
    }
  })
    and events.all_changes(
      before.events,
      (key, _, _) => events.has(key) or not after.any_deadline_names(key),
    )

  kept_ends_exist = tx.keeps_rule("a deadline names two events of its case", ends_exist)
  proved require kept_ends_exist
}

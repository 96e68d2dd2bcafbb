// What a title, a source or a reason may be, in any table.
part of state

// Saved text may show nothing, if it's from before that was refused.
pub type Title = Text
  where 1 <= it.char_count() <= 200 and not unicode.trim(it).is_empty(),
    "must be 1 to 200 characters, and not blank"

pub type Remark = Text
  where 1 <= it.char_count() <= 1_000 and not unicode.trim(it).is_empty(),
    "must be 1 to 1,000 characters, and not blank"

// What a request may send.
pub type NewTitle = Title where shows_something(it), "must be 1 to 200 characters, and not blank"

pub type NewRemark = Remark
  where shows_something(it), "must be 1 to 1,000 characters, and not blank"

// Whether it has a character that isn't white space, a control character or default ignorable.
fn shows_something(text: Str) -> Bool {
  text.chars.any(c => {
    not (c.is_space() or unicode.category(c) is :control or unicode.is_default_ignorable(c))
  })
}

// Whether each title, source and reason that a change adds shows something. Text that was saved
// before this rule may show nothing, and stays as it is.
fn new_text_shows(before: State, after: State) -> Bool {
  State { cases, events, statements, deadlines, .. } = after

  cases.all_new_values(before.cases, it => it.title, shows_something)
    and events.all_new_values(before.events, it => it.title, shows_something)
    and statements.all_new_values(before.statements, it => it.report.source, shows_something)
    and statements.all_changes(before.statements, (_, _, now) => {
      if now?.decisions.last() is some(last) { shows_something(last.reason) } else { true }
    })
    and deadlines.all_new_values(before.deadlines, it => it.title, shows_something)
    and deadlines.all_new_values(before.deadlines, it => it.source, shows_something)
    and deadlines.all_changes(before.deadlines, (_, _, now) => {
      if now?.withdrawal is some(withdrawal) { shows_something(withdrawal.reason) } else { true }
    })
}

// The routes that add, show and withdraw deadlines.
import error
import format
import json { Json }
import server/http { Created, Reply, Request, Response, SignedIn }
import server/verbs { Verbs }
import ./access
import ./chronology { Ranges }
import ./lateness { Findings, Verdict }
import ./requests { Reasoned, searching, ShortPaging }
import ./state { database, Deadline, NewRemark, NewTitle, Stamp, State, Withdrawal }
import ./term { Term }
import ./timing { date_text }
import ./views { DecisionView, StampView, StatementView }

pub fn add_routes(edit router: http.Router<Text>) {
  router.with(searching, group => group.write("POST /cases/:case/deadlines", add))
  router.read("GET /cases/:case/deadlines", list)
  router.read("GET /cases/:case/deadlines/:id", show)
  router.write("POST /cases/:case/deadlines/:id/withdraw", withdraw)
}

data NewDeadline is Json {
  title: NewTitle,
  source: NewRemark,
  start: Text,
  end: Text,
  term: format.Flat<Term>,
}

fn add(caller: SignedIn<Text>, request: Request, case: Str, new: NewDeadline) -> Response {
  database.write(request, caller, (state, tx) => {
    state.check_case_exists(case)
    NewDeadline { title, source, start, end, term } = new
    error.check(start != end, "a deadline needs two different events", code: "same_event")
    error.check(
      state.events.has((case, start)) and state.events.has((case, end)),
      "the deadline names an event that isn't in this case",
      code: "no_such_event",
    )

    id = tx.new_id()
    deadline = Deadline { title, source, start, end, term: term.value, added: Stamp.of(tx) }
    state.deadlines.insert((case, id), deadline)
    Created(judged(state, Ranges(state, case), id)).respond()
  })
}

data DeadlineList { deadlines: List<DeadlineView>, next: Text? }
DeadlineList is Json { writes_null = true }

fn list(_: SignedIn<Text>, request: Request, case: Str, paging: ShortPaging) -> DeadlineList {
  database.read(request, state => {
    state.check_case_exists(case)
    ranges = Ranges(state, case)
    rows = state.deadlines.all().under(case)
    page = rows.page(paging.from, paging.limit, ((_, id), _) => judged(state, ranges, id))
    DeadlineList { deadlines: page.items, next: page.next }
  })
}

fn show(_: SignedIn<Text>, request: Request, case: Str, id: Str) -> DeadlineView {
  database.read(request, state => judged(state, Ranges(state, case), id))
}

fn withdraw(
  caller: SignedIn<Text>,
  request: Request,
  case: Str,
  id: Str,
  given: Reasoned,
) -> Response {
  database.write(request, caller, (state, tx) => {
    var deadline = state.deadline(case, id)
    access.check_may_amend(tx, deadline.added.by)
    if deadline.withdrawal is not none {
      fail error.conflict("the deadline no longer stands", code: "wrong_status")
    }

    deadline.withdrawal = Withdrawal { reason: given.reason, made: Stamp.of(tx) }
    state.deadlines.put((case, id), deadline)
    http.json_of(200, view(state, case, id, none))
  })
}

type DeadlineStatus = standing | withdrawn

// A finding is null if nothing limits it, or if the deadline is withdrawn.
data DeadlineView {
  id: Text,
  title: Text,
  source: Text,
  start: Text,
  end: Text,
  term: format.Flat<Term>,
  added: StampView,
  status: DeadlineStatus,
  decisions: List<DecisionView>,
  verdict: Verdict?,
  due_earliest: Text?,
  due_latest: Text?,
  min_days_late: Int?,
  max_days_late: Int?,
  because: List<StatementView>,
}

DeadlineView is Json { writes_null = true }

fn judged(state: State, ranges: Ranges, id: Str) -> DeadlineView {
  case = ranges.chronology.case
  deadline = state.deadline(case, id)
  found = if deadline.withdrawal is none { lateness.judge(ranges, deadline) } else { none }
  view(state, case, id, found)
}

fn view(state: State, case: Str, id: Str, found: Findings?) -> DeadlineView {
  deadline = state.deadline(case, id)
  Deadline { title, source, start, end, term, added, withdrawal } = deadline
  DeadlineView {
    id,
    title,
    source,
    start,
    end,
    term: format.Flat(term),
    added: views.stamp_view(added),
    status: if withdrawal is none { :standing } else { :withdrawn },
    decisions: deadline.decisions().map(it => views.decision(it)),
    verdict: found?.verdict,
    due_earliest: found?.due.least.map(day => date_text(day)),
    due_latest: found?.due.most.map(day => date_text(day)),
    min_days_late: found?.days_late.least,
    max_days_late: found?.days_late.most,
    because: views.chain(state, case, found?.because else []),
  }
}

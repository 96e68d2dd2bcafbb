// The routes that add, show and withdraw statements.
import error
import json { Json }
import server/http { Created, Reply, Request, Response, SignedIn }
import server/verbs { Verbs }
import ./access
import ./chronology { Chronology }
import ./requests { Paging, Reasoned, searching }
import ./state { database, Decision, NewRemark, Report, Stamp, State, Statement }
import ./timing { Timing }
import ./views { StatementView }

pub fn add_routes(edit router: http.Router<Text>) {
  router.with(searching, group => group.write("POST /cases/:case/statements", add))
  router.read("GET /cases/:case/statements", list)
  router.read("GET /cases/:case/statements/:id", show)
  router.write("POST /cases/:case/statements/:id/withdraw", withdraw)
}

data NewStatement is Json { event: Text, when: Timing, source: NewRemark }

// A statement that can't fit is saved too, so it gets 201 like any other.
fn add(caller: SignedIn<Text>, request: Request, case: Str, new: NewStatement) -> Response {
  database.write(request, caller, (state, tx) => {
    state.check_case_exists(case)
    NewStatement { event, when, source } = new
    error.check(
      when.other_event() != event,
      "an event can't be timed from itself",
      code: "same_event",
    )
    report = Report {
      event,
      when,
      source,
      added: Stamp.of(tx),
      event_version: version_of(state, case, event),
      other_version: if when.other_event() is some(other) {
        version_of(state, case, other)
      } else {
        0
      },
    }

    statement = match Chronology(state, case).objection(report) {
      some(chain) => Statement { report, status: :set_aside, contradicted: chain }
      none => Statement { report, status: :accepted }
    }

    id = tx.new_id()
    state.statements.insert((case, id), statement)
    Created(views.statement(state, case, id)).respond()
  })
}

fn version_of(state: State, case: Str, event: Str) -> Size {
  found = state.events.get((case, event)) else fail error.bad_request(
    "the statement names an event that isn't in this case",
    code: "no_such_event",
  )

  found.version()
}

data StatementList { statements: List<StatementView>, next: Text? }
StatementList is Json { writes_null = true }

fn list(_: SignedIn<Text>, request: Request, case: Str, paging: Paging) -> StatementList {
  database.read(request, state => {
    state.check_case_exists(case)
    rows = state.statements.all().under(case)
    page = rows.page(paging.from, paging.limit, ((_, id), _) => views.statement(state, case, id))
    StatementList { statements: page.items, next: page.next }
  })
}

fn show(_: SignedIn<Text>, request: Request, case: Str, id: Str) -> StatementView {
  database.read(request, state => views.statement(state, case, id))
}

fn withdraw(
  caller: SignedIn<Text>,
  request: Request,
  case: Str,
  id: Str,
  given: Reasoned,
) -> Response {
  database.write(request, caller, (state, tx) => {
    statement = state.statement(case, id)
    access.check_may_amend(tx, statement.report.added.by)
    if statement.status is not (:accepted | :set_aside) {
      fail error.conflict("the statement no longer stands", code: "wrong_status")
    }

    access.check_may_undo_rulings(tx, statement)
    state.decide(case, id, Decision {
      status: :withdrawn,
      reason: given.reason,
      made: Stamp.of(tx),
    })

    http.json_of(200, views.statement(state, case, id))
  })
}

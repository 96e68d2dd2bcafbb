// The routes that add and show statements.
import error
import json { Json }
import server/http { Created, Reply, Request, Response, SignedIn }
import server/verbs { Verbs }
import ./chronology { Chronology }
import ./state { database, Remark, Report, Stamp, State, Statement, Status }
import ./timing { Timing }

pub fn add_routes(edit router: http.Router<Text>) {
  router.write("POST /cases/:case/statements", add)
}

data NewStatement is Json { event: Text, when: Timing, source: Remark }

// A statement that can't fit is saved too, so it gets 201 like any other.
fn add(caller: SignedIn<Text>, request: Request, case: Str, new: NewStatement) -> Response {
  database.write(request, caller, (state, tx) => {
    _ = state.case(case)
    report = Report { event: new.event, when: new.when, source: new.source, added: Stamp.of(tx) }
    error.check(
      report.when.other_event() != report.event,
      "an event can't be timed from itself",
      code: "same_event",
    )
    error.check(
      report.events().all(event => state.events.has((case, event))),
      "the statement names an event that isn't in this case",
      code: "no_such_event",
    )

    statement = match Chronology(state, case).objection(report) {
      some(chain) => Statement { report, status: :set_aside, contradicted: chain }
      none => Statement { report, status: :accepted }
    }

    id = tx.new_id()
    state.statements.insert((case, id), statement)
    Created(StatementView { id, status: statement.status, contradicted: statement.contradicted })
      .respond()
  })
}

data StatementView is Json { id: Text, status: Status, contradicted: List<Text> }

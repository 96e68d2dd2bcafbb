// The routes that list the statements that are set aside, and let a supervisor settle them.
import error
import json { Json }
import server/http { Request, Response, SignedIn }
import server/verbs { Verbs }
import ./access { check_is_supervisor, Supervisor }
import ./chronology { Chronology }
import ./requests { Reasoned, searching, ShortPaging }
import ./state { database, Decision, Key, NewRemark, Stamp, State, Statement, Status }
import ./views { StatementView }

pub fn add_routes(edit router: http.Router<Text>) {
  router.read("GET /cases/:case/conflicts", list)
  router.with(searching, group => group.write("POST /cases/:case/statements/:id/accept", accept))
  router.write("POST /cases/:case/statements/:id/dismiss", dismiss)
}

// `chain` is what the statement contradicts today, which may not be what it was set aside for.
data Conflict is Json { statement: StatementView, fits_now: Bool, chain: List<StatementView> }

data ConflictList { conflicts: List<Conflict>, next: Text? }
ConflictList is Json { writes_null = true }

fn list(_: SignedIn<Text>, request: Request, case: Str, paging: ShortPaging) -> ConflictList {
  database.read(request, state => {
    state.check_case_exists(case)
    chronology = Chronology(state, case)
    rows = state.statements.all_with_key(it => it.status, (case, Status.set_aside.name))
    page = rows.page(paging.from, paging.limit, ((_, id), statement) => {
      chain = chronology.objection(statement.report)
      Conflict {
        statement: views.statement(state, case, id),
        fits_now: chain is none,
        chain: views.chain(state, case, chain else []),
      }
    })

    ConflictList { conflicts: page.items, next: page.next }
  })
}

// `withdraw` has the ids of the accepted statements that give way to this one.
data Acceptance is Json { reason: NewRemark, withdraw: List<Text> = [] }

data StillContradicted is Json { error: Text, message: Text, chain: List<StatementView> }

fn accept(by: Supervisor, request: Request, case: Str, id: Str, given: Acceptance) -> Response {
  database.write(request, by.caller, (state, tx) => {
    check_is_supervisor(tx)
    statement = waiting(state, case, id)
    (reason, made) = (given.reason, Stamp.of(tx))
    give_way(edit state, case, given.withdraw, Decision { status: :withdrawn, reason, made })

    // A 409 discards the withdrawals too.
    if Chronology(state, case).objection(statement.report) is some(chain) {
      refusal = StillContradicted {
        error: "still_contradicted",
        message: "the statement would still contradict this chain, so nothing was changed",
        chain: views.chain(state, case, chain),
      }

      return http.json(409, json.encode(refusal))
    }

    state.decide(case, id, Decision { status: :accepted, reason, made })
    http.json_of(200, views.statement(state, case, id))
  })
}

// Withdraws each of the losers. Fails unless they're all accepted, and none is listed twice.
fn give_way(edit state: State, case: Str, losers: [Text], withdrawal: Decision) {
  require withdrawal.status is :withdrawn
  claim only_gave_way(old state, state, case, withdrawal)

  for loser in losers {
    if state.statements.get((case, loser))?.status != :accepted {
      fail error.conflict("only this case's accepted statements can give way", code: "wrong_status")
    }

    state.decide(case, loser, withdrawal)
  }
}

// Whether all that's changed is that some of the case's accepted statements have that decision.
spec fn only_gave_way(before: State, after: State, case: Str, withdrawal: Decision) -> Bool {
  every key: Key {
    identical(after.statements.row(key), before.statements.row(key))
      or (key.0 == case
        and before.statements.row(key) is some(was)
        and was.status is :accepted
        and after.statements.row(key) is some(now)
        and now.follows(was, withdrawal))
  }
}

fn dismiss(by: Supervisor, request: Request, case: Str, id: Str, given: Reasoned) -> Response {
  database.write(request, by.caller, (state, tx) => {
    check_is_supervisor(tx)
    _ = waiting(state, case, id)
    state.decide(case, id, Decision {
      status: :dismissed,
      reason: given.reason,
      made: Stamp.of(tx),
    })

    http.json_of(200, views.statement(state, case, id))
  })
}

// Fails unless the statement is waiting to be settled.
fn waiting(state: State, case: Str, id: Str) -> Statement {
  statement = state.statement(case, id)
  if statement.status is not :set_aside {
    fail error.conflict("the statement isn't set aside", code: "wrong_status")
  }

  statement
}

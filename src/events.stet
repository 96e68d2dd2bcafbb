// The routes that add, show and correct a case's events.
import error
import json { Json }
import server/http { Created, Reply, Request, Response, SignedIn }
import server/verbs { Verbs }
import ./access
import ./chronology { Chronology }
import ./state { database, Event, NewTitle, Stamp }
import ./timing { date_text }
import ./views { RenamingView, StatementView }

pub fn add_routes(edit router: http.Router<Text>) {
  router.write("POST /cases/:case/events", add)
  router.read("GET /cases/:case/events/:id", show)
  router.write("PATCH /cases/:case/events/:id", rename)
  router.write("DELETE /cases/:case/events/:id", delete)
}

data Titled is Json { title: NewTitle }
data EventName is Json { id: Text, title: Text }

fn add(caller: SignedIn<Text>, request: Request, case: Str, new: Titled) -> Response {
  database.write(request, caller, (state, tx) => {
    state.check_case_exists(case)
    id = tx.new_id()
    state.events.insert((case, id), Event { title: new.title, added: Stamp.of(tx) })
    Created(EventName { id, title: new.title }).respond()
  })
}

// Each `because` is a chain of statements that's enough to set that limit.
data EventDetails {
  id: Text,
  title: Text,
  renamings: List<RenamingView>,
  earliest: Text?,
  latest: Text?,
  earliest_because: List<StatementView>,
  latest_because: List<StatementView>,
}

EventDetails is Json { writes_null = true }

fn show(_: SignedIn<Text>, request: Request, case: Str, id: Str) -> EventDetails {
  database.read(request, state => {
    event = state.event(case, id)
    found = Chronology(state, case).explain(none, id)
    EventDetails {
      id,
      title: event.title,
      renamings: event.renamings.map(renaming => views.renaming(renaming)),
      earliest: found.days.least.map(day => date_text(day)),
      latest: found.days.most.map(day => date_text(day)),
      earliest_because: views.chain(state, case, found.least_because),
      latest_because: views.chain(state, case, found.most_because),
    }
  })
}

fn rename(caller: SignedIn<Text>, request: Request, case: Str, id: Str, new: Titled) -> Response {
  database.write(request, caller, (state, tx) => {
    state.check_case_exists(case)
    event = state.event(case, id)
    access.check_may_amend(tx, event.added.by)
    if new.title != event.title {
      if not access.may_change_meaning(tx, state, (case, id)) {
        fail error.forbidden(
          "someone else's statement or deadline names this event, so ask a supervisor to rename it",
          code: "shared_event",
        )
      }

      if event.version() >= access.renaming_limit(tx) {
        fail error.conflict("this event has been renamed too often", code: "too_many_renamings")
      }

      state.events.put((case, id), event.renamed(new.title, Stamp.of(tx)))
    }

    http.json_of(200, EventName { id, title: new.title })
  })
}

fn delete(caller: SignedIn<Text>, request: Request, case: Str, id: Str) -> Response {
  database.write(request, caller, (state, tx) => {
    state.check_case_exists(case)
    access.check_may_amend(tx, state.event(case, id).added.by)
    if state.any_statement_names((case, id)) {
      fail error.conflict("a statement names this event", code: "in_use")
    }

    if state.any_deadline_names((case, id)) {
      fail error.conflict("a deadline names this event", code: "in_use")
    }

    state.events.remove((case, id))
    http.empty(204)
  })
}

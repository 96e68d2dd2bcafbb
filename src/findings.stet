// The routes that say why an event has its range, and how two events are ordered.
import json { Json }
import server/http { Request, SignedIn }
import server/verbs { Verbs }
import ./chronology { Chronology }
import ./network { Order }
import ./state { database }
import ./timing { date_text }
import ./views { RenamingView, StatementView }

pub fn add_routes(edit router: http.Router<Text>) {
  router.read("GET /cases/:case/events/:id", show_event)
  router.read("GET /cases/:case/order", show_order)
}

// Each `because` is a chain of statements that's enough to set that limit.
data EventFindings {
  id: Text,
  title: Text,
  renamings: List<RenamingView>,
  earliest: Text?,
  latest: Text?,
  earliest_because: List<StatementView>,
  latest_because: List<StatementView>,
}

EventFindings is Json { writes_null = true }

fn show_event(_: SignedIn<Text>, request: Request, case: Str, id: Str) -> EventFindings {
  database.read(request, state => {
    event = state.event(case, id)
    found = Chronology(state, case).explain(none, id)
    EventFindings {
      id,
      title: event.title,
      renamings: event.renamings.map(renaming => views.renaming(renaming)),
      earliest: found.days.least.map(day => date_text(day)),
      latest: found.days.most.map(day => date_text(day)),
      earliest_because: views.chain(state, case, found.least_because),
      latest_because: views.chain(state, case, found.most_because),
    }
  })
}

data Pair is http.Query { first: Text, second: Text }

// `order` is where the first event stands, and the days are those from the first to the second.
data OrderFindings {
  order: Order,
  min_days: Int?,
  max_days: Int?,
  min_because: List<StatementView>,
  max_because: List<StatementView>,
}

OrderFindings is Json { writes_null = true }

fn show_order(_: SignedIn<Text>, request: Request, case: Str, pair: Pair) -> OrderFindings {
  database.read(request, state => {
    for id in [pair.first, pair.second] { state.check_event_exists(case, id) }
    chronology = Chronology(state, case)
    found = chronology.explain(pair.first, pair.second)
    OrderFindings {
      order: chronology.order(pair.first, pair.second),
      min_days: found.days.least,
      max_days: found.days.most,
      min_because: views.chain(state, case, found.least_because),
      max_because: views.chain(state, case, found.most_because),
    }
  })
}

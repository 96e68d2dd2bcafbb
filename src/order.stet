// The route that says how two events are ordered, and why.
import json { Json }
import server/http { Request, SignedIn }
import server/verbs { Verbs }
import ./chronology { Chronology }
import ./network { Order }
import ./state { database }
import ./views { StatementView }

pub fn add_routes(edit router: http.Router<Text>) { router.read("GET /cases/:case/order", show) }

data Pair is http.Query { first: Text, second: Text }

// `order` is where the first event stands, and the days are those from the first to the second.
data OrderView {
  order: Order,
  min_days: Int?,
  max_days: Int?,
  min_because: List<StatementView>,
  max_because: List<StatementView>,
}

OrderView is Json { writes_null = true }

fn show(_: SignedIn<Text>, request: Request, case: Str, pair: Pair) -> OrderView {
  database.read(request, state => {
    for id in [pair.first, pair.second] { state.check_event_exists(case, id) }
    chronology = Chronology(state, case)
    found = chronology.explain(pair.first, pair.second)
    OrderView {
      order: chronology.order(pair.first, pair.second),
      min_days: found.days.least,
      max_days: found.days.most,
      min_because: views.chain(state, case, found.least_because),
      max_because: views.chain(state, case, found.most_because),
    }
  })
}

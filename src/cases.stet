// The routes that open, list and show cases.
import json { Json }
import server/http { Created, Reply, Request, Response, SignedIn }
import server/verbs { Verbs }
import ./chronology { Chronology, Entry }
import ./requests { Paging }
import ./state { Case, database, Stamp, Status, NewTitle }
import ./timing { date_text }

pub fn add_routes(edit router: http.Router<Text>) {
  router.write("POST /cases", open)
  router.read("GET /cases", list)
  router.read("GET /cases/:case", show)
}

data NewCase is Json { title: NewTitle }
data CaseName is Json { id: Text, title: Text }

fn open(caller: SignedIn<Text>, request: Request, new: NewCase) -> Response {
  database.write(request, caller, (state, tx) => {
    id = tx.new_id()
    state.cases.insert(id, Case { title: new.title, opened: Stamp.of(tx) })
    Created(CaseName { id, title: new.title }).respond()
  })
}

data CaseList { cases: List<CaseName>, next: Text? }
CaseList is Json { writes_null = true }

fn list(_: SignedIn<Text>, request: Request, paging: Paging) -> CaseList {
  database.read(request, state => {
    page = state.cases.all()
      .reversed()
      .page(paging.from, paging.limit, (id, case) => CaseName { id, title: case.title })
    CaseList { cases: page.items, next: page.next }
  })
}

// A date is null if the accepted statements set no limit on that side, and `step` if none of them
// names the event.
data EventView { id: Text, title: Text, earliest: Text?, latest: Text?, step: Int? }
EventView is Json { writes_null = true }

data CaseView is Json { id: Text, title: Text, events: List<EventView>, conflicts: Int }

fn show(_: SignedIn<Text>, request: Request, case: Str) -> CaseView {
  database.read(request, state => {
    title = state.case(case).title
    var events = List<EventView>()
    for Entry { event, days, step } in Chronology(state, case).entries() {
      events.push(EventView {
        id: event,
        title: state.event(case, event).title,
        earliest: days.least.map(day => date_text(day)),
        latest: days.most.map(day => date_text(day)),
        step,
      })
    }

    conflicts = state.statements.count_by(it => it.status, (case, Status.set_aside.name))
    CaseView { id: case, title, events, conflicts }
  })
}

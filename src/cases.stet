// The routes that open and list cases.
import json { Json }
import server/http { Created, Reply, Request, Response, SignedIn }
import server/verbs { Verbs }
import ./state { Case, database, Stamp, Title }

pub fn add_routes(edit router: http.Router<Text>) { router.write("POST /cases", open) }

data NewCase is Json { title: Title }
data CaseView is Json { id: Text, title: Text }

fn open(caller: SignedIn<Text>, request: Request, new: NewCase) -> Response {
  database.write(request, caller, (state, tx) => {
    id = tx.new_id()
    state.cases.insert(id, Case { title: new.title, opened: Stamp.of(tx) })
    Created(CaseView { id, title: new.title }).respond()
  })
}

// The routes by which a member chooses a password.
import json { Json }
import server/http { Anyone, NoLimit, Request, Response, SignedIn }
import server/members
import server/password_reset
import server/verbs { Verbs }
import ./codes
import ./password_history { Typed }
import ./state { database }
import ./views

pub fn add_routes(edit router: http.Router<Text>) {
  // These hash passwords, so they get a longer time limit.
  router.with(members.slow, group => {
    group.write("POST /join", join)
    group.write("POST /password", change_password)
  })
}

data Joining is Json { code: Text, password: Typed }

// server/members limits the rate of this.
fn join(_: Anyone<NoLimit>, request: Request, joining: Joining) -> Response {
  claim if succeeds { codes.use_up returned _ }

  Joining { code, password } = joining
  considered = password_history.consider_for_code(password, code)
  password_reset.finish(request, code, password.password(), database, (draft, member) => {
    codes.use_up(edit draft.state, draft.tx, member.id)
    candidate = considered else panic("a code that didn't work a moment ago doesn't now")
    password_history.choose(edit draft.state, member.id, candidate)
    http.empty(204)
  })
}

data PasswordChange is Json { old_password: Typed, password: Typed }

fn change_password(caller: SignedIn<Text>, request: Request, form: PasswordChange) -> Response {
  candidate =
    password_history.consider_for_caller(form.password, request, caller, form.old_password)
  (present, wanted) = (form.old_password.password(), form.password.password())
  members.new_password(request, caller, present, wanted, database, (draft, member) => {
    password_history.choose(edit draft.state, member.id, candidate)
    password_history.check_within_limit(draft.state, member.id)
    http.json_of(200, views.member(member))
  })
}

// The routes by which a member chooses a password. Each makes its checks in the order that they're
// numbered. Hashing is too slow for a change, so all of it comes first.
import error
import json { Json }
import server/http { Anyone, NoLimit, Request, Response, SignedIn }
import server/members
import server/password_reset
import server/verbs { Verbs }
import ./codes
import ./password_history { Typed }
import ./state { database, PasswordHistory }
import ./views

pub fn add_routes(edit router: http.Router<Text>) {
  // These hash passwords, so they get a longer time limit.
  router.with(members.slow, group => {
    group.write("POST /join", join)
    group.write("POST /password", change_password)
  })
}

data Joining is Json { code: Text, password: Typed }

// server/members limits the rate of this.
fn join(_: Anyone<NoLimit>, request: Request, joining: Joining) -> Response {
  claim if succeeds { codes.use_up returned _ }

  Joining { code, password } = joining

  // 1. The code is live, so that a stranger can't have the server hash anything. The library makes
  // the refusal, since it can tell a bad code (403) from a repeat of a request that worked (409).
  if not password_reset.is_valid_code(code, database) {
    return password_reset.finish(request, code, password.password(), database, (_, _) => {
      fail error.forbidden(code: "bad_code")
    })
  }

  // 2. The password isn't too short, too long or too common (400).
  hash = password.check_and_hash()
  candidate = password_history.compare(password, hash, history_for(code))
  password_reset.finish(request, code, password.password(), database, (draft, member) => {
    // 3. The code's holder is still an admin (403).
    codes.use_up(edit draft.state, draft.tx, member.id)

    // 4. The password isn't barred (400).
    password_history.choose(edit draft.state, member.id, candidate)
    http.empty(204)
  })
}

fn history_for(code: Str) -> PasswordHistory {
  state = database.state()

  // An earlier build didn't record its codes, but their members have nothing barred.
  member = codes.member_for(state, code) else return PasswordHistory {}
  state.passwords_of(member)
}

data PasswordChange is Json { old_password: Typed, password: Typed }

fn change_password(caller: SignedIn<Text>, request: Request, form: PasswordChange) -> Response {
  (present, wanted) = (form.old_password.password(), form.password.password())

  // 1. The new password isn't too short, too long or too common (400).
  hash = form.password.check_and_hash()

  // 2. The present one is right (403), so that a stolen session isn't enough to start comparing.
  members.confirm_password(request, caller, present, database)
  history = database.state().passwords_of(caller.id)
  candidate = password_history.compare(form.password, hash, history)

  // An earlier build didn't record the present password, and this is the last chance to.
  unrecorded: Text? = if history.hashes.is_empty() { form.old_password.hash() } else { none }
  members.new_password(request, caller, present, wanted, database, (draft, member) => {
    if unrecorded is some(earlier) {
      password_history.record(edit draft.state, member.id, earlier)
    }

    // 3. The new one isn't barred (400).
    password_history.choose(edit draft.state, member.id, candidate)

    // 4. They haven't had too many (409).
    password_history.check_within_limit(draft.state, member.id)
    http.json_of(200, views.member(member))
  })
}

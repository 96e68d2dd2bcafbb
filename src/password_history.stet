// Remembers each member's passwords, so that a readmission can bar them for good. server/members
// keeps only the present one, and doesn't show its hash, so each is hashed again here in the same
// way. Hashing is too slow for a change, so a route gets a `Candidate` before its change, and calls
// `choose` inside it.
import error
import format
import server/account
import server/http { Request, SignedIn }
import server/members
import server/password_reset
import ./codes
import ./state { database, PasswordHistory, State }

// Each barred password costs a hash at every later choice. With no limit, a thief could add so many
// that their victim could never rejoin, and forgetting the oldest would let a thief unbar those.
const max_passwords = 200

// A password from a request. It's like an `account.Password`, but this module can read it.
pub type Typed { text: Text }

pub Typed is format.Password {
  fn typed(take text: Text) -> Typed { Typed { text } }
  fn told_to(self, _test: format.ForATest) -> Str { @text }
}

pub fn Typed.password(self) -> account.Password { account.Password(@text) }

// Fails with 400 if it's too short, too long or too common, as server/members would.
fn Typed.hash(self) -> Text { account.check_and_hash(@text, account.PasswordRules {}) }

// A new password: what to record if it's chosen, and whether it's one of the barred passwords that
// it was compared with.
pub type Candidate { hashes: List<Text>, compared_with: List<Text>, is_barred: Bool }

fn consider(password: Typed, hash: Str, history: PasswordHistory) -> Candidate {
  // This tries them all, so that the time it takes doesn't tell a guesser whether one matched.
  matches = history.barred().count(barred => {
    account.any_unthrottled_check("member", barred, password.text) is not none
  })

  Candidate { hashes: [hash], compared_with: history.barred(), is_barred: matches > 0 }
}

// Returns none if the code doesn't work, so that a stranger can't have the server hash anything.
pub fn consider_for_code(password: Typed, code: Str) -> Candidate? {
  if not password_reset.is_valid_code(code, database) { return none }

  hash = password.hash()
  state = database.state()

  // An earlier build didn't record its codes, but their members have nothing barred.
  history = codes.member_for(state, code).map(id => state.passwords_of(id)) else PasswordHistory {}
  consider(password, hash, history)
}

// Fails with 403 if `present` is wrong, so that a stolen session isn't enough to start comparing.
pub fn consider_for_caller(
  password: Typed,
  request: Request,
  caller: SignedIn<Text>,
  present: Typed,
) -> Candidate {
  hash = password.hash()
  members.confirm_password(request, caller, present.password(), database)
  history = database.state().passwords_of(caller.id)
  var candidate = consider(password, hash, history)

  // An earlier build didn't record the present password, and this is the last chance to.
  if history.hashes.is_empty() { candidate.hashes.insert(0, account.hash(present.text)) }
  candidate
}

// Records the member's new password. Fails with 400 if it's barred.
pub fn choose(edit state: State, member: Str, candidate: Candidate) {
  var history = state.passwords_of(member)
  if candidate.compared_with != history.barred() {
    panic("a readmission ends the code or the session that a password is being chosen with")
  }

  error.check(
    not candidate.is_barred,
    "you had that password before you were readmitted, so choose one that you haven't used",
    code: "bad_password",
  )

  history.hashes += candidate.hashes
  state.passwords.put(member, history)
}

// Fails with 409 if the member has chosen too many passwords. Joining doesn't ask, since each code
// takes an admin.
pub fn check_within_limit(state: State, member: Str) {
  if state.passwords_of(member).hashes.size > max_passwords {
    fail error.conflict(
      "you've had too many passwords to change it yourself, so ask an admin for a reset",
      code: "too_many_passwords",
    )
  }
}

// Bars every password that the member has had.
pub fn bar_all(edit state: State, member: Str) {
  history = state.passwords_of(member)
  state.passwords.put(member, PasswordHistory { ..history, barred_count: history.hashes.size })
}

// Remembers each member's passwords, so that a readmission can bar them for good. server/members
// keeps only the present one, and doesn't show its hash, so each is hashed again here in the same
// way. Hashing is too slow for a change, so a route gets a `Candidate` before its change, and calls
// `choose` inside it.
import error
import format
import server/account
import ./state { PasswordHistory, State }

// Each barred password costs a hash at every later choice. With no limit, a thief could add so many
// that their victim could never rejoin, and forgetting the oldest would let a thief unbar those.
const max_passwords = 200

// A password from a request. It's like an `account.Password`, but this module can read it.
pub type Typed { text: Text }

pub Typed is format.Password {
  fn typed(take text: Text) -> Typed { Typed { text } }
  fn told_to(self, _test: format.ForATest) -> Str { @text }
}

pub fn Typed.password(self) -> account.Password { account.Password(@text) }

pub fn Typed.hash(self) -> Text { account.hash(@text) }

// Fails with 400 if it's too short, too long or too common, as server/members would.
pub fn Typed.check_and_hash(self) -> Text {
  account.check_and_hash(@text, account.PasswordRules {})
}

// A new password's hash, and whether it's one of the barred passwords that it was compared with.
pub type Candidate { hash: Text, compared_with: List<Text>, is_barred: Bool }

// Nothing here slows a guesser down, so call it only for someone who has given a live code or the
// member's present password.
pub fn compare(password: Typed, hash: Str, history: PasswordHistory) -> Candidate {
  // This tries them all, so that the time it takes doesn't tell a guesser whether one matched.
  matches = history.barred().count(barred => {
    account.any_unthrottled_check("member", barred, password.text) is not none
  })

  Candidate { hash, compared_with: history.barred(), is_barred: matches > 0 }
}

// Records the member's new password. Fails with 400 if it's barred.
pub fn choose(edit state: State, member: Str, candidate: Candidate) {
  if candidate.compared_with != state.passwords_of(member).barred() {
    panic("a readmission ends the code or the session that a password is being chosen with")
  }

  error.check(
    not candidate.is_barred,
    "you had that password before you were readmitted, so choose one that you haven't used",
    code: "bad_password",
  )

  record(edit state, member, candidate.hash)
}

// Adds a password to the member's history, without asking whether it's barred.
pub fn record(edit state: State, member: Str, hash: Str) {
  var history = state.passwords_of(member)
  history.hashes.push(hash)
  state.passwords.put(member, history)
}

// Fails with 409 if the member has chosen too many passwords. Joining doesn't ask, since each code
// takes an admin.
pub fn check_within_limit(state: State, member: Str) {
  if state.passwords_of(member).hashes.size > max_passwords {
    fail error.conflict(
      "you've had too many passwords to change it yourself, so ask an admin for a reset",
      code: "too_many_passwords",
    )
  }
}

// Bars every password that the member has had.
pub fn bar_all(edit state: State, member: Str) {
  history = state.passwords_of(member)
  state.passwords.put(member, PasswordHistory { ..history, barred_count: history.hashes.size })
}

// The codes that members join with. server/password_reset knows whether one is live. This module
// keeps the rest: which admin holds it, and whose it is.
import error
import sha256
import server/auth
import server/http { Created, Reply, Request, Response, Staff }
import server/members { Member }
import server/password_reset
import server/saved_state { Tx }
import ./access { Role }
import ./state { database, PasswordHistory, State }
import ./views

// In one change, calls `prepare` and gives the admin a code for the member whom it returns. That
// member must have no password, and whoever has the code can choose one.
pub inline fn hand_out(
  admin: Staff<Text>,
  request: Request,
  prepare: fn(edit State, edit Tx) -> Member fails error.Error,
) -> Response {
  code = auth.new_token()
  response = database.write(request, admin, (state, tx) => {
    member = prepare(edit state, edit tx)
    invited =
      password_reset.invite_by_hand(edit tx, member.name, code, members.as_staff(admin), database)
    state.code_holders.put(invited.id, tx.user_id)
    history = state.passwords_of(invited.id)
    state.passwords.put(invited.id, PasswordHistory { ..history, code_hash: code.hash })

    // A proof can't see that the library leaves their role alone.
    if access.may_hold_code(tx, member.id) { panic("no code is made for an admin's account") }
    Created(views.member(invited)).respond()
  })

  response.with_token("code", code)
}

// Returns the id of the member whose latest code it is, or none if an earlier build made it.
// server/password_reset says that only once the password is being saved.
pub fn member_for(state: State, code: Str) -> Text? {
  code_hash = sha256.sha256(code)
  for row in state.passwords.all() {
    if row.value().code_hash == code_hash { return row.key() }
  }

  none
}

// Fails with 403 unless the admin who holds the member's code still may.
pub fn use_up(edit state: State, tx: Tx, member: Str) {
  // A code is used only if it's known who holds it, and they're still an admin of this office.
  claim succeeds
    == ((old state.code_holders).row(member) is some(holder)
      and tx.members.get(holder) is some(admin)
      and admin.role >= Role.admin.rank
      and not admin.disabled)

  if not (state.code_holders.get(member) is some(holder) and access.may_hold_code(tx, holder)) {
    fail error.forbidden("ask an admin for a new code", code: "bad_code")
  }

  state.code_holders.remove(member)
}

// A thief may have the codes that a former admin was given, and promoting them would revive those.
pub fn end_all_held_by(edit state: State, holder: Str) {
  claim every member: Text {
    state.code_holders.row(member)
      == if (old state.code_holders).row(member) == holder {
        none
      } else {
        (old state.code_holders).row(member)
      }
  }

  for member in state.code_holders.all().keys() {
    if state.code_holders.get(member) == holder { state.code_holders.remove(member) }
  }
}

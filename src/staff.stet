// The routes that list and manage the office's staff. An admin's account can come from the
// settings, and admins invite the rest. An account is disabled and never removed, so that what its
// owner said keeps their name.
import error
import json { Json }
import server/account
import server/http { Request, Response, SignedIn, Staff }
import server/members { Member }
import server/saved_state { Tx }
import server/verbs { Verbs }
import ./access { Role }
import ./codes
import ./password_history
import ./state { database, PasswordHistory }
import ./views { MemberView }

pub fn add_routes(edit router: http.Router<Text>) {
  router.read("GET /staff", list)
  router.write("POST /staff", invite)
  router.write("PATCH /staff/:id", change)
  router.write("POST /staff/:id/reset", reset)
  router.write("POST /staff/:id/readmit", readmit)
}

// Adds the admin whom the settings name, unless that was done before.
pub fn add_admin_from_settings() {
  // If the setting is missing or bad, the next call says so, and only if it's needed.
  hashed: Text? = account.hash_env_password("ADMIN_PASSWORD", account.PasswordRules {}) catch _ {
    none
  }

  members.add_admin_from_env_with(
    "ADMIN_NAME",
    "ADMIN_PASSWORD",
    database,
    Role.admin.rank,
    (draft, admin) => {
      hash = hashed else fail error.other("the admin's password couldn't be hashed")
      draft.state.passwords.insert(admin.id, PasswordHistory { hashes: [hash] })
    },
  )
}

data StaffView is Json { staff: List<MemberView> }

fn list(_: SignedIn<Text>) -> StaffView {
  StaffView { staff: database.members().list().items.map(member => views.member(member)) }
}

data Invitee is Json { name: Text }

// The admin hands the code over, and the invitee chooses their own password with it.
fn invite(admin: Staff<Text>, request: Request, invitee: Invitee) -> Response {
  codes.hand_out(admin, request, (_, tx) => {
    // This fails with 409 if any member has the name.
    members.add_account(edit tx, invitee.name, members.no_password(), database).to_member()
  })
}

// For a forgotten password. The member's sessions end, and they join again with the new code.
fn reset(admin: Staff<Text>, request: Request, id: Str) -> Response {
  codes.hand_out(admin, request, (_, tx) => {
    member = clear_password(edit tx, admin, id)
    if member.disabled {
      fail error.conflict("they're shut out, so readmit them instead", code: "shut_out")
    }

    member
  })
}

// For a stolen password. It's one change, so they're never enabled with the password that they had.
fn readmit(admin: Staff<Text>, request: Request, id: Str) -> Response {
  codes.hand_out(admin, request, (state, tx) => {
    member = clear_password(edit tx, admin, id)
    if not member.disabled {
      fail error.conflict("they aren't shut out, so reset them instead", code: "not_shut_out")
    }

    members.enable(edit tx, id, members.as_staff(admin), database)
    codes.end_all_held_by(edit state, member.id)
    password_history.bar_all(edit state, id)
    member
  })
}

// Ends the member's password, sessions and code, and returns them as they were. Fails for an admin.
fn clear_password(edit tx: Tx, admin: Staff<Text>, id: Str) -> Member {
  member = error.found(tx.members.get(id))
  members.set_password(edit tx, id, members.no_password(), members.as_staff(admin), database)
  member
}

data MemberChange is Json { role: Role?, disabled: Bool? }

fn change(admin: Staff<Text>, request: Request, id: Str, wanted: MemberChange) -> Response {
  // Admins may change each other, so that one who leaves can be shut out, but an admin who changed
  // their own account could leave the office with none.
  if id == admin.id {
    fail error.forbidden("ask another admin to do that", code: "own_account")
  }

  database.write(request, admin, (_, tx) => {
    permission = members.allowed_by_app()
    if wanted.role is some(role) {
      members.set_role(edit tx, id, role.rank, permission, database)
    }

    match wanted.disabled {
      some(true) => members.disable(edit tx, id, permission, database)
      some(false) => members.enable(edit tx, id, permission, database)
      none => {}
    }

    http.json_of(200, views.member(error.found(tx.members.get(id))))
  })
}

// Who may do what. Everyone who can sign in is on the office's staff, and sees every case.
import error
import server/saved_state { Tx }
import server/verbs
import ./state { Key, max_renamings, State, Statement }

const supervisor_rank = 1

// Each role may do all that the ones above it may. `rank` is the role that server/members stores.
pub table Role | rank: Int {
  caseworker   | 0
  supervisor   | supervisor_rank
  admin        | 2
}

pub fn Role.of_rank(rank: Int) -> Role {
  Role.all.first_where(role => role.rank == rank) else panic("every member is given a Role's rank")
}

// The caller of a route that's for supervisors and the admin.
pub type Supervisor = verbs.HasRole<Text, supervisor_rank>

pub fn is_supervisor(tx: Tx) -> Bool { tx.role >= supervisor_rank }

// A `Supervisor` route has tested this already, but a proof only sees what its change tests.
pub fn check_is_supervisor(tx: Tx) {
  if not is_supervisor(tx) { fail error.forbidden() }
}

// An admin could use a code themselves, so it mustn't outlast their role.
pub fn may_hold_code(tx: Tx, admin: Str) -> Bool {
  tx.members.get(admin) is some(member) and member.role >= Role.admin.rank and not member.disabled
}

// Whether the member who's making this change may correct or take back what `author` added.
pub fn may_amend(tx: Tx, author: Str) -> Bool { tx.user_id == author or is_supervisor(tx) }

pub fn check_may_amend(tx: Tx, author: Str) {
  if not may_amend(tx, author) {
    fail error.forbidden("only its author or a supervisor may do that", code: "not_yours")
  }
}

// A statement that fit when it arrived has no decision, so one that accepts it is a supervisor's.
pub fn check_may_undo_rulings(tx: Tx, statement: Statement) {
  if statement.decisions.any(it => it.status is :accepted) and not is_supervisor(tx) {
    fail error.forbidden(
      "a supervisor accepted this statement, so ask a supervisor to withdraw it",
      code: "ruled_on",
    )
  }
}

// A new title changes what each statement or deadline that names the event is about, even one that
// the member couldn't withdraw.
pub fn may_change_meaning(tx: Tx, state: State, event: Key) -> Bool {
  is_supervisor(tx)
    or not (state.any_statement_names(event, not_by: tx.user_id)
      or state.any_deadline_names(event, not_by: tx.user_id))
}

// An event's last ten renamings are for supervisors, so its author can't make a wrong title final.
pub fn renaming_limit(tx: Tx) -> Int {
  if is_supervisor(tx) { max_renamings } else { max_renamings - 10 }
}

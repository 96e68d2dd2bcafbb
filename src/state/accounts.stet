// What's saved about members' codes and passwords. server/members saves the members themselves.
part of state

// `hashes` has each password that a member has chosen, oldest first. The first `barred_count` are
// from before their latest readmission. `code_hash` is the SHA-256 of their latest code.
//
// That hash belongs beside the code's holder, in `State.code_holders`. But both are saved as they
// are, and moving it would take an upgrade that earlier builds couldn't open. Only ../codes.stet
// edits either.
pub data PasswordHistory {
  hashes: List<Text> = [],
  barred_count: Size = 0,
  code_hash: [u8; 32]? = none,
} where barred_count <= hashes.size

pub fn PasswordHistory.barred(self) -> [Text] { @hashes[..@barred_count] }

pub fn State.passwords_of(self, member: Str) -> PasswordHistory {
  @passwords.get(member) else PasswordHistory {}
}

fn account_rules(before: State, after: State, edit tx: Tx) {
  State { code_holders, passwords, .. } = after

  holds_own = code_holders.all_changes(before.code_holders, (member, was, now) => {
    (now else member) == tx.user_id
      or (now is none and was is some(holder) and not access.may_hold_code(tx, holder))
  })

  kept_holds_own = tx.keeps_rule(
    "a code is held by the admin who asked for it, until it's used or they stop being one",
    holds_own,
  )
  proved require kept_holds_own

  passwords_stay = passwords.all_changes(before.passwords, (_, was, now) => match (was, now) {
    (none, _) => true
    (some(earlier), some(later)) => later.barred_count >= earlier.barred_count
      and later.hashes.first_items(earlier.hashes.size) == earlier.hashes
    (_, none) => false
  })

  kept_passwords_stay =
    tx.keeps_rule("no password is forgotten, and one that's barred stays barred", passwords_stay)
  proved require kept_passwords_stay
}

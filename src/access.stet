// Who may do what. Everyone who can sign in is on the office's staff, and sees every case.

// Each role may do all that the ones above it may. `rank` is the role that server/members stores.
pub table Role | rank: Int {
  caseworker   | 0
  supervisor   | 1
  admin        | 2
}

pub fn Role.of_rank(rank: Int) -> Role {
  Role.all.first_where(role => role.rank == rank) else panic("every member is given a Role's rank")
}

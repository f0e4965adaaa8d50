// Who may do what. Handlers don't test a caller's role or identity themselves.
import json { Json }
import server/http

// A member's role is saved as its rank. Each role may do all that the lower ones may.
pub table Role | rank: Int {
  resident     | 0
  volunteer    | 1
  officer      | 2
  admin        | 3
}

pub Role is Json

pub fn role_at(rank: Int) -> Role {
  Role.all.first_where(role => role.rank == rank) else panic("only a Role's rank is ever saved")
}

// A duty officer or an admin, since main makes that the lowest staff role.
pub type Officer = http.Staff<Text>

pub fn is_officer(rank: Int) -> Bool { rank >= Role.officer.rank }

// Signing up, logging in, leaving, and giving out roles.
import json { Json }
import server/account
import server/http { Anyone, NoLimit, Request, Response, SignedIn }
import server/members
import server/verbs { Verbs }
import ../access { Officer, Role }
import ../paging { Cursor }
import ../state { database, State }

pub fn add_routes(edit router: http.Router<Text>) {
  router.write("POST /logout", log_out)
  router.read("GET /members", list)
  router.write("PUT /members/:id/role", set_role)

  // These hash a password, so they get a longer time limit.
  router.with(members.slow, group => {
    group.write("POST /join", join)
    group.write("POST /login", log_in)
    group.write("DELETE /me", leave)
  })

  members.on_removed(edit router, database, State.remove_member)
}

// server/members limits the rate of sign-ups and logins itself.
fn join(_: Anyone<NoLimit>, request: Request) -> Response {
  access.check_join_code(request)
  members.sign_up_by_name(request, database)
}

fn log_in(_: Anyone<NoLimit>, request: Request) -> Response {
  members.log_in_by_name(request, database)
}

fn log_out(caller: SignedIn<Text>, request: Request) -> Response {
  members.log_out(request, caller, database)
}

// Ten minutes after logging in, a member has to send their password to do this.
fn leave(caller: SignedIn<Text>, request: Request) -> Response {
  password = account.password_if_sent(request)
  members.delete_account(request, caller, password, database, password_grace: 600s)
}

data MemberView is Json { id: Text, name: Text, role: Role }
data MemberPage is Json { members: List<MemberView>, next: Text? }

fn list(_: Officer, cursor: Cursor) -> MemberPage {
  page = database.members().list(cursor.after, 200)
  views = page.items.map(member => {
    MemberView { id: member.id, name: member.name, role: access.role_at(member.role) }
  })

  MemberPage { members: views, next: page.next }
}

data NewRole is Json { role: Role }

// An officer can give any role up to their own, to anyone whose role is below it.
fn set_role(officer: Officer, request: Request, id: Str, new: NewRole) -> Response {
  permission = members.as_staff(officer)
  database.write(request, officer, (_, tx) => {
    members.set_role(edit tx, id, new.role.rank, permission, database)
    http.empty(204)
  })
}

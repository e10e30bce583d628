// Operators' accounts. Nobody can sign up, since an account can move the rig. An admin adds and
// removes the others.
import json { Json }
import settings
import server/account
import server/api_keys
import server/http { Anyone, NoLimit, Request, Response, SignedIn, Staff }
import server/members
import server/verbs { Verbs }
import ./state { database }

// The lowest role that an admin has.
pub const admin_role = 1

// Adds the admin that the settings name, if that name is new. Staff can only remove those of a
// lower role, so each admin gets one above all the others. Nobody can remove the newest.
pub fn add_admin_from_env() {
  all = database.members()
  highest = all.list().items.map(member => member.role).max()
  named = all.by_name(settings.text("ADMIN_NAME") else return)

  // The library warns unless whoever has the name has at least the role that it's given.
  role = if named is some(admin) and admin.role >= admin_role {
    admin.role
  } else {
    (highest else 0) + 1
  }

  members.add_admin_from_env("ADMIN_NAME", "ADMIN_PASSWORD", database, role)
}

pub fn add_routes(edit router: http.Router<Text>) {
  router.write("POST /logout", log_out)
  router.read("GET /operators", list_operators)
  router.write("DELETE /operators/:id", remove_operator)

  // These hash a password, so they get a longer time limit.
  router.with(members.slow, group => {
    group.write("POST /login", log_in)
    group.write("POST /password", change_password)
    group.write("POST /operators", add_operator)
  })
}

// server/members limits guessing itself.
fn log_in(_: Anyone<NoLimit>, request: Request) -> Response {
  members.log_in_by_name(request, database)
}

fn log_out(caller: SignedIn<Text>, request: Request) -> Response {
  members.log_out(request, caller, database)
}

data PasswordChange is Json { password: account.Password, new_password: account.Password }

fn change_password(caller: SignedIn<Text>, request: Request, change: PasswordChange) -> Response {
  members.new_password(
    request,
    caller,
    change.password,
    change.new_password,
    database,
    (_, _) => http.empty(204),
  )
}

data OperatorView is Json { id: Text, name: Text, is_admin: Bool }
data OperatorList is Json { operators: List<OperatorView> }

fn view(member: members.Member) -> OperatorView {
  OperatorView { id: member.id, name: member.name, is_admin: member.role >= admin_role }
}

fn list_operators(_: Staff<Text>) -> OperatorList {
  OperatorList { operators: database.members().list().items.map(view) }
}

data NewOperator is Json { name: Text, password: Text }

fn add_operator(admin: Staff<Text>, request: Request, new: NewOperator) -> Response {
  hash = members.hash_password(new.password, database)
  database.write(request, admin, (_, tx) => {
    http.json_of(201, view(members.add_account(edit tx, new.name, hash, database).to_member()))
  })
}

// Their scripts' keys end too, but commands that were already queued still run.
fn remove_operator(admin: Staff<Text>, request: Request, id: Str) -> Response {
  database.write(request, admin, (_, tx) => {
    members.remove_account(edit tx, id, members.as_staff(admin), database)
    api_keys.revoke_team_keys(edit tx, id)
    http.empty(204)
  })
}

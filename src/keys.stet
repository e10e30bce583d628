// Keys for rig scripts. Each is what server/api_keys calls a team's key, where the team is the
// operator who made it. Unlike a member's key, that tells us which script is calling, and doesn't
// stop a running experiment when its operator changes their password.
import json { Json }
import server/account
import server/api_keys
import server/http { Request, Response, SignedIn }
import server/members
import server/verbs { Verbs }
import ./state { Submitter, database }

// For the routes that scripts may call, as well as operators.
pub const open_to_scripts = http.Options { caller_kinds: ["_", "team_key"] }

pub fn add_routes(edit router: http.Router<Text>) {
  router.with(members.slow, group => group.write("POST /keys", create))
  router.read("GET /keys", list)
  router.write("DELETE /keys/:id", revoke)
}

// The operator who is calling, or the script and its operator.
pub fn submitter(all: members.Members, caller: SignedIn<Text>) -> Submitter {
  team = api_keys.team_of(all, caller)
  operator = all.get(team else caller.id) else panic("a change's caller was checked as it began")
  if team is none { return Submitter { operator: operator.name, script: none } }

  key = api_keys.list(all, :team(operator.id)).first_where(one => caller.id == "key:{one.id}")
    else panic("a key is in its team's list")
  Submitter { operator: operator.name, script: key.label }
}

data NewKey is Json { label: Text, password: account.Password }

// This needs the password, so that a stolen session can't leave a key behind. The library adds the
// key's text to the response, and that's the only time it's shown.
fn create(caller: SignedIn<Text>, request: Request, new: NewKey) -> Response {
  api_keys.create(
    request,
    caller,
    new.password,
    new.label,
    database,
    password_grace: 0s,
    rights: :team(caller.id),
    prefix: "rig_",
    respond: (_, _, key) => http.json_of(201, key),
  )
}

data KeyList is Json { keys: List<api_keys.Key> }

fn list(caller: SignedIn<Text>) -> KeyList {
  KeyList { keys: api_keys.list(database.members(), :team(caller.id)) }
}

fn revoke(caller: SignedIn<Text>, request: Request, id: Str) -> Response {
  database.write(request, caller, (_, tx) => {
    api_keys.revoke(edit tx, :team(caller.id), id)
    http.empty(204)
  })
}

// The API keys that publishers' scripts sign in with. To server/api_keys, each log is a team.
import json { Json }
import server/account
import server/api_keys
import server/http { Request, Response, SignedIn }
import server/members
import server/verbs { Verbs }
import ./logs
import ./state { database }

pub fn add_routes(edit router: http.Router<Text>) {
  router.with(members.slow, group => group.write("POST /logs/:name/keys", create))
  router.read("GET /logs/:name/keys", list)
  router.write("DELETE /logs/:name/keys/:id", revoke)
}

data NewKey is Json { label: Text, password: account.Password }

// This takes the password, so that a stolen session can't make a key that outlasts it.
fn create(caller: SignedIn<Text>, request: Request, name: Str, new: NewKey) -> Response {
  // A log's owner never changes, so this needn't be inside the change.
  database.read(request, state => logs.check_owner(state, name, caller.id))
  api_keys.create(
    request,
    caller,
    new.password,
    new.label,
    database,
    password_grace: 0s,
    (_, _, key) => http.json_of(201, key),
    rights: :team(name),
  )
}

data KeyList is Json { keys: List<api_keys.Key> }

fn list(caller: SignedIn<Text>, request: Request, name: Str) -> KeyList {
  database.read(request, state => logs.check_owner(state, name, caller.id))
  KeyList { keys: api_keys.list(database.members(), :team(name)) }
}

fn revoke(caller: SignedIn<Text>, request: Request, name: Str, id: Str) -> Response {
  database.write(request, caller, (state, tx) => {
    logs.check_owner(state, name, tx.user_id)
    api_keys.revoke(edit tx, :team(name), id)
    http.empty(204)
  })
}

// API keys, for a team's pipelines. A key acts as its team on the routes that accept keys, which
// these don't, so a leaked key can't make another.
import json { Json }
import server/account
import server/api_keys
import server/http { Created, Reply, Request, Response, SignedIn }
import server/members
import server/verbs { Verbs }
import ./state { database }

pub fn add_routes(edit router: http.Router<Text>) {
  router.with(members.slow, group => group.write("POST /keys", create))
  router.read("GET /keys", list)
  router.write("DELETE /keys/:id", revoke)
}

// A key outlasts a session, so ten minutes after logging in this needs the password. The library
// adds the key's text to the response, and that's the only time it's shown.
fn create(caller: SignedIn<Text>, request: Request) -> Response {
  (password, label) = (account.password_if_sent(request), account.text_in(request, "label"))
  api_keys.create(request, caller, password, label, database, password_grace: 600s, (_, _, key) => {
    Created(key).respond()
  })
}

data KeyList is Json { keys: List<api_keys.Key> }

fn list(caller: SignedIn<Text>) -> KeyList {
  KeyList { keys: api_keys.list(database.members(), :member(caller.id)) }
}

fn revoke(caller: SignedIn<Text>, request: Request, id: Str) -> Response {
  database.write(request, caller, (_, tx) => {
    api_keys.revoke(edit tx, :member(tx.caller_id), id)
    http.empty(204)
  })
}

// All that a client can call. Their key says who they are, so no route here takes an id.
import json { Json }
import server/http { Created, Reply, Request, Response, SignedIn }
import server/verbs { Verbs }
import ./access
import ./exchange { Exchange }
import ./question { ReplyText }
import ./sorting
import ./state { database }

pub fn add_routes(edit router: http.Router<Text>) {
  router.with(http.Options { caller_kinds: ["team_key"] }, group => {
    group.read("GET /messages", list)
    group.write("POST /messages", reply)
  })
}

fn list(caller: SignedIn<Text>, request: Request) -> Exchange {
  members = database.members()
  database.read(request, state => exchange.of(state, access.key_holder(state, members, caller)))
}

// `reply_to` is required, since another message may arrive while the client is writing.
data NewReply is Json { reply_to: Int, text: ReplyText }

// Responds with the whole exchange, which may now end with a follow-up.
fn reply(caller: SignedIn<Text>, request: Request, new: NewReply) -> Response {
  database.write(request, caller, (state, tx) => {
    client = access.key_holder(state, tx.members, caller)
    is_new = sorting.receive(edit state, edit tx, client, new.reply_to, new.text)
    http.json_of(if is_new { 201 } else { 200 }, exchange.of(state, client))
  })
}

// All that a client can call. Their key says who they are, so no route here takes an id.
// privacy.stet proves what `own_exchange`, `take_reply` and `take_note` depend on, so put any new
// logic in those.
import json { Json }
import server/http { Request, Response, SignedIn }
import server/members { Members }
import server/saved_state { Tx }
import server/verbs { Verbs }
import ./access
import ./exchange { Exchange }
import ./intake
import ./notes
import ./question { ShortText }
import ./state { State, database }

pub fn add_routes(edit router: http.Router<Text>) {
  router.with(http.Options { caller_kinds: ["team_key"] }, group => {
    group.read("GET /messages", list)
    group.write("POST /messages", reply)
    group.write("POST /notes", note)
  })
}

fn list(caller: SignedIn<Text>, request: Request) -> Exchange {
  claim if succeeds {
    any own_exchange(_, _, _) returned shown { identical(result, shown) }
  }

  members = database.members()
  database.read(request, state => own_exchange(state, members, caller))
}

pub fn own_exchange(state: State, all: Members, caller: SignedIn<Text>) -> Exchange {
  exchange.of(state, access.key_holder(state, all, caller))
}

// `reply_to` is required, since another message may arrive while the client is writing.
pub data NewReply is Json { reply_to: Int, text: ShortText }

// Responds with the whole exchange, which may now end with a follow-up.
fn reply(caller: SignedIn<Text>, request: Request, new: NewReply) -> Response {
  taken =
    database.write(request, caller, (state, tx) => take_reply(edit state, edit tx, caller, new))
  if taken.status is not 200 | 201 { return taken }
  http.json_of(taken.status, own_exchange(database.state(), database.members(), caller))
}

// This response is saved with the request's idempotency key, so it has just a status.
pub fn take_reply(
  edit state: State,
  edit tx: Tx,
  caller: SignedIn<Text>,
  new: NewReply,
) -> Response {
  client = access.key_holder(state, tx.members, caller)
  to = state.thread(client.id).meant_by(new.reply_to)
  is_new = intake.receive(edit state, edit tx, client, to, new.text)
  http.empty(if is_new { 201 } else { 200 })
}

pub data NewNote is Json { text: ShortText }

fn note(caller: SignedIn<Text>, request: Request, new: NewNote) -> Response {
  taken =
    database.write(request, caller, (state, tx) => take_note(edit state, edit tx, caller, new))
  if taken.status != 201 { return taken }
  http.json_of(201, own_exchange(database.state(), database.members(), caller))
}

// As for a reply, the response that's saved has just a status.
pub fn take_note(edit state: State, edit tx: Tx, caller: SignedIn<Text>, new: NewNote) -> Response {
  client = access.key_holder(state, tx.members, caller)
  notes.receive(edit state, edit tx, client, new.text)
  http.empty(201)
}

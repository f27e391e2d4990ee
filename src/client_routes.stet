// All that a client can call. Their key says who they are, so no route here takes an id.
import error
import json { Json }
import server/api_keys
import server/http { Created, Reply, Request, Response, SignedIn }
import server/verbs { Verbs }
import ./access
import ./exchange { Exchange }
import ./question { ReplyText }
import ./state { database, max_replies }

pub fn add_routes(edit router: http.Router<Text>) {
  router.with(http.Options { caller_kinds: ["team_key"] }, group => {
    group.read("GET /messages", list)
    group.write("POST /messages", reply)
  })
}

fn list(caller: SignedIn<Text>, request: Request) -> Exchange {
  client_id = api_keys.team_of(database.members(), caller)
  database.read(request, state => exchange.of(state, access.key_holder(state, client_id)))
}

// `reply_to` is required, since another message may arrive while the client is writing.
data NewReply is Json { reply_to: Int, text: ReplyText }

// Responds with the whole exchange, which may now end with a follow-up.
fn reply(caller: SignedIn<Text>, request: Request, new: NewReply) -> Response {
  database.write(request, caller, (state, tx) => {
    client = access.key_holder(state, api_keys.team_of(tx.members, caller))
    var thread = state.thread(client.id)
    _ = error.check_field(
      "reply_to",
      thread.question_in(new.reply_to),
      "must be the number of a message that you were sent",
    )

    // The same words again are a retry, and not a change of mind.
    if thread.last_reply_to(new.reply_to) is some(last)
        and state.reply(client.id, last) == new.text {
      return http.json_of(200, exchange.of(state, client))
    }

    if state.replies.count_under(client.id) >= max_replies {
      fail error.conflict("you may send {max_replies} messages", code: "too_many")
    }

    message = thread.reply(new.reply_to, tx.now)
    state.threads.put(client.id, thread)
    state.replies.insert((client.id, message), new.text)
    Created(exchange.of(state, client)).respond()
  })
}

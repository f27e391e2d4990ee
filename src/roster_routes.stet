// The routes by which a manager adds clients to a conversation, and gives them their keys.
import error
import json { Json }
import server/api_keys
import server/auth
import server/http { Created, Reply, Request, Response, SignedIn }
import server/verbs { Verbs }
import ./access { Managed }
import ./board
import ./exchange { Exchange }
import ./question { Name }
import ./state { Client, State, database, max_clients, opening_question }
import ./thread { Thread }

pub fn add_routes(edit router: http.Router<Text>) {
  router.write("POST /conversations/:id/clients", add)
  router.read("GET /conversations/:id/clients", list)
  router.write("POST /conversations/:id/clients/:client/key", replace_key)
  router.read("GET /conversations/:id/clients/:client/messages", show_exchange)
}

type Names = List<Name> where 1 <= it.size <= 250, "needs 1 to 250 names"
data NewClients is Json { names: Names }
data Listed is Json { id: Text, name: Text }
data Listing is Json { clients: List<Listed> }

// Each new client is sent the opening question. Their key is shown only in this response.
fn add(caller: SignedIn<Text>, request: Request, id: Str, new: NewClients) -> Response {
  tokens = new.names.map(_ => auth.new_token())
  var response = database.write(request, caller, (state, tx) => {
    conversation = access.writable(state, tx, id)
    if state.clients.count_by(it => it.conversation, conversation.id) + new.names.size
        > max_clients {
      fail error.conflict("a conversation may have {max_clients} clients", code: "too_many")
    }

    var added = List<Listed>()
    for index, name in new.names {
      client_id = tx.new_id()
      key = api_keys.add(edit tx, caller, "client", tokens[index], rights: :team(client_id))
      client = Client { conversation: conversation.id, name, key_id: key.id }
      if state.clients.has_conflict(client_id, client) {
        fail error.conflict("names[{index}] is already a client here", code: "name_taken")
      }

      var thread = Thread()
      _ = thread.ask(opening_question, state.revision((conversation.id, opening_question)), tx.now)
      state.clients.insert(client_id, client)
      state.threads.insert(client_id, thread)
      added.push(Listed { id: client_id, name })
    }

    Created(Listing { clients: added }).respond()
  })

  for index, token in tokens {
    response = response.with_token("key", token, inside: ["clients", "{index}"])
  }

  response
}

fn list(caller: SignedIn<Text>, request: Request, id: Str) -> Listing {
  claim if succeeds {
    any listing(_, _) returned shown { identical(result, shown) }
  }

  database.read(request, state => listing(state, access.managed(state, caller, id)))
}

fn listing(state: State, conversation: Managed) -> Listing {
  // It has only this conversation's clients.
  claim every listed in result.clients {
    board.is_client_of(state, conversation.id, listed.id, listed.name)
  }

  rows = state.clients.all_with_key(it => it.conversation, conversation.id).to_list()
  Listing { clients: rows.map(((id, row)) => Listed { id, name: row.name }) }
}

// For a key that was lost, or that reached the wrong person. The old one stops working.
fn replace_key(caller: SignedIn<Text>, request: Request, id: Str, client: Str) -> Response {
  token = auth.new_token()
  database.write(request, caller, (state, tx) => {
    addressee = access.client_in(state, access.writable(state, tx, id), client)
    tx.allow_when_full()
    api_keys.revoke_team_keys(edit tx, addressee.id)
    key = api_keys.add(edit tx, caller, "client", token, rights: :team(addressee.id))
    _ = state.clients.update(addressee.id, row => { row.key_id = key.id })
    http.json_with_token(201, "key", token)
  })
}

fn show_exchange(caller: SignedIn<Text>, request: Request, id: Str, client: Str) -> Exchange {
  claim if succeeds {
    any exchange.of(_, _) returned shown { identical(result, shown) }
  }

  database.read(request, state => {
    exchange.of(state, access.client_in(state, access.managed(state, caller, id), client))
  })
}

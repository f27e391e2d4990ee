// All that a client can call. Their key says who they are, so no route here takes an id.
import server/api_keys
import server/http { Request, SignedIn }
import server/verbs { Verbs }
import ./access
import ./exchange { Exchange }
import ./state { database }

pub fn add_routes(edit router: http.Router<Text>) {
  router.with(http.Options { caller_kinds: ["team_key"] }, group => {
    group.read("GET /messages", list)
  })
}

fn list(caller: SignedIn<Text>, request: Request) -> Exchange {
  client_id = api_keys.team_of(database.members(), caller)
  database.read(request, state => exchange.of(state, access.key_holder(state, client_id)))
}

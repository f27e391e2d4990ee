// The routes by which a manager talks with clients between the questions.
import server/http { Request, SignedIn }
import server/verbs { Verbs }
import ./access
import ./inbox { Inbox }
import ./state { database }

pub fn add_routes(edit router: http.Router<Text>) {
  router.read("GET /conversations/:id/notes", list)
}

fn list(caller: SignedIn<Text>, request: Request, id: Str) -> Inbox {
  claim if succeeds {
    any inbox.of(_, _) returned shown { identical(result, shown) }
  }

  database.read(request, state => inbox.of(state, access.managed(state, caller, id)))
}

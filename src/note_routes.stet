// The routes by which a manager talks with clients between the questions.
import json { Json }
import server/http { Request, Response, SignedIn }
import server/verbs { Verbs }
import ./access
import ./inbox { Inbox }
import ./state { database }

pub fn add_routes(edit router: http.Router<Text>) {
  router.read("GET /conversations/:id/notes", list)
  router.write("POST /conversations/:id/notes/close", close)
}

fn list(caller: SignedIn<Text>, request: Request, id: Str) -> Inbox {
  claim if succeeds {
    any inbox.of(_, _) returned shown { identical(result, shown) }
  }

  database.read(request, state => inbox.of(state, access.managed(state, caller, id)))
}

data Closing is Json { notes: List<Text> }

fn close(caller: SignedIn<Text>, request: Request, id: Str, closing: Closing) -> Response {
  database.write(request, caller, (state, tx) => {
    inbox.close(edit state, access.writable(state, tx, id), closing.notes)
    http.empty(204)
  })
}

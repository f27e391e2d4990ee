// The routes by which a manager talks with clients between the questions.
import json { Json }
import server/http { Request, Response, SignedIn }
import server/verbs { Verbs }
import ./access
import ./aside
import ./exchange
import ./inbox { Inbox }
import ./notes
import ./question { LongText }
import ./state { database }
import ./thread { QuestionNumber }

pub fn add_routes(edit router: http.Router<Text>) {
  router.read("GET /conversations/:id/notes", list)
  router.write("POST /conversations/:id/notes/close", close)
  router.write("POST /conversations/:id/clients/:client/notes", write)
  router.write("POST /conversations/:id/questions/:question/remind", remind)
  router.write("POST /conversations/:id/questions/:question/aside", set_aside)
}

fn list(caller: SignedIn<Text>, request: Request, id: Str) -> Inbox {
  claim if succeeds {
    any inbox.of(_, _) returned shown { identical(result, shown) }
  }

  database.read(request, state => inbox.of(state, access.managed(state, caller, id)))
}

data Closing is Json { notes: List<Text> }

pub fn close(caller: SignedIn<Text>, request: Request, id: Str, closing: Closing) -> Response {
  database.write(request, caller, (state, tx) => {
    inbox.close(edit state, access.writable(state, tx, id), closing.notes)
    http.empty(204)
  })
}

data NewNote is Json { text: LongText }

// The response that's saved with an idempotency key has just a status, and not the exchange.
fn write(caller: SignedIn<Text>, request: Request, id: Str, client: Str, new: NewNote) -> Response {
  sent = database.write(request, caller, (state, tx) => {
    addressee = access.client_in(state, access.writable(state, tx, id), client)
    notes.send(edit state, addressee, new.text, tx.now)
    http.empty(201)
  })

  if sent.status != 201 { return sent }
  state = database.state()
  addressee = access.client_in(state, access.managed(state, caller, id), client)
  http.json_of(201, exchange.of(state, addressee))
}

fn remind(
  caller: SignedIn<Text>,
  request: Request,
  id: Str,
  question: QuestionNumber,
  new: NewNote,
) -> Response {
  database.write(request, caller, (state, tx) => {
    managed = access.question_in(state, access.writable(state, tx, id), question)
    http.json_of(200, notes.remind(edit state, managed, new.text, tx.now))
  })
}

data Aside is Json { replies: List<Text> }

fn set_aside(
  caller: SignedIn<Text>,
  request: Request,
  id: Str,
  question: QuestionNumber,
  named: Aside,
) -> Response {
  database.write(request, caller, (state, tx) => {
    managed = access.question_in(state, access.writable(state, tx, id), question)
    aside.set_aside(edit state, edit tx, managed, named.replies)
    http.empty(204)
  })
}

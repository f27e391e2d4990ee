// The routes by which a manager begins conversations and looks them over.
import error
import json { Json }
import server/http { Created, Reply, Request, Response, SignedIn }
import server/verbs { Verbs }
import ./access
import ./board { Board }
import ./sorting
import ./question { Name, Question }
import ./state { Conversation, database, max_conversations }
import ./thread { QuestionNumber }

pub fn add_routes(edit router: http.Router<Text>) {
  // allow(mass-assignment): the manager writes every field of a question.
  router.write("POST /conversations", begin)
  router.read("GET /conversations", list)
  router.read("GET /conversations/:id", show)
  router.read("GET /conversations/:id/questions/:question", show_question)
}

data NewConversation is Json { title: Name, question: Question }
data Listed is Json { id: Text, title: Text }
data Listing is Json { conversations: List<Listed> }

fn begin(caller: SignedIn<Text>, request: Request, new: NewConversation) -> Response {
  database.write(request, caller, (state, tx) => {
    if state.conversations.count_by(it => it.manager, tx.user_id) >= max_conversations {
      fail error.conflict("a manager may have {max_conversations} conversations", code: "too_many")
    }

    id = tx.new_id()
    state.conversations.insert(id, Conversation { manager: tx.user_id, title: new.title })
    _ = sorting.add_question(edit state, id, new.question)
    Created(Listed { id, title: new.title }).respond()
  })
}

fn list(caller: SignedIn<Text>, request: Request) -> Listing {
  database.read(request, state => {
    own = state.conversations.all_with_key(it => it.manager, caller.id).to_list()
    Listing { conversations: own.map(((id, row)) => Listed { id, title: row.title }) }
  })
}

fn show(caller: SignedIn<Text>, request: Request, id: Str) -> Listed {
  database.read(request, state => {
    conversation = access.managed(state, caller.id, id)
    Listed { id: conversation.id, title: conversation.title }
  })
}

fn show_question(
  caller: SignedIn<Text>,
  request: Request,
  id: Str,
  question: QuestionNumber,
) -> Board {
  database.read(request, state => {
    board.of(state, access.question_in(state, access.managed(state, caller.id, id), question))
  })
}

// The routes by which a manager begins conversations and looks them over.
import error
import json { Json }
import server/http { Created, Reply, Request, Response, SignedIn }
import server/verbs { Verbs }
import ./access
import ./board { Board }
import ./groups { GroupNumber }
import ./sorting
import ./question { Name, Question }
import ./state { Conversation, database, max_conversations }
import ./thread { QuestionNumber }

pub fn add_routes(edit router: http.Router<Text>) {
  // allow(mass-assignment): the manager writes every field of a question.
  router.write("POST /conversations", begin)
  router.read("GET /conversations", list)
  router.read("GET /conversations/:id", show)
  router.read("GET /conversations/:id/questions/:question", show_question)
}

data NewConversation is Json { title: Name, question: Question }
data Listed is Json { id: Text, title: Text }
data Listing is Json { conversations: List<Listed> }

fn begin(caller: SignedIn<Text>, request: Request, new: NewConversation) -> Response {
  database.write(request, caller, (state, tx) => {
    if state.conversations.count_by(it => it.manager, tx.user_id) >= max_conversations {
      fail error.conflict("a manager may have {max_conversations} conversations", code: "too_many")
    }

    id = tx.new_id()
    state.conversations.insert(id, Conversation { manager: tx.user_id, title: new.title })
    _ = sorting.add_question(edit state, id, new.question)
    Created(Listed { id, title: new.title }).respond()
  })
}

fn list(caller: SignedIn<Text>, request: Request) -> Listing {
  database.read(request, state => {
    own = state.conversations.all_with_key(it => it.manager, caller.id).to_list()
    Listing { conversations: own.map(((id, row)) => Listed { id, title: row.title }) }
  })
}

data GroupSummary is Json { number: GroupNumber, name: Text, size: Int, follow_up: QuestionNumber? }
data Branch is Json { number: QuestionNumber, text: Text, waiting: Int, groups: List<GroupSummary> }
data Overview is Json { id: Text, title: Text, questions: List<Branch> }

// The whole conversation: where each group leads, and where replies are waiting.
fn show(caller: SignedIn<Text>, request: Request, id: Str) -> Overview {
  database.read(request, state => {
    conversation = access.managed(state, caller, id)
    questions = state.questions.all().under(conversation.id).to_list().map(((key, question)) => {
      groups = state.groups_of(key).map(((number, group)) => {
        size = state.answers.count_by(it => it.group, (conversation.id, number))
        GroupSummary { number, name: group.name, size, follow_up: group.follow_up }
      })

      waiting = state.answers.count_by(it => it.waiting, key)
      Branch { number: key.1, text: question.text, waiting, groups }
    })

    Overview { id: conversation.id, title: conversation.title, questions }
  })
}

fn show_question(
  caller: SignedIn<Text>,
  request: Request,
  id: Str,
  question: QuestionNumber,
) -> Board {
  database.read(request, state => {
    board.of(state, access.question_in(state, access.managed(state, caller, id), question))
  })
}

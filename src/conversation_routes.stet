// The routes by which a manager begins conversations, looks them over and fixes their questions.
import error
import json { Json }
import server/http { Created, Reply, Request, Response, SignedIn }
import server/verbs { Verbs }
import ./access { Managed }
import ./board { Board }
import ./branches
import ./groups { GroupNumber }
import ./inbox
import ./question { LongText, Name, Question }
import ./question_texts
import ./state { Conversation, QuestionKey, State, database, max_conversations }
import ./thread { QuestionNumber }

pub fn add_routes(edit router: http.Router<Text>) {
  // allow(mass-assignment): the manager writes every field of a question that JSON has.
  router.write("POST /conversations", begin)
  router.read("GET /conversations", list)
  router.read("GET /conversations/:id", show)
  router.read("GET /conversations/:id/questions/:question", show_question)
  router.write("PUT /conversations/:id/questions/:question", fix_question)
}

data NewConversation is Json { title: Name, question: Question }
data Listed is Json { id: Text, title: Text }
data Listing is Json { conversations: List<Listed> }

fn begin(caller: SignedIn<Text>, request: Request, new: NewConversation) -> Response {
  database.write(request, caller, (state, tx) => {
    if state.conversations.count_by(it => it.manager, tx.user_id) >= max_conversations {
      fail error.conflict("a manager may have {max_conversations} conversations", code: "too_many")
    }

    id = tx.new_id()
    state.conversations.insert(id, Conversation { manager: tx.user_id, title: new.title })
    _ = branches.add_question(edit state, id, new.question)
    Created(Listed { id, title: new.title }).respond()
  })
}

fn list(caller: SignedIn<Text>, request: Request) -> Listing {
  claim if succeeds {
    any listing(_, _) returned shown { identical(result, shown) }
  }

  database.read(request, state => listing(state, caller))
}

fn listing(state: State, caller: SignedIn<Text>) -> Listing {
  // It has all of the caller's conversations, and no others.
  claim every listed in result.conversations {
    access.manages(state, caller.id, listed.id)
      and state.conversations.row(listed.id)?.title == listed.title
  }

  claim every id: Text {
    if access.manages(state, caller.id, id) {
      any listed in result.conversations { listed.id == id }
    }
  }

  own = state.conversations.all_with_key(it => it.manager, caller.id).to_list()
  Listing { conversations: own.map(((id, row)) => Listed { id, title: row.title }) }
}

data GroupSummary is Json { number: GroupNumber, name: Text, size: Int, follow_up: QuestionNumber? }
data Branch is Json { number: QuestionNumber, text: Text, waiting: Int, groups: List<GroupSummary> }
data Overview is Json { id: Text, title: Text, questions: List<Branch>, open_notes: Int }

// The whole conversation: where each group leads, and where replies are waiting.
fn show(caller: SignedIn<Text>, request: Request, id: Str) -> Overview {
  claim if succeeds {
    any overview(_, _) returned shown { identical(result, shown) }
  }

  database.read(request, state => overview(state, access.managed(state, caller, id)))
}

fn overview(state: State, conversation: Managed) -> Overview {
  // All that it shows is of this conversation.
  claim result.id == conversation.id and result.title == conversation.title
  claim every shown in result.questions { is_branch_of(state, conversation.id, shown) }
  claim result.open_notes == state.inbox.count_by(it => it.open, conversation.id)

  rows = state.questions.all().under(conversation.id).to_list()
  questions = rows.map(((key, question)) => branch(state, key, question))
  open_notes = inbox.count_open(state, conversation)
  Overview { id: conversation.id, title: conversation.title, questions, open_notes }
}

fn branch(state: State, key: QuestionKey, question: Question) -> Branch {
  claim if identical(state.questions.row(key), some(question)) {
    is_branch_of(state, key.0, result)
  }

  groups = state.groups_of(key).map(((number, group)) => {
    size = state.answers.count_by(it => it.group, (key.0, number))
    GroupSummary { number, name: group.name, size, follow_up: group.follow_up }
  })

  waiting = state.answers.count_by(it => it.waiting, key)
  Branch { number: key.1, text: question.text, waiting, groups }
}

spec fn is_branch_of(state: State, id: Text, shown: Branch) -> Bool {
  state.questions.row((id, shown.number))?.text == shown.text
    and shown.waiting == state.answers.count_by(it => it.waiting, (id, shown.number))
    and every summary in shown.groups {
      state.groups.row((id, summary.number)) is some(group)
        and summary.name == group.name
        and summary.follow_up == group.follow_up
        and summary.size == state.answers.count_by(it => it.group, (id, summary.number))
    }
}

fn show_question(
  caller: SignedIn<Text>,
  request: Request,
  id: Str,
  question: QuestionNumber,
) -> Board {
  claim if succeeds {
    any board.of(_, _) returned shown { identical(result, shown) }
  }

  database.read(request, state => {
    board.of(state, access.question_in(state, access.managed(state, caller, id), question))
  })
}

data Fix is Json { text: LongText }

fn fix_question(
  caller: SignedIn<Text>,
  request: Request,
  id: Str,
  question: QuestionNumber,
  fix: Fix,
) -> Response {
  database.write(request, caller, (state, tx) => {
    managed = access.question_in(state, access.writable(state, tx, id), question)
    question_texts.fix(edit state, managed, fix.text)
    http.empty(204)
  })
}

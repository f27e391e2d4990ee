// Who may see and do what. Handlers get the keys of rows from here, and not from the request.
import error
import ./groups { GroupNumber }
import ./state { GroupKey, QuestionKey, State }
import ./thread { QuestionNumber }

// A conversation that the caller manages. Only `managed` can make one.
pub check Managed { pub readonly id: Text, pub readonly title: Text }

// Someone else's conversation gets 404, as if it didn't exist.
pub fn managed(state: State, user_id: Str, id: Str) -> Managed {
  claim succeeds == (state.conversations.row(id) is some(row) and row.manager == user_id)
  claim if succeeds { result.id == id }

  conversation = error.found(state.conversations.get(id))
  if conversation.manager != user_id { fail error.not_found() }
  Managed { id, title: conversation.title }
}

pub check ManagedQuestion { pub readonly key: QuestionKey }

pub fn question_in(state: State, conversation: Managed, number: QuestionNumber) -> ManagedQuestion {
  claim if succeeds { result.key == (conversation.id, number) }

  if not state.questions.has((conversation.id, number)) { fail error.not_found() }
  ManagedQuestion { key: (conversation.id, number) }
}

pub check ManagedGroup { pub readonly key: GroupKey, pub readonly question: QuestionKey }

// The group is still there, as it was when the caller was let in.
pub spec fn ManagedGroup.is_in(self, state: State) -> Bool {
  @key.0 == @question.0 and state.groups.row(@key)?.question == @question.1
}

pub fn group_in(state: State, conversation: Managed, number: GroupNumber) -> ManagedGroup {
  claim if succeeds {
    result.key == (conversation.id, number) and result.is_in(state)
  }

  question = error.found(state.groups.read((conversation.id, number), group => group.question))
  ManagedGroup { key: (conversation.id, number), question: (conversation.id, question) }
}

// A client whose exchange the caller may see, because it's their own or they manage it.
pub check Addressee { pub readonly id: Text, pub readonly conversation: Text }

pub fn client_in(state: State, conversation: Managed, id: Str) -> Addressee {
  claim succeeds == (state.clients.row(id) is some(row) and row.conversation == conversation.id)
  claim if succeeds { result.id == id and result.conversation == conversation.id }

  client = error.found(state.clients.get(id))
  if client.conversation != conversation.id { fail error.not_found() }
  Addressee { id, conversation: conversation.id }
}

// To server/api_keys, each client is a team of one. `team` is none if the key was just replaced.
pub fn key_holder(state: State, team: Text?) -> Addressee {
  claim if succeeds { team == result.id }
  claim if succeeds {
    state.clients.row(result.id)?.conversation == result.conversation
  }

  id = team else fail error.new(401, code: "key_revoked")
  Addressee { id, conversation: state.client(id).conversation }
}

// Who may see and do what. Handlers get the keys of rows from here, and not from the request.
import error
import server/api_keys
import server/http { SignedIn }
import server/members { Members }
import server/saved_state { Tx }
import ./groups { GroupNumber }
import ./state { GroupKey, QuestionKey, State }
import ./thread { QuestionNumber }

// A conversation that the caller manages. It takes the server's own word for who is calling, and
// never a text, so no route can pass someone else's id.
pub check Managed { pub readonly id: Text, pub readonly title: Text }

pub fn managed(state: State, caller: SignedIn<Text>, id: Str) -> Managed {
  claim succeeds == manages(state, caller.id, id)
  claim if succeeds {
    result.id == id and state.conversations.row(id)?.title == result.title
  }

  claim if fails refusal { is_not_found(refusal) }

  managed_by(state, caller.id, id)
}

// The same, inside a change.
pub fn writable(state: State, tx: Tx, id: Str) -> Managed {
  claim succeeds == manages(state, tx.user_id, id)
  claim if succeeds { result.id == id }
  claim if fails refusal { is_not_found(refusal) }

  managed_by(state, tx.user_id, id)
}

pub spec fn manages(state: State, user_id: Str, id: Str) -> Bool {
  state.conversations.row(id) is some(row) and row.manager == user_id
}

// Someone else's row gets the very same refusal as one that doesn't exist.
pub spec fn is_not_found(refusal: error.Error) -> Bool { identical(refusal, error.not_found()) }

fn managed_by(state: State, user_id: Str, id: Str) -> Managed {
  conversation = error.found(state.conversations.get(id))
  if conversation.manager != user_id { fail error.not_found() }
  Managed { id, title: conversation.title }
}

pub check ManagedQuestion { pub readonly key: QuestionKey }

pub fn question_in(state: State, conversation: Managed, number: QuestionNumber) -> ManagedQuestion {
  claim succeeds == (state.questions.row((conversation.id, number)) is not none)
  claim if succeeds { result.key == (conversation.id, number) }
  claim if fails refusal { is_not_found(refusal) }

  if not state.questions.has((conversation.id, number)) { fail error.not_found() }
  ManagedQuestion { key: (conversation.id, number) }
}

pub check ManagedGroup { pub readonly key: GroupKey, pub readonly question: QuestionKey }

// The group is still there, as it was when the caller was let in.
pub spec fn ManagedGroup.is_in(self, state: State) -> Bool {
  @key.0 == @question.0 and state.groups.row(@key)?.question == @question.1
}

pub fn group_in(state: State, conversation: Managed, number: GroupNumber) -> ManagedGroup {
  claim succeeds == (state.groups.row((conversation.id, number)) is not none)
  claim if succeeds {
    result.key == (conversation.id, number) and result.is_in(state)
  }

  question = error.found(state.groups.read((conversation.id, number), group => group.question))
  ManagedGroup { key: (conversation.id, number), question: (conversation.id, question) }
}

// A client whose exchange the caller may see, because it's their own or they manage it.
pub check Addressee { pub readonly id: Text, pub readonly conversation: Text }

pub fn client_in(state: State, conversation: Managed, id: Str) -> Addressee {
  claim succeeds == (state.clients.row(id) is some(row) and row.conversation == conversation.id)
  claim if succeeds { result.id == id and result.conversation == conversation.id }
  claim if fails refusal { is_not_found(refusal) }

  client = error.found(state.clients.get(id))
  if client.conversation != conversation.id { fail error.not_found() }
  Addressee { id, conversation: conversation.id }
}

// To server/api_keys, each client is a team of one. A key that was just replaced has no team.
pub fn key_holder(state: State, all: Members, caller: SignedIn<Text>) -> Addressee {
  claim succeeds == (api_keys.team_of(all, caller) is not none)
  claim if succeeds {
    api_keys.team_of(all, caller) == result.id
      and state.clients.row(result.id)?.conversation == result.conversation
  }

  claim if fails refusal { identical(refusal, revoked()) }

  id = api_keys.team_of(all, caller) else fail revoked()
  Addressee { id, conversation: state.client(id).conversation }
}

pub fn revoked() -> error.Error { error.new(401, code: "key_revoked") }

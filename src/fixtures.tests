// A stored conversation, for the tests that call the code directly and need no server.
import server/saved_state
import ./access
import ./branches
import ./question { Question }
import ./state { Client, Conversation, State, opening_question }
import ./thread { QuestionNumber, Thread }

// The clients. Each one's name is also their id.
pub type Who = acme | bolt | crane

// Ann's conversation "c", in which every client has been sent question 1.
pub fn opened() -> State {
  var state = State {}
  state.conversations.insert("c", Conversation { manager: "ann", title: "Renewals" })
  _ = branches.add_question(edit state, "c", numbered(1))
  for who in Who.all {
    var thread = Thread()
    _ = thread.ask(opening_question, 0, Moment.epoch())
    state.clients.insert(who.name, Client { conversation: "c", name: who.name, key_id: who.name })
    state.threads.insert(who.name, thread)
  }

  state
}

pub fn numbered(number: Int) -> Question {
  Question { text: "Question {number}", choices: ["Yes", "No"] }
}

pub fn anns(state: State) -> access.Managed {
  access.writable(state, saved_state.fake_tx("ann", Moment.epoch()), "c")
}

pub fn addressee(state: State, client: Str) -> access.Addressee {
  access.client_in(state, anns(state), client)
}

pub fn reply_id(state: State, who: Who, question: Int) -> Text {
  state.answers.get(("c", QuestionNumber(question), who.name))?.reply_id else panic("they replied")
}

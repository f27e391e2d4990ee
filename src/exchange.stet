// An exchange as its client sees it. Nothing here may depend on groups or on other clients, so
// messages are numbered within the thread, and never by the question that they show.
import json { Json }
import ./access { Addressee }
import ./state { State }
import ./thread { Entry }

pub type Author = manager | client

pub data Message is Json {
  number: Int,
  author: Author,
  at: Moment,
  text: Text,
  choices: List<Text>? = none,  // in a manager's message
  reply_to: Int? = none,        // in a client's
}

pub data Exchange is Json { messages: List<Message> }

pub fn of(state: State, client: Addressee) -> Exchange {
  thread = state.thread(client.id)
  var messages = List<Message>()
  for index, entry in thread.entries { messages.push(message(state, client, index + 1, entry)) }
  Exchange { messages }
}

fn message(state: State, client: Addressee, number: Int, entry: Entry) -> Message {
  match entry.said {
    :asked(asked) => {
      question = state.question(client.conversation, asked)
      choices = question.choices.map(choice => Text(choice))
      Message { number, author: :manager, at: entry.at, text: question.text, choices }
    }
    :replied(to) => {
      text = state.reply(client.id, number)
      Message { number, author: :client, at: entry.at, text, reply_to: to }
    }
  }
}

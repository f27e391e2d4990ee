// An exchange as its client sees it. Nothing here may depend on groups or on other clients, so
// messages are numbered within the thread, and never by the question that they show.
import json { Json }
import ./access { Addressee }
import ./promises
import ./question { Choices }
import ./state { State }
import ./thread { Entry }

pub type Author = manager | client

pub data Message is Json {
  number: Int,
  author: Author,
  at: Moment,
  text: Text,
  choices: Choices? = none,  // in a question
  reply_to: Int? = none,     // in a reply
  note: Bool? = none,        // true in a note
  reminds_of: Int? = none,   // in a reminder
}

pub data Exchange is Json { messages: List<Message> }

pub fn of(state: State, client: Addressee) -> Exchange {
  // It shows the client's whole thread, and nothing else.
  claim state.threads.row(client.id) is some(own)
    and result.messages.size == own.entries.size
    and every index, entry in own.entries {
      shows(state, client, index + 1, entry, result.messages[index])
    }

  thread = state.thread(client.id)
  var messages = List<Message>()
  for index, entry in thread.entries { messages.push(message(state, client, index + 1, entry)) }
  Exchange { messages }
}

spec fn shows(state: State, client: Addressee, number: Int, entry: Entry, shown: Message) -> Bool {
  is_question = entry.said is :asked(_)
  is_note = entry.said is :noted | :told(_) | :reminded(_, _)
  shown.number == number
    and shown.at == entry.at
    and (shown.choices is not none) == is_question
    and shown.reply_to == (if entry.said is :replied(to) { some(to) } else { none })
    and shown.note == (if is_note { some(true) } else { none })
    and shown.reminds_of == (if entry.said is :reminded(_, asked) { some(asked) } else { none })
    and match entry.said {
      :asked(asked) => state.questions.row((client.conversation, asked)) is some(question)
        and shown.author is :manager
        and promises.text_at(state, (client.conversation, asked, entry.revision)) == shown.text
        and shown.choices == question.choices
      :replied(_) =>
        state.replies.row((client.id, number)) == shown.text and shown.author is :client
      :noted =>
        state.client_notes.row((client.id, number)) == shown.text and shown.author is :client
      :told(note) | :reminded(note, _) => state.manager_notes.row((client.conversation, note))
          == shown.text
        and shown.author is :manager
    }
}

fn message(state: State, client: Addressee, number: Int, entry: Entry) -> Message {
  match entry.said {
    :asked(asked) => {
      question = state.question_at((client.conversation, asked, entry.revision))
      Message {
        number,
        author: :manager,
        at: entry.at,
        text: question.text,
        choices: question.choices,
      }
    }
    :replied(to) => {
      text = state.reply(client.id, number)
      Message { number, author: :client, at: entry.at, text, reply_to: to }
    }
    :noted => {
      text = state.client_note(client.id, number)
      Message { number, author: :client, at: entry.at, text, note: true }
    }
    :told(note) => {
      text = state.manager_note(client.conversation, note)
      Message { number, author: :manager, at: entry.at, text, note: true }
    }
    :reminded(note, reminds_of) => {
      text = state.manager_note(client.conversation, note)
      Message { number, author: :manager, at: entry.at, text, note: true, reminds_of }
    }
  }
}

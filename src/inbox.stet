// What clients have written that isn't an answer, and that their manager has yet to deal with.
import error
import json { Json }
import server/store
import ./access { Managed }
import ./board { ShownClient }
import ./state { State }

const max_shown = 500

// A conversation's id, and a note's. Ids sort in the order that they were made.
pub type InboxKey = (Text, Text)

// A client's note, or a reply that was set aside. `message` is its number in their thread. No other
// module can close one.
pub type InboxNote {
  pub readonly client: Text,
  pub readonly message: Int,
  pub readonly is_open: Bool,
}

pub InboxNote is store.Row, Equal

pub fn InboxNote.new(client: Str, message: Int) -> InboxNote {
  InboxNote { client, message, is_open: true }
}

pub data InboxIndexes { open: store.Index<Text> }

pub InboxIndexes is store.Indexes<InboxKey, InboxNote> {
  fn add_keys(edit self, key: InboxKey, note: InboxNote) {
    if note.is_open { @open.add(key.0) }
  }
}

pub data ShownNote is Json { id: Text, client: ShownClient, text: Text, at: Moment }

// `open` counts them all, though only the oldest are shown.
pub data Inbox is Json { open: Int, notes: List<ShownNote> }

pub fn of(state: State, conversation: Managed) -> Inbox {
  // All that it shows is open, and of this conversation.
  claim every shown in result.notes { is_note_of(state, conversation.id, shown) }
  claim result.open == state.inbox.count_by(it => it.open, conversation.id)

  oldest = state.inbox.all_with_key(it => it.open, conversation.id).limit(max_shown).to_list()
  notes = oldest.map(((key, note)) => shown_note(state, key, note))
  Inbox { open: count_open(state, conversation), notes }
}

pub fn count_open(state: State, conversation: Managed) -> Int {
  state.inbox.count_by(it => it.open, conversation.id)
}

fn shown_note(state: State, key: InboxKey, note: InboxNote) -> ShownNote {
  entry = state.thread(note.client).entries[note.message - 1]
  text = if entry.said is :noted {
    state.client_note(note.client, note.message)
  } else {
    state.reply(note.client, note.message)
  }

  ShownNote {
    id: key.1,
    client: ShownClient { id: note.client, name: state.client(note.client).name },
    text,
    at: entry.at,
  }
}

spec fn is_note_of(state: State, conversation: Text, shown: ShownNote) -> Bool {
  state.inbox.row((conversation, shown.id)) is some(note)
    and note.is_open
    and shown.client.id == note.client
    and state.clients.row(note.client)?.name == shown.client.name
    and (state.client_notes.row((note.client, note.message)) == shown.text
      or state.replies.row((note.client, note.message)) == shown.text)
}

// The inbox has this message of the client's, under this key, and it's open.
pub spec fn is_open_at(state: State, key: InboxKey, client: Text, message: Int) -> Bool {
  state.inbox.row(key) is some(note)
    and note.is_open
    and note.client == client
    and note.message == message
}

pub fn close(edit state: State, conversation: Managed, ids: [Text]) {
  claim identical(state, State { ..old state, inbox: state.inbox })
  claim succeeds == every id in ids { (old state).inbox.row((conversation.id, id)) is not none }

  // It closes the notes that were named, and no others.
  claim if succeeds { closes_only(old state, state, conversation.id, ids) }

  for done, id in ids {
    invariant closes_only(old state, state, conversation.id, ids[..done])

    if not state.inbox.update((conversation.id, id), note => { note.is_open = false }) {
      fail error.not_found()
    }
  }
}

spec fn closes_only(before: State, after: State, conversation: Text, ids: [Text]) -> Bool {
  every key: InboxKey {
    match before.inbox.row(key) {
      none => after.inbox.row(key) is none
      some(was) => after.inbox.row(key) is some(now)
        and (now.client, now.message) == (was.client, was.message)
        and now.is_open == (was.is_open and not (key.0 == conversation and ids.has(key.1)))
    }
  }
}

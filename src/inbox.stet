// What clients have written that isn't an answer, and that their manager has yet to deal with.
import error
import json { Json }
import server/store
import ./access { Managed }
import ./board { ShownClient }
import ./state { State }

const max_shown = 500

// A conversation's id, and a note's. Ids sort in the order that they were made.
pub type InboxKey = (Text, Text)

// A client's note, or a reply that was set aside. `message` is its number in their thread. No other
// module can close one.
pub type InboxNote {
  pub readonly client: Text,
  pub readonly message: Int,
  pub readonly is_open: Bool,
}

pub InboxNote is store.Row, Equal

pub fn InboxNote.new(client: Str, message: Int) -> InboxNote {
  InboxNote { client, message, is_open: true }
}

pub data InboxIndexes { open: store.Index<Text> }

pub InboxIndexes is store.Indexes<InboxKey, InboxNote> {
  fn add_keys(edit self, key: InboxKey, note: InboxNote) {
    if note.is_open { @open.add(key.0) }
  }
}

pub data ShownNote is Json { id: Text, client: ShownClient, text: Text, at: Moment }

// `open` counts them all, though only the oldest are shown.
pub data Inbox is Json { open: Int, notes: List<ShownNote> }

pub fn of(state: State, conversation: Managed) -> Inbox {
  oldest = state.inbox.all_with_key(it => it.open, conversation.id).limit(max_shown).to_list()
  notes = oldest.map(((key, note)) => shown_note(state, key, note))
  Inbox { open: count_open(state, conversation), notes }
}

pub fn count_open(state: State, conversation: Managed) -> Int {
  state.inbox.count_by(it => it.open, conversation.id)
}

fn shown_note(state: State, key: InboxKey, note: InboxNote) -> ShownNote {
  entry = state.thread(note.client).entries[note.message - 1]
  text = if entry.said is :noted {
    state.client_note(note.client, note.message)
  } else {
    state.reply(note.client, note.message)
  }

  ShownNote {
    id: key.1,
    client: ShownClient { id: note.client, name: state.client(note.client).name },
    text,
    at: entry.at,
  }
}

pub fn close(edit state: State, conversation: Managed, ids: [Text]) {
  for id in ids {
    if not state.inbox.update((conversation.id, id), note => { note.is_open = false }) {
      fail error.not_found()
    }
  }
}

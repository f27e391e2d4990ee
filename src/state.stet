// The stored data, and the rules that every change to it has to pass.
import unicode
import server/saved_state { Tx }
import server/store

pub const max_conversations = 1_000  // for each manager

pub type Name = Text
  where it.char_count() <= 200 and not unicode.trim(it).is_empty(), "needs 1 to 200 characters"

// The title is for the manager, and clients never see it.
pub data Conversation { manager: Text, title: Name }

pub data ConversationIndexes { manager: store.Index<Text> }

pub ConversationIndexes is store.Indexes<Text, Conversation> {
  fn add_keys(edit self, _id: Text, conversation: Conversation) {
    @manager.add(conversation.manager)
  }
}

pub type State {
  pub conversations: store.Table<Text, Conversation, store.InMemory, ConversationIndexes> =
    store.Table(),
}

pub State is store.Tables

pub const database = saved_state.Database<State>.new()

pub State is saved_state.Stored {
  keeps_members = true

  // This runs after every change. If a rule is broken, nothing is saved.
  fn rules(before: State, after: State, edit tx: Tx) {
    // A new table won't compile until it's listed here.
    State { conversations } = after

    stays_with_manager = conversations.all_changes(before.conversations, (_, was, now) => {
      now?.manager == tx.user_id and (was is none or was?.manager == tx.user_id)
    })

    tx.guard_rule("a conversation stays with the manager who began it", stays_with_manager)
  }
}

// The stored data, and the rules that every change to it has to pass.
import unicode
import server/saved_state { Tx }
import server/store
import ./fitting
import ./groups { Group, GroupNumber, Place }
import ./inbox { InboxIndexes, InboxKey, InboxNote }
import ./promises
import ./question { Name, Question, LongText, ShortText, fingerprint }
import ./thread { NoteNumber, QuestionNumber, Thread }

pub const max_conversations = 1_000  // for each manager
pub const max_clients = 1_000        // for each conversation
pub const max_questions = 500        // for each conversation
pub const max_groups = 500           // for each question
pub const max_rules = 500            // for each question, in all of its groups
pub const max_replies = 500          // for each client
pub const max_notes = 100            // from each client, and to each

pub const opening_question = QuestionNumber(1)

// The title is for the manager, and clients never see it.
pub data Conversation { manager: Text, title: Name, groups_made: Int = 0 }

pub data ConversationIndexes { manager: store.Index<Text> }

pub ConversationIndexes is store.Indexes<Text, Conversation> {
  fn add_keys(edit self, _id: Text, conversation: Conversation) {
    @manager.add(conversation.manager)
  }
}

// A client is in one conversation. `key_id` names the key that they sign in with.
pub data Client { conversation: Text, name: Name, key_id: Text }

pub data ClientIndexes { conversation: store.Index<Text>, name: store.Index<(Text, Text)> }

pub ClientIndexes is store.Indexes<Text, Client> {
  fn add_keys(edit self, _id: Text, client: Client) {
    @conversation.add(client.conversation)
    @name.add_unique((client.conversation, unicode.name_key(client.name)))
  }
}

// A conversation's id, and the number of one of its questions.
pub type QuestionKey = (Text, QuestionNumber)

pub data QuestionIndexes { text: store.Index<(Text, [u8; 32])> }

pub QuestionIndexes is store.Indexes<QuestionKey, Question> {
  fn add_keys(edit self, key: QuestionKey, question: Question) {
    @text.add_unique((key.0, fingerprint(question.text)))
  }
}

// A conversation's id, the number of one of its questions, and a revision of that.
pub type RevisionKey = (Text, QuestionNumber, Int)

pub data EarlierTextIndexes { text: store.Index<(Text, [u8; 32])> }

pub EarlierTextIndexes is store.Indexes<RevisionKey, LongText> {
  fn add_keys(edit self, key: RevisionKey, text: LongText) { @text.add((key.0, fingerprint(text))) }
}

// A conversation's id, and the number of one of its groups.
pub type GroupKey = (Text, GroupNumber)

pub data GroupIndexes { question: store.Index<QuestionKey> }

pub GroupIndexes is store.Indexes<GroupKey, Group> {
  fn add_keys(edit self, key: GroupKey, group: Group) { @question.add((key.0, group.question)) }
}

// A conversation's id, the number of one of its questions, and a client's id.
pub type AnswerKey = (Text, QuestionNumber, Text)

// A client's latest reply to one question that isn't set aside, and where it's been put. `message`
// is its number in their thread, and the manager knows it by `reply_id`.
pub data Answer { reply_id: Text, message: Int, place: Place }

pub data AnswerIndexes {
  client: store.Index<Text>,
  group: store.Index<GroupKey>,
  waiting: store.Index<QuestionKey>,
}

pub AnswerIndexes is store.Indexes<AnswerKey, Answer> {
  fn add_keys(edit self, key: AnswerKey, answer: Answer) {
    (conversation, question, client) = key
    @client.add(client)
    if answer.place.group() is some(group) {
      @group.add((conversation, group))
    } else {
      @waiting.add((conversation, question))
    }
  }
}

// A conversation's id, and the number of one of its manager's notes or reminders.
pub type NoteKey = (Text, NoteNumber)

// Why a reply left the board. One that was replaced comes back if all later ones are set aside.
pub type PastReply = replaced(reply_id: Text) | set_aside

pub type State {
  pub conversations: store.Table<Text, Conversation, store.InMemory, ConversationIndexes> =
    store.Table(),
  pub questions: store.Table<QuestionKey, Question, store.InMemory, QuestionIndexes> =
    store.Table(),
  pub earlier_texts: store.Table<RevisionKey, LongText, store.InMemory, EarlierTextIndexes> =
    store.Table(),
  pub clients: store.Table<Text, Client, store.InMemory, ClientIndexes> = store.Table(),
  pub threads: store.Table<Text, Thread> = store.Table(),            // by client
  pub replies: store.Table<(Text, Int), ShortText> = store.Table(),  // by client and message
  pub groups: store.Table<GroupKey, Group, store.InMemory, GroupIndexes> = store.Table(),
  pub answers: store.Table<AnswerKey, Answer, store.InMemory, AnswerIndexes> = store.Table(),
  pub past_replies: store.Table<(Text, Int), PastReply> = store.Table(),  // by client and message
  pub client_notes: store.Table<(Text, Int), ShortText> = store.Table(),  // by client and message
  pub manager_notes: store.Table<NoteKey, LongText> = store.Table(),
  pub inbox: store.Table<InboxKey, InboxNote, store.InMemory, InboxIndexes> = store.Table(),
}

pub State is store.Tables

pub const database = saved_state.Database<State>.new()

// These look up ids that came from other rows, and none of these rows is ever removed.
pub fn State.client(self, id: Str) -> Client { @clients.get(id) else panic("no such client") }

pub fn State.thread(self, client: Str) -> Thread {
  @threads.get(client) else panic("no such thread")
}

pub fn State.question(self, conversation: Str, number: QuestionNumber) -> Question {
  @questions.get((conversation, number)) else panic("no such question")
}

pub fn State.revision(self, key: QuestionKey) -> Int {
  @questions.read(key, question => question.revision) else panic("no such question")
}

// Returns the question as it was at that revision.
pub fn State.question_at(self, key: RevisionKey) -> Question {
  (conversation, number, revision) = key
  latest = @question(conversation, number)
  if revision == latest.revision { return latest }
  if revision > latest.revision { panic("no such revision") }
  text = @earlier_texts.get(key) else panic("no such revision")
  Question { ..latest, text, revision }
}

pub fn State.reply(self, client: Str, message: Int) -> ShortText {
  @replies.get((client, message)) else panic("no such reply")
}

pub fn State.is_set_aside(self, client: Str, message: Int) -> Bool {
  @past_replies.get((client, message)) is some(:set_aside)
}

// Returns the number of the client's latest reply to that message, apart from any set aside.
pub fn State.standing_reply(self, client: Str, to: Int) -> Int? {
  claim if result is some(message) { @has_standing(client, to, message) }
  claim every message: Int {
    if @has_standing(client, to, message) { result is some(latest) and message <= latest }
  }

  thread = @thread(client)
  for index, entry in reverse thread.entries {
    if entry.said == :replied(to) and not @is_set_aside(client, index + 1) { return index + 1 }
  }

  none
}

// The client's message with this number is a reply to `to`, and isn't set aside.
pub spec fn State.has_standing(self, client: Text, to: Int, message: Int) -> Bool {
  @threads.row(client) is some(thread)
    and 1 <= message <= thread.entries.size
    and thread.entries[message - 1].said == :replied(to)
    and @past_replies.row((client, message)) is not some(:set_aside)
}

pub fn State.client_note(self, client: Str, message: Int) -> ShortText {
  @client_notes.get((client, message)) else panic("no such note")
}

pub fn State.manager_note(self, conversation: Str, number: NoteNumber) -> LongText {
  @manager_notes.get((conversation, number)) else panic("no such note")
}

pub fn State.group(self, key: GroupKey) -> Group { @groups.get(key) else panic("no such group") }

pub fn State.members_of(self, key: GroupKey) -> List<AnswerKey> {
  @answers.all_with_key(it => it.group, key).keys()
}

pub fn State.answers_in(self, group: GroupKey) -> List<(AnswerKey, Answer)> {
  claim every (key, answer) in result {
    identical(@answers.row(key), some(answer))
      and key.0 == group.0
      and answer.place.group() == group.1
  }

  claim every key: AnswerKey {
    if key.0 == group.0 and @answers.row(key)?.place.group() == group.1 {
      any (listed, _) in result { listed == key }
    }
  }

  claim every later in 0..result.size {
    every earlier in 0..later { result[earlier].0 != result[later].0 }
  }

  @answers.all_with_key(it => it.group, group).to_list()
}

pub fn State.follow_up_for(self, conversation: Str, place: Place) -> QuestionNumber? {
  try @groups.read((conversation, try place.group()), group => group.follow_up)
}

pub fn State.groups_of(self, key: QuestionKey) -> List<(GroupNumber, Group)> {
  // It has all of the question's groups, and no others.
  claim every (number, group) in result {
    identical(@groups.row((key.0, number)), some(group)) and group.question == key.1
  }

  claim every number: GroupNumber {
    if @groups.row((key.0, number))?.question == key.1 {
      any (listed, _) in result { listed == number }
    }
  }

  @groups
    .all_with_key(it => it.question, key)
    .to_list()
    .map((((_, number), group)) => (number, group))
}

fn State.manages(self, user_id: Str, conversation: Str) -> Bool {
  @conversations.get(conversation)?.manager == user_id
}

fn State.manages_client(self, user_id: Str, client_id: Str) -> Bool {
  @clients.get(client_id) is some(client) and @manages(user_id, client.conversation)
}

// This is how server/api_keys names a key's holder.
fn State.is_client(self, user_id: Str, client_id: Str) -> Bool {
  @clients.get(client_id) is some(client) and user_id == "key:{client.key_id}"
}

// Returns whether one of the client's replies is in a group that has this follow-up.
pub fn State.is_due(self, client: Str, question: QuestionNumber) -> Bool {
  claim result == any key: AnswerKey { key.2 == client and promises.leads_to(self, key, question) }

  for row in @answers.all_with_key(it => it.client, client).reversed() {
    if @follow_up_for(row.key().0, row.value().place) == question { return true }
  }

  false
}

// Returns whether this reply is in no group, or is in one of its question's and has had that
// group's follow-up.
fn State.is_served(self, key: AnswerKey) -> Bool {
  (conversation, question, client) = key
  answer = @answers.get(key) else return true
  number = answer.place.group() else return true
  @groups.read((conversation, number), group => {
    if group.question != question { return false }
    follow_up = group.follow_up else return true
    @thread(client).was_asked(follow_up)
  }) else false
}

pub State is saved_state.Stored {
  keeps_members = true

  // This runs after every change. If a rule is broken, nothing is saved.
  fn rules(before: State, after: State, edit tx: Tx) {
    // These are proved for every route. To test them here would take reading each reply again.
    if not tx.skips_proof {
      proof fitting.stays_in_place(before, after)
      proved require promises.are_kept(before, after)
    }

    // A new table won't compile until it's listed here.
    State {
      conversations,
      questions,
      earlier_texts,
      clients,
      threads,
      replies,
      groups,
      answers,
      past_replies,
      client_notes,
      manager_notes,
      inbox,
    } = after

    stays_with_manager = conversations.all_changes(before.conversations, (_, was, now) => {
      now?.manager == tx.user_id and (was is none or was?.manager == tx.user_id)
    })

    tx.guard_rule("a conversation stays with the manager who began it", stays_with_manager)

    user = tx.user_id
    by_manager = questions.all_changes(before.questions, ((id, _), _, _) => after.manages(user, id))
      and earlier_texts.all_changes(
        before.earlier_texts,
        ((id, _, _), _, _) => after.manages(user, id),
      )
      and clients.all_changes(before.clients, (id, _, _) => after.manages_client(user, id))
      and groups.all_changes(before.groups, ((id, _), _, _) => after.manages(user, id))
      and manager_notes.all_changes(
        before.manager_notes,
        ((id, _), _, _) => after.manages(user, id),
      )

    tx.guard_rule("only its manager changes a conversation", by_manager)

    is_private = replies.all_changes(before.replies, ((id, _), _, _) => after.is_client(user, id))
      and client_notes.all_changes(
        before.client_notes,
        ((id, _), _, _) => after.is_client(user, id),
      )
      and threads.all_changes(before.threads, (id, _, _) => {
        after.is_client(user, id) or after.manages_client(user, id)
      })
      and answers.all_changes(before.answers, ((conversation, _, id), _, _) => {
        after.is_client(user, id) or after.manages(user, conversation)
      })
      and past_replies.all_changes(before.past_replies, ((id, _), _, _) => {
        after.is_client(user, id) or after.manages_client(user, id)
      })
      and inbox.all_changes(before.inbox, (_, was, now) => {
        id = now?.client else return true
        was is not none or after.is_client(user, id) or after.manages_client(user, id)
      })

    tx.guard_rule("only a client and their manager write in an exchange", is_private)

    is_at_home = answers.all_changes(before.answers, ((conversation, _, id), _, _) => {
      clients.get(id)?.conversation == conversation
    })

    tx.guard_rule("a reply is filed only in its client's conversation", is_at_home)

    reaches_own_manager = inbox.all_changes(before.inbox, ((conversation, _), _, now) => {
      note = now else return true
      clients.get(note.client)?.conversation == conversation
    })

    tx.guard_rule("a note reaches only its client's manager", reaches_own_manager)

    // So nobody is shown one that was written for someone else.
    sent_as_written = threads.all_changes(before.threads, (client, was, now) => {
      thread = now else return true
      thread.since(was else Thread()).all(entry => {
        number = entry.said.managers_note() else return true
        key = (clients.get(client)?.conversation else return false, number)
        manager_notes.has(key) and not before.manager_notes.has(key)
      })
    })

    tx.guard_rule("a manager's note is sent only as it's written", sent_as_written)

    reminds_the_silent = threads.all_changes(before.threads, (client, was, now) => {
      thread = now else return true
      thread.since(was else Thread()).all(entry => {
        :reminded(_, of) = entry.said else return true
        thread.question_in(of) is some(question)
          and clients.get(client) is some(row)
          and not answers.has((row.conversation, question, client))
      })
    })

    tx.guard_rule(
      "a client is reminded only of a question that they've yet to answer",
      reminds_the_silent,
    )

    stays_open = inbox.all_changes(before.inbox, ((conversation, _), was, now) => {
      note = now else return false
      earlier = was else return note.is_open
      (note.client, note.message) == (earlier.client, earlier.message)
        and after.manages(user, conversation)
    })

    tx.guard_rule("a note stays open until its manager closes it", stays_open)

    // A question may get a new text, if the one that it had is kept for those who were sent it.
    keeps_earlier_text = questions.all_changes(before.questions, ((id, number), was, now) => {
      earlier = was else return true
      now is some(question)
        and question.choices == earlier.choices
        and question.revision - 1 == earlier.revision
        and earlier_texts.get((id, number, earlier.revision)) == earlier.text
    })

    history_is_fixed = keeps_earlier_text
      and earlier_texts.all_old_rows(before.earlier_texts, _ => false)
      and replies.all_old_rows(before.replies, _ => false)
      and client_notes.all_old_rows(before.client_notes, _ => false)
      and manager_notes.all_old_rows(before.manager_notes, _ => false)
      and threads.all_changes(before.threads, (_, was, now) => {
        now is some(thread) and thread.continues(was else Thread())
      })
      and clients.all_changes(before.clients, (_, was, now) => {
        was is none or now?.conversation == was?.conversation
      })

    kept_history = tx.keeps_rule("sent history never changes", history_is_fixed)
    proved require kept_history

    stays_by_hand = answers.all_changes(before.answers, ((conversation, _, _), was, now) => {
      earlier = was else return true

      // It may leave the board only for the inbox.
      answer = now else {
        key = (conversation, earlier.reply_id)
        return inbox.has(key) and not before.inbox.has(key)
      }

      earlier.place is not :placed(_) | :held | :wrote_again or not answer.place.is_automatic()
    })

    kept_by_hand =
      tx.keeps_rule("the service never takes a reply back from the manager", stays_by_hand)
    proved require kept_by_hand

    placed_by_manager = answers.all_changes(before.answers, ((conversation, _, _), _, now) => {
      now?.place is not some(:placed(_) | :held) or after.manages(user, conversation)
    })

    tx.guard_rule("only the manager places or holds a reply", placed_by_manager)

    set_aside_by_manager = past_replies.all_changes(before.past_replies, ((id, _), was, now) => {
      was is not some(:set_aside)
        and (now is not some(:set_aside) or after.manages_client(user, id))
    })
      and answers.all_changes(before.answers, ((conversation, _, id), was, now) => {
        earlier = was else return true
        now is not none
          or (after.manages(user, conversation) and after.is_set_aside(id, earlier.message))
      })

    tx.guard_rule("only the manager sets a reply aside, and it stays aside", set_aside_by_manager)

    only_what_is_due = threads.all_changes(before.threads, (client, was, now) => {
      now is some(thread) and thread.questions_since(was else Thread()).all(question => {
        question == opening_question or after.is_due(client, question)
      })
    })

    tx.guard_rule("a follow-up goes only to the clients in its group", only_what_is_due)

    nobody_is_missed = answers.all_changes(before.answers, (key, _, _) => after.is_served(key))
      and groups.all_changes(before.groups, (key, _, _) => {
        after.members_of(key).all(member => after.is_served(member))
      })

    tx.guard_rule("everyone in a group has had its follow-up", nobody_is_missed)
  }
}

// The stored data, and how to look it up. state_rules.stet has what every change to it has to pass.
part state_rules

import unicode
import server/saved_state { Tx }
import server/store
import ./fitting
import ./groups { Group, GroupNumber, Place }
import ./inbox { InboxIndexes, InboxKey, InboxNote }
import ./promises
import ./question { LongText, Name, Question, ShortText, fingerprint }
import ./thread { NoteNumber, QuestionNumber, Thread }

pub const max_conversations = 1_000  // for each manager
pub const max_clients = 1_000        // for each conversation
pub const max_questions = 500        // for each conversation
pub const max_groups = 500           // for each question
pub const max_rules = 500            // for each question, in all of its groups
pub const max_replies = 500          // for each client
pub const max_notes = 100            // from each client, and to each

pub const opening_question = QuestionNumber(1)

// The title is for the manager, and clients never see it.
pub data Conversation { manager: Text, title: Name, groups_made: Int = 0 }

pub data ConversationIndexes { manager: store.Index<Text> }

pub ConversationIndexes is store.Indexes<Text, Conversation> {
  fn add_keys(edit self, _id: Text, conversation: Conversation) {
    @manager.add(conversation.manager)
  }
}

// A client is in one conversation. `key_id` names the key that they sign in with.
pub data Client { conversation: Text, name: Name, key_id: Text }

pub data ClientIndexes { conversation: store.Index<Text>, name: store.Index<(Text, Text)> }

pub ClientIndexes is store.Indexes<Text, Client> {
  fn add_keys(edit self, _id: Text, client: Client) {
    @conversation.add(client.conversation)
    @name.add_unique((client.conversation, unicode.name_key(client.name)))
  }
}

// A conversation's id, and the number of one of its questions.
pub type QuestionKey = (Text, QuestionNumber)

pub data QuestionIndexes { text: store.Index<(Text, [u8; 32])> }

pub QuestionIndexes is store.Indexes<QuestionKey, Question> {
  fn add_keys(edit self, key: QuestionKey, question: Question) {
    @text.add_unique((key.0, fingerprint(question.text)))
  }
}

// A conversation's id, the number of one of its questions, and a revision of that.
pub type RevisionKey = (Text, QuestionNumber, Int)

pub data EarlierTextIndexes { text: store.Index<(Text, [u8; 32])> }

pub EarlierTextIndexes is store.Indexes<RevisionKey, LongText> {
  fn add_keys(edit self, key: RevisionKey, text: LongText) { @text.add((key.0, fingerprint(text))) }
}

// A conversation's id, and the number of one of its groups.
pub type GroupKey = (Text, GroupNumber)

pub data GroupIndexes { question: store.Index<QuestionKey> }

pub GroupIndexes is store.Indexes<GroupKey, Group> {
  fn add_keys(edit self, key: GroupKey, group: Group) { @question.add((key.0, group.question)) }
}

// A conversation's id, the number of one of its questions, and a client's id.
pub type AnswerKey = (Text, QuestionNumber, Text)

// A client's latest reply to one question that isn't set aside, and where it's been put. `message`
// is its number in their thread, and the manager knows it by `reply_id`.
pub data Answer { reply_id: Text, message: Int, place: Place }

pub data AnswerIndexes {
  client: store.Index<Text>,
  group: store.Index<GroupKey>,
  waiting: store.Index<QuestionKey>,
}

pub AnswerIndexes is store.Indexes<AnswerKey, Answer> {
  fn add_keys(edit self, key: AnswerKey, answer: Answer) {
    (conversation, question, client) = key
    @client.add(client)
    if answer.place.group() is some(group) {
      @group.add((conversation, group))
    } else {
      @waiting.add((conversation, question))
    }
  }
}

// A conversation's id, and the number of one of its manager's notes or reminders.
pub type NoteKey = (Text, NoteNumber)

// Why a reply left the board. One that was replaced comes back if all later ones are set aside.
pub type PastReply = replaced(reply_id: Text) | set_aside

pub type State {
  pub conversations: store.Table<Text, Conversation, store.InMemory, ConversationIndexes> =
    store.Table(),
  pub questions: store.Table<QuestionKey, Question, store.InMemory, QuestionIndexes> =
    store.Table(),
  pub earlier_texts: store.Table<RevisionKey, LongText, store.InMemory, EarlierTextIndexes> =
    store.Table(),
  pub clients: store.Table<Text, Client, store.InMemory, ClientIndexes> = store.Table(),
  pub threads: store.Table<Text, Thread> = store.Table(),            // by client
  pub replies: store.Table<(Text, Int), ShortText> = store.Table(),  // by client and message
  pub groups: store.Table<GroupKey, Group, store.InMemory, GroupIndexes> = store.Table(),
  pub answers: store.Table<AnswerKey, Answer, store.InMemory, AnswerIndexes> = store.Table(),
  pub past_replies: store.Table<(Text, Int), PastReply> = store.Table(),  // by client and message
  pub client_notes: store.Table<(Text, Int), ShortText> = store.Table(),  // by client and message
  pub manager_notes: store.Table<NoteKey, LongText> = store.Table(),
  pub inbox: store.Table<InboxKey, InboxNote, store.InMemory, InboxIndexes> = store.Table(),
}

pub State is store.Tables

pub const database = saved_state.Database<State>.new()

// These look up ids that came from other rows, and none of these rows is ever removed.
pub fn State.client(self, id: Str) -> Client { @clients.get(id) else panic("no such client") }

pub fn State.thread(self, client: Str) -> Thread {
  @threads.get(client) else panic("no such thread")
}

pub fn State.question(self, conversation: Str, number: QuestionNumber) -> Question {
  @questions.get((conversation, number)) else panic("no such question")
}

pub fn State.revision(self, key: QuestionKey) -> Int {
  @questions.read(key, question => question.revision) else panic("no such question")
}

// Returns the question as it was at that revision.
pub fn State.question_at(self, key: RevisionKey) -> Question {
  (conversation, number, revision) = key
  latest = @question(conversation, number)
  if revision == latest.revision { return latest }
  if revision > latest.revision { panic("no such revision") }
  text = @earlier_texts.get(key) else panic("no such revision")
  Question { ..latest, text, revision }
}

pub fn State.reply(self, client: Str, message: Int) -> ShortText {
  @replies.get((client, message)) else panic("no such reply")
}

pub fn State.is_set_aside(self, client: Str, message: Int) -> Bool {
  @past_replies.get((client, message)) is some(:set_aside)
}

// Returns the number of the client's latest reply to that message, apart from any set aside.
pub fn State.standing_reply(self, client: Str, to: Int) -> Int? {
  claim if result is some(message) { @has_standing(client, to, message) }
  claim every message: Int {
    if @has_standing(client, to, message) { result is some(latest) and message <= latest }
  }

  thread = @thread(client)
  for index, entry in reverse thread.entries {
    if entry.said == :replied(to) and not @is_set_aside(client, index + 1) { return index + 1 }
  }

  none
}

// The client's message with this number is a reply to `to`, and isn't set aside.
pub spec fn State.has_standing(self, client: Text, to: Int, message: Int) -> Bool {
  @threads.row(client) is some(thread)
    and 1 <= message <= thread.entries.size
    and thread.entries[message - 1].said == :replied(to)
    and @past_replies.row((client, message)) is not some(:set_aside)
}

pub fn State.client_note(self, client: Str, message: Int) -> ShortText {
  @client_notes.get((client, message)) else panic("no such note")
}

pub fn State.manager_note(self, conversation: Str, number: NoteNumber) -> LongText {
  @manager_notes.get((conversation, number)) else panic("no such note")
}

pub fn State.group(self, key: GroupKey) -> Group { @groups.get(key) else panic("no such group") }

pub fn State.members_of(self, key: GroupKey) -> List<AnswerKey> {
  @answers.all_with_key(it => it.group, key).keys()
}

pub fn State.answers_in(self, group: GroupKey) -> List<(AnswerKey, Answer)> {
  claim every (key, answer) in result {
    identical(@answers.row(key), some(answer))
      and key.0 == group.0
      and answer.place.group() == group.1
  }

  claim every key: AnswerKey {
    if key.0 == group.0 and @answers.row(key)?.place.group() == group.1 {
      any (listed, _) in result { listed == key }
    }
  }

  claim every later in 0..result.size {
    every earlier in 0..later { result[earlier].0 != result[later].0 }
  }

  @answers.all_with_key(it => it.group, group).to_list()
}

pub fn State.follow_up_for(self, conversation: Str, place: Place) -> QuestionNumber? {
  try @groups.read((conversation, try place.group()), group => group.follow_up)
}

pub fn State.groups_of(self, key: QuestionKey) -> List<(GroupNumber, Group)> {
  // It has all of the question's groups, and no others.
  claim every (number, group) in result {
    identical(@groups.row((key.0, number)), some(group)) and group.question == key.1
  }

  claim every number: GroupNumber {
    if @groups.row((key.0, number))?.question == key.1 {
      any (listed, _) in result { listed == number }
    }
  }

  @groups
    .all_with_key(it => it.question, key)
    .to_list()
    .map((((_, number), group)) => (number, group))
}

// Returns whether one of the client's replies is in a group that has this follow-up.
pub fn State.is_due(self, client: Str, question: QuestionNumber) -> Bool {
  claim result == any key: AnswerKey { key.2 == client and promises.leads_to(self, key, question) }

  for row in @answers.all_with_key(it => it.client, client).reversed() {
    if @follow_up_for(row.key().0, row.value().place) == question { return true }
  }

  false
}

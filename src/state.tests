// These tests break each rule in `State.rules` on purpose. The routes never do, so nothing else
// would notice if a rule were weakened or removed.
import ./access
import ./inbox

// Ann manages the conversation "c", and Acme has answered its question.
fn sample() -> State {
  var state = State {}
  state.conversations.insert("c", Conversation { manager: "ann", title: "Renewals" })
  state.questions.insert(("c", opening_question), Question { text: "Will you renew?" })
  state.clients.insert("acme", Client { conversation: "c", name: "Acme", key_id: "acme" })
  state.threads.insert("acme", Thread())
  ask(edit state, "acme", 1)
  _ = state.threads.update("acme", thread => { _ = thread.reply(1, Moment.epoch()) })
  state.replies.insert(("acme", 2), "Yes")
  state
}

fn ask(edit state: State, client: Str, number: Int) {
  _ = state.threads.update(client, thread => {
    _ = thread.ask(QuestionNumber(number), 0, Moment.epoch())
  })
}

fn place(edit state: State, place: Place) {
  state.answers.put(("c", opening_question, "acme"), Answer { reply_id: "r", message: 2, place })
}

const first_text: RevisionKey = ("c", opening_question, 0)

// Gives the opening question a second text, and keeps its first.
fn revise(edit state: State, revised: Question = Question { text: "Why?", revision: 1 }) {
  state.earlier_texts.insert(first_text, "Will you renew?")
  state.questions.put(("c", opening_question), revised)
}

// Returns the name of the rule that `user_id` breaks by making this edit to the sample.
fn broken_by(user_id: Str, make_edit: fn(edit State)) -> Text? {
  broken_in(sample(), user_id, make_edit)
}

fn broken_in(before: State, user_id: Str, make_edit: fn(edit State)) -> Text? {
  var after = copy before, tx = saved_state.fake_tx(user_id, Moment.epoch())
  make_edit(edit after)
  saved_state.run_rules(before, after, edit tx)
  tx.broken_rule.map(rule => "{rule.text()}")
}

test "a conversation stays with the manager who began it" {
  rule = "a conversation stays with the manager who began it"
  bos = Conversation { manager: "bo", title: "Mine" }
  expect broken_by("bo", state => state.conversations.put("d", bos)) is none
  expect broken_by("bo", state => state.conversations.put("c", bos)) == rule
  expect broken_by("ann", state => state.conversations.put("c", bos)) == rule
  expect broken_by("ann", state => state.conversations.remove("c")) == rule
}

test "only its manager changes a conversation" {
  rule = "only its manager changes a conversation"
  key = ("c", QuestionNumber(2))
  question = Question { text: "Why?" }
  client = Client { conversation: "c", name: "Bolt", key_id: "bolt" }
  expect broken_by("ann", state => state.questions.insert(key, question)) is none
  expect broken_by("bo", state => state.questions.insert(key, question)) == rule
  expect broken_by("bo", state => state.clients.insert("bolt", client)) == rule
  expect broken_by("key:acme", state => state.questions.insert(key, question)) == rule

  expect broken_by(each("bo", "key:acme"), state => revise(edit state)) == rule
  expect broken_by("bo", state => state.earlier_texts.insert(first_text, "Why?")) == rule

  group = Group { question: opening_question, name: "Mine", rules: [] }
  expect broken_by("bo", state => state.groups.insert(("c", GroupNumber(9)), group)) == rule
}

test "only a client and their manager write in an exchange" {
  rule = "only a client and their manager write in an exchange"
  expect broken_by("bo", state => ask(edit state, "acme", 2)) == rule
  expect broken_by("key:bolt", state => place(edit state, :wrote_again)) == rule
  expect broken_by("key:bolt", state => ask(edit state, "acme", 2)) == rule
  expect broken_by("key:acme", state => state.replies.insert(("acme", 3), "No")) is none
  expect broken_by("key:bolt", state => state.replies.insert(("acme", 3), "No")) == rule
  expect broken_by("ann", state => state.replies.insert(("acme", 3), "No")) == rule

  expect broken_by("key:acme", state => write_note(edit state)) is none
  for user in ["key:bolt", "ann"] {
    expect broken_by(user, state => state.client_notes.insert(("acme", 3), "Hi")) == rule
  }

  for user in ["key:bolt", "bo"] {
    expect broken_by(user, state => state.inbox.insert(("c", "n"), InboxNote("acme", 2))) == rule
  }
}

// Acme's note is their message 3, and has the id "n".
fn write_note(edit state: State, conversation: Str = "c") {
  _ = state.threads.update("acme", thread => { _ = thread.note(Moment.epoch()) })
  state.client_notes.insert(("acme", 3), "Hi")
  state.inbox.insert((conversation, "n"), InboxNote("acme", 3))
}

fn sample_with_note() -> State {
  var state = sample()
  write_note(edit state)
  state
}

test "a note stays open until its manager closes it" {
  rule = "a note stays open until its manager closes it"
  before = sample_with_note()
  var closed = copy before
  inbox.close(
    edit closed,
    access.writable(before, saved_state.fake_tx("ann", Moment.epoch()), "c"),
    ["n"],
  )
  expect broken_in(before, "ann", state => state = copy closed) is none
  expect broken_in(before, each("bo", "key:acme"), state => state = copy closed) == rule
  expect broken_by("key:acme", state => state = copy closed) == rule
  expect broken_in(before, "ann", state => state.inbox.remove(("c", "n"))) == rule
  expect broken_in(before, "ann", state => state.inbox.put(("c", "n"), InboxNote("acme", 2)))
    == rule
}

fn tell(edit state: State) {
  _ = state.threads.update("acme", thread => thread.tell(NoteNumber(1), Moment.epoch()))
}

fn save_managers_note(edit state: State, text: LongText = "It's 6%.") {
  state.manager_notes.put(("c", NoteNumber(1)), text)
}

test "a manager's note is sent only as it's written, and never changes" {
  rule = "a manager's note is sent only as it's written"
  expect broken_by("ann", state => {
    save_managers_note(edit state)
    tell(edit state)
  }) is none

  expect broken_by(each("bo", "key:acme"), state => save_managers_note(edit state))
    == "only its manager changes a conversation"

  var written = sample()
  save_managers_note(edit written)
  expect broken_by("ann", state => tell(edit state)) == rule
  expect broken_in(written, each("ann", "key:acme"), state => tell(edit state)) == rule
  expect broken_in(written, "ann", state => save_managers_note(edit state, "It's 7%."))
    == "sent history never changes"
}

test "a client is reminded only of a question that they've yet to answer" {
  rule = "a client is reminded only of a question that they've yet to answer"
  is_answered = each(false, true)
  expect broken_in(if is_answered { sample_with(:held) } else { sample() }, "ann", state => {
    save_managers_note(edit state)
    _ = state.threads.update("acme", thread => thread.remind(NoteNumber(1), 1, Moment.epoch()))
  }) == if is_answered { some(rule) } else { none }
}

test "a note reaches only its client's manager" {
  expect broken_by("key:acme", state => write_note(edit state, "d"))
    == "a note reaches only its client's manager"
}

test "a reply is filed only in its client's conversation" {
  var before = sample()
  before.conversations.insert("d", Conversation { manager: "bo", title: "Mine" })
  answer = Answer { reply_id: "r", message: 2, place: :wrote_again }
  expect broken_in(before, each("bo", "key:acme"), state => {
    state.answers.insert(("d", opening_question, "acme"), answer)
  }) == "a reply is filed only in its client's conversation"
}

test "sent history never changes" {
  rule = "sent history never changes"
  key = ("c", opening_question)
  expect broken_by("ann", state => state.questions.put(key, Question { text: "Why?" })) == rule
  expect broken_by("ann", state => state.questions.remove(key)) == rule
  expect broken_by("ann", state => state.threads.remove("acme")) == rule
  expect broken_by("ann", state => state.threads.put("acme", Thread())) == rule
  expect broken_by("key:acme", state => state.replies.put(("acme", 2), "No")) == rule
  expect broken_by("key:acme", state => state.replies.remove(("acme", 2))) == rule

  noted = sample_with_note()
  expect broken_in(noted, "key:acme", state => state.client_notes.put(("acme", 3), "Bye")) == rule
  expect broken_in(noted, "key:acme", state => state.client_notes.remove(("acme", 3))) == rule

  var backdated = Thread()
  _ = backdated.ask(opening_question, 0, Moment.epoch() - 1h)
  _ = backdated.reply(1, Moment.epoch())
  expect broken_by("ann", state => state.threads.put("acme", backdated)) == rule
}

test "a question gets a new text only if its earlier one is kept" {
  rule = "sent history never changes"
  key = ("c", opening_question)
  expect broken_by("ann", state => revise(edit state)) is none
  expect broken_by("ann", state => state.questions.put(key, Question { text: "Why?", revision: 1 }))
    == rule
  for revised in [
    Question { text: "Why?" },
    Question { text: "Why?", revision: 2 },
    Question { text: "Why?", choices: ["Yes"], revision: 1 },
  ] {
    expect broken_by("ann", state => revise(edit state, revised)) == rule
  }

  expect broken_by("ann", state => {
    revise(edit state)
    state.earlier_texts.put(first_text, "Why?")
  }) == rule

  var revised = sample()
  revise(edit revised)
  expect revised.question_at(first_text).text == "Will you renew?"
  expect broken_in(revised, "ann", state => state.earlier_texts.put(first_text, "Why?")) == rule
  expect broken_in(revised, "ann", state => state.earlier_texts.remove(first_text)) == rule
}

// The sample, with a group 1 that has no follow-up, and with Acme's reply in this place.
fn sample_with(put: Place) -> State {
  var state = sample()
  group = Group { question: opening_question, name: "Yes", rules: [] }
  state.groups.insert(("c", GroupNumber(1)), group)
  place(edit state, put)
  state
}

test "the service never takes a reply back from the manager" {
  rule = "the service never takes a reply back from the manager"
  group = GroupNumber(1)
  decided: List<Place> = [:placed(group), :held, :wrote_again]
  automatic: List<Place> = [:sorted(group), :unsorted([]), :needs_check(group)]
  for was in decided + automatic {
    for now in decided + automatic {
      expect broken_in(sample_with(was), "ann", state => place(edit state, now))
        == if decided.has(was) and automatic.has(now) { some(rule) } else { none }
    }

    key = ("c", opening_question, "acme")
    expect broken_in(sample_with(was), "ann", state => state.answers.remove(key)) == rule
  }
}

test "only the manager places or holds a reply" {
  rule = "only the manager places or holds a reply"
  before = sample_with(:unsorted([]))
  expect broken_in(before, "key:acme", state => place(edit state, :wrote_again)) is none
  expect broken_in(before, "key:acme", state => place(edit state, :held)) == rule
  expect broken_in(before, "key:acme", state => place(edit state, :placed(GroupNumber(1)))) == rule
}

test "only the manager sets a reply aside, and it stays aside" {
  rule = "only the manager sets a reply aside, and it stays aside"
  before = sample_with(:placed(GroupNumber(1)))
  var after = copy before
  after.answers.remove(("c", opening_question, "acme"))
  after.inbox.insert(("c", "r"), InboxNote("acme", 2))
  expect broken_in(before, "ann", state => state = copy after) == rule

  after.past_replies.insert(("acme", 2), :set_aside)
  expect broken_in(before, "ann", state => state = copy after) is none
  expect broken_in(before, "key:acme", state => state = copy after) == rule
  expect broken_by("key:acme", state => state.past_replies.put(("acme", 2), :set_aside)) == rule
  expect broken_in(after, "ann", state => state.past_replies.remove(("acme", 2))) == rule
  expect broken_by("key:bolt", state => state.past_replies.put(("acme", 2), :replaced("r")))
    == "only a client and their manager write in an exchange"
}

// Adds the group 1, whose follow-up is question 2.
fn add_group(edit state: State) {
  state.questions.insert(("c", QuestionNumber(2)), Question { text: "Why?" })
  group = Group { question: opening_question, name: "Yes", rules: [], follow_up: QuestionNumber(2) }
  state.groups.insert(("c", GroupNumber(1)), group)
}

fn put_and_send(edit state: State, put: Place) {
  add_group(edit state)
  place(edit state, put)
  ask(edit state, "acme", 2)
}

test "a follow-up goes only to the clients in its group" {
  rule = "a follow-up goes only to the clients in its group"
  expect broken_by("ann", state => put_and_send(edit state, :sorted(GroupNumber(1)))) is none
  expect broken_by("ann", state => put_and_send(edit state, :unsorted([GroupNumber(1)]))) == rule
}

test "everyone in a group has had its follow-up" {
  rule = "everyone in a group has had its follow-up"
  expect broken_by("ann", state => place(edit state, :sorted(GroupNumber(7)))) == rule
  expect broken_by("ann", state => {
    add_group(edit state)
    place(edit state, :sorted(GroupNumber(1)))
  }) == rule
}

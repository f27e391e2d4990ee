// These tests break each rule in `State.rules` on purpose. The routes never do, so nothing else
// would notice if a rule were weakened or removed.

// Ann manages the conversation "c".
fn sample() -> State {
  var state = State {}
  state.conversations.insert("c", Conversation { manager: "ann", title: "Renewals" })
  state
}

// Returns the name of the rule that `user_id` breaks by making this edit to the sample.
fn broken_by(user_id: Str, make_edit: fn(edit State)) -> Text? {
  before = sample()
  var after = copy before, tx = saved_state.fake_tx(user_id, Moment.epoch())
  make_edit(edit after)
  saved_state.run_rules(before, after, edit tx)
  tx.broken_rule.map(rule => "{rule.text()}")
}

test "a conversation stays with the manager who began it" {
  rule = "a conversation stays with the manager who began it"
  bos = Conversation { manager: "bo", title: "Mine" }
  expect broken_by("bo", state => state.conversations.put("d", bos)) is none
  expect broken_by("bo", state => state.conversations.put("c", bos)) == rule
  expect broken_by("ann", state => state.conversations.put("c", bos)) == rule
  expect broken_by("ann", state => state.conversations.remove("c")) == rule
}

// Adds the questions and the groups by which a conversation branches.
import error
import ./fitting
import ./groups { Group, GroupNumber, Rule }
import ./promises
import ./question { Name, Question }
import ./question_texts
import ./state { GroupKey, QuestionKey, State, max_questions }
import ./thread { QuestionNumber }

// Saves a new question, with a group for each of its choices.
pub fn add_question(edit state: State, conversation: Str, question: Question) -> QuestionNumber {
  claim if succeeds {
    (old state).questions.row((conversation, result)) is none
      and state.questions.differs_only_at(old state.questions, (conversation, result))
  }

  claim only_adds_groups(old state, state)

  claim if succeeds { promises.are_kept(old state, state) }

  count = state.questions.count_under(conversation)
  number = QuestionNumber(count + 1)
  question_texts.check_is_free(state, (conversation, number), question.text)
  if count >= max_questions {
    fail error.conflict("a conversation may have {max_questions} questions", code: "too_many")
  }

  state.questions.insert((conversation, number), question)
  for choice in question.choices {
    invariant only_adds_groups(old state, state)
    invariant fitting.regroups_only(old state.groups, state.groups, (conversation, number))

    _ = add_group(edit state, (conversation, number), choice, [Rule { choice }])
  }

  proof fitting.stays_in_place(old state, state)
  number
}

pub fn add_group(edit state: State, key: QuestionKey, name: Name, rules: [Rule]) -> GroupNumber {
  claim fitting.has_rules(state.groups, key, result, rules)
  claim fitting.regroups_only(old state.groups, state.groups, key)
  claim only_adds_groups(old state, state)

  (conversation, question) = key
  var row = state.conversations.get(conversation) else panic("no such conversation")
  row.groups_made += 1
  number = GroupNumber(row.groups_made)
  state.conversations.put(conversation, row)
  state.groups.insert((conversation, number), Group { question, name, rules: copy rules })
  number
}

spec fn only_adds_groups(before: State, after: State) -> Bool {
  every key: GroupKey {
    before.groups.row(key) is none or identical(after.groups.row(key), before.groups.row(key))
  }
}

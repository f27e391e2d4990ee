// What it means for a reply to fit a stored group. Only claims use this, and it goes by the rows
// themselves, so that a slip in an index or in the sorter can't change it too.
import server/store
import ./groups { Group, GroupNumber, Place, Reading, Rule, Sorter }
import ./promises
import ./question { Question }
import ./state { Answer, AnswerKey, GroupIndexes, GroupKey, QuestionKey, State }

pub type Groups = store.Table<GroupKey, Group, store.InMemory, GroupIndexes>

// What the service makes of the text that's stored for this reply.
pub spec fn reading_of(state: State, key: AnswerKey, answer: Answer) -> Reading? {
  question = try state.questions.row((key.0, key.1))
  read(question, try state.replies.row((key.2, answer.message)))
}

pub spec fn read(question: Question, text: Str) -> Reading? {
  (try groups.reader_for(question)).reading_of(text)
}

// The group is one of this question's, and the reply fits one of its rules.
pub spec fn fits(all: Groups, key: QuestionKey, number: GroupNumber, reading: Reading) -> Bool {
  all.row((key.0, number)) is some(group)
    and group.question == key.1
    and group.is_fitted_by(reading)
}

pub spec fn fits_plainly(
  all: Groups,
  key: QuestionKey,
  number: GroupNumber,
  reading: Reading,
) -> Bool {
  all.row((key.0, number)) is some(group)
    and group.question == key.1
    and group.is_plainly_fitted_by(reading)
}

pub spec fn fits_only(
  all: Groups,
  key: QuestionKey,
  number: GroupNumber,
  reading: Reading,
) -> Bool {
  fits(all, key, number, reading) and every other: GroupNumber {
    if fits(all, key, other, reading) { other == number }
  }
}

// The reply fits this group and no other, and is plain by one of its rules.
pub spec fn is_plain_in(
  all: Groups,
  key: QuestionKey,
  number: GroupNumber,
  reading: Reading,
) -> Bool {
  fits_only(all, key, number, reading) and fits_plainly(all, key, number, reading)
}

// The service gives a reply a group exactly when it fits that one and no other.
pub spec fn suits(all: Groups, key: QuestionKey, reading: Reading, place: Place) -> Bool {
  match place {
    :sorted(number) | :needs_check(number) => fits_only(all, key, number, reading)
    else => every number: GroupNumber { not fits_only(all, key, number, reading) }
  }
}

// The reply is where the rules put it, unless it's been left to the manager.
pub spec fn is_in_place(state: State, key: AnswerKey) -> Bool {
  answer = state.answers.row(key) else return true
  if promises.is_left_to_manager(answer) { return true }
  reading_of(state, key, answer) is some(reading)
    and suits(state.groups, (key.0, key.1), reading, answer.place)
}

pub spec fn all_in_place(state: State) -> Bool {
  every key: AnswerKey { is_in_place(state, key) }
}

// This is what holds once a question's groups have changed, until its replies are sorted again.
pub spec fn in_place_but_for(state: State, changed: QuestionKey) -> Bool {
  every key: AnswerKey { (key.0, key.1) == changed or is_in_place(state, key) }
}

pub proof fn starts_in_place() { claim all_in_place(State {}) }

// The sorter has all the rules of this question's groups, and no others.
pub spec fn goes_by(sorter: Sorter, all: Groups, key: QuestionKey) -> Bool {
  every number: GroupNumber, reading: Reading {
    sorter.fits(number, reading) == fits(all, key, number, reading)
      and sorter.fits_plainly(number, reading) == fits_plainly(all, key, number, reading)
  }
}

// Such a sorter picks a group exactly when the reply fits that one and no other.
pub proof fn sorts_rightly(
  sorter: Sorter,
  all: Groups,
  key: QuestionKey,
  reading: Reading,
  place: Place,
  is_plain: Bool,
) {
  require goes_by(sorter, all, key)
  require identical(place, sorter.place(reading)), is_plain == sorter.is_plain(reading)
  claim every number: GroupNumber {
    fits_only(all, key, number, reading) == (place == :sorted(number))
  }

  claim place.is_automatic() and suits(all, key, reading, place)
  claim if place is :sorted(number) { suits(all, key, reading, :needs_check(number)) }
  claim every number: GroupNumber {
    is_plain_in(all, key, number, reading) == (place == :sorted(number) and is_plain)
  }
}

// Whatever else differs, this question has the same groups in both, with the same rules.
pub spec fn have_same_rules(before: Groups, after: Groups, key: QuestionKey) -> Bool {
  every number: GroupNumber {
    identical(rules_in(before, key, number), rules_in(after, key, number))
  }
}

// Only this question's groups differ.
pub spec fn regroups_only(before: Groups, after: Groups, key: QuestionKey) -> Bool {
  every other: QuestionKey { other == key or have_same_rules(before, after, other) }
}

// The group is one of this question's, and has just these rules.
pub spec fn has_rules(all: Groups, key: QuestionKey, number: GroupNumber, rules: [Rule]) -> Bool {
  rules_in(all, key, number) is some(saved) and saved == rules
}

spec fn rules_in(all: Groups, key: QuestionKey, number: GroupNumber) -> List<Rule>? {
  group = try all.row((key.0, number))
  if group.question == key.1 { some(group.rules) } else { none }
}

// A reply stays in place through any change that leaves it, and its question's rules, alone.
pub proof fn stays_in_place(before: State, after: State) {
  claim every key: AnswerKey {
    if is_in_place(before, key) and is_untouched(before, after, key) { is_in_place(after, key) }
  }
}

spec fn is_untouched(before: State, after: State, key: AnswerKey) -> Bool {
  answer = after.answers.row(key) else return true
  identical(before.answers.row(key), some(answer))
    and identical(reading_of(before, key, answer), reading_of(after, key, answer))
    and have_same_rules(before.groups, after.groups, (key.0, key.1))
}

// A reply that fitted only the source of a merge fits only its target.
pub proof fn merging_keeps_fit(
  before: Groups,
  after: Groups,
  key: QuestionKey,
  source: GroupNumber,
  target: GroupNumber,
) {
  require rules_in(before, key, source) is some(moved)
    and rules_in(after, key, target) is some(kept)
    and every rule in moved { kept.has(rule) }
  require rules_in(after, key, source) is none
  require every other: GroupNumber {
    other == source
      or other == target
      or identical(rules_in(before, key, other), rules_in(after, key, other))
  }

  claim every reading: Reading {
    if fits_only(before, key, source, reading) { fits_only(after, key, target, reading) }
  }
}

// Groups, the rules that say which replies fit them, and where a reply goes as a result.
import json { Json }
import ./clauses
import ./question { Name, Question, ReplyText }
import ./stated { Bare, Choice, Number }
import ./thread { QuestionNumber }
import ./wording { Wording }

// A group's number in its conversation. It's never used again.
pub type GroupNumber = distinct Int

// A reply fits a rule if it meets every part that's given. `min` and `max` are inclusive.
pub data Rule is Json {
  choice: Name? = none,
  min: Number? = none,
  max: Number? = none,
  wording: ReplyText? = none,
}
  where choice is not none or min is not none or max is not none or wording is not none,
    "needs a choice, a min, a max or a wording"

// A group holds replies to one question. A reply fits it if it fits any of its rules.
pub data Group {
  question: QuestionNumber,
  name: Name,
  rules: List<Rule>,
  follow_up: QuestionNumber? = none,
}

// What the service makes of one reply.
pub data Reading { choices: List<Text>, numbers: List<Number>, wording: Wording, bare: List<Bare> }

// A rule, prepared for trying it on many replies.
type Test { group: GroupNumber, rule: Rule, wording: Wording? }

fn Test.passes(self, reading: Reading) -> Bool {
  // A reply never fits a choice that it didn't state, or a range without a number that's inside it.
  claim if result and @rule.choice is some(choice) { reading.choices.has(choice) }
  claim if result and @rule.min is some(low) {
    reading.numbers.size > 0 and every n in reading.numbers { n >= low }
  }

  claim if result and @rule.max is some(high) {
    reading.numbers.size > 0 and every n in reading.numbers { n <= high }
  }

  if @rule.choice is some(choice) and not reading.choices.has(choice) { return false }
  if @rule.min is not none or @rule.max is not none {
    if reading.numbers.is_empty() { return false }
    if @rule.min is some(low) and reading.numbers.any(number => number < low) { return false }
    if @rule.max is some(high) and reading.numbers.any(number => number > high) { return false }
  }

  if @wording is some(example) { example.is_like(reading.wording) } else { true }
}

// Returns whether the reply's meaningful words are just what the rule asks for.
fn Test.asks_for_all_of(self, reading: Reading) -> Bool {
  if @wording is some(example) { return example == reading.wording }
  has_range = @rule.min is not none or @rule.max is not none
  reading.bare.any(bare => bare.choice == @rule.choice and bare.has_number == has_range)
}

// Sorts the replies to one question.
pub type Sorter { offered: List<Choice>, tests: List<Test> }

pub fn Sorter.new(question: Question, groups: [(GroupNumber, Group)]) -> Sorter {
  var tests = List<Test>()
  for (number, group) in groups {
    for rule in group.rules {
      example = rule.wording.map(text => Wording(clauses.split(text)))
      tests.push(Test { group: number, rule, wording: example })
    }
  }

  Sorter { offered: question.choices.map(name => Choice(name)), tests }
}

pub fn Sorter.read(self, text: Str) -> Reading {
  said = clauses.split(text)
  terms = wording.terms_of(said)
  Reading {
    choices: stated.choices(@offered, text, said),
    numbers: stated.numbers(said),
    bare: stated.bare_answers(@offered, terms),
    wording: Wording.with_terms(said, terms),
  }
}

// A reply is plain if its meaningful words are just what is asked for by a rule that it fits.
pub fn Sorter.is_plain(self, reading: Reading) -> Bool {
  @tests.any(test => test.asks_for_all_of(reading) and test.passes(reading))
}

pub type Place =
  | sorted(GroupNumber)                // It fits this group and no other.
  | unsorted(fits: List<GroupNumber>)  // It fits several groups or none.
  | placed(GroupNumber)                // The manager put it there.
  | held                               // The manager took it out of its group.
  | wrote_again                        // The client has answered this question before.
  | needs_check(GroupNumber)           // It fits just this group, but isn't plain.

// Returns none if the reply is waiting for the manager.
pub fn Place.group(self) -> GroupNumber? {
  match self {
    :sorted(group) | :placed(group) => group
    :unsorted(_) | :held | :wrote_again | :needs_check(_) => none
  }
}

pub fn Sorter.place(self, reading: Reading) -> Place {
  // A sorted reply fits its group and no other.
  claim if result is :sorted(group) {
    (any test in @tests { test.group == group and test.passes(reading) }) and every test in @tests {
      if test.passes(reading) { test.group == group }
    }
  }

  // Any other fits none, or two that differ.
  claim if result is not :sorted(_) {
    result is :unsorted(fits)
      and (every test in @tests {
        if test.passes(reading) { fits.has(test.group) }
      })
      and (every group in fits {
        any test in @tests { test.group == group and test.passes(reading) }
      })
      and (fits.is_empty() or (fits.size >= 2 and fits[0] != fits[1]))
  }

  var fits = List<GroupNumber>()
  for test in @tests {
    if test.passes(reading) { _ = fits.push_unique(test.group) }
  }

  if fits is [only] { :sorted(only) } else { :unsorted(fits) }
}

// Returns whether the service may move the reply when the groups change.
pub fn Place.is_automatic(self) -> Bool {
  match self {
    :sorted(_) | :unsorted(_) | :needs_check(_) => true
    :placed(_) | :held | :wrote_again => false
  }
}

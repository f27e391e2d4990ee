// Groups, the rules that say which replies fit them, and where a reply goes as a result.
import json { Json }
import ./clauses
import ./question { Name, Question, ShortText }
import ./stated { Bare, Choice, Number }
import ./thread { QuestionNumber }
import ./wording { Wording }

// A group's number in its conversation. It's never used again.
pub type GroupNumber = distinct Int

// A reply fits a rule if it meets every part that's given. `min` and `max` are inclusive.
pub data Rule is Json {
  choice: Name? = none,
  min: Number? = none,
  max: Number? = none,
  wording: ShortText? = none,
}
  where choice is not none or min is not none or max is not none or wording is not none,
    "needs a choice, a min, a max or a wording"

// A group holds replies to one question. A reply fits it if it fits any of its rules.
pub data Group {
  question: QuestionNumber,
  name: Name,
  rules: List<Rule>,
  follow_up: QuestionNumber? = none,
}

pub fn Group.add_rules(edit self, more: [Rule]) {
  claim every rule: Rule {
    @rules.has(rule) == ((old @rules).has(rule) or more.has(rule))
  }

  for rule in more { _ = @rules.push_unique(rule) }
}

// What the service makes of one reply.
pub data Reading {
  choices: List<Text>,
  numbers: List<Number>,
  extremes_outside_choice: Map<Text, List<Number>>,  // for each stated choice that has a number
  wording: Wording,
  bare: List<Bare>,
}

// Returns the numbers that this rule's range goes by, which leave out those of its choice.
fn Reading.numbers_for(self, rule: Rule) -> [Number] {
  if rule.choice is some(choice) and @extremes_outside_choice.get(choice) is some(others) {
    return others
  }

  @numbers
}

// Reads the replies to one question.
pub type Reader { offered: List<Choice> }

pub fn Reader.new(question: Question) -> Reader {
  Reader { offered: question.choices.map(name => Choice(name)) }
}

pub fn Reader.read(self, text: Str) -> Reading {
  said = clauses.split(text)
  terms = wording.terms_of(said)
  choices = stated.choices(@offered, text, said)
  Reading {
    extremes_outside_choice: stated.extremes_outside_choices(@offered, choices, said),
    choices,
    numbers: stated.numbers(said),
    bare: stated.bare_answers(@offered, terms, said.any(clause => clause.has_dashed_number)),
    wording: Wording.with_terms(said, terms),
  }
}

// A rule for every route may only name code that returns, and this code could run out of memory. So
// claims go by these, which are none if it doesn't. No spec function that leads here can be
// `opaque`.
pub spec fn reader_for(question: Question) -> Reader? {
  if Reader.new(question) returns _ { some(Reader(question)) } else { none }
}

pub spec fn Reader.reading_of(self, text: Str) -> Reading? {
  if @read(text) returns _ { some(@read(text)) } else { none }
}

fn wording_of(text: Str) -> Wording { Wording(clauses.split(text)) }

spec fn Rule.example(self) -> Wording? {
  text = try @wording
  if wording_of(text) returns _ { some(wording_of(text)) } else { none }
}

pub spec fn Rule.is_met_by(self, reading: Reading) -> Bool {
  numbers = if @choice is some(choice)
      and reading.extremes_outside_choice.get(choice) is some(others) {
    others
  } else {
    reading.numbers
  }

  (if @choice is some(choice) { reading.choices.has(choice) })
    and (if @min is some(low) {
      numbers.size > 0 and every n in numbers { n >= low }
    })
    and (if @max is some(high) {
      numbers.size > 0 and every n in numbers { n <= high }
    })
    and (if @example() is some(example) { example.is_like(reading.wording) })
}

// The reply meets the rule, and has no meaningful words but those that it asks for.
pub spec fn Rule.is_plainly_met_by(self, reading: Reading) -> Bool {
  claim if result { @is_met_by(reading) }

  @is_met_by(reading) and match @example() {
    some(example) => reading.wording == example
    none => any bare in reading.bare {
      bare.choice == @choice and bare.has_number == (@min is not none or @max is not none)
    }
  }
}

pub spec fn Group.is_fitted_by(self, reading: Reading) -> Bool {
  any rule in @rules { rule.is_met_by(reading) }
}

pub spec fn Group.is_plainly_fitted_by(self, reading: Reading) -> Bool {
  any rule in @rules { rule.is_plainly_met_by(reading) }
}

// A rule, prepared for trying it on many replies.
type PreparedRule { group: GroupNumber, rule: Rule, wording: Wording? }
  claim identical(@wording, @rule.example())

fn PreparedRule.accepts(self, reading: Reading) -> Bool {
  claim result == @rule.is_met_by(reading)

  if @rule.choice is some(choice) and not reading.choices.has(choice) { return false }
  if @rule.min is not none or @rule.max is not none {
    numbers = reading.numbers_for(@rule)
    if numbers.is_empty() { return false }
    if @rule.min is some(low) and numbers.any(number => number < low) { return false }
    if @rule.max is some(high) and numbers.any(number => number > high) { return false }
  }

  if @wording is some(example) { example.is_like(reading.wording) } else { true }
}

// Returns whether the reply's meaningful words are just what the rule asks for.
fn PreparedRule.asks_for_all_of(self, reading: Reading) -> Bool {
  claim (result and @rule.is_met_by(reading)) == @rule.is_plainly_met_by(reading)

  if @wording is some(example) { return example == reading.wording }
  has_range = @rule.min is not none or @rule.max is not none
  reading.bare.any(bare => bare.choice == @rule.choice and bare.has_number == has_range)
}

// Sorts the replies to one question.
pub type Sorter { pub readonly reader: Reader, rules: List<PreparedRule> }

pub spec fn Sorter.fits(self, group: GroupNumber, reading: Reading) -> Bool {
  any prepared in @rules { prepared.group == group and prepared.rule.is_met_by(reading) }
}

pub spec fn Sorter.fits_plainly(self, group: GroupNumber, reading: Reading) -> Bool {
  any prepared in @rules {
    prepared.group == group and prepared.rule.is_plainly_met_by(reading)
  }
}

pub fn Sorter.new(question: Question, groups: [(GroupNumber, Group)]) -> Sorter {
  claim identical(reader_for(question), some(result.reader))

  // It goes by every rule of these groups, and by no other.
  claim every wanted: GroupNumber, reading: Reading {
    result.fits(wanted, reading)
      == any (number, group) in groups { number == wanted and group.is_fitted_by(reading) }
  }

  claim every wanted: GroupNumber, reading: Reading {
    result.fits_plainly(wanted, reading)
      == any (number, group) in groups { number == wanted and group.is_plainly_fitted_by(reading) }
  }

  var rules = List<PreparedRule>()
  for (number, group) in groups {
    for rule in group.rules {
      rules.push(PreparedRule {
        group: number,
        rule,
        wording: rule.wording.map(text => wording_of(text)),
      })
    }
  }

  prove every (number, group) in groups {
    every rule in group.rules {
      any prepared in rules { prepared.group == number and identical(prepared.rule, rule) }
    }
  }

  prove every prepared in rules {
    any (number, group) in groups {
      number == prepared.group and any rule in group.rules { identical(rule, prepared.rule) }
    }
  }

  Sorter { reader: Reader(question), rules }
}

pub fn Sorter.read(self, text: Str) -> Reading { @reader.read(text) }

// A reply is plain if its meaningful words are just what is asked for by a rule that it fits.
pub fn Sorter.is_plain(self, reading: Reading) -> Bool {
  claim every group: GroupNumber {
    if @fits_plainly(group, reading) { result }
  }

  claim if result {
    any prepared in @rules { @fits_plainly(prepared.group, reading) }
  }

  @rules.any(prepared => prepared.asks_for_all_of(reading) and prepared.accepts(reading))
}

pub type Place =
  | sorted(GroupNumber)                // It fits this group and no other.
  | unsorted(fits: List<GroupNumber>)  // It fits several groups or none.
  | placed(GroupNumber)                // The manager put it there.
  | held                               // The manager took it out of its group.
  | wrote_again                        // The client has answered this question before.
  | needs_check(GroupNumber)           // It fits just this group, but may have been misread.

// Returns none if the reply is waiting for the manager.
pub fn Place.group(self) -> GroupNumber? {
  match self {
    :sorted(group) | :placed(group) => group
    :unsorted(_) | :held | :wrote_again | :needs_check(_) => none
  }
}

pub fn Sorter.place(self, reading: Reading) -> Place {
  // A sorted reply fits its group and no other.
  claim if result is :sorted(group) {
    every other: GroupNumber { @fits(other, reading) == (other == group) }
  }

  // Any other fits none, or two that differ.
  claim if result is not :sorted(_) {
    result is :unsorted(fits)
      and (every group: GroupNumber { @fits(group, reading) == fits.has(group) })
      and (fits.is_empty() or (fits.size >= 2 and fits[0] != fits[1]))
  }

  var fits = List<GroupNumber>()
  for done, prepared in @rules {
    invariant every earlier in @rules[..done] {
      if earlier.rule.is_met_by(reading) { fits.has(earlier.group) }
    }

    invariant every group in fits { @fits(group, reading) }

    if prepared.accepts(reading) { _ = fits.push_unique(prepared.group) }
  }

  if fits is [only] { :sorted(only) } else { :unsorted(fits) }
}

// Returns whether the service may move the reply when the groups change.
pub fn Place.is_automatic(self) -> Bool {
  match self {
    :sorted(_) | :unsorted(_) | :needs_check(_) => true
    :placed(_) | :held | :wrote_again => false
  }
}

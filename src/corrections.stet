// The changes by which a manager corrects the groups of one question.
import error
import ./access { ManagedGroup, ManagedQuestion }
import ./clauses
import ./groups { GroupNumber, Place, Rule }
import ./question { Name }
import ./sorting
import ./state { Answer, AnswerKey, QuestionKey, State, max_groups, max_rules }

pub fn add(
  edit state: State,
  question: ManagedQuestion,
  name: Name,
  rules: [Rule],
  now: Moment,
) -> GroupNumber {
  check_rules(state, question.key, rules)
  number = sorting.add_group(edit state, question.key, name, rules)
  regroup(edit state, question.key, now)
  number
}

pub fn redefine(edit state: State, group: ManagedGroup, name: Name, rules: [Rule], now: Moment) {
  check_rules(state, group.question, rules)
  _ = state.groups.update(group.key, row => {
    row.name = name
    row.rules = copy rules
  })

  regroup(edit state, group.question, now)
}

pub fn remove(edit state: State, group: ManagedGroup, now: Moment) {
  state.groups.remove(group.key)
  regroup(edit state, group.question, now)
}

// Refuses a rule that no reply could fit, which is surely a mistake.
fn check_rules(state: State, key: QuestionKey, rules: [Rule]) {
  choices = state.question(key.0, key.1).choices
  for index, rule in rules {
    if rule.choice is some(choice) and not choices.has(choice) {
      fail error.bad_request("rules[{index}].choice isn't one of the question's")
    }

    if rule.min is some(low) and rule.max is some(high) and low > high {
      fail error.bad_request("rules[{index}].min is over its max")
    }

    if rule.wording is some(text) and clauses.split(text).is_empty() {
      fail error.bad_request("rules[{index}].wording has no words")
    }
  }
}

// Each change to a question's groups or rules ends with this.
fn regroup(edit state: State, key: QuestionKey, now: Moment) {
  all = state.groups_of(key)
  if all.size > max_groups or all.sum(((_, group)) => group.rules.size) > max_rules {
    fail error.conflict(
      "a question may have {max_groups} groups and {max_rules} rules",
      code: "too_many",
    )
  }

  sorting.sort_again(edit state, key, now)
}

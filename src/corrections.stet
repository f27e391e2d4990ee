// The changes by which a manager corrects the groups of one question.
import error
import ./access { ManagedGroup, ManagedQuestion }
import ./branches
import ./clauses
import ./fitting
import ./follow_ups
import ./groups { GroupNumber, Place, Reader, Reading, Rule }
import ./promises
import ./question { Name }
import ./readings { Readings }
import ./seen { Seen }
import ./sorting
import ./state { Answer, AnswerKey, GroupKey, QuestionKey, State, max_groups, max_rules }
import ./suggest { Sample }
import ./thread { QuestionNumber }

pub fn add(
  edit state: State,
  question: ManagedQuestion,
  name: Name,
  rules: [Rule],
  readings: Readings,
  now: Moment,
) -> GroupNumber {
  claim promises.sends_only_for_plain(old state, state, question.key)
  claim promises.leaves_decisions(old state, state)
  claim if succeeds { promises.are_kept(old state, state) }
  claim if succeeds { fitting.has_rules(state.groups, question.key, result, rules) }

  check_rules(state, question.key, rules)
  number = branches.add_group(edit state, question.key, name, rules)
  proof fitting.stays_in_place(old state, state)
  check_quotas_and_sort(edit state, question.key, readings, now)
  number
}

pub type Basis = wording | number

// Adds up to `limit` groups for the replies that fit none. They have no follow-ups yet, so nothing
// is sent until the manager has looked them over.
pub fn add_suggested(
  edit state: State,
  question: ManagedQuestion,
  basis: Basis,
  limit: Int,
  readings: Readings,
  now: Moment,
) -> List<GroupNumber> {
  claim promises.sends_only_for_plain(old state, state, question.key)
  claim promises.leaves_decisions(old state, state)
  claim if succeeds { promises.are_kept(old state, state) }

  reader = Reader(state.question(question.key.0, question.key.1))
  var loose = List<Sample>(), sorted = List<Reading>()
  for (key, answer) in state.answers.all().under(question.key).to_list() {
    if not answer.place.is_automatic() { continue }
    text = state.reply(key.2, answer.message)
    reading = readings.of(reader, text)
    if answer.place is :sorted(_) | :needs_check(_) { sorted.push(reading) }
    if answer.place is :unsorted([]) { loose.push(Sample { text, reading }) }
  }

  suggestions = match basis {
    :wording => suggest.by_wording(loose, sorted, limit)
    :number => suggest.by_number(loose, sorted, limit)
  }

  var added = List<GroupNumber>()
  for found in suggestions {
    invariant fitting.regroups_only(old state.groups, state.groups, question.key)

    added.push(branches.add_group(edit state, question.key, found.name, [found.rule]))
  }

  proof fitting.stays_in_place(old state, state)
  check_quotas_and_sort(edit state, question.key, readings, now)
  added
}

pub fn redefine(
  edit state: State,
  group: ManagedGroup,
  name: Name,
  rules: [Rule],
  readings: Readings,
  now: Moment,
) {
  proved require group.is_in(state)
  claim if succeeds { promises.are_kept(old state, state) }
  claim promises.leaves_decisions(old state, state)
  claim promises.sends_only_for_plain(old state, state, group.question)
  claim if succeeds {
    fitting.has_rules(state.groups, group.question, group.key.1, rules)
  }

  check_rules(state, group.question, rules)
  _ = state.groups.update(group.key, row => {
    row.name = name
    row.rules = copy rules
  })

  proof fitting.stays_in_place(old state, state)
  check_quotas_and_sort(edit state, group.question, readings, now)
}

pub fn remove(edit state: State, group: ManagedGroup, readings: Readings, now: Moment) {
  proved require group.is_in(state)
  claim if succeeds { promises.are_kept(old state, state) }
  claim promises.sends_only_for_plain(old state, state, group.question)

  // Those that were placed in it are held, and the manager's other decisions stand.
  claim if succeeds { moves_only_placed(old state, state, group.key, :held) }

  rows = state.answers_in(group.key)
  for done, (key, answer) in rows {
    invariant identical(state.threads, old state.threads)
    invariant every i in 0..done {
      if rows[i].1.place is :placed(_) {
        state.answers.row(rows[i].0) == Answer { ..rows[i].1, place: :held }
      }
    }

    invariant every other: AnswerKey {
      identical(state.answers.row(other), (old state).answers.row(other))
        or any i in 0..done { rows[i].0 == other and rows[i].1.place is :placed(_) }
    }

    if answer.place is :placed(_) {
      follow_ups.settle(edit state, key, Answer { ..answer, place: :held }, now)
    }
  }

  state.groups.remove(group.key)
  proof fitting.stays_in_place(old state, state)
  prove if fitting.all_in_place(old state) { fitting.in_place_but_for(state, group.question) }
  check_quotas_and_sort(edit state, group.question, readings, now)
}

// Gives `source`'s rules and replies to `target`, and removes it. An unseen reply is only sorted
// again, as if it had arrived just afterwards.
pub fn merge(
  edit state: State,
  source: ManagedGroup,
  target: ManagedGroup,
  seen: Seen,
  readings: Readings,
  now: Moment,
) {
  proved require source.is_in(state), target.is_in(state)
  claim if succeeds { promises.are_kept(old state, state) }

  // Those that were placed in it are placed in the target, and the manager's other decisions stand.
  claim if succeeds {
    moves_only_placed(old state, state, source.key, :placed(target.key.1))
  }

  // Every reply that was in it is in the target, apart from unseen ones that now wait for a check.
  claim if succeeds and fitting.all_in_place(old state) {
    every key: AnswerKey {
      if follow_ups.is_member(old state, key, source.key) {
        follow_ups.is_member(state, key, target.key)
          or promises.is_kept_back(old state, state, key, seen, target.key.1)
      }
    }
  }

  claim if succeeds
      and fitting.all_in_place(old state)
      and follow_ups.has_no_strays(old state, source) {
    promises.sends_nothing_unseen(old state, state, source.question, seen)
  }

  if source.key == target.key or source.question != target.question {
    fail error.bad_request("into must be another group of the same question")
  }

  // Only the manager can say which follow-up the merged group's late responders should get.
  merged = state.group(source.key)
  if merged.follow_up is not none and merged.follow_up != state.group(target.key).follow_up {
    fail error.conflict(
      "withdraw this group's follow-up first, or it would be lost",
      code: "has_follow_up",
    )
  }

  _ = state.groups.update(target.key, row => row.add_rules(merged.rules))

  // The manager brings these along, so they get the follow-up whether or not they're plain.
  into = target.key.1
  rows = state.answers_in(source.key).filter(((_, answer)) => seen.covers(answer))
  for done, (key, answer) in rows {
    invariant every client: Text, follow_up: QuestionNumber {
      if promises.is_sent(old state, state, client, follow_up) {
        state.groups.row(target.key)?.follow_up == follow_up
          and any i in 0..done { rows[i].0.2 == client }
      }
    }

    invariant every i in 0..done {
      state.answers.row(rows[i].0) == Answer {
        ..rows[i].1,
        place: if rows[i].1.place is :placed(_) { :placed(into) } else { :sorted(into) },
      }
    }

    invariant promises.keeps_history_and_sends_latest(old state.threads, state)
    invariant every other: AnswerKey {
      identical(state.answers.row(other), (old state).answers.row(other))
        or (other.0 == source.key.0
          and (old state).answers.row(other) is some(was)
          and was.place.group() == source.key.1
          and state.answers.row(other) is some(moved)
          and moved.place.is_automatic() == was.place.is_automatic())
    }

    place: Place = if answer.place is :placed(_) { :placed(into) } else { :sorted(into) }
    follow_ups.settle(edit state, key, Answer { ..answer, place }, now)
  }

  state.groups.remove(source.key)
  proof fitting.stays_in_place(old state, state)
  prove if fitting.all_in_place(old state) { fitting.in_place_but_for(state, source.question) }
  proof fitting.merging_keeps_fit(
    old state.groups,
    state.groups,
    source.question,
    source.key.1,
    into,
  )

  // Those that were brought along fit only the target, so sorting again leaves them there.
  prove if fitting.all_in_place(old state) {
    every (key, _) in rows { fitting.is_in_place(state, key) }
  }

  spec moved = state
  check_quotas_and_sort(edit state, source.question, readings, now)

  // An unseen one fits only the target too, so it has joined that or waits to.
  prove if fitting.all_in_place(old state) {
    every key: AnswerKey {
      if follow_ups.is_member(old state, key, source.key)
          and promises.is_unseen(old state, key, seen) {
        (key.0, key.1) == source.question
          and identical(moved.answers.row(key), (old state).answers.row(key))
          and promises.only_sorts(moved, state, key)
          and state.answers.row(key) is some(answer)
          and fitting.reading_of(state, key, answer) is some(reading)
          and fitting.fits_only(state.groups, source.question, into, reading)
          and (answer.place == :sorted(into) or answer.place == :needs_check(into))
      }
    }
  }

  // Whoever was sent something was either brought along, or has a plain reply.
  prove if fitting.all_in_place(old state) {
    every client: Text, follow_up: QuestionNumber {
      if promises.is_sent(old state, moved, client, follow_up) {
        any (key, _) in rows {
          key.2 == client and promises.is_owed(old state, state, key, follow_up)
        }
      }
    }
  }

  prove every client: Text, follow_up: QuestionNumber {
    if promises.is_sent(moved, state, client, follow_up) {
      promises.is_owed(old state, state, (source.question.0, source.question.1, client), follow_up)
    }
  }
}

spec fn moves_only_placed(before: State, after: State, from: GroupKey, to: Place) -> Bool {
  every key: AnswerKey {
    if before.answers.row(key) is some(was) and promises.is_left_to_manager(was) {
      is_moved = key.0 == from.0 and was.place == :placed(from.1)
      after.answers.row(key) == if is_moved { Answer { ..was, place: to } } else { was }
    }
  }
}

pub fn put_in(edit state: State, group: ManagedGroup, reply_ids: [Text], now: Moment) {
  move(edit state, group.question, reply_ids, :placed(group.key.1), now)
}

pub fn hold(edit state: State, question: ManagedQuestion, reply_ids: [Text], now: Moment) {
  move(edit state, question.key, reply_ids, :held, now)
}

fn move(edit state: State, question: QuestionKey, reply_ids: [Text], place: Place, now: Moment) {
  proved require not place.is_automatic()
  claim if succeeds { promises.are_kept(old state, state) }

  // It moves the replies that the manager named, and no others.
  claim if succeeds {
    every key: AnswerKey {
      if (old state).answers.row(key) is some(was) {
        is_named = (key.0, key.1) == question and reply_ids.has(was.reply_id)
        state.answers.row(key) == if is_named { Answer { ..was, place } } else { was }
      }
    }
  }

  claim if succeeds { sends_only_for_placed(old state, state, question) }

  rows = latest_replies(state, question, reply_ids)
  for done, (key, answer) in rows {
    invariant every client: Text, follow_up: QuestionNumber {
      if promises.is_sent(old state, state, client, follow_up) {
        place is :placed(number)
          and state.groups.row((question.0, number))?.follow_up == follow_up
          and state.answers.row((question.0, question.1, client))?.place == place
      }
    }

    invariant every i in 0..done {
      state.answers.row(rows[i].0) == Answer { ..rows[i].1, place }
    }

    invariant every other: AnswerKey {
      identical(state.answers.row(other), (old state).answers.row(other))
        or any i in 0..done { rows[i].0 == other }
    }

    invariant promises.keeps_history_and_sends_latest(old state.threads, state)
    invariant only_decides(old state, state)

    follow_ups.settle(edit state, key, Answer { ..answer, place: copy place }, now)
  }
}

spec fn sends_only_for_placed(before: State, after: State, question: QuestionKey) -> Bool {
  every client: Text, follow_up: QuestionNumber {
    if promises.is_sent(before, after, client, follow_up) {
      after.answers.row((question.0, question.1, client))?.place is some(:placed(_))
        and promises.leads_to(after, (question.0, question.1, client), follow_up)
    }
  }
}

// Any reply that has changed is now left to the manager.
spec fn only_decides(before: State, after: State) -> Bool {
  every key: AnswerKey {
    identical(after.answers.row(key), before.answers.row(key))
      or (after.answers.row(key) is some(answer) and not answer.place.is_automatic())
  }
}

// Adds the wording of these replies to the group's rules, so that others like them fit it too.
pub fn learn(
  edit state: State,
  group: ManagedGroup,
  reply_ids: [Text],
  readings: Readings,
  now: Moment,
) {
  proved require group.is_in(state)
  claim if succeeds { promises.are_kept(old state, state) }
  claim promises.leaves_decisions(old state, state)
  claim promises.sends_only_for_plain(old state, state, group.question)
  claim every key: GroupKey {
    state.groups.row(key)?.follow_up == (old state).groups.row(key)?.follow_up
  }

  var row = state.group(group.key)
  for (key, answer) in latest_replies(state, group.question, reply_ids) {
    text = state.reply(key.2, answer.message)
    if not clauses.split(text).is_empty() { _ = row.rules.push_unique(Rule { wording: text }) }
  }

  state.groups.put(group.key, row)
  proof fitting.stays_in_place(old state, state)
  check_quotas_and_sort(edit state, group.question, readings, now)
}

// Fails if a client has written again since, so that the manager never files words unseen.
pub fn latest_replies(
  state: State,
  question: QuestionKey,
  reply_ids: [Text],
) -> List<(AnswerKey, Answer)> {
  claim if succeeds {
    every (key, answer) in result {
      identical(state.answers.row(key), some(answer))
        and (key.0, key.1) == question
        and reply_ids.has(answer.reply_id)
    }
  }

  claim if succeeds {
    every key: AnswerKey {
      if (key.0, key.1) == question
          and state.answers.row(key) is some(answer)
          and reply_ids.has(answer.reply_id) {
        any (listed, _) in result { listed == key }
      }
    }
  }

  claim if succeeds {
    every later in 0..result.size {
      every earlier in 0..later { result[earlier].0 != result[later].0 }
    }
  }

  wanted = Set.of(reply_ids)
  found = state.answers.all()
    .under(question)
    .to_list()
    .filter(((_, answer)) => wanted.has(answer.reply_id))
  if found.size != wanted.size {
    fail error.conflict(
      "one of these isn't a client's latest reply to the question",
      code: "stale_reply",
    )
  }

  found
}

// Refuses a rule that no reply could fit, which is surely a mistake.
fn check_rules(state: State, key: QuestionKey, rules: [Rule]) {
  choices = state.question(key.0, key.1).choices
  for index, rule in rules {
    if rule.choice is some(choice) and not choices.has(choice) {
      fail error.bad_request("rules[{index}].choice isn't one of the question's")
    }

    if rule.min is some(low) and rule.max is some(high) and low > high {
      fail error.bad_request("rules[{index}].min is over its max")
    }

    if rule.wording is some(text) and clauses.split(text).is_empty() {
      fail error.bad_request("rules[{index}].wording has no words")
    }
  }
}

// Each change to a question's groups or rules ends with this.
fn check_quotas_and_sort(edit state: State, key: QuestionKey, readings: Readings, now: Moment) {
  claim promises.keeps_history_and_sends_latest(old state.threads, state)
  claim promises.leaves_decisions(old state, state)
  claim promises.loses_no_reply(old state, state) and promises.takes_back_none(old state, state)
  claim every other: AnswerKey { promises.only_sorts(old state, state, other) }
  claim promises.leaves_sorted(old state, state)
  claim if succeeds {
    every client: Text {
      not promises.waits_though_plain(state, (key.0, key.1, client))
    }
  }

  claim promises.sends_only_for_plain(old state, state, key)
  claim if succeeds and fitting.in_place_but_for(old state, key) { fitting.all_in_place(state) }

  all = state.groups_of(key)
  if all.size > max_groups or all.sum(((_, group)) => group.rules.size) > max_rules {
    fail error.conflict(
      "a question may have {max_groups} groups and {max_rules} rules",
      code: "too_many",
    )
  }

  sorting.sort_and_send(edit state, key, readings, now)
}

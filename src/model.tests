// Compares the service with a plain model of the spec, over generated conversations. The model
// works out each reply's group afresh after each step, and calls none of the service's code.
import error
import server/saved_state { Tx }
import ./access
import ./aside
import ./branches
import ./corrections { Basis }
import ./exchange
import ./fixtures { Who, addressee, anns, numbered, opened, reply_id }
import ./follow_ups
import ./groups { GroupNumber, Place, Rule }
import ./inbox
import ./intake
import ./notes
import ./question_texts
import ./readings { Readings, read_ahead }
import ./seen { Seen }
import ./state { State }
import ./stated { Number }
import ./thread { QuestionNumber }

table Say    | words: Str                  | number: Int? {
  yes        | "Yes please"                | none
  no         | "No, sorry"                 | none
  just_no    | "No, thank you"             | none
  both       | "Medical: yes. Dental: no." | none
  twelve     | "We have 12 staff"          | 12
  just_12    | "We have 12"                | 12
  just_45    | "45"                        | 45
  dashed_45  | "- 45"                      | 45
  yes_small  | "Yes, for 20"               | 20
  yes_large  | "Yes, for 300"              | 300
  pricey     | "It's far too expensive"    | none
  pricey_now | "Too expensive now"         | none
  odd        | "Call me"                   | none
}

fn are_alike(first: Say, second: Say) -> Bool {
  have_same_words(first, second) or [first, second].all(say => say is :pricey | :pricey_now)
}

fn have_same_words(first: Say, second: Say) -> Bool {
  first == second or [first, second].all(say => say is :just_45 | :dashed_45)
}

// The manager writes the first five. The last two are learned from a reply, or found.
type Kind = is_yes | is_no | up_to_50 | from_10 | about_price | like(Say) | between(u16, u16)
type Written = Kind where it is not :like(_) | :between(_, _)

fn fits(kind: Kind, say: Say) -> Bool {
  match kind {
    :is_yes => say is :yes | :both | :yes_small | :yes_large
    :is_no => say is :no | :just_no | :both
    :up_to_50 => say.number is some(number) and number <= 50
    :from_10 => say.number is some(number) and number >= 10
    :about_price => are_alike(say, :pricey)
    :like(example) => are_alike(say, example)
    :between(low, high) => say.number is some(number) and low <= number <= high
  }
}

fn is_plain(kind: Kind, say: Say) -> Bool {
  fits(kind, say) and match kind {
    :is_yes => say is :yes
    :is_no => say is :just_no
    :up_to_50 | :from_10 | :between(_, _) => say is :just_12 | :just_45
    :about_price => say is :pricey
    :like(example) => have_same_words(say, example)
  }
}

fn Kind.rule(self) -> Rule {
  match self {
    :is_yes => Rule { choice: "Yes" }
    :is_no => Rule { choice: "No" }
    :up_to_50 => Rule { max: 50 }
    :from_10 => Rule { min: 10 }
    :about_price => Rule { wording: "Too expensive" }
    :like(example) => Rule { wording: example.words }
    :between(low, high) => Rule { min: Number.read("{low}"), max: Number.read("{high}") }
  }
}

// Whose replies the manager lists as seen, if they give a list.
type Listed = List<Who>?

// Each u8 picks one of the questions or groups that there are at the time.
type Step =
  | reply(Who, question: u8, Say)
  | write(group: u8, Listed)
  | reuse(group: u8, question: u8, Listed)
  | withdraw(group: u8)
  | add(question: u8, Written)
  | redefine(group: u8, Written)
  | remove(group: u8)
  | merge(group: u8, into: u8, Listed)
  | put_in(Who, group: u8)
  | learn(Who, group: u8)
  | hold(Who, question: u8)
  | find(question: u8, Basis, is_one: Bool)
  | note(Who)
  | tell(Who)
  | remind(question: u8)
  | answer_reminder(Who, Say)
  | set_aside(Who, question: u8)
  | close(note: u8)
  | fix(question: u8, text: u8, is_lower: Bool)

data ModelGroup { question: Int, kinds: List<Kind>, follow_up: Int? = none }
type Decision = automatic | needs_check | put(Int) | waits
data ModelAnswer { say: Say, decision: Decision }
data ModelReply { step: Int, say: Say }
data ModelNote { step: Int, who: Who, text: Text }

data Model {
  questions: Int = 0,
  groups_made: Int = 0,
  groups: Map<Int, ModelGroup> = Map(),
  answers: Map<(Int, Int), ModelAnswer> = Map(),                // by client and question
  messages: List<List<Text>> = List.filled(3, ["Question 1"]),  // by client
  step: Int = 0,
  replies: Map<(Int, Int), List<ModelReply>> = Map(),  // those that aren't set aside
  inbox: List<ModelNote> = [],

  // `messages` names a question by its first text. These have its latest, and what each was sent.
  texts: List<Text> = [],
  as_sent: Map<(Int, Text), Text> = Map(),
}

// Call this after each step, since a client is sent the text that a question has at the time.
fn Model.record_texts(edit self) {
  for client, names in @messages {
    for name in names {
      number = name.strip_prefix("Question ")?.to_int() else continue
      _ = @as_sent.get_or_insert((client, name), @texts[number - 1])
    }
  }
}

fn Model.exchange(self, client: Int) -> List<Text> {
  @messages[client].map(name => @as_sent.get((client, name)) else name)
}

// Another question has these words, or a client who has read them could be sent this one.
fn Model.is_taken(self, question: Int, text: Str) -> Bool {
  is_elsewhere = @texts.find_where(other => other.equals_no_case_ascii(text)) is some(index)
    and index + 1 != question
  is_elsewhere or [0, 1, 2].any(client => {
    not @messages[client].has("Question {question}")
      and @exchange(client).any(sent => sent.equals_no_case_ascii(text))
  })
}

fn Model.reply(edit self, who: Who, question: Int, say: Say) {
  edit earlier = @replies.get_or_insert((Int(who), question), [])
  if earlier.last()?.say == say { return }
  decision: Decision = if earlier.is_empty() { :automatic } else { :waits }
  earlier.push(ModelReply { step: @step, say })
  @answers[(Int(who), question)] = ModelAnswer { say, decision }
  @messages[Int(who)].push(say.words)
}

fn Model.set_aside(edit self, who: Who, question: Int) {
  key = (Int(who), question)
  edit replies = @replies.get(key) else panic("they replied")
  reply = replies.pop() else panic("they replied")
  if replies.last()?.say is some(say) {
    @answers[key] = ModelAnswer { say, decision: :waits }
  } else {
    _ = @answers.swap_remove(key)
  }

  @inbox.push(ModelNote { step: reply.step, who, text: reply.say.words })
  @inbox.sort_by(note => note.step)
}

fn notes_sent(messages: [Text]) -> Int {
  messages.count(text => text == "Told" or text.starts_with("Reminder of "))
}

// Returns how many are sent it, and how many are skipped.
fn Model.remind(edit self, question: Int) -> (Int, Int) {
  silent = [0, 1, 2].filter(client => {
    @messages[client].has("Question {question}") and not @answers.has((client, question))
  })

  reminded = silent.filter(client => {
    notes_sent(@messages[client]) < 100
      and (question == 1 or @answers.any(((author, asked), answer) => {
        author == client
          and @group_of(asked, answer) is some(number)
          and @groups.get(number)?.follow_up == question
      }))
  })

  for client in reminded { @messages[client].push("Reminder of {question}") }
  (reminded.size, silent.size - reminded.size)
}

fn Model.add_group(edit self, question: Int, kind: Kind) {
  @groups_made += 1
  @groups[@groups_made] = ModelGroup { question, kinds: [kind] }
}

fn Model.add_question(edit self) {
  @questions += 1
  @texts.push("Question {@questions}")
  for kind in [Kind.is_yes, Kind.is_no] { @add_group(@questions, kind) }
}

fn Model.remove_group(edit self, number: Int, instead: Decision) {
  @groups.retain((other, _) => other != number)
  for _, edit answer in @answers {
    if answer.decision == :put(number) { answer.decision = instead }
  }
}

fn Model.fitting(self, question: Int, say: Say) -> List<Int> {
  @groups.filter_map((number, group) => {
    if group.question == question and group.kinds.any(kind => fits(kind, say)) {
      some(number)
    } else {
      none
    }
  })
}

fn Model.group_of(self, question: Int, answer: ModelAnswer) -> Int? {
  fitting = @fitting(question, answer.say)
  match answer.decision {
    :automatic => if fitting.size == 1 { fitting[0] } else { none }
    :put(number) => number
    :needs_check | :waits => none
  }
}

// The manager's own sending reaches those that they listed or placed, or with no list, the whole
// group. Any other is left to `deliver`, like a reply that arrives just afterwards.
fn Model.send_to_group(edit self, number: Int, follow_up: Int, listed: Listed) {
  for (client, question), answer in copy @answers {
    is_passed_over = listed?.has(Who.all[client]) == false and answer.decision is not :put(_)
    if @group_of(question, answer) == number and not is_passed_over {
      _ = @messages[client].push_unique("Question {follow_up}")
    }
  }
}

// The service's sorting sends only for a plain reply.
fn Model.deliver(edit self) {
  for (client, question), answer in copy @answers {
    group = copy (@groups.get(@group_of(question, answer) else continue) else continue)
    follow_up = "Question {group.follow_up else continue}"
    if @messages[client].has(follow_up) { continue }
    if answer.decision is :put(_) or group.kinds.any(kind => is_plain(kind, answer.say)) {
      @messages[client].push(follow_up)
    } else {
      @answers[(client, question)] = ModelAnswer { ..answer, decision: :needs_check }
    }
  }
}

fn Model.sort_again(edit self, question: Int) {
  for (_, asked), edit answer in @answers {
    if asked == question and answer.decision is :needs_check { answer.decision = :automatic }
  }
}

fn Model.is_over_quota(self) -> Bool {
  var rules = List.filled(@questions, 0)
  for _, group in @groups { rules[group.question - 1] += group.kinds.size }
  @questions > 500
    or rules.any(count => count > 500)
    or @messages.any(texts => texts.count(text => Say.all.any(say => say.words == text)) > 500)
    or @messages.any(texts => texts.count(text => text == "Note") > 100 or notes_sent(texts) > 100)
}

// Takes the step in the model and then in the service, unless there's nothing for it to act on.
fn take_step(edit model: Model, edit state: State, edit tx: Tx, step: Step) {
  conversation = anns(state)
  match step {
    :reply(who, pick, say) => {
      messages = model.messages[Int(who)]
      asked = List.filled_by(model.questions, i => i + 1).filter(n => messages.has("Question {n}"))
      question = asked[Int(pick) % asked.size]
      to = (messages.find("Question {question}") else panic("it was asked")) + 1
      model.reply(who, question, say)
      _ = intake.receive(edit state, edit tx, addressee(state, who.name), to, say.words)
    }
    :answer_reminder(who, say) => {
      messages = model.messages[Int(who)]
      index = messages.find_last_where(text => text.starts_with("Reminder of ")) else return
      question = messages[index].trim_prefix("Reminder of ").to_int() else panic("it has a number")
      model.reply(who, question, say)
      to = state.thread(who.name).meant_by(index + 1)
      _ = intake.receive(edit state, edit tx, addressee(state, who.name), to, say.words)
    }
    :note(who) => {
      model.messages[Int(who)].push("Note")
      model.inbox.push(ModelNote { step: model.step, who, text: "Note" })
      notes.receive(edit state, edit tx, addressee(state, who.name), "Note")
    }
    :tell(who) => {
      model.messages[Int(who)].push("Told")
      notes.send(edit state, addressee(state, who.name), "Told", tx.now)
    }
    :remind(pick) => {
      question = Int(pick) % model.questions + 1
      managed = access.question_in(state, conversation, QuestionNumber(question))
      counts = notes.remind(edit state, managed, "Reminder of {question}", tx.now)
      expect (counts.sent, counts.skipped) == model.remind(question)
    }
    :set_aside(who, pick) => {
      question = Int(pick) % model.questions + 1
      if not model.answers.has((Int(who), question)) { return }
      model.set_aside(who, question)
      managed = access.question_in(state, conversation, QuestionNumber(question))
      aside.set_aside(edit state, edit tx, managed, [reply_id(state, who, question)])
    }
    :close(pick) => {
      if model.inbox.is_empty() { return }
      index = Int(pick) % min(model.inbox.size, 500)
      _ = model.inbox.remove(index)
      inbox.close(edit state, conversation, [inbox.of(state, conversation).notes[index].id])
    }
    :fix(pick, text_pick, is_lower) => {
      question = Int(pick) % model.questions + 1

      // It's the first text of some question, or one of two others.
      written = "Question {Int(text_pick) % (model.questions + 2) - 1}"
      text = if is_lower { written.lower_ascii() } else { written }
      managed = access.question_in(state, conversation, QuestionNumber(question))
      if model.is_taken(question, text) {
        expect question_texts.fix(edit state, managed, text) fails error.Error { status: 409, .. }
        return
      }

      model.texts[question - 1] = text
      question_texts.fix(edit state, managed, text)
    }
    :add(pick, kind) => {
      question = Int(pick) % model.questions + 1
      managed = access.question_in(state, conversation, QuestionNumber(question))
      model.add_group(question, kind)
      model.sort_again(question)
      _ = corrections.add(edit state, managed, "Group", [kind.rule()], Readings(), tx.now)
    }
    :hold(who, pick) => {
      question = Int(pick) % model.questions + 1
      edit answer = model.answers.get((Int(who), question)) else return
      answer.decision = :waits
      managed = access.question_in(state, conversation, QuestionNumber(question))
      corrections.hold(edit state, managed, [reply_id(state, who, question)], tx.now)
    }
    :find(pick, basis, is_one) => {
      question = Int(pick) % model.questions + 1
      find_groups(edit model, edit state, tx.now, question, basis, if is_one { 1 } else { 5 })
    }
    :write(pick, _)
        | :reuse(pick, _, _)
        | :withdraw(pick)
        | :redefine(pick, _)
        | :remove(pick)
        | :merge(pick, _, _)
        | :put_in(_, pick)
        | :learn(_, pick) => {
      if model.groups.is_empty() { return }
      take_group_step(
        edit model,
        edit state,
        tx.now,
        step,
        model.groups.keys()[Int(pick) % model.groups.size],
      )
    }
  }
}

fn take_group_step(edit model: Model, edit state: State, now: Moment, step: Step, number: Int) {
  conversation = anns(state)
  managed = access.group_in(state, conversation, GroupNumber(number))
  readings = read_ahead(state, managed.question)
  var group = model.groups.get(number) else panic("it was picked")
  match step {
    :write(_, listed) if group.follow_up is none => {
      model.add_question()
      group.follow_up = model.questions
      model.send_to_group(number, model.questions, listed)
      question = branches.add_question(edit state, "c", numbered(model.questions))
      seen = seen_for(state, group.question, listed)
      _ = follow_ups.attach(edit state, managed, question, seen, readings, now)
    }
    :reuse(_, pick, listed) if group.follow_up is none => {
      question = Int(pick) % model.questions + 1
      group.follow_up = question
      model.send_to_group(number, question, listed)
      seen = seen_for(state, group.question, listed)
      _ = follow_ups.attach(edit state, managed, QuestionNumber(question), seen, readings, now)
    }
    :withdraw(_) => {
      group.follow_up = none
      follow_ups.withdraw(edit state, managed)
    }
    :redefine(_, kind) => {
      group.kinds = [kind]
      model.sort_again(group.question)
      corrections.redefine(edit state, managed, "Group", [kind.rule()], readings, now)
    }
    :put_in(who, _) | :learn(who, _) => {
      edit answer = model.answers.get((Int(who), group.question)) else return
      answer.decision = :put(number)
      moved = [reply_id(state, who, group.question)]
      corrections.put_in(edit state, managed, moved, now)
      if step is :learn(_, _) {
        _ = group.kinds.push_unique(:like(answer.say))
        model.groups[number] = group
        model.sort_again(group.question)
        corrections.learn(edit state, managed, moved, readings, now)
      }
    }
    :remove(_) => {
      corrections.remove(edit state, managed, readings, now)
      model.sort_again(group.question)
      return model.remove_group(number, :waits)
    }
    :merge(_, pick, listed) => {
      siblings =
        model.groups.keys().filter(other => model.groups.get(other)?.question == group.question)
      into = siblings[Int(pick) % siblings.size]
      target = access.group_in(state, conversation, GroupNumber(into))
      var kept = model.groups.get(into) else panic("it was picked")
      seen = seen_for(state, group.question, listed)
      if into == number or (group.follow_up is not none and group.follow_up != kept.follow_up) {
        expect corrections.merge(
          edit state,
          managed,
          target,
          seen,
          readings,
          now,
        ) fails error.Error { .. }

        return
      }

      corrections.merge(edit state, managed, target, seen, readings, now)
      if kept.follow_up is some(question) { model.send_to_group(number, question, listed) }
      for kind in group.kinds { _ = kept.kinds.push_unique(kind) }
      model.groups[into] = kept
      model.sort_again(group.question)
      return model.remove_group(number, :put(into))
    }
    else => return
  }

  model.groups[number] = group
}

// The spec leaves it to the service which groups it finds, so the model takes those that it's
// given, and expects of them what NOTES.md promises.
fn find_groups(
  edit model: Model,
  edit state: State,
  now: Moment,
  question: Int,
  basis: Basis,
  limit: Int,
) {
  var loose = List<Say>(), sorted = List<Say>()
  for (_, asked), answer in model.answers {
    if asked != question or answer.decision is :put(_) | :waits { continue }
    fitting = model.fitting(question, answer.say)
    if fitting.size == 0 { loose.push(answer.say) }
    if fitting.size == 1 { sorted.push(answer.say) }
  }

  numbers = Say.all.filter_map(say => say.number).map(number => u16(number))
  possible = match basis {
    :wording => loose.map(say => Kind.like(say))
    :number => numbers.flat_map(low => numbers.map(high => Kind.between(low, high)))
  }

  least = if basis is :wording { 2 } else { 1 }
  allowed = possible.filter(kind => {
    loose.count(say => fits(kind, say)) >= least and not sorted.any(say => fits(kind, say))
  })

  managed = access.question_in(state, anns(state), QuestionNumber(question))
  readings = read_ahead(state, managed.key)
  added = corrections.add_suggested(edit state, managed, basis, limit, readings, now) catch e {
    // A refusal doesn't say what was found, so the model takes the most that there could be.
    for _ in 0..min(limit, loose.size / least) { model.add_group(question, allowed[0]) }
    fail e
  }

  expect added.size <= limit and added.is_empty() == allowed.is_empty()
  for number in added {
    rules = state.group(("c", number)).rules
    found = allowed.first_where(kind => rules == [kind.rule()]) else panic("it isn't allowed")
    model.add_group(question, found)
  }

  model.sort_again(question)
}

// Lists these clients' replies to the question, whichever group they're in.
fn seen_for(state: State, question: Int, listed: Listed) -> Seen {
  clients = listed else return Seen()
  Seen(clients.map(who => {
    state.answers.get(("c", QuestionNumber(question), who.name))?.reply_id else "made-up"
  }))
}

fn Model.shown_place(self, question: Int, answer: ModelAnswer) -> Text {
  match answer.decision {
    :put(number) => "placed in {number}"
    :waits => "left for the manager"
    :needs_check => "needs a check for {@fitting(question, answer.say)}"
    :automatic => "fits {@fitting(question, answer.say).sorted()}"
  }
}

fn shown_place(place: Place) -> Text {
  match place {
    :placed(number) => "placed in {Int(number)}"
    :held | :wrote_again => "left for the manager"
    :needs_check(number) => "needs a check for [{Int(number)}]"
    :sorted(number) => "fits [{Int(number)}]"
    :unsorted(numbers) => "fits {numbers.map(number => Int(number))}"
  }
}

fn compare(steps: [Step]) {
  var model = Model {}, state = opened()
  var tx = saved_state.fake_tx("ann", Moment.epoch())
  model.add_question()
  model.record_texts()
  for step in steps {
    model.step += 1
    (before, model_before) = (copy state, copy model)
    take_step(edit model, edit state, edit tx, step) catch error.Error(refusal) {
      expect refusal.code == "too_many" and model.is_over_quota()
      state = before
      model = model_before
      continue
    }

    expect not model.is_over_quota()
    model.deliver()
    model.record_texts()
    expect state.questions.all().values().map(question => Text(question.text)) == model.texts
    for who in Who.all {
      shown = exchange.of(state, addressee(state, who.name))
      expect shown.messages.map(message => message.text) == model.exchange(Int(who))

      // Nobody is asked the same words twice.
      asked = shown.messages.filter(message => message.choices is not none)
      expect Set.of(asked.map(message => message.text.lower_ascii())).size == asked.size
    }

    open = inbox.of(state, anns(state))
    expect open.open == model.inbox.size
    expect open.notes.map(note => (note.client.name, note.text))
      == model.inbox.first_items(500).map(note => (Text(note.who.name), note.text))

    expect state.answers.size() == model.answers.size
    for (client, question), answer in model.answers {
      key = ("c", QuestionNumber(question), Who.all[client].name)
      saved = state.answers.get(key) else panic("a reply was lost")
      expect state.reply(key.2, saved.message) == answer.say.words
      expect saved.place.group().map(number => Int(number)) == model.group_of(question, answer)
      expect shown_place(saved.place) == model.shown_place(question, answer)
    }

    // A rule that's too strict would refuse a fair step.
    user = if step is :reply(who, _, _) | :answer_reminder(who, _) | :note(who) {
      "key:{who.name}"
    } else {
      "ann"
    }

    var judged = saved_state.fake_tx(user, Moment.epoch())
    saved_state.run_rules(before, state, edit judged)
    expect judged.broken_rule is none
  }
}

test "every client sees what the model says, and is in the group that it says" (steps: List<Step>) {
  compare(steps)
}

test "the service refuses a step just when the model is over a quota" {
  set_time_limit(120s)
  replies: List<Step> = [:reply(:acme, 0, :odd), :reply(:bolt, 0, :just_12)]
  more: List<Step> = [:learn(:acme, 0), :find(0, :number, true), :remove(1), :learn(:acme, 0)]
  compare(replies + List.filled(499, Step.add(0, :is_yes)) + more)
  compare(List.filled_by(501, i => Step.reply(:acme, 0, Say.all[i % 2])))
  compare(List.filled_by(1_002, i => if i % 2 == 0 {
    Step.reply(:acme, 0, :yes)
  } else {
    Step.set_aside(:acme, 0)
  }))

  talk: List<Step> = [:note(:acme), :tell(:acme), :remind(0), :close(0)]
  compare(List.filled_by(410, i => talk[i % 4]))
  compare(List.filled_by(1_000, i => if i % 2 == 0 {
    Step.write(0, none)
  } else {
    Step.withdraw(0)
  }))
}

// Random steps seldom bring three replies together, which is what learning and finding work on.
test "learning and finding agree with the model, whatever three clients have said" {
  for first in Say.all {
    for second in Say.all {
      for third in Say.all {
        replies: List<Step> = [
          :reply(:acme, 0, first),
          :reply(:bolt, 0, second),
          :reply(:crane, 0, third),
        ]
        compare([Step.write(0, none)] + replies + [:find(0, :number, true)])
        compare(
          replies + [:write(0, none), :learn(:acme, 0), :find(0, :number, true), :write(2, none)]
        )
        compare(
          replies + [
            :find(0, :wording, true),
            :find(0, :number, false),
            :write(0, none),
            :merge(2, 0, none),
          ]
        )
      }
    }
  }
}

// Nor do they often leave a reply in a group until the manager writes to it.
test "what's sent for seen and unseen replies agrees with the model, whatever was said" {
  lists: List<Listed> = [none, some([]), some([:acme]), some([:bolt, :crane])]
  for first in Say.all {
    for second in Say.all {
      for listed in lists {
        replies: List<Step> = [
          :add(0, :up_to_50),
          :reply(:acme, 0, first),
          :reply(:bolt, 0, second),
        ]
        compare(
          replies + [:write(0, listed), :write(2, listed), :withdraw(2), :reuse(2, 1, listed)]
        )
        compare(replies + [:put_in(:bolt, 2), :write(2, listed)])
        compare(replies + [:write(0, none), :merge(2, 0, listed)])
        compare(replies + [:put_in(:bolt, 2), :write(0, none), :merge(2, 0, listed)])
        compare(replies + [:write(2, none), :withdraw(2), :reuse(1, 1, none), :merge(2, 1, listed)])
      }
    }
  }
}

// Nor do they often set aside one of several replies, or answer a reminder.
test "every short run of replies, reminders and setting aside agrees with the model" {
  choices: List<Step> = [
    :reply(:acme, 0, :yes),
    :reply(:acme, 0, :odd),
    :answer_reminder(:acme, :yes),
    :set_aside(:acme, 0),
    :set_aside(:acme, 1),
    :put_in(:acme, 0),
    :remind(0),
    :remind(1),
  ]

  for run in 0..choices.size.pow(4) {
    steps = List.filled_by(4, i => choices[run / choices.size.pow(i) % choices.size])
    compare([Step.write(0, none), :note(:acme)] + steps + [:set_aside(:acme, 0), :remind(1)])
  }
}

// Nor do they often fix a question between two sendings, or to a text that another has had.
test "every short run of fixes and sendings agrees with the model" {
  choices: List<Step> = [
    :fix(1, 0, false),
    :fix(1, 3, true),
    :fix(2, 3, false),
    :fix(2, 0, true),
    :reuse(6, 1, none),
    :put_in(:acme, 1),
    :merge(6, 0, none),
    :redefine(0, :up_to_50),
  ]

  opening: List<Step> = [
    :write(0, none),
    :write(1, none),
    :add(0, :about_price),
    :reply(:acme, 0, :yes),
    :reply(:crane, 0, :just_12),
    :reply(:bolt, 0, :pricey),
  ]

  for run in 0..choices.size.pow(4) {
    compare(opening + List.filled_by(4, i => choices[run / choices.size.pow(i) % choices.size]))
  }
}

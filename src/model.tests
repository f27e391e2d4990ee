// Compares the service with a plain model of the spec, over generated conversations. The model
// works out each reply's group afresh after each step, and calls none of the service's code.
import error
import server/saved_state { Tx }
import ./access
import ./corrections
import ./exchange
import ./follow_ups
import ./groups { GroupNumber, Rule }
import ./question { Question }
import ./sorting
import ./state { Client, Conversation, State, opening_question }
import ./thread { QuestionNumber, Thread }

pub type Who = acme | bolt | crane

table Say    | words: Str {
  yes        | "Yes please"
  no         | "No, sorry"
  just_no    | "No, thank you"
  both       | "Medical: yes. Dental: no."
  twelve     | "We have 12 staff"
  just_12    | "We have 12"
  yes_large  | "Yes, for 300"
  pricey     | "It's far too expensive"
  pricey_now | "Too expensive now"
  odd        | "Call me"
}

type Kind = is_yes | is_no | up_to_50 | from_10 | about_price

table fits(kind: Kind, say: Say) -> Bool {
  :is_yes      | :yes or :both or :yes_large       => true
  :is_no       | :no or :just_no or :both          => true
  :up_to_50    | :twelve or :just_12               => true
  :from_10     | :twelve or :just_12 or :yes_large => true
  :about_price | :pricey or :pricey_now            => true
  _            | _                                 => false
}

table is_plain(kind: Kind, say: Say) -> Bool {
  :is_yes               | :yes     => true
  :is_no                | :just_no => true
  :up_to_50 or :from_10 | :just_12 => true
  :about_price          | :pricey  => true
  _                     | _        => false
}

fn Kind.rule(self) -> Rule {
  match self {
    :is_yes => Rule { choice: "Yes" }
    :is_no => Rule { choice: "No" }
    :up_to_50 => Rule { max: 50 }
    :from_10 => Rule { min: 10 }
    :about_price => Rule { wording: "Too expensive" }
  }
}

// Each u8 picks one of the questions or groups that there are at the time.
type Step =
  | reply(Who, question: u8, Say)
  | write(group: u8)
  | reuse(group: u8, question: u8)
  | withdraw(group: u8)
  | add(question: u8, Kind)
  | redefine(group: u8, Kind)
  | remove(group: u8)
  | merge(group: u8, into: u8)
  | put_in(Who, group: u8)
  | hold(Who, question: u8)

data ModelGroup { question: Int, kinds: List<Kind>, follow_up: Int? = none }
type Decision = automatic | needs_check | put(Int) | waits
data ModelAnswer { say: Say, decision: Decision }

data Model {
  questions: Int = 0,
  groups_made: Int = 0,
  groups: Map<Int, ModelGroup> = Map(),
  answers: Map<(Int, Int), ModelAnswer> = Map(),  // by client and question
  seen: List<List<Text>> = List.filled(3, ["Question 1"]),
}

fn Model.add_group(edit self, question: Int, kind: Kind) {
  @groups_made += 1
  @groups[@groups_made] = ModelGroup { question, kinds: [kind] }
}

fn Model.add_question(edit self) {
  @questions += 1
  for kind in [Kind.is_yes, Kind.is_no] { @add_group(@questions, kind) }
}

fn Model.remove_group(edit self, number: Int, instead: Decision) {
  @groups.retain((other, _) => other != number)
  for _, edit answer in @answers {
    if answer.decision == :put(number) { answer.decision = instead }
  }
}

fn Model.group_of(self, question: Int, answer: ModelAnswer) -> Int? {
  fitting = @groups.filter_map((number, group) => {
    if group.question == question and group.kinds.any(kind => fits(kind, answer.say)) {
      some(number)
    } else {
      none
    }
  })

  match answer.decision {
    :automatic => if fitting.size == 1 { fitting[0] } else { none }
    :put(number) => number
    :needs_check | :waits => none
  }
}

// The manager's own sending reaches the whole group.
fn Model.send_to_group(edit self, number: Int, follow_up: Int) {
  for (client, question), answer in copy @answers {
    if @group_of(question, answer) == number {
      _ = @seen[client].push_unique("Question {follow_up}")
    }
  }
}

// The service's sorting sends only for a plain reply.
fn Model.deliver(edit self) {
  for (client, question), answer in copy @answers {
    group = copy (@groups.get(@group_of(question, answer) else continue) else continue)
    follow_up = "Question {group.follow_up else continue}"
    if @seen[client].has(follow_up) { continue }
    if answer.decision is :put(_) or group.kinds.any(kind => is_plain(kind, answer.say)) {
      @seen[client].push(follow_up)
    } else {
      @answers[(client, question)] = ModelAnswer { ..answer, decision: :needs_check }
    }
  }
}

fn Model.sort_again(edit self, question: Int) {
  for (_, asked), edit answer in @answers {
    if asked == question and answer.decision is :needs_check { answer.decision = :automatic }
  }
}

pub fn numbered(number: Int) -> Question {
  Question { text: "Question {number}", choices: ["Yes", "No"] }
}

// Takes the step in the model and in the service, unless there's nothing for it to act on.
fn take_step(edit model: Model, edit state: State, edit tx: Tx, step: Step) {
  conversation = access.managed(state, "ann", "c")
  match step {
    :reply(who, pick, say) => {
      seen = model.seen[Int(who)]
      asked = List.filled_by(model.questions, i => i + 1).filter(n => seen.has("Question {n}"))
      question = asked[Int(pick) % asked.size]
      to = (seen.find("Question {question}") else panic("it was asked")) + 1
      _ = sorting.receive(
        edit state,
        edit tx,
        access.key_holder(state, Text(who.name)),
        to,
        say.words,
      )
      earlier = model.answers.get((Int(who), question))?.say
      if earlier == say { return }
      model.answers[(Int(who), question)] = ModelAnswer {
        say,
        decision: if earlier is none { :automatic } else { :waits },
      }

      model.seen[Int(who)].push(say.words)
    }
    :add(pick, kind) => {
      question = Int(pick) % model.questions + 1
      managed = access.question_in(state, conversation, QuestionNumber(question))
      _ = corrections.add(edit state, managed, "Group", [kind.rule()], sorting.Readings(), tx.now)
      model.add_group(question, kind)
      model.sort_again(question)
    }
    :hold(who, pick) => {
      question = Int(pick) % model.questions + 1
      edit answer = model.answers.get((Int(who), question)) else return
      answer.decision = :waits
      managed = access.question_in(state, conversation, QuestionNumber(question))
      corrections.hold(edit state, managed, [reply_id(state, who, question)], tx.now)
    }
    :write(pick)
        | :reuse(pick, _)
        | :withdraw(pick)
        | :redefine(pick, _)
        | :remove(pick)
        | :merge(pick, _)
        | :put_in(_, pick) => {
      if model.groups.is_empty() { return }
      take_group_step(
        edit model,
        edit state,
        tx.now,
        step,
        model.groups.keys()[Int(pick) % model.groups.size],
      )
    }
  }
}

fn take_group_step(edit model: Model, edit state: State, now: Moment, step: Step, number: Int) {
  conversation = access.managed(state, "ann", "c")
  managed = access.group_in(state, conversation, GroupNumber(number))
  readings = sorting.read_ahead(state, managed.question)
  var group = model.groups.get(number) else panic("it was picked")
  match step {
    :write(_) if group.follow_up is none => {
      model.add_question()
      group.follow_up = model.questions
      model.send_to_group(number, model.questions)
      question = sorting.add_question(edit state, "c", numbered(model.questions))
      _ = follow_ups.attach(edit state, managed, question, now)
    }
    :reuse(_, pick) if group.follow_up is none => {
      question = Int(pick) % model.questions + 1
      group.follow_up = question
      model.send_to_group(number, question)
      _ = follow_ups.attach(edit state, managed, QuestionNumber(question), now)
    }
    :withdraw(_) => {
      group.follow_up = none
      follow_ups.withdraw(edit state, managed)
    }
    :redefine(_, kind) => {
      group.kinds = [kind]
      model.sort_again(group.question)
      corrections.redefine(edit state, managed, "Group", [kind.rule()], readings, now)
    }
    :put_in(who, _) => {
      edit answer = model.answers.get((Int(who), group.question)) else return
      answer.decision = :put(number)
      corrections.put_in(edit state, managed, [reply_id(state, who, group.question)], now)
    }
    :remove(_) => {
      corrections.remove(edit state, managed, readings, now)
      model.sort_again(group.question)
      return model.remove_group(number, :waits)
    }
    :merge(_, pick) => {
      siblings =
        model.groups.keys().filter(other => model.groups.get(other)?.question == group.question)
      into = siblings[Int(pick) % siblings.size]
      target = access.group_in(state, conversation, GroupNumber(into))
      var kept = model.groups.get(into) else panic("it was picked")
      if into == number or (group.follow_up is not none and group.follow_up != kept.follow_up) {
        expect corrections.merge(edit state, managed, target, readings, now) fails error.Error {
          ..,
        }

        return
      }

      corrections.merge(edit state, managed, target, readings, now)
      if kept.follow_up is some(question) { model.send_to_group(number, question) }
      kept.kinds += group.kinds
      model.groups[into] = kept
      model.sort_again(group.question)
      return model.remove_group(number, :put(into))
    }
    else => return
  }

  model.groups[number] = group
}

pub fn reply_id(state: State, who: Who, question: Int) -> Text {
  state.answers.get(("c", QuestionNumber(question), who.name))?.reply_id else panic("they replied")
}

// Ann's conversation "c", in which every client has been sent question 1.
pub fn opened() -> State {
  var state = State {}
  state.conversations.insert("c", Conversation { manager: "ann", title: "Renewals" })
  _ = sorting.add_question(edit state, "c", numbered(1))
  for who in Who.all {
    var thread = Thread()
    _ = thread.ask(opening_question, Moment.epoch())
    state.clients.insert(who.name, Client { conversation: "c", name: who.name, key_id: who.name })
    state.threads.insert(who.name, thread)
  }

  state
}

test "every client sees what the model says, and is in the group that it says" (steps: List<Step>) {
  var model = Model {}, state = opened(), tx = saved_state.fake_tx("ann", Moment.epoch())
  model.add_question()
  for step in steps {
    take_step(edit model, edit state, edit tx, step)
    model.deliver()
    for who in Who.all {
      shown = exchange.of(state, access.key_holder(state, Text(who.name)))
      expect shown.messages.map(message => message.text) == model.seen[Int(who)]
    }

    for (client, question), answer in model.answers {
      saved = state.answers.get(("c", QuestionNumber(question), Who.all[client].name))
      expect saved?.place.group().map(number => Int(number)) == model.group_of(question, answer)
    }
  }
}

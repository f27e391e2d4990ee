// One question as its manager sees it: who said what, in which group, and who is waiting.
import json { Json }
import ./access { ManagedQuestion }
import ./groups { GroupNumber, Rule }
import ./state { Answer, QuestionKey, State }
import ./thread { QuestionNumber }

pub type Reason = fits_none | fits_several | needs_check | held | wrote_again

pub data ShownClient is Json { id: Text, name: Text }

// A client's latest reply to the question. One that's waiting says why.
pub data ShownReply is Json {
  id: Text,
  client: ShownClient,
  text: Text,
  by_hand: Bool? = none,
  reason: Reason? = none,
  fits: List<GroupNumber>? = none,
}

pub data ShownGroup is Json {
  number: GroupNumber,
  name: Text,
  rules: List<Rule>,
  follow_up: QuestionNumber?,
  replies: List<ShownReply>,
}

pub data Board is Json {
  number: QuestionNumber,
  text: Text,
  choices: List<Text>,
  groups: List<ShownGroup>,
  waiting: List<ShownReply>,
  unanswered: List<ShownClient>,
}

pub fn of(state: State, managed: ManagedQuestion) -> Board {
  // All that it shows is of this conversation.
  claim state.questions.row(managed.key) is some(asked)
    and result.text == asked.text
    and result.choices == asked.choices.map(choice => Text(choice))
  claim every shown in result.groups { is_group_of(state, managed.key, shown) }
  claim every shown in result.waiting { is_reply_to(state, managed.key, shown) }
  claim every shown in result.unanswered {
    is_client_of(state, managed.key.0, shown.id, shown.name)
  }

  (conversation, number) = managed.key
  var placed = Map<GroupNumber, List<ShownReply>>()
  var waiting = List<ShownReply>(), unanswered = List<ShownClient>()
  for (id, row) in state.clients.all_with_key(it => it.conversation, conversation).to_list() {
    invariant every _, replies in placed {
      every shown in replies { is_reply_to(state, managed.key, shown) }
    }

    invariant every shown in waiting { is_reply_to(state, managed.key, shown) }
    invariant every shown in unanswered { is_client_of(state, conversation, shown.id, shown.name) }

    client = ShownClient { id, name: row.name }
    if state.answers.get((conversation, number, id)) is some(answer) {
      reply = shown_reply(state, client, answer)
      if answer.place.group() is some(group) {
        placed.get_or_insert(group, []).push(reply)
      } else {
        waiting.push(reply)
      }
    } else if state.thread(id).was_asked(number) {
      unanswered.push(client)
    }
  }

  groups = state.groups_of(managed.key).map(((group_number, group)) => {
    replies = placed.get(group_number) else []
    ShownGroup {
      number: group_number,
      name: group.name,
      rules: group.rules,
      follow_up: group.follow_up,
      replies,
    }
  })

  question = state.question(conversation, number)
  choices = question.choices.map(choice => Text(choice))
  Board { number, text: question.text, choices, groups, waiting, unanswered }
}

fn shown_reply(state: State, client: ShownClient, answer: Answer) -> ShownReply {
  reply = ShownReply { id: answer.reply_id, client, text: state.reply(client.id, answer.message) }
  match answer.place {
    :sorted(_) => ShownReply { ..reply, by_hand: false }
    :placed(_) => ShownReply { ..reply, by_hand: true }
    :held => ShownReply { ..reply, reason: :held }
    :unsorted([]) => ShownReply { ..reply, reason: :fits_none }
    :unsorted(fits) => ShownReply { ..reply, reason: :fits_several, fits }
    :needs_check(group) => ShownReply { ..reply, reason: :needs_check, fits: [group] }
    :wrote_again => ShownReply { ..reply, reason: :wrote_again }
  }
}

pub spec fn is_client_of(state: State, conversation: Text, id: Text, name: Text) -> Bool {
  state.clients.row(id) is some(client)
    and client.conversation == conversation
    and client.name == name
}

spec fn is_group_of(state: State, key: QuestionKey, shown: ShownGroup) -> Bool {
  state.groups.row((key.0, shown.number)) is some(group)
    and shown.name == group.name
    and shown.rules == group.rules
    and shown.follow_up == group.follow_up
    and every reply in shown.replies { is_reply_to(state, key, reply) }
}

spec fn is_reply_to(state: State, key: QuestionKey, shown: ShownReply) -> Bool {
  is_client_of(state, key.0, shown.client.id, shown.client.name)
    and state.answers.row((key.0, key.1, shown.client.id)) is some(answer)
    and shown.id == answer.reply_id
    and state.replies.row((shown.client.id, answer.message)) == shown.text
    and (shown.reason == :needs_check) == (answer.place is :needs_check(_))
}

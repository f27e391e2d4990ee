// One question as its manager sees it: who said what, in which group, and who is waiting.
import json { Json }
import ./access { ManagedQuestion }
import ./groups { GroupNumber, Place, Rule }
import ./state { Answer, State }
import ./thread { QuestionNumber }

pub type Reason = fits_none | fits_several | needs_check | held | wrote_again

pub data ShownClient is Json { id: Text, name: Text }

// A client's latest reply to the question. One that's waiting says why.
pub data ShownReply is Json {
  id: Text,
  client: ShownClient,
  text: Text,
  by_hand: Bool? = none,
  reason: Reason? = none,
  fits: List<GroupNumber>? = none,
}

pub data ShownGroup is Json {
  number: GroupNumber,
  name: Text,
  rules: List<Rule>,
  follow_up: QuestionNumber?,
  replies: List<ShownReply>,
}

pub data Board is Json {
  number: QuestionNumber,
  text: Text,
  choices: List<Text>,
  groups: List<ShownGroup>,
  waiting: List<ShownReply>,
  unanswered: List<ShownClient>,
}

pub fn of(state: State, managed: ManagedQuestion) -> Board {
  (conversation, number) = managed.key
  var placed = Map<GroupNumber, List<ShownReply>>()
  var waiting = List<ShownReply>(), unanswered = List<ShownClient>()
  for (id, row) in state.clients.all_with_key(it => it.conversation, conversation).to_list() {
    client = ShownClient { id, name: row.name }
    if state.answers.get((conversation, number, id)) is some(answer) {
      reply = shown_reply(state, client, answer)
      if answer.place.group() is some(group) {
        placed.get_or_insert(group, []).push(reply)
      } else {
        waiting.push(reply)
      }
    } else if state.thread(id).was_asked(number) {
      unanswered.push(client)
    }
  }

  groups = state.groups_of(managed.key).map(((group_number, group)) => {
    replies = placed.get(group_number) else []
    ShownGroup {
      number: group_number,
      name: group.name,
      rules: group.rules,
      follow_up: group.follow_up,
      replies,
    }
  })

  question = state.question(conversation, number)
  choices = question.choices.map(choice => Text(choice))
  Board { number, text: question.text, choices, groups, waiting, unanswered }
}

fn shown_reply(state: State, client: ShownClient, answer: Answer) -> ShownReply {
  reply = ShownReply { id: answer.reply_id, client, text: state.reply(client.id, answer.message) }
  match answer.place {
    :sorted(_) => ShownReply { ..reply, by_hand: false }
    :placed(_) => ShownReply { ..reply, by_hand: true }
    :held => ShownReply { ..reply, reason: :held }
    :unsorted([]) => ShownReply { ..reply, reason: :fits_none }
    :unsorted(fits) => ShownReply { ..reply, reason: :fits_several, fits }
    :needs_check(group) => ShownReply { ..reply, reason: :needs_check, fits: [group] }
    :wrote_again => ShownReply { ..reply, reason: :wrote_again }
  }
}

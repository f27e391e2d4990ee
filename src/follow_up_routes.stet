// The routes by which a manager writes to a group.
import error
import json { Json }
import server/http { Created, Reply, Request, Response, SignedIn }
import server/verbs { Verbs }
import ./access
import ./branches
import ./follow_ups
import ./groups { GroupNumber }
import ./question { Choices, LongText, Question }
import ./readings { Readings, read_ahead_for_group }
import ./seen { Seen }
import ./state { database }
import ./thread { QuestionNumber }

pub fn add_routes(edit router: http.Router<Text>) {
  router.write("POST /conversations/:id/groups/:group/follow-up", write)
  router.write("DELETE /conversations/:id/groups/:group/follow-up", withdraw)
}

// Either a new question, or the number of one that's been written. Groups rejoin by sharing one,
// since all the replies to it are sorted together.
data FollowUp is Json {
  text: LongText? = none,
  choices: Choices = [],
  question: QuestionNumber? = none,
  seen: List<Text>? = none,
}

fn write(
  caller: SignedIn<Text>,
  request: Request,
  id: Str,
  group: GroupNumber,
  new: FollowUp,
) -> Response {
  seen = Seen(new.seen)
  readings = if new.seen is none {
    Readings()
  } else {
    read_ahead_for_group(caller, request, id, group)
  }

  database.write(request, caller, (state, tx) => {
    conversation = access.writable(state, tx, id)
    managed = access.group_in(state, conversation, group)
    if state.group(managed.key).follow_up is some(written) {
      fail error.conflict(
        "this group's follow-up is question {Int(written)}",
        code: "has_follow_up",
      )
    }

    question = match (new.text, new.question) {
      (some(text), none) =>
        branches.add_question(edit state, conversation.id, Question { text, choices: new.choices })
      (none, some(number)) if new.choices.is_empty() =>
        access.question_in(state, conversation, number).key.1
      else => fail error.bad_request("send either text and choices, or question")
    }

    Created(follow_ups.attach(edit state, managed, question, seen, readings, tx.now)).respond()
  })
}

fn withdraw(caller: SignedIn<Text>, request: Request, id: Str, group: GroupNumber) -> Response {
  database.write(request, caller, (state, tx) => {
    managed = access.group_in(state, access.writable(state, tx, id), group)
    tx.allow_when_full()
    follow_ups.withdraw(edit state, managed)
    http.empty(204)
  })
}

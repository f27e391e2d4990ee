// Proves that a client's responses, refusals included, don't depend on any other client. Nothing
// calls this code.
import error
import server/api_keys
import server/http { Response, SignedIn }
import server/members { Members }
import server/saved_state { Tx }
import ./client_routes { NewNote, NewReply }
import ./exchange { Exchange }
import ./intake
import ./promises
import ./state { State }
import ./thread { Entry, QuestionNumber, Thread }

type Outcome<T> = replied(T) | refused(error.Error)

// The two states may differ in everything else.
spec fn agree_on_own_rows(one: State, other: State, client: Text) -> Bool {
  identical(one.clients.row(client), other.clients.row(client))
    and identical(one.threads.row(client), other.threads.row(client))
    and every message: Int {
      one.replies.row((client, message)) == other.replies.row((client, message))
        and one.client_notes.row((client, message)) == other.client_notes.row((client, message))
    }
}

// They agree on the notes and reminders that this client has been sent.
spec fn agree_on_what_was_told(one: State, other: State, client: Text) -> Bool {
  row = one.clients.row(client) else return true
  thread = one.threads.row(client) else return true
  every entry in thread.entries {
    if entry.said is :told(note) | :reminded(note, _) {
      one.manager_notes.row((row.conversation, note))
        == other.manager_notes.row((row.conversation, note))
    }
  }
}

spec fn agree_on_exchange(one: State, other: State, client: Text) -> Bool {
  agree_on_own_rows(one, other, client)
    and agree_on_what_was_asked(one, other, client)
    and agree_on_what_was_told(one, other, client)
}

// They agree on the questions that this client has been sent, as they were sent.
spec fn agree_on_what_was_asked(one: State, other: State, client: Text) -> Bool {
  row = one.clients.row(client) else return true
  thread = one.threads.row(client) else return true
  every entry in thread.entries {
    if entry.said is :asked(number) {
      promises.text_at(one, (row.conversation, number, entry.revision))
          == promises.text_at(other, (row.conversation, number, entry.revision))
        and one.questions.row((row.conversation, number))?.choices
          == other.questions.row((row.conversation, number))?.choices
    }
  }
}

// `GET /messages` depends on no other client, no group, and no question or note that wasn't sent to
// them. Nor does it depend on what's closed, set aside or fixed since.
pub fn looking_tells_nothing(
  one: State,
  other: State,
  all: Members,
  caller: SignedIn<Text>,
) -> ProofOnly<Bool> fails nothing {
  proved require if api_keys.team_of(all, caller) is some(client) {
    agree_on_exchange(one, other, client)
  }

  claim result

  first = look(one, all, caller)
  second = look(other, all, caller)
  proof_only(identical(first, second))
}

fn look(state: State, all: Members, caller: SignedIn<Text>) -> Outcome<Exchange> {
  :replied(client_routes.own_exchange(state, all, caller) catch refusal {
    return :refused(refusal)
  })
}

// `POST /messages` depends on the manager's questions and groups too, since those say which
// follow-up is sent. But it doesn't depend on who is in any group, or on what they wrote.
// The count is of the client's own replies, which a proof can't work out from the rows.
pub fn replying_tells_nothing(
  edit one: State,
  edit other: State,
  edit tx: Tx,
  edit other_tx: Tx,
  caller: SignedIn<Text>,
  new: NewReply,
) -> ProofOnly<Bool> fails nothing {
  proved require if api_keys.team_of(tx.members, caller) is some(client) {
    agree_on_own_rows(one, other, client)
      and agree_on_what_was_told(one, other, client)
      and one.replies.count_in(:under(client)) == other.replies.count_in(:under(client))
      and every message: Int {
        one.past_replies.row((client, message)) == other.past_replies.row((client, message))
      }
  }

  proved require identical(one.questions, other.questions), identical(one.groups, other.groups)
  proved require identical(one.earlier_texts, other.earlier_texts)
  proved require identical(tx, other_tx)
  claim result

  // The exchange that's then shown is the same too, by `looking_tells_nothing`.
  claim if api_keys.team_of(old tx.members, caller) is some(client) {
    agree_on_exchange(one, other, client)
  }

  // Both runs take the reply or refuse it alike, and then add the same follow-up to the thread.
  spec team = api_keys.team_of(tx.members, caller)
  spec to = if team is some(client) and one.threads.row(client) is some(own) {
    own.meant_by(new.reply_to)
  } else {
    0
  }

  prove if team is some(client) {
    every message: Int {
      one.has_standing(client, to, message) == other.has_standing(client, to, message)
    }
  }

  prove if team is some(client) and one.threads.row(client) is not none {
    if intake.admit(one, client, to, new.text) returns asked
        and intake.admit(other, client, to, new.text) returns also {
      asked == also
    }
  }

  first = reply(edit one, edit tx, caller, new)
  second = reply(edit other, edit other_tx, caller, new)
  prove (first is :replied(_)) == (second is :replied(_))
  prove if first is :refused(_) { identical(first, second) }
  prove if team is some(client) and first is :replied(_) {
    every asked: QuestionNumber {
      promises.has_had(one, client, asked) == promises.has_had(other, client, asked)
    }
  }

  proof if team is some(client)
      and first is :replied(_)
      and (old one).threads.row(client) is some(was)
      and one.threads.row(client) is some(a)
      and other.threads.row(client) is some(b) {
    same_questions_same_thread(
      a,
      b,
      was.entries + [Entry { at: old tx.now, said: :replied(to) }],
      old tx.now,
    )
  }

  proof_only(identical(first, second))
}

fn reply(
  edit state: State,
  edit tx: Tx,
  caller: SignedIn<Text>,
  new: NewReply,
) -> Outcome<Response> {
  :replied(client_routes.take_reply(edit state, edit tx, caller, new) catch refusal {
    return :refused(refusal)
  })
}

// `POST /notes` depends on nothing but the client's own exchange. The count is as above.
pub fn noting_tells_nothing(
  edit one: State,
  edit other: State,
  edit tx: Tx,
  edit other_tx: Tx,
  caller: SignedIn<Text>,
  new: NewNote,
) -> ProofOnly<Bool> fails nothing {
  proved require if api_keys.team_of(tx.members, caller) is some(client) {
    agree_on_exchange(one, other, client)
      and one.client_notes.count_in(:under(client)) == other.client_notes.count_in(:under(client))
  }

  proved require identical(tx, other_tx)
  claim result
  claim if api_keys.team_of(old tx.members, caller) is some(client) {
    agree_on_exchange(one, other, client)
  }

  first = note(edit one, edit tx, caller, new)
  second = note(edit other, edit other_tx, caller, new)
  proof_only(identical(first, second))
}

fn note(edit state: State, edit tx: Tx, caller: SignedIn<Text>, new: NewNote) -> Outcome<Response> {
  :replied(client_routes.take_note(edit state, edit tx, caller, new) catch refusal {
    return :refused(refusal)
  })
}

proof fn same_questions_same_thread(one: Thread, other: Thread, earlier: [Entry], at: Moment) {
  require every asked: QuestionNumber { one.was_asked(asked) == other.was_asked(asked) }
  require if one.entries.size > earlier.size
      and other.entries.size > earlier.size
      and one.entries[earlier.size].said == other.entries[earlier.size].said {
    one.entries[earlier.size].revision == other.entries[earlier.size].revision
  }

  claim if one.adds_at_most_a_question(earlier, at) and other.adds_at_most_a_question(earlier, at) {
    identical(one, other)
  }

  prove if one.entries.size > earlier.size and one.entries[earlier.size].said is :asked(asked) {
    one.was_asked(asked) and other.was_asked(asked)
  }

  prove if other.entries.size > earlier.size and other.entries[earlier.size].said is :asked(asked) {
    other.was_asked(asked) and one.was_asked(asked)
  }
}

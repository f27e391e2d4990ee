// The rules that every change to the stored data has to pass. In each, `user` made the change.
part of state

pub State is saved_state.Stored {
  keeps_members = true

  // This runs after every change. If a rule is broken, nothing is saved.
  fn rules(before: State, after: State, edit tx: Tx) {
    // These are proved for every route. To test them here would take reading each reply again.
    if not tx.skips_proof {
      proof fitting.stays_in_place(before, after)
      proved require promises.are_kept(before, after)
    }

    // A new table won't compile until it's listed here. Give it its rules when you list it.
    State {
      conversations: _,
      questions: _,
      earlier_texts: _,
      clients: _,
      threads: _,
      replies: _,
      groups: _,
      answers: _,
      past_replies: _,
      client_notes: _,
      manager_notes: _,
      inbox: _,
    } = after

    // Access
    user = tx.user_id
    tx.guard_rule(
      "a conversation stays with the manager who began it",
      stays_with_manager(before, after, user),
    )
    tx.guard_rule(
      "only its manager changes a conversation",
      is_changed_by_manager(before, after, user),
    )
    tx.guard_rule(
      "only a client and their manager write in an exchange",
      exchanges_are_private(before, after, user),
    )
    tx.guard_rule(
      "a reply is filed only in its client's conversation",
      replies_stay_in_own_conversation(before, after),
    )

    // Notes
    tx.guard_rule(
      "a note reaches only its client's manager",
      notes_stay_in_own_conversation(before, after),
    )
    tx.guard_rule(
      "a manager's note is sent only as it's written",
      notes_are_sent_as_written(before, after),
    )
    tx.guard_rule(
      "a client is reminded only of a question that they've yet to answer",
      reminds_only_the_silent(before, after),
    )
    tx.guard_rule(
      "a note stays open until its manager closes it",
      notes_stay_open(before, after, user),
    )

    // History
    kept_history = tx.keeps_rule("sent history never changes", history_is_fixed(before, after))
    proved require kept_history

    // The manager's decisions
    kept_by_hand = tx.keeps_rule(
      "the service never takes a reply back from the manager",
      takes_no_reply_back(before, after),
    )
    proved require kept_by_hand
    tx.guard_rule(
      "only the manager places or holds a reply",
      is_placed_by_manager(before, after, user),
    )
    tx.guard_rule(
      "only the manager sets a reply aside, and it stays aside",
      is_set_aside_by_manager(before, after, user),
    )

    // Delivery
    tx.guard_rule(
      "a follow-up goes only to the clients in its group",
      sends_only_what_is_due(before, after),
    )
    tx.guard_rule("everyone in a group has had its follow-up", nobody_is_missed(before, after))
  }
}

// Access

fn stays_with_manager(before: State, after: State, user: Str) -> Bool {
  after.conversations.all_changes(before.conversations, (_, was, now) => {
    now?.manager == user and (was is none or was?.manager == user)
  })
}

fn is_changed_by_manager(before: State, after: State, user: Str) -> Bool {
  State { questions, earlier_texts, clients, groups, manager_notes, .. } = after
  questions.all_changes(before.questions, ((id, _), _, _) => after.manages(user, id))
    and earlier_texts.all_changes(
      before.earlier_texts,
      ((id, _, _), _, _) => after.manages(user, id),
    )
    and clients.all_changes(before.clients, (id, _, _) => after.manages_client(user, id))
    and groups.all_changes(before.groups, ((id, _), _, _) => after.manages(user, id))
    and manager_notes.all_changes(before.manager_notes, ((id, _), _, _) => after.manages(user, id))
}

fn exchanges_are_private(before: State, after: State, user: Str) -> Bool {
  State { replies, client_notes, threads, answers, past_replies, inbox, .. } = after
  replies.all_changes(before.replies, ((id, _), _, _) => after.is_client(user, id))
    and client_notes.all_changes(before.client_notes, ((id, _), _, _) => after.is_client(user, id))
    and threads.all_changes(before.threads, (id, _, _) => {
      after.is_client(user, id) or after.manages_client(user, id)
    })
    and answers.all_changes(before.answers, ((conversation, _, id), _, _) => {
      after.is_client(user, id) or after.manages(user, conversation)
    })
    and past_replies.all_changes(before.past_replies, ((id, _), _, _) => {
      after.is_client(user, id) or after.manages_client(user, id)
    })
    and inbox.all_changes(before.inbox, (_, was, now) => {
      id = now?.client else return true
      was is not none or after.is_client(user, id) or after.manages_client(user, id)
    })
}

fn replies_stay_in_own_conversation(before: State, after: State) -> Bool {
  after.answers.all_changes(before.answers, ((conversation, _, id), _, _) => {
    after.clients.get(id)?.conversation == conversation
  })
}

fn State.manages(self, user_id: Str, conversation: Str) -> Bool {
  @conversations.get(conversation)?.manager == user_id
}

fn State.manages_client(self, user_id: Str, client_id: Str) -> Bool {
  @clients.get(client_id) is some(client) and @manages(user_id, client.conversation)
}

// This is how server/api_keys names a key's holder.
fn State.is_client(self, user_id: Str, client_id: Str) -> Bool {
  @clients.get(client_id) is some(client) and user_id == "key:{client.key_id}"
}

// Notes

fn notes_stay_in_own_conversation(before: State, after: State) -> Bool {
  after.inbox.all_changes(before.inbox, ((conversation, _), _, now) => {
    note = now else return true
    after.clients.get(note.client)?.conversation == conversation
  })
}

// So nobody is shown one that was written for someone else.
fn notes_are_sent_as_written(before: State, after: State) -> Bool {
  after.threads.all_changes(before.threads, (client, was, now) => {
    thread = now else return true
    thread.since(was else Thread()).all(entry => {
      number = entry.said.managers_note() else return true
      key = (after.clients.get(client)?.conversation else return false, number)
      after.manager_notes.has(key) and not before.manager_notes.has(key)
    })
  })
}

fn reminds_only_the_silent(before: State, after: State) -> Bool {
  after.threads.all_changes(before.threads, (client, was, now) => {
    thread = now else return true
    thread.since(was else Thread()).all(entry => {
      :reminded(_, of) = entry.said else return true
      thread.question_in(of) is some(question)
        and after.clients.get(client) is some(row)
        and not after.answers.has((row.conversation, question, client))
    })
  })
}

fn notes_stay_open(before: State, after: State, user: Str) -> Bool {
  after.inbox.all_changes(before.inbox, ((conversation, _), was, now) => {
    note = now else return false
    earlier = was else return note.is_open
    (note.client, note.message) == (earlier.client, earlier.message)
      and after.manages(user, conversation)
  })
}

// History

fn history_is_fixed(before: State, after: State) -> Bool {
  keeps_earlier_texts(before, after)
    and after.earlier_texts.all_old_rows(before.earlier_texts, _ => false)
    and after.replies.all_old_rows(before.replies, _ => false)
    and after.client_notes.all_old_rows(before.client_notes, _ => false)
    and after.manager_notes.all_old_rows(before.manager_notes, _ => false)
    and after.threads.all_changes(before.threads, (_, was, now) => {
      now is some(thread) and thread.continues(was else Thread())
    })
    and after.clients.all_changes(before.clients, (_, was, now) => {
      was is none or now?.conversation == was?.conversation
    })
}

// A question may get a new text, if the one that it had is kept for those who were sent it.
fn keeps_earlier_texts(before: State, after: State) -> Bool {
  after.questions.all_changes(before.questions, ((id, number), was, now) => {
    earlier = was else return true
    now is some(question)
      and question.choices == earlier.choices
      and question.revision - 1 == earlier.revision
      and after.earlier_texts.get((id, number, earlier.revision)) == earlier.text
  })
}

// The manager's decisions

fn takes_no_reply_back(before: State, after: State) -> Bool {
  after.answers.all_changes(before.answers, ((conversation, _, _), was, now) => {
    earlier = was else return true

    // It may leave the board only for the inbox.
    answer = now else {
      key = (conversation, earlier.reply_id)
      return after.inbox.has(key) and not before.inbox.has(key)
    }

    earlier.place is not :placed(_) | :held | :wrote_again or not answer.place.is_automatic()
  })
}

fn is_placed_by_manager(before: State, after: State, user: Str) -> Bool {
  after.answers.all_changes(before.answers, ((conversation, _, _), _, now) => {
    now?.place is not some(:placed(_) | :held) or after.manages(user, conversation)
  })
}

fn is_set_aside_by_manager(before: State, after: State, user: Str) -> Bool {
  after.past_replies.all_changes(before.past_replies, ((id, _), was, now) => {
    was is not some(:set_aside) and (now is not some(:set_aside) or after.manages_client(user, id))
  })
    and after.answers.all_changes(before.answers, ((conversation, _, id), was, now) => {
      earlier = was else return true
      now is not none
        or (after.manages(user, conversation) and after.is_set_aside(id, earlier.message))
    })
}

// Delivery

fn sends_only_what_is_due(before: State, after: State) -> Bool {
  after.threads.all_changes(before.threads, (client, was, now) => {
    thread = now else return false
    thread.since(was else Thread()).all(entry => {
      :asked(question) = entry.said else return true
      question == opening_question or after.is_due(client, question)
    })
  })
}

fn nobody_is_missed(before: State, after: State) -> Bool {
  after.answers.all_changes(before.answers, (key, _, _) => after.is_served(key))
    and after.groups.all_changes(before.groups, (key, _, _) => {
      after.members_of(key).all(member => after.is_served(member))
    })
}

// Returns whether this reply is in no group, or is in one of its question's and has had that
// group's follow-up.
fn State.is_served(self, key: AnswerKey) -> Bool {
  (conversation, question, client) = key
  answer = @answers.get(key) else return true
  number = answer.place.group() else return true
  @groups.read((conversation, number), group => {
    if group.question != question { return false }
    follow_up = group.follow_up else return true
    @thread(client).was_asked(follow_up)
  }) else false
}

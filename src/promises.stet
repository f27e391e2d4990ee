// What every change is proved to keep to, whichever route makes it. None of this runs.
// `State.rules` demands it, and each function that makes a whole change claims it.
import server/store
import ./fitting
import ./state { Answer, AnswerKey, State }
import ./thread { Thread }

type Threads = store.Table<Text, Thread>

pub spec fn are_kept(before: State, after: State) -> Bool {
  only_adds_to(before.threads, after.threads)
    and takes_back_none(before, after)
    and if fitting.all_in_place(before) { fitting.all_in_place(after) }
}

pub spec fn only_adds_to(before: Threads, after: Threads) -> Bool {
  every client: Text {
    if before.row(client) is some(was) {
      after.row(client) is some(now) and was.entries.is_prefix_of(now.entries)
    }
  }
}

// The manager placed or held it, or its client wrote again.
pub spec fn is_left_to_manager(answer: Answer) -> Bool {
  answer.place is :placed(_) | :held | :wrote_again
}

// No reply is lost, and the service never takes over one that's been left to the manager.
pub spec fn takes_back_none(before: State, after: State) -> Bool {
  every key: AnswerKey {
    if before.answers.row(key) is some(was) {
      after.answers.row(key) is some(now) and if is_left_to_manager(was) { is_left_to_manager(now) }
    }
  }
}

// Those that are left to the manager are just where they were.
pub spec fn leaves_decisions(before: State, after: State) -> Bool {
  every key: AnswerKey {
    if before.answers.row(key) is some(was) and is_left_to_manager(was) {
      after.answers.row(key) == was
    }
  }
}

// What every change is proved to keep to, whichever route makes it. None of this runs.
// `State.rules` demands it, and each function that makes a whole change claims it.
import server/store
import ./fitting
import ./state { State }
import ./thread { Thread }

type Threads = store.Table<Text, Thread>

pub spec fn are_kept(before: State, after: State) -> Bool {
  only_adds_to(before.threads, after.threads)
    and if fitting.all_in_place(before) { fitting.all_in_place(after) }
}

pub spec fn only_adds_to(before: Threads, after: Threads) -> Bool {
  every client: Text {
    if before.row(client) is some(was) {
      after.row(client) is some(now) and was.entries.is_prefix_of(now.entries)
    }
  }
}

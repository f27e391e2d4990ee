// A release may read replies differently from the one that sorted them. So each start puts them
// where they fit now, which is what the proofs about routes go on from.
import server/rules
import server/saved_state { Operator }
import ./readings { read_ahead }
import ./sorting
import ./state { database }

pub fn refit_replies(operator: Operator) {
  for key in database.state().questions.all().keys() {
    if database.state().answers.count_under(key) == 0 { continue }
    readings = read_ahead(database.state(), key)
    database.change(rules.no_caller(), (state, tx) => {
      conversation = state.conversations.get(key.0) else panic("no such conversation")
      tx.act_for(operator, conversation.manager)
      sorting.refit(edit state, key, readings)
    }) catch e {
      // A full disk mustn't keep everyone from reading their messages.
      Log.line("couldn't sort question {Int(key.1)} of conversation {key.0} again: {e}")
    }
  }
}

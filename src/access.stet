// Who may see and do what. Handlers get the keys of rows from here, and not from the request.
import error
import ./state { State }

// A conversation that the caller manages. Only `managed` can make one.
pub check Managed { pub readonly id: Text, pub readonly title: Text }

// Someone else's conversation gets 404, as if it didn't exist.
pub fn managed(state: State, user_id: Str, id: Str) -> Managed {
  claim succeeds == (state.conversations.row(id) is some(row) and row.manager == user_id)
  claim if succeeds { result.id == id }

  conversation = error.found(state.conversations.get(id))
  if conversation.manager != user_id { fail error.not_found() }
  Managed { id, title: conversation.title }
}

// Which of a group's replies the manager had looked at when they wrote to it, or merged it.
import ./state { Answer }

// If they don't say, `ids` is none, and they answer for the whole group.
pub type Seen { pub readonly ids: Set<Text>? }

pub fn Seen.new(listed: List<Text>? = none) -> Seen {
  claim (result.ids is none) == (listed is none)
  claim every id: Text { result.ids?.has(id) == listed?.has(id) }

  Seen { ids: listed.map(ids => Set.of(ids)) }
}

// Returns whether the manager answers for this reply, so that it needn't be plain.
pub fn Seen.covers(self, answer: Answer) -> Bool {
  claim result == not @leaves_out(answer)

  ids = @ids else return true
  answer.place is :placed(_) or ids.has(answer.reply_id)
}

// The manager gave a list, and neither listed this reply nor placed it.
pub spec fn Seen.leaves_out(self, answer: Answer) -> Bool {
  @ids is some(ids) and not ids.has(answer.reply_id) and answer.place is not :placed(_)
}

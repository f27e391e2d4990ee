import server/saved_state
import ./fixtures { addressee, opened }
import ./intake
import ./question { Question }
import ./state { opening_question }

test "what was read ahead serves only the same text and the same choices" {
  var state = opened(), tx = saved_state.fake_tx("ann", Moment.epoch())
  _ = intake.receive(edit state, edit tx, addressee(state, "acme"), 1, "Yes")
  readings = read_ahead(state, ("c", opening_question))
  expect readings.by_text.keys() == ["Yes"]

  reader = Reader(state.question("c", opening_question))
  expect readings.of(reader, "Yes").choices == ["Yes"]
  expect readings.of(reader, "No").choices == ["No"]
  expect readings.of(Reader(Question { text: "Why?" }), "Yes").choices == []
}

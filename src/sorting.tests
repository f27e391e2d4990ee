import server/scenarios
import ./people { begin, sign_up, with_server }

with scenarios

test "replies are sorted by their choices, and the doubtful ones wait" {
  with_server(() => {
    desk = begin(sign_up("ann"))
    _ = desk.hears("Acme", "Yes please")
    _ = desk.hears("Bolt", "No, sorry")
    _ = desk.hears("Crane", "Medical: yes. Dental: no.")
    _ = desk.hears("Dyer", "Call me")
    _ = desk.add("Elm")
    expect desk.sorted() == "Yes: Acme | No: Bolt | waiting: Crane Dyer"

    board = desk.get("/questions/1")
    expect board.text_at("waiting.0.reason") == "fits_several"
    expect board.json_at("waiting.0.fits") == "[1,2]"
    expect board.text_at("waiting.1.reason") == "fits_none"
    expect board.text_at("waiting.1.text") == "Call me"
    expect board.int_at("unanswered.size") == 1 and board.text_at("unanswered.0.name") == "Elm"
    expect desk.get("/questions/2").status() == 404
  })
}

test "a client who answers again leaves their group, unless it's a retry" {
  with_server(() => {
    desk = begin(sign_up("ann"))
    acme = desk.hears("Acme", "Yes")
    _ = acme.reply(1, "Yes")
    expect desk.sorted() == "Yes: Acme | No: | waiting:"

    acme.says("No")
    expect desk.sorted() == "Yes: | No: | waiting: Acme"
    expect desk.get("/questions/1").text_at("waiting.0.reason") == "wrote_again"
    expect desk.get("/questions/1").text_at("waiting.0.text") == "No"
  })
}

import json
import server/scenarios { TestClient }
import ./people { sign_up, with_server }

with scenarios

fn status_of_beginning(manager: TestClient, title: Str, choices: [Text] = []) -> Int {
  question = json.object().put("text", "Well?").put("choices", choices)
  body = json.object().put("title", title).object("question", question).finish()
  manager.post("/conversations", body).status()
}

test "a title has up to 200 characters, however many bytes they take" {
  with_server(() => {
    ann = sign_up("ann")
    expect status_of_beginning(ann, "é".repeat(200)) == 201
    expect status_of_beginning(ann, "é".repeat(201)) == 400
  })
}

test "a question has up to 20 choices, which differ in more than case" {
  with_server(() => {
    ann = sign_up("ann")
    plans = List.filled_by(21, i => "Plan {i}")
    expect status_of_beginning(ann, "Renewals", plans[..20]) == 201
    expect status_of_beginning(ann, "Renewals", plans) == 400
    expect status_of_beginning(ann, "Renewals", ["Yes", "YES"]) == 400
  })
}

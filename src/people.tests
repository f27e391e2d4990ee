// What the scenes share: the server, the people who call it, and the steps that they take.
import json
import server/scenarios { Reply, TestClient, anonymous, as_user, kill, start }
import ./main

pub fn with_server(scene: fn()) { scenarios.run(main.main, scene) }

pub fn restart() {
  kill()
  start([])
}

pub fn sign_up(name: Str) -> TestClient {
  as_user(name).with_login(anonymous().post("/join", "name={name}&password={name}+password", :form))
}

pub fn log_in(name: Str) -> TestClient {
  as_user(name)
    .with_login(anonymous().post("/login", "name={name}&password={name}+password", :form))
}

pub const renewal = `{"text":"Will you renew?","choices":["Yes","No"]}`

// A conversation, as its manager calls it. Paths are relative to the conversation's.
pub data Desk { manager: TestClient, path: Text }
pub data Employer { id: Text, caller: TestClient }

pub fn begin(manager: TestClient, question: Str = renewal) -> Desk {
  begun = manager.post("/conversations", `{"title":"Renewals","question":` + question + "}")
  Desk { manager, path: "/conversations/{begun.text_at("id")}" }
}

// Begins a conversation whose only group is Small, which has no follow-up.
pub fn ask_for_size(manager: Str = "ann") -> Desk {
  desk = begin(sign_up(manager), `{"text":"How many employees?"}`)
  _ = desk.add_group("Small", `[{"min":1,"max":50}]`)
  desk
}

// Runs the scene with a conversation in which the group for each choice has a follow-up.
pub fn with_choices(choices: [Str], scene: fn(Desk)) {
  with_server(() => {
    desk =
      begin(sign_up("ann"), json.object().put("text", "Well?").put("choices", choices).finish())
    for index, choice in choices { _ = desk.follow_up(index + 1, "To {choice}") }
    scene(desk)
  })
}

pub fn Desk.get(self, path: Str) -> Reply { @manager.get(@path + path) }
pub fn Desk.post(self, path: Str, body: Str) -> Reply { @manager.post(@path + path, body) }

pub fn Desk.add(self, name: Str) -> Employer {
  added = @post("/clients", json.object().put("names", [name]).finish())
  Employer {
    id: added.text_at("clients.0.id"),
    caller: as_user(name).with_login(added, "clients.0.key"),
  }
}

// Returns the text of each message in their exchange.
pub fn Employer.sees(self) -> List<Text> {
  exchange = @caller.get("/messages")
  List.filled_by(exchange.int_at("messages.size"), i => exchange.text_at("messages.{i}.text"))
}

pub fn Employer.reply(self, to: Int, text: Str) -> Reply {
  @caller.post("/messages", json.object().put("reply_to", to).put("text", text).finish())
}

pub fn Employer.with_idempotency_key(self, key: Str) -> Employer {
  Employer { ..self, caller: @caller.with_header("idempotency-key", key) }
}

// Answers the manager's latest message.
pub fn Employer.says(self, text: Str) {
  exchange = @caller.get("/messages")
  var latest = exchange.int_at("messages.size")
  while exchange.text_at("messages.{latest - 1}.author") != "manager" { latest -= 1 }
  expect @reply(latest, text).status() == 201
}

// Adds a client, who answers the opening question.
pub fn Desk.hears(self, name: Str, text: Str) -> Employer {
  employer = @add(name)
  employer.says(text)
  employer
}

fn names_in(board: Reply, path: Str) -> Text {
  List
    .filled_by(board.int_at("{path}.size"), i => board.text_at("{path}.{i}.client.name"))
    .join(" ")
}

// Returns who is where, as in "Yes: Acme Bolt | No: | waiting: Crane".
pub fn Desk.sorted(self, question: Int = 1) -> Text {
  board = @get("/questions/{question}")
  groups = List.filled_by(board.int_at("groups.size"), i => {
    "{board.text_at("groups.{i}.name")}: {names_in(board, "groups.{i}.replies")}".trim() + " | "
  })

  "{groups.join("")}waiting: {names_in(board, "waiting")}".trim()
}

// Returns why each waiting reply waits, as in ["needs_check [1]", "fits_none"].
pub fn Desk.reasons(self, question: Int = 1) -> List<Text> {
  board = json.parse(@get("/questions/{question}").body)
  board.at("waiting").items().map(reply => {
    (reason, fits) = (reply.at("reason").text(), reply.at("fits"))
    if fits.has_value() { "{reason} {fits.json()}" } else { reason }
  })
}

// Adds a client who gives this reply, and who is named by it unless they're given a name. Returns
// what they're sent, or else why they wait.
pub fn Desk.outcome(self, text: Str, name: Str? = none) -> Text {
  waiting = @reasons()
  messages = @hears(name else text, text).sees()
  expect messages[1] == text
  (copy messages[2..] + @reasons()[waiting.size..]).join(" and ")
}

pub fn Desk.follow_up(self, group: Int, text: Str, choices: [Str] = []) -> Reply {
  @post(
    "/groups/{group}/follow-up",
    json.object().put("text", text).put("choices", choices).finish(),
  )
}

pub fn Desk.follow_up_seen(self, group: Int, text: Str, seen: [Text]) -> Reply {
  @post("/groups/{group}/follow-up", json.object().put("text", text).put("seen", seen).finish())
}

pub fn Desk.reuse(self, group: Int, question: Int) -> Reply {
  @post("/groups/{group}/follow-up", json.object().put("question", question).finish())
}

pub fn Desk.withdraw(self, group: Int) -> Reply {
  @manager.delete("{@path}/groups/{group}/follow-up")
}

fn definition(name: Str, rules: Str) -> Text {
  `{"name":` + json.quote(name) + `,"rules":` + rules + "}"
}

pub fn Desk.add_group(self, name: Str, rules: Str = "[]", question: Int = 1) -> Reply {
  @post("/questions/{question}/groups", definition(name, rules))
}

pub fn add_with_follow_up(desk: Desk, name: Str, rules: Str) {
  _ = desk.follow_up(desk.add_group(name, rules).int_at("number"), "To {name}")
}

pub fn Desk.redefine(self, group: Int, name: Str, rules: Str) -> Reply {
  @manager.put("{@path}/groups/{group}", definition(name, rules))
}

pub fn Desk.remove(self, group: Int) -> Reply { @manager.delete("{@path}/groups/{group}") }

pub fn Desk.merge(self, group: Int, into: Int) -> Reply {
  @post("/groups/{group}/merge", json.object().put("into", into).finish())
}

pub fn Desk.merge_seen(self, group: Int, into: Int, seen: [Text]) -> Reply {
  @post("/groups/{group}/merge", json.object().put("into", into).put("seen", seen).finish())
}

// Returns the id of the client's latest reply to the question.
pub fn Desk.reply_of(self, employer: Employer, question: Int = 1) -> Text {
  board = @get("/questions/{question}")
  lists = List.filled_by(board.int_at("groups.size"), i => "groups.{i}.replies") + ["waiting"]
  for list in lists {
    for i in 0..board.int_at("{list}.size") {
      if board.text_at("{list}.{i}.client.id") == employer.id {
        return board.text_at("{list}.{i}.id")
      }
    }
  }

  panic("they haven't replied")
}

pub fn Desk.put_in(self, group: Int, reply_id: Str, learn: Bool = false) -> Reply {
  @post(
    "/groups/{group}/replies",
    json.object().put("replies", [reply_id]).put("learn", learn).finish(),
  )
}

pub fn Desk.hold(self, reply_id: Str, question: Int = 1) -> Reply {
  @post("/questions/{question}/waiting", json.object().put("replies", [reply_id]).finish())
}

pub fn Desk.add_four(self) -> (Employer, Employer, Employer, Employer) {
  (@add("Acme"), @add("Bolt"), @add("Crane"), @add("Dyer"))
}

pub fn Desk.unanswered(self, question: Int = 1) -> List<Text> {
  json.parse(@get("/questions/{question}").body)
    .at("unanswered")
    .items()
    .map(client => { client.at("name").text() })
}

// Returns all of each message but its time and text, as in "2 client reply_to=1".
pub fn Employer.outline(self) -> List<Text> {
  json.parse(@caller.get("/messages").body).at("messages").items().map(message => {
    var line = "{message.at("number").int()} {message.at("author").text()}"
    for field in message.entries() {
      if field.name is "number" | "author" | "at" | "text" { continue }
      line += " {field.name}={field.value.json()}"
    }

    line
  })
}

fn with_text(text: Str) -> Text { json.object().put("text", text).finish() }

pub fn Employer.note(self, text: Str) -> Reply { @caller.post("/notes", with_text(text)) }

// Returns the notes that are shown, as in "Acme: Thanks!".
pub fn Desk.inbox(self) -> List<Text> {
  json.parse(@get("/notes").body).at("notes").items().map(note => {
    "{note.at("client").at("name").text()}: {note.at("text").text()}"
  })
}

pub fn Desk.note_id(self, index: Int) -> Text { @get("/notes").text_at("notes.{index}.id") }

pub fn Desk.close(self, ids: [Text]) -> Reply {
  @post("/notes/close", json.object().put("notes", ids).finish())
}

pub fn Desk.note(self, to: Employer, text: Str) -> Reply {
  @post("/clients/{to.id}/notes", with_text(text))
}

pub fn Desk.remind(self, question: Int, text: Str) -> Reply {
  @post("/questions/{question}/remind", with_text(text))
}

pub fn Desk.with_idempotency_key(self, key: Str) -> Desk {
  Desk { ..self, manager: @manager.with_header("idempotency-key", key) }
}

pub fn Desk.set_aside(self, reply_ids: [Text], question: Int = 1) -> Reply {
  @post("/questions/{question}/aside", json.object().put("replies", reply_ids).finish())
}

pub fn Desk.fix(self, question: Int, text: Str) -> Reply {
  @manager.put("{@path}/questions/{question}", with_text(text))
}

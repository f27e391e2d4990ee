// Takes the built server through the largest conversation that its limits allow, and prints how
// long each step takes. The replies are long and nearly the same, which is the slowest to sort.
import exec
import json { Json }
import settings
import tasks
import web

const client_count = 1_000

data Joined is Json { token: Text }
data Begun is Json { id: Text }
data Client is Json { key: Text }
data Added is Json { clients: List<Client> }
data Message is Json { text: Text }
data Exchange is Json { messages: List<Message> }
data Reply is Json { id: Text, reason: Text? }
data Group is Json { number: Int, replies: List<Reply> }
data Board is Json { groups: List<Group>, waiting: List<Reply> }
data Delivery is Json { sent: Int, needs_check: Int? }
data Rule is Json { wording: Text }
data Row is Json { id: Text }
data Roster is Json { clients: List<Row> }
data Inbox is Json { open: Int, notes: List<Row> }

fn start() -> exec.Child {
  program = settings.program("PROGRAM") else panic("PROGRAM isn't set")
  options = exec.Start { output: :pipe, error: :discard, overrides: exec.any_environment() }
  :started(server) = exec.start(program, options) else panic("the server didn't start")
  if Exec.stream(server, :output)?.next() is none { panic("the server didn't start") }
  server
}

fn timed<T: Owned, E>(name: Str, step: fn() -> T fails E) -> T fails E {
  began = Clock.monotonic()
  outcome = step()
  Console.print("{name}: {(Clock.monotonic() - began).ms()} ms")
  outcome
}

fn word(number: Int) -> Text {
  "q"
    + [number / 400, number / 20 % 20, number % 20]
      .map(digit => "{"bcdfghjklmnpqrtvwxyz"[digit..digit + 1]}")
      .join("")
}

// 2,000 characters. Two of these are alike if their `kind` is the same.
fn long_reply(kind: Int) -> Text {
  "7 " + (List.filled_by(398, i => word(i)) + [word(400 + kind)]).join(" ") + "...."
}

fn send(api: web.Client, method: Literal, path: Url, body: Text) {
  _ = api.request(path, web.Request { method, body: :bytes("application/json", body) })
}

fn reply(client: web.Client, to: Int, text: Str) {
  send(client, "POST", "/messages", json.object().put("reply_to", to).put("text", text).finish())
}

fn check_over_quota(api: web.Client, path: Url, body: Text) {
  sent = api.send(path, web.Request { method: "POST", body: :bytes("application/json", body) })
  if not (sent is :response(response) and response.status == 409) {
    panic("a quota wasn't enforced")
  }
}

fn follow_up(number: Int) -> Text {
  json.object().put("text", "{number}".pad_end(4_000, '?')).finish()
}

// Signs up a manager, and returns them with a full conversation's id and its clients.
fn begin(url: Url, manager: Str) -> (web.Client, Text, List<web.Client>) {
  var api = web.Client { site: web.site(url) }
  login = json.object().put("name", manager).put("password", "a long password").finish()
  token = api.post_json<Joined>("/join", login).token
  api.auth = web.bearer_from_secret(token, url)
  choices = List.filled_by(20, i => "{word(i)}, ".repeat(33))
  question = json.object().put("text", "?".repeat(4_000)).put("choices", choices)
  id = api.post_json<Begun>(
    "/conversations",
    json.object().put("title", "Renewals").object("question", question).finish(),
  ).id

  var clients = List<web.Client>()
  for batch in 0..client_count / 250 {
    names =
      json.object().put("names", List.filled_by(250, i => "{batch}-{i}".pad_end(200, 'x'))).finish()
    for client in timed(
      "add 250 clients",
      () => api.post_json<Added>("/conversations/{id}/clients", names),
    ).clients {
      clients.push(web.Client {
        site: web.site(url),
        auth: web.bearer_from_secret(client.key, url),
      })
    }
  }

  (api, id, clients)
}

// Every reply is in one group and isn't plain, and its question has 500 rules.
fn check_seen(url: Url) {
  (api, id, clients) = begin(url, "bo")
  for index, client in clients { reply(client, 1, long_reply(index)) }
  rules = List.filled_by(480, i => json.encode(Rule { wording: long_reply(client_count + i) }))
  definition = `{"name":"All","rules":[` + rules.join(",") + `,{"min":1}]}`
  send(api, "PUT", "/conversations/{id}/groups/1", definition)

  // The made-up ids fill the rest of the body.
  board = api.get_json<Board>("/conversations/{id}/questions/1")
  seen = board.groups[0].replies[..client_count / 2].map(each => each.id)
    + List.filled_by(120_000, i => "{i}")
  body = json.object().put("text", "Any changes?").put("seen", seen).finish()
  delivery = timed("follow up, having seen half", () => {
    api.post_json<Delivery>("/conversations/{id}/groups/1/follow-up", body)
  })

  if delivery.sent != client_count / 2 or delivery.needs_check != client_count / 2 {
    panic("the follow-up didn't go to just the replies that were seen")
  }

  // With no follow-up, those that were waiting join the group again.
  _ = api.request("/conversations/{id}/groups/1/follow-up", web.Request { method: "DELETE" })
  send(api, "PUT", "/conversations/{id}/groups/1", definition)
  send(api, "POST", "/conversations/{id}/groups/2/follow-up", follow_up(3))
  merge = json.object().put("into", 2).put("seen", seen).finish()
  timed("merge, having seen half", () => {
    send(api, "POST", "/conversations/{id}/groups/1/merge", merge)
  })

  waiting = api.get_json<Board>("/conversations/{id}/questions/1").waiting
  if waiting.count(each => each.reason == "needs_check") != client_count / 2 {
    panic("the merge didn't bring just the replies that were seen")
  }
}

fn note(text: Str) -> Text { json.object().put("text", text).finish() }

// Everyone's reply is set aside, and then they're all sent as many reminders as they can be.
fn check_notes(url: Url) {
  (api, id, clients) = begin(url, "cy")
  _ = tasks.map_index(
    10,
    part => for index in part..client_count by 10 {
      for kind in 0..2 { reply(clients[index], 1, long_reply(kind)) }
    },
  )

  var ids = List<Text>()
  for _ in 0..2 {
    waiting = api.get_json<Board>("/conversations/{id}/questions/1").waiting.map(each => each.id)
    all = json.object().put("replies", waiting).finish()
    timed(
      "set everyone aside",
      () => send(api, "POST", "/conversations/{id}/questions/1/aside", all),
    )
    ids += waiting
  }

  longest = note("👍".repeat(4_000))
  timed(
    "100 reminders",
    () => for _ in 0..100 {
      delivery = api.post_json<Delivery>("/conversations/{id}/questions/1/remind", longest)
      if delivery.sent != client_count { panic("a reminder missed someone") }
    },
  )

  first = api.get_json<Roster>("/conversations/{id}/clients").clients[0].id
  check_over_quota(api, "/conversations/{id}/clients/{first}/notes", longest)
  inbox = timed("show the inbox", () => api.get_json<Inbox>("/conversations/{id}/notes"))
  if inbox.open != ids.size or inbox.notes.size != 500 { panic("the inbox is wrong") }

  // Repeats fill the rest of the body.
  closing = json.object().put("notes", List.filled_by(29_900, i => ids[i % ids.size])).finish()
  timed("close them all", () => send(api, "POST", "/conversations/{id}/notes/close", closing))
  if api.get_json<Inbox>("/conversations/{id}/notes").open != 0 { panic("a note is still open") }
}

fn main() {
  url = settings.url("URL") else panic("URL isn't set")
  var server = start()
  check_seen(url)
  check_notes(url)

  (api, id, clients) = begin(url, "ann")
  timed(
    "all but one reply",
    () => for index in 1..client_count { reply(clients[index], 1, long_reply(index / 2)) },
  )

  // Every reply has a number in this range, and none is plain.
  send(api, "POST", "/conversations/{id}/groups/1/follow-up", follow_up(2))
  timed("redefine, so that all need a check", () => {
    send(api, "PUT", "/conversations/{id}/groups/1", `{"name":"Some","rules":[{"min":1}]}`)
  })

  waiting = api.get_json<Board>("/conversations/{id}/questions/1").waiting
  if waiting.count(each => each.reason == "needs_check") != client_count - 1 {
    panic("a reply that isn't plain didn't wait")
  }

  send(api, "PUT", "/conversations/{id}/groups/1", `{"name":"None","rules":[{"max":0}]}`)
  _ = api.request("/conversations/{id}/groups/1/follow-up", web.Request { method: "DELETE" })

  timed(
    "sort by wording",
    () => send(api, "POST", "/conversations/{id}/questions/1/sort", `{"by":"wording","groups":20}`),
  )
  timed(
    "sort by number",
    () => send(api, "POST", "/conversations/{id}/questions/1/sort", `{"by":"number"}`),
  )

  // With the 20 for the choices and the 20 that were found, these make 500 rules.
  rules = json.object()
    .put("name", "Many")
    .put("rules", List.filled_by(460, i => Rule { wording: long_reply(40 + i) }))
    .finish()
  timed("add a group", () => send(api, "POST", "/conversations/{id}/questions/1/groups", rules))
  timed("redefine it", () => send(api, "PUT", "/conversations/{id}/groups/41", rules))
  timed("the last reply", () => reply(clients[0], 1, long_reply(50)))
  timed("merge", () => send(api, "POST", "/conversations/{id}/groups/21/merge", `{"into":41}`))

  board = timed("show the question", () => api.get_json<Board>("/conversations/{id}/questions/1"))
  ids = (board.groups.flat_map(group => group.replies) + board.waiting).map(each => each.id)
  all = json.object().put("replies", ids).finish()
  timed("hold everyone", () => send(api, "POST", "/conversations/{id}/questions/1/waiting", all))
  timed("move everyone", () => send(api, "POST", "/conversations/{id}/groups/41/replies", all))
  delivery = timed(
    "follow up",
    () => api.post_json<Delivery>("/conversations/{id}/groups/41/follow-up", `{"question":2}`),
  )
  if delivery.sent != client_count { panic("the follow-up missed someone") }

  // One client has the longest exchange, which is 500 questions, 500 replies and 200 notes.
  send(
    api,
    "POST",
    "/conversations/{id}/groups/1/replies",
    json.object().put("replies", [board.groups[board.groups.size - 1].replies[0].id]).finish(),
  )
  timed(
    "498 more questions",
    () => for number in 3..=500 {
      send(api, "POST", "/conversations/{id}/groups/1/follow-up", follow_up(number))
      _ = api.request("/conversations/{id}/groups/1/follow-up", web.Request { method: "DELETE" })
    },
  )

  timed(
    "499 more replies",
    () => for number in 1..500 { reply(clients[0], min(number + 3, 501), long_reply(number)) },
  )
  first = api.get_json<Roster>("/conversations/{id}/clients").clients[0].id
  timed(
    "100 notes each way",
    () => for _ in 0..100 {
      send(clients[0], "POST", "/notes", note("👍".repeat(2_000)))
      send(api, "POST", "/conversations/{id}/clients/{first}/notes", note("👍".repeat(4_000)))
    },
  )

  // Each takes the text that the one before had for a moment, so every thread is searched for it.
  timed(
    "fix every question twice",
    () => for number in 1..=500 {
      for text in [follow_up(0), follow_up(1_000 + number)] {
        send(api, "PUT", "/conversations/{id}/questions/{number}", text)
      }
    },
  )

  check_over_quota(clients[0], "/notes", note("One more"))
  check_over_quota(api, "/conversations/{id}/clients", `{"names":["One more"]}`)
  check_over_quota(api, "/conversations/{id}/groups/1/follow-up", follow_up(501))
  check_over_quota(clients[0], "/messages", `{"reply_to":1,"text":"One more"}`)
  another = `{"title":"Another","question":{"text":"Well?"}}`
  for _ in 1..1_000 { send(api, "POST", "/conversations", another) }
  check_over_quota(api, "/conversations", another)
  _ = timed("show the conversation", () => api.get("/conversations/{id}"))

  _ = exec.stop(server, :kill, 0s)
  server = timed("restart", () => start())
  exchange = timed("read the exchange", () => clients[0].get_json<Exchange>("/messages"))
  if exchange.messages.size != 1_200 { panic("messages were lost") }
  if exchange.messages[0].text != "?".repeat(4_000) { panic("a fix changed what was sent") }
  _ = exec.stop(server, :term, 10s)
}

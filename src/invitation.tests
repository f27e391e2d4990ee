import server/scenarios {
  Reply, TestClient, anonymous, checkpoint, count_writes_containing, program_is_running, start,
  write,
}
import ./main
import ./people { begin, log_in, sign_up, with_server }

with scenarios

const code = "a-long-invitation-code"

fn with_code(scene: fn()) {
  scenarios.run(main.main, settings: ["JOIN_CODE={code}"], scene)
}

fn holding(given: Str) -> TestClient { anonymous().with_header("join-code", given) }

fn post_login(caller: TestClient, path: Str, name: Str) -> Reply {
  caller.post(path, "name={name}&password={name}+password", :form)
}

fn is_turned_away(reply: Reply) -> Bool {
  reply.status() == 403 and reply.text_at("error") == "needs_invitation"
}

test "once the code is set, joining needs it, and nothing else does" {
  with_server(() => {
    desk = begin(sign_up("ann"))
    acme = desk.add("Acme")
    start(["JOIN_CODE={code}"])

    wrong: [Str] = ["a-long-invitation", "A-LONG-INVITATION-CODE", code + "s", ""]
    for stranger in [anonymous(), desk.manager, acme.caller] + wrong.map(given => holding(given)) {
      (free, taken) = (post_login(stranger, "/join", "bo"), post_login(stranger, "/join", "ann"))
      expect is_turned_away(free) and is_turned_away(taken) and free.body == taken.body
    }

    expect post_login(anonymous(), "/login", "bo").status() == 401
    expect post_login(holding(code), "/join", "bo").status() == 200
    expect log_in("bo").get("/conversations").status() == 200
    expect post_login(holding(code), "/join", "ann").status() == 409
    expect log_in("ann").get(desk.path).status() == 200
    acme.says("Yes")
  })
}

test "with no code set, the header is ignored" {
  with_server(() => {
    expect post_login(holding("anything"), "/join", "bo").status() == 200
  })
}

test "a header that's sent twice, or a body that can't be read, is turned away like any other" {
  with_code(() => {
    head = "POST /join HTTP/1.1\r\nhost: 127.0.0.1\r\ncontent-length: 0\r\n"
    twice = "join-code: {code}\r\n".repeat(2)
    expect is_turned_away(write("stranger", "{head}{twice}\r\n", 2s)[0])
    expect is_turned_away(anonymous().post("/join", "\{"))
  })
}

test "the code is never logged, saved or shown" {
  scenarios.run(main.main, autostart: false, () => {
    since = checkpoint()
    start(["JOIN_CODE={code}"])
    for caller in [anonymous(), holding(code + "s"), holding(code), holding(code)] {
      expect not post_login(caller.with_header("idempotency-key", "k"), "/join", "bobby")
        .contains(code)
    }

    expect since.places_reached(code) == [] and not since.output().contains(code)
    expect count_writes_containing(code) == 0 and count_writes_containing("bobby") > 0
  })
}

// A scene can't set a variable to be empty, so test/run.stet has that case.
test "the service doesn't start with a code of under 16 characters" {
  scenarios.run(main.main, autostart: false, () => {
    short = each("short", "x".repeat(15), "é".repeat(15))
    since = checkpoint()
    start(["JOIN_CODE={short}"])
    expect not program_is_running() and since.exit_codes() == [2]
    expect since.was_logged("JOIN_CODE: needs at least 16 characters")
    expect not since.was_logged(short)
  })
}

test "a code of 16 characters is enough" {
  shortest = each("x", "é").repeat(16)
  scenarios.run(main.main, settings: ["JOIN_CODE={shortest}"], () => {
    expect is_turned_away(post_login(anonymous(), "/join", "bo"))
    expect post_login(holding(shortest), "/join", "bo").status() == 200
  })
}

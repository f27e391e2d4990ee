// A short check of the built server, with real sockets and files.
import exec
import json { Json }
import settings
import unix
import web

data Login is Json { name: Text, password: Text }
data Joined is Json { token: Text }
data Begun is Json { id: Text, title: Text }

// Starts the server, and waits until it says that it's ready.
fn start() -> exec.Child {
  program = settings.program("PROGRAM") else panic("PROGRAM isn't set")
  options = exec.Start { output: :pipe, error: :inherit, overrides: exec.any_environment() }
  :started(server) = exec.start(program, options) else panic("the server didn't start")
  if Exec.stream(server, :output)?.next() is none { panic("the server didn't start") }
  server
}

fn check_empty_code_is_refused() {
  program = settings.program("PROGRAM") else panic("PROGRAM isn't set")
  options = exec.Start {
    settings: [exec.EnvVar { name: "JOIN_CODE", value: "" }],
    overrides: exec.any_environment(),
  }

  ran = exec.run(program, options: options, timeout: 20s)
  if ran.status is not :exited(2) or not ran.error.contains("JOIN_CODE: needs at least 16") {
    panic("an empty JOIN_CODE wasn't refused")
  }
}

fn main() {
  check_empty_code_is_refused()
  url = settings.url("URL") else panic("URL isn't set")
  var api = web.Client { site: web.site(url) }, server = start()
  login = Login { name: "ann", password: "a long password" }
  token = api.post_json<Joined>("/join", json.encode(login)).token
  api.auth = web.bearer_from_secret(copy token, url)
  begun =
    api.post_json<Begun>("/conversations", `{"title":"Renewals","question":{"text":"Renew?"}}`)

  _ = exec.stop(server, :kill, 0s)
  server = start()
  if api.get_json<Begun>("/conversations/{begun.id}") != begun { panic("the conversation is lost") }

  // On Windows, :term is a kill.
  stopped = exec.stop(server, :term, 10s)
  if stopped is not :exited(0) and Process.system() is not :windows {
    panic("the server didn't stop cleanly")
  }
}

// How the scripts start and stop the built server, and call it.
import exec
import json { Json }
import settings
import web

data Login is Json { name: Text, password: Text }
data Joined is Json { token: Text }
data NewId is Json { id: Text }

// Starts the server, and waits until it says that it's ready.
pub fn start() -> exec.Child {
  program = settings.program("PROGRAM") else panic("PROGRAM isn't set")
  options = exec.Start { output: :pipe, overrides: exec.any_environment() }
  :started(server) = exec.start(program, options) else panic("the server didn't start")
  if Exec.stream(server, :output)?.next() is none { panic("the server didn't start") }
  server
}

pub fn stop(server: exec.Child) {
  check(exec.stop(server, :term, 10s) is :exited(0), "the server didn't stop cleanly")
}

pub fn crash_and_restart(edit server: exec.Child) {
  _ = exec.stop(server, :kill, 0s)
  server = start()
}

pub fn check(is_true: Bool, what: Literal) {
  if not is_true { panic(what) }
}

pub fn join(name: Str) -> web.Client { enter("/join", name) }
pub fn log_in(name: Str) -> web.Client { enter("/login", name) }

fn enter(path: Url, name: Str) -> web.Client {
  url = settings.url("URL") else panic("URL isn't set")
  var client = web.Client { site: web.site(url) }
  login = Login { name, password: "a long password" }
  client.auth =
    web.bearer_from_secret(client.post_json<Joined>(path, json.encode(login)).token, url)
  client
}

pub fn send(client: web.Client, method: Str, path: Url, body: Str = "\{}") {
  _ = client.request(path, web.Request { method, body: :bytes("application/json", body) })
}

pub fn read(client: web.Client, path: Url) -> json.Doc {
  json.parse(client.request(path, web.Request { max_body: 1 << 30 }).body)
}

// Returns the id of what it made.
pub fn create(client: web.Client, path: Url, body: Str) -> Text {
  client.post_json<NewId>(path, body).id
}

// Sends a request that has to get 409, and returns its error.
pub fn conflict(client: web.Client, method: Str, path: Url, body: Str = "") -> Text {
  request = web.Request { method, body: :bytes("application/json", body) }
  :response(reply) = client.send(path, request) else panic("no reply")
  check(reply.status == 409, "a request wasn't refused")
  json.parse(reply.body).at("error").text()
}

// How the scripts start the built server, and call it.
import exec
import json { Json }
import settings
import web

data Login is Json { name: Text, password: Text }
data Joined is Json { token: Text }
data Carried is Json { id: Text }

// Starts the server, and waits until it says that it's ready.
pub fn start() -> exec.Child {
  program = settings.program("PROGRAM") else panic("PROGRAM isn't set")
  options = exec.Start { output: :pipe, overrides: exec.any_environment() }
  :started(server) = exec.start(program, options) else panic("the server didn't start")
  if Exec.stream(server, :output)?.next() is none { panic("the server didn't start") }
  server
}

pub fn check(is_true: Bool, what: Literal) {
  if not is_true { panic(what) }
}

pub fn join(name: Str) -> web.Client { enter("/join", name) }
pub fn log_in(name: Str) -> web.Client { enter("/login", name) }

fn enter(path: Url, name: Str) -> web.Client {
  url = settings.url("URL") else panic("URL isn't set")
  var client = web.Client { site: web.site(url) }
  login = Login { name, password: "a long password" }
  client.auth =
    web.bearer_from_secret(client.post_json<Joined>(path, json.encode(login)).token, url)
  client
}

pub fn send(client: web.Client, method: Str, path: Url, body: Str = "\{}") {
  _ = client.request(path, web.Request { method, body: :bytes("application/json", body) })
}

pub fn read(client: web.Client, path: Url) -> json.Doc {
  json.parse(client.request(path, web.Request { max_body: 1 << 30 }).body)
}

// Returns the copy's id.
pub fn carry(chair: web.Client, from_id: Str, puzzle_id: Str, to_id: Str) -> Text {
  body = json.object().put("to", to_id).finish()
  chair.post_json<Carried>("/contests/{from_id}/puzzles/{puzzle_id}/carry", body).id
}

pub fn selected_ids(paper: json.Doc) -> List<Text> {
  paper.at("selected").items().map(it => it.at("puzzle").at("id").text())
}

// The requests that scenes are made of.
import json
import server/scenarios { Reply, TestClient, anonymous, as_user }
import ./replies { created_id, is_saved }

pub fn sign_up(name: Str) -> TestClient { enter("/join", name) }
pub fn log_in(name: Str) -> TestClient { enter("/login", name) }

fn enter(path: Str, name: Str) -> TestClient {
  as_user(name).with_login(anonymous().post(path, "name={name}&password={name}+password", :form))
}

// Returns the contest's path.
pub fn create_contest(chair: TestClient, minutes: Int = 300, testers: Int = 2) -> Text {
  body = json.object()
    .put("title", "{chair.name}'s olympiad")
    .put("minutes", minutes)
    .put("testers_per_puzzle", testers)
  "/contests/{created_id(chair.post("/contests", body.finish()))}"
}

// Returns the writer's path.
pub fn add_writer(chair: TestClient, contest: Str, writer: TestClient) -> Text {
  reply = chair.post("{contest}/writers", json.object().put("name", writer.name).finish())
  "{contest}/writers/{created_id(reply)}"
}

pub fn remove_writer(chair: TestClient, contest: Str, writer: TestClient) {
  roster = json.parse(chair.get("{contest}/writers").body)
  seat = roster.at("writers").items().first_where(it => it.at("name").as_text() == writer.name)
    else panic("they aren't a writer")
  expect is_saved(chair.delete("{contest}/writers/{seat.at("id").text()}"))
}

pub fn declare(writer: TestClient, contest: Str, languages: List<Text>) {
  body = json.object().put("languages", languages).finish()
  expect is_saved(writer.put("{contest}/languages", body))
}

pub const pet_parts = `[{"question":"Translate: dog","answers":["mbwa"]},`
  + `{"question":"Translate: paka","answers":["the cat","a cat"]}]`

// A part for each of these answers.
pub fn parts_json(answers: [Str], is_case_sensitive: Bool = false) -> Text {
  parts = answers.map(answer => {
    part = json.object().put("question", "?").put("answers", [answer])
    if is_case_sensitive { part.put("is_case_sensitive", true).finish() } else { part.finish() }
  })

  "[{parts.join(",")}]"
}

pub fn puzzle_json(
  title: Str,
  language: Str,
  family: Str = "Bantu",
  topic: Str = "syntax",
  parts: Str = pet_parts,
) -> Text {
  fields = json.object()
    .put("title", title)
    .put("languages", [language])
    .put("family", family)
    .put("topic", topic)
    .put("statement", "The data for {title}")
  "{fields.finish().trim_suffix("}")},\"parts\":{parts}}"
}

// Returns the puzzle's id.
pub fn submit(
  author: TestClient,
  contest: Str,
  language: Str,
  family: Str = "Bantu",
  topic: Str = "syntax",
  parts: Str = pet_parts,
) -> Text {
  body = puzzle_json(language, language, family, topic, parts)
  created_id(author.post("{contest}/puzzles", body))
}

// `from` and `to` are contests' paths.
pub fn carry(chair: TestClient, from: Str, puzzle_id: Str, to: Str) -> Reply {
  body = json.object().put("to", to.trim_prefix("/contests/"))
  chair.post("{from}/puzzles/{puzzle_id}/carry", body.finish())
}

pub fn start_testing(chair: TestClient, contest: Str) {
  expect is_saved(chair.post("{contest}/start", ""))
}

pub fn close_testing(chair: TestClient, contest: Str) {
  expect is_saved(chair.post("{contest}/close", ""))
}

// Signs someone up as a writer who knows these languages.
pub fn enlist(
  chair: TestClient,
  contest: Str,
  name: Str,
  languages: List<Text> = [],
) -> TestClient {
  writer = sign_up(name)
  _ = add_writer(chair, contest, writer)
  declare(writer, contest, languages)
  writer
}

pub fn is_testing(writer: TestClient, contest: Str, puzzle_id: Str) -> Bool {
  is_listed = writer.get("{contest}/assignments").contains(puzzle_id)
  expect writer.get("{contest}/assignments/{puzzle_id}").status()
    == if is_listed { 200 } else { 404 }
  is_listed
}

pub fn record(
  tester: TestClient,
  contest: Str,
  puzzle_id: Str,
  answers: [Str] = ["mbwa", "the cat"],
  minutes: Int = 30,
  difficulty: Int = 2,
  enjoyment: Int = 4,
) -> Reply {
  body = json.object()
    .put("answers", answers.map(answer => "{answer}"))
    .put("minutes", minutes)
    .put("difficulty", difficulty)
    .put("enjoyment", enjoyment)
  tester.put("{contest}/assignments/{puzzle_id}/result", body.finish())
}

pub fn resolve(
  chair: TestClient,
  contest: Str,
  puzzle_id: Str,
  verdict: Str,
  flag: Int = 1,
  reason: Text? = none,
) -> Reply {
  body =
    json.object().put("verdict", verdict).put("reason", reason else "{chair.name} has checked it")
  chair.put("{contest}/puzzles/{puzzle_id}/flags/{flag}/ruling", body.finish())
}

pub fn make_final(chair: TestClient, contest: Str, puzzle_ids: List<Text>) -> Reply {
  chair.put("{contest}/paper/final", json.object().put("puzzles", puzzle_ids).finish())
}

// These are writes whose arguments `two_worlds` can't make up.
pub fn try_editing(outsider: TestClient, contest: Str, id: Str) {
  _ = outsider.put("{contest}/puzzles/{id}", puzzle_json("Pets", "Swahili"))
  _ = outsider.delete("{contest}/puzzles/{id}")
  _ = resolve(outsider, contest, id, "accepted")
  _ = outsider.delete("{contest}/puzzles/{id}/flags/1/ruling")
}

// Sends a well-formed request to each route under /paper.
pub fn try_shaping(client: TestClient, contest: Str, id: Str = "unknown") -> List<Reply> {
  [
    client.put("{contest}/paper/plan", json.object().put("pinned", [id]).finish()),
    client.get("{contest}/paper/plan"),
    make_final(client, contest, [id]),
    client.delete("{contest}/paper/final"),
    client.get("{contest}/paper/questions"),
  ]
}

// The ways in which a tester loses a puzzle.
pub type Exit = declines | declares_language | is_removed

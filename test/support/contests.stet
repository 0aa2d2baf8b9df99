// The requests by which the scripts take a contest from its first writer to its final paper.
import json { Json }
import web
import ./calls { create, join, read, send }

pub data Part { question: Text = "?", answers: List<Text> }

pub data Puzzle is Json {
  title: Text,
  languages: List<Text> = ["Swahili"],
  family: Text = "Bantu",
  topic: Text = "syntax",
  statement: Text = "The data",
  parts: List<Part> = [Part { answers: ["yes"] }],
}

// Its topic and family vary with its number, so that the search for a mix has many to choose from.
pub fn Puzzle.numbered(number: Int) -> Puzzle {
  topics = ["phonology", "morphology", "syntax", "semantics", "writing_system", "number_system"]
  Puzzle {
    title: "Puzzle {number}",
    family: "Family {number * number % 151}",
    topic: topics[number % topics.size],
  }
}

pub data Result is Json {
  answers: List<Text>,
  minutes: Int = 30,
  difficulty: Int = 3,
  enjoyment: Int = 3,
}

pub data Plan is Json { count: Int, pinned: List<Text> = [], barred: List<Text> = [] }

pub data Contest { chair: web.Client, id: Text }

pub fn Contest.new(chair: web.Client, minutes: Int, testers_per_puzzle: Int? = none) -> Contest {
  var body = json.object().put("title", "Final").put("minutes", minutes)
  if testers_per_puzzle is some(count) { body = body.put("testers_per_puzzle", count) }
  Contest { chair, id: create(chair, "/contests", body.finish()) }
}

pub fn Contest.set_minutes(self, minutes: Int) {
  send(@chair, "PATCH", "/contests/{@id}", json.object().put("minutes", minutes).finish())
}

pub fn Contest.start_testing(self) { send(@chair, "POST", "/contests/{@id}/start") }
pub fn Contest.close_testing(self) { send(@chair, "POST", "/contests/{@id}/close") }

// ## Writers

pub fn Contest.add_writer(self, name: Str) {
  send(@chair, "POST", "/contests/{@id}/writers", json.object().put("name", name).finish())
}

pub fn Contest.declare(self, writer: web.Client, languages: List<Text>) {
  send(
    writer,
    "PUT",
    "/contests/{@id}/languages",
    json.object().put("languages", languages).finish(),
  )
}

// Signs someone up as a writer who knows no languages.
pub fn Contest.enlist(self, name: Str) -> web.Client {
  writer = join(name)
  @add_writer(name)
  @declare(writer, [])
  writer
}

// ## Puzzles and results

// Returns the puzzle's id.
pub fn Contest.submit(self, author: web.Client, puzzle: Puzzle) -> Text {
  create(author, "/contests/{@id}/puzzles", json.encode(puzzle))
}

// Returns the copy's id.
pub fn Contest.carry(self, puzzle_id: Str, to: Contest) -> Text {
  create(
    @chair,
    "/contests/{@id}/puzzles/{puzzle_id}/carry",
    json.object().put("to", to.id).finish(),
  )
}

pub fn Contest.puzzle_list(self) -> json.Doc { read(@chair, "/contests/{@id}/puzzles") }

pub fn Contest.assigned_ids(self, tester: web.Client) -> List<Text> {
  read(tester, "/contests/{@id}/assignments")
    .at("assignments")
    .items()
    .map(it => it.at("id").text())
}

pub fn Contest.record(self, tester: web.Client, puzzle_id: Str, given: Result) {
  send(tester, "PUT", "/contests/{@id}/assignments/{puzzle_id}/result", json.encode(given))
}

pub fn Contest.report(self, puzzle_id: Str) -> json.Doc {
  read(@chair, "/contests/{@id}/puzzles/{puzzle_id}/report")
}

pub fn Contest.rule(self, puzzle_id: Str, flag: Int, verdict: Str, reason: Str) {
  body = json.object().put("verdict", verdict).put("reason", reason).finish()
  send(@chair, "PUT", "/contests/{@id}/puzzles/{puzzle_id}/flags/{flag}/ruling", body)
}

pub fn Contest.reopen_flag(self, puzzle_id: Str, flag: Int) {
  send(@chair, "DELETE", "/contests/{@id}/puzzles/{puzzle_id}/flags/{flag}/ruling")
}

// ## The paper

pub fn Contest.plan(self) -> json.Doc { read(@chair, "/contests/{@id}/paper/plan") }

pub fn Contest.set_plan(self, plan: Plan) {
  send(@chair, "PUT", "/contests/{@id}/paper/plan", json.encode(plan))
}

pub fn Contest.paper(self) -> json.Doc { read(@chair, "/contests/{@id}/paper") }

pub fn selected_ids(paper: json.Doc) -> List<Text> {
  paper.at("selected").items().map(it => it.at("puzzle").at("id").text())
}

pub fn Contest.make_final(self, puzzle_ids: List<Text>) {
  send(
    @chair,
    "PUT",
    "/contests/{@id}/paper/final",
    json.object().put("puzzles", puzzle_ids).finish(),
  )
}

pub fn Contest.reopen_paper(self) { send(@chair, "DELETE", "/contests/{@id}/paper/final") }

pub fn Contest.students_copy(self) -> json.Doc { read(@chair, "/contests/{@id}/paper/questions") }

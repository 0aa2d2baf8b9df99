// How a scene sets up its contest, unless setting one up is what it tests.
import json
import server/scenarios { Reply, TestClient, as_user }
import /src/contest { Phase }
import ./replies { is_saved }
import ./steps {
  add_writer, close_testing, create_contest, declare, enlist, pet_parts, record, sign_up,
  start_testing, submit,
}

// A puzzle, whose title is its language. Its first result is Cy's, the next is Di's, and so on.
pub data Entry {
  language: Text = "Swahili",
  family: Text = "Bantu",
  topic: Text = "syntax",
  parts: Text = pet_parts,
  results: List<Given> = [],
}

pub data Given {
  answers: List<Text> = ["mbwa", "the cat"],
  minutes: Int = 30,
  difficulty: Int = 2,
  enjoyment: Int = 4,
}

// If Ann writes the puzzles, Bo never signs up. `two_worlds` tries each word of a scene in every
// route, and one more member is enough to take it past its limits.
pub type Author = ann | bo

// A contest and its people. Ann chairs it, and hasn't declared her languages.
pub data Cast {
  ann: TestClient,
  bo: TestClient,
  cy: TestClient,
  di: TestClient,
  testers: List<TestClient>,  // Cy and Di, and then Ed and Flo if more are needed
  contest: Text,              // its path
  ids: List<Text>,            // its puzzles'
  id: Text,                   // the first of those, or "" if it has none
}

// Takes a new contest as far as `phase`. It has that many `testers`, or more if an entry has more
// results, and each puzzle has a place for each of them. `known` has each name that someone
// declares, as in ("cy", "Welsh").
pub fn set_up(
  phase: Phase,
  entries: [Entry] = [Entry {}],
  minutes: Int = 180,
  testers: Size = 2,
  known: [(Str, Str)] = [],
  author: Author = :bo,
) -> Cast {
  places = max(testers, entries.map(it => it.results.size).max() else 0)
  ann = sign_up("ann")
  contest = create_contest(ann, minutes, places)
  bo = if author == :bo { enlist(ann, contest, "bo", known_to("bo", known)) } else { as_user("bo") }
  names = ["cy", "di", "ed", "flo"]
  enlisted = names[..places].map(name => enlist(ann, contest, name, known_to(name, known)))
  writer = if author == :bo { bo } else { ann }
  ids = entries.map(it => submit(writer, contest, it.language, it.family, it.topic, it.parts))

  if phase != :collecting { start_testing(ann, contest) }
  for at, entry in entries {
    for i, given in entry.results { given.record_as(enlisted[i], contest, ids[at]) }
  }

  if phase == :closed { close_testing(ann, contest) }
  (cy, di, id) = (enlisted[0], enlisted[1], ids.first() else "")
  Cast { ann, bo, cy, di, testers: enlisted, contest, ids, id }
}

fn Given.record_as(self, tester: TestClient, contest: Str, id: Str) {
  typed = @answers.map(it => it[..])
  expect is_saved(record(tester, contest, id, typed, @minutes, @difficulty, @enjoyment))
}

fn known_to(writer: Str, known: [(Str, Str)]) -> List<Text> {
  known.filter(it => it.0 == writer).map(it => "{it.1}")
}

pub fn Cast.result_of(self, tester: TestClient, at: Int = 0) -> Reply {
  tester.get("{@contest}/assignments/{@ids[at]}/result")
}

// ## What the chair reads and sets

pub fn Cast.get(self, route: Str) -> Reply { @ann.get("{@contest}/{route}") }
pub fn Cast.report(self, at: Int = 0) -> Reply { @get("puzzles/{@ids[at]}/report") }

// The paper's titles and total time, as in "Ainu Basque in 50.5".
pub fn Cast.selected(self) -> Text {
  paper = @get("paper")
  titles = List.filled_by(paper.int_at("selected.size"), i => {
    paper.text_at("selected.{i}.puzzle.title")
  })

  "{titles.join(" ")} in {paper.json_at("total_median_minutes")}"
}

// The titles of the puzzles that the paper leaves out for this reason.
pub fn Cast.left_out(self, reason: Str) -> Text {
  paper = json.parse(@get("paper").body)
  found = paper.at("left_out").items().filter(it => it.at("reason").as_text() == reason)
  found.map(it => it.at("title").text()).join(" ")
}

// As JSON, for the paper's first puzzle.
pub fn Cast.answers_in_paper(self, part: Int = 0) -> Text {
  @get("paper").json_at("selected.0.puzzle.parts.{part}.answers")
}

pub fn Cast.set_minutes(self, minutes: Int) -> Reply {
  @ann.patch(@contest, json.object().put("minutes", minutes).finish())
}

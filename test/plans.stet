// Asks the built server for 100 of 200 puzzles, whose medians are 1 to 200 minutes. There are too
// many ways to choose for its search to try them all.
import exec
import json { Json }
import web
import ./support/calls { check, join, read, selected_ids, send, start }

data NewId is Json { id: Text }
data Part is Json { question: Text, answers: List<Text> }

fn puzzle(number: Int) -> Text {
  topics = ["phonology", "morphology", "syntax", "semantics", "writing_system", "number_system"]
  json.object()
    .put("title", "Puzzle {number}")
    .put("languages", ["Swahili"])
    .put("family", "Family {number * number % 151}")
    .put("topic", topics[number % topics.size])
    .put("statement", "The data")
    .put("parts", [Part { question: "?", answers: ["yes"] }])
    .finish()
}

fn result(number: Int, wrong_answer: Str) -> Text {
  json.object()
    .put("answers", [if number % 7 == 0 { wrong_answer } else { "yes" }])
    .put("minutes", number)
    .put("difficulty", 3)
    .put("enjoyment", 1 + number % 5)
    .finish()
}

data Contest { chair: web.Client, id: Text, puzzle_ids: List<Text> }

fn closed_contest() -> Contest {
  chair = join("chair")
  id = chair.post_json<NewId>("/contests", `{"title":"Final","minutes":300}`).id
  puzzle_ids =
    List.filled_by(200, i => chair.post_json<NewId>("/contests/{id}/puzzles", puzzle(i + 1)).id)
  send(chair, "POST", "/contests/{id}/start")
  for name in ["bo", "cy"] {
    tester = join(name)
    send(chair, "POST", "/contests/{id}/writers", json.object().put("name", name).finish())
    send(tester, "PUT", "/contests/{id}/languages", `{"languages":[]}`)
    for i, puzzle_id in puzzle_ids {
      send(tester, "PUT", "/contests/{id}/assignments/{puzzle_id}/result", result(i + 1, name))
    }
  }

  send(chair, "POST", "/contests/{id}/close")
  Contest { chair, id, puzzle_ids }
}

fn Contest.plan(self, minutes: Int, pinned: List<Text>) {
  send(@chair, "PATCH", "/contests/{@id}", json.object().put("minutes", minutes).finish())
  plan = json.object().put("count", 100).put("pinned", pinned)
  send(@chair, "PUT", "/contests/{@id}/paper/plan", plan.finish())
}

fn Contest.paper(self) -> json.Doc { read(@chair, "/contests/{@id}/paper") }

fn medians(paper: json.Doc) -> List<Int> {
  paper.at("selected").items().map(it => it.at("median_minutes").int()).sorted()
}

fn shortest(count: Size) -> List<Int> { List.filled_by(count, i => i + 1) }

fn main() {
  var server = start()
  contest = closed_contest()
  Contest { chair, id, puzzle_ids } = contest

  contest.plan(5_050, [])
  check(medians(contest.paper()) == shortest(100), "it isn't the 100 shortest")

  contest.plan(5_049, [])
  :response(refusal) = chair.send("/contests/{id}/paper", web.Request {}) else panic("no reply")
  check(json.parse(refusal.body).at("error").text() == "over_time", "it isn't over time")

  contest.plan(5_150, [puzzle_ids[199]])
  check(medians(contest.paper()) == shortest(99) + [200], "it isn't the pin and the 99 shortest")

  contest.plan(10_080, [puzzle_ids[199]])
  proposed = contest.paper()
  times = medians(proposed)
  check(Set.of(times).size == 100 and times.has(200), "the paper doesn't meet the plan")
  check(times.sum() <= 10_080, "the paper doesn't fit")
  check(not proposed.at("is_best_mix").bool(), "this test needs a search that runs out of steps")

  order = selected_ids(proposed).reversed()
  send(chair, "PUT", "/contests/{id}/paper/final", json.object().put("puzzles", order).finish())
  _ = exec.stop(server, :kill, 0s)
  server = start()
  final = contest.paper()
  check(selected_ids(final) == order and not final.at("is_best_mix").bool(), "the paper changed")
  check(exec.stop(server, :term, 10s) is :exited(0), "the server didn't stop cleanly")
}

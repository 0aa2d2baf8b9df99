// Asks the built server for the paper of a full contest whose 100,000 flags were all accepted, with
// the longest answers and reasons. It takes a few minutes, and README.md says how to run it.
import exec
import json { Json }
import tasks
import /test/support/calls { check, join, read, selected_ids, send, start }

const puzzle_count = 200
const part_count = 100
const tester_count = 10

data NewId is Json { id: Text }
data Part is Json { question: Text, answers: List<Text> }

fn answer(number: Int) -> Text { "{number}".pad_start(500, 'a') }

fn puzzle() -> Text {
  json.object()
    .put("title", "Words")
    .put("languages", ["Swahili"])
    .put("family", "Bantu")
    .put("topic", "syntax")
    .put("statement", "a".repeat(9_000))
    .put("parts", List.filled(part_count, Part { question: "?", answers: [answer(0)] }))
    .finish()
}

// Testers share wrong answers in pairs.
fn result(tester: Int) -> Text {
  json.object()
    .put("answers", List.filled(part_count, answer(1 + tester / 2)))
    .put("minutes", 30)
    .put("difficulty", 3)
    .put("enjoyment", 3)
    .finish()
}

fn main() {
  server = start()
  chair = join("chair")
  new = json.object()
    .put("title", "Final")
    .put("minutes", 10_080)
    .put("testers_per_puzzle", tester_count)
  id = chair.post_json<NewId>("/contests", new.finish()).id
  puzzle_ids =
    List.filled_by(puzzle_count, _ => chair.post_json<NewId>("/contests/{id}/puzzles", puzzle()).id)

  send(chair, "POST", "/contests/{id}/start")
  for i in 0..tester_count {
    tester = join("tester{i}")
    send(chair, "POST", "/contests/{id}/writers", json.object().put("name", "tester{i}").finish())
    send(tester, "PUT", "/contests/{id}/languages", `{"languages":[]}`)
    for puzzle_id in puzzle_ids {
      send(tester, "PUT", "/contests/{id}/assignments/{puzzle_id}/result", result(i))
    }
  }

  send(chair, "POST", "/contests/{id}/close")
  ruling = json.object().put("verdict", "accepted").put("reason", "a".repeat(2_000)).finish()
  for puzzle_id in puzzle_ids {
    _ = tasks.map_index(part_count * tester_count / 2, max_tasks: 4, i => {
      send(chair, "PUT", "/contests/{id}/puzzles/{puzzle_id}/flags/{i + 1}/ruling", ruling)
    })
  }

  paper = read(chair, "/contests/{id}/paper")
  check(paper.at("selected").items().count() == puzzle_count, "a puzzle was left out")
  order = selected_ids(paper).reversed()
  send(chair, "PUT", "/contests/{id}/paper/final", json.object().put("puzzles", order).finish())
  check(selected_ids(read(chair, "/contests/{id}/paper")) == order, "the final paper changed")
  questions = read(chair, "/contests/{id}/paper/questions")
  check(
    questions.at("puzzles").items().count() == puzzle_count,
    "the students' copy lacks a puzzle",
  )
  check(exec.stop(server, :term, 10s) is :exited(0), "the server didn't stop cleanly")
}

// Takes the largest contest that the limits allow through the built server. It's run in an empty
// folder, with the program's path in PROGRAM, a free port in PORT, and its address in URL.
import exec
import json { Json }
import web
import ./support/calls { carry, check, join, read, selected_ids, send, start }

const writer_count = 100
const puzzle_count = 200
const part_count = 100
const testers_per_puzzle = 10

data NewId is Json { id: Text }
data Part is Json { question: Text, answers: List<Text> }
data Assignments is Json { assignments: List<NewId> }

fn is_refused(client: web.Client, path: Url, body: Str) -> Bool {
  client.send(path, web.Request { method: "POST", body: :bytes("application/json", body) }).status()
    == 409
}

// Names of 100 bytes, each with 20 pieces that no other has.
fn languages(first: Int, count: Size) -> List<Text> {
  List.filled_by(count, i => {
    List.filled_by(20, piece => "{(20 * (first + i) + piece).to_radix(36, 4)}/").join("")
  })
}

// An answer of 500 bytes.
fn answer(number: Int) -> Text { "{"É".repeat(249)}{number.zero_pad(2)}" }

// It's nearly 64 KiB, which is the limit on a request.
fn puzzle(number: Int) -> Text {
  topics = ["phonology", "morphology", "syntax", "semantics", "writing_system", "number_system"]
  json.object()
    .put("title", "Puzzle {number}")
    .put("languages", languages(20 * number, 20))
    .put("family", "Family {number * number % 151}")
    .put("topic", topics[number % topics.size])
    .put("statement", "a".repeat(9_000))
    .put("parts", List.filled(part_count, Part { question: "?", answers: [answer(0)] }))
    .finish()
}

// On every fourth puzzle, testers share wrong answers in pairs, which raises the most flags. On the
// others, they leave up to all but one of the parts blank.
fn result(number: Int, earlier_results: Int) -> Text {
  answers = List.filled_by(part_count, part => {
    if number % 4 == 0 { return answer(1 + earlier_results / 2) }
    if part < number / 2 { "" } else { answer(0) }
  })

  json.object()
    .put("answers", answers)
    .put("minutes", 15 + number * 37 % 60 + earlier_results)
    .put("difficulty", 3)
    .put("enjoyment", 1 + (number + earlier_results / 3) % 5)
    .finish()
}

fn timed<E>(step: Literal, work: fn() fails E) {
  started = Clock.monotonic()
  work()
  Console.print("{step}: {(Clock.monotonic() - started).ms()} ms")
}

fn main() {
  var server = start()
  writers = List.filled_by(writer_count, i => join("writer{i}"))
  chair = writers[0]
  new = json.object()
    .put("title", "Final")
    .put("minutes", 300)
    .put("testers_per_puzzle", testers_per_puzzle)
  id = chair.post_json<NewId>("/contests", new.finish()).id
  for i, writer in writers {
    if i > 0 {
      send(chair, "POST", "/contests/{id}/writers", json.object().put("name", "writer{i}").finish())
    }

    send(
      writer,
      "PUT",
      "/contests/{id}/languages",
      json.object().put("languages", languages(40 * i, 300)).finish(),
    )
  }

  puzzle_ids = List.filled_by(puzzle_count, number => {
    writers[number % writer_count].post_json<NewId>("/contests/{id}/puzzles", puzzle(number)).id
  })

  _ = join("extra")
  check(is_refused(chair, "/contests/{id}/writers", `{"name":"extra"}`), "a writer too many")
  check(is_refused(chair, "/contests/{id}/puzzles", puzzle(0)), "a puzzle too many")

  timed("start", () => send(chair, "POST", "/contests/{id}/start"))
  timed("late declaration", () => {
    send(
      chair,
      "PUT",
      "/contests/{id}/languages",
      json.object().put("languages", languages(2_000, 300)).finish(),
    )
  })

  var results = List.filled(puzzle_count, 0)
  timed(
    "all results",
    () => for writer in writers {
      assignments = writer.get_json<Assignments>("/contests/{id}/assignments").assignments
      check(15 <= assignments.size <= 25, "the work isn't shared evenly")
      for assignment in assignments {
        number = puzzle_ids.find(assignment.id) else panic("an unknown puzzle was assigned")
        send(
          writer,
          "PUT",
          "/contests/{id}/assignments/{assignment.id}/result",
          result(number, results[number]),
        )
        results[number] += 1
      }
    },
  )

  check(results.all(count => count == testers_per_puzzle), "a puzzle lacks testers")
  send(chair, "POST", "/contests/{id}/close")

  // It's all really on the disk.
  _ = exec.stop(server, :kill, 0s)
  timed("restart", () => server = start())

  timed("report", () => {
    report = read(chair, "/contests/{id}/puzzles/{puzzle_ids[0]}/report")
    check(report.at("flags").items().count() == 500, "a flag is missing")
  })

  timed("ruling", () => {
    ruling = `{"verdict":"accepted","reason":"It fits the data."}`
    send(chair, "PUT", "/contests/{id}/puzzles/{puzzle_ids[0]}/flags/500/ruling", ruling)
  })

  for minutes in [300, 2_000, 10_080] {
    send(chair, "PATCH", "/contests/{id}", json.object().put("minutes", minutes).finish())
    timed("paper", () => {
      paper = read(chair, "/contests/{id}/paper")
      check(0.0 < paper.at("total_median_minutes").float() <= F64(minutes), "the paper doesn't fit")
      flagged =
        paper.at("left_out").items().filter(it => it.at("reason").as_text() == "unresolved_flag")
      check(flagged.size == puzzle_count / 4, "a flagged puzzle wasn't left out")
    })
  }

  // The flagged puzzles are barred, and the others are pinned or left to the search.
  numbers = List.filled_by(puzzle_count, number => number)
  barred = numbers.filter(number => number % 4 == 0).map(number => puzzle_ids[number])
  ready = puzzle_ids.filter(puzzle_id => not barred.has(puzzle_id))
  for (count, pins) in [(5, 0), (75, 1), (149, 0), (150, 150)] {
    plan = json.object().put("count", count).put("pinned", copy ready[..pins]).put("barred", barred)
    send(chair, "PUT", "/contests/{id}/paper/plan", plan.finish())
    order = selected_ids(read(chair, "/contests/{id}/paper")).reversed()
    timed("making it final", () => {
      send(chair, "PUT", "/contests/{id}/paper/final", json.object().put("puzzles", order).finish())
    })

    timed("students' copy", () => {
      questions = read(chair, "/contests/{id}/paper/questions")
      check(questions.at("puzzles").items().count() == count, "the paper has the wrong count")
    })

    send(chair, "DELETE", "/contests/{id}/paper/final")
  }

  next = chair.post_json<NewId>("/contests", `{"title":"Next","minutes":300}`).id
  timed("carrying them all", () => {
    for puzzle_id in puzzle_ids { _ = carry(chair, id, puzzle_id, next) }
  })

  carried = read(chair, "/contests/{next}/puzzles")
  check(carried.at("puzzles").items().count() == puzzle_count, "a copy is missing")

  check(exec.stop(server, :term, 10s) is :exited(0), "the server didn't stop cleanly")
}

// Takes the largest contest that the limits allow through the built server. It's run in an empty
// folder, with the program's path in PROGRAM, a free port in PORT, and its address in URL.
import json
import web
import ./support/calls { check, conflict, crash_and_restart, join, start, stop }
import ./support/contests { Contest, Part, Plan, Puzzle, Result, selected_ids }

const writer_count = 100
const puzzle_count = 200
const part_count = 100
const testers_per_puzzle = 10

// Names of 100 bytes, each with 20 pieces that no other has.
fn languages(first: Int, count: Size) -> List<Text> {
  List.filled_by(count, i => {
    List.filled_by(20, piece => "{(20 * (first + i) + piece).to_radix(36, 4)}/").join("")
  })
}

// An answer of 500 bytes.
fn answer(number: Int) -> Text { "{"É".repeat(249)}{number.zero_pad(2)}" }

// It's nearly 64 KiB, which is the limit on a request.
fn largest_puzzle(number: Int) -> Puzzle {
  Puzzle {
    ..Puzzle.numbered(number),
    languages: languages(20 * number, 20),
    statement: "a".repeat(9_000),
    parts: List.filled(part_count, Part { answers: [answer(0)] }),
  }
}

// On every fourth puzzle, testers share wrong answers in pairs, which raises the most flags. On the
// others, they leave up to all but one of the parts blank.
fn next_result(number: Int, earlier_results: Int) -> Result {
  answers = List.filled_by(part_count, part => {
    if number % 4 == 0 { return answer(1 + earlier_results / 2) }
    if part < number / 2 { "" } else { answer(0) }
  })

  minutes = 15 + number * 37 % 60 + earlier_results
  Result { answers, minutes, enjoyment: 1 + (number + earlier_results / 3) % 5 }
}

fn timed<E>(step: Literal, work: fn() fails E) {
  started = Clock.monotonic()
  work()
  Console.print("{step}: {(Clock.monotonic() - started).ms()} ms")
}

// The first of the writers is the chair. Returns the puzzles' ids.
fn fill(contest: Contest, writers: [web.Client]) -> List<Text> {
  for i, writer in writers {
    if i > 0 { contest.add_writer("writer{i}") }
    contest.declare(writer, languages(40 * i, 300))
  }

  puzzle_ids = List.filled_by(puzzle_count, number => {
    contest.submit(writers[number % writer_count], largest_puzzle(number))
  })

  _ = join("extra")
  Contest { chair, id } = contest
  adding = conflict(chair, "POST", "/contests/{id}/writers", `{"name":"extra"}`)
  check(adding == "too_many_writers", "a writer too many")
  submitting = conflict(chair, "POST", "/contests/{id}/puzzles", json.encode(largest_puzzle(0)))
  check(submitting == "too_many_puzzles", "a puzzle too many")
  puzzle_ids
}

fn record_results(contest: Contest, writers: [web.Client], puzzle_ids: [Text]) {
  var results = List.filled(puzzle_count, 0)
  for writer in writers {
    assigned = contest.assigned_ids(writer)
    check(15 <= assigned.size <= 25, "the work isn't shared evenly")
    for puzzle_id in assigned {
      number = puzzle_ids.find(puzzle_id) else panic("an unknown puzzle was assigned")
      contest.record(writer, puzzle_id, next_result(number, results[number]))
      results[number] += 1
    }
  }

  check(results.all(count => count == testers_per_puzzle), "a puzzle lacks testers")
}

fn propose_papers(contest: Contest) {
  for minutes in [300, 2_000, 10_080] {
    contest.set_minutes(minutes)
    timed("paper", () => {
      paper = contest.paper()
      check(0.0 < paper.at("total_median_minutes").float() <= F64(minutes), "the paper doesn't fit")
      flagged =
        paper.at("left_out").items().filter(it => it.at("reason").as_text() == "unresolved_flag")
      check(flagged.size == puzzle_count / 4, "a flagged puzzle wasn't left out")
    })
  }
}

// The flagged puzzles are barred, and the others are pinned or left to the search.
fn make_papers_final(contest: Contest, puzzle_ids: [Text]) {
  numbers = List.filled_by(puzzle_count, number => number)
  barred = numbers.filter(number => number % 4 == 0).map(number => puzzle_ids[number])
  ready = puzzle_ids.filter(puzzle_id => not barred.has(puzzle_id))
  for (count, pins) in [(5, 0), (75, 1), (149, 0), (150, 150)] {
    contest.set_plan(Plan { count, pinned: copy ready[..pins], barred: copy barred })
    order = selected_ids(contest.paper()).reversed()
    timed("making it final", () => contest.make_final(order))
    timed("students' copy", () => {
      numbered = contest.students_copy().at("puzzles").items().count()
      check(numbered == count, "the paper has the wrong count")
    })

    contest.reopen_paper()
  }
}

fn carry_all(contest: Contest, puzzle_ids: [Text]) {
  next = Contest(contest.chair, 300)
  timed("carrying them all", () => {
    for puzzle_id in puzzle_ids { _ = contest.carry(puzzle_id, next) }
  })

  check(next.puzzle_list().at("puzzles").items().count() == puzzle_count, "a copy is missing")
}

fn main() {
  var server = start()
  writers = List.filled_by(writer_count, i => join("writer{i}"))
  contest = Contest(writers[0], 300, testers_per_puzzle)
  puzzle_ids = fill(contest, writers)

  timed("start", () => contest.start_testing())
  timed("late declaration", () => contest.declare(contest.chair, languages(2_000, 300)))
  timed("all results", () => record_results(contest, writers, puzzle_ids))
  contest.close_testing()

  // It's all really on the disk.
  timed("restart", () => crash_and_restart(edit server))
  timed("report", () => {
    check(contest.report(puzzle_ids[0]).at("flags").items().count() == 500, "a flag is missing")
  })

  timed("ruling", () => contest.rule(puzzle_ids[0], 500, "accepted", "It fits the data."))
  propose_papers(contest)
  make_papers_final(contest, puzzle_ids)
  carry_all(contest, puzzle_ids)
  stop(server)
}

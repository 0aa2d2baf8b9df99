// Asks the built server for the paper of a full contest whose 100,000 flags were all accepted, with
// the longest answers and reasons. It takes a few minutes, and README.md says how to run it.
import tasks
import /test/support/calls { check, join, start, stop }
import /test/support/contests { Contest, Part, Puzzle, Result, selected_ids }

const puzzle_count = 200
const part_count = 100
const tester_count = 10

fn answer(number: Int) -> Text { "{number}".pad_start(500, 'a') }

fn main() {
  server = start()
  contest = Contest(join("chair"), 10_080, tester_count)
  parts = List.filled(part_count, Part { answers: [answer(0)] })
  puzzle = Puzzle { title: "Words", statement: "a".repeat(9_000), parts }
  puzzle_ids = List.filled_by(puzzle_count, _ => contest.submit(contest.chair, puzzle))

  // Testers share wrong answers in pairs.
  contest.start_testing()
  for i in 0..tester_count {
    tester = contest.enlist("tester{i}")
    given = Result { answers: List.filled(part_count, answer(1 + i / 2)) }
    for puzzle_id in puzzle_ids { contest.record(tester, puzzle_id, given) }
  }

  contest.close_testing()
  reason = "a".repeat(2_000)
  for puzzle_id in puzzle_ids {
    _ = tasks.map_index(part_count * tester_count / 2, max_tasks: 4, i => {
      contest.rule(puzzle_id, i + 1, "accepted", reason)
    })
  }

  order = selected_ids(contest.paper()).reversed()
  check(order.size == puzzle_count, "a puzzle was left out")
  contest.make_final(order)
  check(selected_ids(contest.paper()) == order, "the final paper changed")
  numbered = contest.students_copy().at("puzzles").items().count()
  check(numbered == puzzle_count, "the students' copy lacks a puzzle")
  stop(server)
}

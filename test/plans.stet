// Asks the built server for 100 of 200 puzzles, whose medians are 1 to 200 minutes. There are too
// many ways to choose for its search to try them all.
import json
import ./support/calls { check, conflict, crash_and_restart, join, start, stop }
import ./support/contests { Contest, Plan, Puzzle, Result, selected_ids }

// Closes the contest with two results for each puzzle. Returns their ids, from the shortest.
fn test_puzzles(contest: Contest) -> List<Text> {
  puzzle_ids = List.filled_by(200, i => contest.submit(contest.chair, Puzzle.numbered(i + 1)))
  contest.start_testing()
  for name in ["bo", "cy"] {
    tester = contest.enlist(name)
    for i, puzzle_id in puzzle_ids {
      number = i + 1
      answer = if number % 7 == 0 { name } else { "yes" }  // so that no wrong answer is shared
      contest.record(tester, puzzle_id, Result {
        answers: [answer],
        minutes: number,
        enjoyment: 1 + number % 5,
      })
    }
  }

  contest.close_testing()
  puzzle_ids
}

fn ask_for_100(contest: Contest, minutes: Int, pinned: List<Text>) {
  contest.set_minutes(minutes)
  contest.set_plan(Plan { count: 100, pinned })
}

fn medians(paper: json.Doc) -> List<Int> {
  paper.at("selected").items().map(it => it.at("median_minutes").int()).sorted()
}

fn shortest(count: Size) -> List<Int> { List.filled_by(count, i => i + 1) }

fn main() {
  var server = start()
  contest = Contest(join("chair"), 300)
  puzzle_ids = test_puzzles(contest)

  ask_for_100(contest, 5_050, [])
  check(medians(contest.paper()) == shortest(100), "it isn't the 100 shortest")

  ask_for_100(contest, 5_049, [])
  refusal = conflict(contest.chair, "GET", "/contests/{contest.id}/paper")
  check(refusal == "over_time", "it isn't over time")

  ask_for_100(contest, 5_150, [puzzle_ids[199]])
  check(medians(contest.paper()) == shortest(99) + [200], "it isn't the pin and the 99 shortest")

  ask_for_100(contest, 10_080, [puzzle_ids[199]])
  proposed = contest.paper()
  times = medians(proposed)
  check(Set.of(times).size == 100 and times.has(200), "the paper doesn't meet the plan")
  check(times.sum() <= 10_080, "the paper doesn't fit")
  check(not proposed.at("is_best_mix").bool(), "this test needs a search that runs out of steps")

  order = selected_ids(proposed).reversed()
  contest.make_final(order)
  crash_and_restart(edit server)
  final = contest.paper()
  check(selected_ids(final) == order and not final.at("is_best_mix").bool(), "the paper changed")
  stop(server)
}

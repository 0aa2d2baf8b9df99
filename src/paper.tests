import ./findings { Ruling }
import ./samples { crowded_findings, findings_of }

fn solved_in(minutes: [Minutes]) -> Findings { findings_of(minutes.map(_ => "yes"), minutes) }

test "half minutes add up, and a paper may fill the contest exactly" {
  puzzles = [solved_in([30, 31]), solved_in([30, 31])]
  expect select(puzzles, 61, []) == [0, 1]
  expect select(puzzles, 60, []) == [0]
  expect select(puzzles, 30, []) == []
}

test "preferred puzzles are taken first, and once" {
  puzzles = [solved_in([10, 10]), solved_in([20, 20]), solved_in([30, 30])]
  expect select(puzzles, 30, []) == [0, 1]
  expect select(puzzles, 30, [2]) == [2]
  expect select(puzzles, 40, [0, 0, 2]) == [0, 2]
}

test "a puzzle that's flagged or undertested is left out, even if it's preferred" {
  puzzles = [findings_of(["no", "no", "yes"]), findings_of(["yes"]), findings_of([])]
  expect select(puzzles, 300, [0, 1, 2]) == []
}

test "a paper runs from easy to hard, and then from short to long" {
  puzzles = [findings_of(["a", "b"], [5, 5]), solved_in([50, 50]), solved_in([20, 20])]
  expect select(puzzles, 300, []) == [2, 1, 0]
}

test "a paper is selected quickly from very many results and rulings" {
  var crowded = crowded_findings()
  for flag in crowded.flags() {
    crowded.rulings[flag] = Ruling { verdict: :accepted, reason: "" }
  }

  expect select([crowded], 60, best_mix([crowded], 60).positions) == [0]
  expect crowded.with_accepted_answers().parts[0].answers.size == 100_001
}

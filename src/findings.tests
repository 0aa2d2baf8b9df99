import ./contest { Minutes }
import ./samples { findings_of }

test "a wrong answer is flagged once if two or more testers give it to the same part" {
  findings = findings_of(["no,b,yes", "No.,a,yes", "no,b,yes", "yes,a,no"])
  expect findings.flags() == [
    Flag { part: 0, answer: "no" },
    Flag { part: 1, answer: "a" },
    Flag { part: 1, answer: "b" },
  ]
  expect findings.times_given(0, "no") == 3
}

test "blanks, right answers and different mistakes aren't flagged" {
  findings = findings_of([",yes,a,b", " ,YES,b,a"])
  expect findings.flags() == [] and findings.obstacle() is none
  expect List.filled_by(4, part => findings.solved_by(part)) == [0, 2, 0, 0]
}

test "a puzzle is held back until each of its flags has a ruling" {
  var findings = findings_of(["no,no", "no,no"])
  for part in 0..2 {
    expect findings.obstacle() == :unresolved_flag
    findings.rulings[Flag { part, answer: "no" }] = Ruling {
      verdict: each(Verdict.all),
      reason: "",
    }
  }

  expect findings.obstacle() is none
}

test "a puzzle is held back until it has two results" {
  expect findings_of([]).obstacle() == :too_few_results
  expect findings_of(["yes"]).obstacle() == :too_few_results
}

test "an accepted answer counts as right for its own part, and a dismissed one doesn't" {
  var findings = findings_of(["no,no", "no,no"])
  flag = Flag { part: 0, answer: "no" }
  findings.rulings[flag] = Ruling { verdict: :dismissed, reason: "" }
  expect findings.solved_by(0) == 0 and findings.level() == :hard
  findings.rulings[flag] = Ruling { verdict: :accepted, reason: "" }
  expect findings.solved_by(0) == 2 and findings.solved_by(1) == 0 and findings.level() == :medium
}

expect List.filled_by(7, solved => level_of(solved, 6))
  == [:hard, :hard, :hard, :medium, :medium, :easy, :easy]

test "a mean rating is rounded to the nearest hundredth" {
  findings = findings_of(["", "", ""], [1, 2, 2])
  expect findings.mean_in_hundredths(sheet => Rating(sheet.minutes)) == 167
}

expect findings_of(["", "", ""], [90, 10, 20]).median_half_minutes() == 40
expect findings_of(["", "", "", ""], [21, 500, 1, 20]).median_half_minutes() == 41

test "at least half of the testers took no more than the median, and half no less" (
  first: Minutes,
  others: List<Minutes>,
) {
  times = others + [first]
  median = findings_of(times.map(_ => ""), times).median_half_minutes()
  expect 2 * times.count(time => 2 * time <= median) >= times.size
  expect 2 * times.count(time => 2 * time >= median) >= times.size
}

// Compares reports and the paper with a plain model, on drawn results.
import server/scenarios { Reply }
import /src/main { with_server }
import ./support/cast { Cast, Entry, Given, set_up }
import ./support/replies { is_saved }
import ./support/steps { resolve }

with scenarios

// Each puzzle has two parts, whose answer is "yes". Only the second is case-sensitive.
const yes_parts = `[{"question":"?","answers":["Yes."]},`
  + `{"question":"?","answers":["yes"],"is_case_sensitive":true}]`

table Guess | typed: Str | in_first: Str | in_second: Str {
  plain     | "n'o"      | "n'o"         | "n'o"
  styled    | " n’o."    | "n'o"         | "n'o"
  loud      | "YES"      | "yes"         | "YES"
  other     | "maybe"    | "maybe"       | "maybe"
  blank     | ""         | ""            | ""
}

type Time = Int where 1 <= it <= 9
type Length = Int where 1 <= it <= 20

data Attempt { guesses: [Guess; 2], minutes: Time }

fn Attempt.is_blank(self) -> Bool { @guesses.all(guess => guess == :blank) }

// One puzzle's results. The chair dismisses all of its flags, except any that `left_open` picks.
data Trial { first: Attempt, second: Attempt, third: Attempt?, left_open: u8? }

fn Trial.attempts(self) -> List<Attempt> {
  [some(@first), some(@second), @third].filter_map(it => it)
}

fn Trial.entry(self) -> Entry {
  results = @attempts().map(it => {
    Given { answers: it.guesses.map(guess => "{guess.typed}"), minutes: it.minutes }
  })

  Entry { parts: yes_parts, results }
}

// Each part and wrong answer that's shared.
fn Trial.flags(self) -> List<Text> {
  var flags = List<Text>()
  for part in 0..2 {
    given = @attempts()
      .map(it => if part == 0 { it.guesses[0].in_first } else { it.guesses[1].in_second })
    for wrong in ["YES", "maybe", "n'o"] {
      if given.count(it => it == wrong) >= 2 { flags.push("{part + 1} {wrong}") }
    }
  }

  flags
}

fn Trial.open_flag(self) -> Int? {
  count = @flags().size
  if count == 0 { none } else { Int(try @left_open) % count }
}

fn Trial.obstacle(self) -> Str? {
  if @attempts().all(it => it.is_blank()) { return "too_few_results" }
  if @open_flag() is none { none } else { "unresolved_flag" }
}

fn Trial.median(self) -> F64 {
  longest = @attempts().map(it => Int(it.minutes)).max() else panic("there are two or three")
  times = @attempts().map(it => if it.is_blank() { longest } else { Int(it.minutes) }).sorted()
  if times.size == 3 { F64(times[1]) } else { F64(times[0] + times[1]) / 2.0 }
}

test "reports and the paper agree with a plain model" (trials: [Trial; 3], minutes: Length) {
  set_time_limit(5m)
  with_server(() => {
    Cast { ann, contest, ids, .. } =
      set_up(:closed, trials.map(it => it.entry()), minutes, testers: 3, author: :ann)
    for at, trial in trials {
      for i in 0..trial.flags().size {
        if trial.open_flag() != i {
          expect is_saved(resolve(ann, contest, ids[at], "dismissed", i + 1))
        }
      }
    }

    for at, trial in trials {
      check_report(ann.get("{contest}/puzzles/{ids[at]}/report"), trial)
    }

    check_paper(ann.get("{contest}/paper"), trials, ids, F64(minutes))
  })
}

fn check_report(report: Reply, trial: Trial) {
  expect report.json_at("measures.median_minutes") == "{trial.median()}"
  expect report.int_at("flags.size") == trial.flags().size
  for i, flag in trial.flags() {
    expect "{report.int_at("flags.{i}.part")} {report.text_at("flags.{i}.answer")}" == flag
    expect (report.json_at("flags.{i}.ruling") == "null") == (trial.open_flag() == i)
  }
}

fn check_paper(paper: Reply, trials: [Trial], ids: [Text], minutes: F64) {
  var total = 0.0
  for at, trial in trials {
    is_selected = paper.json_at("selected").contains(ids[at])
    expect is_selected != paper.json_at("left_out").contains(ids[at])
    if is_selected {
      expect trial.obstacle() is none
      total += trial.median()
    }
  }

  expect total <= minutes and paper.json_at("total_median_minutes") == "{total}"
  for i in 0..paper.int_at("left_out.size") {
    trial = trials[ids.find(paper.text_at("left_out.{i}.id")) else panic("an unknown puzzle")]
    expect paper.text_at("left_out.{i}.reason") == (trial.obstacle() else "no_time_left")
    expect trial.obstacle() is not none or total + trial.median() > minutes
  }
}

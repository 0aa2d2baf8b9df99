// These tests break each rule in `State.rules` on purpose. The routes never do, so nothing else
// would notice if a rule were weakened or removed.

// Returns the rule that `user_id` would break by this edit, or "" if it's allowed.
fn broken_rule(before: State, user_id: Str, make_edit: fn(edit State)) -> Text {
  var after = copy before, tx = saved_state.fake_tx(user_id, Moment.epoch())
  make_edit(edit after)
  saved_state.run_rules(before, after, edit tx)
  if tx.broken_rule is some(rule) { "{rule.text()}" } else { "" }
}

// Ann chairs the contest "c", and Bo and Cy are its other writers. Bo wrote the puzzle "p".
fn sample() -> State {
  var state = State {}
  contest = Contest { chair_id: "ann", title: "Final", minutes: 60, testers_per_puzzle: 2 }
  state.contests.put("c", contest)
  for name in ["ann", "bo", "cy"] { state.writers.put(("c", name), Writer { name }) }
  state.submit("bo", "Swahili")
  state
}

fn State.submit(edit self, author_id: Str, language: languages.Name) {
  puzzle = Puzzle {
    title: "Pets",
    languages: Languages([language]),
    family: "Bantu",
    topic: :syntax,
    statement: "",
    parts: [],
  }

  @submissions.put(("c", "p"), Submission { author_id, puzzle: Frozen.of(puzzle) })
}

fn State.edit_contest(edit self, change: fn(edit Contest)) { _ = @contests.update("c", change) }

test "only its chair changes a contest" {
  rule = "only its chair changes a contest"
  expect broken_rule(sample(), "ann", state => state.edit_contest(it => it.minutes = 90)) == ""
  expect broken_rule(sample(), "bo", state => state.edit_contest(it => it.minutes = 90)) == rule
  expect broken_rule(sample(), "bo", state => state.edit_contest(it => it.chair_id = "bo")) == rule
}

test "only the chair adds a writer, or removes someone else" {
  rule = "only the chair adds a writer, or removes someone else"
  di = Writer { name: "di" }
  expect broken_rule(sample(), "ann", state => state.writers.put(("c", "di"), di)) == ""
  expect broken_rule(sample(), each("bo", "di"), state => state.writers.put(("c", "di"), di))
    == rule
  expect broken_rule(sample(), each("ann", "bo"), state => state.writers.remove(("c", "bo"))) == ""
  expect broken_rule(sample(), "cy", state => state.writers.remove(("c", "bo"))) == rule
}

fn State.declare(edit self, name: Str, language: languages.Name) {
  @writers.put(("c", name), Writer { name, known: Languages([language]) })
}

test "only a writer declares their languages" {
  rule = "only a writer declares their languages"
  expect broken_rule(sample(), "bo", state => state.declare("bo", "Welsh")) == ""
  expect broken_rule(sample(), "ann", state => state.declare(each("bo", "di"), "Welsh")) == rule
}

test "only its author changes a puzzle" {
  rule = "only its author changes a puzzle"
  expect broken_rule(sample(), "bo", state => state.submit("bo", "Zulu")) == ""
  expect broken_rule(sample(), "bo", state => state.submit("cy", "Zulu")) == rule
  expect broken_rule(sample(), "ann", state => state.submit(each("ann", "bo"), "Zulu")) == rule
  expect broken_rule(sample(), "ann", state => state.submissions.remove(("c", "p"))) == rule
}

fn sample_in(phase: Phase) -> State {
  var state = sample()
  state.edit_contest(it => it.phase = phase)
  state
}

test "a contest goes through its phases once, in order" {
  (from, to) = (each(Phase.all), each(Phase.all))
  broken = broken_rule(sample_in(from), "ann", state => state.edit_contest(it => it.phase = to))
  is_allowed = 0 <= Int(to) - Int(from) <= 1
  expect broken == if is_allowed { "" } else { "a contest goes through its phases once, in order" }
}

test "puzzles don't change once testing starts" {
  rule = "puzzles don't change once testing starts"
  before = sample_in(each(:testing, :closed))
  expect broken_rule(before, "bo", state => state.submit("bo", "Zulu")) == rule
  expect broken_rule(before, "bo", state => state.submissions.remove(("c", "p"))) == rule
}

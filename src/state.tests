// These tests break each rule in `State.rules` on purpose. The routes never do, so nothing else
// would notice if a rule were weakened or removed.
import ./puzzle { Part }
import ./samples { findings_of }

// Returns the rule that `user_id` would break by this edit, or "" if it's allowed.
fn broken_rule(before: State, user_id: Str, make_edit: fn(edit State)) -> Text {
  var after = copy before, tx = saved_state.fake_tx(user_id, Moment.epoch())
  make_edit(edit after)
  saved_state.run_rules(before, after, edit tx)
  if tx.broken_rule is some(rule) { "{rule.text()}" } else { "" }
}

// Ann chairs the contest "c", and Bo and Cy are its other writers. Bo wrote the puzzle "p".
fn sample() -> State {
  var state = State {}
  contest = Contest { chair_id: "ann", title: "Final", minutes: 60, testers_per_puzzle: 2 }
  state.contests.put("c", contest)
  for name in ["ann", "bo", "cy"] { state.writers.put(("c", name), Writer { name }) }
  state.submit("bo", "Swahili")
  state
}

fn State.submit(edit self, author_id: Str, language: languages.Name, id: Str = "p") {
  puzzle = Puzzle {
    title: "Pets",
    languages: Languages([language]),
    family: "Bantu",
    topic: :syntax,
    statement: "",
    parts: [Part { question: "?", answers: [Answer("yes", false)], is_case_sensitive: false }],
  }

  @submissions.put(("c", id), Submission { author_id, puzzle: Frozen.of(puzzle) })
}

fn State.edit_contest(edit self, change: fn(edit Contest)) { _ = @contests.update("c", change) }

test "only its chair changes a contest" {
  rule = "only its chair changes a contest"
  expect broken_rule(sample(), "ann", state => state.edit_contest(it => it.minutes = 90)) == ""
  expect broken_rule(sample(), "bo", state => state.edit_contest(it => it.minutes = 90)) == rule
  expect broken_rule(sample(), "bo", state => state.edit_contest(it => it.chair_id = "bo")) == rule
}

test "only the chair adds a writer, or removes someone else" {
  rule = "only the chair adds a writer, or removes someone else"
  di = Writer { name: "di" }
  expect broken_rule(sample(), "ann", state => state.writers.put(("c", "di"), di)) == ""
  expect broken_rule(sample(), each("bo", "di"), state => state.writers.put(("c", "di"), di))
    == rule
  expect broken_rule(sample(), each("ann", "bo"), state => state.writers.remove(("c", "bo"))) == ""
  expect broken_rule(sample(), "cy", state => state.writers.remove(("c", "bo"))) == rule
}

fn State.declare(edit self, name: Str, language: languages.Name) {
  @writers.put(("c", name), Writer { name, known: Frozen.of(Languages([language])) })
}

test "only a writer declares their languages" {
  rule = "only a writer declares their languages"
  expect broken_rule(sample(), "bo", state => state.declare("bo", "Welsh")) == ""
  expect broken_rule(sample(), "ann", state => state.declare(each("bo", "di"), "Welsh")) == rule
}

test "only its author changes a puzzle" {
  rule = "only its author changes a puzzle"
  expect broken_rule(sample(), "bo", state => state.submit("bo", "Zulu")) == ""
  expect broken_rule(sample(), "bo", state => state.submit("cy", "Zulu")) == rule
  expect broken_rule(sample(), "ann", state => state.submit(each("ann", "bo"), "Zulu")) == rule
  expect broken_rule(sample(), "ann", state => state.submissions.remove(("c", "p"))) == rule
}

fn sample_in(phase: Phase) -> State {
  var state = sample()
  state.edit_contest(it => it.phase = phase)
  state
}

test "a contest goes through its phases once, in order" {
  (from, to) = (each(Phase.all), each(Phase.all))
  broken = broken_rule(sample_in(from), "ann", state => state.edit_contest(it => it.phase = to))
  is_allowed = 0 <= Int(to) - Int(from) <= 1
  expect broken == if is_allowed { "" } else { "a contest goes through its phases once, in order" }
}

test "puzzles don't change once testing starts" {
  rule = "puzzles don't change once testing starts"
  before = sample_in(each(:testing, :closed))
  expect broken_rule(before, "bo", state => state.submit("bo", "Zulu")) == rule
  expect broken_rule(before, "bo", state => state.submissions.remove(("c", "p"))) == rule
}

// Adds the contest "d", which is collecting.
fn State.add_next_contest(edit self, chair_id: Str) {
  @contests.put("d", Contest { chair_id, title: "Next", minutes: 60, testers_per_puzzle: 2 })
}

fn sample_copy() -> Submission {
  original = sample().submissions.get(("c", "p")) else panic("the sample has it")
  Submission { ..original, carried_from: ("c", "p") }
}

const carrying_rule = "only the chair of both contests carries a puzzle, as it was at closing"

test "only the chair of both contests carries a puzzle, after closing" {
  (name, next_chair, phase) = (each("ann", "bo"), each("ann", "bo"), each(Phase.all))
  var before = sample_in(phase)
  before.add_next_contest(next_chair)
  broken = broken_rule(before, name, state => state.submissions.put(("d", "q"), sample_copy()))
  is_allowed = name == "ann" and next_chair == "ann" and phase == :closed
  expect broken == if is_allowed { "" } else { carrying_rule }
}

test "a copy has its original's author and text, and replaces no puzzle" {
  var before = sample_in(:closed)
  before.add_next_contest("ann")
  before.submit("bo", "Zulu", "other")
  forged = each(
    Submission { ..sample_copy(), author_id: "ann" },
    Submission { ..sample_copy(), carried_from: ("c", "other") },
    Submission { ..sample_copy(), carried_from: ("c", "unknown") },
  )

  expect broken_rule(before, "ann", state => state.submissions.put(("d", "q"), forged))
    == carrying_rule
  before.submissions.put(("d", "q"), forged)
  expect broken_rule(before, "ann", state => state.submissions.put(("d", "q"), sample_copy()))
    == "only its author changes a puzzle"
}

test "a revision can't change where a puzzle came from" {
  var before = sample_in(:closed)
  before.add_next_contest("ann")
  plain = Submission { ..sample_copy(), carried_from: none }
  (first, second) = each((plain, sample_copy()), (sample_copy(), plain))
  before.submissions.put(("d", "q"), first)
  expect broken_rule(before, "bo", state => state.submissions.put(("d", "q"), second))
    == carrying_rule
}

fn State.assign(edit self, name: Str) { @trials.put(("c", "p", name), :assigned) }

test "nobody tests their own puzzle or a language they know" {
  rule = "nobody tests their own puzzle or a language they know"
  var before = sample_in(:testing)
  expect broken_rule(before, "ann", state => state.assign("cy")) == rule  // Cy hasn't declared.
  for (name, language) in [("ann", "Swahili"), ("bo", "Welsh"), ("cy", "Welsh")] {
    before.declare(name, language)
  }

  expect broken_rule(before, "ann", state => state.assign(each("ann", "bo", "di"))) == rule
  expect broken_rule(before, "ann", state => state.assign("cy")) == ""
  before.assign("cy")
  expect broken_rule(before, "cy", state => state.declare("cy", "Swahili")) == rule

  // A removed tester's result still counts.
  expect broken_rule(before, "ann", state => state.trials.put(("c", "p", "bo"), :removed)) == rule
  before.trials.put(("c", "p", "cy"), :removed)
  expect broken_rule(before, "cy", state => state.declare("cy", "Swahili")) == rule
}

test "the chair never tests a carried puzzle" {
  (name, is_carried) = (each("ann", "cy"), each(false, true))
  var before = sample_in(:testing)
  before.declare(name, "Welsh")
  if is_carried { before.submissions.put(("c", "p"), sample_copy()) }
  expect broken_rule(before, "ann", state => state.assign(name))
    == if is_carried and name == "ann" { "the chair never tests a carried puzzle" } else { "" }
}

test "testers change only while testing goes on" {
  var before = sample_in(each(:collecting, :closed))
  before.declare("cy", "Welsh")
  rule = "testers change only while testing goes on"
  expect broken_rule(before, "ann", state => state.assign("cy")) == rule
}

type Few = Int where 0 <= it <= 5

// Writer i knows the languages `known[i]`, and each puzzle is an author and a language.
fn assigned(known: [List<Few>], puzzles: [(Few, Few)], wanted: TesterCount) -> State {
  var state = State {}
  contest = Contest { chair_id: "0", title: "Final", minutes: 60, testers_per_puzzle: wanted }
  state.contests.put("c", Contest { ..contest, phase: :testing })
  for i, numbers in known {
    names = numbers.map(number => languages.Name("language {number}"))
    state.writers.put(("c", "{i}"), Writer { name: "{i}", known: Frozen.of(Languages(names)) })
  }

  for i, (author, language) in puzzles { state.submit("{author}", "language {language}", "{i}") }
  state.assign_testers("c")
  state
}

test "a puzzle gets as many testers as are wanted, or else everyone who may test it" (
  known: List<List<Few>>,
  puzzles: List<(Few, Few)>,
  wanted: TesterCount,
) {
  state = assigned(known, puzzles, wanted)
  for i, (author, language) in puzzles {
    writers = List.filled_by(known.size, writer => writer)
    allowed = writers.filter(writer => writer != author and not known[writer].has(language))
    testers = writers.filter(writer => state.trials.has(("c", "{i}", "{writer}")))
    expect testers.all(tester => allowed.has(tester)) and testers.size == min(wanted, allowed.size)
  }
}

test "the work is shared evenly, even if only some writers may test some puzzles" {
  // Writer 5 wrote them all, and only writers 0 and 1 may test the last two.
  state = assigned([[], [], [1], [1]], [(5, 0), (5, 0), (5, 1), (5, 1)], 2)
  testers = state.trials.all().keys().map(key => key.2)
  expect testers.sorted().join("") == "00112233"
}

test "removing writers changes neither the chair's list of puzzles nor the chair's assignments" (
  known: [List<Few>; 6],
  puzzles: List<(Few, Few)>,
  wanted: TesterCount,
  finished: List<Few>,
  removed: List<Few>,
) {
  var state = assigned(known, puzzles, wanted)
  for (_, puzzle_id, tester_id) in state.trials.all().keys() {
    if finished.any(writer => "{writer}" == tester_id) {
      tx = saved_state.fake_tx(tester_id, Moment.epoch())
      state.record_result(tx, "c", puzzle_id, ["yes"], 30, 1, 1)
    }
  }

  chair = state.admit("0", "c")
  seen = (state.listings(chair), state.assignments(chair))
  for writer in Set.of(removed) {
    if writer == 0 { continue }
    state.remove_writer(saved_state.fake_tx("0", Moment.epoch()), "c", "{writer}")
    expect (state.listings(chair), state.assignments(chair)) == seen
  }
}

test "a start takes just the puzzles and results of those who know the language, and replaces them" (
  known: [List<Few>; 6],
  puzzles: List<(Few, Few)>,
  wanted: TesterCount,
) {
  // The testers were chosen, and gave their results, while no names matched.
  var before = assigned(known.map(_ => List<Few>()), puzzles, wanted)
  for (_, puzzle_id, tester_id) in before.trials.all().keys() {
    tx = saved_state.fake_tx(tester_id, Moment.epoch())
    before.record_result(tx, "c", puzzle_id, ["yes"], 30, 1, 1)
  }

  before.writers = assigned(known, [], wanted).writers
  expect broken_rule(before, "", state => state.enforce_declarations("c")) == ""

  var after = copy before
  after.enforce_declarations("c")
  for i, (author, language) in puzzles {
    allowed = List.filled_by(6, writer => writer != author and not known[writer].has(language))
    expect after.tester_count("c", "{i}") == min(wanted, allowed.count(it => it))
    for writer, is_allowed in allowed {
      key = ("c", "{i}", "{writer}")
      expect is_allowed or after.trials.get(key) != :assigned
      expect after.sheets.has(key) == (is_allowed and before.sheets.has(key))
    }
  }
}

fn State.record(edit self, name: Str) {
  sheet = Sheet { answers: [], minutes: 30, difficulty: 1, enjoyment: 1 }
  @sheets.put(("c", "p", name), Frozen.of(sheet))
}

test "only its tester changes a result, before closing" {
  rule = "only its tester changes a result, before closing"
  var before = sample_in(:testing)
  before.assign("cy")
  expect broken_rule(before, "cy", state => state.record("cy")) == ""
  expect broken_rule(before, "ann", state => state.record("cy")) == rule
  before.record("cy")
  expect broken_rule(before, "ann", state => state.sheets.remove(("c", "p", "cy"))) == rule
  before.edit_contest(it => it.phase = :closed)
  expect broken_rule(before, "cy", state => state.sheets.remove(("c", "p", "cy"))) == rule
}

test "the server itself may only discard a result, before closing, if its tester knows the language" {
  rule = "only its tester changes a result, before closing"
  var before = sample_in(:testing)
  before.assign("cy")
  before.record("cy")
  key = ("c", "p", "cy")
  expect broken_rule(before, "", state => state.sheets.remove(key)) == rule
  before.declare("cy", "Swahili")
  expect broken_rule(before, "", state => state.sheets.remove(key)) == ""
  expect broken_rule(before, "ann", state => state.sheets.remove(key)) == rule
  other = Frozen.of(Sheet { answers: [], minutes: 5, difficulty: 1, enjoyment: 1 })
  expect broken_rule(before, "", state => state.sheets.put(key, other)) == rule
  before.edit_contest(it => it.phase = :closed)
  expect broken_rule(before, "", state => state.sheets.remove(key)) == rule
}

test "only a puzzle's testers have results for it" {
  rule = "only a puzzle's testers have results for it"
  var before = sample_in(:testing)
  expect broken_rule(before, "cy", state => state.record("cy")) == rule
  before.assign("cy")
  before.record("cy")
  expect broken_rule(before, "cy", state => state.trials.put(("c", "p", "cy"), :withdrawn)) == rule
}

fn ruling_key() -> RulingKey { ("c", "p", 0, RuledAnswer { key: "no", is_former: false }) }

test "only the chair resolves a flag, after closing" {
  (name, phase) = (each("ann", "bo"), each(Phase.all))
  ruling = Ruling { verdict: :dismissed, reason: "" }
  broken = broken_rule(sample_in(phase), name, state => {
    state.revisions.put("c", 1)
    state.rulings.put(ruling_key(), ruling)
  })

  is_allowed = name == "ann" and phase == :closed
  expect broken == if is_allowed { "" } else { "only the chair resolves a flag, after closing" }
}

fn State.put_final(edit self, puzzle_ids: PuzzleIds) {
  @final_papers.put("c", FinalPaper { puzzle_ids, is_best_mix: true })
}

type Revised = title | minutes | plan | ruling

fn State.revise(edit self, revised: Revised) {
  match revised {
    :title => @edit_contest(it => it.title = "Other")
    :minutes => @edit_contest(it => it.minutes = 90)
    :plan => @plans.put("c", Plan { count: 1 })
    :ruling => @rulings.put(ruling_key(), Ruling { verdict: :dismissed, reason: "" })
  }
}

test "only the chair shapes the paper, after closing" {
  (name, phase) = (each("ann", "bo"), each(Phase.all))
  (is_final, is_plan) = each((false, true), (false, false), (true, false))
  var before = sample_in(phase)
  if is_final { before.put_final(["p"]) }
  broken = broken_rule(before, name, state => {
    state.revisions.put("c", 1)
    if is_plan {
      state.revise(:plan)
    } else if is_final {
      state.final_papers.remove("c")
    } else {
      state.put_final(["p"])
    }
  })

  is_allowed = name == "ann" and phase == :closed
  expect broken == if is_allowed { "" } else { "only the chair shapes the paper, after closing" }
}

test "a final paper doesn't change until it's reopened" {
  rule = "a final paper doesn't change until it's reopened"
  var before = sample_in(:closed)
  before.put_final(["p", "q"])
  expect broken_rule(before, "ann", state => state.revise(each(Revised.all))) == rule
  expect broken_rule(before, "ann", state => state.put_final(["q", "p"])) == rule
  expect broken_rule(before, "ann", state => state.final_papers.remove("c")) == ""
}

test "whatever could change a paper raises its revision" {
  rule = "whatever could change a paper raises its revision"
  var before = sample_in(:closed)
  before.revisions.put("c", 1)
  expect broken_rule(before, "ann", state => state.revise(each(Revised.all))) == rule
  expect broken_rule(before, "ann", state => state.revisions.remove("c")) == rule
}

test "a paper is made final as it's proposed now, and not as it was when the request began" {
  var state = sample_in(:closed)
  state.submit("bo", "Zulu", "q")
  sheet =
    Frozen.of(Sheet { answers: [Answer("yes", false)], minutes: 30, difficulty: 1, enjoyment: 1 })
  for id in ["p", "q"] {
    for tester in ["ann", "cy"] { state.sheets.put(("c", id, tester), sheet) }
  }

  earlier = state.proposal(state.admit("ann", "c"))
  tx = saved_state.fake_tx("ann", Moment.epoch())
  state.set_plan(tx, "c", Plan { barred: ["p"] })
  expect state.make_final(tx, "c", ["p", "q"], earlier) fails error.Error {
    code: "paper_changed",
    ..,
  }

  expect state.make_final(tx, "c", ["q"], earlier) succeeds
}

// ## Former rulings

type KeyChoice = Int where 0 <= it < 3

test "a former key leads to a current one exactly if all of its answers have that" (
  given: List<(KeyChoice, KeyChoice)>,
) {
  sample = findings_of([""]).sheets[0]
  sheets = given.map(((former, key)) => {
    former_key_if_changed: Text? = if former == key { none } else { "{former}" }
    Frozen.of(Sheet {
      ..sample,
      answers: [Answer { typed: "", key: "{key}", former_key_if_changed }],
    })
  })

  current_by_former = current_keys(sheets, 0)
  for former in 0..3 {
    keys = Set.of(given.filter(it => it.0 == former).map(it => "{it.1}")).keys()
    expect current_by_former.get("{former}") == if keys.size == 1 { keys.first() } else { none }
  }
}

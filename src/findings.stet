// What the testers' results say about one puzzle.
import ./puzzle { Answer, Puzzle, Rating, Sheet }

// How many testers have to give a wrong answer for it to be flagged.
const min_testers_for_flag = 2

// How many results a puzzle needs to be measured or selected. A lone result could never show a
// shared wrong answer, and its measures would be its tester's own time and ratings.
const min_results = 2

// An accepted answer is right after all, and a dismissed one is just a tempting mistake.
pub type Verdict = accepted | dismissed

pub data Ruling { verdict: Verdict, reason: Text }

// A wrong answer that several testers gave. `part` counts from 0, and `answer` is its key.
pub data Flag { part: Int, answer: Text }

pub data Findings {
  puzzle_id: Text,
  puzzle: Frozen<Puzzle>,
  sheets: List<Frozen<Sheet>>,
  rulings: Map<Flag, Ruling>,
} where every sheet in sheets { sheet.answers.size == puzzle.parts.size }

pub fn Findings.has_enough_results(self) -> Bool { @sheets.size >= min_results }

// ## Shared wrong answers

// A blank isn't an answer, so it's never flagged.
pub spec fn Findings.is_shared_wrong_answer(self, flag: Flag) -> Bool {
  0 <= flag.part < @puzzle.parts.size
    and flag.answer != ""
    and (every right in @puzzle.parts[flag.part].answers { right.key != flag.answer })
    and @sheets.count(sheet => sheet.answers[flag.part].key == flag.answer) >= 2
}

// They're in order of part and then answer, which says nothing about who gave them. Rulings don't
// change the list.
pub fn Findings.flags(self) -> List<Flag> {
  claim every flag: Flag { result.has(flag) == @is_shared_wrong_answer(flag) }

  var flags = List<Flag>()
  for part in 0..@puzzle.parts.size { flags.append(@flags_of(part)) }

  flags
}

fn Findings.flags_of(self, part: Size) -> List<Flag> {
  require part < @puzzle.parts.size
  claim every flag: Flag {
    result.has(flag) == (flag.part == part and @is_shared_wrong_answer(flag))
  }

  tally = @tally(part)
  var flags = List<Flag>()
  for answer, times in tally {
    invariant every flag: Flag {
      flags.has(flag)
        == (flag.part == part and @is_shared_wrong_answer(flag) and not _rest.has(flag.answer))
    }

    if times >= min_testers_for_flag and answer != "" and not @is_listed(part, answer) {
      flags.push(Flag { part, answer })
    }
  }

  flags.sort_by(flag => flag.answer[..])
  flags
}

// How many testers gave each answer to a part. Its order would say who gave which, so don't show
// it.
pub fn Findings.tally(self, part: Size) -> Map<Text, Int> {
  require part < @puzzle.parts.size
  claim every answer: Text {
    (result.get(answer) else 0) == @sheets.count(sheet => sheet.answers[part].key == answer)
  }

  var times = Map<Text, Int>()
  for given in @sheets { times.increment(given.answers[part].key) }

  times
}

fn Findings.is_listed(self, part: Int, answer: Str) -> Bool { @puzzle.parts[part].lists(answer) }

// ## Accepted answers

// The puzzle, with each accepted answer added to its part's.
pub fn Findings.with_accepted_answers(self) -> Puzzle {
  var puzzle = Puzzle { ..@puzzle }
  for part in 0..puzzle.parts.size { puzzle.parts[part].answers.append(@accepted_answers(part)) }

  puzzle
}

// They're in the order of their flags, and each is as it was most often typed. A tie goes to the
// first in order of code points, so the choice doesn't depend on who typed which.
fn Findings.accepted_answers(self, part: Int) -> List<Answer> {
  var accepted = List<Answer>(), times = Map<Text, Int>()
  for sheet in @sheets {
    answer = sheet.answers[part]
    if answer.key == "" or not @is_accepted(part, answer.key) { continue }
    if not times.has(answer.typed) { accepted.push(answer) }
    times.increment(answer.typed)
  }

  accepted.sort_by(
    it => (it.key[..], -(times.get(it.typed) else panic("it was counted")), it.typed[..])
  )
  accepted.dedup_by(it => it.key[..])
  accepted
}

fn Findings.is_accepted(self, part: Int, answer: Str) -> Bool {
  @rulings.get(Flag { part, answer })?.verdict == :accepted
}

// ## Difficulty and ratings

// How many testers gave one of the author's answers to a part, or one that has been accepted. An
// upgrade may have made such an answer blank, but a blank is always a miss.
pub fn Findings.solved_by(self, part: Int) -> Size {
  @sheets.count(sheet => {
    answer = sheet.answers[part].key
    if answer == "" { return false }
    @is_listed(part, answer) or @is_accepted(part, answer)
  })
}

pub type Level = easy | medium | hard

// Easy if under a third of the attempts missed, and hard if two thirds or more did.
pub fn level_of(solved: Int, attempts: Int) -> Level {
  missed = attempts - solved
  if 3 * missed < attempts { :easy } else if 3 * missed < 2 * attempts { :medium } else { :hard }
}

// The level of all the parts together.
pub fn Findings.level(self) -> Level {
  require not @sheets.is_empty()

  solved = List.filled_by(@puzzle.parts.size, part => @solved_by(part)).sum()
  level_of(solved, @puzzle.parts.size * @sheets.size)
}

pub fn Findings.mean_in_hundredths(self, rating: fn(Sheet) -> Rating) -> Int {
  require not @sheets.is_empty()

  (100 * @sheets.sum(sheet => Int(rating(sheet))) + @sheets.size / 2) / @sheets.size
}

// ## Time

// Twice the median of the testers' minutes, which is always a whole number.
pub spec fn Findings.twice_median(self) -> Int {
  twice_median_of(@sheets.map(sheet => (Int(sheet.minutes), sheet.has_no_answer())))
}

// Each result is its minutes, and whether it has no answer. If so, it takes the longest time.
pub spec fn twice_median_of(results: [(Int, Bool)]) -> Int {
  longest = results.map(it => it.0).max() else 0
  times = results.map(it => if it.1 { longest } else { it.0 }).sorted()
  if times.size == 0 { 0 } else { times[(times.size - 1) / 2] + times[times.size / 2] }
}

pub fn Findings.median_half_minutes(self) -> Int {
  require not @sheets.is_empty()
  claim result == @twice_median() and result >= 2

  longest = @sheets.map(sheet => Int(sheet.minutes)).max() else panic("there's a result")
  times = @sheets.map(sheet => if sheet.is_blank() { longest } else { Int(sheet.minutes) }).sorted()
  middle = times.size / 2
  if times.size % 2 == 1 { 2 * times[middle] } else { times[middle - 1] + times[middle] }
}

pub fn Findings.median_minutes(self) -> F64 { F64(@median_half_minutes()) / 2.0 }

// ## Selection

pub type Obstacle = too_few_results | unresolved_flag

pub spec fn Findings.is_selectable(self) -> Bool {
  @sheets.size >= 2 and (any sheet in @sheets { not sheet.has_no_answer() }) and every flag: Flag {
    if @is_shared_wrong_answer(flag) { @rulings.has(flag) }
  }
}

// Why the puzzle can't be selected for a paper, if it can't.
pub fn Findings.obstacle(self) -> Obstacle? {
  claim (result is none) == @is_selectable()

  if not @has_enough_results() or @sheets.all(sheet => sheet.is_blank()) { return :too_few_results }
  if @flags().any(flag => not @rulings.has(flag)) { return :unresolved_flag }
  none
}

// ## Anonymity

// Results are in the order of their testers' ids, which is all that says whose they are. This
// proves that no measure depends on it, and nothing calls it.
pub fn order_of_results_is_hidden(a: Findings, b: Findings, flag: Flag) -> Bool {
  proved require identical(a.puzzle, b.puzzle) and identical(a.rulings, b.rulings)
  proved require is_permutation(a.sheets, b.sheets)
  require not a.sheets.is_empty(), 0 <= flag.part < a.puzzle.parts.size
  claim result

  proof permutation_size(a.sheets, b.sheets)
  proof median_ignores_order(
    a.sheets.map(sheet => (Int(sheet.minutes), sheet.has_no_answer())),
    b.sheets.map(sheet => (Int(sheet.minutes), sheet.has_no_answer())),
  )
  prove every it: Flag { a.is_shared_wrong_answer(it) == b.is_shared_wrong_answer(it) }
  (a.tally(flag.part).get(flag.answer) else 0) == (b.tally(flag.part).get(flag.answer) else 0)
    and a.solved_by(flag.part) == b.solved_by(flag.part)
    and a.median_half_minutes() == b.median_half_minutes()
    and a.mean_in_hundredths(it => it.difficulty) == b.mean_in_hundredths(it => it.difficulty)
    and a.mean_in_hundredths(it => it.enjoyment) == b.mean_in_hundredths(it => it.enjoyment)
    and a.flags().has(flag) == b.flags().has(flag)
    and a.obstacle() == b.obstacle()
}

proof fn median_ignores_order(a: [(Int, Bool)], b: [(Int, Bool)]) {
  require is_permutation(a, b)
  claim twice_median_of(a) == twice_median_of(b)

  permutation_map(a, b, it => it.0)
  longest = a.map(it => it.0).max() else 0
  prove longest == (b.map(it => it.0).max() else 0)
  permutation_map(a, b, it => if it.1 { longest } else { it.0 })
}

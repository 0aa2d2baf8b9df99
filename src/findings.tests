import random
import ./contest { Minutes }
import ./puzzle { Part }
import ./samples { apostrophes, crowded_findings, findings_of }

test "a wrong answer is flagged once if two or more testers give it to the same part" {
  findings = findings_of(["no,b,yes", "No.,a,yes", "no,b,yes", "yes,a,no"])
  expect findings.flags() == [
    Flag { part: 0, answer: "no" },
    Flag { part: 1, answer: "a" },
    Flag { part: 1, answer: "b" },
  ]
  expect findings.tally(0).get("no") == 3
}

test "blanks, right answers and different mistakes aren't flagged" {
  findings = findings_of([",yes,a,b", " ,YES,b,a"])
  expect findings.flags() == [] and findings.obstacle() is none
  expect List.filled_by(4, part => findings.solved_by(part)) == [0, 2, 0, 0]
}

test "flags are found quickly among very many results" {
  expect crowded_findings().flags().size == 100_000
}

test "a puzzle is held back until each of its flags has a ruling" {
  var findings = findings_of(["no,no", "no,no"])
  for part in 0..2 {
    expect findings.obstacle() == :unresolved_flag
    findings.rulings[Flag { part, answer: "no" }] = Ruling {
      verdict: each(Verdict.all),
      reason: "",
    }
  }

  expect findings.obstacle() is none
}

test "a puzzle is held back until it has two results" {
  expect findings_of([]).obstacle() == :too_few_results
  expect findings_of(["yes"]).obstacle() == :too_few_results
}

test "a puzzle is held back until one of its results has an answer" {
  expect findings_of([",", " ,.", ","]).obstacle() == :too_few_results
  expect findings_of([",", ",no", ","]).obstacle() is none
}

test "an accepted answer counts as right for its own part, and a dismissed one doesn't" {
  var findings = findings_of(["no,no", "no,no"])
  flag = Flag { part: 0, answer: "no" }
  findings.rulings[flag] = Ruling { verdict: :dismissed, reason: "" }
  expect findings.solved_by(0) == 0 and findings.level() == :hard
  findings.rulings[flag] = Ruling { verdict: :accepted, reason: "" }
  expect findings.solved_by(0) == 2 and findings.solved_by(1) == 0 and findings.level() == :medium
}

expect List.filled_by(7, solved => level_of(solved, 6))
  == [:hard, :hard, :hard, :medium, :medium, :easy, :easy]

test "a mean rating is rounded to the nearest hundredth" {
  findings = findings_of(["", "", ""], [1, 2, 2])
  expect findings.mean_in_hundredths(sheet => Rating(sheet.minutes)) == 167
}

expect findings_of(["a", "b", "c"], [90, 10, 20]).median_half_minutes() == 40
expect findings_of(["a", "b", "c", "d"], [21, 500, 1, 20]).median_half_minutes() == 41

test "at least half of the testers took no more than the median, and half no less" (
  first: Minutes,
  others: List<Minutes>,
) {
  times = others + [first]
  median = findings_of(times.map(_ => "yes"), times).median_half_minutes()
  expect 2 * times.count(time => 2 * time <= median) >= times.size
  expect 2 * times.count(time => 2 * time >= median) >= times.size
}

const efforts: List<Text> = ["yes,yes", "no,", ",yes", ",", " , . ", "\u{200b},"]
type Effort = Int where 0 <= it < 6
type BlankEffort = Int where 3 <= it < 6

fn median_of(results: [(Effort, Minutes)]) -> Int {
  findings_of(results.map(it => efforts[it.0][..]), results.map(it => it.1)).median_half_minutes()
}

test "a tester who answers nothing never shortens the median" (
  first: (Effort, Minutes),
  others: List<(Effort, Minutes)>,
  blank: BlankEffort,
  minutes: Minutes,
) {
  results = others + [first]
  expect median_of(results + [(blank, minutes)]) >= median_of(results)
}

type Guess = yes | no | maybe

test "the order of the results changes neither the order of the flags nor the level" (
  first: (Guess, Guess),
  others: List<(Guess, Guess)>,
  seed: Int,
) {
  typed = (others + [first]).map(((one, other)) => "{one.name},{other.name}")
  findings = findings_of(typed.map(it => it[..]), typed.map(_ => Minutes(30)))
  var sheets = copy findings.sheets, rng = random.new(seed)
  rng.shuffle(edit sheets)
  shuffled = Findings { ..findings, sheets }
  expect shuffled.flags() == findings.flags() and shuffled.level() == findings.level()
}

// ## Apostrophes

// These are all different sounds. The first is the glottal stop, which has seven spellings.
const sounds: List<Text> = ["'", "a", "ñ", "ʿ", "ʾ", "ʔ", "ˈ"]
type Sound = Int where 0 <= it < 7
type Style = Int where 0 <= it < 7
type Word = List<Sound> where 1 <= it.size <= 4

// One of three words, and the style of the apostrophe at each place in it.
type WordChoice = Int where 0 <= it < 3
data Typing { word: WordChoice, styles: [Style; 4] }

fn Typing.answer(self, words: [Word], is_case_sensitive: Bool) -> Answer {
  var typed = ""
  for at, sound in words[@word] {
    if sound == 0 { typed.push_char(apostrophes[@styles[at]]) } else { typed.add(sounds[sound]) }
  }

  Answer(typed, is_case_sensitive)
}

test "an answer is right or shared by the word that was meant, however its apostrophes were typed" (
  words: [Word; 3],
  right: Typing,
  given: List<Typing>,
  is_case_sensitive: Bool,
) {
  sample = findings_of([""])
  answers: List<Answer> = [right.answer(words, is_case_sensitive)]
  puzzle = Puzzle { ..sample.puzzle, parts: [Part { question: "?", answers, is_case_sensitive }] }
  sheets = given.map(it => {
    Frozen.of(Sheet { ..sample.sheets[0], answers: [it.answer(words, is_case_sensitive)] })
  })

  findings = Findings { ..sample, puzzle: Frozen.of(puzzle), sheets }

  var expected = Set<Text>()
  for word in words {
    if word != words[right.word] and given.count(it => words[it.word] == word) >= 2 {
      expected.add(word.map(sound => sounds[sound]).join(""))
    }
  }

  expect findings.solved_by(0) == given.count(it => words[it.word] == words[right.word])
  expect findings.flags().map(flag => flag.answer) == expected.keys().sorted()
  expect (findings.obstacle() == :unresolved_flag) == not expected.is_empty()
}

// ## Accepted answers

// Each row has four ways to type one answer. In UTF-16, the last row would sort another way.
const typings: List<List<Text>> = [
  ["λόγος", "ΛΌΓΟΣ", " λόγος", "λο\u{301}γος."],
  ["k’a + b...", "K'a+b...", "kʻa  +b...", "k\u{ad}'a+b..."],
  ["\u{10428}", "\u{feff}\u{10428}", "\u{10400}", "\u{10428}\n"],
]

type Way = Int where 0 <= it < 4

test "a part gains just its accepted answers, each as it was most often typed there" (
  first: [(WordChoice, Way); 2],
  others: List<[(WordChoice, Way); 2]>,
  verdicts: [[Verdict?; 3]; 2],
) {
  given = others + [first]
  lines = given.map(both => both.map(((word, way)) => typings[word][way]).join(","))
  var findings = findings_of(lines.map(it => it[..]), lines.map(_ => Minutes(30)))
  var expected: List<List<Text>> = [["yes"], ["yes"]]
  for flag in findings.flags() {
    word = typings.find_where(row => Answer(row[0], false).key == flag.answer) else panic("unknown")
    verdict = verdicts[flag.part][word] else continue
    findings.rulings[flag] = Ruling { verdict, reason: "" }
    if verdict == :dismissed { continue }

    ranked = List.filled_by(4, way => {
      (-given.count(both => both[flag.part] == (word, way)), typings[word][way].char_list())
    })

    expected[flag.part].push(ranked.sorted()[0].1.map(c => "{c}").join(""))
  }

  expect findings.with_accepted_answers().parts.map(part => part.answers.map(it => it.typed))
    == expected
}

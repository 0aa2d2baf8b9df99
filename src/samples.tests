// Findings for the tests to measure and select.
import ./contest { Minutes }
import ./findings { Findings }
import ./languages { Languages }
import ./puzzle { Answer, Part, Puzzle, Sheet }

// The seven that README.md lists.
pub const apostrophes: List<Char> =
  "\u{27}\u{2018}\u{2019}\u{2bb}\u{2bc}\u{a78b}\u{a78c}".char_list()

// The findings for a puzzle whose parts' answers are all "yes". Each tester's answers are separated
// by commas.
pub fn findings_of(answers: [Str], minutes: [Minutes] = [30; 10]) -> Findings {
  part = Part { question: "?", answers: [Answer("yes", false)], is_case_sensitive: false }
  puzzle = Puzzle {
    title: "Pets",
    languages: Languages(["Swahili"]),
    family: "Bantu",
    topic: :syntax,
    statement: "",
    parts: List.filled((answers.first() else "").count(",") + 1, part),
  }

  sheets = List.filled_by(answers.size, i => Frozen.of(Sheet {
    answers: answers[i].split(',').map(typed => Answer(typed, false)),
    minutes: minutes[i],
    difficulty: 3,
    enjoyment: 3,
  }))

  Findings { puzzle_id: "p", puzzle: Frozen.of(puzzle), sheets, rulings: Map() }
}

// Writers who come and go can give a puzzle any number of results. This has so many that a test
// runs out of time if it compares each with each. They share wrong answers in pairs.
pub fn crowded_findings() -> Findings {
  answers = List.filled_by(200_000, i => "{i / 2}")
  findings_of(answers.map(it => it[..]), answers.map(_ => Minutes(30)))
}

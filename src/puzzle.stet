// A puzzle, a tester's result, and when two answers are the same.
import unicode
import server/store
import ./contest { Minutes, Title }
import ./languages { Languages, Name }

pub type Topic =
  | phonology
  | morphology
  | syntax
  | semantics
  | writing_system
  | number_system
  | kinship
  | other

pub data Puzzle {
  title: Title,
  languages: Languages,
  family: Name,
  topic: Topic,
  statement: Text,
  parts: List<Part>,
}

// Any one of `answers` is right.
pub data Part { question: Text, answers: List<Answer>, is_case_sensitive: Bool }

pub fn Part.lists(self, key: Str) -> Bool { @answers.any(right => right.key == key) }

pub type Rating = Int where 1 <= it <= 5

// One tester's result, with an answer for each of the puzzle's parts. It doesn't say whose it is.
pub data Sheet { answers: List<Answer>, minutes: Minutes, difficulty: Rating, enjoyment: Rating }

spec fn Answer.is_keyed_for(self, part: Part) -> Bool {
  if answer_key(@typed, part.is_case_sensitive) returns key { @key == key }
}

pub spec fn Puzzle.is_keyed(self) -> Bool {
  every part in @parts {
    every answer in part.answers { answer.is_keyed_for(part) }
  }
}

pub spec fn Sheet.is_keyed_for(self, puzzle: Puzzle) -> Bool {
  @answers.size == puzzle.parts.size
    and every i, answer in @answers { answer.is_keyed_for(puzzle.parts[i]) }
}

// A puzzle's keys are worked out before the change that saves it, whose proof needs this claim.
pub type KeyedPuzzle { pub readonly puzzle: Frozen<Puzzle> }
  claim @puzzle.is_keyed()

pub fn KeyedPuzzle.new(take puzzle: Puzzle) -> KeyedPuzzle {
  proved require puzzle.is_keyed()

  KeyedPuzzle { puzzle: Frozen.of(puzzle) }
}

pub type AnswerText = Text where it.size <= 500, "must be at most 500 bytes"

// Two answers are the same if they have the same key, and a blank one's is empty.
pub data Answer { typed: Text, key: Text }

pub fn Answer.new(typed: Str, is_case_sensitive: Bool) -> Answer {
  Answer { typed, key: answer_key(typed, is_case_sensitive) }
}

pub Answer is store.Row {
  version = 2
  fn upgrade(take old: AnswerV1) -> Answer {
    Answer { typed: old.typed, key: with_plain_apostrophes(old.key) }
  }
}

// Its key may have a styled apostrophe.
data AnswerV1 { typed: Text, key: Text }
pub AnswerV1 is store.Row

// Ignores spacing, a final full stop, and how an accent or an apostrophe was typed. Accents and
// other punctuation count, since they often write sounds. Keys are stored, so a change needs a
// migration.
pub fn answer_key(typed: Str, is_case_sensitive: Bool) -> Text {
  spaced = unicode.words(typed).join(" ")
  trimmed = unicode.trim(spaced.trim_suffix("."))
  normal = if is_case_sensitive {
    unicode.nfc(trimmed)
  } else {
    unicode.nfc(unicode.name_key(trimmed))
  }

  // This comes last, since ignoring case can make an apostrophe: ŉ becomes ʼn.
  with_plain_apostrophes(normal)
}

// Replaces each of ‘ ’ ʻ ʼ Ꞌ ꞌ with '.
pub fn with_plain_apostrophes(text: Str) -> Text {
  var plain = ""
  for c in text.chars {
    is_styled = c is '\u{2018}' | '\u{2019}' | '\u{2bb}' | '\u{2bc}' | '\u{a78b}' | '\u{a78c}'
    plain.push_char(if is_styled { '\'' } else { c })
  }

  plain
}

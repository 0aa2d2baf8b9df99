// A puzzle, a tester's result, and when two answers are the same.
part upgrades/answers

import unicode
import server/store
import ./contest { Minutes, Title }
import ./languages { Languages, Name }

pub type Topic =
  | phonology
  | morphology
  | syntax
  | semantics
  | writing_system
  | number_system
  | kinship
  | other

pub data Puzzle {
  title: Title,
  languages: Languages,
  family: Name,
  topic: Topic,
  statement: Text,
  parts: List<Part>,
}

// Any one of `answers` is right.
pub data Part { question: Text, answers: List<Answer>, is_case_sensitive: Bool }

pub fn Part.lists(self, key: Str) -> Bool { @answers.any(right => right.key == key) }

pub type Rating = Int where 1 <= it <= 5

// One tester's result, with an answer for each of the puzzle's parts. It doesn't say whose it is.
pub data Sheet { answers: List<Answer>, minutes: Minutes, difficulty: Rating, enjoyment: Rating }

pub fn Sheet.is_blank(self) -> Bool {
  claim result == @has_no_answer()

  @answers.all(answer => answer.key.is_empty())
}

pub spec fn Sheet.has_no_answer(self) -> Bool {
  every answer in @answers { answer.key == "" }
}

spec fn Answer.is_keyed_for(self, part: Part) -> Bool {
  if answer_key(@typed, part.is_case_sensitive) returns key { @key == key }
}

pub spec fn Puzzle.is_keyed(self) -> Bool {
  every part in @parts {
    every answer in part.answers { answer.is_keyed_for(part) }
  }
}

pub spec fn Sheet.is_keyed_for(self, puzzle: Puzzle) -> Bool {
  @answers.size == puzzle.parts.size
    and every i, answer in @answers { answer.is_keyed_for(puzzle.parts[i]) }
}

// A puzzle's keys are worked out before the change that saves it, whose proof needs this claim.
pub type KeyedPuzzle { pub readonly puzzle: Frozen<Puzzle> }
  claim @puzzle.is_keyed()

pub fn KeyedPuzzle.new(take puzzle: Puzzle) -> KeyedPuzzle {
  proved require puzzle.is_keyed()

  KeyedPuzzle { puzzle: Frozen.of(puzzle) }
}

pub type AnswerText = Text where it.size <= 500, "must be at most 500 bytes"

// Two answers are the same if they have the same key, and a blank one's is empty. Marking never
// uses the former key, which upgrades/answers.stet explains.
pub data Answer { typed: Text, key: Text, former_key_if_changed: Text? = none }

pub fn Answer.new(typed: Str, is_case_sensitive: Bool) -> Answer {
  Answer { typed, key: answer_key(typed, is_case_sensitive) }
}

// Ignores spacing, invisible characters, a final full stop, and how an accent or an apostrophe was
// typed. Accents and other punctuation count, since they often write sounds. Keys are stored, so a
// change needs a new version in upgrades/answers.stet, and has to allow for rulings and final
// papers.
pub fn answer_key(typed: Str, is_case_sensitive: Bool) -> Text {
  without_spaces_at_marks(plain_words(typed, is_case_sensitive))
}

// An answer's words in the form that's compared, with one space between them.
fn plain_words(typed: Str, is_case_sensitive: Bool) -> Text {
  spaced = unicode.words(without_invisibles(typed)).join(" ")
  trimmed = unicode.trim(spaced.trim_suffix("."))
  normal = if is_case_sensitive { unicode.nfc(trimmed) } else { unicode.nfc(without_case(trimmed)) }

  // This comes last, since ignoring case can make an apostrophe: ŉ becomes ʼn.
  with_plain_apostrophes(normal)
}

const iota_subscript = "\u{345}"

// Unicode would also turn ß into ss, and an iota subscript into ι, which can make another word. So
// only what's between those is folded.
fn without_case(text: Str) -> Text {
  unicode.nfd(text)
    .replace("ẞ", "ß")
    .split_text("ß")
    .map(
      run => run.split_text(iota_subscript).map(it => unicode.fold_full(it)).join(iota_subscript)
    )
    .join("ß")
}

// The marks of lists and equations, beside which a space isn't a word break.
const unspaced_marks: List<Text> = [",", ";", "+", "×", "="]

fn without_spaces_at_marks(words: Str) -> Text {
  var key = ""
  for word in words.split(' ') {
    is_at_mark = unspaced_marks.any(mark => key.ends_with(mark) or word.starts_with(mark))
    if not key.is_empty() and not is_at_mark { key.push(' ') }
    key.add(word)
  }

  // Losing a space can put = next to a combining slash, and together they're ≠.
  if key.size < words.size { unicode.nfc(key) } else { key }
}

fn without_invisibles(text: Str) -> Text {
  var visible = ""
  for c in text.chars {
    if not is_invisible(c) { visible.push_char(c) }
  }

  visible
}

// What pasted text may hold unseen, such as soft hyphens, zero-width spaces and direction marks.
// Joiners and variation selectors aren't here, since they change the shapes of letters.
fn is_invisible(c: Char) -> Bool {
  c is '\u{ad}' | '\u{61c}' | '\u{200b}' | '\u{200e}' | '\u{200f}' | '\u{feff}'
    or c is '\u{202a}'..='\u{202e}' | '\u{2060}'..='\u{2064}' | '\u{2066}'..='\u{206f}'
}

// Replaces each of ‘ ’ ʻ ʼ Ꞌ ꞌ with '.
fn with_plain_apostrophes(text: Str) -> Text {
  var plain = ""
  for c in text.chars {
    is_styled = c is '\u{2018}' | '\u{2019}' | '\u{2bb}' | '\u{2bc}' | '\u{a78b}' | '\u{a78c}'
    plain.push_char(if is_styled { '\'' } else { c })
  }

  plain
}

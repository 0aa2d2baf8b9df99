import ./samples { apostrophes }

test "an answer's case, spacing, final full stop and way of typing don't matter" {
  (one, other) = each(
    ("the dog sleeps", "  The  dog\u{a0}sleeps. "),
    ("ñandú", "N\u{303}andu\u{301}"),
    ("k'ak'", "k’akʼ"),
    ("", " . "),
  )
  expect answer_key(one, false) == one and answer_key(other, false) == one
}

test "accents, word breaks and other punctuation matter" {
  (one, other) = each(("ma", "mà"), ("na ta", "nata"), ("ka", "k'a"), ("pa", "pa?"), ("1.5", "15"))
  expect answer_key(one, false) != answer_key(other, false)
}

test "case matters if the part says so" {
  expect answer_key("Qap.", true) == "Qap" and answer_key("qap", true) == "qap"
  expect answer_key("N\u{303}", true) == "Ñ"
}

test "only the seven are an apostrophe, and no character leaves a styled one in a key" {
  is_case_sensitive = each(false, true)
  for code in 0..=0xffff {
    c = Char.of(u32(code)) else continue
    key = answer_key("{c}", is_case_sensitive)
    expect (key == "'") == apostrophes.has(c)
    expect key.char_list().all(it => it == '\'' or not apostrophes.has(it))
  }
}

test "an answer is the same in each normal form, and in each case unless its part says otherwise" {
  for code in 0..=0x1ffff {
    c = Char.of(u32(code)) else continue
    typed = "{c}"
    if unicode.nfd(typed) != typed {
      for is_case_sensitive in [false, true] {
        expect answer_key(unicode.nfd(typed), is_case_sensitive)
          == answer_key(typed, is_case_sensitive)
      }
    }

    for other in [unicode.upper(typed), unicode.lower(typed)] {
      if other == typed { continue }
      expect (answer_key(other, true) == answer_key(typed, true)) == apostrophes.has(c)

      // I is the capital of both ı and i, which are different sounds. It's taken for i.
      // Unicode's capitals for ß and an iota subscript are SS and Ι, which are other letters.
      is_respelled = c == 'ß' or unicode.nfd(typed).contains("\u{345}")
      is_other = c == 'ı' or (is_respelled and other == unicode.upper(typed))
      expect (answer_key(other, false) == answer_key(typed, false)) == not is_other
    }
  }
}

// Each of these is written as one character, but is read as two or three.
const ligatures = "ŉẚﬀﬁﬂﬃﬄﬅﬆևﬓﬔﬕﬖﬗ"

fn letter_count(text: Str) -> Int {
  unicode.nfd(text).char_list().count(c => unicode.is_letter(c))
}

test "ignoring case adds a letter only to a ligature" {
  for code in 0..=0x1ffff {
    c = Char.of(u32(code)) else continue
    is_longer = letter_count(answer_key("{c}", false)) > letter_count(answer_key("{c}", true))
    expect is_longer == (ligatures.contains("{c}") and c != 'ŉ')  // Its apostrophe is no letter.
  }
}

test "every other character loses its case as Unicode says" {
  for code in 0..=0x1ffff {
    c = Char.of(u32(code)) else continue
    if c is 'ß' | 'ẞ' or c.is_space() or unicode.nfd("{c}").contains("\u{345}") { continue }
    expect unicode.nfc(without_case("{c}")) == unicode.nfc(unicode.name_key("{c}"))
  }
}

// Each row has four ways to type one letter, and the first is the one that's compared.
const cased_letters: List<List<Text>> = [
  ["s", "S", "ſ", "s"],
  ["ß", "ẞ", "ß", "ẞ"],
  ["α", "Α", "α", "Α"],
  ["ι", "Ι", "\u{1fbe}", "ι"],
  ["ᾳ", "ᾼ", "α\u{345}", "Α\u{345}"],
  ["ᾄ", "ᾌ", "α\u{345}\u{313}\u{301}", "ᾈ\u{301}"],
  ["σ", "Σ", "ς", "σ"],
  ["fi", "FI", "ﬁ", "Fi"],
]

type CasedLetter = Int where 0 <= it < 8

test "ignoring case leaves just the letters that were meant" (word: List<(CasedLetter, Style)>) {
  typed = word.map(((letter, style)) => cased_letters[letter][style]).join("")
  expect answer_key(typed, false) == word.map(((letter, _)) => cased_letters[letter][0]).join("")
}

// Unicode's invisible formatting characters, but for the three that say how letters join.
fn is_unseen(c: Char) -> Bool {
  unicode.is_default_ignorable(c)
    and unicode.category(c).label == "Cf"
    and c is not '\u{180e}' | '\u{200c}' | '\u{200d}'
}

test "a character in a word is ignored exactly if it can't be seen" {
  is_case_sensitive = each(false, true)
  for code in 0..=0xffff {
    c = Char.of(u32(code)) else continue
    expect (answer_key("a{c}b", is_case_sensitive) == "ab") == is_unseen(c)
  }
}

// These are what the steps of `answer_key` act on.
const pieces: List<Text> = ["e", "E", "\u{301}", "\u{323}", " ", ".", "’", "Ꞌ", "ŉ"]
const unseen: List<Text> = ["", "\u{ad}", "\u{200b}", "\u{2067}\u{200f}"]
type Piece = Int where 0 <= it < 9

// Each piece comes before one of `unseen`.
data Pasted { start: Style, pieces: List<(Piece, Style)> }

fn Pasted.seen(self) -> Text { @pieces.map(((piece, _)) => pieces[piece]).join("") }

fn Pasted.typed(self) -> Text {
  unseen[@start] + @pieces.map(((piece, mark)) => pieces[piece] + unseen[mark]).join("")
}

test "an answer has the key of what can be seen of it" (pasted: Pasted, is_case_sensitive: Bool) {
  expect answer_key(pasted.typed(), is_case_sensitive)
    == answer_key(pasted.seen(), is_case_sensitive)
}

test "a saved key loses its invisible characters, and any final full stop that they hid" {
  (saved, current) = each(
    ("\u{200f} Qap.\u{200e}", "Qap"),
    ("\u{200e}a.", "a."),
    ("e\u{ad}\u{301}", "é"),
    ("‘a.", "'a."),
  )
  expect former_key_of(saved) == current
}

test "a key that needs no upgrade is left as it is" (pasted: Pasted, is_case_sensitive: Bool) {
  key = answer_key(pasted.typed(), is_case_sensitive)
  expect former_key_of(key) == key
}

// Each row has four ways to type one letter, two in lower case and then two in capitals.
const spellings: List<List<Text>> = [
  ["e", "e", "E", "E"],
  ["é", "e\u{301}", "É", "E\u{301}"],
  ["ệ", "e\u{302}\u{323}", "Ệ", "Ẹ\u{302}"],
  ["ŋ", "ŋ", "Ŋ", "Ŋ"],
  ["й", "и\u{306}", "Й", "И\u{306}"],
]

const spaces: List<Text> = [" ", "\u{a0}", "\t\n", " \u{3000} "]
const endings: List<Text> = ["", ".", " . ", "\n"]
type Letter = Int where 0 <= it < 5
type Style = Int where 0 <= it < 4

data Stroke { letter: Letter, spelling: Style, space_before: Style? }

test "a key has just the letters and word breaks that were meant, however they were typed" (
  strokes: List<Stroke>,
  ending: Style,
  is_case_sensitive: Bool,
) {
  var typed = "", meant = ""
  for stroke in strokes {
    if stroke.space_before is some(space) {
      typed.add(spaces[space])
      if not meant.is_empty() { meant.add(" ") }
    }

    is_capital = is_case_sensitive and stroke.spelling >= 2
    typed.add(spellings[stroke.letter][stroke.spelling])
    meant.add(spellings[stroke.letter][if is_capital { 2 } else { 0 }])
  }

  expect answer_key(typed + endings[ending], is_case_sensitive) == meant
}

// ## Spaces in lists and equations

test "a space beside a character is ignored exactly if that's one of the five marks" {
  is_case_sensitive = each(false, true)
  for code in 0..=0xffff {
    c = Char.of(u32(code)) else continue

    // In every normal form, the Greek question mark is a semicolon.
    is_ignored = c is ',' | ';' | '+' | '×' | '=' | '\u{37e}' or c.is_space()
    unspaced = answer_key("a{c}b", is_case_sensitive)
    for spaced in ["a {c}b", "a{c} b"] {
      expect (answer_key(spaced, is_case_sensitive) == unspaced) == is_ignored
    }
  }
}

// The first five are the marks.
const terms: List<Text> = [",", ";", "+", "×", "=", "ka", "é", "1.5", "-", "≠"]
type Term = Int where 0 <= it < 10

data Spaced { term: Term, unseen_before: Style, space_before: Style? }

test "a key has a list's terms and marks, and just the word breaks that aren't beside a mark" (
  list: List<Spaced>,
  ending: Style,
  is_case_sensitive: Bool,
) {
  var typed = "", meant = ""
  for i, it in list {
    if it.space_before is some(space) {
      typed.add(spaces[space])
      if i > 0 and list[i - 1].term >= 5 and it.term >= 5 { meant.add(" ") }
    }

    typed.add(unseen[it.unseen_before] + unicode.nfd(terms[it.term]))
    meant.add(terms[it.term])
  }

  expect answer_key(typed + endings[ending], is_case_sensitive) == meant
}

type Mark = Int where 0 <= it < 5

test "spaces beside a mark never matter, whatever is around them" (
  before: Pasted,
  mark: Mark,
  after: Pasted,
  is_case_sensitive: Bool,
) {
  (left, right) = (before.typed(), after.typed())
  spaced = each(" {terms[mark]}", "{terms[mark]} ", " {terms[mark]} ")
  expect answer_key(left + spaced + right, is_case_sensitive)
    == answer_key(left + terms[mark] + right, is_case_sensitive)
}

test "nor do they matter in a key that was saved with them" (
  before: Pasted,
  mark: Mark,
  after: Pasted,
) {
  (left, right) = (answer_key(before.typed(), true), answer_key(after.typed(), true))
  spaced = each(" {terms[mark]}", "{terms[mark]} ", " {terms[mark]} ")
  key = left + terms[mark] + right
  expect former_key_of(left + spaced + right) == key and former_key_of(key) == key
}

test "an equals sign with a combining slash is ≠, beside which a space counts" {
  expect answer_key(each("a=\u{338}b", "a= \u{338}b"), false) == "a≠b"
  expect answer_key("a =\u{338} b", false) == "a ≠ b"
}

// ## Upgrades

type Version = Int where 1 <= it <= 4

// The key that each earlier version of Answer was saved with.
fn key_in(version: Version, typed: Str, is_case_sensitive: Bool) -> Text {
  visible = if version >= 3 { without_invisibles(typed) } else { "{typed}" }
  spaced = unicode.words(visible).join(" ")
  trimmed = unicode.trim(spaced.trim_suffix("."))
  var key = unicode.nfc(if is_case_sensitive { "{trimmed}" } else { unicode.name_key(trimmed) })
  if version >= 2 { key = with_plain_apostrophes(key) }
  if version >= 4 { without_spaces_at_marks(key) } else { key }
}

fn upgraded(version: Version, typed: Str, is_case_sensitive: Bool) -> Answer {
  var key = key_in(version, typed, is_case_sensitive)
  if version <= 1 { key = AnswerV2.upgrade(AnswerV1 { typed, key }).key }
  if version <= 2 { key = AnswerV3.upgrade(AnswerV2 { typed, key }).key }
  if version <= 3 { key = AnswerV4.upgrade(AnswerV3 { typed, key }).key }
  Answer.upgrade(AnswerV4 { typed, key })
}

const awkward: List<Text> = [
  "ß",
  "ẞ",
  "S",
  "ᾳ",
  "ᾼ",
  "ς",
  "İ",
  "ŉ",
  "Ꞌ",
  "’",
  ".",
  " ",
  "=",
  "\u{338}",
  "\u{301}",
  "\u{200e}",
]

type Awkward = Int where 0 <= it < 16

test "an answer has the same key whichever version saved it" (text: List<Awkward>) {
  (version, is_case_sensitive) = (each(1..5), each(false, true))
  typed = text.map(it => awkward[it]).join("")
  expect upgraded(Version(version), typed, is_case_sensitive).key
    == answer_key(typed, is_case_sensitive)
}

test "so does one whose invisible character hid a full stop or parted two marks" {
  (version, is_case_sensitive) = (each(1..5), each(false, true))
  typed = each("at 5 p.m.\u{200e}.", "k\u{1fb3}\u{ad}\u{338}")
  expect upgraded(Version(version), typed, is_case_sensitive).key
    == answer_key(typed, is_case_sensitive)
}

test "so does every character that has a case" {
  is_case_sensitive = each(false, true)
  for code in 0..=0x1ffff {
    c = Char.of(u32(code)) else continue
    typed = "{c}"
    if unicode.upper(typed) == typed and unicode.name_key(typed) == typed { continue }
    expect upgraded(4, typed, is_case_sensitive).key == answer_key(typed, is_case_sensitive)
  }
}

import ./samples { apostrophes }

test "a name's case, accents, spaces and punctuation don't matter" {
  (one, other) = each(
    ("Māori", " maori "),
    ("Ma\u{304}ori", "MĀORI"),
    ("Kʼicheʼ", "K'iche'"),
    ("ǃXóõ", "!Xoo"),
    ("Tok Pisin", "tok-pisin"),
    ("Русский", "русский"),
    ("Meꞌphaa", "Me'phaa"),
    ("Kırgız", "KIRGIZ"),
    ("Tłı̨chǫ", "Tlicho"),
    ("Føroyskt", "Foroyskt"),
    ("Ɗuwai", "Duwai"),
    ("Maraʈhi", "Marathi"),
    ("Ⱪazaⱪ", "Kazak"),
    ("LEꝀUṈEN", "Lekunen"),
    ("Yolŋu", "Yolnu"),
    ("Norðmál", "Nordmal"),
    ("عر\u{640}بي", "عربي"),
  )
  expect Languages([one]).has_any(Languages([other]))
}

test "one name in common is enough, and the start of a name isn't" {
  known = Languages(["English", "Farsi", "Malay"])
  expect known.has_any(Languages(["Persian", "Farsi"]))
  expect not known.has_any(Languages(["Malayalam"]))
  expect not Languages([]).has_any(known)
}

test "a name needs a letter or a digit" {
  expect Name.of(each("", " ", "?!")) is none
  expect Name.of("日本語") is not none
}

test "every character has the same key in each of its cases and normal forms" {
  for code in 0..=0x1ffff {
    c = Char.of(u32(code)) else continue
    typed = "{c}"
    for other in [
      unicode.upper(typed),
      unicode.lower(typed),
      unicode.nfd(typed),
      unicode.nfkc(typed),
    ] {
      if other != typed { expect key_of(other) == key_of(typed) }
    }
  }
}

test "no space, punctuation, apostrophe or invisible character changes a name" {
  for code in 0..=0xffff {
    c = Char.of(u32(code)) else continue
    if c.is_space()
        or unicode.category(c).label.starts_with("P")
        or apostrophes.has(c)
        or unicode.is_default_ignorable(c) {
      expect key_of("me{c}phaa") == "mephaa"
    }
  }
}

// Each row is a letter, and then all that Unicode names as that small letter "with" something,
// barred or dotless, but doesn't decompose.
const marked_letters: List<Text> = [
  "aᶏⱥ",
  "bƀƃɓᵬᶀꞗ",
  "cƈȼɕꞓꞔ\u{1df1d}",
  "dđƌȡɖɗᵭᶁᶑꟈ\u{1df25}",
  "eɇᶒⱸꬳꬴ",
  "fƒᵮᶂꞙ",
  "gǥɠᶃꞡ",
  "hħɦⱨꞕ",
  "iıɨᶖ\u{1df1a}",
  "jȷɉɟʄʝ",
  "kƙᶄⱪꝁꝃꝅꞣ",
  "lłƚȴɫɬɭᶅⱡꝉꞎꬷꬸꬹ\u{1df11}\u{1df13}\u{1df26}",
  "mɱᵯᶆꬺ",
  "nƞȵɲɳᵰᶇꞑꞥꬻ\u{1df27}",
  "oøɵⱺꝋꝍ\u{1df1b}",
  "pƥᵱᵽᶈꝑꝓꝕ",
  "qɋʠꝗꝙ",
  "rɍɼɽɾᵲᵳᶉꞧꭉ\u{1df16}\u{1df28}",
  "sȿʂᵴᶊꞩꟊ\u{a7cd}\u{1df1e}\u{1df29}",
  "tŧƫƭȶʈᵵⱦ\u{1df09}\u{1df2a}",
  "uʉᶙꞹꭎꭒ",
  "vʋᶌⱱⱴꝟ",
  "wⱳ",
  "xᶍꭖꭗꭘꭙ",
  "yƴɏỿꭚ",
  "zƶȥɀʐʑᵶᶎⱬ",
]

test "every Latin letter with a stroke, a hook or a like mark matches its plain letter" {
  for row in marked_letters {
    for c in row.chars { expect key_of("{c}") == row.first_bytes(1) }
  }
}

// Each row has the ways to type one letter or digit.
const spellings: List<List<Text>> = [
  ["a", "Ā", "a\u{301}", "ａ"],
  ["i", "I", "ı", "İ"],
  ["l", "Ł", "ł", "ḷ"],
  ["σ", "Σ", "ς", "σ\u{301}"],
  ["2", "²", "₂", "２"],
]

const separators: List<Text> = ["", " ", "-", "ꞌ"]
type Letter = Int where 0 <= it < 5
type Style = Int where 0 <= it < 4
type Word = List<Letter> where 1 <= it.size <= 4

// One of three words, with a spelling and a separator for each place in it.
type WordChoice = Int where 0 <= it < 3
data Typing { word: WordChoice, styles: [(Style, Style); 4] }

fn Typing.name(self, words: [Word]) -> Name {
  var typed = ""
  for at, letter in words[@word] {
    (spelling, separator) = @styles[at]
    typed.add("{spellings[letter][spelling]}{separators[separator]}")
  }

  Name(typed)
}

test "two lists share a language exactly if the same name was meant, however it was typed" (
  words: [Word; 3],
  known: List<Typing>,
  used: List<Typing>,
) {
  is_shared = known.any(one => used.any(other => words[one.word] == words[other.word]))
  names = known.map(it => it.name(words))
  of_puzzle = Languages(used.map(it => it.name(words)))
  expect Languages(names).has_any(of_puzzle) == is_shared
}

// ## Pieces of names

const dividers: List<Text> = ["(", ") ", ", ", " ;", "/", "(?)"]
type Divider = Int where 0 <= it < 6

// A name of one or more words. Each later one follows a divider, or just a space.
data Phrase {
  first: Typing,
  second: (Divider?, Typing)?,
  third: (Divider?, Typing)?,
  end: Divider?,
}

fn Phrase.later(self) -> List<(Divider?, Typing)> { [@second, @third].filter_map(it => it) }

fn Phrase.name(self, words: [Word]) -> Name? {
  var typed = "{@first.name(words)}"
  for (divider, word) in @later() {
    typed.add("{divider.map(it => dividers[it]) else " "}{word.name(words)}")
  }

  Name.of(typed + (@end.map(it => dividers[it]) else ""))
}

// The letters of each of its pieces, and of the whole.
fn Phrase.meanings(self, words: [Word]) -> List<List<Letter>> {
  var pieces: List<List<Letter>> = [words[@first.word]]
  for (divider, word) in @later() {
    if divider is not none { pieces.push([]) }
    pieces[pieces.size - 1].extend(words[word.word])
  }

  pieces + [pieces.flat_map(piece => piece)]
}

test "two lists share a language exactly if one was meant in both, as a name or a piece of one" (
  words: [Word; 3],
  known: List<Phrase>,
  used: List<Phrase>,
) {
  names = [known, used].map(phrases => Languages(phrases.filter_map(it => it.name(words))))
  meant = [known, used].map(phrases => {
    Set.of(phrases.filter(it => it.name(words) is not none).flat_map(it => it.meanings(words)))
  })

  expect names[0].has_any(names[1]) == meant[0].has_any(meant[1])
}

test "just five marks divide a name" {
  welsh = Languages(["Welsh"])
  for code in 0..=0xffff {
    c = Char.of(u32(code)) else continue
    expect Languages([Name("English{c}Welsh")]).has_any(welsh) == (c is '(' | ')' | ',' | ';' | '/')
  }
}

test "a piece matches whatever it says, unless it has no letter or digit" {
  expect Languages(["Sami (Northern)"]).has_any(Languages(["Sotho (Northern)"]))
  expect not Languages(["basic Welsh"]).has_any(Languages(["Welsh"]))
  expect not Languages(["Welsh (?), ꞌ"]).has_any(Languages(["Zulu (?), ꞌ", "ꞌ"]))
}

test "a name's pieces count even if it isn't shown, because a later name matches it" {
  known = Languages(["English, Welsh", "English Welsh"])
  expect known.names() == ["English Welsh"] and known.has_any(Languages(["Welsh"]))
}

// ## Upgrades

test "a name that an earlier version saved matches as a new one does" {
  (key, name, other) = each(
    ("meꞌphaa", "Meꞌphaa", "Me'phaa"),
    ("kırgız", "Kırgız", "KIRGIZ"),
    ("maraʈhi", "Maraʈhi", "Marathi"),
    ("maori", "Māori", "Maori"),
    ("englishmaraʈhi", "English, Maraʈhi", "Marathi (basic)"),
  )
  saved = LanguagesV1 { names_by_key: Map.of_pairs([(key, name)]) }
  upgraded = Languages.upgrade(LanguagesV3.upgrade(LanguagesV2.upgrade(saved)))
  expect upgraded.has_any(Languages([other])) and upgraded.names() == [name]
}

import ./samples { apostrophes }

test "a name's case, accents, spaces and punctuation don't matter" {
  (one, other) = each(
    ("Māori", " maori "),
    ("Ma\u{304}ori", "MĀORI"),
    ("Kʼicheʼ", "K'iche'"),
    ("ǃXóõ", "!Xoo"),
    ("Tok Pisin", "tok-pisin"),
    ("Русский", "русский"),
    ("Meꞌphaa", "Me'phaa"),
    ("Kırgız", "KIRGIZ"),
    ("Tłı̨chǫ", "Tlicho"),
    ("Føroyskt", "Foroyskt"),
    ("Ɗuwai", "Duwai"),
    ("Maraʈhi", "Marathi"),
    ("Ⱪazaⱪ", "Kazak"),
    ("LEꝀUṈEN", "Lekunen"),
    ("Yolŋu", "Yolnu"),
    ("Norðmál", "Nordmal"),
    ("عر\u{640}بي", "عربي"),
  )
  expect Languages([one]).has_any(Languages([other]))
}

test "one name in common is enough, and part of a name isn't" {
  known = Languages(["English", "Farsi", "Malay"])
  expect known.has_any(Languages(["Persian", "Farsi"]))
  expect not known.has_any(Languages(["Malayalam"]))
  expect not Languages([]).has_any(known)
}

test "a name needs a letter or a digit" {
  expect Name.of(each("", " ", "?!")) is none
  expect Name.of("日本語") is not none
}

test "every character has the same key in each of its cases and normal forms" {
  for code in 0..=0x1ffff {
    c = Char.of(u32(code)) else continue
    typed = "{c}"
    for other in [
      unicode.upper(typed),
      unicode.lower(typed),
      unicode.nfd(typed),
      unicode.nfkc(typed),
    ] {
      if other != typed { expect key_of(other) == key_of(typed) }
    }
  }
}

test "no space, punctuation, apostrophe or invisible character changes a name" {
  for code in 0..=0xffff {
    c = Char.of(u32(code)) else continue
    if c.is_space()
        or unicode.category(c).label.starts_with("P")
        or apostrophes.has(c)
        or unicode.is_default_ignorable(c) {
      expect key_of("me{c}phaa") == "mephaa"
    }
  }
}

// Each row is a letter, and then all that Unicode names as that small letter "with" something,
// barred or dotless, but doesn't decompose.
const marked_letters: List<Text> = [
  "aᶏⱥ",
  "bƀƃɓᵬᶀꞗ",
  "cƈȼɕꞓꞔ\u{1df1d}",
  "dđƌȡɖɗᵭᶁᶑꟈ\u{1df25}",
  "eɇᶒⱸꬳꬴ",
  "fƒᵮᶂꞙ",
  "gǥɠᶃꞡ",
  "hħɦⱨꞕ",
  "iıɨᶖ\u{1df1a}",
  "jȷɉɟʄʝ",
  "kƙᶄⱪꝁꝃꝅꞣ",
  "lłƚȴɫɬɭᶅⱡꝉꞎꬷꬸꬹ\u{1df11}\u{1df13}\u{1df26}",
  "mɱᵯᶆꬺ",
  "nƞȵɲɳᵰᶇꞑꞥꬻ\u{1df27}",
  "oøɵⱺꝋꝍ\u{1df1b}",
  "pƥᵱᵽᶈꝑꝓꝕ",
  "qɋʠꝗꝙ",
  "rɍɼɽɾᵲᵳᶉꞧꭉ\u{1df16}\u{1df28}",
  "sȿʂᵴᶊꞩꟊ\u{a7cd}\u{1df1e}\u{1df29}",
  "tŧƫƭȶʈᵵⱦ\u{1df09}\u{1df2a}",
  "uʉᶙꞹꭎꭒ",
  "vʋᶌⱱⱴꝟ",
  "wⱳ",
  "xᶍꭖꭗꭘꭙ",
  "yƴɏỿꭚ",
  "zƶȥɀʐʑᵶᶎⱬ",
]

test "every Latin letter with a stroke, a hook or a like mark matches its plain letter" {
  for row in marked_letters {
    for c in row.chars { expect key_of("{c}") == row.first_bytes(1) }
  }
}

// Each row has the ways to type one letter or digit.
const spellings: List<List<Text>> = [
  ["a", "Ā", "a\u{301}", "ａ"],
  ["i", "I", "ı", "İ"],
  ["l", "Ł", "ł", "ḷ"],
  ["σ", "Σ", "ς", "σ\u{301}"],
  ["2", "²", "₂", "２"],
]

const separators: List<Text> = ["", " ", "-", "ꞌ"]
type Letter = Int where 0 <= it < 5
type Style = Int where 0 <= it < 4
type Word = List<Letter> where 1 <= it.size <= 4

// One of three words, with a spelling and a separator for each place in it.
type WordChoice = Int where 0 <= it < 3
data Typing { word: WordChoice, styles: [(Style, Style); 4] }

fn Typing.name(self, words: [Word]) -> Name {
  var typed = ""
  for at, letter in words[@word] {
    (spelling, separator) = @styles[at]
    typed.add("{spellings[letter][spelling]}{separators[separator]}")
  }

  Name(typed)
}

test "two lists share a language exactly if the same name was meant, however it was typed" (
  words: [Word; 3],
  known: List<Typing>,
  used: List<Typing>,
) {
  is_shared = known.any(one => used.any(other => words[one.word] == words[other.word]))
  names = known.map(it => it.name(words))
  of_puzzle = Languages(used.map(it => it.name(words)))
  expect Languages(names).has_any(of_puzzle) == is_shared
}

test "a name that an earlier version saved matches as a new one does" {
  (key, name, other) = each(
    ("meꞌphaa", "Meꞌphaa", "Me'phaa"),
    ("kırgız", "Kırgız", "KIRGIZ"),
    ("maraʈhi", "Maraʈhi", "Marathi"),
    ("maori", "Māori", "Maori"),
  )
  saved = LanguagesV1 { names_by_key: Map.of_pairs([(key, name)]) }
  upgraded = Languages.upgrade(LanguagesV2.upgrade(saved))
  expect upgraded.has_any(Languages([other])) and upgraded.names() == [name]
}

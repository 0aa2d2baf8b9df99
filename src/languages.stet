// The names of languages and their families, and when two of them are the same.
part upgrades/languages

import unicode
import server/store

pub type Name = Text
  where it.size <= 100 and not letters_of(it).is_empty(), "must be a name of up to 100 bytes"

// Two names are the same if they have the same key. It errs toward a match, since missing one would
// have someone test a language that they know. Keys are stored, so a change needs a new version
// in upgrades/languages.stet.
pub fn key_of(name: Str) -> Text { with_plain_letters(letters_of(name)) }

// The name's letters and digits, in lower case and without the accents that Unicode can take off.
fn letters_of(name: Str) -> Text {
  var key = ""
  for c in unicode.fold_full(unicode.nfkd(name)).chars {
    if (unicode.is_letter(c) or unicode.is_digit(c)) and not is_often_typed_as_punctuation(c) {
      key.push_char(c)
    }
  }

  key
}

// The click letters, as in ǃXóõ, and the modifier letters, as in Kʼicheʼ.
fn is_often_typed_as_punctuation(c: Char) -> Bool {
  c is '\u{1c0}'..='\u{1c3}' | '\u{2b0}'..='\u{2ff}'
}

// Also leaves out what only Unicode calls a letter: the apostrophe in Meꞌphaa, Arabic's stretching
// line, and invisible fillers.
fn with_plain_letters(letters: Str) -> Text {
  var plain = ""
  for c in letters.chars {
    if c is '\u{a78c}' | '\u{640}' or unicode.is_default_ignorable(c) { continue }
    plain.push_char(plain_letter(c))
  }

  plain
}

// A Latin letter without its stroke, hook, tail or curl. The dotless ı's capital is I.
table plain_letter(c: Char) -> Char {
  'ᶏ' or 'ⱥ'                             => 'a'
  'ƀ' or 'ƃ' or 'ɓ' or 'ᵬ' or 'ᶀ' or 'ꞗ' => 'b'
  'ƈ' or 'ȼ' or 'ɕ' or 'ꞓ' or 'ꞔ' or '\u{1df1d}' => 'c'
  'ð' or 'đ' or 'ƌ' or 'ȡ' or 'ɖ' or 'ɗ' or 'ᵭ' or 'ᶁ' or 'ᶑ' or 'ꟈ' or '\u{1df25}' => 'd'
  'ɇ' or 'ᶒ' or 'ⱸ' or 'ꬳ' or 'ꬴ'        => 'e'
  'ƒ' or 'ᵮ' or 'ᶂ' or 'ꞙ'               => 'f'
  'ǥ' or 'ɠ' or 'ᶃ' or 'ꞡ'               => 'g'
  'ħ' or 'ɦ' or 'ⱨ' or 'ꞕ'               => 'h'
  'ı' or 'ɨ' or 'ᶖ' or '\u{1df1a}'       => 'i'
  'ȷ' or 'ɉ' or 'ɟ' or 'ʄ' or 'ʝ'        => 'j'
  'ƙ' or 'ᶄ' or 'ⱪ' or 'ꝁ' or 'ꝃ' or 'ꝅ' or 'ꞣ' => 'k'
  'ł' or 'ƚ' or 'ȴ' or 'ɫ' or 'ɬ' or 'ɭ' or 'ᶅ' or 'ⱡ' or 'ꝉ' or 'ꞎ' or 'ꬷ' or 'ꬸ' => 'l'
  'ꬹ' or '\u{1df11}' or '\u{1df13}' or '\u{1df26}' => 'l'
  'ɱ' or 'ᵯ' or 'ᶆ' or 'ꬺ'               => 'm'
  'ŋ' or 'ƞ' or 'ȵ' or 'ɲ' or 'ɳ' or 'ᵰ' or 'ᶇ' or 'ꞑ' or 'ꞥ' or 'ꬻ' or '\u{1df27}' => 'n'
  'ø' or 'ɵ' or 'ⱺ' or 'ꝋ' or 'ꝍ' or '\u{1df1b}' => 'o'
  'ƥ' or 'ᵱ' or 'ᵽ' or 'ᶈ' or 'ꝑ' or 'ꝓ' or 'ꝕ' => 'p'
  'ɋ' or 'ʠ' or 'ꝗ' or 'ꝙ'               => 'q'
  'ɍ' or 'ɼ' or 'ɽ' or 'ɾ' or 'ᵲ' or 'ᵳ' or 'ᶉ' or 'ꞧ' or 'ꭉ' or '\u{1df16}' or '\u{1df28}' => 'r'
  'ȿ' or 'ʂ' or 'ᵴ' or 'ᶊ' or 'ꞩ' or 'ꟊ' or '\u{a7cd}' or '\u{1df1e}' or '\u{1df29}' => 's'
  'ŧ' or 'ƫ' or 'ƭ' or 'ȶ' or 'ʈ' or 'ᵵ' or 'ⱦ' or '\u{1df09}' or '\u{1df2a}' => 't'
  'ʉ' or 'ᶙ' or 'ꞹ' or 'ꭎ' or 'ꭒ'        => 'u'
  'ʋ' or 'ᶌ' or 'ⱱ' or 'ⱴ' or 'ꝟ'        => 'v'
  'ⱳ'                                    => 'w'
  'ᶍ' or 'ꭖ' or 'ꭗ' or 'ꭘ' or 'ꭙ'        => 'x'
  'ƴ' or 'ɏ' or 'ỿ' or 'ꭚ'               => 'y'
  'ƶ' or 'ȥ' or 'ɀ' or 'ʐ' or 'ʑ' or 'ᵶ' or 'ᶎ' or 'ⱬ' => 'z'
  else                                   => c
}

const dividing_marks = ascii_set("(),;/")

// A language's name stands for itself and for each of its pieces, as in "Welsh (basic)".
pub fn keys_of(name: Str) -> List<Text> {
  claim result.has(key_of(name))

  var keys =
    name.split_in(dividing_marks).map(piece => key_of(piece)).filter(key => not key.is_empty())
  keys.push(key_of(name))
  keys
}

// The languages that a writer knows, or that a puzzle is in. `names_by_key` has the names that are
// shown, and `keys` has all that the given names stand for.
pub type Languages { pub readonly names_by_key: Map<Text, Text>, pub readonly keys: Set<Text> }

pub fn Languages.new(names: [Name]) -> Languages {
  claim every name in names { result.names_by_key.has(key_of(name)) }
  claim every key, name in result.names_by_key {
    key == key_of(name) and names.any(it => it == name)
  }

  claim every name in names {
    every key in keys_of(name) { result.keys.has(key) }
  }

  var names_by_key = Map<Text, Text>(), keys = Set<Text>()
  for name in names {
    names_by_key[key_of(name)] = name
    keys.extend(keys_of(name))
  }

  Languages { names_by_key, keys }
}

pub fn Languages.names(self) -> List<Text> { @names_by_key.values() }

pub fn Languages.has_any(self, others: Languages) -> Bool {
  claim result == any key in others.keys { @keys.has(key) }

  others.keys.any(key => @keys.has(key))
}

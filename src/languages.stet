// The names of languages and their families, and when two of them are the same.
import unicode
import server/store

pub type Name = Text
  where it.size <= 100 and not letters_of(it).is_empty(), "must be a name of up to 100 bytes"

// Two names are the same if they have the same key. It errs toward a match, since missing one would
// have someone test a language that they know. Keys are stored, so a change needs a migration.
pub fn key_of(name: Str) -> Text { with_plain_letters(letters_of(name)) }

// The name's letters and digits, in lower case and without the accents that Unicode can take off.
fn letters_of(name: Str) -> Text {
  var key = ""
  for c in unicode.fold_full(unicode.nfkd(name)).chars {
    if (unicode.is_letter(c) or unicode.is_digit(c)) and not is_often_typed_as_punctuation(c) {
      key.push_char(c)
    }
  }

  key
}

// The click letters, as in ǃXóõ, and the modifier letters, as in Kʼicheʼ.
fn is_often_typed_as_punctuation(c: Char) -> Bool {
  c is '\u{1c0}'..='\u{1c3}' | '\u{2b0}'..='\u{2ff}'
}

// Also leaves out what only Unicode calls a letter: the apostrophe in Meꞌphaa, Arabic's stretching
// line, and invisible fillers.
fn with_plain_letters(letters: Str) -> Text {
  var plain = ""
  for c in letters.chars {
    if c is '\u{a78c}' | '\u{640}' or unicode.is_default_ignorable(c) { continue }
    plain.push_char(plain_letter(c))
  }

  plain
}

// A Latin letter without its stroke, bar or hook. The dotless ı is here since its capital is I.
table plain_letter(c: Char) -> Char {
  'ⱥ'                      => 'a'
  'ƀ' or 'ɓ'               => 'b'
  'ƈ' or 'ȼ'               => 'c'
  'đ' or 'ð' or 'ɖ' or 'ɗ' => 'd'
  'ɇ'                      => 'e'
  'ƒ'                      => 'f'
  'ǥ' or 'ɠ'               => 'g'
  'ħ' or 'ɦ'               => 'h'
  'ı' or 'ɨ'               => 'i'
  'ɉ'                      => 'j'
  'ƙ'                      => 'k'
  'ł' or 'ƚ' or 'ɫ' or 'ɬ' => 'l'
  'ɲ' or 'ŋ'               => 'n'
  'ø' or 'ɵ'               => 'o'
  'ƥ' or 'ᵽ'               => 'p'
  'ɍ' or 'ɽ'               => 'r'
  'ŧ' or 'ƭ' or 'ⱦ'        => 't'
  'ʉ'                      => 'u'
  'ʋ'                      => 'v'
  'ⱳ'                      => 'w'
  'ƴ' or 'ɏ'               => 'y'
  'ƶ'                      => 'z'
  else                     => c
}

// The languages that a writer knows, or that a puzzle is in.
pub type Languages { pub readonly names_by_key: Map<Text, Text> }

pub Languages is store.Row {
  version = 2
  fn upgrade(take old: LanguagesV1) -> Languages {
    var names_by_key = Map<Text, Text>()
    for key, name in old.names_by_key { names_by_key[with_plain_letters(key)] = name }
    Languages { names_by_key }
  }
}

// Its keys are from `letters_of`.
data LanguagesV1 { names_by_key: Map<Text, Text> }
pub LanguagesV1 is store.Row

pub fn Languages.new(names: [Name]) -> Languages {
  claim every name in names { result.names_by_key.has(key_of(name)) }
  claim every key, name in result.names_by_key {
    key == key_of(name) and names.any(it => it == name)
  }

  var names_by_key = Map<Text, Text>()
  for name in names { names_by_key[key_of(name)] = name }
  Languages { names_by_key }
}

pub fn Languages.names(self) -> List<Text> { @names_by_key.values() }

pub fn Languages.has_any(self, others: Languages) -> Bool {
  claim result == any key, _ in others.names_by_key { @names_by_key.has(key) }

  others.names_by_key.any((key, _) => @names_by_key.has(key))
}

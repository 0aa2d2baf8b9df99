// The names of languages and their families, and when two of them are the same.
import unicode
import server/store

pub type Name = Text
  where it.size <= 100 and not key_of(it).is_empty(), "must be a name of up to 100 bytes"

// Two names are the same if they have the same key. It errs toward a match, since missing one would
// have someone test a language that they know. Keys are stored, so a change needs a migration.
pub fn key_of(name: Str) -> Text {
  var key = ""
  for c in unicode.fold_full(unicode.nfkd(name)).chars {
    if (unicode.is_letter(c) or unicode.is_digit(c)) and not is_often_typed_as_punctuation(c) {
      key.push_char(c)
    }
  }

  key
}

// The click letters, as in ǃXóõ, and the modifier letters, as in Kʼicheʼ.
fn is_often_typed_as_punctuation(c: Char) -> Bool {
  c is '\u{1c0}'..='\u{1c3}' | '\u{2b0}'..='\u{2ff}'
}

// The languages that a writer knows, or that a puzzle is in.
pub type Languages { pub readonly names_by_key: Map<Text, Text> }
pub Languages is store.Row

pub fn Languages.new(names: [Name]) -> Languages {
  var names_by_key = Map<Text, Text>()
  for name in names { names_by_key[key_of(name)] = name }
  Languages { names_by_key }
}

pub fn Languages.names(self) -> List<Text> { @names_by_key.values() }

pub fn Languages.has_any(self, others: Languages) -> Bool {
  claim result == any key, _ in others.names_by_key { @names_by_key.has(key) }

  others.names_by_key.any((key, _) => @names_by_key.has(key))
}

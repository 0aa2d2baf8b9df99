// The lists of languages that earlier versions saved, newest first, and how each gets today's keys.
part of languages

pub Languages is store.Row {
  version = 4
  fn upgrade(take old: LanguagesV3) -> Languages {
    keys = Set.of(old.names_by_key.values().flat_map(name => keys_of(name)))
    Languages { names_by_key: old.names_by_key, keys }
  }
}

// It has no keys for its names' pieces.
data LanguagesV3 { names_by_key: Map<Text, Text> }

pub LanguagesV3 is store.Row {
  version = 3
  fn upgrade(take old: LanguagesV2) -> LanguagesV3 {
    var names_by_key = Map<Text, Text>()
    for key, name in old.names_by_key { names_by_key[with_plain_letters(key)] = name }
    LanguagesV3 { names_by_key }
  }
}

// Its keys may have letters that aren't plain.
data LanguagesV2 { names_by_key: Map<Text, Text> }

pub LanguagesV2 is store.Row {
  version = 2
  fn upgrade(take old: LanguagesV1) -> LanguagesV2 {
    LanguagesV2 { names_by_key: old.names_by_key }
  }
}

// Its keys are from `letters_of`.
data LanguagesV1 { names_by_key: Map<Text, Text> }
pub LanguagesV1 is store.Row

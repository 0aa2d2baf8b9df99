test "a name's case, accents, spaces and punctuation don't matter" {
  (one, other) = each(
    ("Māori", " maori "),
    ("Ma\u{304}ori", "MĀORI"),
    ("Kʼicheʼ", "K'iche'"),
    ("ǃXóõ", "!Xoo"),
    ("Tok Pisin", "tok-pisin"),
    ("Русский", "русский"),
  )
  expect Languages([one]).has_any(Languages([other]))
}

test "one name in common is enough, and part of a name isn't" {
  known = Languages(["English", "Farsi", "Malay"])
  expect known.has_any(Languages(["Persian", "Farsi"]))
  expect not known.has_any(Languages(["Malayalam"]))
  expect not Languages([]).has_any(known)
}

test "a name needs a letter or a digit" {
  expect Name.of(each("", " ", "?!")) is none
  expect Name.of("日本語") is not none
}

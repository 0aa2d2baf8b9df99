import ./samples { apostrophes }

test "an answer's case, spacing, final full stop and way of typing don't matter" {
  (one, other) = each(
    ("the dog sleeps", "  The  dog\u{a0}sleeps. "),
    ("ñandú", "N\u{303}andu\u{301}"),
    ("k'ak'", "k’akʼ"),
    ("", " . "),
  )
  expect answer_key(one, false) == one and answer_key(other, false) == one
}

test "accents, word breaks and other punctuation matter" {
  (one, other) = each(("ma", "mà"), ("na ta", "nata"), ("ka", "k'a"), ("pa", "pa?"), ("1.5", "15"))
  expect answer_key(one, false) != answer_key(other, false)
}

test "case matters if the part says so" {
  expect answer_key("Qap.", true) == "Qap" and answer_key("qap", true) == "qap"
  expect answer_key("N\u{303}", true) == "Ñ"
}

test "only the seven are an apostrophe, and no character leaves a styled one in a key" {
  is_case_sensitive = each(false, true)
  for code in 0..=0xffff {
    c = Char.of(u32(code)) else continue
    key = answer_key("{c}", is_case_sensitive)
    expect (key == "'") == apostrophes.has(c)
    expect key.char_list().all(it => it == '\'' or not apostrophes.has(it))
  }
}

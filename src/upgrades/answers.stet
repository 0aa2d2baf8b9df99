// The answers that earlier versions saved, newest first, and how each gets today's key.
part of puzzle

pub Answer is store.Row {
  version = 5
  fn upgrade(take old: AnswerV4) -> Answer {
    // An answer doesn't say whether its part is case-sensitive. It is if folding would change the
    // old key. If not, then either case was ignored, or ignoring it makes no difference.
    decomposed = unicode.nfd(old.key)
    key = answer_key(old.typed, is_case_sensitive: unicode.fold_full(decomposed) != decomposed)
    replaced_key: Text? = if key == old.key { none } else { old.key }
    Answer { typed: old.typed, key, replaced_key }
  }
}

// Its key may have ss for ß, or ι for an iota subscript.
data AnswerV4 { typed: Text, key: Text }

pub AnswerV4 is store.Row {
  version = 4
  fn upgrade(take old: AnswerV3) -> AnswerV4 {
    AnswerV4 { typed: old.typed, key: without_spaces_at_marks(old.key) }
  }
}

// Its key may have a space beside one of `unspaced_marks`.
data AnswerV3 { typed: Text, key: Text }

pub AnswerV3 is store.Row {
  version = 3
  fn upgrade(take old: AnswerV2) -> AnswerV3 {
    AnswerV3 { typed: old.typed, key: saved_words(old.key) }
  }
}

// Its key may have an invisible character.
data AnswerV2 { typed: Text, key: Text }

pub AnswerV2 is store.Row {
  version = 2
  fn upgrade(take old: AnswerV1) -> AnswerV2 {
    AnswerV2 { typed: old.typed, key: with_plain_apostrophes(old.key) }
  }
}

// Its key may have a styled apostrophe.
data AnswerV1 { typed: Text, key: Text }
pub AnswerV1 is store.Row

// What a key that any earlier version saved had become by version 4, as `Answer.former_key` has it.
pub fn former_key_of(saved: Str) -> Text { without_spaces_at_marks(saved_words(saved)) }

// Like `plain_words`, but from a key that any version saved.
fn saved_words(saved: Str) -> Text {
  if not saved.chars.any(c => is_invisible(c)) { return with_plain_apostrophes(saved) }

  // Its case is already settled, and if it ends in a full stop, that wasn't the final one.
  plain_words(if saved.ends_with(".") { "{saved}." } else { "{saved}" }, is_case_sensitive: true)
}

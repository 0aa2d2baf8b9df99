// The answers that earlier versions saved, newest first, and how each gets today's key.
part of puzzle

pub Answer is store.Row {
  version = 5
  former_key_if_changed as "replaced_key"
  fn upgrade(take old: AnswerV4) -> Answer {
    // An answer doesn't say whether its part is case-sensitive. It is if folding would change the
    // old key. If not, then either case was ignored, or ignoring it makes no difference.
    decomposed = unicode.nfd(old.key)
    key = answer_key(old.typed, is_case_sensitive: unicode.fold_full(decomposed) != decomposed)
    former_key_if_changed: Text? = if key == old.key { none } else { old.key }
    Answer { typed: old.typed, key, former_key_if_changed }
  }
}

// Its key may have ss for ß, or ι for an iota subscript.
data AnswerV4 { typed: Text, key: Text }

pub AnswerV4 is store.Row {
  version = 4
  fn upgrade(take old: AnswerV3) -> AnswerV4 {
    AnswerV4 { typed: old.typed, key: without_spaces_at_marks(old.key) }
  }
}

// Its key may have a space beside one of `unspaced_marks`.
data AnswerV3 { typed: Text, key: Text }

pub AnswerV3 is store.Row {
  version = 3
  fn upgrade(take old: AnswerV2) -> AnswerV3 {
    AnswerV3 { typed: old.typed, key: saved_words(old.key) }
  }
}

// Its key may have an invisible character.
data AnswerV2 { typed: Text, key: Text }

pub AnswerV2 is store.Row {
  version = 2
  fn upgrade(take old: AnswerV1) -> AnswerV2 {
    AnswerV2 { typed: old.typed, key: with_plain_apostrophes(old.key) }
  }
}

// Its key may have a styled apostrophe.
data AnswerV1 { typed: Text, key: Text }
pub AnswerV1 is store.Row

// Like `plain_words`, but from a key that any version saved.
fn saved_words(saved: Str) -> Text {
  if not saved.chars.any(c => is_invisible(c)) { return with_plain_apostrophes(saved) }

  // Its case is already settled, and if it ends in a full stop, that wasn't the final one.
  plain_words(if saved.ends_with(".") { "{saved}." } else { "{saved}" }, is_case_sensitive: true)
}

// ## Former keys

// An answer's former key is the one that it had in version 4. It's kept for rulings.stet, since
// that's all that ties an earlier version's ruling to the answers that it was about.
pub fn Answer.former_key(self) -> Str {
  if @former_key_if_changed is some(former) { former } else { @key }
}

// The former key of an answer that any of versions 1 to 4 saved with this key.
pub fn former_key_of(saved: Str) -> Text { without_spaces_at_marks(saved_words(saved)) }

pub spec fn Sheet.had_key(self, part: Int, former: Str) -> Bool {
  0 <= part < @answers.size
    and (@answers[part].former_key_if_changed else @answers[part].key) == former
}

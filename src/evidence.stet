// What the saved rows say about a puzzle. Claims use these terms, and nothing here ever runs.
part of state

// They're all of the results that are saved for the puzzle, once each.
spec fn State.are_saved_sheets(
  self,
  contest_id: Str,
  puzzle_id: Str,
  sheets: [Frozen<Sheet>],
) -> Bool {
  keys = @sheets.keys_in(:under((contest_id, puzzle_id)))
  sheets.size == keys.size and every i, key in keys { identical(@sheets.row(key), some(sheets[i])) }
}

spec fn State.has_saved_verdict(
  self,
  contest_id: Str,
  puzzle_id: Str,
  flag: Flag,
  verdict: Verdict,
) -> Bool {
  any key: (Text, Text, Int, Text) {
    key.0 == contest_id
      and key.1 == puzzle_id
      and @rulings.row(key)?.verdict == verdict
      and is_about(key, flag)
  }
}

spec fn is_about(key: (Text, Text, Int, Text), flag: Flag) -> Bool {
  key.2 == flag.part and with_plain_apostrophes(key.3) == flag.answer
}

// The findings have the saved puzzle and all of its results, and resolve just the flags whose saved
// rulings agree.
pub spec fn State.is_source_of(self, contest_id: Str, found: Findings) -> Bool {
  @submissions.row((contest_id, found.puzzle_id)) is some(submission)
    and identical(found.puzzle, submission.puzzle)
    and @are_saved_sheets(contest_id, found.puzzle_id, found.sheets)
    and every flag: Flag {
      if found.is_shared_wrong_answer(flag) {
        found.rulings.has(flag)
          == (@has_saved_verdict(contest_id, found.puzzle_id, flag, :accepted)
            != @has_saved_verdict(contest_id, found.puzzle_id, flag, :dismissed))
      }
    }
}

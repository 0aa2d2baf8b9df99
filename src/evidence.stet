// What the saved rows say about a puzzle. Claims use these terms, and nothing here ever runs.
part of state

// They're all of the results that are saved for the puzzle, once each.
spec fn State.are_saved_sheets(
  self,
  contest_id: Str,
  puzzle_id: Str,
  sheets: [Frozen<Sheet>],
) -> Bool {
  if not (@sheets.keys_in(:under((contest_id, puzzle_id))) returns _) { return false }
  keys = @sheets.keys_in(:under((contest_id, puzzle_id)))
  sheets.size == keys.size and every i, key in keys { identical(@sheets.row(key), some(sheets[i])) }
}

spec fn State.has_saved_verdict(
  self,
  contest_id: Str,
  puzzle_id: Str,
  flag: Flag,
  verdict: Verdict,
) -> Bool {
  any key: RulingKey {
    key.0 == contest_id
      and key.1 == puzzle_id
      and @rulings.row(key)?.verdict == verdict
      and is_about(key, flag, @saved_sheets(contest_id, puzzle_id))
  }
}

spec fn State.saved_sheets(self, contest_id: Str, puzzle_id: Str) -> [Frozen<Sheet>] {
  @sheets.keys_in(:under((contest_id, puzzle_id))).filter_map(key => @sheets.row(key))
}

// The findings have the saved puzzle and all of its results, and resolve just the flags whose saved
// rulings agree.
pub spec fn State.is_source_of(self, contest_id: Str, found: Findings) -> Bool {
  @submissions.row((contest_id, found.puzzle_id)) is some(submission)
    and identical(found.puzzle, submission.puzzle)
    and @are_saved_sheets(contest_id, found.puzzle_id, found.sheets)
    and every flag: Flag {
      if found.is_shared_wrong_answer(flag) {
        found.rulings.has(flag)
          == (@has_saved_verdict(contest_id, found.puzzle_id, flag, :accepted)
            != @has_saved_verdict(contest_id, found.puzzle_id, flag, :dismissed))
      }
    }
}

// ## The paper's rules, in terms of the saved rows

// Wherever two testers gave the same wrong answer, the chair has ruled on it, and in only one way.
pub spec fn State.is_cleared(self, contest_id: Str, puzzle_id: Str) -> Bool {
  opaque
  every one: Text, other: Text, flag: Flag {
    if one != other
        and @gave_wrongly((contest_id, puzzle_id, one), flag)
        and @gave_wrongly((contest_id, puzzle_id, other), flag) {
      @has_saved_verdict(contest_id, puzzle_id, flag, :accepted)
        != @has_saved_verdict(contest_id, puzzle_id, flag, :dismissed)
    }
  }
}

spec fn State.gave_wrongly(self, key: (Text, Text, Text), flag: Flag) -> Bool {
  flag.answer != ""
    and @sheets.row(key) is some(sheet)
    and sheet.answers.get(flag.part)?.key == flag.answer
    and @submissions.row((key.0, key.1)) is some(submission)
    and submission.puzzle.parts.get(flag.part) is some(part)
    and every right in part.answers { right.key != flag.answer }
}

pub spec fn State.twice_saved_median(self, contest_id: Str, puzzle_id: Str) -> Int {
  opaque
  keys = @sheets.keys_in(:under((contest_id, puzzle_id)))
  twice_median_of(keys.map(key => @saved_time(key)))
}

spec fn State.saved_time(self, key: (Text, Text, Text)) -> (Int, Bool) {
  if @sheets.row(key) is some(sheet) {
    (Int(sheet.minutes), sheet.has_no_answer())
  } else {
    (0, false)
  }
}

pub proof fn findings_speak_for_rows(state: State, contest_id: Str, found: Findings) {
  require state.is_source_of(contest_id, found)
  claim found.twice_median() == state.twice_saved_median(contest_id, found.puzzle_id)
  claim if found.is_selectable() { state.is_cleared(contest_id, found.puzzle_id) }

  keys = state.sheets.keys_in(:under((contest_id, found.puzzle_id)))
  prove keys.map(key => state.saved_time(key))
    == found.sheets.map(sheet => (Int(sheet.minutes), sheet.has_no_answer()))
  prove every one: Text, other: Text, flag: Flag {
    if one != other
        and state.gave_wrongly((contest_id, found.puzzle_id, one), flag)
        and state.gave_wrongly((contest_id, found.puzzle_id, other), flag) {
      found.is_shared_wrong_answer(flag)
    }
  } by {
    two_testers_are_several(state, contest_id, found, one, other, flag)
  }
}

proof fn two_testers_are_several(
  state: State,
  contest_id: Str,
  found: Findings,
  one: Text,
  other: Text,
  flag: Flag,
) {
  require state.is_source_of(contest_id, found), one != other
  require state.gave_wrongly((contest_id, found.puzzle_id, one), flag)
  require state.gave_wrongly((contest_id, found.puzzle_id, other), flag)
  claim found.is_shared_wrong_answer(flag)

  keys = state.sheets.keys_in(:under((contest_id, found.puzzle_id)))
  prove every key: (Text, Text, Text) {
    if key.0 == contest_id and key.1 == found.puzzle_id and state.sheets.row(key) is not none {
      any it in keys { it == key }
    }
  }

  if keys.find_where(key => key.2 == one) is some(i)
      and keys.find_where(key => key.2 == other) is some(j) {
    prove i != j
    prove found.sheets[i].answers[flag.part].key == flag.answer
    prove found.sheets[j].answers[flag.part].key == flag.answer
  }
}

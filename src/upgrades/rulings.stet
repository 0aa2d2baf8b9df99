// Which flag each saved ruling is about.
//
// A ruling that's made today is saved under its flag's key. A former ruling is one that an earlier
// version saved, under a key that its answers may no longer have. It goes through three steps
// whenever its puzzle's findings are read:
// 1. It's about the answers that had its key, which are those with the same former key.
// 2. If those all have one current key, it follows them to that flag. If they've split, it goes.
// 3. So a flag can have several rulings. One stands if their verdicts agree, and none does if they
//    don't, or if the answer is now one of the author's.
part of state

pub State is store.Tables { rulings as store.key_version(2, by: as_former) }

fn as_former(old: (Text, Text, Int, Text)) -> RulingKey? {
  (old.0, old.1, old.2, RuledAnswer { key: old.3, is_former: true })
}

// Each of the puzzle's rulings that's still about a flag, with that flag.
fn State.rulings_of(
  self,
  contest_id: Str,
  puzzle_id: Str,
  sheets: [Frozen<Sheet>],
) -> List<(Flag, Ruling)> {
  proved require @are_saved_sheets(contest_id, puzzle_id, sheets)
  claim every row in result {
    @has_saved_verdict(contest_id, puzzle_id, row.0, row.1.verdict)
  }

  claim every flag: Flag {
    every verdict: Verdict {
      if @has_saved_verdict(contest_id, puzzle_id, flag, verdict) {
        has_verdict(result, flag, verdict)
      }
    }
  }

  rows = @rulings.all().under((contest_id, puzzle_id)).to_list()
  var keys_by_part = Map<Int, Map<Text, Text>>()  // for the parts that have rulings
  for (key, _) in rows {
    invariant every part, keys in keys_by_part { are_current_keys(keys, sheets, part) }

    if not keys_by_part.has(key.2) { keys_by_part[key.2] = current_keys(sheets, key.2) }
  }

  flags =
    rows.map(((key, _)) => flag_of(key, keys_by_part.get(key.2) else panic("its part was added")))
  prove identical(@saved_sheets(contest_id, puzzle_id), sheets)
  prove every i, row in rows {
    row.0.0 == contest_id
      and row.0.1 == puzzle_id
      and @rulings.row(row.0)?.verdict == row.1.verdict
      and every flag: Flag { (flags[i] == flag) == is_about(row.0, flag, sheets) }
  }

  prove every key: RulingKey {
    if key.0 == contest_id and key.1 == puzzle_id and @rulings.row(key) is not none {
      any row in rows { row.0 == key }
    }
  }

  var saved = List<(Flag, Ruling)>()
  for done, (_, ruling) in rows {
    invariant every row in saved {
      @has_saved_verdict(contest_id, puzzle_id, row.0, row.1.verdict)
    }

    invariant every i in 0..done {
      if flags[i] is some(flag) { has_verdict(saved, flag, rows[i].1.verdict) }
    }

    if flags[done] is some(flag) { saved.push((flag, ruling)) }
  }

  saved
}

// Removes all of a flag's rulings, so that no former one outlasts the chair's new decision.
fn State.remove_rulings(
  edit self,
  contest_id: Str,
  puzzle_id: Str,
  sheets: [Frozen<Sheet>],
  flag: Flag,
) {
  current_by_former = current_keys(sheets, flag.part)
  for key in @rulings.all().under((contest_id, puzzle_id, flag.part)).keys() {
    if flag_of(key, current_by_former) == flag { @rulings.remove(key) }
  }
}

// The flag that a ruling is about, given its part's `current_keys`.
fn flag_of(key: RulingKey, current_by_former: Map<Text, Text>) -> Flag? {
  (_, _, part, ruled) = key
  if not ruled.is_former { return Flag { part, answer: ruled.key } }
  Flag { part, answer: try current_by_former.get(former_key_of(ruled.key)) }
}

// For each former key among the answers to a part, the current key that those answers all have. It
// leaves out one whose answers no longer all match.
fn current_keys(sheets: [Frozen<Sheet>], part: Int) -> Map<Text, Text> {
  claim are_current_keys(result, sheets, part)

  var keys = Map<Text, Text>(), split = Set<Text>()
  for done, sheet in sheets {
    invariant every former, key in keys {
      any i in 0..done {
        sheets[i].had_key(part, former) and sheets[i].answers[part].key == key
      }
    }

    invariant every former in split {
      keys.has(former) and any i in 0..done {
        sheets[i].had_key(part, former) and keys.get(former) != sheets[i].answers[part].key
      }
    }

    invariant every i in 0..done {
      every former: Text {
        if sheets[i].had_key(part, former) {
          split.has(former) or keys.get(former) == sheets[i].answers[part].key
        }
      }
    }

    answer = sheet.answers[part]
    if keys.get_or_insert(answer.former_key(), answer.key) != answer.key {
      split.add(answer.former_key())
    }
  }

  keys.retain((former, _) => not split.has(former))
  keys
}

// One ruling for each flag whose `saved` rulings agree, unless its answer is one of the author's.
fn standing_rulings(puzzle: Puzzle, saved: [(Flag, Ruling)]) -> Map<Flag, Ruling> {
  claim every flag: Flag {
    result.has(flag)
      == (has_verdict(saved, flag, :accepted) != has_verdict(saved, flag, :dismissed)
        and every right in puzzle.parts[flag.part].answers { right.key != flag.answer })
  }

  // A ruling is never made up, or moved to another answer.
  claim every flag, ruling in result { saved.has((flag, ruling)) }

  var standing = Map<Flag, Ruling>(), disputed = Set<Flag>()
  for done, (flag, ruling) in saved {
    invariant every seen, kept in standing {
      saved.has((seen, kept)) and not puzzle.parts[seen.part].lists(seen.answer)
    }

    invariant every seen in disputed {
      has_verdict(saved, seen, :accepted) and has_verdict(saved, seen, :dismissed)
    }

    invariant every i in 0..done {
      puzzle.parts[saved[i].0.part].lists(saved[i].0.answer)
        or disputed.has(saved[i].0)
        or standing.get(saved[i].0)?.verdict == saved[i].1.verdict
    }

    if puzzle.parts[flag.part].lists(flag.answer) { continue }
    if standing.get_or_insert(flag, ruling).verdict != ruling.verdict { disputed.add(flag) }
  }

  standing.retain((flag, _) => not disputed.has(flag))
  standing
}

// ## Terms for claims

spec fn is_about(key: RulingKey, flag: Flag, sheets: [Frozen<Sheet>]) -> Bool {
  key.2 == flag.part
    and if key.3.is_former {
      has_become(sheets, flag.part, former_key_of(key.3.key), flag.answer)
    } else {
      key.3.key == flag.answer
    }
}

spec fn are_current_keys(keys: Map<Text, Text>, sheets: [Frozen<Sheet>], part: Int) -> Bool {
  every former: Text, key: Text {
    (keys.get(former) == key) == has_become(sheets, part, former, key)
  }
}

// Some answers to the part had the `former` key, and they all have this one now.
spec fn has_become(sheets: [Frozen<Sheet>], part: Int, former: Str, key: Str) -> Bool {
  (any sheet in sheets { sheet.had_key(part, former) }) and every sheet in sheets {
    if sheet.had_key(part, former) { sheet.answers[part].key == key }
  }
}

spec fn has_verdict(saved: [(Flag, Ruling)], flag: Flag, verdict: Verdict) -> Bool {
  any row in saved { row.0 == flag and row.1.verdict == verdict }
}

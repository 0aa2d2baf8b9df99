// Choosing who tests each puzzle.
part of state

// Gives each of the contest's puzzles the testers that it lacks, as far as there are writers who
// may test it. Call it whenever a tester is lost, or a writer may have become available.
fn State.assign_testers(edit self, contest_id: Str) {
  claim @only_gained_testers(old self, contest_id)

  contest = @contests.get(contest_id) else panic("the caller has found the contest")
  if contest.phase != :testing { return }

  var loads = Map<Text, Int>()
  for ((_, _, tester_id), trial) in @trials.all().under(contest_id).to_list() {
    if trial == :assigned { loads.increment(tester_id) }
  }

  vacancies = @vacancies(contest_id, contest.testers_per_puzzle)
  for Vacancy { puzzle_id, lacking, available } in vacancies {
    invariant @only_gained_testers(old self, contest_id)

    var pool = copy available

    // The chair knows who was removed, and so would know whose place they were taking.
    if @listed_testers(contest_id, puzzle_id) == contest.testers_per_puzzle {
      pool.retain(id => id != contest.chair_id)
    }

    // Ties are broken by chance, so that an author can't work out who their testers are.
    var rng = random.new(Random.bytes(8).load_le64(0))
    rng.shuffle(edit pool)
    pool.sort_by(id => loads.get(id) else 0)
    for tester_id in pool.first_items(lacking) {
      invariant @only_gained_testers(old self, contest_id)

      @trials.put((contest_id, puzzle_id, tester_id), :assigned)
      loads.increment(tester_id)
    }
  }
}

spec fn State.only_gained_testers(self, before: State, contest_id: Str) -> Bool {
  every key: (Text, Text, Text) {
    @trials.row(key) == before.trials.row(key)
      or (key.0 == contest_id
        and before.trials.row(key) is none
        and @trials.row(key) == :assigned
        and @contests.row(key.0)?.phase == :testing
        and @writers.row((key.0, key.2))?.known is not none
        and @may_test(key)
        and (@submissions.row((key.0, key.1))?.carried_from is none or not @is_chair(key.0, key.2)))
  }
}

// How many testers a puzzle lacks, and the writers who may test it.
data Vacancy { puzzle_id: Text, lacking: Size, available: List<Text> }

// Those with the least choice of writers come first, so that the others can even out the work.
fn State.vacancies(self, contest_id: Str, wanted: Int) -> List<Vacancy> {
  claim every it in result {
    every id in it.available { @is_available(contest_id, it.puzzle_id, id) }
  }

  var found = List<Vacancy>()
  for (_, puzzle_id) in @submissions.keys_in(:under(contest_id)) {
    lacking = wanted - @tester_count(contest_id, puzzle_id)
    if lacking > 0 {
      available = @available_writers(contest_id, puzzle_id)
      found.push(Vacancy { puzzle_id, lacking, available })
    }
  }

  found.sort_by(it => it.available.size)
  found
}

fn State.tester_count(self, contest_id: Str, puzzle_id: Str) -> Int {
  @trials.all().under((contest_id, puzzle_id)).values().count(trial => trial == :assigned)
}

// The count that the author and the chair see. It includes the places that removed writers left,
// since a count that fell at a removal would say who had been testing the puzzle.
fn State.listed_testers(self, contest_id: Str, puzzle_id: Str) -> Int {
  contest = @contests.get(contest_id) else panic("the caller has found the contest")
  vacated = @vacated_places.get((contest_id, puzzle_id)) else 0
  min(@tester_count(contest_id, puzzle_id) + vacated, contest.testers_per_puzzle)
}

fn State.available_writers(self, contest_id: Str, puzzle_id: Str) -> List<Text> {
  member_ids = @writers.keys_in(:under(contest_id)).map(((_, id)) => id)
  member_ids.filter(id => @is_available(contest_id, puzzle_id, id))
}

fn State.is_available(self, contest_id: Str, puzzle_id: Str, member_id: Str) -> Bool {
  submission = @submissions.get((contest_id, puzzle_id)) else return false
  known = @writers.get((contest_id, member_id))?.known else return false

  // The chair can read its answers in the contest that it came from.
  if submission.carried_from is not none and @is_chair(contest_id, member_id) { return false }
  submission.author_id != member_id
    and not known.has_any(submission.puzzle.languages)
    and not @trials.has((contest_id, puzzle_id, member_id))
}

// Takes a writer off their puzzles in the languages that they know.
fn State.withdraw_from_known(edit self, contest_id: Str, tester_id: Str) {
  claim every key: (Text, Text, Text) {
    (@trials.row(key) == (old @trials).row(key)
        and identical(@sheets.row(key), (old @sheets).row(key)))
      or (key.0 == contest_id
        and key.2 == tester_id
        and @sheets.row(key) is none
        and (@trials.row(key) == :withdrawn
          or (@trials.row(key) is none and (old @trials).row(key) is none)))
  }

  claim every key: (Text, Text) {
    key.0 == contest_id or @vacated_places.row(key) == (old @vacated_places).row(key)
  }

  claim every key: (Text, Text, Text) {
    if key.0 == contest_id
        and key.2 == tester_id
        and @trials.row(key) is some(:assigned | :removed) {
      not @knows_language(contest_id, key.1, tester_id)
        and if @submissions.row((key.0, key.1)) is some(it) and it.author_id != tester_id {
          @may_test(key)
        }
    }
  }

  keys = @submissions.keys_in(:under(contest_id))
  for done, (_, puzzle_id) in keys {
    invariant every i in 0..done {
      @trials.get((contest_id, keys[i].1, tester_id)) is not some(:assigned | :removed)
        or not @knows_language(contest_id, keys[i].1, tester_id)
    }

    if @knows_language(contest_id, puzzle_id, tester_id) {
      @withdraw(contest_id, puzzle_id, tester_id)
    }
  }
}

// Takes a removed writer off all of their puzzles. If they kept those that they'd finished, whoever
// took over the others could tell which results were theirs.
fn State.vacate_places(edit self, contest_id: Str, tester_id: Str) {
  for (_, puzzle_id) in @submissions.keys_in(:under(contest_id)) {
    if @trials.get((contest_id, puzzle_id, tester_id)) != :assigned { continue }
    @trials.put((contest_id, puzzle_id, tester_id), :removed)
    vacated = @vacated_places.get((contest_id, puzzle_id)) else 0
    @vacated_places.put((contest_id, puzzle_id), vacated + 1)
  }
}

// Discards their result too. Does nothing unless they were given that puzzle.
fn State.withdraw(edit self, contest_id: Str, puzzle_id: Str, tester_id: Str) {
  // Forget the vacated places that were filled again, so that this one is listed as open.
  unfilled = @listed_testers(contest_id, puzzle_id) - @tester_count(contest_id, puzzle_id)
  _ = @vacated_places.update((contest_id, puzzle_id), vacated => { vacated = unfilled })
  _ = @trials.update((contest_id, puzzle_id, tester_id), trial => { trial = :withdrawn })
  @sheets.remove((contest_id, puzzle_id, tester_id))
}

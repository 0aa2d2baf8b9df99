// Every change that a member can make. Each is made as `tx.user_id`, which a route can't set.
part of state

// ## Contests

// Returns the new contest's id.
pub fn State.create_contest(
  edit self,
  edit tx: Tx,
  title: Title,
  minutes: Minutes,
  testers_per_puzzle: TesterCount,
) -> Text {
  if @contests.count_by(it => it.chair, tx.user_id) >= max_contests_per_chair {
    fail error.conflict("You chair too many contests.", code: "too_many_contests")
  }

  chair = tx.members.get(tx.user_id) else panic("whoever is signed in is a member")
  id = tx.new_id()
  @writers.put((id, tx.user_id), Writer { name: chair.name })
  @contests.insert(id, Contest { chair_id: tx.user_id, title, minutes, testers_per_puzzle })
  id
}

pub fn State.amend_contest(edit self, tx: Tx, contest_id: Str, title: Title?, minutes: Minutes?) {
  @admit(tx.user_id, contest_id).check_is_chair()
  @begin_revision(contest_id)
  _ = @contests.update(contest_id, contest => {
    if title is some(new_title) { contest.title = new_title }
    if minutes is some(new_minutes) { contest.minutes = new_minutes }
  })
}

pub fn State.start_testing(edit self, tx: Tx, contest_id: Str) {
  viewer = @admit(tx.user_id, contest_id)
  viewer.check_is_chair()
  viewer.check_phase(:collecting)
  if @submissions.count_under(contest_id) == 0 {
    fail error.conflict("There are no puzzles to test.", code: "no_puzzles")
  }

  _ = @contests.update(contest_id, contest => { contest.phase = :testing })
  @assign_testers(contest_id)
}

pub fn State.close_testing(edit self, tx: Tx, contest_id: Str) {
  viewer = @admit(tx.user_id, contest_id)
  viewer.check_is_chair()
  viewer.check_phase(:testing)
  _ = @contests.update(contest_id, contest => { contest.phase = :closed })
}

// ## Writers

// Returns the new writer's member id.
pub fn State.add_writer(edit self, tx: Tx, contest_id: Str, name: Str) -> Text {
  @admit(tx.user_id, contest_id).check_is_chair()

  // An email address is only a name here, and nothing ever confirms one.
  member = tx.members.any_by_name(name)
    else fail error.bad_request("Nobody has that name.", code: "no_such_member")
  if @writers.has((contest_id, member.id)) {
    fail error.conflict("They're already a writer here.", code: "already_a_writer")
  }

  if @writers.count_under(contest_id) >= max_writers_per_contest {
    fail error.conflict("The contest has too many writers.", code: "too_many_writers")
  }

  @writers.insert((contest_id, member.id), Writer { name: member.name })
  member.id
}

// The chair may remove any other writer, and any other writer may leave. Their puzzles and their
// recorded results stay.
pub fn State.remove_writer(edit self, tx: Tx, contest_id: Str, writer_id: Str) {
  viewer = @admit(tx.user_id, contest_id)
  if writer_id != tx.user_id { viewer.check_is_chair() }
  if not @writers.has((contest_id, writer_id)) { fail error.not_found() }
  if writer_id == viewer.contest.chair_id {
    fail error.conflict("The chair can't leave.", code: "chair_stays")
  }

  @writers.remove((contest_id, writer_id))
  if viewer.contest.phase == :testing {
    @vacate_places(contest_id, writer_id)
    @assign_testers(contest_id)
  }
}

// The writer loses any puzzle that they were given in one of these languages, and their result.
pub fn State.declare_languages(edit self, tx: Tx, contest_id: Str, known: Languages) {
  claim succeeds
    == (old @writers.has((contest_id, tx.user_id))
      and @phase_of(contest_id) is some(:collecting | :testing))
  claim if succeeds {
    @writers.row((contest_id, tx.user_id))?.known is some(saved)
      and saved.names_by_key == known.names_by_key
      and saved.keys == known.keys
  }

  viewer = @admit(tx.user_id, contest_id)
  if viewer.contest.phase != :collecting { viewer.check_phase(:testing) }
  _ = @writers.update((contest_id, tx.user_id), writer => { writer.known = Frozen.of(known) })
  if viewer.contest.phase == :testing {
    @withdraw_from_known(contest_id, tx.user_id)
    @assign_testers(contest_id)
  }
}

// ## Puzzles

// Returns the new puzzle's id.
pub fn State.submit_puzzle(
  edit self,
  edit tx: Tx,
  contest_id: Str,
  keyed: puzzle.KeyedPuzzle,
) -> Text {
  @admit(tx.user_id, contest_id).check_phase(:collecting)
  @add_submission(edit tx, contest_id, Submission { author_id: tx.user_id, puzzle: keyed.puzzle })
}

// Copies a closed contest's puzzle to one that's collecting, and returns the copy's id.
pub fn State.carry_puzzle(
  edit self,
  edit tx: Tx,
  from_id: Str,
  puzzle_id: Str,
  to_id: Str,
) -> Text {
  claim succeeds == (old self).may_carry(tx.user_id, from_id, puzzle_id, to_id)
  claim if succeeds {
    (old @submissions).row((to_id, result)) is none
      and @submissions.row((to_id, result))?.carried_from is some(recorded)
      and recorded.0 == from_id
      and recorded.1 == puzzle_id
  }

  claim not @differs_in(old self, from_id)

  @admit(tx.user_id, from_id).check_is_chair_after_closing()
  source: (Text, Text) = (from_id, puzzle_id)
  original = error.found(@submissions.get(source))

  to = @admit(tx.user_id, to_id)
  to.check_is_chair()
  to.check_phase(:collecting)
  if @submissions.keys_in(:under(to_id)).any(key => @submissions.get(key)?.carried_from == source) {
    fail error.conflict("That contest already has a copy of this puzzle.", code: "already_carried")
  }

  @add_submission(edit tx, to_id, Submission { ..original, carried_from: source })
}

spec fn State.may_carry(self, member_id: Str, from_id: Str, puzzle_id: Str, to_id: Str) -> Bool {
  @writers.has((from_id, member_id))
    and @is_chair(from_id, member_id)
    and @phase_of(from_id) == :closed
    and @submissions.has((from_id, puzzle_id))
    and @writers.has((to_id, member_id))
    and @is_chair(to_id, member_id)
    and @phase_of(to_id) == :collecting
    and @submissions.count_in(:under(to_id)) < 200
    and every key: (Text, Text) {
      if key.0 == to_id and @submissions.row(key)?.carried_from is some(source) {
        source.0 != from_id or source.1 != puzzle_id
      }
    }
}

fn State.add_submission(
  edit self,
  edit tx: Tx,
  contest_id: Str,
  take submission: Submission,
) -> Text {
  if @submissions.count_under(contest_id) >= max_puzzles_per_contest {
    fail error.conflict("The contest has too many puzzles.", code: "too_many_puzzles")
  }

  id = tx.new_id()
  @submissions.insert((contest_id, id), submission)
  id
}

pub fn State.revise_puzzle(
  edit self,
  tx: Tx,
  contest_id: Str,
  puzzle_id: Str,
  keyed: puzzle.KeyedPuzzle,
) {
  viewer = @admit(tx.user_id, contest_id)
  @check_is_author(viewer, puzzle_id)
  viewer.check_phase(:collecting)
  _ = @submissions.update((contest_id, puzzle_id), row => { row.puzzle = keyed.puzzle })
}

pub fn State.withdraw_puzzle(edit self, tx: Tx, contest_id: Str, puzzle_id: Str) {
  viewer = @admit(tx.user_id, contest_id)
  @check_is_author(viewer, puzzle_id)
  viewer.check_phase(:collecting)
  @submissions.remove((contest_id, puzzle_id))
}

// ## Assignments

// For a tester who has seen the puzzle before, or has no time for it.
pub fn State.decline_assignment(edit self, tx: Tx, contest_id: Str, puzzle_id: Str) {
  viewer = @admit(tx.user_id, contest_id)
  if not @is_tester(viewer, puzzle_id) { fail error.not_found() }
  viewer.check_phase(:testing)
  @withdraw(contest_id, puzzle_id, tx.user_id)
  @assign_testers(contest_id)
}

// Replaces any result that the tester has already recorded for this puzzle.
pub fn State.record_result(
  edit self,
  tx: Tx,
  contest_id: Str,
  puzzle_id: Str,
  typed: [AnswerText],
  minutes: Minutes,
  difficulty: Rating,
  enjoyment: Rating,
) {
  claim succeeds
    == (@writers.has((contest_id, tx.user_id))
      and @phase_of(contest_id) == :testing
      and @trials.get((contest_id, puzzle_id, tx.user_id)) == :assigned
      and @submissions.get((contest_id, puzzle_id))?.puzzle.parts.size == typed.size)

  claim if succeeds {
    @sheets.row((contest_id, puzzle_id, tx.user_id)) is some(saved)
      and (saved.minutes, saved.difficulty, saved.enjoyment) == (minutes, difficulty, enjoyment)
      and saved.answers.size == typed.size
      and every i, answer in saved.answers { answer.typed == typed[i] }
  }

  viewer = @admit(tx.user_id, contest_id)
  if not @is_tester(viewer, puzzle_id) { fail error.not_found() }
  viewer.check_phase(:testing)
  puzzle = @tested_puzzle(contest_id, puzzle_id)
  if typed.size != puzzle.parts.size {
    fail error.bad_request("Give one answer for each question.", code: "wrong_answer_count")
  }

  answers = List.filled_by(typed.size, i => Answer(typed[i], puzzle.parts[i].is_case_sensitive))
  sheet = Sheet { answers, minutes, difficulty, enjoyment }
  @sheets.put((contest_id, puzzle_id, tx.user_id), Frozen.of(sheet))
}

// ## Flags

// Resolves a puzzle's flag, or reopens it if `ruling` is none. Flags are numbered from 1.
pub fn State.set_ruling(
  edit self,
  tx: Tx,
  contest_id: Str,
  puzzle_id: Str,
  flag_number: Int,
  ruling: Ruling?,
) {
  // It never rules on another puzzle, or in another way.
  claim every key: RulingKey {
    if not identical(@rulings.row(key), (old @rulings).row(key)) {
      key.0 == contest_id
        and key.1 == puzzle_id
        and (@rulings.row(key) is none or @rulings.row(key) == ruling)
    }
  }

  claim if succeeds {
    @is_chair(contest_id, tx.user_id) and @phase_of(contest_id) == :closed
  }

  viewer = @admit(tx.user_id, contest_id)
  viewer.check_is_chair()
  findings = @findings(viewer, puzzle_id)
  flags = findings.flags()
  if not (1 <= flag_number <= flags.size) { fail error.not_found() }
  @begin_revision(contest_id)
  flag = flags[flag_number - 1]
  @remove_rulings(contest_id, puzzle_id, findings.sheets, flag)
  if ruling is some(given) {
    answer = RuledAnswer { key: flag.answer, is_former: false }
    @rulings.put((contest_id, puzzle_id, flag.part, answer), given)
  }
}

// ## The paper

// A plan that no paper meets is saved too, since a ruling or a longer contest may put it right.
pub fn State.set_plan(edit self, tx: Tx, contest_id: Str, plan: Plan) {
  claim if succeeds { @plans.row(contest_id) == plan }

  @admit(tx.user_id, contest_id).check_is_chair_after_closing()
  if not (plan.pinned + plan.barred).all(id => @submissions.has((contest_id, id))) {
    fail error.bad_request("The plan names a puzzle that isn't here.", code: "no_such_puzzle")
  }

  @begin_revision(contest_id)
  @plans.put(contest_id, plan)
}

// In a large contest, proposing a paper takes longer than a change may. So the caller brings an
// `earlier` proposal, and another is only made here if that's out of date.
pub fn State.make_final(
  edit self,
  tx: Tx,
  contest_id: Str,
  puzzle_ids: PuzzleIds,
  earlier: Proposal,
) {
  claim if succeeds { @final_papers.row(contest_id)?.puzzle_ids == puzzle_ids }

  viewer = @admit(tx.user_id, contest_id)
  viewer.check_is_chair_after_closing()
  @check_not_final(contest_id)
  is_current = earlier.contest_id == contest_id and earlier.revision == @revision(contest_id)
  proposal = if is_current { earlier } else { @proposal(viewer) }
  match proposal.proposed {
    :unmet(shortfall) => fail shortfall.refusal()
    :met(proposed_ids, is_best_mix) => {
      if proposed_ids.sorted() != puzzle_ids.sorted() {
        fail error.conflict("Those aren't the puzzles that are proposed.", code: "paper_changed")
      }

      @final_papers.insert(contest_id, FinalPaper { puzzle_ids, is_best_mix })
    }
  }
}

pub fn State.reopen_paper(edit self, tx: Tx, contest_id: Str) {
  @admit(tx.user_id, contest_id).check_is_chair_after_closing()
  @final_papers.remove(contest_id)
}

// Call this before any edit that could change the contest's paper.
fn State.begin_revision(edit self, contest_id: Str) {
  @check_not_final(contest_id)
  @revisions.put(contest_id, @revision(contest_id) + 1)
}

fn State.check_not_final(self, contest_id: Str) {
  if @final_papers.has(contest_id) {
    fail error.conflict("The paper is final until it's reopened.", code: "paper_is_final")
  }
}

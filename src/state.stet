// The stored data, and the rules that every change has to follow. The tables are private, so routes
// read them only through access.stet, and edit them only through changes.stet.
part access, assigning, changes, evidence, privacy, upgrades/rulings, upgrades/trials

import error
import random
import server/http { SignedIn }
import server/saved_state { Tx }
import server/store
import ./contest { Contest, Minutes, Phase, TesterCount, Title, Writer }
import ./final_paper { FinalPaper }
import ./findings { Findings, Flag, Ruling, Verdict, twice_median_of }
import ./languages { Languages }
import ./paper { Shortfall }
import ./plan { Plan, PuzzleIds }
import ./puzzle { Answer, AnswerText, Puzzle, Rating, Sheet, former_key_of }

const max_contests_per_chair = 100
const max_writers_per_contest = 100
const max_puzzles_per_contest = 200

// If it's a copy, `carried_from` has the contest and the puzzle that it was made directly from.
data Submission { author_id: Text, puzzle: Frozen<Puzzle>, carried_from: (Text, Text)? = none }

// A trial is kept after it ends, so that its tester isn't given the same puzzle again. If they were
// removed from the contest, any result stays, and if it was withdrawn, there's none.
type Trial = assigned | withdrawn | removed

// If it `is_former`, the ruling was saved by an earlier version, with the key that its answer had
// then. upgrades/rulings.stet says what becomes of it.
data RuledAnswer { key: Text, is_former: Bool }
RuledAnswer is Ordered

// A contest, a puzzle, and a flag's part and answer.
type RulingKey = (Text, Text, Int, RuledAnswer)

data ContestIndexes { chair: store.Index<Text> }

ContestIndexes is store.Indexes<Text, Contest> {
  fn add_keys(edit self, _id: Text, contest: Contest) { @chair.add(contest.chair_id) }
}

data WriterIndexes { member: store.Index<Text> }

WriterIndexes is store.Indexes<(Text, Text), Writer> {
  fn add_keys(edit self, key: (Text, Text), _writer: Writer) { @member.add(key.1) }
}

pub type State {
  contests: store.Table<Text, Contest, store.InMemory, ContestIndexes> = store.Table(),
  // by contest and member
  writers: store.Table<(Text, Text), Writer, store.InMemory, WriterIndexes> = store.Table(),
  submissions: store.Table<(Text, Text), Submission> = store.Table(),  // by contest and puzzle
  trials: store.Table<(Text, Text, Text), Trial> = store.Table(),  // by contest, puzzle and tester
  sheets: store.Table<(Text, Text, Text), Frozen<Sheet>> = store.Table(),  // by the same
  // by contest and puzzle, for `listed_testers`
  vacated_places: store.Table<(Text, Text), Int> = store.Table(),
  rulings: store.Table<RulingKey, Ruling> = store.Table(),
  plans: store.Table<Text, Plan> = store.Table(),               // by contest
  final_papers: store.Table<Text, FinalPaper> = store.Table(),  // by the same
  revisions: store.Table<Text, Int> = store.Table(),            // by the same, for `revision`
}

pub const database = saved_state.Database<State>.new()

pub State is saved_state.Stored {
  keeps_members = true

  // This runs after every change. If a rule is broken, nothing is saved.
  fn rules(before: State, after: State, edit tx: Tx) {
    // A new table won't compile until it's listed here.
    State {
      contests,
      writers,
      submissions,
      trials,
      sheets,
      vacated_places,
      rulings,
      plans,
      final_papers,
      revisions,
    } = after

    by_chair = contests.all_changes(before.contests, (_, old_contest, new_contest) => {
      new_contest?.chair_id == tx.user_id
        and (old_contest is none or old_contest?.chair_id == tx.user_id)
    })

    kept_by_chair = tx.keeps_rule("only its chair changes a contest", by_chair)
    proved require kept_by_chair

    in_order = contests.all_changes(before.contests, (_, old_contest, new_contest) => {
      match (old_contest?.phase, new_contest?.phase) {
        (none, some(:collecting))
          | (some(:collecting), some(:testing))
          | (some(:testing), some(:closed)) => true
        (old_phase, new_phase) => old_phase == new_phase
      }
    })

    kept_in_order = tx.keeps_rule("a contest goes through its phases once, in order", in_order)
    proved require kept_in_order

    invited = writers.all_changes(before.writers, ((contest_id, member_id), old_writer, _) => {
      after.is_chair(contest_id, tx.user_id) or (member_id == tx.user_id and old_writer is not none)
    })

    kept_invited = tx.keeps_rule("only the chair adds a writer, or removes someone else", invited)
    proved require kept_invited

    self_declared = writers.all_changes(
      before.writers,
      ((_, member_id), old_writer, new_writer) => {
        new_writer is none or member_id == tx.user_id or new_writer?.known == old_writer?.known
      },
    )
    kept_self_declared = tx.keeps_rule("only a writer declares their languages", self_declared)
    proved require kept_self_declared

    by_author = submissions.all_changes(before.submissions, (_, old_row, new_row) => {
      // The next rule covers a new copy.
      if old_row is none and new_row?.carried_from is not none { return true }
      (old_row is none or old_row?.author_id == tx.user_id)
        and (new_row is none or new_row?.author_id == tx.user_id)
    })

    kept_by_author = tx.keeps_rule("only its author changes a puzzle", by_author)
    proved require kept_by_author

    copied = submissions.all_changes(before.submissions, ((contest_id, _), old_row, new_row) => {
      row = new_row else return true
      if old_row is some(earlier) { return row.carried_from == earlier.carried_from }
      source = row.carried_from else return true
      before.submissions.get(source) is some(original)
        and row.author_id == original.author_id
        and row.puzzle == original.puzzle
        and before.phase_of(source.0) == :closed
        and before.is_chair(source.0, tx.user_id)
        and before.is_chair(contest_id, tx.user_id)
    })

    kept_copied = tx.keeps_rule(
      "only the chair of both contests carries a puzzle, as it was at closing",
      copied,
    )
    proved require kept_copied

    fixed = submissions.all_changes(before.submissions, ((contest_id, _), _, _) => {
      after.phase_of(contest_id) == :collecting
    })

    kept_fixed = tx.keeps_rule("puzzles don't change once testing starts", fixed)
    proved require kept_fixed

    // This can be broken by an assignment or by a declaration. A contest that's still collecting
    // has no testers, and after that its puzzles are fixed.
    impartial = trials.all_changes(
      before.trials,
      ((contest_id, puzzle_id, tester_id), old_trial, trial) => match trial {
        some(:assigned) => writers.get((contest_id, tester_id))?.known is not none
          and after.is_impartial(contest_id, puzzle_id, tester_id)
        some(:removed) => old_trial is some(:assigned | :removed)
        some(:withdrawn) | none => true
      },
    )
      and writers.all_changes(before.writers, ((contest_id, member_id), _, writer) => {
        writer?.known is none
          or after.phase_of(contest_id) == :collecting
          or submissions.keys_in(:under(contest_id)).all(((_, puzzle_id)) => {
            trials.get((contest_id, puzzle_id, member_id)) is not some(:assigned | :removed)
              or not after.knows_language(contest_id, puzzle_id, member_id)
          })
      })

    kept_impartial =
      tx.keeps_rule("nobody tests their own puzzle or a language they know", impartial)
    proved require kept_impartial

    blind = trials.all_changes(before.trials, ((contest_id, puzzle_id, tester_id), _, trial) => {
      trial != :assigned
        or submissions.get((contest_id, puzzle_id))?.carried_from is none
        or not after.is_chair(contest_id, tester_id)
    })

    kept_blind = tx.keeps_rule("the chair never tests a carried puzzle", blind)
    proved require kept_blind

    in_testing = trials.all_changes(before.trials, ((contest_id, _, _), _, _) => {
      after.phase_of(contest_id) == :testing
    })
      and vacated_places.all_changes(before.vacated_places, ((contest_id, _), _, _) => {
        after.phase_of(contest_id) == :testing
      })

    kept_in_testing = tx.keeps_rule("testers change only while testing goes on", in_testing)
    proved require kept_in_testing

    // The tester's own declaration may also discard it later, in `enforce_declarations`.
    by_tester = sheets.all_changes(before.sheets, (key, _, sheet) => {
      (contest_id, puzzle_id, tester_id) = key
      is_enforced = tx.user_id == ""
        and sheet is none
        and before.knows_language(contest_id, puzzle_id, tester_id)
      (tester_id == tx.user_id or is_enforced) and after.phase_of(contest_id) == :testing
    })

    kept_by_tester = tx.keeps_rule("only its tester changes a result, before closing", by_tester)
    proved require kept_by_tester

    of_trial = sheets.all_changes(
      before.sheets,
      (key, _, sheet) => sheet is none or trials.get(key) == :assigned,
    )
      and trials.all_changes(
        before.trials,
        (key, _, trial) => trial is some(:assigned | :removed) or not sheets.has(key),
      )
    kept_of_trial = tx.keeps_rule("only a puzzle's testers have results for it", of_trial)
    proved require kept_of_trial

    ruled = rulings.all_changes(before.rulings, ((contest_id, _, _, _), _, _) => {
      after.is_chair(contest_id, tx.user_id) and after.phase_of(contest_id) == :closed
    })

    kept_ruled = tx.keeps_rule("only the chair resolves a flag, after closing", ruled)
    proved require kept_ruled

    shaped = plans.all_changes(before.plans, (id, _, _) => after.may_shape_paper(id, tx.user_id))
      and final_papers.all_changes(before.final_papers, (id, _, _) => {
        after.may_shape_paper(id, tx.user_id)
      })

    kept_shaped = tx.keeps_rule("only the chair shapes the paper, after closing", shaped)
    proved require kept_shaped

    // The rules above keep a closed contest's puzzles and results as they are.
    settled = final_papers.all_changes(before.final_papers, (_, old_paper, new_paper) => {
      old_paper is none or new_paper is none
    })
      and after.all_revised(
        before,
        id => not before.final_papers.has(id) and not final_papers.has(id),
      )

    kept_settled = tx.keeps_rule("a final paper doesn't change until it's reopened", settled)
    proved require kept_settled

    counted = after.all_revised(before, id => after.revision(id) > before.revision(id))
      and revisions.all_changes(before.revisions, (id, _, _) => {
        after.revision(id) > before.revision(id)
      })

    kept_counted = tx.keeps_rule("whatever could change a paper raises its revision", counted)
    proved require kept_counted

    if not tx.skips_proof {
      // Answers are compared by their keys, so no route may save one with the wrong key.
      proved require after.saved_only_keyed_answers(before)

      // The rules above only look at what changed. This is about every trial that there is.
      proved require if before.has_impartial_testers() { after.has_impartial_testers() }

      // No change touches two contests, so whatever happens to a copy leaves its original's alone.
      proved require every one: Text, other: Text {
        if after.differs_in(before, one) and after.differs_in(before, other) { one == other }
      }
    }
  }
}

fn State.is_chair(self, contest_id: Str, member_id: Str) -> Bool {
  @contests.get(contest_id) is some(contest) and contest.chair_id == member_id
}

fn State.phase_of(self, contest_id: Str) -> Phase? { @contests.get(contest_id)?.phase }

fn State.may_shape_paper(self, contest_id: Str, member_id: Str) -> Bool {
  @is_chair(contest_id, member_id) and @phase_of(contest_id) == :closed
}

// Tests each closed contest whose title, length, plan or rulings have changed since `before`.
inline fn State.all_revised(self, before: State, rule: fn(Str) -> Bool) -> Bool {
  @contests.all_changes(before.contests, (id, _, _) => before.phase_of(id) != :closed or rule(id))
    and @plans.all_changes(before.plans, (id, _, _) => rule(id))
    and @rulings.all_changes(before.rulings, (key, _, _) => rule(key.0))
}

// While a closed contest's revision stays the same, so does the paper that's proposed for it.
fn State.revision(self, contest_id: Str) -> Int { @revisions.get(contest_id) else 0 }

fn State.is_impartial(self, contest_id: Str, puzzle_id: Str, member_id: Str) -> Bool {
  @submissions.get((contest_id, puzzle_id)) is some(submission)
    and submission.author_id != member_id
    and not @knows_language(contest_id, puzzle_id, member_id)
}

fn State.knows_language(self, contest_id: Str, puzzle_id: Str, member_id: Str) -> Bool {
  @submissions.get((contest_id, puzzle_id)) is some(submission)
    and @writers.get((contest_id, member_id))?.known is some(known)
    and known.has_any(submission.puzzle.languages)
}

// One of the contest's rows, in any table, has changed since `before`.
spec fn State.differs_in(self, before: State, contest_id: Str) -> Bool {
  @contests.row(contest_id) != before.contests.row(contest_id)
    or @plans.row(contest_id) != before.plans.row(contest_id)
    or @final_papers.row(contest_id) != before.final_papers.row(contest_id)
    or @revisions.row(contest_id) != before.revisions.row(contest_id)
    or (any key: (Text, Text) {
      key.0 == contest_id
        and not (identical(@writers.row(key), before.writers.row(key))
          and identical(@submissions.row(key), before.submissions.row(key))
          and @vacated_places.row(key) == before.vacated_places.row(key))
    })
    or (any key: (Text, Text, Text) {
      key.0 == contest_id
        and not (@trials.row(key) == before.trials.row(key)
          and identical(@sheets.row(key), before.sheets.row(key)))
    })
    or any key: RulingKey {
      key.0 == contest_id and @rulings.row(key) != before.rulings.row(key)
    }
}

spec fn State.saved_only_keyed_answers(self, before: State) -> Bool {
  (every key: (Text, Text) {
    identical(@submissions.row(key), before.submissions.row(key))
      or if @submissions.row(key) is some(submission) {
        submission.puzzle.is_keyed()
          or (before.submissions.row(key) is none and before.has_original_of(submission))
      }
  })
    and every key: (Text, Text, Text) {
      identical(@sheets.row(key), before.sheets.row(key))
        or if @sheets.row(key) is some(sheet) {
          @submissions.row((key.0, key.1)) is some(submission)
            and sheet.is_keyed_for(submission.puzzle)
        }
    }
}

// A new copy has the very keys that were saved with its original.
spec fn State.has_original_of(self, carried: Submission) -> Bool {
  carried.carried_from is some(source)
    and @submissions.row(source) is some(original)
    and identical(original.puzzle, carried.puzzle)
}

spec fn State.has_impartial_testers(self) -> Bool {
  every key: (Text, Text, Text) {
    if @trials.row(key) is some(:assigned | :removed) {
      @contests.row(key.0) is some(contest) and contest.phase != :collecting and @may_test(key)
    }
  }
}

// A trial's tester didn't write its puzzle, and has declared none of its languages.
spec fn State.may_test(self, key: (Text, Text, Text)) -> Bool {
  @submissions.row((key.0, key.1)) is some(submission)
    and submission.author_id != key.2
    and if @writers.row((key.0, key.2))?.known is some(known) {
      every language in submission.puzzle.languages.keys { not known.keys.has(language) }
    }
}

pub proof fn new_state_has_impartial_testers() { claim State {}.has_impartial_testers() }

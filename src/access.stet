// Who may see and do what. Routes get their rows from these functions, and don't test the caller
// themselves.
part of state

// A writer of one contest. Only this module can make one, so a route can't skip the check, or ask
// as someone else.
pub check Viewer { pub readonly contest_id: Text, pub readonly contest: Contest, member_id: Text }

pub fn State.viewer(self, caller: SignedIn<Text>, contest_id: Str) -> Viewer {
  @admit(caller.id, contest_id)
}

// To anyone but its writers, a contest doesn't exist.
fn State.admit(self, member_id: Str, contest_id: Str) -> Viewer {
  claim succeeds == (@writers.has((contest_id, member_id)) and @contests.has(contest_id))
  claim if succeeds {
    result.member_id == member_id
      and result.contest_id == contest_id
      and @contests.get(contest_id) == result.contest
  }

  if not @writers.has((contest_id, member_id)) { fail error.not_found() }
  Viewer { contest_id, contest: error.found(@contests.get(contest_id)), member_id }
}

pub fn Viewer.is_chair(self) -> Bool { @member_id == @contest.chair_id }

fn Viewer.check_is_chair(self) {
  if not @is_chair() {
    fail error.forbidden("Only the chair may do that.", code: "chair_only")
  }
}

fn Viewer.check_phase(self, phase: Phase) {
  if @contest.phase == phase { return }
  fail match @contest.phase {
    :collecting => error.conflict("Testing hasn't started.", code: "wrong_phase")
    :testing => error.conflict("Testing is under way.", code: "wrong_phase")
    :closed => error.conflict("Testing has closed.", code: "wrong_phase")
  }
}

fn Viewer.check_is_chair_after_closing(self) {
  @check_is_chair()
  @check_phase(:closed)
}

// ## Contests and their writers

pub fn State.contests_of(
  self,
  caller: SignedIn<Text>,
  cursor: Str,
  limit: Int,
) -> store.Page<(Text, Contest)> {
  @writers.all_with_key(it => it.member, caller.id).page(cursor, limit, ((contest_id, _), _) => {
    (contest_id, @contests.get(contest_id) else panic("contests are never removed"))
  })
}

// The contest's writers, with their member ids.
pub fn State.roster(self, viewer: Viewer) -> List<(Text, Writer)> {
  viewer.check_is_chair()
  @writers.all().under(viewer.contest_id).to_list().map((((_, id), writer)) => (id, writer))
}

// Only a writer sees their own languages, since they'd help anyone else to tell who tested what.
pub fn State.known_languages(self, viewer: Viewer) -> Frozen<Languages>? {
  @writers.get((viewer.contest_id, viewer.member_id))?.known
}

// ## Puzzles

// What the chair may know of a puzzle that they might yet test.
pub data Listing { id: Text, title: Text, is_mine: Bool, testers: Int, results: Int }

// The viewer's own puzzles, or for the chair, all of them.
pub fn State.listings(self, viewer: Viewer) -> List<Listing> {
  @submissions.keys_in(:under(viewer.contest_id))
    .filter(key => viewer.is_chair() or @is_author(viewer, key.1))
    .map(key => @listing(viewer, key.1))
}

fn State.listing(self, viewer: Viewer, id: Str) -> Listing {
  submission = @submissions.get((viewer.contest_id, id)) else panic("the caller has found it")
  testers = @listed_testers(viewer.contest_id, id)
  results = @sheets.count_under((viewer.contest_id, id))
  Listing { id, title: submission.puzzle.title, is_mine: @is_author(viewer, id), testers, results }
}

// A puzzle with its answers, which the chair can only see once they can no longer test it.
pub fn State.whole_puzzle(self, viewer: Viewer, puzzle_id: Str) -> Frozen<Puzzle> {
  claim if succeeds {
    @submissions.get((viewer.contest_id, puzzle_id))?.author_id == viewer.member_id
      or (viewer.member_id == viewer.contest.chair_id and viewer.contest.phase == :closed)
  }

  if not (viewer.is_chair() and viewer.contest.phase == :closed) {
    @check_is_author(viewer, puzzle_id)
  }

  error.found(@submissions.get((viewer.contest_id, puzzle_id))).puzzle
}

fn State.is_author(self, viewer: Viewer, puzzle_id: Str) -> Bool {
  @submissions.get((viewer.contest_id, puzzle_id))?.author_id == viewer.member_id
}

fn State.check_is_author(self, viewer: Viewer, puzzle_id: Str) {
  if not @is_author(viewer, puzzle_id) { fail error.not_found() }
}

// ## Assignments

// All that a tester sees of a puzzle. It has no author and no answers.
pub data Assignment {
  id: Text,
  title: Text,
  languages: List<Text>,
  statement: Text,
  questions: List<Text>,
}

pub fn State.assignment(self, viewer: Viewer, puzzle_id: Str) -> Assignment? {
  claim if result is not none {
    @trials.get((viewer.contest_id, puzzle_id, viewer.member_id)) == :assigned
  }

  if not @is_tester(viewer, puzzle_id) { return none }
  puzzle = @tested_puzzle(viewer.contest_id, puzzle_id)
  Assignment {
    id: puzzle_id,
    title: puzzle.title,
    languages: puzzle.languages.names(),
    statement: puzzle.statement,
    questions: puzzle.parts.map(part => part.question),
  }
}

pub fn State.assignments(self, viewer: Viewer) -> List<Assignment> {
  @submissions.keys_in(:under(viewer.contest_id)).filter_map(((_, id)) => @assignment(viewer, id))
}

fn State.is_tester(self, viewer: Viewer, puzzle_id: Str) -> Bool {
  @trials.get((viewer.contest_id, puzzle_id, viewer.member_id)) == :assigned
}

fn State.tested_puzzle(self, contest_id: Str, puzzle_id: Str) -> Frozen<Puzzle> {
  @submissions.get((contest_id, puzzle_id))?.puzzle
    else panic("a puzzle isn't removed once it has testers")
}

// ## Results

pub fn State.own_sheet(self, viewer: Viewer, puzzle_id: Str) -> Frozen<Sheet>? {
  @sheets.get((viewer.contest_id, puzzle_id, viewer.member_id))
}

// This is the only way to anyone else's results, and it leaves out whose they are.
pub fn State.findings(self, viewer: Viewer, puzzle_id: Str) -> Findings {
  claim if succeeds {
    viewer.contest.phase == :closed
      and (viewer.member_id == viewer.contest.chair_id
        or @submissions.get((viewer.contest_id, puzzle_id))?.author_id == viewer.member_id)
  }

  claim if succeeds {
    result.puzzle_id == puzzle_id and @is_source_of(viewer.contest_id, result)
  }

  if not viewer.is_chair() { @check_is_author(viewer, puzzle_id) }
  viewer.check_phase(:closed)
  puzzle = @whole_puzzle(viewer, puzzle_id)
  sheets = @sheets_of(viewer.contest_id, puzzle_id)
  rulings = standing_rulings(puzzle, @rulings_of(viewer.contest_id, puzzle_id, sheets))
  Findings { puzzle_id, puzzle, sheets, rulings }
}

fn State.sheets_of(self, contest_id: Str, puzzle_id: Str) -> List<Frozen<Sheet>> {
  claim @are_saved_sheets(contest_id, puzzle_id, result)

  keys = @sheets.keys_in(:under((contest_id, puzzle_id)))
  keys.map(key => @sheets.get(key) else panic("each key has a row"))
}

pub fn State.all_findings(self, viewer: Viewer) -> List<Findings> {
  claim succeeds
    == (viewer.member_id == viewer.contest.chair_id and viewer.contest.phase == :closed)
  claim if succeeds {
    result.size == @submissions.count_in(:under(viewer.contest_id))
  }

  claim if succeeds {
    result.all_distinct(found => found.puzzle_id)
      and every found in result { @is_source_of(viewer.contest_id, found) }
  }

  viewer.check_is_chair_after_closing()
  keys = @submissions.keys_in(:under(viewer.contest_id))
  all = keys.map(((_, id)) => @findings(viewer, id))

  // The ids differ because the keys do.
  prove every i, key in keys { key.0 == viewer.contest_id and all[i].puzzle_id == key.1 }
  all
}

// ## The paper

pub fn State.plan(self, viewer: Viewer) -> Plan {
  claim succeeds == (viewer.is_chair() and viewer.contest.phase == :closed)
  claim if succeeds { result == (@plans.row(viewer.contest_id) else Plan {}) }

  viewer.check_is_chair_after_closing()
  @plans.get(viewer.contest_id) else Plan {}
}

pub fn State.final_paper(self, viewer: Viewer) -> FinalPaper? {
  claim succeeds == (viewer.is_chair() and viewer.contest.phase == :closed)
  claim if succeeds { result == @final_papers.row(viewer.contest_id) }

  viewer.check_is_chair_after_closing()
  @final_papers.get(viewer.contest_id)
}

// What was proposed for a contest at one revision. Only this module can make or read one.
pub type Proposal { contest_id: Text, revision: Int, proposed: Proposed }
type Proposed = met(puzzle_ids: List<Text>, is_best_mix: Bool) | unmet(Shortfall)

pub fn State.proposal(self, viewer: Viewer) -> Proposal {
  claim succeeds == (viewer.is_chair() and viewer.contest.phase == :closed)

  (all, plan, minutes) = (@all_findings(viewer), @plan(viewer), viewer.contest.minutes)
  (contest_id, revision) = (viewer.contest_id, @revision(viewer.contest_id))
  lineup = paper.propose(all, minutes, plan) catch shortfall {
    return Proposal { contest_id, revision, proposed: :unmet(shortfall) }
  }

  puzzle_ids = lineup.positions.map(at => all[at].puzzle_id)
  Proposal { contest_id, revision, proposed: :met(puzzle_ids, lineup.is_best_mix) }
}

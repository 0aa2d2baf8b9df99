// Proves that what access.stet gives a route doesn't depend on what's hidden from its viewer.
// Nothing calls this code.
part of state

// Two states give a viewer the same answers and refusals, however their secrets differ. Add a claim
// for each new read.
pub proof fn reads_keep_secrets(a: State, b: State, viewer: Viewer, id: Str) {
  require a.differs_only_in_secrets(b, viewer)
  claim identical(outcome(() => a.roster(viewer)), outcome(() => b.roster(viewer)))
  claim identical(a.known_languages(viewer), b.known_languages(viewer))
  claim if a.listing(viewer, id) returns one {
    if b.listing(viewer, id) returns other { one == other }
  }

  claim identical(
    outcome(() => a.whole_puzzle(viewer, id)),
    outcome(() => b.whole_puzzle(viewer, id)),
  )
  claim identical(a.assignment(viewer, id), b.assignment(viewer, id))
  claim identical(a.own_sheet(viewer, id), b.own_sheet(viewer, id))
  claim viewer.contest.phase == :closed
    or identical(outcome(() => a.findings(viewer, id)), outcome(() => b.findings(viewer, id)))
  claim (viewer.is_chair() and viewer.contest.phase == :closed)
    or identical(outcome(() => a.plan(viewer)), outcome(() => b.plan(viewer)))
  claim (viewer.is_chair() and viewer.contest.phase == :closed)
    or identical(outcome(() => a.final_paper(viewer)), outcome(() => b.final_paper(viewer)))

  prove a.shows_same_puzzle(b, viewer, id)
}

pub fn paper_keeps_secrets(a: State, b: State, viewer: Viewer) -> ProofOnly<Bool> fails nothing {
  claim result

  if viewer.is_chair() and viewer.contest.phase == :closed { return proof_only(true) }
  (one, other) = (outcome(() => a.all_findings(viewer)), outcome(() => b.all_findings(viewer)))
  proof_only(identical(one, other))
}

pub fn listings_keep_secrets(a: State, b: State, viewer: Viewer) -> Bool fails nothing {
  proved require a.differs_only_in_secrets(b, viewer)
  claim result

  (one, other) = (a.listings(viewer), b.listings(viewer))
  keys = a.submissions.keys_in(:under(viewer.contest_id))
  prove keys == b.submissions.keys_in(:under(viewer.contest_id))
  prove every key in keys { a.is_author(viewer, key.1) == b.is_author(viewer, key.1) } by {
    prove a.shows_same_puzzle(b, viewer, key.1)
  }

  shown = keys.filter(key => viewer.is_chair() or a.is_author(viewer, key.1))
  prove shown == keys.filter(key => viewer.is_chair() or b.is_author(viewer, key.1))
  prove every i, key in shown { one[i] == other[i] } by { reads_keep_secrets(a, b, viewer, key.1) }

  one == other
}

pub fn assignments_keep_secrets(a: State, b: State, viewer: Viewer) -> Bool fails nothing {
  proved require a.differs_only_in_secrets(b, viewer)
  claim result

  (one, other) = (a.assignments(viewer), b.assignments(viewer))
  keys = a.submissions.keys_in(:under(viewer.contest_id))

  // Both lists are made from the same keys, and agree on each.
  prove keys == b.submissions.keys_in(:under(viewer.contest_id))
  prove every key in keys {
    identical(a.assignment(viewer, key.1), b.assignment(viewer, key.1))
  } by {
    reads_keep_secrets(a, b, viewer, key.1)
  }

  one == other
}

spec fn State.differs_only_in_secrets(self, other: State, viewer: Viewer) -> Bool {
  identical(@contests, other.contests)
    and identical(@writers, other.writers)
    and @shows_same_puzzles(other, viewer)
    and @shows_same_trials(other, viewer)
}

// Of other people's trials and results, only each puzzle's two counts show.
spec fn State.shows_same_trials(self, other: State, viewer: Viewer) -> Bool {
  (every key: (Text, Text, Text) {
    if key.2 == viewer.member_id {
      @trials.row(key) == other.trials.row(key)
        and identical(@sheets.row(key), other.sheets.row(key))
    }
  }) and every id: Text { @shows_same_counts(other, viewer.contest_id, id) }
}

spec fn State.shows_same_counts(self, other: State, contest_id: Str, id: Str) -> Bool {
  @sheets.count_in(:under((contest_id, id))) == other.sheets.count_in(:under((contest_id, id)))
    and @listed_testers(contest_id, id) == other.listed_testers(contest_id, id)
}

// Of someone else's puzzle, the author never shows, and the answers only to the chair after
// closing.
spec fn State.shows_same_puzzles(self, other: State, viewer: Viewer) -> Bool {
  @submissions.keys_in(:under(viewer.contest_id))
      == other.submissions.keys_in(:under(viewer.contest_id))
    and every id: Text { @shows_same_puzzle(other, viewer, id) }
}

spec fn State.shows_same_puzzle(self, other: State, viewer: Viewer, id: Str) -> Bool {
  match (
    @submissions.row((viewer.contest_id, id)),
    other.submissions.row((viewer.contest_id, id)),
  ) {
    (some(a), some(b)) => a.looks_like(b, viewer)
    (a, b) => a is none and b is none
  }
}

spec fn Submission.looks_like(self, other: Submission, viewer: Viewer) -> Bool {
  if @author_id == viewer.member_id or other.author_id == viewer.member_id {
    return identical(self, other)
  }

  if viewer.member_id == viewer.contest.chair_id and viewer.contest.phase == :closed {
    return identical(@puzzle, other.puzzle)
  }

  (a, b) = (@puzzle, other.puzzle)
  a.title == b.title
    and identical(a.languages, b.languages)
    and a.statement == b.statement
    and a.parts.map(part => part.question) == b.parts.map(part => part.question)
}

type Outcome<T> = answered(T) | refused(error.Error)

fn outcome<T>(ask: fn() -> T fails error.Error) -> Outcome<T> {
  :answered(ask() catch refusal { return :refused(refusal) })
}

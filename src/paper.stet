// Selecting the puzzles for a contest's paper.
import error
import ./contest { Minutes }
import ./findings { Findings }
import ./languages
import ./mix { Candidate, Mix }
import ./plan { Plan }

// A paper's puzzles in order, by their positions among all of the contest's.
pub data Lineup { positions: List<Size>, is_best_mix: Bool }

// The paper that the chair is shown while none is final, and the only one that can be made final.
pub fn propose(puzzles: [Findings], minutes: Minutes, plan: Plan) -> Lineup {
  claim if succeeds { is_full_paper(puzzles, minutes, plan, result.positions) }
  claim if fails and puzzles.all_distinct(it => it.puzzle_id) {
    not can_be_met(puzzles, minutes, plan)
  }

  best = best_mix(puzzles, minutes, plan)
  Lineup { positions: select(puzzles, minutes, plan, best.positions), is_best_mix: best.is_best }
}

// The puzzles that `select` should prefer.
fn best_mix(puzzles: [Findings], minutes: Minutes, plan: Plan) -> Mix {
  positions = eligible_positions(puzzles, plan)
  var candidates = List<Candidate>(), families = Map<Text, Size>()
  for at in positions {
    findings = puzzles[at]
    next_family = families.size
    candidates.push(Candidate {
      half_minutes: findings.median_half_minutes(),
      topic: Int(findings.puzzle.topic),
      level: Int(findings.level()),
      family: families.get_or_insert(languages.key_of(findings.puzzle.family), next_family),
      enjoyment: findings.mean_in_hundredths(sheet => sheet.enjoyment),
      is_pinned: plan.pinned.has(findings.puzzle_id),
    })
  }

  found = mix.search(candidates, 2 * minutes, plan.count)
  Mix { ..found, positions: found.positions.map(at => positions[at]) }
}

// Why no paper can meet a plan.
pub type Shortfall =
  | pinned_not_ready(puzzle_id: Text)
  | too_few_puzzles
  | over_time(shortest_half_minutes: Int)

pub fn Shortfall.refusal(self) -> error.Error {
  match self {
    :pinned_not_ready(id) => error.conflict(
      // The server made this id, since a plan is only saved with those of its contest's puzzles.
      error.any_text("The pinned puzzle {id} has too few results or an unresolved flag."),
      code: "pinned_not_ready",
    )
    :too_few_puzzles =>
      error.conflict("Too few puzzles qualify for the plan.", code: "too_few_puzzles")
    :over_time(half_minutes) => error.conflict(
      "The shortest paper that meets the plan takes {F64(half_minutes) / 2.0} minutes.",
      code: "over_time",
    )
  }
}

// Returns the positions of the selected puzzles, from the easiest to the hardest. It takes the
// pinned ones first, then those at the `preferred` positions, and then any others that still fit.
// If those leave no time to reach the plan's count, it returns the shortest paper instead.
pub fn select(puzzles: [Findings], minutes: Minutes, plan: Plan, preferred: [Size]) -> List<Size> {
  require every at in preferred { at < puzzles.size }
  claim if succeeds { is_paper(puzzles, plan, result) }
  claim if succeeds { twice_total(puzzles, result) <= 2 * minutes }

  // A plan is called impossible only when it is.
  claim if fails and puzzles.all_distinct(it => it.puzzle_id) {
    not can_be_met(puzzles, minutes, plan)
  }

  // Without a count, no puzzle is left out that could have been added.
  claim if succeeds and plan.count is none {
    every at in 0..puzzles.size {
      if is_eligible(puzzles, plan, at) and not result.has(at) {
        twice_total(puzzles, result) + puzzles[at].twice_median() > 2 * minutes
      }
    }
  }

  eligible = eligible_positions(puzzles, plan)
  pins = pinned_positions(puzzles, plan, eligible)
  shortest = shortest_paper(puzzles, plan, eligible, pins)
  needed = half_minutes_of(puzzles, shortest)
  if needed > 2 * minutes { fail Shortfall.over_time(needed) }

  var selection = Selection {
    positions: pins,
    half_minutes_left: 2 * minutes - half_minutes_of(puzzles, pins),
  }

  offers = preferred.filter(at => eligible.has(at)) + eligible
  for done, at in offers {
    invariant selection.is_sound(puzzles, minutes, plan)
    invariant every i in 0..done {
      if plan.count is none and not selection.positions.has(offers[i]) {
        puzzles[offers[i]].twice_median() > selection.half_minutes_left
      }
    }

    if plan.count != selection.positions.size { selection.offer(at, puzzles[at]) }
  }

  is_complete = plan.count is none or plan.count == selection.positions.size
  chosen = if is_complete { selection.positions } else { shortest }
  chosen.sorted_by(at => (Int(puzzles[at].level()), puzzles[at].median_half_minutes()))
}

fn eligible_positions(puzzles: [Findings], plan: Plan) -> List<Size> {
  claim are_all_eligible(puzzles, plan, result)

  List
    .filled_by(puzzles.size, at => Size(at))
    .filter(at => not plan.barred.has(puzzles[at].puzzle_id) and puzzles[at].obstacle() is none)
}

fn pinned_positions(puzzles: [Findings], plan: Plan, eligible: [Size]) -> List<Size> {
  proved require are_all_eligible(puzzles, plan, eligible)
  claim if succeeds { are_pins(puzzles, plan, result) }
  claim if fails {
    every paper: List<Size> { not is_paper(puzzles, plan, paper) }
  }

  var pins = List<Size>()
  for done, id in plan.pinned {
    invariant pins.size == done

    pin = eligible.first_where(at => puzzles[at].puzzle_id == id)
      else fail Shortfall.pinned_not_ready(id)
    pins.push(pin)
  }

  pins
}

// The pins, and as many of the shortest others as the count calls for.
fn shortest_paper(puzzles: [Findings], plan: Plan, eligible: [Size], pins: [Size]) -> List<Size> {
  proved require are_all_eligible(puzzles, plan, eligible) and are_pins(puzzles, plan, pins)
  claim if succeeds { is_paper(puzzles, plan, result) }
  claim if succeeds { twice_total(puzzles, pins) <= twice_total(puzzles, result) }
  claim every paper: List<Size> {
    if puzzles.all_distinct(it => it.puzzle_id) and is_paper(puzzles, plan, paper) {
      succeeds and twice_total(puzzles, result) <= twice_total(puzzles, paper)
    }
  }

  others = eligible.filter(at => not pins.has(at))
  ranked = pins + others.sorted_by(at => puzzles[at].median_half_minutes())
  size = if plan.count is some(count) { Int(count) } else { pins.size }
  prove ranked.all_distinct(at => at)
  prove every at in ranked { is_eligible(puzzles, plan, at) }

  // No paper is shorter, and there's none at all if too few are ranked.
  prove every paper: List<Size> {
    if puzzles.all_distinct(it => it.puzzle_id) and is_paper(puzzles, plan, paper) {
      size <= ranked.size and twice_total(puzzles, ranked[..size]) <= twice_total(puzzles, paper)
    }
  } by {
    first_ranked_are_shortest(puzzles, ranked, pins.size, paper)
  }

  if ranked.size < size { fail Shortfall.too_few_puzzles }
  proof fewer_are_shorter(puzzles, ranked, pins.size, size)
  copy ranked[..size]
}

fn half_minutes_of(puzzles: [Findings], positions: [Size]) -> Int {
  claim result == twice_total(puzzles, positions)

  positions.sum(at => puzzles[at].median_half_minutes())
}

type Selection { positions: List<Size>, half_minutes_left: Int }

fn Selection.offer(edit self, at: Size, findings: Findings) {
  if @positions.has(at) { return }
  half_minutes = findings.median_half_minutes()
  if half_minutes <= @half_minutes_left {
    @positions.push(at)
    @half_minutes_left -= half_minutes
  }
}

// ## Terms for claims

pub spec fn is_eligible(puzzles: [Findings], plan: Plan, at: Int) -> Bool {
  0 <= at < puzzles.size
    and puzzles[at].is_selectable()
    and not plan.barred.has(puzzles[at].puzzle_id)
}

// The puzzles at these positions all qualify and meet the plan, however long they take.
pub spec fn is_paper(puzzles: [Findings], plan: Plan, positions: [Size]) -> Bool {
  (every at in positions { is_eligible(puzzles, plan, at) })
    and positions.all_distinct(at => at)
    and (every id in plan.pinned {
      any at in positions { puzzles[at].puzzle_id == id }
    })
    and if plan.count is some(count) { positions.size == count }
}

// It also fits. Without a count, no puzzle is left out that could have been added.
pub spec fn is_full_paper(
  puzzles: [Findings],
  minutes: Int,
  plan: Plan,
  positions: [Size],
) -> Bool {
  is_paper(puzzles, plan, positions)
    and twice_total(puzzles, positions) <= 2 * minutes
    and every at in 0..puzzles.size {
      if plan.count is none and is_eligible(puzzles, plan, at) and not positions.has(at) {
        twice_total(puzzles, positions) + puzzles[at].twice_median() > 2 * minutes
      }
    }
}

pub spec fn twice_total(puzzles: [Findings], positions: [Size]) -> Int {
  positions.sum(at => twice_median_at(puzzles, at))
}

spec fn twice_median_at(puzzles: [Findings], at: Size) -> Int {
  claim result >= 0

  if at < puzzles.size { puzzles[at].twice_median() } else { 0 }
}

pub spec fn can_be_met(puzzles: [Findings], minutes: Int, plan: Plan) -> Bool {
  any paper: List<Size> {
    is_paper(puzzles, plan, paper) and twice_total(puzzles, paper) <= 2 * minutes
  }
}

pub proof fn only_pins_or_a_count_can_fail(puzzles: [Findings], minutes: Minutes, plan: Plan) {
  require plan.pinned.is_empty() and plan.count is none
  claim can_be_met(puzzles, minutes, plan)
}

spec fn are_all_eligible(puzzles: [Findings], plan: Plan, positions: [Size]) -> Bool {
  positions.all_distinct(at => at)
    and (every at in positions { is_eligible(puzzles, plan, at) })
    and every at in 0..puzzles.size {
      if is_eligible(puzzles, plan, at) { positions.has(at) }
    }
}

spec fn are_pins(puzzles: [Findings], plan: Plan, pins: [Size]) -> Bool {
  pins.size == plan.pinned.size and pins.all_distinct(at => at) and every i, at in pins {
    is_eligible(puzzles, plan, at) and puzzles[at].puzzle_id == plan.pinned[i]
  }
}

spec fn Selection.is_sound(self, puzzles: [Findings], minutes: Int, plan: Plan) -> Bool {
  (every at in @positions { is_eligible(puzzles, plan, at) })
    and @positions.all_distinct(at => at)
    and @half_minutes_left >= 0
    and @half_minutes_left == 2 * minutes - twice_total(puzzles, @positions)
}

// After the pins, they run from the shortest to the longest.
spec fn is_ranked(puzzles: [Findings], ranked: [Size], pin_count: Int) -> Bool {
  0 <= pin_count <= ranked.size
    and ranked.all_distinct(at => at)
    and every j in pin_count..ranked.size {
      every i in pin_count..j {
        twice_median_at(puzzles, ranked[i]) <= twice_median_at(puzzles, ranked[j])
      }
    }
}

// A paper with every pin takes at least as long as that many of the first ranked puzzles do.
proof fn first_ranked_are_shortest(
  puzzles: [Findings],
  ranked: [Size],
  pin_count: Int,
  paper: [Size],
) {
  require is_ranked(puzzles, ranked, pin_count), paper.all_distinct(at => at)
  require every at in paper { ranked.has(at) }
  require every i in 0..pin_count { paper.has(ranked[i]) }
  claim pin_count <= paper.size <= ranked.size
  claim twice_total(puzzles, ranked[..paper.size]) <= twice_total(puzzles, paper)
  decreases ranked.size

  if ranked.last() is some(last) {
    rest = ranked[..ranked.size - 1]
    if paper.find(last) is some(place) {
      first_ranked_are_shortest(puzzles, rest, min(pin_count, rest.size), paper.without(place))

      // Putting `last` back adds at least as much as the next ranked puzzle would.
      prove twice_median_at(puzzles, ranked[paper.size - 1]) <= twice_median_at(puzzles, last)
    } else {
      first_ranked_are_shortest(puzzles, rest, pin_count, paper)
    }
  }
}

proof fn fewer_are_shorter(puzzles: [Findings], ranked: [Size], fewer: Int, more: Int) {
  require 0 <= fewer <= more <= ranked.size
  claim twice_total(puzzles, ranked[..fewer]) <= twice_total(puzzles, ranked[..more])
}

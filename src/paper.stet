// Selecting the puzzles for a contest's paper.
import error
import ./contest { Minutes }
import ./findings { Findings }
import ./languages
import ./mix { Candidate, Mix }
import ./plan { Plan }

// The puzzles that `select` should prefer.
pub fn best_mix(puzzles: [Findings], minutes: Minutes, plan: Plan) -> Mix {
  positions = eligible_positions(puzzles, plan)
  var candidates = List<Candidate>(), families = Map<Text, Size>()
  for at in positions {
    findings = puzzles[at]
    next_family = families.size
    candidates.push(Candidate {
      half_minutes: findings.median_half_minutes(),
      topic: Int(findings.puzzle.topic),
      level: Int(findings.level()),
      family: families.get_or_insert(languages.key_of(findings.puzzle.family), next_family),
      enjoyment: findings.mean_in_hundredths(sheet => sheet.enjoyment),
      is_pinned: plan.pinned.has(findings.puzzle_id),
    })
  }

  found = mix.search(candidates, 2 * minutes, plan.count)
  Mix { ..found, positions: found.positions.map(at => positions[at]) }
}

// Why no paper can meet a plan.
pub type Shortfall =
  | pinned_not_ready(puzzle_id: Text)
  | too_few_puzzles
  | over_time(shortest_half_minutes: Int)

pub fn Shortfall.refusal(self) -> error.Error {
  match self {
    :pinned_not_ready(id) => error.conflict(
      // The server made this id, since a plan is only saved with those of its contest's puzzles.
      error.any_text("The pinned puzzle {id} has too few results or an unresolved flag."),
      code: "pinned_not_ready",
    )
    :too_few_puzzles =>
      error.conflict("Too few puzzles qualify for the plan.", code: "too_few_puzzles")
    :over_time(half_minutes) => error.conflict(
      "The shortest paper that meets the plan takes {F64(half_minutes) / 2.0} minutes.",
      code: "over_time",
    )
  }
}

// Returns the positions of the selected puzzles, from the easiest to the hardest. It takes the
// pinned ones first, then those at the `preferred` positions, and then any others that still fit.
// If those leave no time to reach the plan's count, it returns the shortest paper instead.
pub fn select(puzzles: [Findings], minutes: Minutes, plan: Plan, preferred: [Size]) -> List<Size> {
  require every at in preferred { at < puzzles.size }
  claim if succeeds { is_paper(puzzles, plan, result) }
  claim if succeeds { twice_total(puzzles, result) <= 2 * minutes }

  // Without a count, no puzzle is left out that could have been added.
  claim if succeeds and plan.count is none {
    every at in 0..puzzles.size {
      if is_eligible(puzzles, plan, at) and not result.has(at) {
        twice_total(puzzles, result) + puzzles[at].twice_median() > 2 * minutes
      }
    }
  }

  eligible = eligible_positions(puzzles, plan)
  pins = pinned_positions(puzzles, plan, eligible)
  shortest = shortest_paper(puzzles, plan, eligible, pins)
  needed = half_minutes_of(puzzles, shortest)
  if needed > 2 * minutes { fail Shortfall.over_time(needed) }

  var selection = Selection {
    positions: pins,
    half_minutes_left: 2 * minutes - half_minutes_of(puzzles, pins),
  }

  offers = preferred.filter(at => eligible.has(at)) + eligible
  for at in offers {
    if plan.count != selection.positions.size { selection.offer(at, puzzles[at]) }
  }

  is_complete = plan.count is none or plan.count == selection.positions.size
  chosen = if is_complete { selection.positions } else { shortest }
  chosen.sorted_by(at => (Int(puzzles[at].level()), puzzles[at].median_half_minutes()))
}

fn eligible_positions(puzzles: [Findings], plan: Plan) -> List<Size> {
  List
    .filled_by(puzzles.size, at => Size(at))
    .filter(at => not plan.barred.has(puzzles[at].puzzle_id) and puzzles[at].obstacle() is none)
}

fn pinned_positions(puzzles: [Findings], plan: Plan, eligible: [Size]) -> List<Size> {
  var pins = List<Size>()
  for id in plan.pinned {
    pin = eligible.first_where(at => puzzles[at].puzzle_id == id)
      else fail Shortfall.pinned_not_ready(id)
    pins.push(pin)
  }

  pins
}

// The pins, and as many of the shortest others as the count calls for.
fn shortest_paper(puzzles: [Findings], plan: Plan, eligible: [Size], pins: [Size]) -> List<Size> {
  others = eligible.filter(at => not pins.has(at))
  ranked = pins + others.sorted_by(at => puzzles[at].median_half_minutes())
  size = if plan.count is some(count) { Int(count) } else { pins.size }
  if ranked.size < size { fail Shortfall.too_few_puzzles }
  copy ranked[..size]
}

fn half_minutes_of(puzzles: [Findings], positions: [Size]) -> Int {
  positions.sum(at => puzzles[at].median_half_minutes())
}

type Selection { positions: List<Size>, half_minutes_left: Int }

fn Selection.offer(edit self, at: Size, findings: Findings) {
  if @positions.has(at) { return }
  half_minutes = findings.median_half_minutes()
  if half_minutes <= @half_minutes_left {
    @positions.push(at)
    @half_minutes_left -= half_minutes
  }
}

// ## Terms for claims

pub spec fn is_eligible(puzzles: [Findings], plan: Plan, at: Int) -> Bool {
  0 <= at < puzzles.size
    and puzzles[at].is_selectable()
    and not plan.barred.has(puzzles[at].puzzle_id)
}

// The puzzles at these positions all qualify and meet the plan, however long they take.
pub spec fn is_paper(puzzles: [Findings], plan: Plan, positions: [Size]) -> Bool {
  (every at in positions { is_eligible(puzzles, plan, at) })
    and positions.all_distinct(at => at)
    and (every id in plan.pinned {
      any at in positions { puzzles[at].puzzle_id == id }
    })
    and if plan.count is some(count) { positions.size == count }
}

pub spec fn twice_total(puzzles: [Findings], positions: [Size]) -> Int {
  positions.sum(at => if at < puzzles.size { puzzles[at].twice_median() } else { 0 })
}

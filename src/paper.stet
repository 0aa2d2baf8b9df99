// Selecting the puzzles for a contest's paper.
import ./contest { Minutes }
import ./findings { Findings }
import ./languages
import ./mix { Candidate, Mix }

// The puzzles that `select` should prefer.
pub fn best_mix(puzzles: [Findings], minutes: Minutes) -> Mix {
  var candidates = List<Candidate>(), positions = List<Size>(), families = Map<Text, Size>()
  for at, findings in puzzles {
    if findings.obstacle() is not none { continue }
    next_family = families.size
    positions.push(at)
    candidates.push(Candidate {
      half_minutes: findings.median_half_minutes(),
      topic: Int(findings.puzzle.topic),
      level: Int(findings.level()),
      family: families.get_or_insert(languages.key_of(findings.puzzle.family), next_family),
      enjoyment: findings.mean_in_hundredths(sheet => sheet.enjoyment),
    })
  }

  found = mix.search(candidates, 2 * minutes)
  Mix { ..found, positions: found.positions.map(at => positions[at]) }
}

// Returns the positions of the selected puzzles, from the easiest to the hardest. It takes those at
// the `preferred` positions first, and then any others that still fit.
pub fn select(puzzles: [Findings], minutes: Minutes, preferred: [Size]) -> List<Size> {
  require every at in preferred { at < puzzles.size }
  claim every at in result { at < puzzles.size and puzzles[at].is_selectable() }
  claim twice_total(puzzles, result) <= 2 * minutes
  claim result.all_distinct(at => at)

  // No puzzle is left out that could have been added.
  claim every at in 0..puzzles.size {
    if puzzles[at].is_selectable() and not result.has(at) {
      twice_total(puzzles, result) + puzzles[at].twice_median() > 2 * minutes
    }
  }

  var selection = Selection { half_minutes_left: 2 * minutes }
  for at in preferred { selection.offer(at, puzzles[at]) }

  for at, findings in puzzles {
    invariant selection.is_sound(puzzles, minutes)
    invariant every earlier in 0..at {
      if puzzles[earlier].is_selectable() and not selection.positions.has(earlier) {
        puzzles[earlier].twice_median() > selection.half_minutes_left
      }
    }

    selection.offer(at, findings)
  }

  selection.positions.sorted_by(at => (Int(puzzles[at].level()), puzzles[at].median_half_minutes()))
}

pub spec fn twice_total(puzzles: [Findings], positions: [Size]) -> Int {
  positions.sum(at => if at < puzzles.size { puzzles[at].twice_median() } else { 0 })
}

type Selection { positions: List<Size> = [], half_minutes_left: Int }

fn Selection.offer(edit self, at: Size, findings: Findings) {
  if @positions.has(at) or findings.obstacle() is not none { return }
  half_minutes = findings.median_half_minutes()
  if half_minutes <= @half_minutes_left {
    @positions.push(at)
    @half_minutes_left -= half_minutes
  }
}

spec fn Selection.is_sound(self, puzzles: [Findings], minutes: Int) -> Bool {
  (every at in @positions { at < puzzles.size and puzzles[at].is_selectable() })
    and @positions.all_distinct(at => at)
    and @half_minutes_left >= 0
    and @half_minutes_left == 2 * minutes - twice_total(puzzles, @positions)
}

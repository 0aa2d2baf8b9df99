// A paper that the chair has made final, and whether it can still be shown.
import error
import ./contest { Minutes }
import ./findings { Findings }
import ./paper { Lineup, can_be_met, is_full_paper, is_paper, select, twice_total }
import ./plan { Plan, PuzzleIds }

// A final paper's puzzles, in the chair's order. The rest of what it shows is worked out from rows
// that only an upgrade can change while it's final.
pub data FinalPaper { puzzle_ids: PuzzleIds, is_best_mix: Bool }

// Its puzzles go through `select` again, so that it's never shown if it breaks a rule.
pub fn FinalPaper.lineup(self, puzzles: [Findings], minutes: Minutes, plan: Plan) -> Lineup {
  claim if succeeds { is_full_paper(puzzles, minutes, plan, result.positions) }
  claim if succeeds {
    result.positions.map(at => puzzles[at].puzzle_id) == @puzzle_ids
  }

  claim if fails and puzzles.all_distinct(it => it.puzzle_id) {
    not can_be_met(puzzles, minutes, plan) or not still_stands(puzzles, minutes, plan, @puzzle_ids)
  }

  if is_outdated(puzzles, minutes, plan, @puzzle_ids) {
    fail error.conflict("An upgrade has outdated the paper, so reopen it.", code: "paper_outdated")
  }

  preferred = @puzzle_ids.map(
    id => Size(puzzles.find_where(found => found.puzzle_id == id) else final_paper_is_broken())
  )
  by_level = select(puzzles, minutes, plan, preferred) catch shortfall { fail shortfall.refusal() }
  positions = @in_order(puzzles, by_level)
  Lineup { positions, is_best_mix: @is_best_mix }
}

fn FinalPaper.in_order(self, puzzles: [Findings], positions: [Size]) -> List<Size> {
  claim is_permutation(result, positions)
  claim twice_total(puzzles, result) == twice_total(puzzles, positions)
  claim result.map(at => puzzles[at].puzzle_id) == @puzzle_ids

  ordered =
    positions.sorted_by(at => @puzzle_ids.find(puzzles[at].puzzle_id) else final_paper_is_broken())
  if ordered.map(at => puzzles[at].puzzle_id) != @puzzle_ids { final_paper_is_broken() }
  ordered
}

fn final_paper_is_broken() -> never { panic("a final paper that isn't outdated is selected again") }

// An upgrade can change the findings under a final paper, whose puzzles have these ids.
pub fn is_outdated(puzzles: [Findings], minutes: Minutes, plan: Plan, ids: [Text]) -> Bool {
  claim result == not still_stands(puzzles, minutes, plan, ids)

  var half_minutes_left = 2 * minutes
  for done, it in puzzles {
    invariant half_minutes_left == 2 * minutes - twice_total_of_ids(puzzles[..done], ids)

    if not ids.has(it.puzzle_id) { continue }
    if it.obstacle() is not none { return true }
    half_minutes_left -= it.median_half_minutes()
  }

  if half_minutes_left < 0 { return true }
  plan.count is none and puzzles.any(it => {
    not ids.has(it.puzzle_id)
      and not plan.barred.has(it.puzzle_id)
      and it.obstacle() is none
      and it.median_half_minutes() <= half_minutes_left
  })
}

// The puzzles with these ids all qualify and fit. Without a count, no other could be added.
pub spec fn still_stands(puzzles: [Findings], minutes: Int, plan: Plan, ids: [Text]) -> Bool {
  total = twice_total_of_ids(puzzles, ids)
  total <= 2 * minutes and every it in puzzles {
    if ids.has(it.puzzle_id) {
      it.is_selectable()
    } else if plan.count is none and it.is_selectable() and not plan.barred.has(it.puzzle_id) {
      total + it.twice_median() > 2 * minutes
    } else {
      true
    }
  }
}

spec fn twice_total_of_ids(puzzles: [Findings], ids: [Text]) -> Int {
  puzzles.sum(it => if ids.has(it.puzzle_id) { it.twice_median() } else { 0 })
}

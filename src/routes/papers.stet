// The route that proposes a contest's paper. A paper isn't stored, so it can't be out of date after
// a flag is reopened or the contest is shortened.
import json { Json }
import server/http { Request, SignedIn }
import server/verbs { Verbs }
import /src/findings { Findings, Level }
import /src/paper
import /src/state { database }
import ./puzzles { PuzzleView }

pub fn add_routes(edit router: http.Router<Text>) {
  router.read("GET /contests/:contest/paper", show)
}

data Paper is Json {
  minutes: Int,
  total_median_minutes: F64,
  is_best_mix: Bool,
  selected: List<Selected>,
  left_out: List<LeftOut>,
}

data Selected { median_minutes: F64, level: Level, puzzle: PuzzleView }
data LeftOut { id: Text, title: Text, reason: Reason }
type Reason = too_few_results | unresolved_flag | no_time_left

fn show(caller: SignedIn<Text>, request: Request, contest: Str) -> Paper {
  database.read(request, state => {
    viewer = state.viewer(caller, contest)
    all = state.all_findings(viewer)
    minutes = viewer.contest.minutes
    mix = paper.best_mix(all, minutes)
    positions = paper.select(all, minutes, mix.positions)

    var left_out = List<LeftOut>()
    for at, findings in all {
      if not positions.has(at) { left_out.push(as_left_out(findings)) }
    }

    selected = positions.map(at => as_selected(all[at]))
    Paper {
      minutes,
      total_median_minutes: selected.sum(it => it.median_minutes),
      is_best_mix: mix.is_best,
      selected,
      left_out,
    }
  })
}

fn as_selected(findings: Findings) -> Selected {
  Selected {
    median_minutes: findings.median_minutes(),
    level: findings.level(),
    puzzle: PuzzleView(findings.puzzle_id, findings.with_accepted_answers()),
  }
}

fn as_left_out(findings: Findings) -> LeftOut {
  reason: Reason = match findings.obstacle() {
    some(:too_few_results) => :too_few_results
    some(:unresolved_flag) => :unresolved_flag
    none => :no_time_left
  }

  LeftOut { id: findings.puzzle_id, title: findings.puzzle.title, reason }
}

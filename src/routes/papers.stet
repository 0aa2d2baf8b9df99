// The routes that plan and propose a contest's paper, and make it final. A proposal isn't stored,
// so it can't be out of date after a flag is reopened or the contest is shortened.
import error
import json { Json }
import server/http { Request, Response, SignedIn }
import server/verbs { Verbs }
import /src/final_paper
import /src/findings { Findings, Level }
import /src/paper { Lineup }
import /src/plan { Plan, PuzzleIds }
import /src/state { State, Viewer, database, findings_speak_for_rows }
import ./puzzles { PuzzleView }

pub fn add_routes(edit router: http.Router<Text>) {
  // allow(mass-assignment): the chair sets all of a plan.
  router.write("PUT /contests/:contest/paper/plan", set_plan)
  router.read("GET /contests/:contest/paper/plan", show_plan)
  router.write("DELETE /contests/:contest/paper/final", reopen)

  // The rulings of the largest contest take more than the default.
  router.with(http.Options { memory: 1 << 30 }, group => {
    group.read("GET /contests/:contest/paper", show)
    group.write("PUT /contests/:contest/paper/final", make_final)
    group.read("GET /contests/:contest/paper/questions", show_questions)
  })
}

// ## The plan

fn set_plan(caller: SignedIn<Text>, request: Request, contest: Str, plan: Plan) -> Response {
  database.write(request, caller, (state, tx) => {
    state.set_plan(tx, contest, plan)
    http.empty(204)
  })
}

fn show_plan(caller: SignedIn<Text>, request: Request, contest: Str) -> Plan {
  database.read(request, state => state.plan(state.viewer(caller, contest)))
}

// ## Making it final

type FinalIds = PuzzleIds where not it.is_empty(), "can't be empty"
data NewFinal is Json { puzzles: FinalIds }

fn make_final(caller: SignedIn<Text>, request: Request, contest: Str, new: NewFinal) -> Response {
  proposal = database.read(request, state => state.proposal(state.viewer(caller, contest)))
  database.write(request, caller, (state, tx) => {
    state.make_final(tx, contest, new.puzzles, proposal)
    http.empty(204)
  })
}

fn reopen(caller: SignedIn<Text>, request: Request, contest: Str) -> Response {
  database.write(request, caller, (state, tx) => {
    state.reopen_paper(tx, contest)
    http.empty(204)
  })
}

// ## The chair's copy

data Paper is Json {
  minutes: Int,
  total_median_minutes: F64,
  is_best_mix: Bool,
  is_final: Bool,
  selected: List<Selected>,
  left_out: List<LeftOut>,
}

data Selected { median_minutes: F64, level: Level, puzzle: PuzzleView }
data LeftOut { id: Text, title: Text, reason: Reason }
type Reason = barred | too_few_results | unresolved_flag | no_time_left | no_place_left

fn show(caller: SignedIn<Text>, request: Request, contest: Str) -> Paper {
  database.read(request, state => chairs_copy(state, state.viewer(caller, contest)))
}

fn chairs_copy(state: State, viewer: Viewer) -> Paper {
  claim if succeeds { viewer.is_chair() and viewer.contest.phase == :closed }
  claim if succeeds {
    every it in result.selected { state.is_cleared(viewer.contest_id, it.puzzle.id) }
  }

  claim if succeeds {
    result.twice_saved_total(state, viewer) <= 2 * viewer.contest.minutes
  }

  claim if succeeds { result.selected.all_distinct(it => it.puzzle.id) }

  // It meets the chair's plan.
  claim if succeeds { result.meets(state.plan(viewer)) }

  // After closing, the chair is only refused if no paper meets the plan, or the final one is
  // outdated.
  claim if fails and viewer.is_chair() and viewer.contest.phase == :closed {
    not paper.can_be_met(state.all_findings(viewer), viewer.contest.minutes, state.plan(viewer))
      or (state.final_paper(viewer) is some(saved)
        and not final_paper.still_stands(
          state.all_findings(viewer),
          viewer.contest.minutes,
          state.plan(viewer),
          saved.puzzle_ids,
        ))
  }

  claim if succeeds { result.is_final == (state.final_paper(viewer) is not none) }
  claim if succeeds and state.final_paper(viewer) is some(saved) {
    result.selected.map(it => it.puzzle.id) == saved.puzzle_ids
  }

  // Without a count, no puzzle is left out that could have been added.
  claim if succeeds and state.plan(viewer).count is none {
    every found in state.all_findings(viewer) {
      if found.is_selectable()
          and not state.plan(viewer).barred.has(found.puzzle_id)
          and (every it in result.selected { it.puzzle.id != found.puzzle_id }) {
        result.twice_saved_total(state, viewer) + found.twice_median() > 2 * viewer.contest.minutes
      }
    }
  }

  all = state.all_findings(viewer)
  prove every found in all {
    found.twice_median() == state.twice_saved_median(viewer.contest_id, found.puzzle_id)
      and if found.is_selectable() { state.is_cleared(viewer.contest_id, found.puzzle_id) }
  } by {
    findings_speak_for_rows(state, viewer.contest_id, found)
  }

  (minutes, plan) = (viewer.contest.minutes, state.plan(viewer))
  final = state.final_paper(viewer)
  Lineup { positions, is_best_mix } = match final {
    some(saved) => saved.lineup(all, minutes, plan)
    none => paper.propose(all, minutes, plan) catch shortfall { fail shortfall.refusal() }
  }

  var left_out = List<LeftOut>()
  for at, findings in all {
    if not positions.has(at) { left_out.push(as_left_out(findings, plan)) }
  }

  selected = positions.map(at => as_selected(all[at]))
  prove every i, at in positions { selected[i].puzzle.id == all[at].puzzle_id }
  prove selected.sum(it => state.twice_saved_median(viewer.contest_id, it.puzzle.id))
    == paper.twice_total(all, positions)

  Paper {
    minutes,
    total_median_minutes: selected.sum(it => it.median_minutes),
    is_best_mix,
    is_final: final is not none,
    selected,
    left_out,
  }
}

spec fn Paper.meets(self, plan: Plan) -> Bool {
  (every id in plan.pinned {
    any it in @selected { it.puzzle.id == id }
  })
    and (every it in @selected { not plan.barred.has(it.puzzle.id) })
    and if plan.count is some(count) { @selected.size == count }
}

spec fn Paper.twice_saved_total(self, state: State, viewer: Viewer) -> Int {
  @selected.sum(it => state.twice_saved_median(viewer.contest_id, it.puzzle.id))
}

fn as_selected(findings: Findings) -> Selected {
  claim result.puzzle.id == findings.puzzle_id
  claim identical(result.median_minutes, F64(findings.twice_median()) / 2.0)

  Selected {
    median_minutes: findings.median_minutes(),
    level: findings.level(),
    puzzle: PuzzleView(findings.puzzle_id, findings.with_accepted_answers()),
  }
}

fn as_left_out(findings: Findings, plan: Plan) -> LeftOut {
  reason: Reason = match findings.obstacle() {
    _ if plan.barred.has(findings.puzzle_id) => :barred
    some(:too_few_results) => :too_few_results
    some(:unresolved_flag) => :unresolved_flag
    none => if plan.count is none { :no_time_left } else { :no_place_left }
  }

  LeftOut { id: findings.puzzle_id, title: findings.puzzle.title, reason }
}

// ## The students' copy

data StudentsCopy is Json { title: Text, minutes: Int, puzzles: List<NumberedPuzzle> }

data NumberedPuzzle {
  number: Int,
  title: Text,
  languages: List<Text>,
  statement: Text,
  questions: List<Text>,
}

fn show_questions(caller: SignedIn<Text>, request: Request, contest: Str) -> StudentsCopy {
  database.read(request, state => students_copy(state, state.viewer(caller, contest)))
}

// It's made from the chair's copy, so the two always have the same puzzles.
fn students_copy(state: State, viewer: Viewer) -> StudentsCopy {
  claim if succeeds { viewer.is_chair() and viewer.contest.phase == :closed }
  claim if succeeds {
    state.final_paper(viewer)?.puzzle_ids.size == result.puzzles.size
  }

  if state.final_paper(viewer) is none {
    fail error.conflict("The paper isn't final.", code: "paper_not_final")
  }

  selected = chairs_copy(state, viewer).selected
  StudentsCopy {
    title: viewer.contest.title,
    minutes: viewer.contest.minutes,
    puzzles: List.filled_by(selected.size, i => numbered(i + 1, selected[i].puzzle)),
  }
}

fn numbered(number: Int, puzzle: PuzzleView) -> NumberedPuzzle {
  NumberedPuzzle {
    number,
    title: puzzle.title,
    languages: puzzle.languages,
    statement: puzzle.statement,
    questions: puzzle.parts.map(part => part.question),
  }
}

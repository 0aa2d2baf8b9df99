// The routes that show what testing found, and resolve the answers that it flagged.
import json { Json }
import server/http { Request, Response, SignedIn }
import server/verbs { Verbs }
import /src/findings { Findings, Flag, Level, Obstacle, Ruling, Verdict, level_of }
import /src/state { database }

pub fn add_routes(edit router: http.Router<Text>) {
  router.read("GET /contests/:contest/puzzles/:puzzle/report", show)
  router.write("PUT /contests/:contest/puzzles/:puzzle/flags/:flag/ruling", resolve)
  router.write("DELETE /contests/:contest/puzzles/:puzzle/flags/:flag/ruling", reopen)
}

// A report has only totals, so that no result can be traced to its tester. Parts and flags are
// numbered from 1.
data Report { results: Int, measures: Measures?, flags: List<FlagView>, obstacle: Obstacle? }
Report is Json { writes_null = true }

data Measures {
  median_minutes: F64,
  level: Level,
  mean_difficulty_rating: F64,
  mean_enjoyment_rating: F64,
  parts: List<PartMeasures>,
}

data PartMeasures { part: Int, solved_by: Int, percent_missed: Int, level: Level }

data FlagView { flag: Int, part: Int, answer: Text, testers: Int, ruling: RulingView? }
FlagView is Json { writes_null = true }

data RulingView { verdict: Verdict, reason: Text }

fn show(caller: SignedIn<Text>, request: Request, contest: Str, puzzle: Str) -> Report {
  database.read(request, state => report_of(state.findings(state.viewer(caller, contest), puzzle)))
}

fn report_of(findings: Findings) -> Report {
  claim result.results == findings.sheets.size
  claim (result.measures is none) == (result.results < 2)

  // Nothing else in a report tells of a lone result either.
  claim if result.results < 2 {
    result.flags.is_empty() and result.obstacle == :too_few_results
  }

  flags = findings.flags()
  tallies = List.filled_by(findings.puzzle.parts.size, part => findings.tally(part))
  Report {
    results: findings.sheets.size,
    measures: measures_of(findings),
    flags: List.filled_by(flags.size, i => view_of(findings, tallies, i + 1, flags[i])),
    obstacle: findings.obstacle(),
  }
}

fn measures_of(findings: Findings) -> Measures? {
  if not findings.has_enough_results() { return none }
  results = findings.sheets.size
  parts = List.filled_by(findings.puzzle.parts.size, part => {
    solved_by = findings.solved_by(part)
    percent_missed = (100 * (results - solved_by) + results / 2) / results
    PartMeasures { part: part + 1, solved_by, percent_missed, level: level_of(solved_by, results) }
  })

  Measures {
    median_minutes: findings.median_minutes(),
    level: findings.level(),
    mean_difficulty_rating: F64(findings.mean_in_hundredths(sheet => sheet.difficulty)) / 100.0,
    mean_enjoyment_rating: F64(findings.mean_in_hundredths(sheet => sheet.enjoyment)) / 100.0,
    parts,
  }
}

fn view_of(findings: Findings, tallies: [Map<Text, Int>], number: Int, flag: Flag) -> FlagView {
  FlagView {
    flag: number,
    part: flag.part + 1,
    answer: flag.answer,
    testers: tallies[flag.part].get(flag.answer) else panic("a flagged answer was given"),
    ruling: findings.rulings.get(flag)
      .map(it => RulingView { verdict: it.verdict, reason: it.reason }),
  }
}

type Reason = Text where not it.is_blank() and it.size <= 2_000, "must be 1 to 2,000 bytes of text"
data NewRuling is Json { verdict: Verdict, reason: Reason }

fn resolve(
  caller: SignedIn<Text>,
  request: Request,
  contest: Str,
  puzzle: Str,
  flag: Int,
  new: NewRuling,
) -> Response {
  database.write(request, caller, (state, tx) => {
    state.set_ruling(tx, contest, puzzle, flag, Ruling { verdict: new.verdict, reason: new.reason })
    http.empty(204)
  })
}

fn reopen(
  caller: SignedIn<Text>,
  request: Request,
  contest: Str,
  puzzle: Str,
  flag: Int,
) -> Response {
  database.write(request, caller, (state, tx) => {
    state.set_ruling(tx, contest, puzzle, flag, none)
    http.empty(204)
  })
}

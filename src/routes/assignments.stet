// The routes by which testers see their puzzles and record their results.
import error
import json { Json }
import server/http { Request, Response, SignedIn }
import server/verbs { Verbs }
import /src/contest { Minutes }
import /src/puzzle { AnswerText, Rating }
import /src/state { database }

pub fn add_routes(edit router: http.Router<Text>) {
  router.read("GET /contests/:contest/assignments", list)
  router.read("GET /contests/:contest/assignments/:puzzle", show)
  router.write("DELETE /contests/:contest/assignments/:puzzle", decline)
  router.write("PUT /contests/:contest/assignments/:puzzle/result", record)
  router.read("GET /contests/:contest/assignments/:puzzle/result", show_result)
}

data AssignmentLine { id: Text, title: Text, has_result: Bool }
data AssignmentList is Json { assignments: List<AssignmentLine> }

fn list(caller: SignedIn<Text>, request: Request, contest: Str) -> AssignmentList {
  database.read(request, state => {
    viewer = state.viewer(caller, contest)
    assignments = state.assignments(viewer).map(it => {
      has_result = state.own_sheet(viewer, it.id) is not none
      AssignmentLine { id: it.id, title: it.title, has_result }
    })

    AssignmentList { assignments }
  })
}

data AssignmentView is Json {
  id: Text,
  title: Text,
  languages: List<Text>,
  statement: Text,
  questions: List<Text>,
}

fn show(caller: SignedIn<Text>, request: Request, contest: Str, puzzle: Str) -> AssignmentView {
  database.read(request, state => {
    assignment = error.found(state.assignment(state.viewer(caller, contest), puzzle))
    AssignmentView {
      id: assignment.id,
      title: assignment.title,
      languages: assignment.languages,
      statement: assignment.statement,
      questions: assignment.questions,
    }
  })
}

fn decline(caller: SignedIn<Text>, request: Request, contest: Str, puzzle: Str) -> Response {
  database.write(request, caller, (state, tx) => {
    state.decline_assignment(tx, contest, puzzle)
    http.empty(204)
  })
}

data NewResult is Json {
  answers: List<AnswerText>,
  minutes: Minutes,
  difficulty: Rating,
  enjoyment: Rating,
}

fn record(
  caller: SignedIn<Text>,
  request: Request,
  contest: Str,
  puzzle: Str,
  new: NewResult,
) -> Response {
  database.write(request, caller, (state, tx) => {
    state.record_result(
      tx, contest, puzzle, new.answers, new.minutes, new.difficulty, new.enjoyment,
    )
    http.empty(204)
  })
}

data ResultView is Json { answers: List<Text>, minutes: Int, difficulty: Int, enjoyment: Int }

fn show_result(caller: SignedIn<Text>, request: Request, contest: Str, puzzle: Str) -> ResultView {
  database.read(request, state => {
    sheet = error.found(state.own_sheet(state.viewer(caller, contest), puzzle))
    ResultView {
      answers: sheet.answers.map(answer => answer.typed),
      minutes: sheet.minutes,
      difficulty: sheet.difficulty,
      enjoyment: sheet.enjoyment,
    }
  })
}

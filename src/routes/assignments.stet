// The routes by which testers see their puzzles.
import error
import json { Json }
import server/http { Request, Response, SignedIn }
import server/verbs { Verbs }
import /src/state { database }

pub fn add_routes(edit router: http.Router<Text>) {
  router.read("GET /contests/:contest/assignments", list)
  router.read("GET /contests/:contest/assignments/:puzzle", show)
  router.write("DELETE /contests/:contest/assignments/:puzzle", decline)
}

data AssignmentLine { id: Text, title: Text }
data AssignmentList is Json { assignments: List<AssignmentLine> }

fn list(caller: SignedIn<Text>, request: Request, contest: Str) -> AssignmentList {
  database.read(request, state => {
    assignments = state.assignments(state.viewer(caller, contest))
    AssignmentList {
      assignments: assignments.map(it => AssignmentLine { id: it.id, title: it.title }),
    }
  })
}

data AssignmentView is Json {
  id: Text,
  title: Text,
  languages: List<Text>,
  statement: Text,
  questions: List<Text>,
}

fn show(caller: SignedIn<Text>, request: Request, contest: Str, puzzle: Str) -> AssignmentView {
  database.read(request, state => {
    assignment = error.found(state.assignment(state.viewer(caller, contest), puzzle))
    AssignmentView {
      id: assignment.id,
      title: assignment.title,
      languages: assignment.languages,
      statement: assignment.statement,
      questions: assignment.questions,
    }
  })
}

fn decline(caller: SignedIn<Text>, request: Request, contest: Str, puzzle: Str) -> Response {
  database.write(request, caller, (state, tx) => {
    state.decline_assignment(tx, contest, puzzle)
    http.empty(204)
  })
}

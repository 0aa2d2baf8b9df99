// The routes for contests.
import json { Json }
import server/http { Created, Reply, Request, Response, SignedIn }
import server/verbs { Verbs }
import /src/contest { Minutes, TesterCount, Title }
import /src/state { database }

pub fn add_routes(edit router: http.Router<Text>) { router.write("POST /contests", create) }

data NewContest is Json { title: Title, minutes: Minutes, testers_per_puzzle: TesterCount = 3 }
data NewId is Json { id: Text }

fn create(caller: SignedIn<Text>, request: Request, new: NewContest) -> Response {
  database.write(request, caller, (state, tx) => {
    id = state.create_contest(edit tx, new.title, new.minutes, new.testers_per_puzzle)
    Created(NewId { id }).respond()
  })
}

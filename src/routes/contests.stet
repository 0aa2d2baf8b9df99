// The routes for contests.
import json { Json }
import server/http { Request, Response, SignedIn }
import server/verbs { Verbs }
import /src/contest { Contest, Minutes, Phase, TesterCount, Title }
import /src/state { database }
import ./created

pub fn add_routes(edit router: http.Router<Text>) {
  router.write("POST /contests", create)
  router.read("GET /contests", list)
  router.read("GET /contests/:contest", show)
  router.write("PATCH /contests/:contest", amend)
  router.write("POST /contests/:contest/start", start)
  router.write("POST /contests/:contest/close", close)
}

data NewContest is Json { title: Title, minutes: Minutes, testers_per_puzzle: TesterCount = 3 }

fn create(caller: SignedIn<Text>, request: Request, new: NewContest) -> Response {
  database.write(request, caller, (state, tx) => {
    id = state.create_contest(edit tx, new.title, new.minutes, new.testers_per_puzzle)
    created.with_id(id)
  })
}

data ContestView is Json {
  id: Text,
  title: Text,
  minutes: Int,
  testers_per_puzzle: Int,
  phase: Phase,
  is_chair: Bool,
}

fn view_of(caller: SignedIn<Text>, id: Str, contest: Contest) -> ContestView {
  ContestView {
    id,
    title: contest.title,
    minutes: contest.minutes,
    testers_per_puzzle: contest.testers_per_puzzle,
    phase: contest.phase,
    is_chair: contest.chair_id == caller.id,
  }
}

type PageSize = Int where 1 <= it <= 200
data Wanted is http.Query { from: Text = "", limit: PageSize = 50 }

data ContestList { contests: List<ContestView>, next: Text? }
ContestList is Json { writes_null = true }

fn list(caller: SignedIn<Text>, request: Request, wanted: Wanted) -> ContestList {
  database.read(request, state => {
    page = state.contests_of(caller, wanted.from, wanted.limit)
    contests = page.items.map(((id, contest)) => view_of(caller, id, contest))
    ContestList { contests, next: page.next }
  })
}

fn show(caller: SignedIn<Text>, request: Request, contest: Str) -> ContestView {
  database.read(request, state => view_of(caller, contest, state.viewer(caller, contest).contest))
}

data Amendment is Json { title: Title?, minutes: Minutes? }

fn amend(caller: SignedIn<Text>, request: Request, contest: Str, new: Amendment) -> Response {
  database.write(request, caller, (state, tx) => {
    state.amend_contest(tx, contest, new.title, new.minutes)
    http.empty(204)
  })
}

fn start(caller: SignedIn<Text>, request: Request, contest: Str) -> Response {
  database.write(request, caller, (state, tx) => {
    state.start_testing(tx, contest)
    http.empty(204)
  })
}

fn close(caller: SignedIn<Text>, request: Request, contest: Str) -> Response {
  database.write(request, caller, (state, tx) => {
    state.close_testing(tx, contest)
    http.empty(204)
  })
}

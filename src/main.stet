// A service in which writers test each other's language puzzles, and a contest paper is assembled
// from the results. routes/ has the API, and state.stet has the data and its rules. NOTES.md lists
// what must always hold.

import cores
import settings
import system
import server/account
import server/auth
import server/config
import server/http
import server/members
import server/rules
import server/saved_state
import ./join_code { JoinCode }
import ./routes/accounts
import ./routes/assignments
import ./routes/contests
import ./routes/papers
import ./routes/puzzles
import ./routes/reports
import ./routes/writers
import ./state { State, database }

// No other route signs anyone up, so none can skip the code.
claim never uses account.sign_up_with_rules except [accounts.join]

fn add_routes(edit router: http.Router<Text>) {
  accounts.add_routes(edit router)
  router.health("/healthz", () => true)

  // In the largest contest, assigning the testers or proposing the paper can outlast the default.
  router.with(http.Options { cpu: 3s }, group => {
    contests.add_routes(edit group)
    writers.add_routes(edit group)
    puzzles.add_routes(edit group)
    assignments.add_routes(edit group)
    reports.add_routes(edit group)
    papers.add_routes(edit group)
  })
}

fn sign_in(request: http.SignInRequest) -> auth.SignIn<Text> {
  members.identify_caller(request, database.members())
}

fn mend_contests() {
  // None that's found is skipped.
  claim if succeeds {
    any State.contests_with_known_language_trials(_) returned found {
      every id in found { mend_contest(id) returned _ }
    }
  }

  contest_ids = database.state().contests_with_known_language_trials()
  for done, contest_id in contest_ids {
    invariant every id in contest_ids[..done] { mend_contest(id) returned _ }

    mend_contest(contest_id)
  }
}

fn mend_contest(contest_id: Str) {
  claim if succeeds { State.enforce_declarations(_, contest_id) returned _ }

  database.change(rules.no_caller(), (state, _) => state.enforce_declarations(contest_id))
}

// HOSTS lists the names that the server answers to, and DATA is the folder for its data.
fn main() {
  system.private_file_modes()  // so that this machine's other users can't read what it saves
  host = settings.host("HOST") else "127.0.0.1"
  port = settings.port("PORT") else 8080
  join_code = JoinCode.from_settings()

  // No path parameter is logged, so that the log doesn't say who tested which puzzle.
  http_config = http.Config { max_body: 65_536 }

  // Check the settings first, since opening the data may upgrade it, and that can't be undone.
  http_config.validate(host)
  with saved_state.Store = database.open(), settings.Given = settings.give(join_code) {
    mend_contests()
    cores.each(config.core_count(port), _ => {
      http.serve(
        host,
        port,
        http_config,
        sign_in,
        http.coded_errors,
        add_routes,
        store: database.upkeep(),
      )
    })
  }
}

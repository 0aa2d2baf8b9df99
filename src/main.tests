// A scene runs the real server on a simulated network, disk and clock. Those here try every route,
// and scenes/ has a file for each feature.
import json
import server/access_test { Customer }
import server/request_search
import server/scenarios { TestClient }
import ./scenes/support/replies { is_saved }
import ./scenes/support/steps {
  add_writer, carry, close_testing, create_contest, declare, is_testing, log_in, make_final, record,
  resolve, sign_up, start_testing, submit,
}

with scenarios

pub fn with_server(scene: fn()) { scenarios.run(main, scene) }

// A customer here is a contest with its people.
fn set_up_customer(name: Str) -> Customer {
  (chair, spare) = (sign_up(name), log_in(name))
  (writer, leaver) = (sign_up("{name}-writer"), sign_up("{name}-leaver"))
  contest = create_contest(chair)
  _ = add_writer(chair, contest, writer)
  leavers_seat = add_writer(chair, contest, leaver)
  for person in [chair, writer, leaver] { declare(person, contest, ["{name}ish"]) }
  _ = submit(chair, contest, "{name}ese")

  tested = create_contest(chair)
  _ = add_writer(chair, tested, writer)
  declare(writer, tested, [])
  (kept, declined) = (submit(chair, tested, "{name}ic"), submit(chair, tested, "{name}an"))
  start_testing(chair, tested)
  expect is_testing(writer, tested, kept)
  _ = record(writer, tested, kept, ["{name} guess", "the cat"])
  _ = writer.get("{tested}/assignments/{kept}/result")
  expect is_saved(writer.delete("{tested}/assignments/{declined}"))

  closed = create_contest(chair)
  _ = add_writer(chair, closed, writer)
  second = sign_up("{name}-second")
  _ = add_writer(chair, closed, second)
  for tester in [writer, second] { declare(tester, closed, []) }
  flagged = submit(chair, closed, "{name}i")
  (solved, untested) = (submit(chair, closed, "{name}o"), submit(chair, closed, "{name}u"))
  start_testing(chair, closed)
  for tester in [writer, second] {
    _ = record(tester, closed, flagged, ["{name} slip", "a cat"])
    _ = record(tester, closed, solved)
  }

  close_testing(chair, closed)
  _ = chair.get("{closed}/puzzles/{flagged}/report")
  expect is_saved(resolve(chair, closed, flagged, "accepted"))
  expect is_saved(chair.delete("{closed}/puzzles/{flagged}/flags/1/ruling"))
  _ = resolve(chair, closed, flagged, "dismissed")
  plan = json.object().put("count", 2).put("pinned", [flagged, solved]).put("barred", [untested])
  expect is_saved(chair.put("{closed}/paper/plan", plan.finish()))
  expect is_saved(make_final(chair, closed, [solved, flagged]))
  _ = chair.get("{closed}/paper/questions")
  expect is_saved(chair.delete("{closed}/paper/final"))
  _ = chair.get("{closed}/paper/plan")
  _ = chair.get("{closed}/paper")
  expect carry(chair, closed, flagged, contest).status() == 201
  leave_a_final_paper(chair, [writer, second])
  Customer {
    people: [chair, writer],
    leavers: [
      (spare, spare.new_request("POST", "/logout", "")),
      (leaver, chair.new_request("DELETE", leavers_seat, "")),
    ],
  }
}

fn leave_a_final_paper(chair: TestClient, testers: [TestClient]) {
  contest = create_contest(chair)
  id = submit(chair, contest, "{chair.name}e")
  start_testing(chair, contest)
  for tester in testers {
    _ = add_writer(chair, contest, tester)
    declare(tester, contest, [])
    _ = record(tester, contest, id)
  }

  close_testing(chair, contest)
  expect is_saved(make_final(chair, contest, [id]))
}

test "each route keeps contests apart" {
  set_time_limit(5m)

  // Accounts belong to no contest, so a chair may add any member by name.
  access_test.run(with_server, set_up_customer, [
    :shared_input("POST /contests/:contest/writers", "name"),
  ])
}

test "no sequence of requests breaks a rule, panics or gets a 500" (seed: request_search.Seed) {
  set_time_limit(5m)
  request_search.run(with_server, seed, set_up_customer)
}

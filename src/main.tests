// These tests run the real server on a simulated network, disk and clock.
import server/access_test { Customer }
import server/request_search
import server/scenarios { anonymous, kill, start }
import ./steps { create_contest, log_in, sign_up }

with scenarios

fn with_server(scene: fn()) { scenarios.run(main, scene) }

// ## Contests

test "a contest is created once for each idempotency key, even across a crash" {
  with_server(() => {
    ann = sign_up("ann").with_header("idempotency-key", "k")
    contest = create_contest(ann)
    kill()
    start([])
    expect create_contest(ann) == contest
  })
}

test "a contest needs a chair, a title, a length and at least two testers for each puzzle" {
  with_server(() => {
    expect anonymous().post("/contests", `{"title":"Final","minutes":60}`).status() == 401
    ann = sign_up("ann")
    for body in [
      `{"title":" ","minutes":60}`,
      `{"title":"Final","minutes":0}`,
      `{"title":"Final","minutes":60,"testers_per_puzzle":1}`,
    ] {
      expect ann.post("/contests", body).status() == 400
    }
  })
}

test "a member chairs at most 100 contests" {
  with_server(() => {
    ann = sign_up("ann")
    for _ in 0..100 { _ = create_contest(ann) }
    refusal = ann.post("/contests", `{"title":"Final","minutes":60}`)
    expect refusal.text_at("error") == "too_many_contests"
  })
}

// ## Every route

// A customer here is a contest with its people.
fn set_up_customer(name: Str) -> Customer {
  (chair, spare) = (sign_up(name), log_in(name))
  _ = create_contest(chair)
  Customer { people: [chair], leavers: [(spare, spare.new_request("POST", "/logout", ""))] }
}

test "each route keeps contests apart" {
  set_time_limit(5m)
  access_test.run(with_server, set_up_customer)
}

test "no sequence of requests breaks a rule, panics or gets a 500" (seed: request_search.Seed) {
  request_search.run(with_server, seed, set_up_customer)
}

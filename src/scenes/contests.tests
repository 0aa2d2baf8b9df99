// Making a contest, and taking it through its phases.
import server/scenarios { anonymous, kill, start }
import /src/main { with_server }
import ./support/cast { Cast, set_up }
import ./support/replies { is_chair_only, is_conflict, is_saved }
import ./support/steps { close_testing, create_contest, declare, puzzle_json, sign_up, submit }

with scenarios

test "a contest is created once for each idempotency key, even across a crash" {
  with_server(() => {
    ann = sign_up("ann").with_header("idempotency-key", "k")
    contest = create_contest(ann)
    kill()
    start([])
    expect create_contest(ann) == contest
    expect ann.get("/contests").int_at("contests.size") == 1
  })
}

test "a contest needs a chair, a title, a length and at least two testers for each puzzle" {
  with_server(() => {
    expect anonymous().post("/contests", `{"title":"Final","minutes":60}`).status() == 401
    ann = sign_up("ann")
    for body in [
      `{"title":" ","minutes":60}`,
      `{"title":"Final","minutes":0}`,
      `{"title":"Final","minutes":60,"testers_per_puzzle":1}`,
    ] {
      expect ann.post("/contests", body).status() == 400
    }
  })
}

test "a member chairs at most 100 contests" {
  with_server(() => {
    ann = sign_up("ann")
    for _ in 0..100 { _ = create_contest(ann) }
    refusal = ann.post("/contests", `{"title":"Final","minutes":60}`)
    expect is_conflict(refusal, "too_many_contests")
  })
}

test "only the chair changes a contest's title and length" {
  with_server(() => {
    Cast { ann, bo, contest, .. } = set_up(:collecting)
    expect is_chair_only(bo.patch(contest, `{"minutes":10}`))
    expect is_saved(ann.patch(contest, `{"minutes":90}`))
    expect bo.get(contest).text_at("title") == "ann's olympiad"
    expect is_saved(ann.patch(contest, `{"title":"Final"}`))
    expect bo.get(contest).text_at("title") == "Final" and bo.get(contest).int_at("minutes") == 90
  })
}

test "a member's contests come in pages" {
  with_server(() => {
    ann = sign_up("ann")
    contests = List.filled_by(3, _ => create_contest(ann))
    first = ann.get("/contests?limit=2")
    second = ann.get("/contests?limit=2&from={first.text_at("next")}")
    expect first.int_at("contests.size") == 2 and second.json_at("next") == "null"
    expect "/contests/{second.text_at("contests.0.id")}" == contests[2]
  })
}

// ## Phases

test "the chair starts testing and then closes it, once each" {
  with_server(() => {
    Cast { ann, bo, contest, .. } = set_up(:collecting, [])
    expect is_conflict(ann.post("{contest}/start", ""), "no_puzzles")
    _ = submit(bo, contest, "Swahili")
    expect is_conflict(ann.post("{contest}/close", ""), "wrong_phase")

    for (step, phase) in [("start", "testing"), ("close", "closed")] {
      expect is_chair_only(bo.post("{contest}/{step}", ""))
      expect is_saved(ann.post("{contest}/{step}", ""))
      expect bo.get(contest).text_at("phase") == phase
      expect is_conflict(ann.post("{contest}/start", ""), "wrong_phase")
    }

    expect is_conflict(ann.post("{contest}/close", ""), "wrong_phase")
  })
}

test "puzzles are fixed once testing starts, and declarations once it closes" {
  with_server(() => {
    Cast { ann, contest, id, .. } = set_up(:testing, author: :ann)
    puzzle = "{contest}/puzzles/{id}"
    body = puzzle_json("Pets", "Zulu")
    expect is_conflict(ann.post("{contest}/puzzles", body), "wrong_phase")
    expect is_conflict(ann.put(puzzle, body), "wrong_phase")
      and is_conflict(ann.delete(puzzle), "wrong_phase")
    declare(ann, contest, [])
    close_testing(ann, contest)
    expect is_conflict(ann.put("{contest}/languages", `{"languages":["Zulu"]}`), "wrong_phase")
  })
}

// Carrying a puzzle from a closed contest to a new one.
import tasks
import server/scenarios { Reply, kill, start }
import /src/main { with_server }
import ./support/cast { Cast, Entry, Given, set_up }
import ./support/replies { created_id, is_chair_only, is_conflict, is_saved }
import ./support/steps {
  add_writer, carry, close_testing, create_contest, declare, enlist, is_testing, make_final,
  puzzle_json, record, resolve, sign_up, start_testing, submit,
}

with scenarios

const ainu_parts = `[{"question":"Translate: god","answers":["kamuy"]}]`

fn ainu_json(title: Str = "Ainu") -> Text { puzzle_json(title, "Ainu", "Ainu", parts: ainu_parts) }

// A closed contest, where Cy and Di answered "kamui" to Ainu and Ann accepted that, and the path of
// her next. That one is collecting, and the others have declared there too.
fn past_and_next() -> (Cast, Text) {
  results = [20, 30].map(minutes => Given { answers: ["kamui"], minutes })
  past = set_up(:closed, [Entry { language: "Ainu", family: "Ainu", parts: ainu_parts, results }])
  expect is_saved(resolve(past.ann, past.contest, past.id, "accepted"))

  next = create_contest(past.ann)
  for writer in [past.bo, past.cy, past.di] {
    _ = add_writer(past.ann, next, writer)
    declare(writer, next, [])
  }

  (past, next)
}

fn Cast.carry_to(self, contest: Str) -> Reply { carry(@ann, @contest, @id, contest) }

// What the chair, the author and a tester are shown of the contest, or their refusals.
fn Cast.read_all(self) -> List<Text> {
  routes: List<Text> = [
    "",
    "/writers",
    "/languages",
    "/puzzles",
    "/puzzles/{@id}",
    "/puzzles/{@id}/report",
    "/assignments",
    "/assignments/{@id}/result",
    "/paper",
    "/paper/plan",
    "/paper/questions",
  ]

  [@ann, @bo, @cy].flat_map(reader => routes.map(route => reader.get("{@contest}{route}").body))
}

test "a copy is its author's, and has no accepted answers, testers or results" {
  with_server(() => {
    (it, next) = past_and_next()
    Cast { ann, bo, cy, contest: past, id: ainu, .. } = it
    id = created_id(carry(ann, past, ainu, next))
    shown = bo.get("{next}/puzzles/{id}")
    expect id != ainu and shown.body == bo.get("{past}/puzzles/{ainu}").body.replace(ainu, id)
    expect shown.json_at("parts.0.answers") == `["kamuy"]`
    expect bo.get("{next}/puzzles").json_at("puzzles.0.is_mine") == "true"
    expect ann.get("{next}/puzzles").json_at("puzzles")
      == `[{"id":"` + id + `","title":"Ainu","is_mine":false,"testers":0,"results":0}]`
    for other in [ann, cy] { expect other.get("{next}/puzzles/{id}").status() == 404 }
  })
}

test "a copy is tested and ruled on afresh, even by the original's testers" {
  with_server(() => {
    (it, next) = past_and_next()
    Cast { ann, cy, di, contest: past, id: ainu, .. } = it
    earlier = it.read_all()
    id = created_id(it.carry_to(next))
    start_testing(ann, next)
    expect is_saved(record(cy, next, id, ["kamui"], 40))
    expect is_saved(record(di, next, id, ["kamui"], 50))
    close_testing(ann, next)
    report = ann.get("{next}/puzzles/{id}/report")
    expect report.int_at("results") == 2 and report.int_at("measures.median_minutes") == 45
    expect report.json_at("flags")
      == `[{"flag":1,"part":1,"answer":"kamui","testers":2,"ruling":null}]`
    expect ann.get("{next}/paper").text_at("left_out.0.reason") == "unresolved_flag"

    expect is_saved(resolve(ann, next, id, "dismissed")) and is_saved(make_final(ann, next, [id]))
    original = ann.get("{past}/puzzles/{ainu}/report")
    expect original.int_at("measures.median_minutes") == 25
    expect original.text_at("flags.0.ruling.verdict") == "accepted" and it.read_all() == earlier
  })
}

test "the chair can read the original's answers, and so never tests a copy, even a revised one" {
  is_revised = each(false, true)
  with_server(() => {
    (it, next) = past_and_next()
    Cast { ann, bo, cy, di, contest: past, id: ainu, .. } = it
    declare(ann, next, [])
    declare(di, next, ["Ainu"])
    (id, other) = (created_id(carry(ann, past, ainu, next)), submit(bo, next, "Ainu"))
    if is_revised {
      expect is_saved(bo.put("{next}/puzzles/{id}", ainu_json("Ainu verbs")))
    }

    start_testing(ann, next)
    expect ann.get("{past}/puzzles/{ainu}").contains("kamuy")
    expect [ann, bo, cy, di].map(writer => is_testing(writer, next, id))
      == [false, false, true, false]
    expect is_testing(ann, next, other)

    // Nor does she take a place that opens later.
    expect is_saved(cy.delete("{next}/assignments/{id}")) and not is_testing(ann, next, id)
    expect is_testing(enlist(ann, next, "eve"), next, id)
  })
}

test "a puzzle isn't carried to a contest again until its copy there is withdrawn" {
  with_server(() => {
    (it, next) = past_and_next()
    Cast { bo, contest: past, id: ainu, .. } = it
    first = "{next}/puzzles/{created_id(it.carry_to(next))}"
    expect is_saved(bo.put(first, ainu_json("Ainu verbs")))
    expect bo.get(first).text_at("title") == "Ainu verbs"
    expect bo.get("{past}/puzzles/{ainu}").text_at("title") == "Ainu"
    expect is_conflict(it.carry_to(next), "already_carried")
    kill()
    start([])
    expect is_conflict(it.carry_to(next), "already_carried")
    expect is_saved(bo.delete(first))
    expect bo.get("{next}/puzzles/{created_id(it.carry_to(next))}").text_at("title") == "Ainu"
  })
}

test "a copy of a copy has the author's revision, and isn't a copy of the first puzzle" {
  with_server(() => {
    (it, next) = past_and_next()
    Cast { ann, bo, contest: past, id: ainu, .. } = it
    id = created_id(carry(ann, past, ainu, next))
    expect is_saved(bo.put("{next}/puzzles/{id}", ainu_json("Ainu verbs")))
    start_testing(ann, next)
    close_testing(ann, next)
    third = create_contest(ann)
    expect carry(ann, next, id, third).status() == 201
    expect ann.get("{third}/puzzles").text_at("puzzles.0.title") == "Ainu verbs"
    expect is_conflict(carry(ann, next, id, third), "already_carried")
    expect carry(ann, past, ainu, third).status() == 201
  })
}

test "carrying checks the first contest, the puzzle and then the second, and a refusal copies nothing" {
  with_server(() => {
    (it, next) = past_and_next()
    Cast { ann, bo, cy, contest: past, id: ainu, .. } = it
    (foreign, cys, testing) = (create_contest(cy), create_contest(cy), create_contest(ann))
    _ = add_writer(cy, cys, ann)
    (zulu, welsh) = (submit(ann, testing, "Zulu"), submit(bo, next, "Welsh"))
    start_testing(ann, testing)

    expect is_chair_only(carry(bo, past, ainu, next)) and is_chair_only(carry(cy, past, ainu, cys))
    expect carry(sign_up("eve"), past, ainu, next).status() == 404
    expect ann.post("{past}/puzzles/{ainu}/carry", `{}`).status() == 400
    for id in ["unknown", zulu] { expect carry(ann, past, id, next).status() == 404 }
    for to in [foreign, "", "{next}\u{0}", "a".repeat(60_000)] {
      expect it.carry_to(to).status() == 404
    }

    expect is_chair_only(it.carry_to(cys))
    for to in [past, testing] { expect is_conflict(it.carry_to(to), "wrong_phase") }
    expect is_conflict(carry(ann, next, welsh, next), "wrong_phase")
    expect is_conflict(carry(ann, testing, zulu, next), "wrong_phase")

    // Each of these has several faults.
    expect is_chair_only(carry(bo, next, "unknown", foreign))
    expect is_conflict(carry(ann, next, "unknown", cys), "wrong_phase")
    for to in [cys, testing] { expect carry(ann, past, "unknown", to).status() == 404 }

    for contest in [foreign, cys] {
      expect cy.get("{contest}/puzzles").int_at("puzzles.size") == 0
    }

    for contest in [past, next, testing] {
      expect ann.get("{contest}/puzzles").int_at("puzzles.size") == 1
    }
  })
}

test "a copy takes one of a contest's 200 places, and a full contest is the last refusal" {
  with_server(() => {
    (it, next) = past_and_next()
    Cast { ann, bo, .. } = it
    for _ in 0..199 { _ = submit(bo, next, "Zulu") }
    id = created_id(it.carry_to(next))
    expect is_conflict(bo.post("{next}/puzzles", ainu_json()), "too_many_puzzles")
    expect is_conflict(it.carry_to(next), "already_carried")
    expect is_saved(bo.delete("{next}/puzzles/{id}"))
    _ = submit(bo, next, "Zulu")
    expect is_conflict(it.carry_to(next), "too_many_puzzles")
    expect ann.get("{next}/puzzles").int_at("puzzles.size") == 200
  })
}

test "a puzzle is carried to a contest where its author isn't a writer, and doesn't make them one" {
  with_server(() => {
    (it, next) = past_and_next()
    Cast { ann, bo, contest: past, id: ainu, .. } = it
    third = create_contest(ann)
    expect carry(ann, past, ainu, next).status() == 201
    id = created_id(carry(ann, past, ainu, third))
    expect bo.get(third).status() == 404 and bo.get("{third}/puzzles/{id}").status() == 404
    _ = add_writer(ann, third, bo)
    listed = bo.get("{third}/puzzles")
    expect listed.text_at("puzzles.0.id") == id and listed.json_at("puzzles.0.is_mine") == "true"
  })
}

test "a puzzle that's flagged or in a final paper is carried, and revising the copy leaves it alone" {
  is_final = each(false, true)
  with_server(() => {
    (it, next) = past_and_next()
    Cast { ann, bo, contest: past, id: ainu, .. } = it
    if is_final {
      expect is_saved(make_final(ann, past, [ainu]))
    } else {
      expect is_saved(ann.delete("{past}/puzzles/{ainu}/flags/1/ruling"))
    }

    earlier = it.read_all()
    carried = "{next}/puzzles/{created_id(it.carry_to(next))}"
    revised = ainu_json().replace("The data", "More data").replace("kamuy", "pirka")
    expect is_saved(bo.put(carried, revised)) and it.read_all() == earlier
    expect is_saved(bo.delete(carried)) and it.read_all() == earlier
  })
}

test "requests that race with each other and the start of testing make at most one copy, which is tested" {
  set_time_limit(5m)
  with_server(() => {
    (it, next) = past_and_next()
    _ = submit(it.bo, next, "Zulu")
    replies = simulate(only: [], () => tasks.map_index(3, i => {
      if i < 2 { it.carry_to(next) } else { it.ann.post("{next}/start", "") }
    }))

    refused = replies[..2].filter(reply => reply.status() != 201)
    expect is_saved(replies[2]) and not refused.is_empty()
    for reply in refused {
      expect is_conflict(reply, "wrong_phase")
        or (refused.size == 1 and is_conflict(reply, "already_carried"))
    }

    expect it.ann.get("{next}/puzzles").int_at("puzzles.size") == 3 - refused.size
    expect it.cy.get("{next}/assignments").int_at("assignments.size") == 3 - refused.size
  })
}

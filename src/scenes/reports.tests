// What a report shows and hides, and the chair's rulings on its flags.
import server/scenarios { Reply, TestClient }
import server/two_worlds
import /src/main { with_server }
import ./support/cast { Cast, Entry, Given, set_up }
import ./support/replies { is_chair_only, is_conflict, is_saved }
import ./support/steps {
  carry, close_testing, create_contest, make_final, parts_json, record, resolve, try_editing,
}

with scenarios

test "at closing, the author and the chair get a report that names nobody" {
  with_server(() => {
    Cast { ann, bo, cy, di, contest, id, .. } = set_up(:testing)
    report = "{contest}/puzzles/{id}/report"
    _ = record(cy, contest, id, ["Simba", "a cat"], 20)
    _ = record(di, contest, id, ["simba.", "the mouse"], 45)
    expect is_conflict(ann.get(report), "wrong_phase")
      and is_conflict(bo.get(report), "wrong_phase")
    expect ann.get("{contest}/puzzles/{id}").status() == 404

    close_testing(ann, contest)
    expected = `{"results":2,"measures":{"median_minutes":32.5,"level":"hard",`
      + `"mean_difficulty_rating":2,"mean_enjoyment_rating":4,"parts":[`
      + `{"part":1,"solved_by":0,"percent_missed":100,"level":"hard"},`
      + `{"part":2,"solved_by":1,"percent_missed":50,"level":"medium"}]},`
      + `"flags":[{"flag":1,"part":1,"answer":"simba","testers":2,"ruling":null}],`
      + `"obstacle":"unresolved_flag"}`
    expect ann.get(report).body == expected and bo.get(report).body == expected
    expect ann.get("{contest}/puzzles/{id}").status() == 200
    expect cy.get(report).status() == 404 and cy.get("{contest}/puzzles/{id}").status() == 404
  })
}

fn record_both(quick: TestClient, slow: TestClient, contest: Str, id: Str) -> Reply {
  expect is_saved(record(quick, contest, id, ["Simba", "a cat"], 20))
  record(slow, contest, id, ["simba.", ""], 50)
}

test "after closing, nobody else can tell which tester gave which result" {
  set_time_limit(5m)
  two_worlds.run(with_server, worlds => {
    Cast { ann, cy, di, contest, id, .. } = set_up(:testing, author: :ann)
    _ = worlds.secretly_either(
      owner: cy,
      outsiders: [ann],
      () => record_both(cy, di, contest, id),
      () => record_both(di, cy, contest, id),
    )

    close_testing(ann, contest)
    try_editing(ann, contest, id)
    _ = ann.delete("{contest}/assignments/{id}")
    expect is_saved(resolve(ann, contest, id, "accepted"))
  })
}

test "a puzzle with no results has no measures" {
  with_server(() => {
    expect set_up(:closed).report().body
      == `{"results":0,"measures":null,"flags":[],"obstacle":"too_few_results"}`
  })
}

test "a report has measures with two results, but not with one, even for the chair" {
  with_server(() => {
    Cast { ann, bo, contest, ids, .. } = set_up(:closed, [
      Entry { results: [Given {}] },
      Entry { language: "Zulu", results: [Given { minutes: 20 }, Given { minutes: 25 }] },
    ])

    (lone, paired) = (ids[0], ids[1])
    for reader in [ann, bo] {
      expect reader.get("{contest}/puzzles/{lone}/report").body
        == `{"results":1,"measures":null,"flags":[],"obstacle":"too_few_results"}`
      expect reader.get("{contest}/puzzles/{paired}/report").json_at("measures.median_minutes")
        == "22.5"
    }
  })
}

test "after closing, nobody else can tell what's in a lone result" {
  set_time_limit(5m)
  two_worlds.run(with_server, worlds => {
    Cast { ann, bo, cy, contest, id, .. } = set_up(:testing)
    _ = worlds.secretly_either(
      owner: cy,
      outsiders: [ann, bo],
      () => record(cy, contest, id, ["simba", ""], 50),
      () => record(cy, contest, id, ["mbwa", "a cat"], 20),
    )

    close_testing(ann, contest)
    next = create_contest(ann)
    for outsider in [ann, bo] {
      try_editing(outsider, contest, id)
      _ = outsider.delete("{contest}/assignments/{id}")
      _ = make_final(outsider, contest, [id])
      _ = carry(outsider, contest, id, next)
    }
  })
}

test "after closing, the chair dismisses, accepts or reopens a flag" {
  with_server(() => {
    Cast { ann, bo, cy, di, contest, id, .. } = set_up(:testing)
    report = "{contest}/puzzles/{id}/report"
    for tester in [cy, di] { _ = record(tester, contest, id, ["mbwa", "cats"]) }
    expect is_conflict(resolve(ann, contest, id, "accepted"), "wrong_phase")
    close_testing(ann, contest)
    expect is_chair_only(resolve(bo, contest, id, "accepted"))
    for flag in [0, 2, Int.min_value()] {
      expect resolve(ann, contest, id, "accepted", flag).status() == 404
    }

    for (verdict, solved_by) in [("dismissed", 0), ("accepted", 2)] {
      expect is_saved(resolve(ann, contest, id, verdict))
      reply = bo.get(report)
      expect reply.text_at("flags.0.ruling.verdict") == verdict
        and reply.json_at("obstacle") == "null"
      expect reply.int_at("measures.parts.1.solved_by") == solved_by
    }

    expect is_saved(ann.delete("{contest}/puzzles/{id}/flags/1/ruling"))
    expect bo.get(report).text_at("obstacle") == "unresolved_flag"
  })
}

test "a ruling needs a known verdict, and a reason of up to 2,000 bytes" {
  with_server(() => {
    results = ["ILIK", "ilik", "ılık."].map(typed => Given { answers: [typed] })
    it = set_up(:closed, [Entry { parts: parts_json(["ılık"]), results }])
    Cast { ann, bo, contest, id, .. } = it
    longest = "\u{e9}".repeat(1_000)
    expect resolve(ann, contest, id, "maybe").status() == 400
    for bad in ["   ", "{longest}a"] {
      expect resolve(ann, contest, id, "dismissed", reason: bad).status() == 400
    }

    expect it.left_out("unresolved_flag") == "Swahili"
    expect is_saved(resolve(ann, contest, id, "dismissed", reason: longest))
    expect bo.get("{contest}/puzzles/{id}/report").text_at("flags.0.ruling.reason") == longest
    expect it.selected() == "Swahili in 30"
  })
}

// ## The median time

fn took(minutes: Int, answers: List<Text>) -> Given { Given { answers, minutes } }

test "a result that's all blank takes its puzzle's longest time, and can't alone qualify it" {
  with_server(() => {
    results: List<List<Given>> = [
      [took(5, ["", ""]), took(5, ["", ""]), took(120, ["x", "x"])],
      [took(20, ["x", "x"]), took(30, ["x", "x"]), took(90, ["", ""])],
      [took(5, ["", "x"]), took(10, ["", "x"]), took(120, ["x", "x"])],
      [took(5, ["", ""]), took(8, [" ", "  "])],
    ]

    entries = results.map(given => Entry { parts: parts_json(["x", "x"]), results: given })
    it = set_up(:closed, entries, minutes: 10)
    for at, median in [120, 30, 10, 8] {
      expect it.report(at).int_at("measures.median_minutes") == median
      expect it.result_of(it.cy, at).int_at("minutes") == results[at][0].minutes
    }

    expect it.report(0).text_at("measures.level") == "hard"
    expect it.report(3).text_at("obstacle") == "too_few_results"
    paper = it.get("paper")
    expect paper.int_at("selected.size") == 1 and paper.text_at("selected.0.puzzle.id") == it.ids[2]
    expect List.filled_by(3, i => paper.text_at("left_out.{i}.reason"))
      == ["no_time_left", "no_time_left", "too_few_results"]
  })
}

// The paper that's proposed when the chair has no plan.
import json
import server/scenarios { kill, start }
import /src/main { with_server }
import ./support/cast { Cast, Entry, Given, set_up }
import ./support/replies { is_chair_only, is_conflict, is_saved }
import ./support/steps { close_testing, make_final, parts_json, record, resolve }

with scenarios

test "a flagged puzzle is in the chair's paper only while its flag is resolved and it fits" {
  with_server(() => {
    Cast { ann, bo, cy, di, contest, id, .. } = set_up(:testing)
    paper = "{contest}/paper"
    _ = record(cy, contest, id, ["mbwa", "cats"], 40)
    _ = record(di, contest, id, ["mbwa", "Cats"], 41)
    expect is_conflict(ann.get(paper), "wrong_phase")
    close_testing(ann, contest)
    expect is_chair_only(bo.get(paper))
    expect ann.get(paper).text_at("left_out.0.reason") == "unresolved_flag"

    _ = resolve(ann, contest, id, "accepted")
    kill()
    start([])
    proposed = ann.get(paper)
    expect proposed.json_at("total_median_minutes") == "40.5"
      and proposed.int_at("left_out.size") == 0
    expect proposed.json_at("selected.0.puzzle.parts.1.answers") == `["the cat","a cat","Cats"]`

    _ = ann.patch(contest, `{"minutes":40}`)
    expect ann.get(paper).text_at("left_out.0.reason") == "no_time_left"
    _ = ann.patch(contest, `{"minutes":41}`)
    _ = resolve(ann, contest, id, "dismissed")
    expect ann.get(paper).json_at("selected.0.puzzle.parts.1.answers") == `["the cat","a cat"]`
    _ = ann.delete("{contest}/puzzles/{id}/flags/1/ruling")
    expect ann.get(paper).int_at("selected.size") == 0
  })
}

test "the paper mixes topics, levels and families" {
  with_server(() => {
    (right, wrong) = (List.filled(2, Given {}), List.filled(2, Given { answers: ["wolf", "lion"] }))
    missed: List<Given> = [Given { answers: ["wolf", ""] }, Given { answers: ["", ""] }]

    // Two fit. Only Basque differs from Swahili in all three ways and has no flag.
    entries = [
      Entry { language: "Ainu", family: "Ainu", topic: "kinship", results: wrong },
      Entry { language: "Zulu", family: "BANTU", topic: "phonology", results: missed },
      Entry { language: "Welsh", family: "Celtic", topic: "syntax", results: missed },
      Entry { language: "Basque", family: "Basque", topic: "phonology", results: missed },
      Entry { language: "Swahili", family: "Bantu", topic: "syntax", results: right },
    ]

    paper = set_up(:closed, entries, minutes: 70).get("paper")
    expect paper.text_at("selected.0.puzzle.title") == "Swahili"
    expect paper.text_at("selected.1.puzzle.title") == "Basque"
    expect paper.int_at("total_median_minutes") == 60 and paper.json_at("is_best_mix") == "true"
    expect paper.int_at("left_out.size") == 3
  })
}

test "a family's name matches in any case, but has no pieces" {
  with_server(() => {
    entries = [("Zulu", "Bantu", 5), ("Xhosa", "BANTU", 4), ("Swati", "Bantu (Nguni)", 1)].map(
      ((language, family, enjoyment)) => {
        Entry { language, family, results: List.filled(2, Given { enjoyment }) }
      }
    )

    it = set_up(:closed, entries, minutes: 60, testers: 3)
    expect it.selected() == "Zulu Swati in 60" and it.left_out("no_time_left") == "Xhosa"
  })
}

test "a puzzle with one right result and one blank is measured on both, and selected while it fits" {
  with_server(() => {
    results: List<Given> = [
      Given { answers: ["x"], minutes: 20, difficulty: 2, enjoyment: 5 },
      Given { answers: ["."], minutes: 50, difficulty: 5, enjoyment: 2 },
    ]

    it = set_up(:closed, [Entry { parts: parts_json(["x"]), results }], minutes: 35, testers: 3)
    expected = `{"results":2,"measures":{"median_minutes":35,"level":"medium",`
      + `"mean_difficulty_rating":3.5,"mean_enjoyment_rating":3.5,`
      + `"parts":[{"part":1,"solved_by":1,"percent_missed":50,"level":"medium"}]},`
      + `"flags":[],"obstacle":null}`
    expect it.report().body == expected and it.selected() == "Swahili in 35"
    expect is_saved(it.set_minutes(34)) and it.left_out("no_time_left") == "Swahili"
  })
}

test "a puzzle that only one tester finished is left out" {
  with_server(() => {
    it = set_up(:closed, [Entry { results: [Given {}] }])
    expect it.left_out("too_few_results") == "Swahili"
  })
}

test "a paper shows an accepted answer as it was most often typed, whether or not it's final" {
  with_server(() => {
    results: List<Given> = [
      Given { answers: ["λόγος", "straße.", "τῇ ἡμέρᾳ", "so..."] },
      Given { answers: ["λόγος", "Straße", "τῇ ἡμέρᾳ", "so..."] },
      Given { answers: ["ΛΌΓΟΣ", "x", "x", "x"] },
    ]

    it = set_up(:closed, [Entry { parts: parts_json(["x"; 4]), results }])
    for i, compared in ["λόγοσ", "straße", "τῇ ἡμέρᾳ", "so.."] {
      expect it.report().text_at("flags.{i}.answer") == compared
      expect is_saved(resolve(it.ann, it.contest, it.id, "accepted", i + 1))
    }

    for is_final in [false, true] {
      if is_final { expect is_saved(make_final(it.ann, it.contest, it.ids)) }
      for part, typed in ["λόγος", "Straße", "τῇ ἡμέρᾳ", "so..."] {
        expect it.answers_in_paper(part) == json.encode(["x", typed])
      }
    }
  })
}

// Who tests a puzzle, and what they see of it.
import json
import tasks
import server/scenarios
import server/two_worlds
import /src/main { with_server }
import ./support/cast { Cast, Entry, set_up }
import ./support/replies { is_saved }
import ./support/steps {
  Exit, add_writer, carry, close_testing, declare, enlist, is_testing, make_final, puzzle_json,
  record, remove_writer, start_testing, try_editing, try_shaping,
}

with scenarios

test "a puzzle goes to writers who have declared, didn't write it and don't know its language" {
  with_server(() => {
    Cast { ann, bo, cy, di, contest, id, .. } =
      set_up(:collecting, [Entry { language: "Māori" }], known: [("cy", "maori"), ("di", "Zulu")])
    expect not is_testing(di, contest, id)
    start_testing(ann, contest)
    expect [ann, bo, cy, di].map(it => is_testing(it, contest, id)) == [false, false, false, true]
    expect ann.get("{contest}/puzzles").int_at("puzzles.0.testers") == 1

    // A latecomer fills the place that's left.
    declare(ann, contest, [])
    expect is_testing(ann, contest, id)
  })
}

test "nobody tests a language that's a piece of a name, whether it's theirs or the puzzle's" {
  with_server(() => {
    entries = ["Welsh", "Swahili (Kiswahili)", "Malay"].map(language => Entry { language })
    known = [
      ("cy", "Welsh (basic)"),
      ("di", "English, Welsh"),
      ("ed", "Swahili"),
      ("ed", "Malayalam"),
    ]
    Cast { ann, cy, di, testers, contest, ids, .. } =
      set_up(:testing, entries, testers: 3, known: known)
    ed = testers[2]
    expect ids.map(id => [cy, di, ed].filter(it => is_testing(it, contest, id)).map(it => it.name))
      == [["ed"], ["cy", "di"], ["cy", "di", "ed"]]
    expect cy.get("{contest}/languages").json_at("languages") == `["Welsh (basic)"]`

    expect is_saved(record(ed, contest, ids[0]))
    declare(ed, contest, ["Swahili", "Malayalam", "Breton/Welsh"])
    expect ids.map(id => is_testing(ed, contest, id)) == [false, false, true]
    expect ann.get("{contest}/puzzles").int_at("puzzles.0.results") == 0
  })
}

test "full-width brackets don't divide a name, and only the last of two matching names is shown" {
  with_server(() => {
    entries = ["粵語", "Võro"].map(language => Entry { language })
    known = [("cy", "中文（粵語）"), ("di", "中文(粵語)"), ("ed", "Võro"), ("ed", "Voro")]
    Cast { testers, contest, ids, .. } = set_up(:testing, entries, testers: 3, known: known)
    expect testers[2].get("{contest}/languages").json_at("languages") == `["Voro"]`
    expect ids.map(id => testers.filter(it => is_testing(it, contest, id)).map(it => it.name))
      == [["cy", "ed"], ["cy", "di"]]
  })
}

test "a tester sees the questions, and neither the author nor the answers" {
  with_server(() => {
    Cast { cy, contest, id, .. } = set_up(:testing)
    expect cy.get("{contest}/assignments/{id}").body
      == json.object()
        .put("id", id)
        .put("title", "Swahili")
        .put("languages", ["Swahili"])
        .put("statement", "The data for Swahili")
        .put("questions", ["Translate: dog", "Translate: paka"])
        .finish()
    expect cy.get("{contest}/puzzles/{id}").status() == 404
  })
}

test "a tester can't tell who wrote a puzzle or what its answers are, even if they're the chair" {
  set_time_limit(5m)
  two_worlds.run(
    with_server,
    worlds => {
      Cast { ann, bo, cy, di, contest, .. } =
        set_up(:collecting, [], known: [("bo", "Swahili"), ("cy", "Swahili")])
      declare(ann, contest, [])
      body = puzzle_json("Pets", "Swahili")
      id = worlds
        .secretly_either(
          owner: bo,
          outsiders: [ann, di],
          () => bo.post("{contest}/puzzles", body),
          () => cy.post("{contest}/puzzles", body.replace("mbwa", "simba")),
        )
        .text_at("id")

      start_testing(ann, contest)
      for tester in [ann, di] {
        expect is_saved(record(tester, contest, id))
        try_editing(tester, contest, id)
        _ = try_shaping(tester, contest, id)
        _ = carry(tester, contest, id, contest)
      }
    },
    except: ["POST /contests/:contest/close"],
  )
}

test "a tester who drops out is replaced, and isn't given that puzzle again" {
  exit = each(Exit.all)
  with_server(() => {
    Cast { ann, cy, di, contest, id, .. } = set_up(:testing)
    eve = enlist(ann, contest, "eve")
    expect is_testing(cy, contest, id) and not is_testing(eve, contest, id)

    match exit {
      :declines => expect is_saved(cy.delete("{contest}/assignments/{id}"))
      :declares_language => declare(cy, contest, ["SWAHILI"])
      :is_removed => {
        remove_writer(ann, contest, cy)
        _ = add_writer(ann, contest, cy)
      }
    }

    expect is_testing(eve, contest, id) and not is_testing(cy, contest, id)
    expect is_saved(di.delete("{contest}/assignments/{id}"))
    declare(cy, contest, [])
    expect not is_testing(cy, contest, id)
  })
}

test "a language that's declared just as testing starts isn't tested" {
  with_server(() => {
    Cast { ann, cy, contest, id, .. } = set_up(:collecting)
    _ = simulate(only: [], () => tasks.map_index(2, i => {
      if i == 0 { start_testing(ann, contest) } else { declare(cy, contest, ["Swahili"]) }
    }))

    expect not is_testing(cy, contest, id)
  })
}

// ## Removing a tester

test "removing a tester doesn't tell anyone else whose a result is" {
  set_time_limit(5m)
  two_worlds.run(with_server, worlds => {
    // Cy and Di test both puzzles, and Eve could take over only the first.
    Cast { ann, cy, di, contest, ids, .. } =
      set_up(:testing, [Entry {}, Entry { language: "Zulu" }], author: :ann)
    eve = enlist(ann, contest, "eve", ["Zulu"])
    _ = worlds.secretly_either(
      owner: di,
      outsiders: [ann, eve],
      () => ids.map(id => record(cy, contest, id))[0],
      () => ids.map(id => record(di, contest, id))[0],
    )

    remove_writer(ann, contest, cy)
    for outsider in [ann, eve] {
      try_editing(outsider, contest, ids[0])
      _ = make_final(outsider, contest, [ids[0]])
      _ = carry(outsider, contest, ids[0], contest)
    }
  })
}

test "a chair who removes writers one at a time doesn't find a puzzle's only tester" {
  has_result = each(false, true)
  with_server(() => {
    Cast { ann, cy, di, contest, id, .. } =
      set_up(:testing, known: [("di", "Swahili")], author: :ann)
    if has_result { expect is_saved(record(cy, contest, id)) }

    listed = ann.get("{contest}/puzzles").body
    for writer in [di, cy] {
      remove_writer(ann, contest, writer)
      expect ann.get("{contest}/puzzles").body == listed
    }

    // A latecomer adds to the count, just as if Cy were still there.
    _ = enlist(ann, contest, "eve")
    expect ann.get("{contest}/puzzles").int_at("puzzles.0.testers") == 2
  })
}

test "the chair takes over from a tester who declines, but not from one who is removed" {
  with_server(() => {
    Cast { ann, cy, di, contest, id, .. } = set_up(:testing)
    declare(ann, contest, [])
    remove_writer(ann, contest, cy)
    declare(ann, contest, [])
    expect not is_testing(ann, contest, id)
    expect is_saved(di.delete("{contest}/assignments/{id}"))
    expect is_testing(ann, contest, id)
  })
}

test "a declined place is listed as open, even after a removed tester was replaced" {
  with_server(() => {
    Cast { ann, cy, di, contest, id, .. } = set_up(:testing)
    _ = enlist(ann, contest, "eve")
    remove_writer(ann, contest, cy)
    expect is_saved(di.delete("{contest}/assignments/{id}"))
    expect ann.get("{contest}/puzzles").int_at("puzzles.0.testers") == 1
  })
}

test "a removed tester's result counts, unless they come back and declare the language" {
  knows_it = each(false, true)
  with_server(() => {
    Cast { ann, cy, di, contest, id, .. } = set_up(:testing)
    eve = enlist(ann, contest, "eve")
    _ = record(cy, contest, id)
    remove_writer(ann, contest, cy)
    for tester in [di, eve] { expect is_saved(record(tester, contest, id)) }

    _ = add_writer(ann, contest, cy)
    declare(cy, contest, if knows_it { ["Swahili"] } else { [] })
    expect not is_testing(cy, contest, id) and record(cy, contest, id).status() == 404
    close_testing(ann, contest)
    expect ann.get("{contest}/puzzles/{id}/report").int_at("results")
      == if knows_it { 2 } else { 3 }
  })
}

// Recording results, and keeping them sealed until closing.
import tasks
import server/scenarios { anonymous }
import server/two_worlds
import /src/main { with_server }
import ./support/cast { Cast, set_up }
import ./support/replies { is_bad_request, is_conflict, is_saved }
import ./support/steps {
  Exit, carry, close_testing, declare, record, remove_writer, try_editing, try_shaping,
}

with scenarios

test "only a tester records a result, and can read and replace it until closing" {
  with_server(() => {
    Cast { ann, bo, cy, di, contest, id, .. } = set_up(:testing)
    result = "{contest}/assignments/{id}/result"
    expect record(ann, contest, id).status() == 404 and record(bo, contest, id).status() == 404
    expect is_saved(record(cy, contest, id))
    expect is_saved(record(cy, contest, id, ["Mbwa.", ""], 45))
    expect cy.get(result).body
      == `{"answers":["Mbwa.",""],"minutes":45,"difficulty":2,"enjoyment":4}`
    expect cy.get("{contest}/assignments").json_at("assignments.0.has_result") == "true"
    expect ann.get("{contest}/puzzles").int_at("puzzles.0.results") == 1
    for other in [ann, bo, di] { expect other.get(result).status() == 404 }

    close_testing(ann, contest)
    expect is_conflict(record(cy, contest, id), "wrong_phase")
    expect is_conflict(cy.delete("{contest}/assignments/{id}"), "wrong_phase")
    expect cy.get(result).int_at("minutes") == 45
  })
}

test "a result needs an answer for each question, a time, and ratings from 1 to 5" {
  with_server(() => {
    Cast { cy, contest, id, .. } = set_up(:testing)
    expect is_bad_request(record(cy, contest, id, ["mbwa"]), "wrong_answer_count")
    expect is_bad_request(record(cy, contest, id, ["a", "b", "c"]), "wrong_answer_count")
    expect record(cy, contest, id, minutes: 0).status() == 400
    body = `{"answers":["",""],"minutes":5,"difficulty":6,"enjoyment":1}`
    expect cy.put("{contest}/assignments/{id}/result", body).text_at("field") == "difficulty"
  })
}

test "a result is kept if its tester is removed, but not if they decline or know the language" {
  exit = each(Exit.all)
  with_server(() => {
    Cast { ann, cy, contest, id, .. } = set_up(:testing)
    _ = record(cy, contest, id)
    match exit {
      :declines => expect is_saved(cy.delete("{contest}/assignments/{id}"))
      :declares_language => declare(cy, contest, ["Swahili"])
      :is_removed => remove_writer(ann, contest, cy)
    }

    expect cy.get("{contest}/assignments/{id}/result").status() == 404
    results = ann.get("{contest}/puzzles").int_at("puzzles.0.results")
    expect results == if exit == :is_removed { 1 } else { 0 }
  })
}

test "before closing, nobody else can tell what's in a result" {
  set_time_limit(5m)
  two_worlds.run(
    with_server,
    worlds => {
      Cast { ann, bo, cy, di, contest, id, .. } = set_up(:testing)
      _ = record(di, contest, id, ["simba", "the cat"])
      _ = worlds.secretly_either(
        owner: cy,
        outsiders: [ann, bo, di, anonymous()],
        () => record(cy, contest, id, ["simba", ""], 50),
        () => record(cy, contest, id, ["mbwa", "a cat"], 20),
      )

      for outsider in [ann, bo, di] {
        try_editing(outsider, contest, id)
        _ = try_shaping(outsider, contest, id)
        _ = carry(outsider, contest, id, contest)
      }
    },
    except: ["POST /contests/:contest/close"],
  )
}

test "whatever fails, a result that was acknowledged is kept" {
  set_time_limit(5m)
  with_server(() => {
    Cast { cy, di, contest, id, .. } = set_up(:testing)
    testers = [cy, di]
    replies = simulate(() => tasks.map_index(2, i => record(testers[i], contest, id)))
    for i, reply in replies {
      if reply.end is :status(204) {
        expect testers[i].get("{contest}/assignments/{id}/result").status() == 200
      }
    }
  })
}

test "a result that's sent just as testing closes is either counted or refused" {
  with_server(() => {
    Cast { ann, cy, di, contest, id, .. } = set_up(:testing)
    statuses = simulate(only: [], () => tasks.map_index(3, i => match i {
      0 => record(cy, contest, id).status()
      1 => record(di, contest, id).status()
      else => ann.post("{contest}/close", "").status()
    }))

    expect statuses[2] == 204 and statuses.all(status => status is 204 | 409)
    results = ann.get("{contest}/puzzles").int_at("puzzles.0.results")
    expect results == statuses[..2].count(status => status == 204)
  })
}

// These tests run the real server on a simulated network, disk and clock.
import json
import tasks
import server/access_test { Customer }
import server/request_search
import server/scenarios {
  Reply, TestClient, anonymous, as_user, checkpoint, count_writes_containing, kill, send_sigterm,
  set_disk_fault, start,
}
import server/two_worlds
import ./cast { Cast, Entry, Given, set_up }
import ./replies { created_id, is_bad_code, is_bad_request, is_chair_only, is_conflict, is_saved }
import ./steps {
  add_writer, carry, close_testing, create_contest, declare, enlist, is_testing, log_in, make_final,
  parts_json, puzzle_json, record, remove_writer, resolve, sign_up, start_testing, submit,
}

with scenarios

fn with_server(scene: fn()) { scenarios.run(main, scene) }

// ## Signing up

const code = "glottal-stop-2027"

fn with_code(scene: fn()) { scenarios.run(main, settings: ["JOIN_CODE={code}"], scene) }

const flo_login = `{"name":"Flo","password":"a long password"}`

// Tries to sign Flo up, with this JSON as her code.
fn join_with_json(value: Str) -> Reply {
  anonymous().post("/join", "{flo_login.trim_suffix("}")},\"code\":{value}}")
}

fn join_with(given: Str?) -> Reply {
  join_with_json(json.quote(given else return anonymous().post("/join", flo_login)))
}

fn signs_in(reply: Reply) -> Bool {
  as_user("Flo").with_login(reply).get("/contests").status() == 200
}

test "signing up takes the code, and an account outlasts a change of it" {
  with_code(() => {
    expect is_bad_code(join_with(none)) and is_bad_code(join_with("Glottal-stop-2027"))
    expect anonymous().post("/login", flo_login).status() == 401
    joined = join_with(code)
    expect signs_in(joined) and is_bad_code(join_with(none))
    expect is_conflict(join_with(code), "taken")

    start(["JOIN_CODE=uvular-trill-2028"])
    expect signs_in(joined) and signs_in(anonymous().post("/login", flo_login))
    expect is_bad_code(join_with(code))
    expect signs_in(
      anonymous().post("/join", "name=gus&password=gus+password&code=uvular-trill-2028", :form)
    )
  })
}

const odd_codes: List<Text> = ["null", "2027", "true", "[]", "\{}", `""`, `"\u0000"`, `"\ud800"`]

test "nothing but the exact code makes an account" {
  with_code(() => {
    for given in [
      " {code}",
      "{code} ",
      "{code}\n",
      "{code}\u{0}",
      "{code}{code}",
      "{code[1..]}",
      "{code[..16]}",
      "a".repeat(65_000),
    ] {
      expect is_bad_code(join_with(given))
    }

    for value in odd_codes + ["[\"{code}\"]"] { expect is_bad_code(join_with_json(value)) }
    for field in ["", "&code", "&code=", "&code=%ff", "&Code={code}"] {
      expect is_bad_code(
        anonymous().post("/join", "name=Flo&password=a+long+password{field}", :form)
      )
    }

    expect signs_in(join_with(code))  // Her name was still free.
  })
}

test "of several who sign up at once, only one with the code gets the name" {
  with_code(() => {
    replies = simulate(
      only: [],
      () => tasks.map_index(3, i => join_with(if i == 0 { "wrong" } else { code })),
    )
    expect is_bad_code(replies[0])
    expect replies[1..].map(reply => reply.status()).sorted() == [200, 409]
  })
}

test "with no code set, any is ignored, and an account outlasts setting one" {
  value = each(odd_codes + [`"anything"`])
  with_server(() => {
    ann = sign_up("ann")
    joined = join_with_json(value)
    start(["JOIN_CODE={code}"])
    expect signs_in(joined) and signs_in(anonymous().post("/login", flo_login))
    expect ann.get("/contests").status() == 200
  })
}

test "the code is in no reply, log line or saved data" {
  scenarios.run(main, autostart: false, () => {
    since = checkpoint()
    start(["JOIN_CODE={code}"])
    var replies: List<Reply> = [
      join_with(none),
      join_with("{code}!"),
      join_with_json("[\"{code}\"]"),
      join_with_json(code),
      anonymous().post("/join?code={code}", flo_login),
      anonymous().post("/join", "name=Flo&password=short&code={code}", :form),
    ]

    set_disk_fault(:full)
    replies.push(join_with(code))
    set_disk_fault(:ok)
    for _ in 0..2 { replies.push(join_with(code)) }
    send_sigterm()

    expect not replies.any(reply => reply.contains(code))
    expect since.was_logged("/join") and since.places_reached(code) == []
    expect not since.output().contains(code)
    expect count_writes_containing("Flo") > 0 and count_writes_containing(code) == 0
  })
}

test "a code of 16 bytes is long enough, however few its letters" {
  shortest = each("glottal-stop-027", "ʔʔʔʔʔʔʔʔ", "  glottal stop  ")
  scenarios.run(main, settings: ["JOIN_CODE={shortest}"], () => {
    expect is_bad_code(join_with("glottal stop")) and signs_in(join_with(shortest))
  })
}

// ## Contests

test "a contest is created once for each idempotency key, even across a crash" {
  with_server(() => {
    ann = sign_up("ann").with_header("idempotency-key", "k")
    contest = create_contest(ann)
    kill()
    start([])
    expect create_contest(ann) == contest
    expect ann.get("/contests").int_at("contests.size") == 1
  })
}

test "a contest needs a chair, a title, a length and at least two testers for each puzzle" {
  with_server(() => {
    expect anonymous().post("/contests", `{"title":"Final","minutes":60}`).status() == 401
    ann = sign_up("ann")
    for body in [
      `{"title":" ","minutes":60}`,
      `{"title":"Final","minutes":0}`,
      `{"title":"Final","minutes":60,"testers_per_puzzle":1}`,
    ] {
      expect ann.post("/contests", body).status() == 400
    }
  })
}

test "a member chairs at most 100 contests" {
  with_server(() => {
    ann = sign_up("ann")
    for _ in 0..100 { _ = create_contest(ann) }
    refusal = ann.post("/contests", `{"title":"Final","minutes":60}`)
    expect is_conflict(refusal, "too_many_contests")
  })
}

test "only the chair changes a contest's title and length" {
  with_server(() => {
    Cast { ann, bo, contest, .. } = set_up(:collecting)
    expect is_chair_only(bo.patch(contest, `{"minutes":10}`))
    expect is_saved(ann.patch(contest, `{"minutes":90}`))
    expect bo.get(contest).text_at("title") == "ann's olympiad"
    expect is_saved(ann.patch(contest, `{"title":"Final"}`))
    expect bo.get(contest).text_at("title") == "Final" and bo.get(contest).int_at("minutes") == 90
  })
}

test "a member's contests come in pages" {
  with_server(() => {
    ann = sign_up("ann")
    contests = List.filled_by(3, _ => create_contest(ann))
    first = ann.get("/contests?limit=2")
    second = ann.get("/contests?limit=2&from={first.text_at("next")}")
    expect first.int_at("contests.size") == 2 and second.json_at("next") == "null"
    expect "/contests/{second.text_at("contests.0.id")}" == contests[2]
  })
}

// ## Writers

test "a contest is seen only by those whom its chair adds, until they're removed or leave" {
  with_server(() => {
    (ann, bo, cy) = (sign_up("ann"), sign_up("bo"), sign_up("cy"))
    contest = create_contest(ann)
    expect bo.get(contest).status() == 404
    bos_seat = add_writer(ann, contest, bo)
    expect bo.get(contest).json_at("is_chair") == "false"
    expect is_chair_only(bo.post("{contest}/writers", `{"name":"cy"}`))
    expect is_chair_only(bo.get("{contest}/writers"))

    cys_seat = add_writer(ann, contest, cy)
    expect ann.get("{contest}/writers").int_at("writers.size") == 3
    expect is_chair_only(bo.delete(cys_seat))
    expect is_saved(ann.delete(cys_seat)) and is_saved(bo.delete(bos_seat))
    for gone in [bo, cy] {
      expect gone.get(contest).status() == 404
        and gone.get("/contests").int_at("contests.size") == 0
    }
  })
}

test "a writer is an existing member who is added once, and the chair can't leave" {
  with_server(() => {
    ann = sign_up("ann")
    contest = create_contest(ann)
    expect is_bad_request(ann.post("{contest}/writers", `{"name":"bo"}`), "no_such_member")
    expect is_conflict(ann.post("{contest}/writers", `{"name":"Ann"}`), "already_a_writer")
    id = ann.get("{contest}/writers").text_at("writers.0.id")
    expect is_conflict(ann.delete("{contest}/writers/{id}"), "chair_stays")
  })
}

test "a member is added by whichever name they log in with, even an email address" {
  (name, typed) = each(
    ("bo@example.org", "BO@example.org"),
    ("Bo @ Leiden", "Bo @ Leiden"),
    ("Bø@home", " bØ@HOME "),
    ("Zoë", "zoe\u{308}"),
    ("@bo", "@bo"),
  )
  with_server(() => {
    ann = sign_up("ann")
    contest = create_contest(ann)
    login = json.object().put("name", name).put("password", "a long password").finish()
    expect anonymous().post("/join", login).status() == 200
    bo = as_user("bo").with_login(anonymous().post("/login", login.replace(name, typed)))

    body = json.object().put("name", typed).finish()
    expect ann.post("{contest}/writers", body).status() == 201 and bo.get(contest).status() == 200
    expect is_conflict(ann.post("{contest}/writers", body), "already_a_writer")
    unknown = ann.post("{contest}/writers", `{"name":"nobody@example.org"}`)
    expect is_bad_request(unknown, "no_such_member")
  })
}

test "a writer declares their languages, and the chair sees only that they have" {
  with_server(() => {
    (ann, bo) = (sign_up("ann"), sign_up("bo"))
    contest = create_contest(ann)
    _ = add_writer(ann, contest, bo)
    expect bo.get("{contest}/languages").json_at("languages") == "null"
    expect bo.put("{contest}/languages", each(`{}`, `{"languages":["?"]}`)).status() == 400
    declare(bo, contest, ["Welsh"])
    declare(bo, contest, ["Basque", "Zulu", "Basque"])
    expect bo.get("{contest}/languages").json_at("languages") == `["Basque","Zulu"]`

    roster = ann.get("{contest}/writers")
    expect roster.json_at("writers.0.has_declared") == "false"
    expect roster.json_at("writers.1.has_declared") == "true" and not roster.contains("Basque")
  })
}

// ## Puzzles

test "only its author reads, revises or withdraws a puzzle, and the chair sees just its title" {
  with_server(() => {
    Cast { ann, bo, cy, contest, id, .. } = set_up(:collecting)
    puzzle = "{contest}/puzzles/{id}"
    revised = puzzle_json("Pets", "Swahili")
    for other in [ann, cy] {
      expect other.get(puzzle).status() == 404
      expect other.put(puzzle, revised).status() == 404 and other.delete(puzzle).status() == 404
    }

    expect is_saved(bo.put(puzzle, revised))
    expect bo.get(puzzle).json_at("parts.1.answers") == `["the cat","a cat"]`
    expect bo.get("{contest}/puzzles").json_at("puzzles.0.is_mine") == "true"
    expect ann.get("{contest}/puzzles").text_at("puzzles.0.title") == "Pets"
    expect cy.get("{contest}/puzzles").int_at("puzzles.size") == 0
    expect is_saved(bo.delete(puzzle)) and bo.get(puzzle).status() == 404
  })
}

test "a puzzle needs a language, a known topic and an answer to each part" {
  with_server(() => {
    Cast { ann, contest, .. } = set_up(:collecting)
    for (good, bad) in [
      (`["Swahili"]`, "[]"),
      ("syntax", "cookery"),
      (`["mbwa"]`, "[]"),
      (`["mbwa"]`, `[" . "]`),
      (`["mbwa"]`, `["\u200b"]`),
    ] {
      body = puzzle_json("Pets", "Swahili").replace(good, bad)
      expect ann.post("{contest}/puzzles", body).status() == 400
    }
  })
}

// ## Phases

test "the chair starts testing and then closes it, once each" {
  with_server(() => {
    Cast { ann, bo, contest, .. } = set_up(:collecting, [])
    expect is_conflict(ann.post("{contest}/start", ""), "no_puzzles")
    _ = submit(bo, contest, "Swahili")
    expect is_conflict(ann.post("{contest}/close", ""), "wrong_phase")

    for (step, phase) in [("start", "testing"), ("close", "closed")] {
      expect is_chair_only(bo.post("{contest}/{step}", ""))
      expect is_saved(ann.post("{contest}/{step}", ""))
      expect bo.get(contest).text_at("phase") == phase
      expect is_conflict(ann.post("{contest}/start", ""), "wrong_phase")
    }

    expect is_conflict(ann.post("{contest}/close", ""), "wrong_phase")
  })
}

test "puzzles are fixed once testing starts, and declarations once it closes" {
  with_server(() => {
    Cast { ann, contest, id, .. } = set_up(:testing, author: :ann)
    puzzle = "{contest}/puzzles/{id}"
    body = puzzle_json("Pets", "Zulu")
    expect is_conflict(ann.post("{contest}/puzzles", body), "wrong_phase")
    expect is_conflict(ann.put(puzzle, body), "wrong_phase")
      and is_conflict(ann.delete(puzzle), "wrong_phase")
    declare(ann, contest, [])
    close_testing(ann, contest)
    expect is_conflict(ann.put("{contest}/languages", `{"languages":["Zulu"]}`), "wrong_phase")
  })
}

// ## Assignments

test "a puzzle goes to writers who have declared, didn't write it and don't know its language" {
  with_server(() => {
    Cast { ann, bo, cy, di, contest, id, .. } =
      set_up(:collecting, [Entry { language: "Māori" }], known: [("cy", "maori"), ("di", "Zulu")])
    expect not is_testing(di, contest, id)
    start_testing(ann, contest)
    expect [ann, bo, cy, di].map(it => is_testing(it, contest, id)) == [false, false, false, true]
    expect ann.get("{contest}/puzzles").int_at("puzzles.0.testers") == 1

    // A latecomer fills the place that's left.
    declare(ann, contest, [])
    expect is_testing(ann, contest, id)
  })
}

test "nobody tests a language that's a piece of a name, whether it's theirs or the puzzle's" {
  with_server(() => {
    entries = ["Welsh", "Swahili (Kiswahili)", "Malay"].map(language => Entry { language })
    known = [
      ("cy", "Welsh (basic)"),
      ("di", "English, Welsh"),
      ("ed", "Swahili"),
      ("ed", "Malayalam"),
    ]
    Cast { ann, cy, di, testers, contest, ids, .. } =
      set_up(:testing, entries, testers: 3, known: known)
    ed = testers[2]
    expect ids.map(id => [cy, di, ed].filter(it => is_testing(it, contest, id)).map(it => it.name))
      == [["ed"], ["cy", "di"], ["cy", "di", "ed"]]
    expect cy.get("{contest}/languages").json_at("languages") == `["Welsh (basic)"]`

    expect is_saved(record(ed, contest, ids[0]))
    declare(ed, contest, ["Swahili", "Malayalam", "Breton/Welsh"])
    expect ids.map(id => is_testing(ed, contest, id)) == [false, false, true]
    expect ann.get("{contest}/puzzles").int_at("puzzles.0.results") == 0
  })
}

test "a tester sees the questions, and neither the author nor the answers" {
  with_server(() => {
    Cast { cy, contest, id, .. } = set_up(:testing)
    expect cy.get("{contest}/assignments/{id}").body
      == json.object()
        .put("id", id)
        .put("title", "Swahili")
        .put("languages", ["Swahili"])
        .put("statement", "The data for Swahili")
        .put("questions", ["Translate: dog", "Translate: paka"])
        .finish()
    expect cy.get("{contest}/puzzles/{id}").status() == 404
  })
}

test "a tester can't tell who wrote a puzzle or what its answers are, even if they're the chair" {
  set_time_limit(5m)
  two_worlds.run(
    with_server,
    worlds => {
      Cast { ann, bo, cy, di, contest, .. } =
        set_up(:collecting, [], known: [("bo", "Swahili"), ("cy", "Swahili")])
      declare(ann, contest, [])
      body = puzzle_json("Pets", "Swahili")
      id = worlds
        .secretly_either(
          owner: bo,
          outsiders: [ann, di],
          () => bo.post("{contest}/puzzles", body),
          () => cy.post("{contest}/puzzles", body.replace("mbwa", "simba")),
        )
        .text_at("id")

      start_testing(ann, contest)
      for tester in [ann, di] {
        expect is_saved(record(tester, contest, id))
        try_editing(tester, contest, id)
        _ = try_shaping(tester, contest, id)
        _ = carry(tester, contest, id, contest)
      }
    },
    except: ["POST /contests/:contest/close"],
  )
}

type Exit = declines | declares_language | is_removed

test "a tester who drops out is replaced, and isn't given that puzzle again" {
  exit = each(Exit.all)
  with_server(() => {
    Cast { ann, cy, di, contest, id, .. } = set_up(:testing)
    eve = enlist(ann, contest, "eve")
    expect is_testing(cy, contest, id) and not is_testing(eve, contest, id)

    match exit {
      :declines => expect is_saved(cy.delete("{contest}/assignments/{id}"))
      :declares_language => declare(cy, contest, ["SWAHILI"])
      :is_removed => {
        remove_writer(ann, contest, cy)
        _ = add_writer(ann, contest, cy)
      }
    }

    expect is_testing(eve, contest, id) and not is_testing(cy, contest, id)
    expect is_saved(di.delete("{contest}/assignments/{id}"))
    declare(cy, contest, [])
    expect not is_testing(cy, contest, id)
  })
}

test "a language that's declared just as testing starts isn't tested" {
  with_server(() => {
    Cast { ann, cy, contest, id, .. } = set_up(:collecting)
    _ = simulate(only: [], () => tasks.map_index(2, i => {
      if i == 0 { start_testing(ann, contest) } else { declare(cy, contest, ["Swahili"]) }
    }))

    expect not is_testing(cy, contest, id)
  })
}

// ## Results

test "only a tester records a result, and can read and replace it until closing" {
  with_server(() => {
    Cast { ann, bo, cy, di, contest, id, .. } = set_up(:testing)
    result = "{contest}/assignments/{id}/result"
    expect record(ann, contest, id).status() == 404 and record(bo, contest, id).status() == 404
    expect is_saved(record(cy, contest, id))
    expect is_saved(record(cy, contest, id, ["Mbwa.", ""], 45))
    expect cy.get(result).body
      == `{"answers":["Mbwa.",""],"minutes":45,"difficulty":2,"enjoyment":4}`
    expect cy.get("{contest}/assignments").json_at("assignments.0.has_result") == "true"
    expect ann.get("{contest}/puzzles").int_at("puzzles.0.results") == 1
    for other in [ann, bo, di] { expect other.get(result).status() == 404 }

    close_testing(ann, contest)
    expect is_conflict(record(cy, contest, id), "wrong_phase")
    expect is_conflict(cy.delete("{contest}/assignments/{id}"), "wrong_phase")
    expect cy.get(result).int_at("minutes") == 45
  })
}

test "a result needs an answer for each question, a time, and ratings from 1 to 5" {
  with_server(() => {
    Cast { cy, contest, id, .. } = set_up(:testing)
    expect is_bad_request(record(cy, contest, id, ["mbwa"]), "wrong_answer_count")
    expect is_bad_request(record(cy, contest, id, ["a", "b", "c"]), "wrong_answer_count")
    expect record(cy, contest, id, minutes: 0).status() == 400
    body = `{"answers":["",""],"minutes":5,"difficulty":6,"enjoyment":1}`
    expect cy.put("{contest}/assignments/{id}/result", body).text_at("field") == "difficulty"
  })
}

test "a result is kept if its tester is removed, but not if they decline or know the language" {
  exit = each(Exit.all)
  with_server(() => {
    Cast { ann, cy, contest, id, .. } = set_up(:testing)
    _ = record(cy, contest, id)
    match exit {
      :declines => expect is_saved(cy.delete("{contest}/assignments/{id}"))
      :declares_language => declare(cy, contest, ["Swahili"])
      :is_removed => remove_writer(ann, contest, cy)
    }

    expect cy.get("{contest}/assignments/{id}/result").status() == 404
    results = ann.get("{contest}/puzzles").int_at("puzzles.0.results")
    expect results == if exit == :is_removed { 1 } else { 0 }
  })
}

// These are writes whose arguments `two_worlds` can't make up.
fn try_editing(outsider: TestClient, contest: Str, id: Str) {
  _ = outsider.put("{contest}/puzzles/{id}", puzzle_json("Pets", "Swahili"))
  _ = outsider.delete("{contest}/puzzles/{id}")
  _ = resolve(outsider, contest, id, "accepted")
  _ = outsider.delete("{contest}/puzzles/{id}/flags/1/ruling")
}

test "before closing, nobody else can tell what's in a result" {
  set_time_limit(5m)
  two_worlds.run(
    with_server,
    worlds => {
      Cast { ann, bo, cy, di, contest, id, .. } = set_up(:testing)
      _ = record(di, contest, id, ["simba", "the cat"])
      _ = worlds.secretly_either(
        owner: cy,
        outsiders: [ann, bo, di, anonymous()],
        () => record(cy, contest, id, ["simba", ""], 50),
        () => record(cy, contest, id, ["mbwa", "a cat"], 20),
      )

      for outsider in [ann, bo, di] {
        try_editing(outsider, contest, id)
        _ = try_shaping(outsider, contest, id)
        _ = carry(outsider, contest, id, contest)
      }
    },
    except: ["POST /contests/:contest/close"],
  )
}

test "whatever fails, a result that was acknowledged is kept" {
  set_time_limit(5m)
  with_server(() => {
    Cast { cy, di, contest, id, .. } = set_up(:testing)
    testers = [cy, di]
    replies = simulate(() => tasks.map_index(2, i => record(testers[i], contest, id)))
    for i, reply in replies {
      if reply.end is :status(204) {
        expect testers[i].get("{contest}/assignments/{id}/result").status() == 200
      }
    }
  })
}

test "a result that's sent just as testing closes is either counted or refused" {
  with_server(() => {
    Cast { ann, cy, di, contest, id, .. } = set_up(:testing)
    statuses = simulate(only: [], () => tasks.map_index(3, i => match i {
      0 => record(cy, contest, id).status()
      1 => record(di, contest, id).status()
      else => ann.post("{contest}/close", "").status()
    }))

    expect statuses[2] == 204 and statuses.all(status => status is 204 | 409)
    results = ann.get("{contest}/puzzles").int_at("puzzles.0.results")
    expect results == statuses[..2].count(status => status == 204)
  })
}

// ## Removing a tester

test "removing a tester doesn't tell anyone else whose a result is" {
  set_time_limit(5m)
  two_worlds.run(with_server, worlds => {
    // Cy and Di test both puzzles, and Eve could take over only the first.
    Cast { ann, cy, di, contest, ids, .. } =
      set_up(:testing, [Entry {}, Entry { language: "Zulu" }], author: :ann)
    eve = enlist(ann, contest, "eve", ["Zulu"])
    _ = worlds.secretly_either(
      owner: di,
      outsiders: [ann, eve],
      () => ids.map(id => record(cy, contest, id))[0],
      () => ids.map(id => record(di, contest, id))[0],
    )

    remove_writer(ann, contest, cy)
    for outsider in [ann, eve] {
      try_editing(outsider, contest, ids[0])
      _ = make_final(outsider, contest, [ids[0]])
      _ = carry(outsider, contest, ids[0], contest)
    }
  })
}

test "a chair who removes writers one at a time doesn't find a puzzle's only tester" {
  has_result = each(false, true)
  with_server(() => {
    Cast { ann, cy, di, contest, id, .. } =
      set_up(:testing, known: [("di", "Swahili")], author: :ann)
    if has_result { expect is_saved(record(cy, contest, id)) }

    listed = ann.get("{contest}/puzzles").body
    for writer in [di, cy] {
      remove_writer(ann, contest, writer)
      expect ann.get("{contest}/puzzles").body == listed
    }

    // A latecomer adds to the count, just as if Cy were still there.
    _ = enlist(ann, contest, "eve")
    expect ann.get("{contest}/puzzles").int_at("puzzles.0.testers") == 2
  })
}

test "the chair takes over from a tester who declines, but not from one who is removed" {
  with_server(() => {
    Cast { ann, cy, di, contest, id, .. } = set_up(:testing)
    declare(ann, contest, [])
    remove_writer(ann, contest, cy)
    declare(ann, contest, [])
    expect not is_testing(ann, contest, id)
    expect is_saved(di.delete("{contest}/assignments/{id}"))
    expect is_testing(ann, contest, id)
  })
}

test "a declined place is listed as open, even after a removed tester was replaced" {
  with_server(() => {
    Cast { ann, cy, di, contest, id, .. } = set_up(:testing)
    _ = enlist(ann, contest, "eve")
    remove_writer(ann, contest, cy)
    expect is_saved(di.delete("{contest}/assignments/{id}"))
    expect ann.get("{contest}/puzzles").int_at("puzzles.0.testers") == 1
  })
}

test "a removed tester's result counts, unless they come back and declare the language" {
  knows_it = each(false, true)
  with_server(() => {
    Cast { ann, cy, di, contest, id, .. } = set_up(:testing)
    eve = enlist(ann, contest, "eve")
    _ = record(cy, contest, id)
    remove_writer(ann, contest, cy)
    for tester in [di, eve] { expect is_saved(record(tester, contest, id)) }

    _ = add_writer(ann, contest, cy)
    declare(cy, contest, if knows_it { ["Swahili"] } else { [] })
    expect not is_testing(cy, contest, id) and record(cy, contest, id).status() == 404
    close_testing(ann, contest)
    expect ann.get("{contest}/puzzles/{id}/report").int_at("results")
      == if knows_it { 2 } else { 3 }
  })
}

// ## Reports

test "at closing, the author and the chair get a report that names nobody" {
  with_server(() => {
    Cast { ann, bo, cy, di, contest, id, .. } = set_up(:testing)
    report = "{contest}/puzzles/{id}/report"
    _ = record(cy, contest, id, ["Simba", "a cat"], 20)
    _ = record(di, contest, id, ["simba.", "the mouse"], 45)
    expect is_conflict(ann.get(report), "wrong_phase")
      and is_conflict(bo.get(report), "wrong_phase")
    expect ann.get("{contest}/puzzles/{id}").status() == 404

    close_testing(ann, contest)
    expected = `{"results":2,"measures":{"median_minutes":32.5,"level":"hard",`
      + `"mean_difficulty_rating":2,"mean_enjoyment_rating":4,"parts":[`
      + `{"part":1,"solved_by":0,"percent_missed":100,"level":"hard"},`
      + `{"part":2,"solved_by":1,"percent_missed":50,"level":"medium"}]},`
      + `"flags":[{"flag":1,"part":1,"answer":"simba","testers":2,"ruling":null}],`
      + `"obstacle":"unresolved_flag"}`
    expect ann.get(report).body == expected and bo.get(report).body == expected
    expect ann.get("{contest}/puzzles/{id}").status() == 200
    expect cy.get(report).status() == 404 and cy.get("{contest}/puzzles/{id}").status() == 404
  })
}

fn record_both(quick: TestClient, slow: TestClient, contest: Str, id: Str) -> Reply {
  expect is_saved(record(quick, contest, id, ["Simba", "a cat"], 20))
  record(slow, contest, id, ["simba.", ""], 50)
}

test "after closing, nobody else can tell which tester gave which result" {
  set_time_limit(5m)
  two_worlds.run(with_server, worlds => {
    Cast { ann, cy, di, contest, id, .. } = set_up(:testing, author: :ann)
    _ = worlds.secretly_either(
      owner: cy,
      outsiders: [ann],
      () => record_both(cy, di, contest, id),
      () => record_both(di, cy, contest, id),
    )

    close_testing(ann, contest)
    try_editing(ann, contest, id)
    _ = ann.delete("{contest}/assignments/{id}")
    expect is_saved(resolve(ann, contest, id, "accepted"))
  })
}

test "a puzzle with no results has no measures" {
  with_server(() => {
    expect set_up(:closed).report().body
      == `{"results":0,"measures":null,"flags":[],"obstacle":"too_few_results"}`
  })
}

test "a report has measures with two results, but not with one, even for the chair" {
  with_server(() => {
    Cast { ann, bo, contest, ids, .. } = set_up(:closed, [
      Entry { results: [Given {}] },
      Entry { language: "Zulu", results: [Given { minutes: 20 }, Given { minutes: 25 }] },
    ])

    (lone, paired) = (ids[0], ids[1])
    for reader in [ann, bo] {
      expect reader.get("{contest}/puzzles/{lone}/report").body
        == `{"results":1,"measures":null,"flags":[],"obstacle":"too_few_results"}`
      expect reader.get("{contest}/puzzles/{paired}/report").json_at("measures.median_minutes")
        == "22.5"
    }
  })
}

test "after closing, nobody else can tell what's in a lone result" {
  set_time_limit(5m)
  two_worlds.run(with_server, worlds => {
    Cast { ann, bo, cy, contest, id, .. } = set_up(:testing)
    _ = worlds.secretly_either(
      owner: cy,
      outsiders: [ann, bo],
      () => record(cy, contest, id, ["simba", ""], 50),
      () => record(cy, contest, id, ["mbwa", "a cat"], 20),
    )

    close_testing(ann, contest)
    next = create_contest(ann)
    for outsider in [ann, bo] {
      try_editing(outsider, contest, id)
      _ = outsider.delete("{contest}/assignments/{id}")
      _ = make_final(outsider, contest, [id])
      _ = carry(outsider, contest, id, next)
    }
  })
}

test "after closing, the chair dismisses, accepts or reopens a flag" {
  with_server(() => {
    Cast { ann, bo, cy, di, contest, id, .. } = set_up(:testing)
    report = "{contest}/puzzles/{id}/report"
    for tester in [cy, di] { _ = record(tester, contest, id, ["mbwa", "cats"]) }
    expect is_conflict(resolve(ann, contest, id, "accepted"), "wrong_phase")
    close_testing(ann, contest)
    expect is_chair_only(resolve(bo, contest, id, "accepted"))
    for flag in [0, 2, Int.min_value()] {
      expect resolve(ann, contest, id, "accepted", flag).status() == 404
    }

    for (verdict, solved_by) in [("dismissed", 0), ("accepted", 2)] {
      expect is_saved(resolve(ann, contest, id, verdict))
      reply = bo.get(report)
      expect reply.text_at("flags.0.ruling.verdict") == verdict
        and reply.json_at("obstacle") == "null"
      expect reply.int_at("measures.parts.1.solved_by") == solved_by
    }

    expect is_saved(ann.delete("{contest}/puzzles/{id}/flags/1/ruling"))
    expect bo.get(report).text_at("obstacle") == "unresolved_flag"
  })
}

// ## The paper

test "a flagged puzzle is in the chair's paper only while its flag is resolved and it fits" {
  with_server(() => {
    Cast { ann, bo, cy, di, contest, id, .. } = set_up(:testing)
    paper = "{contest}/paper"
    _ = record(cy, contest, id, ["mbwa", "cats"], 40)
    _ = record(di, contest, id, ["mbwa", "Cats"], 41)
    expect is_conflict(ann.get(paper), "wrong_phase")
    close_testing(ann, contest)
    expect is_chair_only(bo.get(paper))
    expect ann.get(paper).text_at("left_out.0.reason") == "unresolved_flag"

    _ = resolve(ann, contest, id, "accepted")
    kill()
    start([])
    proposed = ann.get(paper)
    expect proposed.json_at("total_median_minutes") == "40.5"
      and proposed.int_at("left_out.size") == 0
    expect proposed.json_at("selected.0.puzzle.parts.1.answers") == `["the cat","a cat","Cats"]`

    _ = ann.patch(contest, `{"minutes":40}`)
    expect ann.get(paper).text_at("left_out.0.reason") == "no_time_left"
    _ = ann.patch(contest, `{"minutes":41}`)
    _ = resolve(ann, contest, id, "dismissed")
    expect ann.get(paper).json_at("selected.0.puzzle.parts.1.answers") == `["the cat","a cat"]`
    _ = ann.delete("{contest}/puzzles/{id}/flags/1/ruling")
    expect ann.get(paper).int_at("selected.size") == 0
  })
}

test "the paper mixes topics, levels and families" {
  with_server(() => {
    (right, wrong) = (List.filled(2, Given {}), List.filled(2, Given { answers: ["wolf", "lion"] }))
    missed: List<Given> = [Given { answers: ["wolf", ""] }, Given { answers: ["", ""] }]

    // Two fit. Only Basque differs from Swahili in all three ways and has no flag.
    entries = [
      Entry { language: "Ainu", family: "Ainu", topic: "kinship", results: wrong },
      Entry { language: "Zulu", family: "BANTU", topic: "phonology", results: missed },
      Entry { language: "Welsh", family: "Celtic", topic: "syntax", results: missed },
      Entry { language: "Basque", family: "Basque", topic: "phonology", results: missed },
      Entry { language: "Swahili", family: "Bantu", topic: "syntax", results: right },
    ]

    paper = set_up(:closed, entries, minutes: 70).get("paper")
    expect paper.text_at("selected.0.puzzle.title") == "Swahili"
    expect paper.text_at("selected.1.puzzle.title") == "Basque"
    expect paper.int_at("total_median_minutes") == 60 and paper.json_at("is_best_mix") == "true"
    expect paper.int_at("left_out.size") == 3
  })
}

test "a puzzle that only one tester finished is left out" {
  with_server(() => {
    it = set_up(:closed, [Entry { results: [Given {}] }])
    expect it.left_out("too_few_results") == "Swahili"
  })
}

// ## The chair's plan

// Both testers miss `misses` of the two parts, so 0 is easy and 2 is hard. They share a wrong
// answer to Guarani, and only one finishes Hausa.
table Sample | topic: Str       | misses: Int | half_minutes: Int | enjoyment: Int {
  ainu       | "syntax"         | 0           | 40                | 2
  basque     | "number_system"  | 1           | 60                | 3
  cree       | "writing_system" | 2           | 80                | 4
  dyirbal    | "kinship"        | 2           | 220               | 5
  ewe        | "syntax"         | 1           | 100               | 5
  fijian     | "phonology"      | 0           | 51                | 4
  guarani    | "morphology"     | 0           | 90                | 4
  hausa      | "semantics"      | 0           | 20                | 5
}

fn Sample.entry(self) -> Entry {
  first = if self == :guarani { "simba" } else if @misses < 2 { "mbwa" } else { "" }
  (cys, dis) = if @misses == 0 { ("a cat", "a cat") } else { ("wolf", "lion") }
  var results: List<Given> = [
    Given { answers: [first, cys], minutes: @half_minutes / 2, enjoyment: @enjoyment },
    Given { answers: [first, dis], minutes: @half_minutes.ceil_div(2), enjoyment: @enjoyment },
  ]

  if self == :hausa { results.truncate(1) }
  Entry { language: @name, family: @name, topic: @topic, results }
}

fn samples() -> List<Entry> { Sample.all.map(it => it.entry()) }

fn Cast.id_of(self, sample: Sample) -> Text { @ids[Int(sample)] }

fn Cast.plan(self, count: Int? = none, pinned: [Sample] = [], barred: [Sample] = []) -> Reply {
  body = json.object()
    .put("count", count)
    .put("pinned", pinned.map(it => @id_of(it)))
    .put("barred", barred.map(it => @id_of(it)))
  @ann.put("{@contest}/paper/plan", body.finish())
}

fn Cast.dismiss_flag(self) -> Reply { resolve(@ann, @contest, @id_of(:guarani), "dismissed") }

fn Cast.reopen_flag(self) -> Reply {
  @ann.delete("{@contest}/puzzles/{@id_of(:guarani)}/flags/1/ruling")
}

const empty_plan = `{"count":null,"pinned":[],"barred":[]}`

test "a contest starts with the empty plan, and a saved plan reads back as it was given" {
  with_server(() => {
    it = set_up(:closed, samples())
    expect it.get("paper/plan").body == empty_plan
    expect it.selected() == "ainu fijian basque ewe cree in 165.5"
    expect it.left_out("no_time_left") == "dyirbal"

    expect is_saved(it.plan(200, [:ewe, :ainu], [:hausa, :cree]))
    kill()
    start([])
    expect it.get("paper/plan").body
      == json.object()
        .put("count", 200)
        .put("pinned", [it.id_of(:ewe), it.id_of(:ainu)])
        .put("barred", [it.id_of(:hausa), it.id_of(:cree)])
        .finish()
    expect is_saved(it.ann.put("{it.contest}/paper/plan", `{}`))
    expect it.get("paper/plan").body == empty_plan
  })
}

// Sends a well-formed request to each route under /paper.
fn try_shaping(client: TestClient, contest: Str, id: Str = "unknown") -> List<Reply> {
  [
    client.put("{contest}/paper/plan", json.object().put("pinned", [id]).finish()),
    client.get("{contest}/paper/plan"),
    make_final(client, contest, [id]),
    client.delete("{contest}/paper/final"),
    client.get("{contest}/paper/questions"),
  ]
}

test "only the chair shapes the paper, and only after closing" {
  with_server(() => {
    Cast { ann, cy, contest, .. } = set_up(:testing)
    for reply in try_shaping(ann, contest) { expect is_conflict(reply, "wrong_phase") }
    close_testing(ann, contest)
    for reply in try_shaping(cy, contest) { expect is_chair_only(reply) }
    for reply in try_shaping(sign_up("eve"), contest) { expect reply.status() == 404 }
  })
}

test "the paper is the best mix that meets the plan" {
  with_server(() => {
    it = set_up(:closed, samples())
    expect is_saved(it.plan(3)) and it.selected() == "fijian ewe cree in 115.5"
    expect it.left_out("no_place_left") == "ainu basque dyirbal"
    expect it.left_out("unresolved_flag") == "guarani" and it.left_out("too_few_results") == "hausa"

    expect is_saved(it.plan(3, barred: [:fijian, :hausa]))
    expect it.selected() == "ainu basque dyirbal in 160" and it.left_out("barred") == "fijian hausa"

    expect is_saved(it.plan(pinned: [:dyirbal]))
    expect it.selected() == "fijian basque dyirbal in 165.5"
    expect it.left_out("no_time_left") == "ainu cree ewe"
  })
}

test "an invalid plan is refused, and the old one stays" {
  with_server(() => {
    it = set_up(:closed, samples())
    foreign = submit(it.ann, create_contest(it.ann), "Zulu")
    expect is_saved(it.plan(3))
    for reply in [
      it.plan(0),
      it.plan(201),
      it.plan(pinned: [:ainu, :ainu]),
      it.plan(barred: [:ainu, :ainu]),
      it.plan(pinned: [:ainu], barred: [:ainu]),
      it.plan(1, [:ainu, :cree]),
      it.ann.put("{it.contest}/paper/plan", json.object().put("barred", [foreign]).finish()),
      it.ann.put("{it.contest}/paper/plan", json.object().put("pinned", [foreign]).finish()),
      it.ann.put(
        "{it.contest}/paper/plan",
        json.object().put("pinned", ["a".repeat(60_000)]).finish(),
      ),
    ] {
      expect reply.status() == 400
    }

    expect it.get("paper/plan").body == `{"count":3,"pinned":[],"barred":[]}`
  })
}

test "a plan that no paper meets is saved, and the paper's refusal says why" {
  with_server(() => {
    it = set_up(:closed, samples())
    expect is_saved(it.plan(7, [:guarani]))
    expect is_conflict(it.get("paper"), "pinned_not_ready", it.id_of(:guarani))
    expect is_saved(it.plan(pinned: [:ainu, :hausa, :guarani]))
    expect is_conflict(it.get("paper"), "pinned_not_ready", it.id_of(:hausa))
    expect is_saved(it.plan(7)) and is_conflict(it.get("paper"), "too_few_puzzles")
    expect is_saved(it.plan(pinned: [:cree, :dyirbal, :ewe]))
    expect is_conflict(it.get("paper"), "over_time", " 200 ")
    expect is_saved(it.plan(6)) and is_conflict(it.get("paper"), "over_time", " 275.5 ")
    expect is_saved(it.set_minutes(275)) and is_conflict(it.get("paper"), "over_time", " 275.5 ")
    expect is_saved(it.set_minutes(276))
    expect it.selected() == "ainu fijian basque ewe cree dyirbal in 275.5"
  })
}

// ## The final paper

fn Cast.make_final(self, puzzles: [Sample]) -> Reply {
  make_final(@ann, @contest, puzzles.map(it => @id_of(it)))
}

fn Cast.reopen_paper(self) -> Reply { @ann.delete("{@contest}/paper/final") }
fn Cast.is_final(self) -> Bool { json.parse(@get("paper").body).at("is_final").bool() }

test "only the puzzles that are proposed can be made final, once each" {
  with_server(() => {
    it = set_up(:closed, samples())
    expect is_saved(it.plan(3)) and it.make_final([]).status() == 400
    expect it.make_final([:cree, :fijian, :ewe, :ewe]).status() == 400
    expect is_conflict(it.make_final([:cree, :fijian]), "paper_changed")
    expect is_conflict(it.make_final([:cree, :fijian, :ewe, :ainu]), "paper_changed")
    expect is_conflict(it.ann.put("{it.contest}/paper/final", `{"puzzles":[""]}`), "paper_changed")
    expect is_saved(it.plan(7)) and is_conflict(it.make_final([:cree]), "too_few_puzzles")
    expect is_saved(it.plan(6)) and is_conflict(it.make_final([:cree]), "over_time", " 275.5 ")
  })
}

test "a paper isn't made final once a longer contest or a reopened flag has changed it" {
  with_server(() => {
    it = set_up(:closed, samples())
    expect is_saved(it.plan(3, [:guarani])) and is_saved(it.dismiss_flag())
    expect it.selected() == "fijian guarani cree in 110.5"
    expect is_saved(it.set_minutes(181))
    expect is_conflict(it.make_final([:fijian, :guarani, :cree]), "paper_changed")
    expect it.selected() == "fijian guarani dyirbal in 180.5" and not it.is_final()
    expect is_saved(it.reopen_flag())
    for reply in [it.get("paper"), it.make_final([:fijian, :guarani, :dyirbal])] {
      expect is_conflict(reply, "pinned_not_ready", it.id_of(:guarani))
    }
  })
}

test "a final paper keeps the chair's order, and outlasts other requests and a crash" {
  with_server(() => {
    it = set_up(:closed, samples())
    expect is_saved(it.plan(3)) and is_conflict(it.get("paper/questions"), "paper_not_final")
    expect is_saved(it.make_final([:cree, :fijian, :ewe]))
    expect it.selected() == "cree fijian ewe in 115.5" and it.is_final()
    expect it.left_out("no_place_left") == "ainu basque dyirbal"
    (paper, questions) = (it.get("paper").body, it.get("paper/questions").body)
    for reply in [
      it.plan(4),
      it.set_minutes(100),
      it.ann.patch(it.contest, `{"title":"Other"}`),
      it.dismiss_flag(),
      it.reopen_flag(),
      it.make_final([:cree, :fijian, :ewe]),
      it.make_final([:ainu]),
    ] {
      expect is_conflict(reply, "paper_is_final")
    }

    expect it.ann.put("{it.contest}/paper/plan", `{"pinned":["unknown"]}`).status() == 400
    expect is_chair_only(it.cy.patch(it.contest, `{"minutes":100}`))
    expect resolve(it.ann, it.contest, it.id_of(:guarani), "dismissed", flag: 2).status() == 404

    _ = add_writer(it.ann, it.contest, sign_up("eve"))
    remove_writer(it.ann, it.contest, it.bo)
    kill()
    start([])
    expect it.get("paper").body == paper and it.get("paper/questions").body == questions
  })
}

test "the students' copy numbers the final puzzles, and has only what their testers saw" {
  with_server(() => {
    it = set_up(:closed, samples())
    expect is_saved(it.plan(3)) and is_saved(it.make_final([:cree, :fijian, :ewe]))
    puzzles = [(1, "cree"), (2, "fijian"), (3, "ewe")].map(((number, name)) => {
      json.object()
        .put("number", number)
        .put("title", name)
        .put("languages", [name])
        .put("statement", "The data for {name}")
        .put("questions", ["Translate: dog", "Translate: paka"])
        .finish()
    })

    expect it.get("paper/questions").body
      == `{"title":"ann's olympiad","minutes":180,"puzzles":[` + puzzles.join(",") + "]}"
  })
}

test "reopening a final paper makes it a proposal again, and keeps the plan" {
  with_server(() => {
    it = set_up(:closed, samples())
    expect is_saved(it.plan(3)) and is_saved(it.make_final([:cree, :fijian, :ewe]))
    for _ in 0..2 { expect is_saved(it.reopen_paper()) }
    kill()
    start([])
    expect it.selected() == "fijian ewe cree in 115.5" and not it.is_final()
    expect is_conflict(it.get("paper/questions"), "paper_not_final")
    expect it.get("paper/plan").int_at("count") == 3 and is_saved(it.dismiss_flag())
  })
}

test "a retry of making the paper final gets its first reply, whatever has happened since" {
  with_server(() => {
    it = set_up(:closed, samples())
    keyed = Cast { ..it, ann: it.ann.with_header("idempotency-key", "k") }
    expect is_saved(it.plan(3))
    for _ in 0..2 { expect is_saved(keyed.make_final([:cree, :fijian, :ewe])) }
    expect is_saved(it.reopen_paper()) and is_saved(it.plan(7))
    expect is_saved(keyed.make_final([:cree, :fijian, :ewe]))
    expect is_conflict(it.get("paper"), "too_few_puzzles")
  })
}

type Rival = reopens_flag | shortens | bars | reorders | renames

test "a change that's sent just as the paper is made final can't spoil it" {
  set_time_limit(5m)
  rival = each(Rival.all)
  with_server(() => {
    it = set_up(:closed, samples())
    expect is_saved(it.plan(3, [:guarani])) and is_saved(it.dismiss_flag())
    replies = simulate(only: [], () => tasks.map_index(2, i => match rival {
      _ if i == 0 => it.make_final([:cree, :guarani, :fijian])
      :reopens_flag => it.reopen_flag()
      :shortens => it.set_minutes(100)
      :bars => it.plan(3, barred: [:cree])
      :reorders => it.make_final([:fijian, :cree, :guarani])
      :renames => it.ann.patch(it.contest, `{"title":"Other"}`)
    }))

    if is_saved(replies[0]) {
      expect it.selected() == "cree guarani fijian in 110.5" and it.is_final()
      expect is_conflict(replies[1], "paper_is_final")
        or (rival == :renames and is_saved(replies[1]))
    } else {
      expect replies[0].status() == 409 and is_saved(replies[1]) and rival != :renames
    }
  })
}

// ## Carrying a puzzle

const ainu_parts = `[{"question":"Translate: god","answers":["kamuy"]}]`

fn ainu_json(title: Str = "Ainu") -> Text { puzzle_json(title, "Ainu", "Ainu", parts: ainu_parts) }

// A closed contest, where Cy and Di answered "kamui" to Ainu and Ann accepted that, and the path of
// her next. That one is collecting, and the others have declared there too.
fn past_and_next() -> (Cast, Text) {
  results = [20, 30].map(minutes => Given { answers: ["kamui"], minutes })
  past = set_up(:closed, [Entry { language: "Ainu", family: "Ainu", parts: ainu_parts, results }])
  expect is_saved(resolve(past.ann, past.contest, past.id, "accepted"))

  next = create_contest(past.ann)
  for writer in [past.bo, past.cy, past.di] {
    _ = add_writer(past.ann, next, writer)
    declare(writer, next, [])
  }

  (past, next)
}

fn Cast.carry_to(self, contest: Str) -> Reply { carry(@ann, @contest, @id, contest) }

// What the chair, the author and a tester are shown of the contest, or their refusals.
fn Cast.read_all(self) -> List<Text> {
  routes: List<Text> = [
    "",
    "/writers",
    "/languages",
    "/puzzles",
    "/puzzles/{@id}",
    "/puzzles/{@id}/report",
    "/assignments",
    "/assignments/{@id}/result",
    "/paper",
    "/paper/plan",
    "/paper/questions",
  ]

  [@ann, @bo, @cy].flat_map(reader => routes.map(route => reader.get("{@contest}{route}").body))
}

test "a copy is its author's, and has no accepted answers, testers or results" {
  with_server(() => {
    (it, next) = past_and_next()
    Cast { ann, bo, cy, contest: past, id: ainu, .. } = it
    id = created_id(carry(ann, past, ainu, next))
    shown = bo.get("{next}/puzzles/{id}")
    expect id != ainu and shown.body == bo.get("{past}/puzzles/{ainu}").body.replace(ainu, id)
    expect shown.json_at("parts.0.answers") == `["kamuy"]`
    expect bo.get("{next}/puzzles").json_at("puzzles.0.is_mine") == "true"
    expect ann.get("{next}/puzzles").json_at("puzzles")
      == `[{"id":"` + id + `","title":"Ainu","is_mine":false,"testers":0,"results":0}]`
    for other in [ann, cy] { expect other.get("{next}/puzzles/{id}").status() == 404 }
  })
}

test "a copy is tested and ruled on afresh, even by the original's testers" {
  with_server(() => {
    (it, next) = past_and_next()
    Cast { ann, cy, di, contest: past, id: ainu, .. } = it
    earlier = it.read_all()
    id = created_id(it.carry_to(next))
    start_testing(ann, next)
    expect is_saved(record(cy, next, id, ["kamui"], 40))
    expect is_saved(record(di, next, id, ["kamui"], 50))
    close_testing(ann, next)
    report = ann.get("{next}/puzzles/{id}/report")
    expect report.int_at("results") == 2 and report.int_at("measures.median_minutes") == 45
    expect report.json_at("flags")
      == `[{"flag":1,"part":1,"answer":"kamui","testers":2,"ruling":null}]`
    expect ann.get("{next}/paper").text_at("left_out.0.reason") == "unresolved_flag"

    expect is_saved(resolve(ann, next, id, "dismissed")) and is_saved(make_final(ann, next, [id]))
    original = ann.get("{past}/puzzles/{ainu}/report")
    expect original.int_at("measures.median_minutes") == 25
    expect original.text_at("flags.0.ruling.verdict") == "accepted" and it.read_all() == earlier
  })
}

test "the chair can read the original's answers, and so never tests a copy, even a revised one" {
  is_revised = each(false, true)
  with_server(() => {
    (it, next) = past_and_next()
    Cast { ann, bo, cy, di, contest: past, id: ainu, .. } = it
    declare(ann, next, [])
    declare(di, next, ["Ainu"])
    (id, other) = (created_id(carry(ann, past, ainu, next)), submit(bo, next, "Ainu"))
    if is_revised {
      expect is_saved(bo.put("{next}/puzzles/{id}", ainu_json("Ainu verbs")))
    }

    start_testing(ann, next)
    expect ann.get("{past}/puzzles/{ainu}").contains("kamuy")
    expect [ann, bo, cy, di].map(writer => is_testing(writer, next, id))
      == [false, false, true, false]
    expect is_testing(ann, next, other)

    // Nor does she take a place that opens later.
    expect is_saved(cy.delete("{next}/assignments/{id}")) and not is_testing(ann, next, id)
    expect is_testing(enlist(ann, next, "eve"), next, id)
  })
}

test "a puzzle isn't carried to a contest again until its copy there is withdrawn" {
  with_server(() => {
    (it, next) = past_and_next()
    Cast { bo, contest: past, id: ainu, .. } = it
    first = "{next}/puzzles/{created_id(it.carry_to(next))}"
    expect is_saved(bo.put(first, ainu_json("Ainu verbs")))
    expect bo.get(first).text_at("title") == "Ainu verbs"
    expect bo.get("{past}/puzzles/{ainu}").text_at("title") == "Ainu"
    expect is_conflict(it.carry_to(next), "already_carried")
    kill()
    start([])
    expect is_conflict(it.carry_to(next), "already_carried")
    expect is_saved(bo.delete(first))
    expect bo.get("{next}/puzzles/{created_id(it.carry_to(next))}").text_at("title") == "Ainu"
  })
}

test "a copy of a copy has the author's revision, and isn't a copy of the first puzzle" {
  with_server(() => {
    (it, next) = past_and_next()
    Cast { ann, bo, contest: past, id: ainu, .. } = it
    id = created_id(carry(ann, past, ainu, next))
    expect is_saved(bo.put("{next}/puzzles/{id}", ainu_json("Ainu verbs")))
    start_testing(ann, next)
    close_testing(ann, next)
    third = create_contest(ann)
    expect carry(ann, next, id, third).status() == 201
    expect ann.get("{third}/puzzles").text_at("puzzles.0.title") == "Ainu verbs"
    expect is_conflict(carry(ann, next, id, third), "already_carried")
    expect carry(ann, past, ainu, third).status() == 201
  })
}

test "carrying checks the first contest, the puzzle and then the second, and a refusal copies nothing" {
  with_server(() => {
    (it, next) = past_and_next()
    Cast { ann, bo, cy, contest: past, id: ainu, .. } = it
    (foreign, cys, testing) = (create_contest(cy), create_contest(cy), create_contest(ann))
    _ = add_writer(cy, cys, ann)
    (zulu, welsh) = (submit(ann, testing, "Zulu"), submit(bo, next, "Welsh"))
    start_testing(ann, testing)

    expect is_chair_only(carry(bo, past, ainu, next)) and is_chair_only(carry(cy, past, ainu, cys))
    expect carry(sign_up("eve"), past, ainu, next).status() == 404
    expect ann.post("{past}/puzzles/{ainu}/carry", `{}`).status() == 400
    for id in ["unknown", zulu] { expect carry(ann, past, id, next).status() == 404 }
    for to in [foreign, "", "{next}\u{0}", "a".repeat(60_000)] {
      expect it.carry_to(to).status() == 404
    }

    expect is_chair_only(it.carry_to(cys))
    for to in [past, testing] { expect is_conflict(it.carry_to(to), "wrong_phase") }
    expect is_conflict(carry(ann, next, welsh, next), "wrong_phase")
    expect is_conflict(carry(ann, testing, zulu, next), "wrong_phase")

    // Each of these has several faults.
    expect is_chair_only(carry(bo, next, "unknown", foreign))
    expect is_conflict(carry(ann, next, "unknown", cys), "wrong_phase")
    for to in [cys, testing] { expect carry(ann, past, "unknown", to).status() == 404 }

    for contest in [foreign, cys] {
      expect cy.get("{contest}/puzzles").int_at("puzzles.size") == 0
    }

    for contest in [past, next, testing] {
      expect ann.get("{contest}/puzzles").int_at("puzzles.size") == 1
    }
  })
}

test "a copy takes one of a contest's 200 places, and a full contest is the last refusal" {
  with_server(() => {
    (it, next) = past_and_next()
    Cast { ann, bo, .. } = it
    for _ in 0..199 { _ = submit(bo, next, "Zulu") }
    id = created_id(it.carry_to(next))
    expect is_conflict(bo.post("{next}/puzzles", ainu_json()), "too_many_puzzles")
    expect is_conflict(it.carry_to(next), "already_carried")
    expect is_saved(bo.delete("{next}/puzzles/{id}"))
    _ = submit(bo, next, "Zulu")
    expect is_conflict(it.carry_to(next), "too_many_puzzles")
    expect ann.get("{next}/puzzles").int_at("puzzles.size") == 200
  })
}

test "a puzzle is carried to a contest where its author isn't a writer, and doesn't make them one" {
  with_server(() => {
    (it, next) = past_and_next()
    Cast { ann, bo, contest: past, id: ainu, .. } = it
    third = create_contest(ann)
    expect carry(ann, past, ainu, next).status() == 201
    id = created_id(carry(ann, past, ainu, third))
    expect bo.get(third).status() == 404 and bo.get("{third}/puzzles/{id}").status() == 404
    _ = add_writer(ann, third, bo)
    listed = bo.get("{third}/puzzles")
    expect listed.text_at("puzzles.0.id") == id and listed.json_at("puzzles.0.is_mine") == "true"
  })
}

test "a puzzle that's flagged or in a final paper is carried, and revising the copy leaves it alone" {
  is_final = each(false, true)
  with_server(() => {
    (it, next) = past_and_next()
    Cast { ann, bo, contest: past, id: ainu, .. } = it
    if is_final {
      expect is_saved(make_final(ann, past, [ainu]))
    } else {
      expect is_saved(ann.delete("{past}/puzzles/{ainu}/flags/1/ruling"))
    }

    earlier = it.read_all()
    carried = "{next}/puzzles/{created_id(it.carry_to(next))}"
    revised = ainu_json().replace("The data", "More data").replace("kamuy", "pirka")
    expect is_saved(bo.put(carried, revised)) and it.read_all() == earlier
    expect is_saved(bo.delete(carried)) and it.read_all() == earlier
  })
}

test "requests that race with each other and the start of testing make at most one copy, which is tested" {
  set_time_limit(5m)
  with_server(() => {
    (it, next) = past_and_next()
    _ = submit(it.bo, next, "Zulu")
    replies = simulate(only: [], () => tasks.map_index(3, i => {
      if i < 2 { it.carry_to(next) } else { it.ann.post("{next}/start", "") }
    }))

    refused = replies[..2].filter(reply => reply.status() != 201)
    expect is_saved(replies[2]) and not refused.is_empty()
    for reply in refused {
      expect is_conflict(reply, "wrong_phase")
        or (refused.size == 1 and is_conflict(reply, "already_carried"))
    }

    expect it.ann.get("{next}/puzzles").int_at("puzzles.size") == 3 - refused.size
    expect it.cy.get("{next}/assignments").int_at("assignments.size") == 3 - refused.size
  })
}

// ## A plain model

// Each puzzle has two parts, whose answer is "yes". Only the second is case-sensitive.
const yes_parts = `[{"question":"?","answers":["Yes."]},`
  + `{"question":"?","answers":["yes"],"is_case_sensitive":true}]`

table Guess | typed: Str | in_first: Str | in_second: Str {
  plain     | "n'o"      | "n'o"         | "n'o"
  styled    | " n’o."    | "n'o"         | "n'o"
  loud      | "YES"      | "yes"         | "YES"
  other     | "maybe"    | "maybe"       | "maybe"
  blank     | ""         | ""            | ""
}

type Time = Int where 1 <= it <= 9
type Length = Int where 1 <= it <= 20

data Attempt { guesses: [Guess; 2], minutes: Time }

fn Attempt.is_blank(self) -> Bool { @guesses.all(guess => guess == :blank) }

// One puzzle's results. The chair dismisses all of its flags, except any that `left_open` picks.
data Trial { first: Attempt, second: Attempt, third: Attempt?, left_open: u8? }

fn Trial.attempts(self) -> List<Attempt> {
  [some(@first), some(@second), @third].filter_map(it => it)
}

fn Trial.entry(self) -> Entry {
  results = @attempts().map(it => {
    Given { answers: it.guesses.map(guess => "{guess.typed}"), minutes: it.minutes }
  })

  Entry { parts: yes_parts, results }
}

// Each part and wrong answer that's shared.
fn Trial.flags(self) -> List<Text> {
  var flags = List<Text>()
  for part in 0..2 {
    given = @attempts()
      .map(it => if part == 0 { it.guesses[0].in_first } else { it.guesses[1].in_second })
    for wrong in ["YES", "maybe", "n'o"] {
      if given.count(it => it == wrong) >= 2 { flags.push("{part + 1} {wrong}") }
    }
  }

  flags
}

fn Trial.open_flag(self) -> Int? {
  count = @flags().size
  if count == 0 { none } else { Int(try @left_open) % count }
}

fn Trial.obstacle(self) -> Str? {
  if @attempts().all(it => it.is_blank()) { return "too_few_results" }
  if @open_flag() is none { none } else { "unresolved_flag" }
}

fn Trial.median(self) -> F64 {
  longest = @attempts().map(it => Int(it.minutes)).max() else panic("there are two or three")
  times = @attempts().map(it => if it.is_blank() { longest } else { Int(it.minutes) }).sorted()
  if times.size == 3 { F64(times[1]) } else { F64(times[0] + times[1]) / 2.0 }
}

test "reports and the paper agree with a plain model" (trials: [Trial; 3], minutes: Length) {
  set_time_limit(5m)
  with_server(() => {
    Cast { ann, contest, ids, .. } =
      set_up(:closed, trials.map(it => it.entry()), minutes, testers: 3, author: :ann)
    for at, trial in trials {
      for i in 0..trial.flags().size {
        if trial.open_flag() != i {
          expect is_saved(resolve(ann, contest, ids[at], "dismissed", i + 1))
        }
      }
    }

    for at, trial in trials {
      check_report(ann.get("{contest}/puzzles/{ids[at]}/report"), trial)
    }

    check_paper(ann.get("{contest}/paper"), trials, ids, F64(minutes))
  })
}

fn check_report(report: Reply, trial: Trial) {
  expect report.json_at("measures.median_minutes") == "{trial.median()}"
  expect report.int_at("flags.size") == trial.flags().size
  for i, flag in trial.flags() {
    expect "{report.int_at("flags.{i}.part")} {report.text_at("flags.{i}.answer")}" == flag
    expect (report.json_at("flags.{i}.ruling") == "null") == (trial.open_flag() == i)
  }
}

fn check_paper(paper: Reply, trials: [Trial], ids: [Text], minutes: F64) {
  var total = 0.0
  for at, trial in trials {
    is_selected = paper.json_at("selected").contains(ids[at])
    expect is_selected != paper.json_at("left_out").contains(ids[at])
    if is_selected {
      expect trial.obstacle() is none
      total += trial.median()
    }
  }

  expect total <= minutes and paper.json_at("total_median_minutes") == "{total}"
  for i in 0..paper.int_at("left_out.size") {
    trial = trials[ids.find(paper.text_at("left_out.{i}.id")) else panic("an unknown puzzle")]
    expect paper.text_at("left_out.{i}.reason") == (trial.obstacle() else "no_time_left")
    expect trial.obstacle() is not none or total + trial.median() > minutes
  }
}

// ## Apostrophes

// A puzzle of one part, with a result for each of the `given` answers.
fn word(answer: Str, given: [Str], is_case_sensitive: Bool = false) -> Entry {
  results = given.map(it => Given { answers: [it] })
  Entry { parts: parts_json([answer], is_case_sensitive), results }
}

fn Cast.solved_by(self, part: Int = 0) -> Int {
  @report().int_at("measures.parts.{part}.solved_by")
}

fn Cast.has_no_flags(self) -> Bool { @report().json_at("flags") == "[]" }

// The only flag is this answer, which two testers gave to the first part. It keeps the puzzle out.
fn Cast.is_held_back_by(self, answer: Str) -> Bool {
  flags = `[{"flag":1,"part":1,"answer":"` + answer + `","testers":2,"ruling":null}]`
  @report().json_at("flags") == flags
    and @get("paper").text_at("left_out.0.reason") == "unresolved_flag"
}

fn Cast.answers_in_paper(self, part: Int = 0) -> Text {
  @get("paper").json_at("selected.0.puzzle.parts.{part}.answers")
}

fn Cast.result_of(self, tester: TestClient, at: Int = 0) -> Reply {
  tester.get("{@contest}/assignments/{@ids[at]}/result")
}

test "an answer is right in any style of apostrophe, and is read back as it was typed" {
  with_server(() => {
    it = set_up(:closed, [word("ʻaʻole", ["'a'ole", "‘a’ole"])])
    expect it.solved_by() == 2
    expect it.report().text_at("measures.level") == "easy" and it.has_no_flags()
    expect it.answers_in_paper() == `["ʻaʻole"]`
    expect it.result_of(it.di).text_at("answers.0") == "‘a’ole"
  })
}

test "a wrong answer is shared in any style of apostrophe, and holds its puzzle back" {
  with_server(() => {
    it = set_up(:closed, [word("hale", ["'aina", "‘aina"])])
    expect it.is_held_back_by("'aina")
  })
}

test "an apostrophe has no case, even in a case-sensitive part" {
  with_server(() => {
    it = set_up(:closed, [word("Kꞌa", ["K'a", "KꞋa", "k‘a", "kʻa"], is_case_sensitive: true)])
    expect it.solved_by() == 2
    expect it.is_held_back_by("k'a")
  })
}

test "a mark that only looks like an apostrophe counts" {
  with_server(() => {
    it = set_up(:closed, [word("ʿayn", ["ʿayn", "ʾayn", "'ayn", "ayn"])])
    expect it.solved_by() == 1 and it.has_no_flags()
  })
}

// ## Invisible characters

test "a wrong answer is shared even if it was pasted with invisible marks" {
  with_server(() => {
    it = set_up(:closed, [word("viti", ["wati", "\u{200f}wati.\u{200e}"])])
    expect it.is_held_back_by("wati")
    expect it.result_of(it.di).text_at("answers.0") == "\u{200f}wati.\u{200e}"
  })
}

test "invisible marks don't make a right answer wrong, or a blank into an answer" {
  with_server(() => {
    it = set_up(:closed, [word("vi\u{ad}ti", ["viti", "\u{feff}viti", "\u{200b}", "\u{200b}"])])
    expect it.solved_by() == 2 and it.has_no_flags()
  })
}

// ## Spaces in lists and equations

test "a wrong list is shared however it's spaced, and holds its puzzle back" {
  with_server(() => {
    it = set_up(:closed, [word("1C, 2A, 3B", ["1A, 2C, 3B", "1a,2c ,3b"])])
    expect it.is_held_back_by("1a,2c,3b")
    expect it.result_of(it.di).text_at("answers.0") == "1a,2c ,3b"
  })
}

test "an equation is right however it's spaced, even in a case-sensitive part" {
  with_server(() => {
    it = set_up(:closed, [
      word("3 × 4 + 1 = 13; B", ["3×4+1=13;B", "3 ×4+ 1 =13 ; B."], is_case_sensitive: true),
    ])
    expect it.solved_by() == 2 and it.has_no_flags()
    expect it.answers_in_paper() == `["3 × 4 + 1 = 13; B"]`
  })
}

test "a list's marks count, and so do its other word breaks" {
  with_server(() => {
    it = set_up(:closed, [word("ka na, mi", ["kana, mi", "ka na mi", "ka na; mi"])])
    expect it.solved_by() == 0 and it.has_no_flags()
  })
}

// ## Accepted answers

test "a paper shows an accepted answer as it was most often typed, whether or not it's final" {
  with_server(() => {
    results: List<Given> = [
      Given { answers: ["λόγος", "straße.", "τῇ ἡμέρᾳ", "so..."] },
      Given { answers: ["λόγος", "Straße", "τῇ ἡμέρᾳ", "so..."] },
      Given { answers: ["ΛΌΓΟΣ", "x", "x", "x"] },
    ]

    it = set_up(:closed, [Entry { parts: parts_json(["x"; 4]), results }])
    for i, compared in ["λόγοσ", "straße", "τῇ ἡμέρᾳ", "so.."] {
      expect it.report().text_at("flags.{i}.answer") == compared
      expect is_saved(resolve(it.ann, it.contest, it.id, "accepted", i + 1))
    }

    for is_final in [false, true] {
      if is_final { expect is_saved(make_final(it.ann, it.contest, it.ids)) }
      for part, typed in ["λόγος", "Straße", "τῇ ἡμέρᾳ", "so..."] {
        expect it.answers_in_paper(part) == json.encode(["x", typed])
      }
    }
  })
}

// ## Ignoring case

test "ignoring case doesn't take one word for another" {
  with_server(() => {
    parts = parts_json(["ἡμέρᾳ", "in Maßen", "λόγος", "ᾠδή"])
    results: List<Given> = [
      Given { answers: ["ἡμέραι", "in Massen", "ΛΌΓΟΣ", "ᾨδή"] },
      Given { answers: ["Ἡμέραι", "IN MAẞEN", "λόγος", "ᾠδή"] },
    ]

    it = set_up(:closed, [Entry { parts, results }])
    expect List.filled_by(4, part => it.solved_by(part)) == [0, 1, 2, 2]
    expect it.report().text_at("measures.level") == "medium" and it.is_held_back_by("ἡμέραι")
  })
}

// ## Giving up

fn took(minutes: Int, answers: List<Text>) -> Given { Given { answers, minutes } }

test "a result that's all blank takes its puzzle's longest time, and can't alone qualify it" {
  with_server(() => {
    results: List<List<Given>> = [
      [took(5, ["", ""]), took(5, ["", ""]), took(120, ["x", "x"])],
      [took(20, ["x", "x"]), took(30, ["x", "x"]), took(90, ["", ""])],
      [took(5, ["", "x"]), took(10, ["", "x"]), took(120, ["x", "x"])],
      [took(5, ["", ""]), took(8, [" ", "  "])],
    ]

    entries = results.map(given => Entry { parts: parts_json(["x", "x"]), results: given })
    it = set_up(:closed, entries, minutes: 10)
    for at, median in [120, 30, 10, 8] {
      expect it.report(at).int_at("measures.median_minutes") == median
      expect it.result_of(it.cy, at).int_at("minutes") == results[at][0].minutes
    }

    expect it.report(0).text_at("measures.level") == "hard"
    expect it.report(3).text_at("obstacle") == "too_few_results"
    paper = it.get("paper")
    expect paper.int_at("selected.size") == 1 and paper.text_at("selected.0.puzzle.id") == it.ids[2]
    expect List.filled_by(3, i => paper.text_at("left_out.{i}.reason"))
      == ["no_time_left", "no_time_left", "too_few_results"]
  })
}

// ## Every route

// A customer here is a contest with its people.
fn set_up_customer(name: Str) -> Customer {
  (chair, spare) = (sign_up(name), log_in(name))
  (writer, leaver) = (sign_up("{name}-writer"), sign_up("{name}-leaver"))
  contest = create_contest(chair)
  _ = add_writer(chair, contest, writer)
  leavers_seat = add_writer(chair, contest, leaver)
  for person in [chair, writer, leaver] { declare(person, contest, ["{name}ish"]) }
  _ = submit(chair, contest, "{name}ese")

  tested = create_contest(chair)
  _ = add_writer(chair, tested, writer)
  declare(writer, tested, [])
  (kept, declined) = (submit(chair, tested, "{name}ic"), submit(chair, tested, "{name}an"))
  start_testing(chair, tested)
  expect is_testing(writer, tested, kept)
  _ = record(writer, tested, kept, ["{name} guess", "the cat"])
  _ = writer.get("{tested}/assignments/{kept}/result")
  expect is_saved(writer.delete("{tested}/assignments/{declined}"))

  closed = create_contest(chair)
  _ = add_writer(chair, closed, writer)
  second = sign_up("{name}-second")
  _ = add_writer(chair, closed, second)
  for tester in [writer, second] { declare(tester, closed, []) }
  flagged = submit(chair, closed, "{name}i")
  (solved, untested) = (submit(chair, closed, "{name}o"), submit(chair, closed, "{name}u"))
  start_testing(chair, closed)
  for tester in [writer, second] {
    _ = record(tester, closed, flagged, ["{name} slip", "a cat"])
    _ = record(tester, closed, solved)
  }

  close_testing(chair, closed)
  _ = chair.get("{closed}/puzzles/{flagged}/report")
  expect is_saved(resolve(chair, closed, flagged, "accepted"))
  expect is_saved(chair.delete("{closed}/puzzles/{flagged}/flags/1/ruling"))
  _ = resolve(chair, closed, flagged, "dismissed")
  plan = json.object().put("count", 2).put("pinned", [flagged, solved]).put("barred", [untested])
  expect is_saved(chair.put("{closed}/paper/plan", plan.finish()))
  expect is_saved(make_final(chair, closed, [solved, flagged]))
  _ = chair.get("{closed}/paper/questions")
  expect is_saved(chair.delete("{closed}/paper/final"))
  _ = chair.get("{closed}/paper/plan")
  _ = chair.get("{closed}/paper")
  expect carry(chair, closed, flagged, contest).status() == 201
  leave_a_final_paper(chair, [writer, second])
  Customer {
    people: [chair, writer],
    leavers: [
      (spare, spare.new_request("POST", "/logout", "")),
      (leaver, chair.new_request("DELETE", leavers_seat, "")),
    ],
  }
}

fn leave_a_final_paper(chair: TestClient, testers: [TestClient]) {
  contest = create_contest(chair)
  id = submit(chair, contest, "{chair.name}e")
  start_testing(chair, contest)
  for tester in testers {
    _ = add_writer(chair, contest, tester)
    declare(tester, contest, [])
    _ = record(tester, contest, id)
  }

  close_testing(chair, contest)
  expect is_saved(make_final(chair, contest, [id]))
}

test "each route keeps contests apart" {
  set_time_limit(5m)

  // Accounts belong to no contest, so a chair may add any member by name.
  access_test.run(with_server, set_up_customer, [
    :shared_input("POST /contests/:contest/writers", "name"),
  ])
}

test "no sequence of requests breaks a rule, panics or gets a 500" (seed: request_search.Seed) {
  set_time_limit(5m)
  request_search.run(with_server, seed, set_up_customer)
}

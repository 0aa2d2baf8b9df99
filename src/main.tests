// These tests run the real server on a simulated network, disk and clock.
import json
import tasks
import server/access_test { Customer }
import server/request_search
import server/scenarios {
  Reply, TestClient, anonymous, as_user, checkpoint, count_writes_containing, kill, send_sigterm,
  set_disk_fault, start,
}
import server/two_worlds
import ./replies { created_id, is_bad_code, is_bad_request, is_chair_only, is_conflict, is_saved }
import ./steps {
  add_writer, carry, close_testing, create_contest, declare, enlist, is_testing, log_in, make_final,
  puzzle_json, record, remove_writer, resolve, sign_up, start_testing, submit,
}

with scenarios

fn with_server(scene: fn()) { scenarios.run(main, scene) }

// ## Signing up

const code = "glottal-stop-2027"

fn with_code(scene: fn()) { scenarios.run(main, settings: ["JOIN_CODE={code}"], scene) }

const flo_login = `{"name":"Flo","password":"a long password"}`

// Tries to sign Flo up, with this JSON as her code.
fn join_with_json(value: Str) -> Reply {
  anonymous().post("/join", "{flo_login.trim_suffix("}")},\"code\":{value}}")
}

fn join_with(given: Str?) -> Reply {
  join_with_json(json.quote(given else return anonymous().post("/join", flo_login)))
}

fn signs_in(reply: Reply) -> Bool {
  as_user("Flo").with_login(reply).get("/contests").status() == 200
}

test "signing up takes the code, and an account outlasts a change of it" {
  with_code(() => {
    expect is_bad_code(join_with(none)) and is_bad_code(join_with("Glottal-stop-2027"))
    expect anonymous().post("/login", flo_login).status() == 401
    joined = join_with(code)
    expect signs_in(joined) and is_bad_code(join_with(none))
    expect is_conflict(join_with(code), "taken")

    start(["JOIN_CODE=uvular-trill-2028"])
    expect signs_in(joined) and signs_in(anonymous().post("/login", flo_login))
    expect is_bad_code(join_with(code))
    expect signs_in(
      anonymous().post("/join", "name=gus&password=gus+password&code=uvular-trill-2028", :form)
    )
  })
}

const odd_codes: List<Text> = ["null", "2027", "true", "[]", "\{}", `""`, `"\u0000"`, `"\ud800"`]

test "nothing but the exact code makes an account" {
  with_code(() => {
    for given in [
      " {code}",
      "{code} ",
      "{code}\n",
      "{code}\u{0}",
      "{code}{code}",
      "{code[1..]}",
      "{code[..16]}",
      "a".repeat(65_000),
    ] {
      expect is_bad_code(join_with(given))
    }

    for value in odd_codes + ["[\"{code}\"]"] { expect is_bad_code(join_with_json(value)) }
    for field in ["", "&code", "&code=", "&code=%ff", "&Code={code}"] {
      expect is_bad_code(
        anonymous().post("/join", "name=Flo&password=a+long+password{field}", :form)
      )
    }

    expect signs_in(join_with(code))  // Her name was still free.
  })
}

test "of several who sign up at once, only one with the code gets the name" {
  with_code(() => {
    replies = simulate(
      only: [],
      () => tasks.map_index(3, i => join_with(if i == 0 { "wrong" } else { code })),
    )
    expect is_bad_code(replies[0])
    expect replies[1..].map(reply => reply.status()).sorted() == [200, 409]
  })
}

test "with no code set, any is ignored, and an account outlasts setting one" {
  value = each(odd_codes + [`"anything"`])
  with_server(() => {
    ann = sign_up("ann")
    joined = join_with_json(value)
    start(["JOIN_CODE={code}"])
    expect signs_in(joined) and signs_in(anonymous().post("/login", flo_login))
    expect ann.get("/contests").status() == 200
  })
}

test "the code is in no reply, log line or saved data" {
  scenarios.run(main, autostart: false, () => {
    since = checkpoint()
    start(["JOIN_CODE={code}"])
    var replies: List<Reply> = [
      join_with(none),
      join_with("{code}!"),
      join_with_json("[\"{code}\"]"),
      join_with_json(code),
      anonymous().post("/join?code={code}", flo_login),
      anonymous().post("/join", "name=Flo&password=short&code={code}", :form),
    ]

    set_disk_fault(:full)
    replies.push(join_with(code))
    set_disk_fault(:ok)
    for _ in 0..2 { replies.push(join_with(code)) }
    send_sigterm()

    expect not replies.any(reply => reply.contains(code))
    expect since.was_logged("/join") and since.places_reached(code) == []
    expect not since.output().contains(code)
    expect count_writes_containing("Flo") > 0 and count_writes_containing(code) == 0
  })
}

test "a code of 16 bytes is long enough, however few its letters" {
  shortest = each("glottal-stop-027", "ʔʔʔʔʔʔʔʔ", "  glottal stop  ")
  scenarios.run(main, settings: ["JOIN_CODE={shortest}"], () => {
    expect is_bad_code(join_with("glottal stop")) and signs_in(join_with(shortest))
  })
}

// ## Contests

test "a contest is created once for each idempotency key, even across a crash" {
  with_server(() => {
    ann = sign_up("ann").with_header("idempotency-key", "k")
    contest = create_contest(ann)
    kill()
    start([])
    expect create_contest(ann) == contest
    expect ann.get("/contests").int_at("contests.size") == 1
  })
}

test "a contest needs a chair, a title, a length and at least two testers for each puzzle" {
  with_server(() => {
    expect anonymous().post("/contests", `{"title":"Final","minutes":60}`).status() == 401
    ann = sign_up("ann")
    for body in [
      `{"title":" ","minutes":60}`,
      `{"title":"Final","minutes":0}`,
      `{"title":"Final","minutes":60,"testers_per_puzzle":1}`,
    ] {
      expect ann.post("/contests", body).status() == 400
    }
  })
}

test "a member chairs at most 100 contests" {
  with_server(() => {
    ann = sign_up("ann")
    for _ in 0..100 { _ = create_contest(ann) }
    refusal = ann.post("/contests", `{"title":"Final","minutes":60}`)
    expect is_conflict(refusal, "too_many_contests")
  })
}

test "only the chair changes a contest's title and length" {
  with_server(() => {
    (ann, bo) = (sign_up("ann"), sign_up("bo"))
    contest = create_contest(ann)
    _ = add_writer(ann, contest, bo)
    expect is_chair_only(bo.patch(contest, `{"minutes":10}`))
    expect is_saved(ann.patch(contest, `{"minutes":90}`))
    expect bo.get(contest).text_at("title") == "ann's olympiad"
    expect is_saved(ann.patch(contest, `{"title":"Final"}`))
    expect bo.get(contest).text_at("title") == "Final" and bo.get(contest).int_at("minutes") == 90
  })
}

test "a member's contests come in pages" {
  with_server(() => {
    ann = sign_up("ann")
    contests = List.filled_by(3, _ => create_contest(ann))
    first = ann.get("/contests?limit=2")
    second = ann.get("/contests?limit=2&from={first.text_at("next")}")
    expect first.int_at("contests.size") == 2 and second.json_at("next") == "null"
    expect "/contests/{second.text_at("contests.0.id")}" == contests[2]
  })
}

// ## Writers

test "a contest is seen only by those whom its chair adds, until they're removed or leave" {
  with_server(() => {
    (ann, bo, cy) = (sign_up("ann"), sign_up("bo"), sign_up("cy"))
    contest = create_contest(ann)
    expect bo.get(contest).status() == 404
    bos_seat = add_writer(ann, contest, bo)
    expect bo.get(contest).json_at("is_chair") == "false"
    expect is_chair_only(bo.post("{contest}/writers", `{"name":"cy"}`))
    expect is_chair_only(bo.get("{contest}/writers"))

    cys_seat = add_writer(ann, contest, cy)
    expect ann.get("{contest}/writers").int_at("writers.size") == 3
    expect is_chair_only(bo.delete(cys_seat))
    expect is_saved(ann.delete(cys_seat)) and is_saved(bo.delete(bos_seat))
    for gone in [bo, cy] {
      expect gone.get(contest).status() == 404
        and gone.get("/contests").int_at("contests.size") == 0
    }
  })
}

test "a writer is an existing member who is added once, and the chair can't leave" {
  with_server(() => {
    ann = sign_up("ann")
    contest = create_contest(ann)
    expect is_bad_request(ann.post("{contest}/writers", `{"name":"bo"}`), "no_such_member")
    expect is_conflict(ann.post("{contest}/writers", `{"name":"Ann"}`), "already_a_writer")
    id = ann.get("{contest}/writers").text_at("writers.0.id")
    expect is_conflict(ann.delete("{contest}/writers/{id}"), "chair_stays")
  })
}

test "a member is added by whichever name they log in with, even an email address" {
  (name, typed) = each(
    ("bo@example.org", "BO@example.org"),
    ("Bo @ Leiden", "Bo @ Leiden"),
    ("Bø@home", " bØ@HOME "),
    ("Zoë", "zoe\u{308}"),
    ("@bo", "@bo"),
  )
  with_server(() => {
    ann = sign_up("ann")
    contest = create_contest(ann)
    login = json.object().put("name", name).put("password", "a long password").finish()
    expect anonymous().post("/join", login).status() == 200
    bo = as_user("bo").with_login(anonymous().post("/login", login.replace(name, typed)))

    body = json.object().put("name", typed).finish()
    expect ann.post("{contest}/writers", body).status() == 201 and bo.get(contest).status() == 200
    expect is_conflict(ann.post("{contest}/writers", body), "already_a_writer")
    unknown = ann.post("{contest}/writers", `{"name":"nobody@example.org"}`)
    expect is_bad_request(unknown, "no_such_member")
  })
}

test "a writer declares their languages, and the chair sees only that they have" {
  with_server(() => {
    (ann, bo) = (sign_up("ann"), sign_up("bo"))
    contest = create_contest(ann)
    _ = add_writer(ann, contest, bo)
    expect bo.get("{contest}/languages").json_at("languages") == "null"
    expect bo.put("{contest}/languages", each(`{}`, `{"languages":["?"]}`)).status() == 400
    declare(bo, contest, ["Welsh"])
    declare(bo, contest, ["Basque", "Zulu", "Basque"])
    expect bo.get("{contest}/languages").json_at("languages") == `["Basque","Zulu"]`

    roster = ann.get("{contest}/writers")
    expect roster.json_at("writers.0.has_declared") == "false"
    expect roster.json_at("writers.1.has_declared") == "true" and not roster.contains("Basque")
  })
}

// ## Puzzles

test "only its author reads, revises or withdraws a puzzle, and the chair sees just its title" {
  with_server(() => {
    (ann, bo, cy) = (sign_up("ann"), sign_up("bo"), sign_up("cy"))
    contest = create_contest(ann)
    for writer in [bo, cy] { _ = add_writer(ann, contest, writer) }
    puzzle = "{contest}/puzzles/{submit(bo, contest, "Swahili")}"
    revised = puzzle_json("Pets", "Swahili")
    for other in [ann, cy] {
      expect other.get(puzzle).status() == 404
      expect other.put(puzzle, revised).status() == 404 and other.delete(puzzle).status() == 404
    }

    expect is_saved(bo.put(puzzle, revised))
    expect bo.get(puzzle).json_at("parts.1.answers") == `["the cat","a cat"]`
    expect bo.get("{contest}/puzzles").json_at("puzzles.0.is_mine") == "true"
    expect ann.get("{contest}/puzzles").text_at("puzzles.0.title") == "Pets"
    expect cy.get("{contest}/puzzles").int_at("puzzles.size") == 0
    expect is_saved(bo.delete(puzzle)) and bo.get(puzzle).status() == 404
  })
}

test "a puzzle needs a language, a known topic and an answer to each part" {
  with_server(() => {
    ann = sign_up("ann")
    contest = create_contest(ann)
    for (good, bad) in [
      (`["Swahili"]`, "[]"),
      ("syntax", "cookery"),
      (`["mbwa"]`, "[]"),
      (`["mbwa"]`, `[" . "]`),
      (`["mbwa"]`, `["\u200b"]`),
    ] {
      body = puzzle_json("Pets", "Swahili").replace(good, bad)
      expect ann.post("{contest}/puzzles", body).status() == 400
    }
  })
}

// ## Phases

test "the chair starts testing and then closes it, once each" {
  with_server(() => {
    (ann, bo) = (sign_up("ann"), sign_up("bo"))
    contest = create_contest(ann)
    _ = add_writer(ann, contest, bo)
    expect is_conflict(ann.post("{contest}/start", ""), "no_puzzles")
    _ = submit(bo, contest, "Swahili")
    expect is_conflict(ann.post("{contest}/close", ""), "wrong_phase")

    for (step, phase) in [("start", "testing"), ("close", "closed")] {
      expect is_chair_only(bo.post("{contest}/{step}", ""))
      expect is_saved(ann.post("{contest}/{step}", ""))
      expect bo.get(contest).text_at("phase") == phase
      expect is_conflict(ann.post("{contest}/start", ""), "wrong_phase")
    }

    expect is_conflict(ann.post("{contest}/close", ""), "wrong_phase")
  })
}

test "puzzles are fixed once testing starts, and declarations once it closes" {
  with_server(() => {
    ann = sign_up("ann")
    contest = create_contest(ann)
    puzzle = "{contest}/puzzles/{submit(ann, contest, "Swahili")}"
    start_testing(ann, contest)
    body = puzzle_json("Pets", "Zulu")
    expect is_conflict(ann.post("{contest}/puzzles", body), "wrong_phase")
    expect is_conflict(ann.put(puzzle, body), "wrong_phase")
      and is_conflict(ann.delete(puzzle), "wrong_phase")
    declare(ann, contest, [])
    close_testing(ann, contest)
    expect is_conflict(ann.put("{contest}/languages", `{"languages":["Zulu"]}`), "wrong_phase")
  })
}

// ## Assignments

test "a puzzle goes to writers who have declared, didn't write it and don't know its language" {
  with_server(() => {
    ann = sign_up("ann")  // She declares nothing.
    contest = create_contest(ann, testers: 4)
    (bo, cy) = (enlist(ann, contest, "bo"), enlist(ann, contest, "cy", ["maori"]))
    di = enlist(ann, contest, "di", ["Zulu"])
    id = submit(bo, contest, "Māori")
    expect not is_testing(di, contest, id)
    start_testing(ann, contest)
    expect [ann, bo, cy, di].map(it => is_testing(it, contest, id)) == [false, false, false, true]
    expect ann.get("{contest}/puzzles").int_at("puzzles.0.testers") == 1

    // A latecomer fills one of the places that are left.
    declare(ann, contest, [])
    expect is_testing(ann, contest, id)
  })
}

test "nobody tests a language that's a piece of a name, whether it's theirs or the puzzle's" {
  with_server(() => {
    ann = sign_up("ann")
    contest = create_contest(ann, minutes: 180, testers: 3)
    bo = enlist(ann, contest, "bo")
    cy = enlist(ann, contest, "cy", ["Welsh (basic)"])
    di = enlist(ann, contest, "di", ["English, Welsh"])
    ed = enlist(ann, contest, "ed", ["Swahili", "Malayalam"])
    ids = ["Welsh", "Swahili (Kiswahili)", "Malay"].map(language => submit(bo, contest, language))
    start_testing(ann, contest)
    expect ids.map(id => [cy, di, ed].filter(it => is_testing(it, contest, id)).map(it => it.name))
      == [["ed"], ["cy", "di"], ["cy", "di", "ed"]]
    expect cy.get("{contest}/languages").json_at("languages") == `["Welsh (basic)"]`

    expect is_saved(record(ed, contest, ids[0]))
    declare(ed, contest, ["Swahili", "Malayalam", "Breton/Welsh"])
    expect ids.map(id => is_testing(ed, contest, id)) == [false, false, true]
    expect ann.get("{contest}/puzzles").int_at("puzzles.0.results") == 0
  })
}

test "a tester sees the questions, and neither the author nor the answers" {
  with_server(() => {
    ann = sign_up("ann")
    contest = create_contest(ann)
    bo = enlist(ann, contest, "bo")
    id = submit(ann, contest, "Swahili")
    start_testing(ann, contest)
    expect bo.get("{contest}/assignments/{id}").body
      == json.object()
        .put("id", id)
        .put("title", "Swahili")
        .put("languages", ["Swahili"])
        .put("statement", "The data for Swahili")
        .put("questions", ["Translate: dog", "Translate: paka"])
        .finish()
    expect bo.get("{contest}/puzzles/{id}").status() == 404
  })
}

test "a tester can't tell who wrote a puzzle or what its answers are, even if they're the chair" {
  set_time_limit(5m)
  two_worlds.run(
    with_server,
    worlds => {
      ann = sign_up("ann")
      contest = create_contest(ann)
      declare(ann, contest, [])
      (bo, cy) = (enlist(ann, contest, "bo", ["Swahili"]), enlist(ann, contest, "cy", ["Swahili"]))
      di = enlist(ann, contest, "di")
      body = puzzle_json("Pets", "Swahili")
      id = worlds
        .secretly_either(
          owner: bo,
          outsiders: [ann, di],
          () => bo.post("{contest}/puzzles", body),
          () => cy.post("{contest}/puzzles", body.replace("mbwa", "simba")),
        )
        .text_at("id")

      start_testing(ann, contest)
      for tester in [ann, di] {
        expect is_saved(record(tester, contest, id))
        try_editing(tester, contest, id)
        _ = try_shaping(tester, contest, id)
        _ = carry(tester, contest, id, contest)
      }
    },
    except: ["POST /contests/:contest/close"],
  )
}

type Exit = declines | declares_language | is_removed

test "a tester who drops out is replaced, and isn't given that puzzle again" {
  exit = each(Exit.all)
  with_server(() => {
    ann = sign_up("ann")
    contest = create_contest(ann)
    (bo, cy) = (sign_up("bo"), enlist(ann, contest, "cy"))
    bos_seat = add_writer(ann, contest, bo)
    declare(bo, contest, [])
    id = submit(ann, contest, "Swahili")
    start_testing(ann, contest)
    di = enlist(ann, contest, "di")
    expect is_testing(bo, contest, id) and not is_testing(di, contest, id)

    match exit {
      :declines => expect is_saved(bo.delete("{contest}/assignments/{id}"))
      :declares_language => declare(bo, contest, ["SWAHILI"])
      :is_removed => {
        expect is_saved(ann.delete(bos_seat))
        _ = add_writer(ann, contest, bo)
      }
    }

    expect is_testing(di, contest, id) and not is_testing(bo, contest, id)
    expect is_saved(cy.delete("{contest}/assignments/{id}"))
    declare(bo, contest, [])
    expect not is_testing(bo, contest, id)
  })
}

test "a language that's declared just as testing starts isn't tested" {
  with_server(() => {
    ann = sign_up("ann")
    contest = create_contest(ann)
    bo = enlist(ann, contest, "bo")
    id = submit(ann, contest, "Swahili")
    _ = simulate(only: [], () => tasks.map_index(2, i => {
      if i == 0 { start_testing(ann, contest) } else { declare(bo, contest, ["Swahili"]) }
    }))

    expect not is_testing(bo, contest, id)
  })
}

// ## Results

// Ann chairs the contest, Bo wrote its one puzzle, and Cy and Di are testing that.
data Cast {
  ann: TestClient,
  bo: TestClient,
  cy: TestClient,
  di: TestClient,
  contest: Text,
  id: Text,
}

fn under_way() -> Cast {
  ann = sign_up("ann")
  contest = create_contest(ann)
  bo = enlist(ann, contest, "bo")
  (cy, di) = (enlist(ann, contest, "cy"), enlist(ann, contest, "di"))
  id = submit(bo, contest, "Swahili")
  start_testing(ann, contest)
  Cast { ann, bo, cy, di, contest, id }
}

test "only a tester records a result, and can read and replace it until closing" {
  with_server(() => {
    Cast { ann, bo, cy, di, contest, id } = under_way()
    result = "{contest}/assignments/{id}/result"
    expect record(ann, contest, id).status() == 404 and record(bo, contest, id).status() == 404
    expect is_saved(record(cy, contest, id))
    expect is_saved(record(cy, contest, id, ["Mbwa.", ""], 45))
    expect cy.get(result).body
      == `{"answers":["Mbwa.",""],"minutes":45,"difficulty":2,"enjoyment":4}`
    expect cy.get("{contest}/assignments").json_at("assignments.0.has_result") == "true"
    expect ann.get("{contest}/puzzles").int_at("puzzles.0.results") == 1
    for other in [ann, bo, di] { expect other.get(result).status() == 404 }

    close_testing(ann, contest)
    expect is_conflict(record(cy, contest, id), "wrong_phase")
    expect is_conflict(cy.delete("{contest}/assignments/{id}"), "wrong_phase")
    expect cy.get(result).int_at("minutes") == 45
  })
}

test "a result needs an answer for each question, a time, and ratings from 1 to 5" {
  with_server(() => {
    Cast { cy, contest, id, .. } = under_way()
    expect is_bad_request(record(cy, contest, id, ["mbwa"]), "wrong_answer_count")
    expect is_bad_request(record(cy, contest, id, ["a", "b", "c"]), "wrong_answer_count")
    expect record(cy, contest, id, minutes: 0).status() == 400
    body = `{"answers":["",""],"minutes":5,"difficulty":6,"enjoyment":1}`
    expect cy.put("{contest}/assignments/{id}/result", body).text_at("field") == "difficulty"
  })
}

test "a result is kept if its tester is removed, but not if they decline or know the language" {
  exit = each(Exit.all)
  with_server(() => {
    Cast { ann, cy, contest, id, .. } = under_way()
    _ = record(cy, contest, id)
    cys_id = ann.get("{contest}/writers").text_at("writers.2.id")
    match exit {
      :declines => expect is_saved(cy.delete("{contest}/assignments/{id}"))
      :declares_language => declare(cy, contest, ["Swahili"])
      :is_removed => expect is_saved(ann.delete("{contest}/writers/{cys_id}"))
    }

    expect cy.get("{contest}/assignments/{id}/result").status() == 404
    results = ann.get("{contest}/puzzles").int_at("puzzles.0.results")
    expect results == if exit == :is_removed { 1 } else { 0 }
  })
}

// These are writes whose arguments `two_worlds` can't make up.
fn try_editing(outsider: TestClient, contest: Str, id: Str) {
  _ = outsider.put("{contest}/puzzles/{id}", puzzle_json("Pets", "Swahili"))
  _ = outsider.delete("{contest}/puzzles/{id}")
  _ = resolve(outsider, contest, id, "accepted")
  _ = outsider.delete("{contest}/puzzles/{id}/flags/1/ruling")
}

test "before closing, nobody else can tell what's in a result" {
  set_time_limit(5m)
  two_worlds.run(
    with_server,
    worlds => {
      Cast { ann, bo, cy, di, contest, id } = under_way()
      _ = record(di, contest, id, ["simba", "the cat"])
      _ = worlds.secretly_either(
        owner: cy,
        outsiders: [ann, bo, di, anonymous()],
        () => record(cy, contest, id, ["simba", ""], 50),
        () => record(cy, contest, id, ["mbwa", "a cat"], 20),
      )

      for outsider in [ann, bo, di] {
        try_editing(outsider, contest, id)
        _ = try_shaping(outsider, contest, id)
        _ = carry(outsider, contest, id, contest)
      }
    },
    except: ["POST /contests/:contest/close"],
  )
}

test "whatever fails, a result that was acknowledged is kept" {
  set_time_limit(5m)
  with_server(() => {
    Cast { cy, di, contest, id, .. } = under_way()
    testers = [cy, di]
    replies = simulate(() => tasks.map_index(2, i => record(testers[i], contest, id)))
    for i, reply in replies {
      if reply.end is :status(204) {
        expect testers[i].get("{contest}/assignments/{id}/result").status() == 200
      }
    }
  })
}

test "a result that's sent just as testing closes is either counted or refused" {
  with_server(() => {
    Cast { ann, cy, di, contest, id, .. } = under_way()
    statuses = simulate(only: [], () => tasks.map_index(3, i => match i {
      0 => record(cy, contest, id).status()
      1 => record(di, contest, id).status()
      else => ann.post("{contest}/close", "").status()
    }))

    expect statuses[2] == 204 and statuses.all(status => status is 204 | 409)
    results = ann.get("{contest}/puzzles").int_at("puzzles.0.results")
    expect results == statuses[..2].count(status => status == 204)
  })
}

// ## Removing a tester

test "removing a tester doesn't tell anyone else whose a result is" {
  set_time_limit(5m)
  two_worlds.run(with_server, worlds => {
    // Cy and Di test both puzzles, and Eve could take over only the first.
    ann = sign_up("ann")
    contest = create_contest(ann)
    (cy, di) = (enlist(ann, contest, "cy"), enlist(ann, contest, "di"))
    ids = [submit(ann, contest, "Swahili"), submit(ann, contest, "Zulu")]
    start_testing(ann, contest)
    eve = enlist(ann, contest, "eve", ["Zulu"])
    _ = worlds.secretly_either(
      owner: di,
      outsiders: [ann, eve],
      () => ids.map(id => record(cy, contest, id))[0],
      () => ids.map(id => record(di, contest, id))[0],
    )

    remove_writer(ann, contest, cy)
    for outsider in [ann, eve] {
      try_editing(outsider, contest, ids[0])
      _ = make_final(outsider, contest, [ids[0]])
      _ = carry(outsider, contest, ids[0], contest)
    }
  })
}

test "a chair who removes writers one at a time doesn't find a puzzle's only tester" {
  has_result = each(false, true)
  with_server(() => {
    ann = sign_up("ann")
    contest = create_contest(ann)
    (bo, cy) = (enlist(ann, contest, "bo", ["Swahili"]), enlist(ann, contest, "cy"))
    id = submit(ann, contest, "Swahili")
    start_testing(ann, contest)
    if has_result { expect is_saved(record(cy, contest, id)) }

    listed = ann.get("{contest}/puzzles").body
    for writer in [bo, cy] {
      remove_writer(ann, contest, writer)
      expect ann.get("{contest}/puzzles").body == listed
    }

    // A latecomer adds to the count, just as if Cy were still there.
    _ = enlist(ann, contest, "di")
    expect ann.get("{contest}/puzzles").int_at("puzzles.0.testers") == 2
  })
}

test "the chair takes over from a tester who declines, but not from one who is removed" {
  with_server(() => {
    Cast { ann, cy, di, contest, id, .. } = under_way()
    declare(ann, contest, [])
    remove_writer(ann, contest, cy)
    declare(ann, contest, [])
    expect not is_testing(ann, contest, id)
    expect is_saved(di.delete("{contest}/assignments/{id}"))
    expect is_testing(ann, contest, id)
  })
}

test "a declined place is listed as open, even after a removed tester was replaced" {
  with_server(() => {
    Cast { ann, cy, di, contest, id, .. } = under_way()
    _ = enlist(ann, contest, "eve")
    remove_writer(ann, contest, cy)
    expect is_saved(di.delete("{contest}/assignments/{id}"))
    expect ann.get("{contest}/puzzles").int_at("puzzles.0.testers") == 1
  })
}

test "a removed tester's result counts, unless they come back and declare the language" {
  knows_it = each(false, true)
  with_server(() => {
    Cast { ann, cy, di, contest, id, .. } = under_way()
    eve = enlist(ann, contest, "eve")
    _ = record(cy, contest, id)
    remove_writer(ann, contest, cy)
    for tester in [di, eve] { expect is_saved(record(tester, contest, id)) }

    _ = add_writer(ann, contest, cy)
    declare(cy, contest, if knows_it { ["Swahili"] } else { [] })
    expect not is_testing(cy, contest, id) and record(cy, contest, id).status() == 404
    close_testing(ann, contest)
    expect ann.get("{contest}/puzzles/{id}/report").int_at("results")
      == if knows_it { 2 } else { 3 }
  })
}

// ## Reports

test "at closing, the author and the chair get a report that names nobody" {
  with_server(() => {
    Cast { ann, bo, cy, di, contest, id } = under_way()
    report = "{contest}/puzzles/{id}/report"
    _ = record(cy, contest, id, ["Simba", "a cat"], 20)
    _ = record(di, contest, id, ["simba.", "the mouse"], 45)
    expect is_conflict(ann.get(report), "wrong_phase")
      and is_conflict(bo.get(report), "wrong_phase")
    expect ann.get("{contest}/puzzles/{id}").status() == 404

    close_testing(ann, contest)
    expected = `{"results":2,"measures":{"median_minutes":32.5,"level":"hard",`
      + `"mean_difficulty_rating":2,"mean_enjoyment_rating":4,"parts":[`
      + `{"part":1,"solved_by":0,"percent_missed":100,"level":"hard"},`
      + `{"part":2,"solved_by":1,"percent_missed":50,"level":"medium"}]},`
      + `"flags":[{"flag":1,"part":1,"answer":"simba","testers":2,"ruling":null}],`
      + `"obstacle":"unresolved_flag"}`
    expect ann.get(report).body == expected and bo.get(report).body == expected
    expect ann.get("{contest}/puzzles/{id}").status() == 200
    expect cy.get(report).status() == 404 and cy.get("{contest}/puzzles/{id}").status() == 404
  })
}

fn record_both(quick: TestClient, slow: TestClient, contest: Str, id: Str) -> Reply {
  expect is_saved(record(quick, contest, id, ["Simba", "a cat"], 20))
  record(slow, contest, id, ["simba.", ""], 50)
}

test "after closing, nobody else can tell which tester gave which result" {
  set_time_limit(5m)
  two_worlds.run(with_server, worlds => {
    ann = sign_up("ann")
    contest = create_contest(ann)
    (cy, di) = (enlist(ann, contest, "cy"), enlist(ann, contest, "di"))
    id = submit(ann, contest, "Swahili")
    start_testing(ann, contest)
    _ = worlds.secretly_either(
      owner: cy,
      outsiders: [ann],
      () => record_both(cy, di, contest, id),
      () => record_both(di, cy, contest, id),
    )

    close_testing(ann, contest)
    try_editing(ann, contest, id)
    _ = ann.delete("{contest}/assignments/{id}")
    expect is_saved(resolve(ann, contest, id, "accepted"))
  })
}

test "a puzzle with no results has no measures" {
  with_server(() => {
    Cast { ann, contest, id, .. } = under_way()
    close_testing(ann, contest)
    expect ann.get("{contest}/puzzles/{id}/report").body
      == `{"results":0,"measures":null,"flags":[],"obstacle":"too_few_results"}`
  })
}

test "a report has measures with two results, but not with one, even for the chair" {
  with_server(() => {
    ann = sign_up("ann")
    contest = create_contest(ann)
    bo = enlist(ann, contest, "bo")
    (cy, di) = (enlist(ann, contest, "cy"), enlist(ann, contest, "di"))
    (lone, paired) = (submit(bo, contest, "Swahili"), submit(bo, contest, "Zulu"))
    start_testing(ann, contest)
    _ = record(cy, contest, lone)
    _ = record(cy, contest, paired, minutes: 20)
    _ = record(di, contest, paired, minutes: 25)
    close_testing(ann, contest)
    for reader in [ann, bo] {
      expect reader.get("{contest}/puzzles/{lone}/report").body
        == `{"results":1,"measures":null,"flags":[],"obstacle":"too_few_results"}`
      expect reader.get("{contest}/puzzles/{paired}/report").json_at("measures.median_minutes")
        == "22.5"
    }
  })
}

test "after closing, nobody else can tell what's in a lone result" {
  set_time_limit(5m)
  two_worlds.run(with_server, worlds => {
    Cast { ann, bo, cy, contest, id, .. } = under_way()
    _ = worlds.secretly_either(
      owner: cy,
      outsiders: [ann, bo],
      () => record(cy, contest, id, ["simba", ""], 50),
      () => record(cy, contest, id, ["mbwa", "a cat"], 20),
    )

    close_testing(ann, contest)
    next = create_contest(ann)
    for outsider in [ann, bo] {
      try_editing(outsider, contest, id)
      _ = outsider.delete("{contest}/assignments/{id}")
      _ = make_final(outsider, contest, [id])
      _ = carry(outsider, contest, id, next)
    }
  })
}

test "after closing, the chair dismisses, accepts or reopens a flag" {
  with_server(() => {
    Cast { ann, bo, cy, di, contest, id } = under_way()
    report = "{contest}/puzzles/{id}/report"
    for tester in [cy, di] { _ = record(tester, contest, id, ["mbwa", "cats"]) }
    expect is_conflict(resolve(ann, contest, id, "accepted"), "wrong_phase")
    close_testing(ann, contest)
    expect is_chair_only(resolve(bo, contest, id, "accepted"))
    for flag in [0, 2, Int.min_value()] {
      expect resolve(ann, contest, id, "accepted", flag).status() == 404
    }

    for (verdict, solved_by) in [("dismissed", 0), ("accepted", 2)] {
      expect is_saved(resolve(ann, contest, id, verdict))
      reply = bo.get(report)
      expect reply.text_at("flags.0.ruling.verdict") == verdict
        and reply.json_at("obstacle") == "null"
      expect reply.int_at("measures.parts.1.solved_by") == solved_by
    }

    expect is_saved(ann.delete("{contest}/puzzles/{id}/flags/1/ruling"))
    expect bo.get(report).text_at("obstacle") == "unresolved_flag"
  })
}

// ## The paper

test "a flagged puzzle is in the chair's paper only while its flag is resolved and it fits" {
  with_server(() => {
    Cast { ann, bo, cy, di, contest, id } = under_way()
    paper = "{contest}/paper"
    _ = record(cy, contest, id, ["mbwa", "cats"], 40)
    _ = record(di, contest, id, ["mbwa", "Cats"], 41)
    expect is_conflict(ann.get(paper), "wrong_phase")
    close_testing(ann, contest)
    expect is_chair_only(bo.get(paper))
    expect ann.get(paper).text_at("left_out.0.reason") == "unresolved_flag"

    _ = resolve(ann, contest, id, "accepted")
    kill()
    start([])
    proposed = ann.get(paper)
    expect proposed.json_at("total_median_minutes") == "40.5"
      and proposed.int_at("left_out.size") == 0
    expect proposed.json_at("selected.0.puzzle.parts.1.answers") == `["the cat","a cat","Cats"]`

    _ = ann.patch(contest, `{"minutes":40}`)
    expect ann.get(paper).text_at("left_out.0.reason") == "no_time_left"
    _ = ann.patch(contest, `{"minutes":41}`)
    _ = resolve(ann, contest, id, "dismissed")
    expect ann.get(paper).json_at("selected.0.puzzle.parts.1.answers") == `["the cat","a cat"]`
    _ = ann.delete("{contest}/puzzles/{id}/flags/1/ruling")
    expect ann.get(paper).int_at("selected.size") == 0
  })
}

test "the paper mixes topics, levels and families" {
  with_server(() => {
    ann = sign_up("ann")
    contest = create_contest(ann, minutes: 70)
    testers = [enlist(ann, contest, "bo"), enlist(ann, contest, "cy")]
    (right, wrong) = ([["mbwa", "a cat"]; 2], [["wolf", "lion"]; 2])
    missed = [["wolf", ""], ["", ""]]

    // Two fit. Only Basque differs from Swahili in all three ways and has no flag.
    trials = [
      (submit(ann, contest, "Ainu", "Ainu", "kinship"), wrong),
      (submit(ann, contest, "Zulu", "BANTU", "phonology"), missed),
      (submit(ann, contest, "Welsh", "Celtic", "syntax"), missed),
      (submit(ann, contest, "Basque", "Basque", "phonology"), missed),
      (submit(ann, contest, "Swahili", "Bantu", "syntax"), right),
    ]

    start_testing(ann, contest)
    for (id, answers) in trials {
      for i, tester in testers { expect is_saved(record(tester, contest, id, answers[i])) }
    }

    close_testing(ann, contest)
    paper = ann.get("{contest}/paper")
    expect paper.text_at("selected.0.puzzle.title") == "Swahili"
    expect paper.text_at("selected.1.puzzle.title") == "Basque"
    expect paper.int_at("total_median_minutes") == 60 and paper.json_at("is_best_mix") == "true"
    expect paper.int_at("left_out.size") == 3
  })
}

test "a puzzle that only one tester finished is left out" {
  with_server(() => {
    Cast { ann, cy, contest, id, .. } = under_way()
    _ = record(cy, contest, id)
    close_testing(ann, contest)
    expect ann.get("{contest}/paper").text_at("left_out.0.reason") == "too_few_results"
  })
}

// ## The chair's plan

// Both testers miss `misses` of the two parts, so 0 is easy and 2 is hard. They share a wrong
// answer to Guarani, and only one finishes Hausa.
table Sample | topic: Str       | misses: Int | half_minutes: Int | enjoyment: Int {
  ainu       | "syntax"         | 0           | 40                | 2
  basque     | "number_system"  | 1           | 60                | 3
  cree       | "writing_system" | 2           | 80                | 4
  dyirbal    | "kinship"        | 2           | 220               | 5
  ewe        | "syntax"         | 1           | 100               | 5
  fijian     | "phonology"      | 0           | 51                | 4
  guarani    | "morphology"     | 0           | 90                | 4
  hausa      | "semantics"      | 0           | 20                | 5
}

// A closed contest of 180 minutes, with each Sample. Ann chairs it, Di wrote the puzzles, and Bo
// was a tester.
data Closed { ann: TestClient, bo: TestClient, di: TestClient, contest: Text, ids: List<Text> }

fn Closed.new() -> Closed {
  (ann, di) = (sign_up("ann"), sign_up("di"))
  contest = create_contest(ann, minutes: 180)
  _ = add_writer(ann, contest, di)
  (bo, cy) = (enlist(ann, contest, "bo"), enlist(ann, contest, "cy"))
  ids = Sample.all.map(it => submit(di, contest, it.name, it.name, it.topic))
  start_testing(ann, contest)
  for at, it in Sample.all {
    first = if it == :guarani { "simba" } else if it.misses < 2 { "mbwa" } else { "" }
    (bos, cys) = if it.misses == 0 { ("a cat", "a cat") } else { ("wolf", "lion") }
    _ = record(bo, contest, ids[at], [first, bos], it.half_minutes / 2, it.enjoyment)
    if it == :hausa { continue }
    _ = record(cy, contest, ids[at], [first, cys], it.half_minutes.ceil_div(2), it.enjoyment)
  }

  close_testing(ann, contest)
  Closed { ann, bo, di, contest, ids }
}

fn Closed.id(self, sample: Sample) -> Text { @ids[Int(sample)] }
fn Closed.get(self, route: Str) -> Reply { @ann.get("{@contest}/{route}") }

fn Closed.plan(self, count: Int? = none, pinned: [Sample] = [], barred: [Sample] = []) -> Reply {
  body = json.object()
    .put("count", count)
    .put("pinned", pinned.map(it => @id(it)))
    .put("barred", barred.map(it => @id(it)))
  @ann.put("{@contest}/paper/plan", body.finish())
}

fn Closed.set_minutes(self, minutes: Int) -> Reply {
  @ann.patch(@contest, json.object().put("minutes", minutes).finish())
}

fn Closed.dismiss_flag(self) -> Reply { resolve(@ann, @contest, @id(:guarani), "dismissed") }

fn Closed.reopen_flag(self) -> Reply {
  @ann.delete("{@contest}/puzzles/{@id(:guarani)}/flags/1/ruling")
}

fn Closed.selected(self) -> Text {
  paper = @get("paper")
  titles = List.filled_by(paper.int_at("selected.size"), i => {
    paper.text_at("selected.{i}.puzzle.title")
  })

  "{titles.join(" ")} in {paper.json_at("total_median_minutes")}"
}

fn Closed.left_out(self, reason: Str) -> Text {
  paper = json.parse(@get("paper").body)
  found = paper.at("left_out").items().filter(it => it.at("reason").as_text() == reason)
  found.map(it => it.at("title").text()).join(" ")
}

const empty_plan = `{"count":null,"pinned":[],"barred":[]}`

test "a contest starts with the empty plan, and a saved plan reads back as it was given" {
  with_server(() => {
    it = Closed()
    expect it.get("paper/plan").body == empty_plan
    expect it.selected() == "ainu fijian basque ewe cree in 165.5"
    expect it.left_out("no_time_left") == "dyirbal"

    expect is_saved(it.plan(200, [:ewe, :ainu], [:hausa, :cree]))
    kill()
    start([])
    expect it.get("paper/plan").body
      == json.object()
        .put("count", 200)
        .put("pinned", [it.id(:ewe), it.id(:ainu)])
        .put("barred", [it.id(:hausa), it.id(:cree)])
        .finish()
    expect is_saved(it.ann.put("{it.contest}/paper/plan", `{}`))
    expect it.get("paper/plan").body == empty_plan
  })
}

// Sends a well-formed request to each route under /paper.
fn try_shaping(client: TestClient, contest: Str, id: Str = "unknown") -> List<Reply> {
  [
    client.put("{contest}/paper/plan", json.object().put("pinned", [id]).finish()),
    client.get("{contest}/paper/plan"),
    make_final(client, contest, [id]),
    client.delete("{contest}/paper/final"),
    client.get("{contest}/paper/questions"),
  ]
}

test "only the chair shapes the paper, and only after closing" {
  with_server(() => {
    Closed { ann, bo, contest, .. } = Closed()
    for reply in try_shaping(bo, contest) { expect is_chair_only(reply) }

    for reply in try_shaping(sign_up("eve"), contest) { expect reply.status() == 404 }
    testing = create_contest(ann)
    _ = submit(ann, testing, "Zulu")
    start_testing(ann, testing)
    for reply in try_shaping(ann, testing) { expect is_conflict(reply, "wrong_phase") }
  })
}

test "the paper is the best mix that meets the plan" {
  with_server(() => {
    it = Closed()
    expect is_saved(it.plan(3)) and it.selected() == "fijian ewe cree in 115.5"
    expect it.left_out("no_place_left") == "ainu basque dyirbal"
    expect it.left_out("unresolved_flag") == "guarani" and it.left_out("too_few_results") == "hausa"

    expect is_saved(it.plan(3, barred: [:fijian, :hausa]))
    expect it.selected() == "ainu basque dyirbal in 160" and it.left_out("barred") == "fijian hausa"

    expect is_saved(it.plan(pinned: [:dyirbal]))
    expect it.selected() == "fijian basque dyirbal in 165.5"
    expect it.left_out("no_time_left") == "ainu cree ewe"
  })
}

test "an invalid plan is refused, and the old one stays" {
  with_server(() => {
    it = Closed()
    foreign = submit(it.ann, create_contest(it.ann), "Zulu")
    expect is_saved(it.plan(3))
    for reply in [
      it.plan(0),
      it.plan(201),
      it.plan(pinned: [:ainu, :ainu]),
      it.plan(barred: [:ainu, :ainu]),
      it.plan(pinned: [:ainu], barred: [:ainu]),
      it.plan(1, [:ainu, :cree]),
      it.ann.put("{it.contest}/paper/plan", json.object().put("barred", [foreign]).finish()),
      it.ann.put("{it.contest}/paper/plan", json.object().put("pinned", [foreign]).finish()),
      it.ann.put(
        "{it.contest}/paper/plan",
        json.object().put("pinned", ["a".repeat(60_000)]).finish(),
      ),
    ] {
      expect reply.status() == 400
    }

    expect it.get("paper/plan").body == `{"count":3,"pinned":[],"barred":[]}`
  })
}

test "a plan that no paper meets is saved, and the paper's refusal says why" {
  with_server(() => {
    it = Closed()
    expect is_saved(it.plan(7, [:guarani]))
    expect is_conflict(it.get("paper"), "pinned_not_ready", it.id(:guarani))
    expect is_saved(it.plan(pinned: [:ainu, :hausa, :guarani]))
    expect is_conflict(it.get("paper"), "pinned_not_ready", it.id(:hausa))
    expect is_saved(it.plan(7)) and is_conflict(it.get("paper"), "too_few_puzzles")
    expect is_saved(it.plan(pinned: [:cree, :dyirbal, :ewe]))
    expect is_conflict(it.get("paper"), "over_time", " 200 ")
    expect is_saved(it.plan(6)) and is_conflict(it.get("paper"), "over_time", " 275.5 ")
    expect is_saved(it.set_minutes(275)) and is_conflict(it.get("paper"), "over_time", " 275.5 ")
    expect is_saved(it.set_minutes(276))
    expect it.selected() == "ainu fijian basque ewe cree dyirbal in 275.5"
  })
}

// ## The final paper

fn Closed.make_final(self, puzzles: [Sample]) -> Reply {
  make_final(@ann, @contest, puzzles.map(it => @id(it)))
}

fn Closed.reopen_paper(self) -> Reply { @ann.delete("{@contest}/paper/final") }
fn Closed.is_final(self) -> Bool { json.parse(@get("paper").body).at("is_final").bool() }

test "only the puzzles that are proposed can be made final, once each" {
  with_server(() => {
    it = Closed()
    expect is_saved(it.plan(3)) and it.make_final([]).status() == 400
    expect it.make_final([:cree, :fijian, :ewe, :ewe]).status() == 400
    expect is_conflict(it.make_final([:cree, :fijian]), "paper_changed")
    expect is_conflict(it.make_final([:cree, :fijian, :ewe, :ainu]), "paper_changed")
    expect is_conflict(it.ann.put("{it.contest}/paper/final", `{"puzzles":[""]}`), "paper_changed")
    expect is_saved(it.plan(7)) and is_conflict(it.make_final([:cree]), "too_few_puzzles")
    expect is_saved(it.plan(6)) and is_conflict(it.make_final([:cree]), "over_time", " 275.5 ")
  })
}

test "a paper isn't made final once a longer contest or a reopened flag has changed it" {
  with_server(() => {
    it = Closed()
    expect is_saved(it.plan(3, [:guarani])) and is_saved(it.dismiss_flag())
    expect it.selected() == "fijian guarani cree in 110.5"
    expect is_saved(it.set_minutes(181))
    expect is_conflict(it.make_final([:fijian, :guarani, :cree]), "paper_changed")
    expect it.selected() == "fijian guarani dyirbal in 180.5" and not it.is_final()
    expect is_saved(it.reopen_flag())
    for reply in [it.get("paper"), it.make_final([:fijian, :guarani, :dyirbal])] {
      expect is_conflict(reply, "pinned_not_ready", it.id(:guarani))
    }
  })
}

test "a final paper keeps the chair's order, and outlasts other requests and a crash" {
  with_server(() => {
    it = Closed()
    expect is_saved(it.plan(3)) and is_conflict(it.get("paper/questions"), "paper_not_final")
    expect is_saved(it.make_final([:cree, :fijian, :ewe]))
    expect it.selected() == "cree fijian ewe in 115.5" and it.is_final()
    expect it.left_out("no_place_left") == "ainu basque dyirbal"
    (paper, questions) = (it.get("paper").body, it.get("paper/questions").body)
    for reply in [
      it.plan(4),
      it.set_minutes(100),
      it.ann.patch(it.contest, `{"title":"Other"}`),
      it.dismiss_flag(),
      it.reopen_flag(),
      it.make_final([:cree, :fijian, :ewe]),
      it.make_final([:ainu]),
    ] {
      expect is_conflict(reply, "paper_is_final")
    }

    expect it.ann.put("{it.contest}/paper/plan", `{"pinned":["unknown"]}`).status() == 400
    expect is_chair_only(it.bo.patch(it.contest, `{"minutes":100}`))
    expect resolve(it.ann, it.contest, it.id(:guarani), "dismissed", flag: 2).status() == 404

    _ = add_writer(it.ann, it.contest, sign_up("eve"))
    remove_writer(it.ann, it.contest, it.di)
    kill()
    start([])
    expect it.get("paper").body == paper and it.get("paper/questions").body == questions
  })
}

test "the students' copy numbers the final puzzles, and has only what their testers saw" {
  with_server(() => {
    it = Closed()
    expect is_saved(it.plan(3)) and is_saved(it.make_final([:cree, :fijian, :ewe]))
    puzzles = [(1, "cree"), (2, "fijian"), (3, "ewe")].map(((number, name)) => {
      json.object()
        .put("number", number)
        .put("title", name)
        .put("languages", [name])
        .put("statement", "The data for {name}")
        .put("questions", ["Translate: dog", "Translate: paka"])
        .finish()
    })

    expect it.get("paper/questions").body
      == `{"title":"ann's olympiad","minutes":180,"puzzles":[` + puzzles.join(",") + "]}"
  })
}

test "reopening a final paper makes it a proposal again, and keeps the plan" {
  with_server(() => {
    it = Closed()
    expect is_saved(it.plan(3)) and is_saved(it.make_final([:cree, :fijian, :ewe]))
    for _ in 0..2 { expect is_saved(it.reopen_paper()) }
    kill()
    start([])
    expect it.selected() == "fijian ewe cree in 115.5" and not it.is_final()
    expect is_conflict(it.get("paper/questions"), "paper_not_final")
    expect it.get("paper/plan").int_at("count") == 3 and is_saved(it.dismiss_flag())
  })
}

test "a retry of making the paper final gets its first reply, whatever has happened since" {
  with_server(() => {
    it = Closed()
    keyed = Closed { ..it, ann: it.ann.with_header("idempotency-key", "k") }
    expect is_saved(it.plan(3))
    for _ in 0..2 { expect is_saved(keyed.make_final([:cree, :fijian, :ewe])) }
    expect is_saved(it.reopen_paper()) and is_saved(it.plan(7))
    expect is_saved(keyed.make_final([:cree, :fijian, :ewe]))
    expect is_conflict(it.get("paper"), "too_few_puzzles")
  })
}

type Rival = reopens_flag | shortens | bars | reorders | renames

test "a change that's sent just as the paper is made final can't spoil it" {
  set_time_limit(5m)
  rival = each(Rival.all)
  with_server(() => {
    it = Closed()
    expect is_saved(it.plan(3, [:guarani])) and is_saved(it.dismiss_flag())
    replies = simulate(only: [], () => tasks.map_index(2, i => match rival {
      _ if i == 0 => it.make_final([:cree, :guarani, :fijian])
      :reopens_flag => it.reopen_flag()
      :shortens => it.set_minutes(100)
      :bars => it.plan(3, barred: [:cree])
      :reorders => it.make_final([:fijian, :cree, :guarani])
      :renames => it.ann.patch(it.contest, `{"title":"Other"}`)
    }))

    if is_saved(replies[0]) {
      expect it.selected() == "cree guarani fijian in 110.5" and it.is_final()
      expect is_conflict(replies[1], "paper_is_final")
        or (rival == :renames and is_saved(replies[1]))
    } else {
      expect replies[0].status() == 409 and is_saved(replies[1]) and rival != :renames
    }
  })
}

// ## Carrying a puzzle

// Ann chairs `past`, which is closed, and `next`, which is collecting. The others have declared in
// both. Bo wrote Ainu in the first, where Cy and Di answered "kamui", and Ann accepted that.
data Seasons {
  ann: TestClient,
  bo: TestClient,
  cy: TestClient,
  di: TestClient,
  past: Text,
  next: Text,
  ainu: Text,
}

fn ainu_json(title: Str = "Ainu") -> Text {
  puzzle_json(title, "Ainu", "Ainu", parts: `[{"question":"Translate: god","answers":["kamuy"]}]`)
}

fn Seasons.new() -> Seasons {
  ann = sign_up("ann")
  (past, next) = (create_contest(ann), create_contest(ann))
  (bo, cy, di) = (enlist(ann, past, "bo"), enlist(ann, past, "cy"), enlist(ann, past, "di"))
  for writer in [bo, cy, di] {
    _ = add_writer(ann, next, writer)
    declare(writer, next, [])
  }

  ainu = bo.post("{past}/puzzles", ainu_json()).text_at("id")
  start_testing(ann, past)
  _ = record(cy, past, ainu, ["kamui"], 20)
  _ = record(di, past, ainu, ["kamui"], 30)
  close_testing(ann, past)
  expect is_saved(resolve(ann, past, ainu, "accepted"))
  Seasons { ann, bo, cy, di, past, next, ainu }
}

fn Seasons.carry_to(self, contest: Str) -> Reply { carry(@ann, @past, @ainu, contest) }

// What the chair, the author and a tester are shown of the first contest, or their refusals.
fn Seasons.read_past(self) -> List<Text> {
  routes: List<Text> = [
    "",
    "/writers",
    "/languages",
    "/puzzles",
    "/puzzles/{@ainu}",
    "/puzzles/{@ainu}/report",
    "/assignments",
    "/assignments/{@ainu}/result",
    "/paper",
    "/paper/plan",
    "/paper/questions",
  ]

  [@ann, @bo, @cy].flat_map(reader => routes.map(route => reader.get("{@past}{route}").body))
}

test "a copy is its author's, and has no accepted answers, testers or results" {
  with_server(() => {
    Seasons { ann, bo, cy, past, next, ainu, .. } = Seasons()
    id = created_id(carry(ann, past, ainu, next))
    shown = bo.get("{next}/puzzles/{id}")
    expect id != ainu and shown.body == bo.get("{past}/puzzles/{ainu}").body.replace(ainu, id)
    expect shown.json_at("parts.0.answers") == `["kamuy"]`
    expect bo.get("{next}/puzzles").json_at("puzzles.0.is_mine") == "true"
    expect ann.get("{next}/puzzles").json_at("puzzles")
      == `[{"id":"` + id + `","title":"Ainu","is_mine":false,"testers":0,"results":0}]`
    for other in [ann, cy] { expect other.get("{next}/puzzles/{id}").status() == 404 }
  })
}

test "a copy is tested and ruled on afresh, even by the original's testers" {
  with_server(() => {
    it = Seasons()
    Seasons { ann, cy, di, past, next, ainu, .. } = it
    earlier = it.read_past()
    id = created_id(it.carry_to(next))
    start_testing(ann, next)
    expect is_saved(record(cy, next, id, ["kamui"], 40))
    expect is_saved(record(di, next, id, ["kamui"], 50))
    close_testing(ann, next)
    report = ann.get("{next}/puzzles/{id}/report")
    expect report.int_at("results") == 2 and report.int_at("measures.median_minutes") == 45
    expect report.json_at("flags")
      == `[{"flag":1,"part":1,"answer":"kamui","testers":2,"ruling":null}]`
    expect ann.get("{next}/paper").text_at("left_out.0.reason") == "unresolved_flag"

    expect is_saved(resolve(ann, next, id, "dismissed")) and is_saved(make_final(ann, next, [id]))
    original = ann.get("{past}/puzzles/{ainu}/report")
    expect original.int_at("measures.median_minutes") == 25
    expect original.text_at("flags.0.ruling.verdict") == "accepted" and it.read_past() == earlier
  })
}

test "the chair can read the original's answers, and so never tests a copy, even a revised one" {
  is_revised = each(false, true)
  with_server(() => {
    Seasons { ann, bo, cy, di, past, next, ainu } = Seasons()
    declare(ann, next, [])
    declare(di, next, ["Ainu"])
    (id, other) = (created_id(carry(ann, past, ainu, next)), submit(bo, next, "Ainu"))
    if is_revised {
      expect is_saved(bo.put("{next}/puzzles/{id}", ainu_json("Ainu verbs")))
    }

    start_testing(ann, next)
    expect ann.get("{past}/puzzles/{ainu}").contains("kamuy")
    expect [ann, bo, cy, di].map(it => is_testing(it, next, id)) == [false, false, true, false]
    expect is_testing(ann, next, other)

    // Nor does she take a place that opens later.
    expect is_saved(cy.delete("{next}/assignments/{id}")) and not is_testing(ann, next, id)
    expect is_testing(enlist(ann, next, "eve"), next, id)
  })
}

test "a puzzle isn't carried to a contest again until its copy there is withdrawn" {
  with_server(() => {
    it = Seasons()
    Seasons { bo, past, next, ainu, .. } = it
    first = "{next}/puzzles/{created_id(it.carry_to(next))}"
    expect is_saved(bo.put(first, ainu_json("Ainu verbs")))
    expect bo.get(first).text_at("title") == "Ainu verbs"
    expect bo.get("{past}/puzzles/{ainu}").text_at("title") == "Ainu"
    expect is_conflict(it.carry_to(next), "already_carried")
    kill()
    start([])
    expect is_conflict(it.carry_to(next), "already_carried")
    expect is_saved(bo.delete(first))
    expect bo.get("{next}/puzzles/{created_id(it.carry_to(next))}").text_at("title") == "Ainu"
  })
}

test "a copy of a copy has the author's revision, and isn't a copy of the first puzzle" {
  with_server(() => {
    Seasons { ann, bo, past, next, ainu, .. } = Seasons()
    id = created_id(carry(ann, past, ainu, next))
    expect is_saved(bo.put("{next}/puzzles/{id}", ainu_json("Ainu verbs")))
    start_testing(ann, next)
    close_testing(ann, next)
    third = create_contest(ann)
    expect carry(ann, next, id, third).status() == 201
    expect ann.get("{third}/puzzles").text_at("puzzles.0.title") == "Ainu verbs"
    expect is_conflict(carry(ann, next, id, third), "already_carried")
    expect carry(ann, past, ainu, third).status() == 201
  })
}

test "carrying checks the first contest, the puzzle and then the second, and a refusal copies nothing" {
  with_server(() => {
    it = Seasons()
    Seasons { ann, bo, cy, past, next, ainu, .. } = it
    (foreign, cys, testing) = (create_contest(cy), create_contest(cy), create_contest(ann))
    _ = add_writer(cy, cys, ann)
    (zulu, welsh) = (submit(ann, testing, "Zulu"), submit(bo, next, "Welsh"))
    start_testing(ann, testing)

    expect is_chair_only(carry(bo, past, ainu, next)) and is_chair_only(carry(cy, past, ainu, cys))
    expect carry(sign_up("eve"), past, ainu, next).status() == 404
    expect ann.post("{past}/puzzles/{ainu}/carry", `{}`).status() == 400
    for id in ["unknown", zulu] { expect carry(ann, past, id, next).status() == 404 }
    for to in [foreign, "", "{next}\u{0}", "a".repeat(60_000)] {
      expect it.carry_to(to).status() == 404
    }

    expect is_chair_only(it.carry_to(cys))
    for to in [past, testing] { expect is_conflict(it.carry_to(to), "wrong_phase") }
    expect is_conflict(carry(ann, next, welsh, next), "wrong_phase")
    expect is_conflict(carry(ann, testing, zulu, next), "wrong_phase")

    // Each of these has several faults.
    expect is_chair_only(carry(bo, next, "unknown", foreign))
    expect is_conflict(carry(ann, next, "unknown", cys), "wrong_phase")
    for to in [cys, testing] { expect carry(ann, past, "unknown", to).status() == 404 }

    for contest in [foreign, cys] {
      expect cy.get("{contest}/puzzles").int_at("puzzles.size") == 0
    }

    for contest in [past, next, testing] {
      expect ann.get("{contest}/puzzles").int_at("puzzles.size") == 1
    }
  })
}

test "a copy takes one of a contest's 200 places, and a full contest is the last refusal" {
  with_server(() => {
    it = Seasons()
    Seasons { ann, bo, next, .. } = it
    for _ in 0..199 { _ = submit(bo, next, "Zulu") }
    id = created_id(it.carry_to(next))
    expect is_conflict(bo.post("{next}/puzzles", ainu_json()), "too_many_puzzles")
    expect is_conflict(it.carry_to(next), "already_carried")
    expect is_saved(bo.delete("{next}/puzzles/{id}"))
    _ = submit(bo, next, "Zulu")
    expect is_conflict(it.carry_to(next), "too_many_puzzles")
    expect ann.get("{next}/puzzles").int_at("puzzles.size") == 200
  })
}

test "a puzzle is carried to a contest where its author isn't a writer, and doesn't make them one" {
  with_server(() => {
    Seasons { ann, bo, past, next, ainu, .. } = Seasons()
    third = create_contest(ann)
    expect carry(ann, past, ainu, next).status() == 201
    id = created_id(carry(ann, past, ainu, third))
    expect bo.get(third).status() == 404 and bo.get("{third}/puzzles/{id}").status() == 404
    _ = add_writer(ann, third, bo)
    listed = bo.get("{third}/puzzles")
    expect listed.text_at("puzzles.0.id") == id and listed.json_at("puzzles.0.is_mine") == "true"
  })
}

test "a puzzle that's flagged or in a final paper is carried, and revising the copy leaves it alone" {
  is_final = each(false, true)
  with_server(() => {
    it = Seasons()
    Seasons { ann, bo, past, next, ainu, .. } = it
    if is_final {
      expect is_saved(make_final(ann, past, [ainu]))
    } else {
      expect is_saved(ann.delete("{past}/puzzles/{ainu}/flags/1/ruling"))
    }

    earlier = it.read_past()
    carried = "{next}/puzzles/{created_id(it.carry_to(next))}"
    revised = ainu_json().replace("The data", "More data").replace("kamuy", "pirka")
    expect is_saved(bo.put(carried, revised)) and it.read_past() == earlier
    expect is_saved(bo.delete(carried)) and it.read_past() == earlier
  })
}

test "requests that race with each other and the start of testing make at most one copy, which is tested" {
  set_time_limit(5m)
  with_server(() => {
    it = Seasons()
    _ = submit(it.bo, it.next, "Zulu")
    replies = simulate(only: [], () => tasks.map_index(3, i => {
      if i < 2 { it.carry_to(it.next) } else { it.ann.post("{it.next}/start", "") }
    }))

    refused = replies[..2].filter(reply => reply.status() != 201)
    expect is_saved(replies[2]) and not refused.is_empty()
    for reply in refused {
      expect is_conflict(reply, "wrong_phase")
        or (refused.size == 1 and is_conflict(reply, "already_carried"))
    }

    expect it.ann.get("{it.next}/puzzles").int_at("puzzles.size") == 3 - refused.size
    expect it.cy.get("{it.next}/assignments").int_at("assignments.size") == 3 - refused.size
  })
}

// ## A plain model

// Each puzzle has two parts, whose answer is "yes". Only the second is case-sensitive.
const yes_parts = `[{"question":"?","answers":["Yes."]},`
  + `{"question":"?","answers":["yes"],"is_case_sensitive":true}]`

table Guess | typed: Str | in_first: Str | in_second: Str {
  plain     | "n'o"      | "n'o"         | "n'o"
  styled    | " n’o."    | "n'o"         | "n'o"
  loud      | "YES"      | "yes"         | "YES"
  other     | "maybe"    | "maybe"       | "maybe"
  blank     | ""         | ""            | ""
}

type Time = Int where 1 <= it <= 9
type Length = Int where 1 <= it <= 20

data Attempt { guesses: [Guess; 2], minutes: Time }

fn Attempt.is_blank(self) -> Bool { @guesses.all(guess => guess == :blank) }

// One puzzle's results. The chair dismisses all of its flags, except any that `left_open` picks.
data Trial { first: Attempt, second: Attempt, third: Attempt?, left_open: u8? }

fn Trial.attempts(self) -> List<Attempt> {
  [some(@first), some(@second), @third].filter_map(it => it)
}

// Each part and wrong answer that's shared.
fn Trial.flags(self) -> List<Text> {
  var flags = List<Text>()
  for part in 0..2 {
    given = @attempts()
      .map(it => if part == 0 { it.guesses[0].in_first } else { it.guesses[1].in_second })
    for wrong in ["YES", "maybe", "n'o"] {
      if given.count(it => it == wrong) >= 2 { flags.push("{part + 1} {wrong}") }
    }
  }

  flags
}

fn Trial.open_flag(self) -> Int? {
  count = @flags().size
  if count == 0 { none } else { Int(try @left_open) % count }
}

fn Trial.obstacle(self) -> Str? {
  if @attempts().all(it => it.is_blank()) { return "too_few_results" }
  if @open_flag() is none { none } else { "unresolved_flag" }
}

fn Trial.median(self) -> F64 {
  longest = @attempts().map(it => Int(it.minutes)).max() else panic("there are two or three")
  times = @attempts().map(it => if it.is_blank() { longest } else { Int(it.minutes) }).sorted()
  if times.size == 3 { F64(times[1]) } else { F64(times[0] + times[1]) / 2.0 }
}

test "reports and the paper agree with a plain model" (trials: [Trial; 3], minutes: Length) {
  set_time_limit(5m)
  with_server(() => {
    ann = sign_up("ann")
    contest = create_contest(ann, minutes, testers: 3)
    testers = List.filled_by(3, i => enlist(ann, contest, "tester{i}"))
    body = puzzle_json("Words", "Swahili", parts: yes_parts)
    ids = trials.map(_ => ann.post("{contest}/puzzles", body).text_at("id"))
    start_testing(ann, contest)
    for at, trial in trials {
      for i, attempt in trial.attempts() {
        answers = attempt.guesses.map(guess => guess.typed)
        expect is_saved(record(testers[i], contest, ids[at], answers, attempt.minutes))
      }
    }

    close_testing(ann, contest)
    for at, trial in trials {
      for i in 0..trial.flags().size {
        if trial.open_flag() != i {
          expect is_saved(resolve(ann, contest, ids[at], "dismissed", i + 1))
        }
      }
    }

    for at, trial in trials {
      check_report(ann.get("{contest}/puzzles/{ids[at]}/report"), trial)
    }

    check_paper(ann.get("{contest}/paper"), trials, ids, F64(minutes))
  })
}

fn check_report(report: Reply, trial: Trial) {
  expect report.json_at("measures.median_minutes") == "{trial.median()}"
  expect report.int_at("flags.size") == trial.flags().size
  for i, flag in trial.flags() {
    expect "{report.int_at("flags.{i}.part")} {report.text_at("flags.{i}.answer")}" == flag
    expect (report.json_at("flags.{i}.ruling") == "null") == (trial.open_flag() == i)
  }
}

fn check_paper(paper: Reply, trials: [Trial], ids: [Text], minutes: F64) {
  var total = 0.0
  for at, trial in trials {
    is_selected = paper.json_at("selected").contains(ids[at])
    expect is_selected != paper.json_at("left_out").contains(ids[at])
    if is_selected {
      expect trial.obstacle() is none
      total += trial.median()
    }
  }

  expect total <= minutes and paper.json_at("total_median_minutes") == "{total}"
  for i in 0..paper.int_at("left_out.size") {
    trial = trials[ids.find(paper.text_at("left_out.{i}.id")) else panic("an unknown puzzle")]
    expect paper.text_at("left_out.{i}.reason") == (trial.obstacle() else "no_time_left")
    expect trial.obstacle() is not none or total + trial.median() > minutes
  }
}

// ## Apostrophes

// `results` has what each tester reads back.
data Marked { report: Reply, paper: Reply, results: List<Reply> }

// Takes a puzzle of one part through a contest, with a tester for each of the `given` answers.
fn mark(answer: Str, given: [Str], is_case_sensitive: Bool = false) -> Marked {
  ann = sign_up("ann")
  contest = create_contest(ann, testers: given.size)
  testers = List.filled_by(given.size, i => enlist(ann, contest, "tester{i}"))
  part = json.object()
    .put("question", "?")
    .put("answers", [answer])
    .put("is_case_sensitive", is_case_sensitive)
  body = puzzle_json("Words", "Hawaiian", parts: "[{part.finish()}]")
  id = ann.post("{contest}/puzzles", body).text_at("id")
  start_testing(ann, contest)
  for i, tester in testers { expect is_saved(record(tester, contest, id, [given[i]])) }

  close_testing(ann, contest)
  Marked {
    report: ann.get("{contest}/puzzles/{id}/report"),
    paper: ann.get("{contest}/paper"),
    results: testers.map(tester => tester.get("{contest}/assignments/{id}/result")),
  }
}

test "an answer is right in any style of apostrophe, and is read back as it was typed" {
  with_server(() => {
    Marked { report, paper, results } = mark("ʻaʻole", ["'a'ole", "‘a’ole"])
    expect report.int_at("measures.parts.0.solved_by") == 2
    expect report.text_at("measures.level") == "easy" and report.json_at("flags") == "[]"
    expect paper.json_at("selected.0.puzzle.parts.0.answers") == `["ʻaʻole"]`
    expect results[1].text_at("answers.0") == "‘a’ole"
  })
}

test "a wrong answer is shared in any style of apostrophe, and holds its puzzle back" {
  with_server(() => {
    Marked { report, paper, .. } = mark("hale", ["'aina", "‘aina"])
    expect report.json_at("flags")
      == `[{"flag":1,"part":1,"answer":"'aina","testers":2,"ruling":null}]`
    expect paper.text_at("left_out.0.reason") == "unresolved_flag"
  })
}

test "an apostrophe has no case, even in a case-sensitive part" {
  with_server(() => {
    Marked { report, .. } = mark("Kꞌa", ["K'a", "KꞋa", "k‘a", "kʻa"], is_case_sensitive: true)
    expect report.int_at("measures.parts.0.solved_by") == 2
    expect report.json_at("flags")
      == `[{"flag":1,"part":1,"answer":"k'a","testers":2,"ruling":null}]`
  })
}

test "a mark that only looks like an apostrophe counts" {
  with_server(() => {
    Marked { report, .. } = mark("ʿayn", ["ʿayn", "ʾayn", "'ayn", "ayn"])
    expect report.int_at("measures.parts.0.solved_by") == 1 and report.json_at("flags") == "[]"
  })
}

// ## Invisible characters

test "a wrong answer is shared even if it was pasted with invisible marks" {
  with_server(() => {
    Marked { report, paper, results } = mark("viti", ["wati", "\u{200f}wati.\u{200e}"])
    expect report.json_at("flags")
      == `[{"flag":1,"part":1,"answer":"wati","testers":2,"ruling":null}]`
    expect paper.text_at("left_out.0.reason") == "unresolved_flag"
    expect results[1].text_at("answers.0") == "\u{200f}wati.\u{200e}"
  })
}

test "invisible marks don't make a right answer wrong, or a blank into an answer" {
  with_server(() => {
    Marked { report, .. } = mark("vi\u{ad}ti", ["viti", "\u{feff}viti", "\u{200b}", "\u{200b}"])
    expect report.int_at("measures.parts.0.solved_by") == 2 and report.json_at("flags") == "[]"
  })
}

// ## Spaces in lists and equations

test "a wrong list is shared however it's spaced, and holds its puzzle back" {
  with_server(() => {
    Marked { report, paper, results } = mark("1C, 2A, 3B", ["1A, 2C, 3B", "1a,2c ,3b"])
    expect report.json_at("flags")
      == `[{"flag":1,"part":1,"answer":"1a,2c,3b","testers":2,"ruling":null}]`
    expect paper.text_at("left_out.0.reason") == "unresolved_flag"
    expect results[1].text_at("answers.0") == "1a,2c ,3b"
  })
}

test "an equation is right however it's spaced, even in a case-sensitive part" {
  with_server(() => {
    Marked { report, paper, .. } =
      mark("3 × 4 + 1 = 13; B", ["3×4+1=13;B", "3 ×4+ 1 =13 ; B."], is_case_sensitive: true)
    expect report.int_at("measures.parts.0.solved_by") == 2 and report.json_at("flags") == "[]"
    expect paper.json_at("selected.0.puzzle.parts.0.answers") == `["3 × 4 + 1 = 13; B"]`
  })
}

test "a list's marks count, and so do its other word breaks" {
  with_server(() => {
    Marked { report, .. } = mark("ka na, mi", ["kana, mi", "ka na mi", "ka na; mi"])
    expect report.int_at("measures.parts.0.solved_by") == 0 and report.json_at("flags") == "[]"
  })
}

// ## Accepted answers

// A closed contest with three testers for a puzzle. Ann chairs it, and Bo wrote its puzzles.
data Tested { ann: TestClient, testers: List<TestClient>, contest: Text, ids: List<Text> }

data Given { answers: List<Text>, minutes: Int = 30 }

// Each puzzle has a part for each of `answers`, and a list of results from Cy, Di and Ed.
fn Tested.new(answers: [Str], puzzles: [List<Given>], minutes: Int = 180) -> Tested {
  ann = sign_up("ann")
  contest = create_contest(ann, minutes, testers: 3)
  bo = enlist(ann, contest, "bo")
  testers = ["cy", "di", "ed"].map(name => enlist(ann, contest, name))
  parts = answers.map(it => json.object().put("question", "?").put("answers", [it]).finish())
  body = puzzle_json("Words", "Greek", parts: "[{parts.join(",")}]")
  ids = puzzles.map(_ => bo.post("{contest}/puzzles", body).text_at("id"))
  start_testing(ann, contest)
  for at, results in puzzles {
    for i, given in results {
      typed = given.answers.map(it => it[..])
      expect is_saved(record(testers[i], contest, ids[at], typed, given.minutes))
    }
  }

  close_testing(ann, contest)
  Tested { ann, testers, contest, ids }
}

fn Tested.report(self, at: Int = 0) -> Reply { @ann.get("{@contest}/puzzles/{@ids[at]}/report") }
fn Tested.paper(self) -> Reply { @ann.get("{@contest}/paper") }

test "a paper shows an accepted answer as it was most often typed, whether or not it's final" {
  with_server(() => {
    it = Tested(["x"; 4], [
      [
        Given { answers: ["λόγος", "straße.", "τῇ ἡμέρᾳ", "so..."] },
        Given { answers: ["λόγος", "Straße", "τῇ ἡμέρᾳ", "so..."] },
        Given { answers: ["ΛΌΓΟΣ", "x", "x", "x"] },
      ],
    ])

    for i, compared in ["λόγοσ", "straße", "τῇ ἡμέρᾳ", "so.."] {
      expect it.report().text_at("flags.{i}.answer") == compared
      expect is_saved(resolve(it.ann, it.contest, it.ids[0], "accepted", i + 1))
    }

    proposed = it.paper()
    expect is_saved(make_final(it.ann, it.contest, it.ids))
    for paper in [proposed, it.paper()] {
      for part, typed in ["λόγος", "Straße", "τῇ ἡμέρᾳ", "so..."] {
        expect paper.json_at("selected.0.puzzle.parts.{part}.answers") == json.encode(["x", typed])
      }
    }
  })
}

// ## Ignoring case

test "ignoring case doesn't take one word for another" {
  with_server(() => {
    it = Tested(
      ["ἡμέρᾳ", "in Maßen", "λόγος", "ᾠδή"],
      [
        [
          Given { answers: ["ἡμέραι", "in Massen", "ΛΌΓΟΣ", "ᾨδή"] },
          Given { answers: ["Ἡμέραι", "IN MAẞEN", "λόγος", "ᾠδή"] },
        ],
      ],
    )

    report = it.report()
    expect List.filled_by(4, part => report.int_at("measures.parts.{part}.solved_by"))
      == [0, 1, 2, 2]
    expect report.text_at("measures.level") == "medium"
    expect report.json_at("flags")
      == `[{"flag":1,"part":1,"answer":"ἡμέραι","testers":2,"ruling":null}]`
    expect it.paper().text_at("left_out.0.reason") == "unresolved_flag"
  })
}

// ## Giving up

fn took(minutes: Int, answers: List<Text>) -> Given { Given { answers, minutes } }

test "a result that's all blank takes its puzzle's longest time, and can't alone qualify it" {
  with_server(() => {
    puzzles: List<List<Given>> = [
      [took(5, ["", ""]), took(5, ["", ""]), took(120, ["x", "x"])],
      [took(20, ["x", "x"]), took(30, ["x", "x"]), took(90, ["", ""])],
      [took(5, ["", "x"]), took(10, ["", "x"]), took(120, ["x", "x"])],
      [took(5, ["", ""]), took(8, [" ", "  "])],
    ]

    it = Tested(["x", "x"], puzzles, minutes: 10)
    for at, median in [120, 30, 10, 8] {
      expect it.report(at).int_at("measures.median_minutes") == median
      result = it.testers[0].get("{it.contest}/assignments/{it.ids[at]}/result")
      expect result.int_at("minutes") == puzzles[at][0].minutes
    }

    expect it.report(0).text_at("measures.level") == "hard"
    expect it.report(3).text_at("obstacle") == "too_few_results"
    paper = it.paper()
    expect paper.int_at("selected.size") == 1 and paper.text_at("selected.0.puzzle.id") == it.ids[2]
    expect List.filled_by(3, i => paper.text_at("left_out.{i}.reason"))
      == ["no_time_left", "no_time_left", "too_few_results"]
  })
}

// ## Every route

// A customer here is a contest with its people.
fn set_up_customer(name: Str) -> Customer {
  (chair, spare) = (sign_up(name), log_in(name))
  (writer, leaver) = (sign_up("{name}-writer"), sign_up("{name}-leaver"))
  contest = create_contest(chair)
  _ = add_writer(chair, contest, writer)
  leavers_seat = add_writer(chair, contest, leaver)
  for person in [chair, writer, leaver] { declare(person, contest, ["{name}ish"]) }
  _ = submit(chair, contest, "{name}ese")

  tested = create_contest(chair)
  _ = add_writer(chair, tested, writer)
  declare(writer, tested, [])
  (kept, declined) = (submit(chair, tested, "{name}ic"), submit(chair, tested, "{name}an"))
  start_testing(chair, tested)
  expect is_testing(writer, tested, kept)
  _ = record(writer, tested, kept, ["{name} guess", "the cat"])
  _ = writer.get("{tested}/assignments/{kept}/result")
  expect is_saved(writer.delete("{tested}/assignments/{declined}"))

  closed = create_contest(chair)
  _ = add_writer(chair, closed, writer)
  second = sign_up("{name}-second")
  _ = add_writer(chair, closed, second)
  for tester in [writer, second] { declare(tester, closed, []) }
  flagged = submit(chair, closed, "{name}i")
  (solved, untested) = (submit(chair, closed, "{name}o"), submit(chair, closed, "{name}u"))
  start_testing(chair, closed)
  for tester in [writer, second] {
    _ = record(tester, closed, flagged, ["{name} slip", "a cat"])
    _ = record(tester, closed, solved)
  }

  close_testing(chair, closed)
  _ = chair.get("{closed}/puzzles/{flagged}/report")
  expect is_saved(resolve(chair, closed, flagged, "accepted"))
  expect is_saved(chair.delete("{closed}/puzzles/{flagged}/flags/1/ruling"))
  _ = resolve(chair, closed, flagged, "dismissed")
  plan = json.object().put("count", 2).put("pinned", [flagged, solved]).put("barred", [untested])
  expect is_saved(chair.put("{closed}/paper/plan", plan.finish()))
  expect is_saved(make_final(chair, closed, [solved, flagged]))
  _ = chair.get("{closed}/paper/questions")
  expect is_saved(chair.delete("{closed}/paper/final"))
  _ = chair.get("{closed}/paper/plan")
  _ = chair.get("{closed}/paper")
  expect carry(chair, closed, flagged, contest).status() == 201
  leave_a_final_paper(chair, [writer, second])
  Customer {
    people: [chair, writer],
    leavers: [
      (spare, spare.new_request("POST", "/logout", "")),
      (leaver, chair.new_request("DELETE", leavers_seat, "")),
    ],
  }
}

fn leave_a_final_paper(chair: TestClient, testers: [TestClient]) {
  contest = create_contest(chair)
  id = submit(chair, contest, "{chair.name}e")
  start_testing(chair, contest)
  for tester in testers {
    _ = add_writer(chair, contest, tester)
    declare(tester, contest, [])
    _ = record(tester, contest, id)
  }

  close_testing(chair, contest)
  expect is_saved(make_final(chair, contest, [id]))
}

test "each route keeps contests apart" {
  set_time_limit(5m)

  // Accounts belong to no contest, so a chair may add any member by name.
  access_test.run(with_server, set_up_customer, [
    :shared_input("POST /contests/:contest/writers", "name"),
  ])
}

test "no sequence of requests breaks a rule, panics or gets a 500" (seed: request_search.Seed) {
  set_time_limit(5m)
  request_search.run(with_server, seed, set_up_customer)
}

// Signing up, with and without a code, and logging out.
import json
import tasks
import server/scenarios {
  Reply, anonymous, as_user, checkpoint, count_writes_containing, kill, send_sigterm,
  set_disk_fault, start,
}
import /src/main { with_server }
import ./support/replies { is_bad_code, is_conflict }
import ./support/steps { log_in, sign_up }

with scenarios

const code = "glottal-stop-2027"

fn with_code(scene: fn()) {
  scenarios.run(main.main, settings: ["JOIN_CODE={code}"], scene)
}

const flo_login = `{"name":"Flo","password":"a long password"}`

// Tries to sign Flo up, with this JSON as her code.
fn join_with_json(value: Str) -> Reply {
  anonymous().post("/join", "{flo_login.trim_suffix("}")},\"code\":{value}}")
}

fn join_with(given: Str?) -> Reply {
  join_with_json(json.quote(given else return anonymous().post("/join", flo_login)))
}

fn signs_in(reply: Reply) -> Bool {
  as_user("Flo").with_login(reply).get("/contests").status() == 200
}

test "signing up takes the code, and an account outlasts a change of it" {
  with_code(() => {
    expect is_bad_code(join_with(none)) and is_bad_code(join_with("Glottal-stop-2027"))
    expect anonymous().post("/login", flo_login).status() == 401
    joined = join_with(code)
    expect signs_in(joined) and is_bad_code(join_with(none))
    expect is_conflict(join_with(code), "taken")

    start(["JOIN_CODE=uvular-trill-2028"])
    expect signs_in(joined) and signs_in(anonymous().post("/login", flo_login))
    expect is_bad_code(join_with(code))
    expect signs_in(
      anonymous().post("/join", "name=gus&password=gus+password&code=uvular-trill-2028", :form)
    )
  })
}

const odd_codes: List<Text> = ["null", "2027", "true", "[]", "\{}", `""`, `"\u0000"`, `"\ud800"`]

test "nothing but the exact code makes an account" {
  with_code(() => {
    for given in [
      " {code}",
      "{code} ",
      "{code}\n",
      "{code}\u{0}",
      "{code}{code}",
      "{code[1..]}",
      "{code[..16]}",
      "a".repeat(65_000),
    ] {
      expect is_bad_code(join_with(given))
    }

    for value in odd_codes + ["[\"{code}\"]"] { expect is_bad_code(join_with_json(value)) }
    for field in ["", "&code", "&code=", "&code=%ff", "&Code={code}"] {
      expect is_bad_code(
        anonymous().post("/join", "name=Flo&password=a+long+password{field}", :form)
      )
    }

    expect signs_in(join_with(code))  // Her name was still free.
  })
}

test "of several who sign up at once, only one with the code gets the name" {
  with_code(() => {
    replies = simulate(
      only: [],
      () => tasks.map_index(3, i => join_with(if i == 0 { "wrong" } else { code })),
    )
    expect is_bad_code(replies[0])
    expect replies[1..].map(reply => reply.status()).sorted() == [200, 409]
  })
}

test "with no code set, any is ignored, and an account outlasts setting one" {
  value = each(odd_codes + [`"anything"`])
  with_server(() => {
    ann = sign_up("ann")
    joined = join_with_json(value)
    start(["JOIN_CODE={code}"])
    expect signs_in(joined) and signs_in(anonymous().post("/login", flo_login))
    expect ann.get("/contests").status() == 200
  })
}

test "the code is in no reply, log line or saved data" {
  scenarios.run(main.main, autostart: false, () => {
    since = checkpoint()
    start(["JOIN_CODE={code}"])
    var replies: List<Reply> = [
      join_with(none),
      join_with("{code}!"),
      join_with_json("[\"{code}\"]"),
      join_with_json(code),
      anonymous().post("/join?code={code}", flo_login),
      anonymous().post("/join", "name=Flo&password=short&code={code}", :form),
    ]

    set_disk_fault(:full)
    replies.push(join_with(code))
    set_disk_fault(:ok)
    for _ in 0..2 { replies.push(join_with(code)) }
    send_sigterm()

    expect not replies.any(reply => reply.contains(code))
    expect since.was_logged("/join") and since.places_reached(code) == []
    expect not since.output().contains(code)
    expect count_writes_containing("Flo") > 0 and count_writes_containing(code) == 0
  })
}

test "a code of 16 bytes is long enough, however few its letters" {
  shortest = each("glottal-stop-027", "ʔʔʔʔʔʔʔʔ", "  glottal stop  ")
  scenarios.run(main.main, settings: ["JOIN_CODE={shortest}"], () => {
    expect is_bad_code(join_with("glottal stop")) and signs_in(join_with(shortest))
  })
}

test "logging out ends just that token, even across a crash" {
  with_server(() => {
    sessions = [sign_up("ann"), log_in("ann")]
    _ = sessions[0].post("/logout", "")
    expect sessions.map(it => it.get("/contests").status()) == [401, 200]
    kill()
    start([])
    expect sessions.map(it => it.get("/contests").status()) == [401, 200]
  })
}

// Adding and removing writers, and declaring their languages.
import json
import server/scenarios { anonymous, as_user }
import /src/main { with_server }
import ./support/replies { is_bad_request, is_chair_only, is_conflict, is_saved }
import ./support/steps { add_writer, create_contest, declare, sign_up }

with scenarios

test "a contest is seen only by those whom its chair adds, until they're removed or leave" {
  with_server(() => {
    (ann, bo, cy) = (sign_up("ann"), sign_up("bo"), sign_up("cy"))
    contest = create_contest(ann)
    expect bo.get(contest).status() == 404
    bos_seat = add_writer(ann, contest, bo)
    expect bo.get(contest).json_at("is_chair") == "false"
    expect is_chair_only(bo.post("{contest}/writers", `{"name":"cy"}`))
    expect is_chair_only(bo.get("{contest}/writers"))

    cys_seat = add_writer(ann, contest, cy)
    expect ann.get("{contest}/writers").int_at("writers.size") == 3
    expect is_chair_only(bo.delete(cys_seat))
    expect is_saved(ann.delete(cys_seat)) and is_saved(bo.delete(bos_seat))
    for gone in [bo, cy] {
      expect gone.get(contest).status() == 404
        and gone.get("/contests").int_at("contests.size") == 0
    }
  })
}

test "a writer is an existing member who is added once, and the chair can't leave" {
  with_server(() => {
    ann = sign_up("ann")
    contest = create_contest(ann)
    expect is_bad_request(ann.post("{contest}/writers", `{"name":"bo"}`), "no_such_member")
    expect is_conflict(ann.post("{contest}/writers", `{"name":"Ann"}`), "already_a_writer")
    id = ann.get("{contest}/writers").text_at("writers.0.id")
    expect is_conflict(ann.delete("{contest}/writers/{id}"), "chair_stays")
  })
}

test "a member is added by whichever name they log in with, even an email address" {
  (name, typed) = each(
    ("bo@example.org", "BO@example.org"),
    ("Bo @ Leiden", "Bo @ Leiden"),
    ("Bø@home", " bØ@HOME "),
    ("Zoë", "zoe\u{308}"),
    ("@bo", "@bo"),
  )
  with_server(() => {
    ann = sign_up("ann")
    contest = create_contest(ann)
    login = json.object().put("name", name).put("password", "a long password").finish()
    expect anonymous().post("/join", login).status() == 200
    bo = as_user("bo").with_login(anonymous().post("/login", login.replace(name, typed)))

    body = json.object().put("name", typed).finish()
    expect ann.post("{contest}/writers", body).status() == 201 and bo.get(contest).status() == 200
    expect is_conflict(ann.post("{contest}/writers", body), "already_a_writer")
    unknown = ann.post("{contest}/writers", `{"name":"nobody@example.org"}`)
    expect is_bad_request(unknown, "no_such_member")
  })
}

test "a writer declares their languages, and the chair sees only that they have" {
  with_server(() => {
    (ann, bo) = (sign_up("ann"), sign_up("bo"))
    contest = create_contest(ann)
    _ = add_writer(ann, contest, bo)
    expect bo.get("{contest}/languages").json_at("languages") == "null"
    expect bo.put("{contest}/languages", each(`{}`, `{"languages":["?"]}`)).status() == 400
    declare(bo, contest, ["Welsh"])
    declare(bo, contest, ["Basque", "Zulu", "Basque"])
    expect bo.get("{contest}/languages").json_at("languages") == `["Basque","Zulu"]`

    roster = ann.get("{contest}/writers")
    expect roster.json_at("writers.0.has_declared") == "false"
    expect roster.json_at("writers.1.has_declared") == "true" and not roster.contains("Basque")
  })
}

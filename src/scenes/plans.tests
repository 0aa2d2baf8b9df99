// Shaping the paper with a plan, and making it final.
import json
import tasks
import server/scenarios { Reply, kill, start }
import /src/main { with_server }
import ./support/cast { Cast, Entry, Given, set_up }
import ./support/replies { is_chair_only, is_conflict, is_saved }
import ./support/steps {
  add_writer, close_testing, create_contest, make_final, remove_writer, resolve, sign_up, submit,
  try_shaping,
}

with scenarios

// Both testers miss `misses` of the two parts, so 0 is easy and 2 is hard. They share a wrong
// answer to Guarani, and only one finishes Hausa.
table Sample | topic: Str       | misses: Int | half_minutes: Int | enjoyment: Int {
  ainu       | "syntax"         | 0           | 40                | 2
  basque     | "number_system"  | 1           | 60                | 3
  cree       | "writing_system" | 2           | 80                | 4
  dyirbal    | "kinship"        | 2           | 220               | 5
  ewe        | "syntax"         | 1           | 100               | 5
  fijian     | "phonology"      | 0           | 51                | 4
  guarani    | "morphology"     | 0           | 90                | 4
  hausa      | "semantics"      | 0           | 20                | 5
}

fn Sample.entry(self) -> Entry {
  first = if self == :guarani { "simba" } else if @misses < 2 { "mbwa" } else { "" }
  (cys, dis) = if @misses == 0 { ("a cat", "a cat") } else { ("wolf", "lion") }
  var results: List<Given> = [
    Given { answers: [first, cys], minutes: @half_minutes / 2, enjoyment: @enjoyment },
    Given { answers: [first, dis], minutes: @half_minutes.ceil_div(2), enjoyment: @enjoyment },
  ]

  if self == :hausa { results.truncate(1) }
  Entry { language: @name, family: @name, topic: @topic, results }
}

fn samples() -> List<Entry> { Sample.all.map(it => it.entry()) }

fn Cast.id_of(self, sample: Sample) -> Text { @ids[Int(sample)] }

fn Cast.plan(self, count: Int? = none, pinned: [Sample] = [], barred: [Sample] = []) -> Reply {
  body = json.object()
    .put("count", count)
    .put("pinned", pinned.map(it => @id_of(it)))
    .put("barred", barred.map(it => @id_of(it)))
  @ann.put("{@contest}/paper/plan", body.finish())
}

fn Cast.dismiss_flag(self) -> Reply { resolve(@ann, @contest, @id_of(:guarani), "dismissed") }

fn Cast.reopen_flag(self) -> Reply {
  @ann.delete("{@contest}/puzzles/{@id_of(:guarani)}/flags/1/ruling")
}

const empty_plan = `{"count":null,"pinned":[],"barred":[]}`

test "a contest starts with the empty plan, and a saved plan reads back as it was given" {
  with_server(() => {
    it = set_up(:closed, samples())
    expect it.get("paper/plan").body == empty_plan
    expect it.selected() == "ainu fijian basque ewe cree in 165.5"
    expect it.left_out("no_time_left") == "dyirbal"

    expect is_saved(it.plan(200, [:ewe, :ainu], [:hausa, :cree]))
    kill()
    start([])
    expect it.get("paper/plan").body
      == json.object()
        .put("count", 200)
        .put("pinned", [it.id_of(:ewe), it.id_of(:ainu)])
        .put("barred", [it.id_of(:hausa), it.id_of(:cree)])
        .finish()
    expect is_saved(it.ann.put("{it.contest}/paper/plan", `{}`))
    expect it.get("paper/plan").body == empty_plan
  })
}

test "only the chair shapes the paper, and only after closing" {
  with_server(() => {
    Cast { ann, cy, contest, .. } = set_up(:testing)
    for reply in try_shaping(ann, contest) { expect is_conflict(reply, "wrong_phase") }
    close_testing(ann, contest)
    for reply in try_shaping(cy, contest) { expect is_chair_only(reply) }
    for reply in try_shaping(sign_up("eve"), contest) { expect reply.status() == 404 }
  })
}

test "the paper is the best mix that meets the plan" {
  with_server(() => {
    it = set_up(:closed, samples())
    expect is_saved(it.plan(3)) and it.selected() == "fijian ewe cree in 115.5"
    expect it.left_out("no_place_left") == "ainu basque dyirbal"
    expect it.left_out("unresolved_flag") == "guarani" and it.left_out("too_few_results") == "hausa"

    expect is_saved(it.plan(3, barred: [:fijian, :hausa]))
    expect it.selected() == "ainu basque dyirbal in 160" and it.left_out("barred") == "fijian hausa"

    expect is_saved(it.plan(pinned: [:dyirbal]))
    expect it.selected() == "fijian basque dyirbal in 165.5"
    expect it.left_out("no_time_left") == "ainu cree ewe"
  })
}

test "an invalid plan is refused, and the old one stays" {
  with_server(() => {
    it = set_up(:closed, samples())
    foreign = submit(it.ann, create_contest(it.ann), "Zulu")
    expect is_saved(it.plan(3))
    for reply in [
      it.plan(0),
      it.plan(201),
      it.plan(pinned: [:ainu, :ainu]),
      it.plan(barred: [:ainu, :ainu]),
      it.plan(pinned: [:ainu], barred: [:ainu]),
      it.plan(1, [:ainu, :cree]),
      it.ann.put("{it.contest}/paper/plan", json.object().put("barred", [foreign]).finish()),
      it.ann.put("{it.contest}/paper/plan", json.object().put("pinned", [foreign]).finish()),
      it.ann.put(
        "{it.contest}/paper/plan",
        json.object().put("pinned", ["a".repeat(60_000)]).finish(),
      ),
    ] {
      expect reply.status() == 400
    }

    expect it.get("paper/plan").body == `{"count":3,"pinned":[],"barred":[]}`
  })
}

test "a plan that no paper meets is saved, and the paper's refusal says why" {
  with_server(() => {
    it = set_up(:closed, samples())
    expect is_saved(it.plan(7, [:guarani]))
    expect is_conflict(it.get("paper"), "pinned_not_ready", it.id_of(:guarani))
    expect is_saved(it.plan(pinned: [:ainu, :hausa, :guarani]))
    expect is_conflict(it.get("paper"), "pinned_not_ready", it.id_of(:hausa))
    expect is_saved(it.plan(7)) and is_conflict(it.get("paper"), "too_few_puzzles")
    expect is_saved(it.plan(pinned: [:cree, :dyirbal, :ewe]))
    expect is_conflict(it.get("paper"), "over_time", " 200 ")
    expect is_saved(it.plan(6)) and is_conflict(it.get("paper"), "over_time", " 275.5 ")
    expect is_saved(it.set_minutes(275)) and is_conflict(it.get("paper"), "over_time", " 275.5 ")
    expect is_saved(it.set_minutes(276))
    expect it.selected() == "ainu fijian basque ewe cree dyirbal in 275.5"
  })
}

// ## The final paper

fn Cast.make_final(self, puzzles: [Sample]) -> Reply {
  make_final(@ann, @contest, puzzles.map(it => @id_of(it)))
}

fn Cast.reopen_paper(self) -> Reply { @ann.delete("{@contest}/paper/final") }
fn Cast.is_final(self) -> Bool { json.parse(@get("paper").body).at("is_final").bool() }

test "only the puzzles that are proposed can be made final, once each" {
  with_server(() => {
    it = set_up(:closed, samples())
    expect is_saved(it.plan(3)) and it.make_final([]).status() == 400
    expect it.make_final([:cree, :fijian, :ewe, :ewe]).status() == 400
    expect is_conflict(it.make_final([:cree, :fijian]), "paper_changed")
    expect is_conflict(it.make_final([:cree, :fijian, :ewe, :ainu]), "paper_changed")
    expect is_conflict(it.ann.put("{it.contest}/paper/final", `{"puzzles":[""]}`), "paper_changed")
    expect is_saved(it.plan(7)) and is_conflict(it.make_final([:cree]), "too_few_puzzles")
    expect is_saved(it.plan(6)) and is_conflict(it.make_final([:cree]), "over_time", " 275.5 ")
  })
}

test "a paper isn't made final once a longer contest or a reopened flag has changed it" {
  with_server(() => {
    it = set_up(:closed, samples())
    expect is_saved(it.plan(3, [:guarani])) and is_saved(it.dismiss_flag())
    expect it.selected() == "fijian guarani cree in 110.5"
    expect is_saved(it.set_minutes(181))
    expect is_conflict(it.make_final([:fijian, :guarani, :cree]), "paper_changed")
    expect it.selected() == "fijian guarani dyirbal in 180.5" and not it.is_final()
    expect is_saved(it.reopen_flag())
    for reply in [it.get("paper"), it.make_final([:fijian, :guarani, :dyirbal])] {
      expect is_conflict(reply, "pinned_not_ready", it.id_of(:guarani))
    }
  })
}

test "a final paper keeps the chair's order, and outlasts other requests and a crash" {
  with_server(() => {
    it = set_up(:closed, samples())
    expect is_saved(it.plan(3)) and is_conflict(it.get("paper/questions"), "paper_not_final")
    expect is_saved(it.make_final([:cree, :fijian, :ewe]))
    expect it.selected() == "cree fijian ewe in 115.5" and it.is_final()
    expect it.left_out("no_place_left") == "ainu basque dyirbal"
    (paper, questions) = (it.get("paper").body, it.get("paper/questions").body)
    for reply in [
      it.plan(4),
      it.set_minutes(100),
      it.ann.patch(it.contest, `{"title":"Other"}`),
      it.dismiss_flag(),
      it.reopen_flag(),
      it.make_final([:cree, :fijian, :ewe]),
      it.make_final([:ainu]),
    ] {
      expect is_conflict(reply, "paper_is_final")
    }

    expect it.ann.put("{it.contest}/paper/plan", `{"pinned":["unknown"]}`).status() == 400
    expect is_chair_only(it.cy.patch(it.contest, `{"minutes":100}`))
    expect resolve(it.ann, it.contest, it.id_of(:guarani), "dismissed", flag: 2).status() == 404

    _ = add_writer(it.ann, it.contest, sign_up("eve"))
    remove_writer(it.ann, it.contest, it.bo)
    kill()
    start([])
    expect it.get("paper").body == paper and it.get("paper/questions").body == questions
  })
}

test "the students' copy numbers the final puzzles, and has only what their testers saw" {
  with_server(() => {
    it = set_up(:closed, samples())
    expect is_saved(it.plan(3)) and is_saved(it.make_final([:cree, :fijian, :ewe]))
    puzzles = [(1, "cree"), (2, "fijian"), (3, "ewe")].map(((number, name)) => {
      json.object()
        .put("number", number)
        .put("title", name)
        .put("languages", [name])
        .put("statement", "The data for {name}")
        .put("questions", ["Translate: dog", "Translate: paka"])
        .finish()
    })

    expect it.get("paper/questions").body
      == `{"title":"ann's olympiad","minutes":180,"puzzles":[` + puzzles.join(",") + "]}"
  })
}

test "reopening a final paper makes it a proposal again, and keeps the plan" {
  with_server(() => {
    it = set_up(:closed, samples())
    expect is_saved(it.plan(3)) and is_saved(it.make_final([:cree, :fijian, :ewe]))
    for _ in 0..2 { expect is_saved(it.reopen_paper()) }
    kill()
    start([])
    expect it.selected() == "fijian ewe cree in 115.5" and not it.is_final()
    expect is_conflict(it.get("paper/questions"), "paper_not_final")
    expect it.get("paper/plan").int_at("count") == 3 and is_saved(it.dismiss_flag())
  })
}

test "a retry of making the paper final gets its first reply, whatever has happened since" {
  with_server(() => {
    it = set_up(:closed, samples())
    keyed = Cast { ..it, ann: it.ann.with_header("idempotency-key", "k") }
    expect is_saved(it.plan(3))
    for _ in 0..2 { expect is_saved(keyed.make_final([:cree, :fijian, :ewe])) }
    expect is_saved(it.reopen_paper()) and is_saved(it.plan(7))
    expect is_saved(keyed.make_final([:cree, :fijian, :ewe]))
    expect is_conflict(it.get("paper"), "too_few_puzzles")
  })
}

type Rival = reopens_flag | shortens | bars | reorders | renames

test "a change that's sent just as the paper is made final can't spoil it" {
  set_time_limit(5m)
  rival = each(Rival.all)
  with_server(() => {
    it = set_up(:closed, samples())
    expect is_saved(it.plan(3, [:guarani])) and is_saved(it.dismiss_flag())
    replies = simulate(only: [], () => tasks.map_index(2, i => match rival {
      _ if i == 0 => it.make_final([:cree, :guarani, :fijian])
      :reopens_flag => it.reopen_flag()
      :shortens => it.set_minutes(100)
      :bars => it.plan(3, barred: [:cree])
      :reorders => it.make_final([:fijian, :cree, :guarani])
      :renames => it.ann.patch(it.contest, `{"title":"Other"}`)
    }))

    if is_saved(replies[0]) {
      expect it.selected() == "cree guarani fijian in 110.5" and it.is_final()
      expect is_conflict(replies[1], "paper_is_final")
        or (rival == :renames and is_saved(replies[1]))
    } else {
      expect replies[0].status() == 409 and is_saved(replies[1]) and rival != :renames
    }
  })
}

// Submitting, revising and withdrawing puzzles.
import server/scenarios
import /src/main { with_server }
import ./support/cast { Cast, set_up }
import ./support/replies { is_saved }
import ./support/steps { add_writer, puzzle_json, sign_up, submit }

with scenarios

test "only its author reads, revises or withdraws a puzzle, and the chair sees just its title" {
  with_server(() => {
    Cast { ann, cy, contest, .. } = set_up(:collecting, [])
    eve = sign_up("eve")  // An author needn't have declared.
    _ = add_writer(ann, contest, eve)
    puzzle = "{contest}/puzzles/{submit(eve, contest, "Swahili")}"
    revised = puzzle_json("Pets", "Swahili")
    for other in [ann, cy] {
      expect other.get(puzzle).status() == 404
      expect other.put(puzzle, revised).status() == 404 and other.delete(puzzle).status() == 404
    }

    expect is_saved(eve.put(puzzle, revised))
    expect eve.get(puzzle).json_at("parts.1.answers") == `["the cat","a cat"]`
    expect eve.get("{contest}/puzzles").json_at("puzzles.0.is_mine") == "true"
    expect ann.get("{contest}/puzzles").text_at("puzzles.0.title") == "Pets"
    expect cy.get("{contest}/puzzles").int_at("puzzles.size") == 0
    expect is_saved(eve.delete(puzzle)) and eve.get(puzzle).status() == 404
  })
}

test "a puzzle needs a language, a known topic and an answer to each part" {
  with_server(() => {
    Cast { ann, contest, .. } = set_up(:collecting)
    for (good, bad) in [
      (`["Swahili"]`, "[]"),
      ("syntax", "cookery"),
      (`["mbwa"]`, "[]"),
      (`["mbwa"]`, `[" . "]`),
      (`["mbwa"]`, `["\u200b"]`),
    ] {
      body = puzzle_json("Pets", "Swahili").replace(good, bad)
      expect ann.post("{contest}/puzzles", body).status() == 400
    }
  })
}

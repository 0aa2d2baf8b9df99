// Which answers are right, and which wrong ones are shared.
import server/scenarios
import /src/main { with_server }
import ./support/cast { Cast, Entry, Given, set_up }
import ./support/steps { parts_json }

with scenarios

// A puzzle of one part, with a result for each of the `given` answers.
fn word(answer: Str, given: [Str], is_case_sensitive: Bool = false) -> Entry {
  results = given.map(it => Given { answers: [it] })
  Entry { parts: parts_json([answer], is_case_sensitive), results }
}

fn Cast.solved_by(self, part: Int = 0) -> Int {
  @report().int_at("measures.parts.{part}.solved_by")
}

fn Cast.has_no_flags(self) -> Bool { @report().json_at("flags") == "[]" }

// The only flag is this answer, which two testers gave to the first part. It keeps the puzzle out.
fn Cast.is_held_back_by(self, answer: Str) -> Bool {
  flags = `[{"flag":1,"part":1,"answer":"` + answer + `","testers":2,"ruling":null}]`
  @report().json_at("flags") == flags
    and @get("paper").text_at("left_out.0.reason") == "unresolved_flag"
}

// ## Right answers

test "an answer is right in any style of apostrophe, and is read back as it was typed" {
  with_server(() => {
    it = set_up(:closed, [word("ʻaʻole", ["'a'ole", "‘a’ole"])])
    expect it.solved_by() == 2
    expect it.report().text_at("measures.level") == "easy" and it.has_no_flags()
    expect it.answers_in_paper() == `["ʻaʻole"]`
    expect it.result_of(it.di).text_at("answers.0") == "‘a’ole"
  })
}

test "invisible marks don't make a right answer wrong, or a blank into an answer" {
  with_server(() => {
    it = set_up(:closed, [word("vi\u{ad}ti", ["viti", "\u{feff}viti", "\u{200b}", "\u{200b}"])])
    expect it.solved_by() == 2 and it.has_no_flags()
  })
}

test "an equation is right however it's spaced, even in a case-sensitive part" {
  with_server(() => {
    it = set_up(:closed, [
      word("3 × 4 + 1 = 13; B", ["3×4+1=13;B", "3 ×4+ 1 =13 ; B."], is_case_sensitive: true),
    ])
    expect it.solved_by() == 2 and it.has_no_flags()
    expect it.answers_in_paper() == `["3 × 4 + 1 = 13; B"]`
  })
}

// ## Shared wrong answers

test "a wrong answer is shared in any style of apostrophe, and holds its puzzle back" {
  with_server(() => {
    it = set_up(:closed, [word("hale", ["'aina", "‘aina"])])
    expect it.is_held_back_by("'aina")
  })
}

test "an apostrophe has no case, even in a case-sensitive part" {
  with_server(() => {
    it = set_up(:closed, [word("Kꞌa", ["K'a", "KꞋa", "k‘a", "kʻa"], is_case_sensitive: true)])
    expect it.solved_by() == 2
    expect it.is_held_back_by("k'a")
  })
}

test "a wrong answer is shared even if it was pasted with invisible marks" {
  with_server(() => {
    it = set_up(:closed, [word("viti", ["wati", "\u{200f}wati.\u{200e}"])])
    expect it.is_held_back_by("wati")
    expect it.result_of(it.di).text_at("answers.0") == "\u{200f}wati.\u{200e}"
  })
}

test "a wrong list is shared however it's spaced, and holds its puzzle back" {
  with_server(() => {
    it = set_up(:closed, [word("1C, 2A, 3B", ["1A, 2C, 3B", "1a,2c ,3b"])])
    expect it.is_held_back_by("1a,2c,3b")
    expect it.result_of(it.di).text_at("answers.0") == "1a,2c ,3b"
  })
}

// ## Differences that count

test "a mark that only looks like an apostrophe counts" {
  with_server(() => {
    it = set_up(:closed, [word("ʿayn", ["ʿayn", "ʾayn", "'ayn", "ayn"])])
    expect it.solved_by() == 1 and it.has_no_flags()
  })
}

test "a list's marks count, and so do its other word breaks" {
  with_server(() => {
    it = set_up(:closed, [word("ka na, mi", ["kana, mi", "ka na mi", "ka na; mi"])])
    expect it.solved_by() == 0 and it.has_no_flags()
  })
}

test "ignoring case doesn't take one word for another" {
  with_server(() => {
    parts = parts_json(["ἡμέρᾳ", "in Maßen", "λόγος", "ᾠδή"])
    results: List<Given> = [
      Given { answers: ["ἡμέραι", "in Massen", "ΛΌΓΟΣ", "ᾨδή"] },
      Given { answers: ["Ἡμέραι", "IN MAẞEN", "λόγος", "ᾠδή"] },
    ]

    it = set_up(:closed, [Entry { parts, results }])
    expect List.filled_by(4, part => it.solved_by(part)) == [0, 1, 2, 2]
    expect it.report().text_at("measures.level") == "medium" and it.is_held_back_by("ἡμέραι")
  })
}

test "where case is ignored, I is the capital of i and not of the dotless ı" {
  with_server(() => {
    it = set_up(:closed, [word("ılık", ["ILIK", "ilik", "ılık."])])
    expect it.solved_by() == 1 and it.is_held_back_by("ilik")
  })
}

// Starts the built server on data that its earlier versions saved. Each folder in saved_data/ is
// named for its layout's number in saved/, and for what it's kept to test. Ann chairs every contest
// in them, and each section below says what else its folder holds.
import exec
import io
import json
import web
import ./support/calls { check, conflict, crash_and_restart, log_in, read, start, stop }
import ./support/contests { Contest, Result }

const empty_plan = `{"count":null,"pinned":[],"barred":[]}`

// A contest that was saved, with its first puzzle.
data Saved { title: Text, contest: Contest, puzzle_id: Text }

fn find_contest(chair: web.Client, title: Str) -> Contest {
  list = read(chair, "/contests")
  found = list.at("contests").items().first_where(it => it.at("title").as_text() == title)
    else panic("a contest was lost")
  Contest { chair, id: found.at("id").text() }
}

fn find(chair: web.Client, title: Str) -> Saved {
  contest = find_contest(chair, title)
  Saved { title, contest, puzzle_id: contest.puzzle_list().at("puzzles").item(0).at("id").text() }
}

fn Saved.record(self, tester: web.Client, answer: Str) {
  @contest.record(tester, @puzzle_id, Result { answers: [answer] })
}

fn Saved.answers_of(self, tester: web.Client) -> Text {
  read(tester, "/contests/{@contest.id}/assignments/{@puzzle_id}/result").at("answers").json()
}

fn Saved.is_tested_by(self, tester: web.Client) -> Bool {
  @contest.assigned_ids(tester) == [@puzzle_id]
}

// These two are about the first flag.
fn Saved.rule(self, verdict: Str) { @contest.rule(@puzzle_id, 1, verdict, "Anew") }
fn Saved.reopen_flag(self) { @contest.reopen_flag(@puzzle_id, 1) }

// Compares a summary of the report and the paper.
fn Saved.shows(self, expected: Str) {
  report = @contest.report(@puzzle_id)
  measures = report.at("measures")
  var summary = if measures.json() == "null" {
    "{report.at("results").int()} unmeasured; "
  } else {
    "solved by {measures.at("parts").item(0).at("solved_by").int()}; "
  }

  for flag in report.at("flags").items() {
    summary.add("{flag.at("testers").int()} gave {flag.at("answer").text()}")
    ruling = flag.at("ruling")
    if ruling.json() != "null" {
      summary.add(", {ruling.at("verdict").text()} ({ruling.at("reason").text()})")
    }

    summary.add("; ")
  }

  paper = @contest.paper()
  for it in paper.at("left_out").items() { summary.add(it.at("reason").text()) }
  for it in paper.at("selected").items() {
    summary.add("selected {it.at("puzzle").at("parts").item(0).at("answers").json()}")
  }

  if summary != expected { Console.print("{@title}: {summary}\nexpected: {expected}") }
  check(summary == expected, "a saved contest is marked wrongly")
}

// ## Styled apostrophes

// An answer's key may have a styled apostrophe. Ann wrote each contest's one puzzle, of one part,
// and its testers are tester1 and up. Its answer is "hale" unless a check says otherwise. Two
// testers gave each flagged answer, and a ruling's reason is "About" and that answer.
const styled_apostrophes = embed "saved_data/0001_styled_apostrophes/"

fn check_apostrophes_in_open_contests(ann: web.Client) {
  (first, second) = (log_in("tester1"), log_in("tester2"))

  // The answer is ʻaʻole.
  collecting = find(ann, "collecting")
  collecting.contest.start_testing()
  collecting.record(first, "'a'ole")
  collecting.record(second, "‘a’ole")
  collecting.contest.close_testing()
  collecting.shows(`solved by 2; selected ["ʻaʻole"]`)

  testing = find(ann, "testing")
  check(testing.answers_of(first) == `["‘aina"]`, "an answer isn't as it was typed")
  testing.record(second, "ʻaina")
  testing.contest.close_testing()
  testing.shows("solved by 0; 2 gave 'aina; unresolved_flag")
}

fn check_apostrophes_in_closed_contests(ann: web.Client) {
  // One tester gave 'aina, and one ‘aina.
  find(ann, "unflagged").shows("solved by 0; 2 gave 'aina; unresolved_flag")

  // Each of these had a flag for 'aina and another for ‘aina.
  find(ann, "both dismissed")
    .shows(`solved by 0; 4 gave 'aina, dismissed (About 'aina); selected ["hale"]`)
  find(ann, "both accepted")
    .shows(`solved by 4; 4 gave 'aina, accepted (About 'aina); selected ["hale","'aina"]`)
  find(ann, "one ruling")
    .shows(`solved by 4; 4 gave 'aina, accepted (About ‘aina); selected ["hale","'aina"]`)
  find(ann, "disputed").shows("solved by 0; 4 gave 'aina; unresolved_flag")

  // So did these, whose answer is ʻaina. In both ‘aina was accepted, and in one 'aina was
  // dismissed.
  for title in ["now right", "accepted and now right"] {
    find(ann, title).shows(`solved by 4; selected ["ʻaina"]`)
  }

  // The second of three was accepted, and the others dismissed.
  find(ann, "three flags").shows("solved by 0; 6 gave 'aina; unresolved_flag")

  // Testers typed "‘a..", "ŉ" and "b".
  find(ann, "odd keys").shows(
    "solved by 6; 2 gave 'a., accepted (About ‘a.); "
      + "2 gave 'n, accepted (About ʼn); 2 gave b, accepted (About b); "
      + `selected ["hale","‘a..","ŉ","b"]`
  )

  find(ann, "case-sensitive").shows(
    "solved by 2; 2 gave K'a, accepted (About KꞋa); "
      + `2 gave k'a, dismissed (About kꞌa); selected ["hale","KꞋa"]`
  )
}

fn start_on(files: [(Str, [u8])]) -> exec.Child {
  io.make_folders("data")
  for (name, bytes) in files { io.save("data/{name}", bytes) }
  start()
}

fn stop_and_clear(server: exec.Child) {
  stop(server)
  io.remove_tree("data")
}

fn upgrade_styled_apostrophes() {
  var server = start_on(styled_apostrophes)
  ann = log_in("ann")
  check_apostrophes_in_closed_contests(ann)
  crash_and_restart(edit server)
  check_apostrophes_in_closed_contests(ann)
  check_apostrophes_in_open_contests(ann)

  // Reopening a flag removes all of its old rulings, and no others.
  for title in ["both dismissed", "one ruling", "case-sensitive"] { find(ann, title).reopen_flag() }

  // A new ruling replaces them all.
  for title in ["both accepted", "disputed"] { find(ann, title).rule("dismissed") }

  crash_and_restart(edit server)
  for title in ["both dismissed", "one ruling"] {
    find(ann, title).shows("solved by 0; 4 gave 'aina; unresolved_flag")
  }

  find(ann, "case-sensitive")
    .shows("solved by 0; 2 gave K'a; 2 gave k'a, dismissed (About kꞌa); unresolved_flag")
  for title in ["both accepted", "disputed"] {
    find(ann, title).shows(`solved by 0; 4 gave 'aina, dismissed (Anew); selected ["hale"]`)
  }

  stop_and_clear(server)
}

// ## Invisible characters and marked letters

// An answer's key may have an invisible character, and a name's may have a letter such as ʈ. Ann
// wrote each contest's one puzzle, of one part, and its testers are tester1 and up. Its answer is
// "hale" unless a check says otherwise.
const invisibles_and_marked_letters = embed "saved_data/0004_invisibles_and_marked_letters/"

// Both puzzles are in Maraʈhi. The first two testers solved them, though the first had declared
// Marathi. The third came too late for a place.
fn check_known_languages(ann: web.Client) {
  testing = find(ann, "known, testing")
  testers = List.filled_by(3, i => testing.is_tested_by(log_in("tester{i + 1}")))
  check(testers == [false, true, true], "a tester who knows the language wasn't replaced")
  testing.contest.close_testing()
  testing.shows("1 unmeasured; too_few_results")

  find(ann, "known, closed").shows(`solved by 2; selected ["hale"]`)
}

// In these comments, _ is an invisible character.
fn check_invisible_characters(ann: web.Client) {
  // One tester gave "Aina", and one "_AINA._".
  find(ann, "unflagged").shows("solved by 0; 2 gave aina; unresolved_flag")

  // The answer is "ha_le", so "hale" was flagged, and then dismissed.
  find(ann, "now right").shows("solved by 2; selected [\"ha\u{ad}le\"]")

  // "aina" and "aina._" were flagged, and the second was accepted.
  one_ruling = find(ann, "one ruling")
  one_ruling.shows(`solved by 4; 4 gave aina, accepted (Earlier); selected ["hale","aina"]`)
  one_ruling.reopen_flag()
  one_ruling.shows("solved by 0; 4 gave aina; unresolved_flag")

  // "aina" was dismissed, and "aina_" accepted.
  find(ann, "disputed").shows("solved by 0; 4 gave aina; unresolved_flag")

  // Testers gave "" or "_", which was accepted in the first, and is the answer in the second.
  find(ann, "blank accepted").shows("solved by 0; too_few_results")
  find(ann, "blank listed").shows("solved by 0; too_few_results")
}

fn upgrade_invisibles_and_marked_letters() {
  server = start_on(invisibles_and_marked_letters)
  ann = log_in("ann")
  check_known_languages(ann)
  check_invisible_characters(ann)
  stop_and_clear(server)
}

// ## Two contests to mend at one start

// Both are in testing, and Ann wrote each one's puzzle, in Maraʈhi. Bo and Cy gave results for
// each, though Bo had declared Marathi.
const two_contests_to_mend = embed "saved_data/0004_two_contests_to_mend/"

fn upgrade_two_contests_to_mend() {
  server = start_on(two_contests_to_mend)
  (ann, bo, cy) = (log_in("ann"), log_in("bo"), log_in("cy"))
  for title in ["first", "second"] {
    saved = find(ann, title)
    check(not saved.is_tested_by(bo), "a tester who knows the language kept the puzzle")
    check(saved.is_tested_by(cy), "another tester lost the puzzle")
    listed = saved.contest.puzzle_list()
    check(listed.at("puzzles").item(0).at("results").int() == 1, "just one result should be left")
  }

  stop_and_clear(server)
}

// ## Spaces at marks

// An answer's key may have a space beside a mark such as a comma. Ann wrote each contest's one
// puzzle, of one part, and its testers are tester1 and up.
const spaces_at_marks = embed "saved_data/0006_spaces_at_marks/"

fn check_spaces_in_open_contests(ann: web.Client) {
  (first, second) = (log_in("tester1"), log_in("tester2"))

  // Its part is case-sensitive.
  collecting = find(ann, "collecting")
  collecting.contest.start_testing()
  collecting.record(first, "3×4+1=13;B")
  collecting.record(second, "3×4+1=13;b")
  collecting.contest.close_testing()
  collecting.shows(`solved by 1; selected ["3 × 4 + 1 = 13; B"]`)

  // The answer is "1C, 2A, 3B".
  testing = find(ann, "testing")
  check(testing.answers_of(first) == `["1A, 2C, 3B"]`, "an answer isn't as it was typed")
  testing.record(second, "1a,2c ,3b")
  testing.contest.close_testing()
  testing.shows("solved by 0; 2 gave 1a,2c,3b; unresolved_flag")
}

fn check_spaces_in_closed_contests(ann: web.Client) {
  // One tester gave "1A, 2C, 3B", and one "1a,2c ,3b".
  find(ann, "unflagged").shows("solved by 0; 2 gave 1a,2c,3b; unresolved_flag")

  // Each of these had a flag for "a, b" and another for "a,b". The answer is "b, a".
  find(ann, "both dismissed")
    .shows(`solved by 0; 4 gave a,b, dismissed (About a, b); selected ["b, a"]`)
  find(ann, "disputed").shows("solved by 0; 4 gave a,b; unresolved_flag")
  find(ann, "one ruling")
    .shows(`solved by 4; 4 gave a,b, accepted (About a, b); selected ["b, a","a, b"]`)

  // So did this, where the first was accepted and the second dismissed.
  find(ann, "now right").shows(`solved by 4; selected ["a ,b"]`)

  // Its part is case-sensitive, and testers typed "A + b.." and "a + b".
  find(ann, "odd keys").shows(
    "solved by 2; 2 gave A+b., accepted (About A + b.); "
      + `2 gave a+b, dismissed (About a + b); selected ["b, a","A + b.."]`
  )
}

fn upgrade_spaces_at_marks() {
  var server = start_on(spaces_at_marks)
  ann = log_in("ann")
  check_spaces_in_closed_contests(ann)
  check_spaces_in_open_contests(ann)

  find(ann, "both dismissed").reopen_flag()
  find(ann, "disputed").rule("accepted")
  crash_and_restart(edit server)
  find(ann, "both dismissed").shows("solved by 0; 4 gave a,b; unresolved_flag")
  find(ann, "disputed").shows(`solved by 4; 4 gave a,b, accepted (Anew); selected ["b, a","a, b"]`)
  stop_and_clear(server)
}

// ## Before plans

// The one contest has closed. Ann wrote its eight puzzles, which are like those of `Sample` in
// src/scenes/plans.tests, except that every result for Cree and Dyirbal is all blank.
const before_plans = embed "saved_data/0007_before_plans/"

fn upgrade_before_plans() {
  server = start_on(before_plans)
  contest = find_contest(log_in("ann"), "eight puzzles")
  check(contest.plan().root().json() == empty_plan, "the plan isn't empty")

  paper = contest.paper()
  titles = paper.at("selected").items().map(it => it.at("puzzle").at("title").text())
  check(titles.join(" ") == "Ainu Fijian Basque Ewe", "the paper has changed")
  check(paper.at("total_median_minutes").json() == "125.5", "the total has changed")
  check(not paper.at("is_final").bool(), "the paper is final")
  reasons =
    paper.at("left_out").items().map(it => "{it.at("title").text()} {it.at("reason").text()}")
  for title in ["Cree", "Dyirbal"] {
    check(reasons.has("{title} too_few_results"), "a puzzle that nobody answered qualifies")
  }

  stop_and_clear(server)
}

// ## Before carrying

// Old has closed, and New is collecting and has no puzzles. Bo wrote Old's one puzzle, whose answer
// is "kamuy". Cy and Di gave "kamui", and Ann accepted that.
const before_carrying = embed "saved_data/0008_before_carrying/"

fn upgrade_before_carrying() {
  var server = start_on(before_carrying)
  (ann, bo, cy) = (log_in("ann"), log_in("bo"), log_in("cy"))
  (past, next) = (find(ann, "Old"), find_contest(ann, "New"))
  id = past.contest.carry(past.puzzle_id, next)
  check(id != past.puzzle_id, "the copy's id isn't new")
  crash_and_restart(edit server)

  path: Url = "/contests/{next.id}/puzzles/{id}"
  original = read(bo, "/contests/{past.contest.id}/puzzles/{past.puzzle_id}")
  carried = read(bo, path)
  check(
    carried.root().json() == original.root().json().replace(past.puzzle_id, id),
    "the copy differs",
  )
  check(
    carried.at("parts").item(0).at("answers").json() == `["kamuy"]`,
    "the copy has other answers",
  )
  check(cy.send(path, web.Request {}).status() == 404, "another writer can read the copy")
  for (reader, is_mine) in [(bo, true), (ann, false)] {
    line = json.object()
      .put("id", id)
      .put("title", "Ainu")
      .put("is_mine", is_mine)
      .put("testers", 0)
      .put("results", 0)
    listed = read(reader, "/contests/{next.id}/puzzles")
    check(listed.at("puzzles").json() == "[{line.finish()}]", "the copy is listed wrongly")
  }

  past.shows(`solved by 2; 2 gave kamui, accepted (Earlier); selected ["kamuy","kamui"]`)
  stop_and_clear(server)
}

// ## Folded case and final papers

// Where case is ignored, an answer's key has ss for ß, and ι for an iota subscript. Names have no
// pieces, and papers were made final while a blank result counted at its own time. Bo wrote the
// puzzles, whose testers are Cy, Di and Ed. An answer is "x" unless a check says otherwise.
const folded_case_and_final_papers = embed "saved_data/0009_folded_case_and_final_papers/"

// Cy and Di solved each puzzle. He had declared "Welsh (basic)" where it's in Welsh, and Swahili
// where it's in "Swahili (Kiswahili)".
fn check_pieces_of_names(ann: web.Client) {
  (cy, di) = (log_in("cy"), log_in("di"))
  for title in ["piece declared", "piece of the puzzle"] {
    saved = find(ann, title)
    check(not saved.is_tested_by(cy), "a tester who knows the language kept the puzzle")
    check(saved.is_tested_by(di), "another tester lost the puzzle")
    saved.contest.close_testing()
    saved.shows("1 unmeasured; too_few_results")
  }

  find(ann, "piece, closed").shows(`solved by 2; selected ["x"]`)
}

fn check_member_named_by_address(ann: web.Client) {
  contest = find_contest(ann, "piece, closed")
  contest.add_writer("BO@example.org")
  _ = read(log_in("bo@example.org"), "/contests/{contest.id}")
}

fn check_saved_answers(ann: web.Client) {
  // The answer is "Maße", and Cy gave "Masse".
  testing = find(ann, "testing")
  testing.record(log_in("di"), "MASSE")
  testing.contest.close_testing()
  testing.shows("solved by 0; 2 gave masse; unresolved_flag")

  // The answer is "straße".
  find(ann, "case-sensitive")
    .shows(`solved by 3; 2 gave Straße, accepted (Earlier); selected ["straße","Straße"]`)
}

// Ann had accepted each flag.
fn check_saved_rulings(ann: web.Client) {
  // All three gave "Straße" to the first part, and they gave "Maße", "Maße" and "Masse" to the
  // second.
  two = find(ann, "two flags")
  two.shows("solved by 3; 3 gave straße, accepted (Earlier); 2 gave maße; unresolved_flag")
  report = two.contest.report(two.puzzle_id)
  check(report.at("measures").at("parts").item(1).at("solved_by").int() == 0, "a ruling stayed")

  // They gave "Masse", "Masse" and "Maße", so the new flag has the very key that was ruled on.
  find(ann, "split").shows("solved by 0; 2 gave masse; unresolved_flag")

  reordered = find_contest(ann, "reordered").paper().at("selected").item(1).json()
  check(reordered.contains(`"answers":["x","τῇ ἡμέρᾳ"]`), "a final paper misspells an answer")
}

fn Saved.check_outdated(self) {
  Contest { chair, id } = @contest
  paths: List<Url> = ["/contests/{id}/paper", "/contests/{id}/paper/questions"]
  for path in paths {
    check(conflict(chair, "GET", path) == "paper_outdated", "a paper isn't outdated")
  }

  amending = conflict(chair, "PATCH", "/contests/{id}", `{"minutes":500}`)
  check(amending == "paper_is_final", "an outdated paper isn't final")
}

fn Saved.check_final(self, titles: List<Text>, total_minutes: Int) {
  paper = @contest.paper()
  check(paper.at("is_final").bool(), "a paper was reopened")
  check(paper.at("total_median_minutes").int() == total_minutes, "a final paper's total is wrong")
  shown = paper.at("selected").items().map(it => it.at("puzzle").at("title").text())
  check(shown == titles, "a final paper's puzzles have changed")
}

// Each of these was final.
fn check_final_papers(ann: web.Client) {
  // The results are blank in 5, blank in 5 and right in 120, for contests of 10 and 180 minutes.
  find(ann, "now too long").check_outdated()
  fits = find(ann, "still fits")
  fits.check_final(["First"], 120)
  expected = `{"title":"still fits","minutes":180,"puzzles":[{"number":1,"title":"First",`
    + `"languages":["Swahili"],"statement":"The data","questions":["?"]}]}`
  questions = fits.contest.students_copy()
  check(questions.root().json() == expected, "the students' copy has changed")

  find(ann, "all blank").check_outdated()

  // The answer is "ἡμέρᾳ", and both testers gave "ἡμέραι".
  for title in ["now flagged", "pinned and now flagged"] { find(ann, title).check_outdated() }

  // Both puzzles take 30 minutes. The second was left out, since "Maße" and "Masse" made a flag.
  find(ann, "room for another").check_outdated()
  for title in ["no room for another", "no place for another", "the other is barred"] {
    find(ann, title).check_final(["First"], 30)
  }

  find(ann, "reordered").check_final(["Second", "First"], 40)
}

// Until it's reopened, an outdated paper's contest allows just what any final paper's does.
fn check_contest_of_outdated_paper(ann: web.Client) {
  flagged = find(ann, "now flagged")
  (contest, id, puzzle_id) = (flagged.contest, flagged.contest.id, flagged.puzzle_id)
  check(contest.plan().root().json() == empty_plan, "the plan has changed")
  report = contest.report(puzzle_id)
  flags = `[{"flag":1,"part":1,"answer":"ἡμέραι","testers":2,"ruling":null}]`
  check(report.at("flags").json() == flags, "the report lacks its unresolved flag")

  changes: List<(Url, Text)> = [
    ("/contests/{id}/puzzles/{puzzle_id}/flags/1/ruling", `{"verdict":"dismissed","reason":"No"}`),
    ("/contests/{id}/paper/plan", empty_plan),
    ("/contests/{id}/paper/final", json.object().put("puzzles", [puzzle_id]).finish()),
  ]

  for (path, body) in changes {
    check(conflict(ann, "PUT", path, body) == "paper_is_final", "an outdated paper isn't final")
  }

  _ = contest.carry(puzzle_id, Contest(ann, 180))
  flagged.check_outdated()
}

fn reopen_outdated_papers(ann: web.Client) {
  too_long = find(ann, "now too long")
  too_long.contest.reopen_paper()
  too_long.shows("solved by 1; no_time_left")

  flagged = find(ann, "now flagged")
  flagged.contest.reopen_paper()
  flagged.shows("solved by 0; 2 gave ἡμέραι; unresolved_flag")
  flagged.rule("dismissed")
  flagged.contest.make_final([flagged.puzzle_id])
  flagged.check_final(["First"], 30)
}

fn upgrade_folded_case_and_final_papers() {
  var server = start_on(folded_case_and_final_papers)
  ann = log_in("ann")
  check_pieces_of_names(ann)
  check_member_named_by_address(ann)
  check_saved_answers(ann)
  for _ in 0..2 {
    check_saved_rulings(ann)
    check_final_papers(ann)
    crash_and_restart(edit server)
  }

  check_contest_of_outdated_paper(ann)
  reopen_outdated_papers(ann)
  find(ann, "two flags").reopen_flag()
  find(ann, "split").rule("accepted")
  crash_and_restart(edit server)
  find(ann, "two flags").shows("solved by 0; 3 gave straße; 2 gave maße; unresolved_flag")
  find(ann, "split").shows(`solved by 2; 2 gave masse, accepted (Anew); selected ["x","Masse"]`)
  stop_and_clear(server)
}

fn main() {
  upgrade_styled_apostrophes()
  upgrade_invisibles_and_marked_letters()
  upgrade_two_contests_to_mend()
  upgrade_spaces_at_marks()
  upgrade_before_plans()
  upgrade_before_carrying()
  upgrade_folded_case_and_final_papers()
}

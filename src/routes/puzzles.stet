// The routes by which authors submit puzzles, and a chair carries one to another contest.
import json { Json }
import server/http { Request, Response, SignedIn }
import server/verbs { Verbs }
import /src/contest { Title }
import /src/languages { Languages, Name }
import /src/puzzle { Answer, AnswerText, KeyedPuzzle, Part, Puzzle, Topic, answer_key }
import /src/state { database }
import ./created

pub fn add_routes(edit router: http.Router<Text>) {
  router.write("POST /contests/:contest/puzzles", submit)
  router.read("GET /contests/:contest/puzzles", list)
  router.read("GET /contests/:contest/puzzles/:puzzle", show)
  router.write("PUT /contests/:contest/puzzles/:puzzle", revise)
  router.write("DELETE /contests/:contest/puzzles/:puzzle", withdraw)
  router.write("POST /contests/:contest/puzzles/:puzzle/carry", carry)
}

type Prose = Text where not it.is_blank(), "can't be blank"
type RightAnswer = AnswerText where not answer_key(it, true).is_empty(), "can't be blank"
type RightAnswers = List<RightAnswer> where 1 <= it.size <= 50, "must have 1 to 50 answers"
type PuzzleNames = List<Name> where 1 <= it.size <= 20, "must have 1 to 20 names"
type NewParts = List<NewPart> where 1 <= it.size <= 100, "must have 1 to 100 parts"

data NewPart { question: Prose, answers: RightAnswers, is_case_sensitive: Bool = false }

data NewPuzzle is Json {
  title: Title,
  languages: PuzzleNames,
  family: Name,
  topic: Topic,
  statement: Prose,
  parts: NewParts,
}

fn NewPuzzle.to_puzzle(self) -> Puzzle {
  claim every name in @languages { result.languages.names_by_key.has(languages.key_of(name)) }
  claim every name in @languages {
    every key in languages.keys_of(name) { result.languages.keys.has(key) }
  }

  Puzzle {
    title: @title,
    languages: Languages(@languages),
    family: @family,
    topic: @topic,
    statement: @statement,
    parts: @parts.map(part => Part {
      question: part.question,
      answers: part.answers.map(typed => Answer(typed, part.is_case_sensitive)),
      is_case_sensitive: part.is_case_sensitive,
    }),
  }
}

fn submit(caller: SignedIn<Text>, request: Request, contest: Str, new: NewPuzzle) -> Response {
  submitted = KeyedPuzzle(new.to_puzzle())
  database.write(request, caller, (state, tx) => {
    created.with_id(state.submit_puzzle(edit tx, contest, submitted))
  })
}

fn revise(
  caller: SignedIn<Text>,
  request: Request,
  contest: Str,
  puzzle: Str,
  new: NewPuzzle,
) -> Response {
  revised = KeyedPuzzle(new.to_puzzle())
  database.write(request, caller, (state, tx) => {
    state.revise_puzzle(tx, contest, puzzle, revised)
    http.empty(204)
  })
}

fn withdraw(caller: SignedIn<Text>, request: Request, contest: Str, puzzle: Str) -> Response {
  database.write(request, caller, (state, tx) => {
    state.withdraw_puzzle(tx, contest, puzzle)
    http.empty(204)
  })
}

data Destination is Json { to: Text }

fn carry(
  caller: SignedIn<Text>,
  request: Request,
  contest: Str,
  puzzle: Str,
  destination: Destination,
) -> Response {
  database.write(request, caller, (state, tx) => {
    created.with_id(state.carry_puzzle(edit tx, contest, puzzle, destination.to))
  })
}

data PuzzleLine { id: Text, title: Text, is_mine: Bool, testers: Int, results: Int }
data PuzzleList is Json { puzzles: List<PuzzleLine> }

fn list(caller: SignedIn<Text>, request: Request, contest: Str) -> PuzzleList {
  database.read(request, state => {
    puzzles = state.listings(state.viewer(caller, contest)).map(it => {
      PuzzleLine {
        id: it.id,
        title: it.title,
        is_mine: it.is_mine,
        testers: it.testers,
        results: it.results,
      }
    })

    PuzzleList { puzzles }
  })
}

pub data PartView { question: Text, answers: List<Text>, is_case_sensitive: Bool }

// A puzzle with its answers.
pub data PuzzleView is Json {
  id: Text,
  title: Text,
  languages: List<Text>,
  family: Text,
  topic: Topic,
  statement: Text,
  parts: List<PartView>,
}

pub fn PuzzleView.new(id: Str, puzzle: Puzzle) -> PuzzleView {
  PuzzleView {
    id,
    title: puzzle.title,
    languages: puzzle.languages.names(),
    family: puzzle.family,
    topic: puzzle.topic,
    statement: puzzle.statement,
    parts: puzzle.parts.map(part => PartView {
      question: part.question,
      answers: part.answers.map(answer => answer.typed),
      is_case_sensitive: part.is_case_sensitive,
    }),
  }
}

fn show(caller: SignedIn<Text>, request: Request, contest: Str, puzzle: Str) -> PuzzleView {
  database.read(request, state => {
    PuzzleView(puzzle, state.whole_puzzle(state.viewer(caller, contest), puzzle))
  })
}

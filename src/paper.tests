import ./final_paper { is_outdated }
import ./findings { Ruling }
import ./plan { PuzzleCount }
import ./samples { crowded_findings, findings_of }

fn solved_in(minutes: [Minutes]) -> Findings { findings_of(minutes.map(_ => "yes"), minutes) }

test "half minutes add up, and a paper may fill the contest exactly" {
  puzzles = [solved_in([30, 31]), solved_in([30, 31])]
  expect select(puzzles, 61, Plan {}, []) == [0, 1]
  expect select(puzzles, 60, Plan {}, []) == [0]
  expect select(puzzles, 30, Plan {}, []) == []
}

test "preferred puzzles are taken first, and once" {
  puzzles = [solved_in([10, 10]), solved_in([20, 20]), solved_in([30, 30])]
  expect select(puzzles, 30, Plan {}, []) == [0, 1]
  expect select(puzzles, 30, Plan {}, [2]) == [2]
  expect select(puzzles, 40, Plan {}, [0, 0, 2]) == [0, 2]
}

test "a puzzle that's flagged or undertested is left out, even if it's preferred" {
  puzzles = [findings_of(["no", "no", "yes"]), findings_of(["yes"]), findings_of([])]
  expect select(puzzles, 300, Plan {}, [0, 1, 2]) == []
}

test "a paper runs from easy to hard, and then from short to long" {
  puzzles = [findings_of(["a", "b"], [5, 5]), solved_in([50, 50]), solved_in([20, 20])]
  expect select(puzzles, 300, Plan {}, []) == [2, 1, 0]
}

test "a paper is selected quickly from very many results and rulings" {
  var crowded = crowded_findings()
  for flag in crowded.flags() {
    crowded.rulings[flag] = Ruling { verdict: :accepted, reason: "" }
  }

  expect select([crowded], 60, Plan {}, best_mix([crowded], 60, Plan {}).positions) == [0]
  expect crowded.with_accepted_answers().parts[0].answers.size == 100_001
}

// ## Plans

type Time = Int where 1 <= it <= 9
type Length = Int where 1 <= it <= 40
type Place = Int where 0 <= it <= 5
type Testing = passed | passed_slowly | flagged | undertested
type Wish = free | pinned | barred

data Entry { minutes: Time, testing: Testing, wish: Wish }

fn Entry.is_ready(self) -> Bool { @testing is :passed | :passed_slowly }
fn Entry.half_minutes(self) -> Int { 2 * @minutes + Int(@testing == :passed_slowly) }

fn Entry.findings(self, puzzle_id: Str) -> Findings {
  found = match @testing {
    :passed => solved_in([@minutes, @minutes])
    :passed_slowly => solved_in([@minutes, @minutes + 1])
    :flagged => findings_of(["no", "no"])
    :undertested => solved_in([@minutes])
  }

  Findings { ..found, puzzle_id }
}

// Every set of positions that meets the plan, however long it takes.
fn plain_papers(entries: [Entry], count: Int?) -> List<List<Size>> {
  var papers: List<List<Size>> = [[]]
  for at, entry in entries {
    with_it = papers.map(paper => paper + [at])
    if entry.wish == :pinned { papers.clear() }
    if entry.wish != :barred and entry.is_ready() { papers.append(with_it) }
  }

  papers.filter(paper => count is none or count == paper.size)
}

test "whatever is preferred, a plan gets a paper if any meets it, or else the first reason" (
  entries: [Entry; 6],
  minutes: Length,
  preferred: List<Place>,
) {
  puzzles = List.filled_by(6, at => entries[at].findings("{at}"))
  backward = List.filled_by(6, at => 5 - at)
  pins = backward.filter(at => entries[at].wish == :pinned)
  barred = backward.filter(at => entries[at].wish == :barred).map(at => "{at}")
  for places in 0..=7 {
    if 0 < places < pins.size { continue }
    wanted = Plan { count: PuzzleCount.of(places), pinned: pins.map(at => "{at}"), barred }
    papers = plain_papers(entries, wanted.count)
    times = papers.map(paper => paper.sum(at => entries[at].half_minutes()))
    chosen = select(puzzles, minutes, wanted, preferred.map(at => Size(at))) catch shortfall {
      match (pins.first_where(at => not entries[at].is_ready()), times.min()) {
        (some(pin), _) => expect shortfall == :pinned_not_ready("{pin}")
        (none, none) => expect shortfall == :too_few_puzzles
        (none, some(least)) => expect shortfall == :over_time(least) and least > 2 * minutes
      }

      continue
    }

    expect papers.find(chosen.sorted()) is some(at) and times[at] <= 2 * minutes
  }
}

test "a preferred puzzle that leaves no time to reach the count gives way to the shortest paper" {
  puzzles = [solved_in([10, 10]), solved_in([20, 20]), solved_in([30, 30])]
  expect select(puzzles, 40, Plan { count: 2 }, [2]) == [0, 2]
  expect select(puzzles, 39, Plan { count: 2 }, [2]) == [0, 1]
}

// ## Final papers

test "a final paper is outdated exactly if selecting it again wouldn't give just its puzzles" (
  before: [Entry; 6],
  changes: [(Time, Testing)?; 6],
  minutes: Length,
  count: Place,
) {
  places = List.filled_by(6, at => Size(at))
  pinned =
    places.filter(at => before[at].wish == :pinned and before[at].is_ready()).map(at => "{at}")
  barred = places.filter(at => before[at].wish == :barred).map(at => "{at}")
  wanted = Plan {
    count: if count < pinned.size { none } else { PuzzleCount.of(count) },
    pinned,
    barred,
  }

  earlier = places.map(at => before[at].findings("{at}"))
  final = select(earlier, minutes, wanted, []) catch _ { return }
  ids = final.map(at => "{at}")
  expect not is_outdated(earlier, minutes, wanted, ids)

  puzzles = places.map(at => {
    (time, testing) = changes[at] else return earlier[at]
    Entry { ..before[at], minutes: time, testing }.findings("{at}")
  })

  again = some(select(puzzles, minutes, wanted, final).sorted()) catch _ { none }
  expect is_outdated(puzzles, minutes, wanted, ids) == (again != final.sorted())
}

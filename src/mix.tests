import random

fn candidate(
  half_minutes: Int,
  topic: Size,
  level: Size,
  family: Size,
  enjoyment: Int = 300,
) -> Candidate {
  Candidate { half_minutes, topic, level, family, enjoyment }
}

test "a mix of all three things beats a longer list of families" {
  alike = List.filled_by(4, family => candidate(20, 0, 0, family))
  mix = search(alike + [candidate(60, 1, 2, 4)], 80)
  expect mix.positions.size == 2 and mix.positions.has(4) and mix.is_best
}

test "of two equal mixes, the one that testers enjoyed more wins" {
  expect search([candidate(20, 0, 0, 0, 300), candidate(30, 1, 1, 1, 450)], 30).positions == [1]
}

expect search([], 60) == Mix { positions: [], is_best: true }
expect search([candidate(61, 0, 0, 0)], 60) == Mix { positions: [], is_best: true }

fn random_candidates(seed: Int, count: Size) -> List<Candidate> {
  var rng = random.new(seed)
  List.filled_by(count, _ => {
    candidate(
      30 + rng.below(150),
      rng.below(6),
      rng.below(3),
      rng.below(count),
      100 + rng.below(401),
    )
  })
}

fn plain_score(chosen: [Candidate]) -> (Int, Int) {
  topics = Set.of(chosen.map(it => it.topic)).size
  levels = Set.of(chosen.map(it => it.level)).size
  families = Set.of(chosen.map(it => it.family)).size
  (topics * levels * families, chosen.sum(it => it.enjoyment))
}

// Tries every subset. If none will do, the score is (0, 0).
fn plain_best(
  chosen: List<Candidate>,
  rest: [Candidate],
  half_minutes: Int,
  count: Int? = none,
) -> (Int, Int) {
  is_complete = count is none or count == chosen.size
  first = rest.first() else return if is_complete { plain_score(chosen) } else { (0, 0) }
  without = if first.is_pinned {
    (0, 0)
  } else {
    plain_best(chosen, rest[1..], half_minutes, count)
  }

  if first.half_minutes > half_minutes { return without }
  with_first = plain_best(chosen + [first], rest[1..], half_minutes - first.half_minutes, count)
  if with_first > without { with_first } else { without }
}

type FewCandidates = Int where 0 <= it <= 10
type HalfMinutes = Int where 0 <= it <= 900

test "the search finds as good a mix as trying every subset does" (
  seed: Int,
  count: FewCandidates,
  limit: HalfMinutes,
) {
  candidates = random_candidates(seed, count)
  mix = search(candidates, limit)
  chosen = mix.positions.map(at => candidates[at])
  expect mix.is_best and Set.of(mix.positions).size == chosen.size
  expect chosen.sum(it => it.half_minutes) <= limit
  expect plain_score(chosen) == plain_best([], candidates, limit)
}

test "a search that runs out of steps says so, and still has most of the best variety" {
  candidates = random_candidates(each(0..20), 25)
  (hurried, full) = (search(candidates, 600, steps: 0), search(candidates, 600))
  expect full.is_best and not hurried.is_best
  variety = plain_score(hurried.positions.map(at => candidates[at])).0
  expect 4 * variety >= 3 * plain_score(full.positions.map(at => candidates[at])).0
}

test "with pins and a count, the search finds the best mix, and a hurried one still finds some mix" (
  seed: Int,
  size: FewCandidates,
  pins: [FewCandidates?; 3],
  limit: HalfMinutes,
) {
  var candidates = random_candidates(seed, size)
  for at in 0..size { candidates[at].is_pinned = pins.any(pin => pin == at) }
  for places in 0..=size + 1 {
    count: Int? = if places == 0 { none } else { places }
    best = plain_best([], candidates, limit, count)
    (hurried, full) = (search(candidates, limit, count, steps: 0), search(candidates, limit, count))
    expect full.is_best and plain_score(full.positions.map(at => candidates[at])) == best
    if best == (0, 0) { continue }
    for mix in [hurried, full] {
      chosen = mix.positions.map(at => candidates[at])
      expect Set.of(mix.positions).size == chosen.size and (count is none or count == chosen.size)
      expect chosen.count(it => it.is_pinned) == candidates.count(it => it.is_pinned)
      expect chosen.sum(it => it.half_minutes) <= limit
    }
  }
}

test "a hurried search for a set number of puzzles has most of the best variety" {
  (candidates, limit) = (random_candidates(each(0..20), 24), each(350, 600))
  (hurried, full) = (search(candidates, limit, 5, steps: 0), search(candidates, limit, 5))
  expect full.is_best
  variety = plain_score(hurried.positions.map(at => candidates[at])).0
  expect 4 * variety >= 3 * plain_score(full.positions.map(at => candidates[at])).0
}

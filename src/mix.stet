// The search for the best mix of puzzles. It only advises paper.stet, which enforces the rules.

// The topic, level and family are each numbered from 0, in any order.
pub data Candidate {
  half_minutes: Int,
  topic: Size,
  level: Size,
  family: Size,
  enjoyment: Int,
  is_pinned: Bool = false,
} where half_minutes > 0 and enjoyment >= 0

// `variety` is the number of topics, times the number of levels, times the number of families. As a
// product, it can't be raised much by neglecting one of them. `enjoyment` breaks ties.
data Score { variety: Int = 0, enjoyment: Int = 0 }
Score is Ordered

// `is_best` is false if the search ran out of steps, so that a better mix may exist.
pub data Mix { positions: List<Size>, is_best: Bool }

// A limit on steps, unlike one on time, gives the same paper on every request.
const usual_steps = 20_000_000

// The mix has every pinned candidate, and exactly `count` in all if that's given. It's empty if no
// such mix fits.
pub fn search(
  candidates: [Candidate],
  half_minutes: Int,
  count: Int? = none,
  steps: Int = usual_steps,
) -> Mix {
  var draft = Draft(candidates, half_minutes), unpinned = List<Size>()
  for at, candidate in candidates {
    if candidate.is_pinned { draft.add(at, candidate) } else { unpinned.push(at) }
  }

  var state = Search {
    candidates,
    count,
    by_time: unpinned.sorted_by(at => candidates[at].half_minutes),
    most_enjoyment: unpinned.map(at => candidates[at].enjoyment).max() else 0,
    steps_left: steps,
  }

  // A good start cuts off most branches, and is the fallback if the steps run out.
  for first in unpinned {
    if candidates[first].half_minutes > draft.half_minutes_left { continue }
    var greedy = copy draft
    greedy.add(first, candidates[first])
    match count {
      some(places) => greedy.fill_places(candidates, state.by_time, places)
      none => greedy.fill_greedily(candidates)
    }

    state.consider(greedy)
  }

  is_best = state.try_extensions(edit draft, 0)
  Mix { positions: state.best, is_best }
}

// ## Drafts

// How many of a draft's puzzles have each topic, level or family.
type Tally { counts: List<Int>, kinds: Int = 0, kinds_on_offer: Int }

fn Tally.new(on_offer: [Size]) -> Tally {
  Tally {
    counts: List.filled((on_offer.max() else 0) + 1, 0),
    kinds_on_offer: Set.of(on_offer).size,
  }
}

fn Tally.add(edit self, kind: Size) {
  if @counts[kind] == 0 { @kinds += 1 }
  @counts[kind] += 1
}

fn Tally.remove(edit self, kind: Size) {
  @counts[kind] -= 1
  if @counts[kind] == 0 { @kinds -= 1 }
}

fn Tally.kinds_with(self, kind: Size) -> Int { @kinds + Int(@counts[kind] == 0) }
fn Tally.most_kinds_after(self, additions: Int) -> Int { min(@kinds + additions, @kinds_on_offer) }

type Draft {
  positions: List<Size> = [],
  half_minutes_left: Int,
  topics: Tally,
  levels: Tally,
  families: Tally,
  enjoyment: Int = 0,
}

fn Draft.new(candidates: [Candidate], half_minutes: Int) -> Draft {
  Draft {
    half_minutes_left: half_minutes,
    topics: Tally(candidates.map(it => it.topic)),
    levels: Tally(candidates.map(it => it.level)),
    families: Tally(candidates.map(it => it.family)),
  }
}

fn Draft.score(self) -> Score {
  Score { variety: @topics.kinds * @levels.kinds * @families.kinds, enjoyment: @enjoyment }
}

fn Draft.add(edit self, at: Size, candidate: Candidate) {
  @positions.push(at)
  @half_minutes_left -= candidate.half_minutes
  @topics.add(candidate.topic)
  @levels.add(candidate.level)
  @families.add(candidate.family)
  @enjoyment += candidate.enjoyment
}

fn Draft.remove_last(edit self, candidate: Candidate) {
  _ = @positions.pop()
  @half_minutes_left += candidate.half_minutes
  @topics.remove(candidate.topic)
  @levels.remove(candidate.level)
  @families.remove(candidate.family)
  @enjoyment -= candidate.enjoyment
}

// Keeps adding the puzzle that gains the most for each minute that it takes.
fn Draft.fill_greedily(edit self, candidates: [Candidate]) {
  var unused = List.filled_by(candidates.size, at => Size(at)).filter(at => not @positions.has(at))
  loop {
    unused.retain(at => candidates[at].half_minutes <= @half_minutes_left)
    best = unused.remove(unused.find_max_by(at => @gain_rate(candidates[at])) else return)
    @add(best, candidates[best])
  }
}

// The same, until it has `count` puzzles. It always leaves time for the shortest of the others to
// fill the remaining places, so it only stops short if nothing could fill them.
fn Draft.fill_places(edit self, candidates: [Candidate], by_time: [Size], count: Int) {
  var unused = by_time.filter(at => not @positions.has(at))
  while @positions.size < count {
    places = count - @positions.size
    reserved = unused.first_items(places - 1).sum(at => candidates[at].half_minutes)
    unused.retain(at => candidates[at].half_minutes <= @half_minutes_left - reserved)

    // However short a puzzle is, it uses up a place, so it's charged for that share of the time.
    share = @half_minutes_left / places
    best = unused.remove(unused.find_max_by(at => @gain_rate(candidates[at], share)) else return)
    @add(best, candidates[best])
  }
}

fn Draft.gain_rate(self, candidate: Candidate, least_half_minutes: Int = 0) -> (F64, F64) {
  variety = @topics.kinds_with(candidate.topic) * @levels.kinds_with(candidate.level)
    * @families.kinds_with(candidate.family)
  time = F64(max(candidate.half_minutes, least_half_minutes))
  (F64(variety - @score().variety) / time, F64(candidate.enjoyment) / time)
}

// ## Branch and bound

type Search {
  candidates: [Candidate],
  count: Int?,
  by_time: List<Size>,  // the unpinned candidates' positions, shortest first
  most_enjoyment: Int,
  steps_left: Int,
  best: List<Size> = [],
  best_score: Score = Score {},
}

fn Search.consider(edit self, draft: Draft) {
  if @count is some(count) and draft.positions.size != count { return }
  if draft.half_minutes_left >= 0 and draft.score() > @best_score {
    @best = draft.positions
    @best_score = draft.score()
  }
}

// Tries each way of adding to the draft from `by_time[start..]`. Returns false if the steps ran
// out.
// allow(deep-input): it goes one level deeper for each puzzle, and a contest has at most 200.
fn Search.try_extensions(edit self, edit draft: Draft, start: Size) -> Bool {
  claim terminates
  claim @by_time == old @by_time
  decreases @by_time.size - start

  @consider(draft)
  for next in start..@by_time.size {
    // Later candidates are longer, so they can't have a higher bound.
    additions = @most_additions(draft, next)
    if additions == 0 or @bound(draft, additions) <= @best_score { break }
    @steps_left -= additions
    if @steps_left < 0 { return false }

    at = @by_time[next]
    draft.add(at, @candidates[at])
    is_finished = @try_extensions(edit draft, next + 1)
    draft.remove_last(@candidates[at])
    if not is_finished { return false }
  }

  true
}

// It's 0 if the draft can't reach the count.
fn Search.most_additions(self, draft: Draft, start: Size) -> Int {
  rest = @by_time[start..]
  count = @count else return @fitting(draft, rest)
  places = count - draft.positions.size
  if places > 0 and @fitting(draft, rest.first_items(places)) == places { places } else { 0 }
}

// How many of these the draft has time for, from the first on.
fn Search.fitting(self, draft: Draft, positions: [Size]) -> Int {
  var left = draft.half_minutes_left
  for count, at in positions {
    left -= @candidates[at].half_minutes
    if left < 0 { return count }
  }

  positions.size
}

// No draft scores more than this by gaining that many puzzles.
fn Search.bound(self, draft: Draft, additions: Int) -> Score {
  Score {
    variety: draft.topics.most_kinds_after(additions) * draft.levels.most_kinds_after(additions)
      * draft.families.most_kinds_after(additions),
    enjoyment: draft.enjoyment + additions * @most_enjoyment,
  }
}

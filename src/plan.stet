// What the chair asks of a contest's paper.
import json { Json }

pub type PuzzleCount = Int where 1 <= it <= 200

pub type PuzzleIds = List<Text> where Set.of(it).size == it.size, "can't have a puzzle twice"

// With no count, any number of puzzles will do.
pub data Plan { count: PuzzleCount? = none, pinned: PuzzleIds = [], barred: PuzzleIds = [] }
  where not Set.of(pinned).has_any(Set.of(barred)), "can't both pin and bar a puzzle",
    count is not some(places) or pinned.size <= places, "can't have more pins than its count"

pub Plan is Json { writes_null = true }

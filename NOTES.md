# Notes

## Rules that must always hold
1. Nobody tests their own puzzle, or one whose language matches a name that they declared, whole or
   by a piece. The chair never tests a carried puzzle, even a revised one.
2. A puzzle with an unresolved shared wrong answer is never selected, even if it's pinned, the paper is
   final, or the contest was saved earlier.
3. The selected puzzles' median solving times never add up to more than the contest's length, pinned
   or not, and final or not.
4. Nobody else sees my result before closing, and nobody is ever told that it was mine. A report never
   shows measures for a puzzle that has only one result.
5. A tester is never shown a puzzle's author, nor its answers while testing goes on. Nobody outside
   the contest sees the puzzle at all.
6. Only I can record my result. A puzzle doesn't change once testing starts, and a result doesn't
   change after closing.
7. Whether an answer is right, or shared, never depends on how an apostrophe was typed, on a soft
   hyphen, a zero-width space or a direction mark, on spaces beside `,` `;` `+` `×` or `=`, or on which
   version saved it.
8. A tester who answers nothing never shortens a puzzle's median time.
9. Every paper meets the chair's plan, and a plan is called impossible only when it is.
10. A final paper never changes until the chair reopens it, except that an upgrade may correct its
    measures and answers. An upgrade never reopens one, or changes its puzzles or their order. If it
    outdates one, that paper and its students' copy are refused until the chair reopens it.
11. Carrying a puzzle, and whatever then happens to the copy, changes nothing in the contest that it
    came from.
12. While `JOIN_CODE` is set, nobody gets an account without it. The code is never in a reply, the
    log or the saved data.

## Other rules

### Accounts and contests
- Signing up checks the code first, so a request without it gets 403 even if its name or password is
  bad too. A `code` that can't be read counts as missing, as when it isn't text or is given twice.
- Contests and accounts can't be deleted. The chair can't leave or be replaced.
- Testing can't start without a puzzle. Closing is final, and doesn't wait for missing results.

### Testers
- A puzzle gets fewer testers than were asked for if too few writers may test it. Its places are
  filled as more writers declare.
- Until closing, a tester who declares a language late loses the puzzles in that language, and any
  result that they recorded for one is discarded. Declining a puzzle also discards its result.
- A tester who loses a puzzle, by declining, declaring or being removed, never gets it back. The one
  exception is under "Limits" in README.md.
- A removed writer's puzzles stay. If they're added again, they have to declare again.
- A removed tester is replaced whether or not they'd finished, so a puzzle can end up with more
  results than `testers_per_puzzle`. The chair never takes such a place.
- Removing a writer never changes a puzzle's count of `testers`, even if nobody can take their place.
  Leaving is the same as being removed.

### Names
- A stroke, hook, tail or curl on a Latin letter, as in `ø`, `ł` or `ɗ`, is an accent, and `ı` is `i`.
- Where several names in one list match, as `Võro` and `Voro` do, only the last is shown. The pieces
  of the others still count, unless an earlier version saved the list, since it kept only that one.

### Answers and flags
- An answer is blank if nothing is left of it to compare, as with spaces, a lone `.` or an invisible
  character. A blank answer is a miss, but is never flagged.
- A result that's all blank still counts as one of the two that a puzzle needs. A result with any
  answer counts toward the median at its own time, even if none of it is right.
- `=` with a combining slash (U+0338) is `≠`, and the Greek question mark (U+037E) is `;`. So spaces
  count beside the first, and not beside the second.
- Where case is ignored, a ligature such as `ﬁ` or `և` matches its letters, and the single letter `ŉ`
  (U+0149) matches `'n`, since its capital is `ʼN`.
- Where case is ignored, `I` in an answer is `i`, even in Turkish. So `ı` and `İ` match neither.
- No ways of typing an answer match but these, and those in README.md.
- The chair resolves a flag even on a puzzle that they wrote.

### The paper
- The first pin that isn't ready is the first in the plan's own order.
- An id that isn't one of the contest's puzzles is `paper_changed` in a final list, and not 400.
- While a paper is final, a request that would get 400, 403 or 404 still does. Any other request to
  set the plan, amend the contest, rule or make it final gets `paper_is_final`, even if it would change
  nothing, or lists other puzzles as final.
- A final paper keeps the `is_best_mix` that it was made final with, even if an upgrade changes its
  measures.

### Carried puzzles
- A copy stays a copy however it's revised, so it still makes `already_carried`.
- Only its author withdraws a puzzle. The chair can't, even one that they carried. So a copy whose
  author isn't a writer there stays, unless the chair adds them and they withdraw it.

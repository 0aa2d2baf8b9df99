# Notes

## Open questions
- Should the full-width `（` `）` `，` `；` and `／` divide a name too? Only the ASCII marks do, so a
  writer who declares `中文（粵語）` can be given a `粵語` puzzle.

## Rules that must always hold
1. Nobody tests their own puzzle, or one whose language matches a name that they declared, whole or
   by a piece.
2. A puzzle with an unresolved shared wrong answer is never selected, even if it's pinned, the paper is
   final, or the contest was saved earlier.
3. The selected puzzles' median solving times never add up to more than the contest's length, pinned
   or not, and final or not.
4. Nobody else sees my result before closing, and nobody is ever told that it was mine.
5. A tester is never shown a puzzle's author, nor its answers while testing goes on. Nobody outside
   the contest sees the puzzle at all.
6. Only I can record my result. A puzzle doesn't change once testing starts, and a result doesn't
   change after closing.
7. The way that an apostrophe was typed never changes whether an answer is right, or shared. Nor
   does a soft hyphen, a zero-width space or a direction mark.
8. Spaces beside `,` `;` `+` `×` or `=` never change whether an answer is right, or shared.
9. While `JOIN_CODE` is set, nobody gets an account without it. The code is never in a reply, the
   log or the saved data.
10. A report never shows measures for a puzzle that has only one result.
11. Every paper meets the chair's plan, and a plan is called impossible only when it is.
12. A final paper never changes until the chair reopens it, except that an upgrade may correct its
    measures and answers. An upgrade never reopens one, or changes its puzzles or their order. If it
    outdates one, that paper and its students' copy are refused until the chair reopens it.
13. Carrying a puzzle, and whatever then happens to the copy, changes nothing in the contest that it
    came from.
14. A tester who answers nothing never shortens a puzzle's median time.
15. An answer is marked the same whichever version saved it.
16. The chair never tests a carried puzzle, even a revised one.

## Other rules
- "Several" testers are two or more. So a puzzle also needs two results to be selected, since one
  result could never show a shared wrong answer.
- Only the contest's chair resolves a shared wrong answer, even on a puzzle that they wrote.
- A result with any answer counts toward the median at its own time, even if none of it is right.
- A result that's all blank still counts as one of the two that a puzzle needs. An answer is blank if
  nothing is left of it to compare, as with spaces, a lone `.` or an invisible character.
- Two languages are the same when they share a name, whatever its case, accents, spaces or
  punctuation. A stroke, hook, tail or curl on a Latin letter, as in `ø`, `ł` or `ɗ`, is an accent,
  and `ı` is `i`. The service doesn't know that Farsi is Persian, so an author lists every name.
- A vowel sign in a name is an accent, so `मुंडा` (Munda) matches `मांडे` (Mande).
- Where several names in one list match, as `Võro` and `Voro` do, only the last is shown. The pieces
  of the others still count, unless an earlier version saved the list, since it kept only that one.
- Until closing, a tester who declares a language late loses the puzzles in that language, and any
  result that they recorded for one is discarded.
- If a tester's declaration first matches after an upgrade, they lose the puzzle and their result,
  in every contest that's in testing. An upgrade leaves a closed contest's results alone.
- A declaration belongs to one contest, and a new one replaces the last. A writer who is removed
  and added again has to declare again.
- A tester who loses a puzzle, by declining, declaring or being removed, never gets it back.
  Declining also discards their result.
- Only its author withdraws a puzzle. The chair can't, even one that they carried. So a copy whose
  author isn't a writer there stays, unless the chair adds them and they withdraw it.
- A carried copy is a puzzle of its new contest. So its testers read it, even if they're outside the
  first contest and the original is in a final paper, and only their declarations in the new one count.
- A copy stays a copy however it's revised, so it still makes `already_carried`.
- The chair is trusted not to hunt for testers, by watching a puzzle's counts or by removing writers.
- A removed writer's puzzles and recorded results stay. The chair can't leave or be replaced.
- A removed tester is replaced whether or not they'd finished, so a puzzle can end up with more
  results than `testers_per_puzzle`. The chair never takes such a place.
- Removing a writer never changes a puzzle's count of `testers`, even if nobody can take their place.
  Leaving is the same as being removed.
- A puzzle gets fewer testers than were asked for if too few writers may test it. Its places are
  filled as more writers declare.
- Testing can't start without a puzzle. Closing is final, and doesn't wait for missing results.
- No ways of typing an answer match but those in README.md. A final `。`, joiners, and the styles of
  hyphens and double quotes count. A final `.` never does, so `.-.` matches `.-`.
- A blank answer is a miss, but is never flagged.
- `=` with a combining slash (U+0338) is `≠`, and the Greek question mark (U+037E) is `;`. So spaces
  count beside the first, and not beside the second.
- Where case is ignored, the single letter `ŉ` (U+0149) matches `'n`, since its capital is `ʼN`.
- Where case is ignored, a ligature such as `ﬁ` or `և` matches its letters.
- Where case is ignored, `I` in an answer is `i`, even in Turkish. So `ı` and `İ` match neither.
- Language families are compared as whole language names are.
- Signing up checks the code first, so a request without it gets 403 even if its name or password is
  bad too. A `code` that can't be read counts as missing, as when it isn't text or is given twice.
- The first pin that isn't ready is the first in the plan's own order.
- While a paper is final, a request that would get 400, 403 or 404 still does. Any other request to
  set the plan, amend the contest, rule or make it final gets `paper_is_final`, even if it would change
  nothing, or lists other puzzles as final.
- A final paper keeps the `is_best_mix` that it was made final with, even if an upgrade changes its
  measures.
- An id that isn't one of the contest's puzzles is 400 in a plan, but `paper_changed` in a final list.
- Contests and accounts can't be deleted.

# Reviews

## 2027-01-08, at 53f1bf0
One bug, which takes rare input and an upgrade. Carrying did all that its ticket asks.

### Bug: after an upgrade, an answer can fail to match the very same text
It takes an answer that ends with a full stop, an invisible character and another full stop, and that
was saved before invisible characters were ignored. Let X be the JSON string `"at 5 p.m.\u200e."`,
which has a direction mark in it. A zero-width space does the same.

**Input.** On the build of 70e0950, Ann's contest has two testers for each puzzle, and Bo, Cy and Di
declare no languages. Bo submits Right, whose one answer is X, and Wrong, whose one answer is
`at noon`. Ann starts testing, and Cy answers X to Wrong. Start today's build on that data. Di answers
X to Wrong, both answer X to Right, and Ann closes.

**Right answer.** Wrong has a flag from two testers, and is left out of the paper (SPEC.md, and rules 2
and 7 in NOTES.md). Right is solved by both, with no flag. README.md says that a contest saved by an
earlier version is marked the same way, and without the upgrade that's what happens.

**What it did.**
- Wrong has no flag and **is selected**, though Cy and Di read back identical wrong answers.
- Right has `solved_by` 0 and is `hard`. The author's own answer is flagged, which keeps it off the paper.
- A carried copy inherits the fault. With such a puzzle carried from a closed contest, testers who
  typed its answer exactly were marked wrong. Submitted afresh, the same puzzle was marked right.

### For the owner to decide
README.md, NOTES.md or the ticket allows each of these. I saw each happen, and each could hurt.
1. **Should the original's testers test a copy?** Cy and Di took 60 and 70 minutes, and shared a wrong
   answer that was never resolved. On the copy they were right, in 3 and 5 minutes. It was selected
   as `easy` for a 10-minute paper, with no sign of the earlier times or flag. The chair is kept off a
   copy because they can know its answers, but these two may know them too.
2. **Should a paper hold one puzzle twice?** Carry it from Old to New and close New. Then carry both
   the original and the copy to a third contest. Both were selected, and the students' copy had the
   same puzzle as numbers 1 and 2.
3. **Should a declaration outlast its contest, or its replacement?** Ed declared Ainu in Old and nothing
   in New, and was given the Ainu puzzle that was carried there. Cy declared Ainu, later sent just
   Welsh, and was at once given an Ainu puzzle.
4. **Should the chair be able to undo a carry?** Deleting the copy is 404. Only the author can, and they
   may not be a writer there. That includes a puzzle from a final paper, whose questions I then read
   as a tester who was never in the first contest.
5. **Should the chair see when a puzzle has too few testers left?** After both of its testers left, with
   nobody but the chair to replace them, the list still said `"testers":2`. The chair would wait for
   results that can't come. And since the chair never tests a copy (the open question in NOTES.md), a
   copy with one other writer to test it had one tester, too few ever to be selected.
6. **Should a chair who tested a puzzle see its measures with only two results?** From Ann's own result
   and the report, Cy's time and both ratings followed exactly.

The limits on matching answers are as README.md says, and the owner has already settled them: `.-`
is marked right for `.-.`, and `a-b` typed with two styles of hyphen isn't a shared answer.

### What else I tried, and found sound
- 99 random contests through the built server, against a model of my own. Each carried puzzles from
  the last, with late declarations, declines, removals, oddly typed answers, rulings and 49 kills in
  all. Testers, flags, medians and levels agreed, and so did 792 plans, against trying every subset.
- Strangers, bad JSON, ids, cursors and flag numbers, and retries with an idempotency key, across a kill.
- Six carries at once with the start of testing, 60 times: at most one copy, and it always had testers.
- A kill during writes lost nothing acknowledged. Data that was cut short, altered, missing a file or
  held by another server was refused at the start. Data behind a link worked.
- 100 writers and 200 puzzles of 5,000 answers, with 60,000 long rulings: the paper took at most 1.1 s,
  and carrying all 200 took 0.6 s.

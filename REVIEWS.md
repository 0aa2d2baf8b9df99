# Reviews

## 2027-01-08, at 53f1bf0
One bug, which takes rare input and an upgrade. Carrying did all that its ticket asks.

### Bug: after an upgrade, an answer can fail to match the very same text
It takes an answer that ends with a full stop, an invisible character and another full stop, and that
was saved before invisible characters were ignored. Let X be the JSON string `"at 5 p.m.\u200e."`,
which has a direction mark in it. A zero-width space does the same.

**Input.** On the build of 70e0950, Ann's contest has two testers for each puzzle, and Bo, Cy and Di
declare no languages. Bo submits Right, whose one answer is X, and Wrong, whose one answer is
`at noon`. Ann starts testing, and Cy answers X to Wrong. Start today's build on that data. Di answers
X to Wrong, both answer X to Right, and Ann closes.

**Right answer.** Wrong has a flag from two testers, and is left out of the paper (SPEC.md, and rules 2
and 7 in NOTES.md). Right is solved by both, with no flag. README.md says that a contest saved by an
earlier version is marked the same way, and without the upgrade that's what happens.

**What it did.**
- Wrong has no flag and **is selected**, though Cy and Di read back identical wrong answers.
- Right has `solved_by` 0 and is `hard`. The author's own answer is flagged, which keeps it off the paper.
- A carried copy inherits the fault. With such a puzzle carried from a closed contest, testers who
  typed its answer exactly were marked wrong. Submitted afresh, the same puzzle was marked right.

### For the owner to decide
README.md, NOTES.md or the ticket allows each of these. I saw each happen, and each could hurt.
1. **Should the original's testers test a copy?** Cy and Di took 60 and 70 minutes, and shared a wrong
   answer that was never resolved. On the copy they were right, in 3 and 5 minutes. It was selected
   as `easy` for a 10-minute paper, with no sign of the earlier times or flag. The chair is kept off a
   copy because they can know its answers, but these two may know them too.
2. **Should a paper hold one puzzle twice?** Carry it from Old to New and close New. Then carry both
   the original and the copy to a third contest. Both were selected, and the students' copy had the
   same puzzle as numbers 1 and 2.
3. **Should a declaration outlast its contest, or its replacement?** Ed declared Ainu in Old and nothing
   in New, and was given the Ainu puzzle that was carried there. Cy declared Ainu, later sent just
   Welsh, and was at once given an Ainu puzzle.
4. **Should the chair be able to undo a carry?** Deleting the copy is 404. Only the author can, and they
   may not be a writer there. That includes a puzzle from a final paper, whose questions I then read
   as a tester who was never in the first contest.
5. **Should the chair see when a puzzle has too few testers left?** After both of its testers left, with
   nobody but the chair to replace them, the list still said `"testers":2`. The chair would wait for
   results that can't come. And since the chair never tests a copy (the open question in NOTES.md), a
   copy with one other writer to test it had one tester, too few ever to be selected.
6. **Should a chair who tested a puzzle see its measures with only two results?** From Ann's own result
   and the report, Cy's time and both ratings followed exactly.

The limits on matching answers are as README.md says, and the owner has already settled them: `.-`
is marked right for `.-.`, and `a-b` typed with two styles of hyphen isn't a shared answer.

### What else I tried, and found sound
- 99 random contests through the built server, against a model of my own. Each carried puzzles from
  the last, with late declarations, declines, removals, oddly typed answers, rulings and 49 kills in
  all. Testers, flags, medians and levels agreed, and so did 792 plans, against trying every subset.
- Strangers, bad JSON, ids, cursors and flag numbers, and retries with an idempotency key, across a kill.
- Six carries at once with the start of testing, 60 times: at most one copy, and it always had testers.
- A kill during writes lost nothing acknowledged. Data that was cut short, altered, missing a file or
  held by another server was refused at the start. Data behind a link worked.
- 100 writers and 200 puzzles of 5,000 answers, with 60,000 long rulings: the paper took at most 1.1 s,
  and carrying all 200 took 0.6 s.

## 2027-01-08, a second review, at 3bba0b1
The code is the same, so the bug and the questions above still stand. I looked where that review
didn't, and found four more bugs. The first three need no upgrade.

### Bug 1: a writer who signs up with an email address can never be added to a contest
**Input.** Bo sends `POST /join` with the name `bo@example.org`, a password and the right code. He gets
200 and a token, and can log in. Ann sends `{"name":"bo@example.org"}` to her contest's `POST /writers`.

**Right answer.** 201, since README.md says that this adds a member by name, and puts no limit on
names. Or else signing up should have refused the name.

**What it did.** 400 `no_such_member`, "Nobody has that name.", while signing up again says that it's
taken. The contest stays 404 to Bo, and nothing tells him that he needs another account. `bo@home`
and `Bo @ Leiden` fail too, but `@bo` and `bo.smith` work.

### Bug 2: a different word is marked right, so a shared wrong answer isn't flagged
**Input.** A part that isn't case-sensitive, which is the default, has the Greek answer `ἡμέρᾳ` (dative
singular). Both testers give `ἡμέραι` (nominative plural), and the chair closes.

**Right answer.** Solved by 0, `hard`, one flag, and left out of the paper (SPEC.md, and rule 2 in
NOTES.md). Both words are in lower case. README.md says that accents count, and NOTES.md that no ways
of typing match but README.md's. NOTES.md makes an exception for `ŉ`, but not for these letters. A
case-sensitive part gives the right answer.

**What it did.** Solved by 2, `easy`, no flag, and **selected**. It does the same when the answer is
German `in Maßen` (in moderation), and both give `in Massen` (in masses).

### Bug 3: the final paper misspells an accepted answer
**Input.** A part's answer is `ταύτῃ τῇ ἡμέρᾳ`. Both testers give `τῇ ἡμέρᾳ`. The chair accepts that
flag, makes the paper final, and reads it.

**Right answer.** The paper's answers should have the word that the testers gave, since it's the key
for marking students. NOTES.md has a flag show the form that's compared, but doesn't say so of the
paper, nor that this form can have other letters.

**What it did.** The flag and the paper both have `τῆι ἡμέραι`, which nobody gave. In the paper, nothing
sets it apart from the author's own. In proposed papers, `λόγος` became `λόγοσ`, `Straße` became
`strasse`, and `so...` became `so..`.

### Bug 4: a tester who was removed before an upgrade gets the puzzle back without declaring
**Input.** On the build of 51fcd5f, Bo records a result, and Ann removes him during testing. Start
today's build on that data, and have Ann add him again.

**Right answer.** He has no assignments. NOTES.md says that a removed tester never gets a puzzle back,
and README.md that a writer tests nothing until they've declared.

**What it did.** His `languages` were `null`, but the puzzle was in his assignments, and he replaced
his result, with 204.

### Another input for the first review's bug
`"k\u1fb3\u00ad\u0338"`, saved by the build of 3a059b2, doesn't match the same text typed today, so
there's no flag. It takes an iota subscript, an invisible character and then a combining mark. Those
were the only 17 failures in 25,000 drawn answers, upgraded from four earlier builds.

### For the owner to decide
I saw each of these happen. Each is allowed today, and could hurt.
1. **Should a name match when it's written with another, or with a remark?** Writers who declared
   `Welsh (basic)`, or `English, Welsh` as one name, were given a `Welsh` puzzle. One who declared
   `Swahili` was given one in `Swahili (Kiswahili)`. Nor do letters match across keyboards: `فارسی`
   with a Persian and an Arabic yeh, or `Чӑвашла` with a Cyrillic and a Latin `ă`.
2. **Should the time of a tester who gave up count as a solving time?** Two testers left everything
   blank after 5 minutes, and the third solved it in 120. It was selected for a 10-minute paper.
3. **Should work be shared again when writers declare after the start?** With 24 puzzles and 12 writers
   who all declared late, the first three got 22 puzzles each, the fourth got 6, and eight got none.
4. **Should students see every name in `languages`?** Authors are told to list each language that would
   give the puzzle away. So the students' copy of an Afrikaans puzzle also said `Dutch`, which is a hint.
5. **Should one member be able to fill the server?** With its memory limited to 400 MiB, one writer's
   4,120 long puzzles did. In someone else's contest, a result and a late declaration then got 507,
   but closing still worked.

### What else I tried, and found sound
- 336 plans over 24 to 200 puzzles, against an exact search of my own for the most topics × levels ×
  families. Only three fell short, by at most 9%. They had 200 puzzles, and `is_best_mix` was false.
- Signing up with no code on 200 connections, with near misses, and by query string. The code was in
  neither the log nor the data. Nor were answers, puzzle ids or tokens in the log.
- Logging out, across a kill; one idempotency key from two members, and for two puzzles; names in other
  cases and scripts; ids of 60,000 bytes; and paging through 298 contests.
- 90 races of closing with results and a late declaration, and 90 of making a paper final with
  reopening its flag and shortening the contest.
- 100,000 accepted answers of 111 words each: the paper took under 1 s, also after a kill.
- A kill while memory was full lost no puzzle.

# Olympiad Problem Trials

This HTTP service helps the writers of a linguistics olympiad try out their puzzles and choose the
ones for the contest. Each puzzle goes to anonymous testers, who didn't write it and don't know its
language. They privately record their answers, their time and their ratings.

When the contest's chair closes testing, the service measures how hard each puzzle was. It flags any
wrong answer that two or more testers shared, since that may reveal an ambiguity. It then proposes a
paper that fits the contest's length and mixes topics, difficulties and language families. The chair
can shape that paper, make it final, and get a copy for the students.

- [Running it](#running-it)
- [An example](#an-example)
- [The routes](#the-routes)
- [The rules](#the-rules)
- [Limits](#limits)
- [Upgrading](#upgrading)
- [What's proved, and what's only tested](#whats-proved-and-whats-only-tested)

## Running it

    stet build
    JOIN_CODE=glottal-stop-2027 tmp/main

It listens on http://127.0.0.1:8080 and keeps its data in data/. Set `HOST`, `PORT` or `DATA` to
change those, and `HOSTS` to the names that it's reached by.

**Set `JOIN_CODE`** to a code of your own, and give it to your writers, who need it to sign up.
Without it, anyone who can reach the service can sign up. Make it random, since wrong guesses aren't
limited. If it has under 16 bytes, or is empty, the server says so and exits with 2, before it opens
the data. Setting or changing it takes a restart, and existing accounts and tokens keep working.

## An example
This takes one puzzle from submission to the students' copy. Start the server as above, with no data,
and run these commands in another shell. They need curl 7.82 or later. First come three helpers, which
pick a field out of a reply, sign someone up, and send a request as that person.

```sh
url=http://127.0.0.1:8080 code=glottal-stop-2027
field() { sed "s/.*\"$1\":\"\([^\"]*\)\".*/\1/"; }
join() { curl -s $url/join --json "{\"name\":\"$1\",\"password\":\"a long password\",\"code\":\"$code\"}" | field token; }
call() { curl -s -H "Authorization: Bearer $1" -X "$2" "$url$3" ${4:+--json} ${4:+"$4"}; }
```

**1. Gather the writers.** Ann, Bo and Cy sign up. Ann makes a contest, which she then chairs, and adds
the other two. They declare the languages that they know, since until then they can't test anything.

```sh
ann=$(join ann) bo=$(join bo) cy=$(join cy)
contest=/contests/$(call $ann POST /contests '{"title":"Final","minutes":180}' | field id)
call $ann POST $contest/writers '{"name":"bo"}' > /dev/null
call $ann POST $contest/writers '{"name":"cy"}' > /dev/null
call $bo PUT $contest/languages '{"languages":["English","Welsh"]}'
call $cy PUT $contest/languages '{"languages":["English"]}'
```

**2. Start testing.** Ann submits a Swahili puzzle and starts the trials. It goes to Bo and Cy, who see
neither its author nor its answer. The replies here are wrapped to fit, and your ids will differ.

```sh
puzzle=$(call $ann POST $contest/puzzles '{
  "title": "Children and books", "languages": ["Swahili", "Kiswahili"],
  "family": "Bantu", "topic": "morphology",
  "statement": "mtoto: child, watoto: children, kitabu: book, vitabu: books, kiti: chair",
  "parts": [{"question": "Translate: chairs", "answers": ["viti"]}]}' | field id)
call $ann POST $contest/start
call $bo GET $contest/assignments/$puzzle
```
```json
{"id":"06648cd0db1a38da584e8c50a34604d9","title":"Children and books",
 "languages":["Swahili","Kiswahili"],
 "statement":"mtoto: child, watoto: children, kitabu: book, vitabu: books, kiti: chair",
 "questions":["Translate: chairs"]}
```

**3. Record the results, and close.** Bo and Cy make the same mistake, though they type it differently.
Once Ann closes testing, the puzzle's report flags that answer, which keeps it out of the paper.

```sh
result=$contest/assignments/$puzzle/result
call $bo PUT $result '{"answers":["wati"],"minutes":20,"difficulty":2,"enjoyment":4}'
call $cy PUT $result '{"answers":["Wati."],"minutes":25,"difficulty":3,"enjoyment":5}'
call $ann POST $contest/close
call $ann GET $contest/puzzles/$puzzle/report
```
```json
{"results":2,
 "measures":{"median_minutes":22.5,"level":"hard",
  "mean_difficulty_rating":2.5,"mean_enjoyment_rating":4.5,
  "parts":[{"part":1,"solved_by":0,"percent_missed":100,"level":"hard"}]},
 "flags":[{"flag":1,"part":1,"answer":"wati","testers":2,"ruling":null}],
 "obstacle":"unresolved_flag"}
```

**4. Rule on the flag, and get a paper.** Ann decides that `wati` is just a tempting mistake. She asks
for a paper of one puzzle that includes this one, and reads what's proposed.

```sh
call $ann PUT $contest/puzzles/$puzzle/flags/1/ruling '{"verdict":"dismissed","reason":"ki- becomes vi-"}'
call $ann PUT $contest/paper/plan "{\"count\":1,\"pinned\":[\"$puzzle\"]}"
call $ann GET $contest/paper
```
```json
{"minutes":180,"total_median_minutes":22.5,"is_best_mix":true,"is_final":false,
 "selected":[{"median_minutes":22.5,"level":"hard","puzzle":{
  "id":"06648cd0db1a38da584e8c50a34604d9","title":"Children and books",
  "languages":["Swahili","Kiswahili"],"family":"Bantu","topic":"morphology",
  "statement":"mtoto: child, watoto: children, kitabu: book, vitabu: books, kiti: chair",
  "parts":[{"question":"Translate: chairs","answers":["viti"],"is_case_sensitive":false}]}}],
 "left_out":[]}
```

**5. Make it final.** Ann lists the paper's puzzles in the order that she wants. She can then get the
students' copy, which has no answers.

```sh
call $ann PUT $contest/paper/final "{\"puzzles\":[\"$puzzle\"]}"
call $ann GET $contest/paper/questions
```
```json
{"title":"Final","minutes":180,"puzzles":[{
 "number":1,"title":"Children and books","languages":["Swahili","Kiswahili"],
 "statement":"mtoto: child, watoto: children, kitabu: book, vitabu: books, kiti: chair",
 "questions":["Translate: chairs"]}]}
```

## The routes
Requests and replies are JSON. A refusal looks like
`{"error":"wrong_phase","message":"Testing has closed."}`.

### Accounts
`POST /join` and `POST /login` take a `name` and a `password`, and return a bearer `token`, which
`POST /logout` ends. If `JOIN_CODE` is set, `POST /join` also needs exactly that as its `code`, or
else it gets 403 `bad_join_code`, whether or not the name is taken. Otherwise a `code` is ignored.

An email address is only a name here, and **nothing checks who owns it.** So before you add a writer
by one, ask them whether that account is theirs.

### Contests
`POST /contests` takes a `title`, `minutes` and `testers_per_puzzle` (2 to 10, or 3 if it's left
out), and makes you its chair. `GET /contests` lists yours, in pages (`?limit=`, and `?from=` with
the last page's `next`).

A contest is `collecting`, then `testing`, then `closed`. These routes are under `/contests/:contest`,
and are 404 to anyone who isn't one of its writers. The chair is a writer too.

| Route | Who | What it does |
|-|-|-|
| `GET` | writer | Shows the contest and its phase |
| `PATCH` | chair | Changes its `title` or `minutes` |
| `POST`, `GET /writers` | chair | Adds a member by the `name` that they log in with, or lists the writers |
| `DELETE /writers/:writer` | chair, or that writer | Removes them, and gives the puzzles that they were testing to other writers. Their results stay |
| `PUT`, `GET /languages` | writer | Declares the `languages` that you know. You test nothing until you have |
| `POST /puzzles` | writer | Submits a puzzle, while collecting |
| `GET /puzzles` | writer | Lists yours, or all for the chair, with counts of testers and results |
| `PUT`, `DELETE /puzzles/:puzzle` | author | Revises or withdraws it, while collecting |
| `GET /puzzles/:puzzle` | author, or chair once closed | Shows it with its answers |
| `POST /puzzles/:puzzle/carry` | chair of both contests | Once closed, copies it to the contest whose id is `to`, which has to be collecting. Answers 201 with the copy's `id` |
| `POST /start` | chair | Fixes the puzzles, and gives each to the least busy writers who may test it |
| `GET /assignments` | writer | Lists the puzzles that you're testing |
| `GET`, `DELETE /assignments/:puzzle` | tester | Shows its questions, or declines it |
| `PUT`, `GET /assignments/:puzzle/result` | tester | Records `answers` (`""` to skip one), `minutes`, and `difficulty` and `enjoyment` from 1 to 5. You can replace it until closing |
| `POST /close` | chair | Ends testing, and unseals the reports |
| `GET /puzzles/:puzzle/report` | author, chair | Shows the flags, and as `measures` the median time, ratings and each part's difficulty. With fewer than two results, `measures` is `null` |
| `PUT`, `DELETE /puzzles/:puzzle/flags/:flag/ruling` | chair | Resolves a flag with a `verdict` and a `reason`, or reopens it. An `accepted` answer counts as right from then on, and a `dismissed` one stays wrong |
| `GET /paper` | chair | Proposes the paper, from easy to hard, and says why each other puzzle was left out. While `is_final` is true, it shows the final paper, in the chair's order |
| `PUT`, `GET /paper/plan` | chair | Replaces or reads the plan: a `count` of puzzles (1 to 200, or `null` for any), and the ids that are `pinned` and `barred`. Each may be left out |
| `PUT /paper/final` | chair | Makes the proposed paper final. `puzzles` has its ids, in the order in which students will meet them |
| `DELETE /paper/final` | chair | Makes it a proposal again, and keeps the plan |
| `GET /paper/questions` | chair | Gives the students' copy: the contest's `title` and `minutes`, and each puzzle's `number`, `title`, `languages`, `statement` and `questions` |

A puzzle's `languages` should have every name of each language that would give it away, since the
service doesn't know that Farsi is Persian. Its `topic` is `phonology`, `morphology`, `syntax`,
`semantics`, `writing_system`, `number_system`, `kinship` or `other`.

## The rules
NOTES.md has the rules that must always hold, and some finer points.

### When two names match
Nobody tests a puzzle if one of its `languages` matches a name that they've declared. Names of
languages and families match whatever their case, accents, spaces or punctuation. A vowel sign is an
accent, so `मुंडा` (Munda) matches `मांडे` (Mande). That can cost a puzzle a tester, or merge two families.

A language's name, declared or a puzzle's, also stands for each piece into which `(` `)` `,` `;` and
`/` divide it, unless the piece has no letter or digit. So `Welsh (basic)` and `English, Welsh` both
match `Welsh`, but `basic Welsh` doesn't. Any piece will do, so `Sami (Northern)` matches
`Sotho (Northern)`. A family's name has no pieces.

### When two answers match
Answers are compared without regard to extra spaces, a final `.`, the style of apostrophe, or
case, unless the part has `"is_case_sensitive": true`. Accents and word breaks count. Invisible
characters don't, such as soft hyphens, zero-width spaces and direction marks, apart from joiners
and variation selectors, which change the shapes of letters. A final `。` counts, and so do the
styles of hyphens and double quotes. No part can make a final `.` count, so `.-.` matches `.-`.

Ignoring case doesn't turn `ß` or `ẞ` into `ss`, or an iota subscript into `ι`. So `IN MAẞEN` matches
`in Maßen`, but `STRASSE` misses `Straße`, and `ἡμέραι` misses `ἡμέρᾳ`.

Spaces just before or after `,` `;` `+` `×` or `=` don't count, even in a case-sensitive part, and a
flag shows none there. So `1A, 2C` matches `1A,2C`, but not `1A 2C` or `1A; 2C`. Spaces do count
beside other marks, such as `-`, `≠` or `，`.

These seven are all one apostrophe, even in a case-sensitive part, and a flag shows it as `'`:
U+0027 `'`, U+2018 `‘`, U+2019 `’`, U+02BB `ʻ`, U+02BC `ʼ`, U+A78B `Ꞌ` and U+A78C `ꞌ`. So a puzzle
can't use two of them for different sounds. Other marks count, such as `ʿ`, `ʾ`, `ʔ` and `ˈ`. Authors
and testers read their own answers back as they typed them.

### Difficulty and time
A part or a puzzle is easy if under a third of its answers missed, and hard if two thirds or more
did. Otherwise it's medium.

For the median time alone, a result whose answers are all blank takes the longest time in any of that
puzzle's results. A puzzle with two or more results has measures, even if they're all blank.

### The proposed paper
The paper and its routes are open after closing. A puzzle qualifies for it with at least two results,
not all of them blank, and no unresolved flag.

The paper has the highest number of topics × difficulty levels × language families that fits the
contest's length and meets the plan. A tie goes to the highest total of mean enjoyment ratings. If
there are too many ways to choose, it's the best that was found, and `is_best_mix` is false.

A puzzle is left out as `barred` if the plan excludes it, and as `too_few_results` or `unresolved_flag`
if it doesn't qualify. Any other is left out as `no_time_left`, or `no_place_left` if the plan has a
count.

After a part's own answers, the paper has those that were accepted, each exactly as it was most often
typed for that part. A tie goes to the first in order of code points. A flag shows the compared form.

### The chair's plan
A plan can set the paper's count of puzzles, pin those that it must have, and bar those that it mustn't.

A plan is 400 if it names a puzzle twice or one that isn't in the contest, or has more pins than
its count. A pin excuses nothing. A plan that no paper meets is still saved, and the paper is then
409, with the first of these that applies:
1. `pinned_not_ready`: a pin has too few results or an unresolved flag. The message has the first's id.
2. `too_few_puzzles`: fewer than `count` qualify and aren't barred.
3. `over_time`: even the shortest paper is too long. The message has its minutes.

### The final paper
A final paper needs exactly the ids that are proposed at that moment, or it's 409 `paper_changed`.
An empty list or a repeated id is 400, and a plan that can't be met gets its own 409. Until the paper
is reopened, setting the plan, amending the contest, making or reopening a ruling, and making it final
again are 409 `paper_is_final`. Writers can still come and go. While it isn't final, the students'
copy is 409 `paper_not_final`.

### Carrying a puzzle
A carried puzzle is a new puzzle of the second contest, by the same author, with the text and answers
that they last gave. No testers, results, rulings or accepted answers come with it. Any puzzle can be
carried, even a flagged one or one in a final paper. Carrying doesn't make its author a writer there,
but if they are one, they can revise or withdraw it as usual. The chair never tests the copy, even once
it's revised, since they can read the original's answers.

The first contest is checked, then the puzzle, and then the second contest, with 404, 403 `chair_only`
or 409 `wrong_phase`. Then it's 409 `already_carried` if the second still has a copy made directly from
this puzzle, and last 409 `too_many_puzzles`.

## Limits

### Sizes
- A request has up to 64 KiB, and a member chairs up to 100 contests.
- A contest lasts up to a week, and has up to 100 writers and 200 puzzles. Only its author can withdraw
  a puzzle, so one writer can use up all 200 places, and removing that writer doesn't free them.
- A writer declares up to 300 languages. A puzzle has up to 20 language names and 100 parts, each with
  up to 50 answers of 500 bytes. A ruling's reason has up to 2,000 bytes.
- Within these limits, one member's contests can take about 17 GB of the server's memory. That's 100
  times the 170 MB that we measured for the costliest one we could make, whose 200 puzzles each had
  5,000 answers and 660 pieces of names.
- If one member fills the server's memory, other members' results are refused. So keep `JOIN_CODE`
  from strangers.

### Testers
- Languages and times are taken on trust.
- A declaration belongs to one contest, and a new one replaces the last.
- Writers who declare after the start share the work unevenly, so everyone should declare first.
- Full-width marks such as `（` and `，` don't divide a name, so a writer who declares `中文（粵語）` can be
  given a `粵語` puzzle. Nor do look-alike letters from different keyboards match, such as a Cyrillic and
  a Latin `ă`.
- A puzzle's count of `testers` includes those who have left the contest or were removed.
- A tester with a result, whom the first version of this service removed, gets that puzzle back without
  declaring if they're added again.

### Papers and copies
- The students' copy shows every name in a puzzle's `languages`, which may be a hint.
- A carried copy can look quick and easy if its original's testers test it, which they may.
- The chair can't undo a carry.
- Two copies of one puzzle can be in the same paper.

### What isn't hidden
- In a very small contest, or one that the chair has made small, people can work out who the testers
  must have been.
- A puzzle's counts move as writers declare, decline and record, so someone who knows when a writer did
  so learns more. The chair can see when each writer first declares.
- A writer who takes over a puzzle, and knows who was just removed, learns that they had been testing
  it. That writer could be the chair's second account, so the chair is trusted not to hunt for testers.
- A puzzle's id shows when it was submitted, which may point to its author.
- A chair who gave one of a puzzle's two results can work out the other's time and ratings.
- The paper shows an accepted answer as a tester typed it, and their way of typing may point to them.
- The chair can read a copy's answers in its original while the copy is being tested. Its testers see
  its questions even if they're outside the first contest, and the original is in a final paper.

## Upgrading
Take a backup first, since an earlier version may not open the data afterward. If that version compared
answers differently, the first start marks every answer again, which takes about 15 s for the largest
contest.

**Answers and rulings.** A contest that was saved by an earlier version is marked as if each answer had
been typed today. A ruling stays with its flag, but goes if that flag's answers no longer all match.
Where several flags become one, that shows one of their rulings, unless their verdicts disagree. Then
it's unresolved until the chair rules again. A flag whose answer now matches one of the author's goes,
with its ruling.

**Testers.** If an upgrade first matches a tester's declaration with their puzzle's language, they lose
that puzzle and their result, unless the contest has closed. A closed contest keeps such a result.

**Final papers.** A final paper keeps its puzzles and their order, and shows the corrected measures and
answers. But it and its students' copy are 409 `paper_outdated`, until the chair reopens it, if now:
- one of its puzzles doesn't qualify;
- it's too long; or
- the plan has no count, and another puzzle qualifies, isn't barred and still fits.

## What's proved, and what's only tested
In short, these are **proved:**
- No request leaves anyone testing their own puzzle, or one in a language that's in their latest
  declaration in that contest.
- No puzzle in a paper has an unresolved shared wrong answer.
- A paper's median times add up to no more than the contest's length, and it meets the chair's plan.
- Only its tester records a result, and only before closing.
- A puzzle's answers and its report go only to its author and the chair.

These are **only tested:**
- which spellings of a name or an answer count as the same;
- how good a paper's mix is, how difficulty is measured, and how evenly the work is shared;
- reading requests and writing replies; and
- surviving a crash, and upgrading an earlier version's data.

The next two sections give the details. To run the proofs and then the tests:

    stet prove --thorough
    stet test --thorough --scripts

One slower script, which proposes a paper with 100,000 rulings and makes it final, is run by itself:

    stet build
    DATA=$(mktemp -d) PROGRAM=$PWD/tmp/main PORT=8091 URL=http://127.0.0.1:8091 stet run slow/rulings.stet

### Proved
The proofs trust sign-in and the store. They say nothing of a request that panics, or of the time and
memory that one takes.

Each answer and language name is saved with a *comparable form*, which leaves out the differences that
don't count. The proofs go by those forms. They also take one contest at a time, and so treat a carried
copy as a new puzzle. Its original's results, flags and secrets, and declarations in the first contest,
don't count for it.

**Signing up.** While the server has a code, `POST /join` goes on to sign someone up exactly if the code
that it read from the request is equal to it. The compiler checks that no other route signs anyone up.

**Every change.** These are proved for every route, and also checked at each change:
- Nobody is a tester of their own puzzle, or of one in a language that's in their latest declaration
  in that contest, as a name or a piece of one.
- Only a puzzle's testers, and those who were removed from the contest since, have results for it.
- A result changes only before closing, and only by its tester, except that the server may discard
  it if they've declared the puzzle's language.
- Only its author submits, revises or withdraws a puzzle, and none is added or changed once testing starts.
- Only the chair of both contests carries a puzzle, and only from one that's closed. The copy starts
  with the original's author, text and answers, and no revision changes where it came from.
- The chair is never made a tester of a carried puzzle.
- Only the chair adds writers, moves the contest to its next phase, or resolves a flag.
- Only the chair sets the plan, makes the paper final or reopens it, and only after closing.
- While a paper is final, nothing changes its saved puzzles and their order, or the contest's title,
  length, plan or rulings.

**Particular changes.**
- A valid result is accepted and saved as it was given. A valid declaration is saved with one spelling
  of each name, and the forms of all its names and their pieces.
- Every route saves an answer with the comparable form that its part calls for. A new copy keeps its
  original's forms instead.
- A puzzle is carried exactly if none of the refusals under "Carrying a puzzle" applies.
- Carrying changes nothing that's saved for the first contest. Nor does any later change to the copy's
  contest, since no change touches two contests.
- An upgrade can make two names match, so the server checks each contest that's in testing as it
  starts. The check takes every tester off the puzzles whose language they've declared, and discards
  nobody else's result.

**Flags and the paper.** These are proved from the saved results and rulings. A puzzle's *findings* are
what its report and the paper are both made from.
- A puzzle's findings have each of its results once, and no others.
- The flags are exactly the wrong answers, other than blanks, that two or more testers gave to a part.
- A flag is resolved exactly if it has saved rulings and their verdicts agree. One that an earlier
  version saved counts only if the answers that it was about all have that flag's form now.
- Only the chair is given a paper, and only after closing. It's then refused only if it's final and
  outdated, or if no set of puzzles that qualify meets the plan and fits, which takes a pin or a count.
- That paper has every pinned puzzle, no barred one, and exactly the plan's count if it has one.
- No puzzle in that paper has a wrong answer that two testers share, unless it's resolved.
- Its puzzles' median times add up to no more than the contest's length, with an all-blank result
  counted at its puzzle's longest time. None is selected twice. Without a count, none that
  qualifies, isn't barred and would still fit is left out.

Those hold of a final paper too, because it's selected anew from its saved puzzles. That this gives
just those puzzles, in the chair's order, is **checked on every read,** which would get 500 otherwise.
It's proved that only the chair gets a students' copy, and only of a final paper.

These are proved of just the function that does the job:
- A selected puzzle has at least two results, not all of them blank, and is shown with its median time.
- A flag's ruling is one of those that were saved, and an answer that the author lists has none.
- A final paper is called outdated exactly in the three cases under "Upgrading".
- A report has measures exactly if there are two or more results. With fewer, it has no flags either,
  and says only how many there are, and that they're too few.

**Secrets.** These are proved of the functions by which routes read a contest, refusals included:
- A puzzle with its answers goes only to its author or, after closing, the chair. Its findings go
  only to those two, after closing. Anyone else who asks for its questions has to be its tester.
- The plan and the final paper go only to the chair.
- Apart from those findings and the chair's paper, nothing that a writer reads depends on who else
  tests a puzzle or on their results, except through its counts of testers and results. Nor does it
  depend on which other writer wrote a puzzle, or on answers that they may not see.
- The order of the results in the findings, which is all that says whose they are, changes no count,
  median or mean rating, nor which answers are flagged.

### Only tested
**Requests.** Tests cover reading a request into a function's arguments, passing the signed-in member
on to a read, and writing the reply as JSON.

**Spellings.** Which spellings get the same comparable form is tested on each case and normal form of
every character to U+1FFFF, and on drawn words in drawn spellings. How a name is divided into pieces is
tested on every character to U+FFFF, and on drawn names.

**Accounts.**
- Signing up is given the code in `JOIN_CODE`, a short code is refused, and accounts outlast a change of
  code.
- The code is in no reply, log line or saved data. That doesn't cover a member who types it somewhere
  else, as in a title.
- A member can be added by any name that logs them in, and logging out ends just that token.

**Testers and copies.**
- Puzzles get all the testers that they can, and at the start the work is shared evenly.
- A carry gets the right refusal, and a copy starts with no testers, results or rulings.

**Reports and the paper.**
- A plain model checks the flags and the median as a report shows them, and that a ruling goes to the
  flag with that number. It also checks the paper's total, and its reasons for leaving a puzzle out.
- Other models check how a paper spells an accepted answer, and which reason an impossible plan is
  given, with its id or its minutes.
- The quality of the mix is compared with trying every subset.
- Drawn results check that a blank one never shortens a median.
- Examples check the difficulties and ratings, the reasons `barred` and `no_place_left`, that a plan's
  ids are the contest's, the text and answers that the paper shows, and what's in the students' copy.
- Examples also check that only the paper proposed at that moment is made final, even while other
  requests race with it, and that it then reads the same after a crash.

**Secrets.**
- The order of the results doesn't change the order of the flags, a puzzle's level or the paper.
- A writer's lists have only the puzzles that they wrote or are testing, unless they're the chair.
- `GET /contests` and the replies to writes give nothing away.
- Removing a writer changes neither the chair's counts nor the chair's assignments, and tells nobody
  whether that writer had a result.
- The chair's list of writers leaves out their languages.

**Upgrades.** These are tested on saved contests, and on drawn answers as each version saved them. That
includes checking the testers as the server starts, saving what that mends, and refusing an outdated
paper as `paper_outdated`.

**Failures and size.** Tests check that results survive crashes and a failing disk, and that the work on
a puzzle doesn't grow with the square of its results. They also run the largest contest that the limits
allow, with ten results for each puzzle.

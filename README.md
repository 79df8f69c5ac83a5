# doubt

`doubt` tells an imaging facility whose pictures can't be trusted after a microscope fails a test.

The facility tests its microscopes with reference slides, and each test uses one lamp, lens, filter
and detector. You give `doubt` CSV sheets of those tests, of repairs and of researchers' imaging
sessions, and it adds them to a saved history. It compares the passes with the failures to work out
which part went wrong and when, and it suggests what to test next. It also writes a message to the
owner of each session whose status changes.

## An example
Build the program with `stet build`, which writes it to `tmp/main`. Then run these commands from the
project's folder. To start again, remove the `microscope-history` folder that they make.

On the microscope called north, two tests passed on 4 January, and one failed on the 6th. Ana and
Ben took pictures on the day between.
```console
$ cat example/tests.csv
id,microscope,time,lamp,lens,filter,detector,result
T1,north,2027-01-04 08:00,led,40x,gfp,camera,pass
T2,north,2027-01-04 08:00,arc,20x,rfp,pmt,pass
T3,north,2027-01-06 08:00,led,40x,gfp,camera,fail
$ cat example/sessions.csv
id,microscope,owner,start,end,lamp,lens,filter,detector,pictures
S1,north,Ana,2027-01-05 09:00,2027-01-05 11:00,led,40x,gfp,camera,fin-1.tif;fin-2.tif
S2,north,Ben,2027-01-05 13:00,2027-01-05 14:00,led,20x,gfp;rfp,camera,eye.tif
```

The `add` command saves those records, and reports what has changed. Any of four parts could have
caused the failure, so both sessions are in doubt. The suggested test would halve the suspects.
```console
$ tmp/main add --tests example/tests.csv --sessions example/sessions.csv
Tests: 3 new
Repairs: 0 new
Sessions: 2 new

Microscopes with parts not seen before (1):
  north: lamp arc, lamp led, lens 20x, lens 40x, filter gfp, filter rfp, detector camera, detector pmt

Failed tests, new or changed (1):
  T3 on north at 2027-01-06 08:00: 4 suspects
    lamp led: last known good at 2027-01-04 08:00; not repaired
    lens 40x: last known good at 2027-01-04 08:00; not repaired
    filter gfp: last known good at 2027-01-04 08:00; not repaired
    detector camera: last known good at 2027-01-04 08:00; not repaired

Sessions newly in doubt (2):
  S1 by Ana on north, 2027-01-05 09:00 to 2027-01-05 11:00
    lamp led: a suspect in failed test T3
    lens 40x: a suspect in failed test T3
    filter gfp: a suspect in failed test T3
    detector camera: a suspect in failed test T3
    pictures: fin-1.tif, fin-2.tif
  S2 by Ben on north, 2027-01-05 13:00 to 2027-01-05 14:00
    lamp led: a suspect in failed test T3
    lens 20x: waiting for a pass after the session
    filter gfp: a suspect in failed test T3
    filter rfp: waiting for a pass after the session
    detector camera: a suspect in failed test T3
    pictures: eye.tif

Next tests (1):
  north: lamp led, lens 40x, filter rfp, detector pmt
    a pass would rule out lamp led, lens 40x for T3
    that would leave filter gfp, detector camera

Wrote 2 messages to microscope-history/outbox.
```

That test fails too, but two more pass without the 40x lens, which is then repaired. Ben used the
other lens, so his session is cleared.
```console
$ cat example/retests.csv
id,microscope,time,lamp,lens,filter,detector,result
T4,north,2027-01-06 09:00,led,40x,rfp,pmt,fail
T5,north,2027-01-06 09:30,led,20x,gfp,camera,pass
T6,north,2027-01-06 10:00,arc,20x,rfp,pmt,pass
$ cat example/repairs.csv
id,microscope,time,lamp,lens,filter,detector
R1,north,2027-01-06 14:00,,40x,,
$ tmp/main add --tests example/retests.csv --repairs example/repairs.csv
Tests: 3 new
Repairs: 1 new
Sessions: 0 new

Failed tests, new or changed (2):
  T3 on north at 2027-01-06 08:00: 1 suspect
    lens 40x: last known good at 2027-01-04 08:00; repaired at 2027-01-06 14:00
  T4 on north at 2027-01-06 09:00: 1 suspect
    lens 40x: last known good at 2027-01-04 08:00; repaired at 2027-01-06 14:00

Sessions newly cleared (1):
  S2 by Ben on north, 2027-01-05 13:00 to 2027-01-05 14:00

Wrote 1 message to microscope-history/outbox.
```

Ben's message is now waiting in the outbox, and Ana's pictures are still in doubt.
```console
$ cat microscope-history/outbox/000003.txt
To: Ben
Subject: 1 session has changed status

S2 was in doubt, and is now cleared. Every part passed before and after it.
  S2 by Ben on north, 2027-01-05 13:00 to 2027-01-05 14:00
    pictures: eye.tif
$ tmp/main pictures
S1	Ana	fin-1.tif
S1	Ana	fin-2.tif
```

A slide can be at fault too. These sheets show that one called beads is bad, and then retire it.
The run needs `--new-parts`, because no earlier record names these slides.
```console
$ cat example/slides.csv
id,microscope,time,lamp,lens,filter,detector,slide,result
T7,north,2027-01-07 08:00,led,20x,gfp,camera,beads,fail
T8,north,2027-01-07 08:10,led,20x,gfp,camera,grid,pass
$ cat example/retired.csv
id,microscope,time,lamp,lens,filter,detector,slide,retire
R2,,2027-01-07 09:00,,,,,beads,yes
$ tmp/main add --tests example/slides.csv --repairs example/retired.csv --new-parts
Tests: 2 new
Repairs: 1 new
Sessions: 0 new

Slides not seen before (2):
  beads
  grid

Failed tests, new or changed (1):
  T7 on north at 2027-01-07 08:00: 1 suspect
    slide beads: no earlier pass; retired at 2027-01-07 09:00
$ tmp/main slides
beads	retired	-
grid	good	2027-01-07 08:10
```

## Commands
| Command | What it does |
|-|-|
| `add` | It adds the sheets named by `--tests`, `--repairs` and `--sessions` to the history. |
| `status` | It lists every failed test, and every session that isn't cleared. |
| `session ID` | It shows one session's status, and the reasons for it. |
| `pictures` | It lists the pictures in doubt, for everyone or for each `--owner NAME`. |
| `slides` | It lists each reference slide, with its state and its latest pass. |

The history is kept in `microscope-history/`, or in the folder that `--data` names. Each `add`
writes one message for each owner with news, as `outbox/000001.txt` and so on in that folder. The
program sends nothing itself, so send the `.txt` files on in order, and remove them if you like.

`add` prints its report first, and saves nothing if it can't, so no report is lost. To page through
a long one, send it to a file, and not to `head` or `less`. If a run is cut short, run it again. To
see the report without saving anything, pass `--dry-run`.

The exit code is 1 if a record or a name is refused, 2 for a wrong option or a file that can't be
used, and 3 if the report can't be printed. A closed pipe that leaves nothing unsaved gives 141, as
in other tools. A failed test isn't an error.

## The sheets
A sheet is a CSV file with a header. Every sheet has the columns `id`, `microscope`, `lamp`, `lens`,
`filter` and `detector`. Times are local, as in `2027-01-04 09:30`. Put `;` between several parts,
slides or pictures in a cell.

| Sheet | Other columns | Parts |
|-|-|-|
| `--tests` | `time`, `result` (pass, fail or void), and optionally `slide` and `void` | one of each kind |
| `--repairs` | `time`, and optionally `slide`, `retire` and `void` | those repaired, replaced or retired |
| `--sessions` | `owner`, `start`, `end`, `pictures` | all that it used |

Other columns are ignored, except that a repairs sheet with a column called `result` is refused,
since it's probably a sheet of tests. Records may come in any order, and rows that are already saved
are passed over, so you can hand in the same growing sheets every day.

### Correcting a record
To correct a saved row, change it and pass `--amend`. The report then lists each amended record,
with the old and new value of each column that changed. A different record needs a new id, or it
would replace the saved one.

To cancel a test or a repair that was entered by mistake, correct it to have yes under `void`. That
column takes yes, no or nothing. For a test, yes means exactly the same as a result of void.

### New parts and slides
A misspelled name could hide a failure or a repair from the real part, so `add` refuses names that
look wrong. If a part or a slide really is new, pass `--new-parts`, which skips these two checks for
that run.

- A new or amended test or session may only name parts and slides that some record named before the
  run. A saved repair counts for that, and a void record doesn't. If the history has no records yet,
  any names pass this check.
- A new or amended repair may only name parts that a test or a session on that microscope names, and
  slides that a test names. The run's own records count for that, and so does a void test, but
  another repair doesn't. Nor may a correction *strand* a saved repair, by taking away the last such
  mention of its part or slide.

A void record is never refused for its names.

### Slides
Under `slide`, a test has its reference slide's name, or nothing. One name is one slide on every
microscope. A repair lists there the slides that were remade or replaced. If it names no part as
well, its microscope is ignored and may be blank. Giving a saved test its slide needs `--amend`.

### Retiring a part or a slide
To throw something out, record a repair with yes under `retire`, which is read like `void`. That
retires all that the row names, and no suggested test uses them until a strictly later test, session
or ordinary repair names them again. Void records don't count, and a session goes by its start. A
suspect's line ends `retired at` if that was its first repair since the failure.

In every other way a retirement is a repair, and it never stands in for a pass. Like any repair's,
its date can explain a contradictory test, and so clear a session.

## How it reasons
The program assumes that a test fails when one of its parts is broken or its slide is bad, and that
either stays so until it's repaired. So a part or slide is ruled out if it has passed since the
failure, with no repair in between, and the rest are that test's **suspects**. A slide's passes on
every microscope count. If there are no suspects, the test is **contradictory**. A session, which
uses no slide, is:

- **in doubt** if it used a suspect, or a part of a contradictory test, and no pass or repair of
  that part lies between the session and the failure;
- otherwise **cleared** if every part passed before and after it, with no repair in between;
- otherwise **unverified**.

The likeliest suspects are those that would explain the most failures, and the suggested test splits
them as evenly as it can. If a slide has been seen that isn't retired, it names one too. If no test
would help, the report lists the likeliest suspects, with `(retired)` after each that's retired now.
It then says to replace a slide if every one in use is bad, or else to swap or repair a suspect.

`slides` prints a line for each slide that's been seen, with its name, its state and its latest pass
(or `-`), and tabs between them. A slide is:

- **retired** if it's been retired, and hasn't been named again;
- otherwise **bad** if it's the only suspect of a failure, and hasn't been repaired since;
- otherwise **suspect** if it's a suspect of a failure, and hasn't been repaired since;
- otherwise **good** if it has a pass that's later than all of its repairs;
- otherwise **untested**.

NOTES.md has the finer rules.

## Warnings and limits
**Keeping the history**
- Restoring an older `history.json` can leave an owner believing "cleared", because the program
  forgets its later messages. Undo a mistake with `--amend` instead.
- With a wrong `--data`, or in another working folder, `add` starts a new history. If `--data` is
  given twice, the last one counts.

**Filling in the sheets**
- A misspelling in the first run, or in one with `--new-parts`, makes a new part or slide that later
  runs accept. Only the report's lists of new ones show it, so look at those. When you mend one,
  mend any repair with the same spelling too.
- A void test lets a repair of its parts in. So if those two share a misspelling, later tests and
  sessions can use it without being refused.
- A date with too early a year is taken as written, which can clear a session wrongly. Only a time
  in the future is refused.
- A session has one owner, even if the name has a `;`. "Ana;Ben" is neither Ana nor Ben.
- Adding pictures to a session in doubt sends no message, so tell its owner yourself.
- A misspelled optional column is ignored. With the heading `retired`, nothing is retired.
- Leave `slide` blank if none was recorded. Anything else, even `n/a`, is a slide's name.
- Don't use a bare `"` as a ditto mark, since CSV takes all that lies between two of them as one
  cell, which can swallow a row. A sheet is refused if any cell, even in an unused column, has both
  a line break and at least as many commas as separate the header's columns. That refuses a real
  note of that shape too, so keep it on one line, or use fewer commas.
- A swallowed row that leaves fewer commas in the cell goes unseen. That can happen with ditto marks
  in three columns at once, or a stray quote in the header, so check the report's counts.

**Testing the microscopes**
- Test a part once more before you retire it, or the sessions that used it since its last pass can
  never be cleared.
- Don't test in the hour that repeats when the clocks go back. Times are taken as written, so a pass
  at the first 02:40 could clear a session that ended at the second 02:30.
- A fault that comes and goes may be blamed on a slide, and then holds no session back. So try a bad
  slide once more before replacing it.
- If every test fails, as with a broken stage, the suggestions can go through every combination. The
  program only ever suspects a lamp, lens, filter, detector or slide.

## What's proved
These hold for any records, taken as they're written, so a misspelled part counts as another part.
Some rules need faults to **behave as assumed**: a broken part or bad slide fails every test that
uses it, until a recorded repair cures it.

The proofs cover what the program works out. Reading the sheets is only tested, and so is getting
the answers into a report: which sessions, pictures, failures, slides and suggestions it lists, and
what it says of them.

**Sessions and failed tests**
- Each session gets exactly the status that's defined above, going by every test and repair in the
  history. The failed test that's given as the reason for a doubt is one that causes it.
- Every failed test is found, oldest first, with exactly the suspects that are defined above.
- Each suspect has the right dates: its last pass and last repair before the failure, and its first
  repair since. It's marked as retired exactly when it was retired at that first repair's time.
- A void test clears nothing, rules out nothing and casts no doubt.
- If faults behave as assumed, the part or slide that really made a test fail is among its suspects.
  It broke after that last pass, and it's still broken if it's had no repair since.
- If faults behave as assumed, a session that used a broken part is never cleared. Once that fault
  has failed a test, the session is in doubt, unless there was a repair that didn't cure it.
- A session is never said to be waiting for a retired part to pass. That part can still keep it from
  being cleared.

**Slides**
- Each slide gets exactly the state that's defined above.
- A slide that's called bad really is, and hasn't been fixed. That's if faults behave as assumed,
  and every failure comes from one of the test's parts or its recorded slide.
- A session that's in doubt because it used a suspect part stays so, whichever slides the tests and
  repairs name. But if the doubt comes from a contradictory test, naming its slide can lift it.
- A failure whose only suspect is its slide puts no session in doubt.
- Of the slides that it's given, it works out rightly whether every one in use is bad.

**A run of `add`**
- Its records are refused if it gives one id in two ways, or would change a saved record without
  `--amend`. Without `--new-parts`, they're also refused if they fail either check under "New parts
  and slides". Otherwise they're accepted.
- So once the history has records, a run without `--new-parts` leaves no test or session with a part
  or slide that no record named before it. Void records count on neither side.
- Nor does a run without `--new-parts` leave a repair in force for a part or slide that no test or
  session names, unless it was already so.
- After an accepted run, the history holds every record that it was given. No other is added,
  changed or dropped, even with `--amend`.
- It works out the list of amended records from the old and new versions of just those that changed.
  Which columns it prints, and that the list is in the report, is only tested.
- It works out one notice for each session whose status has changed, and one for a corrected owner
  whose last news is out of date. No session gets two, and there are no others. This goes by what
  the saved history says that owners were told.
- Each notice, with the old status and the new, is in a message that's addressed to its owner. Each
  owner with news has one message. The rest of its text is only tested.

**Saving**
- What's saved is the history that the run loaded, with that run's changes, in a form that reads
  back the same.
- A run only saves once its report has been printed.
- Unless it's a dry run, an `add` only succeeds once it has drafted its messages, saved, and
  released the drafts, in that order. That the messages then really are in the outbox, once each, is
  only tested.
- A run whose records are refused writes, releases and removes no file. That it makes no folder is
  only tested.
- `--dry-run`, `status`, `session`, `pictures` and `slides` write no file.

**A suggested test**
- If it's run after all that's on record and passes, it rules out just the suspects that it's meant
  to. That's at least one of its failure's suspects, and not all of them.
- It uses no part or slide that's retired in the records that it's worked out from. That a report
  works it out from the latest records is only tested.

## What's only tested
- Reading the sheets is only tested, and so is the text of the reports and messages. Random
  histories are compared with a slow model, word for word: all that `add`, `status`, `session`,
  `pictures` and `slides` report, and each owner's messages. That includes which of a suspect's
  dates are printed, and which failures and sessions a run calls new or changed. The histories have
  several owners, two microscopes, shared slides, mixed and refused runs, corrections, void records,
  misspelled and stranded repairs, unseen names, retirements, and sessions with two parts of a kind.
- The refusal for new names prints each of them, with a record that has it, and comes last.
- Stray quotes in one or two columns of notes never hide a row, unless one is in the header.
- The history is loaded from the right file, a damaged one is never taken for an empty one, and
  loading changes nothing but an earlier version's spellings. A history from before slides, or
  before retirements, opens with the same statuses, report and suggestion.
- A run saves all or nothing, it or its repeat reports the changes, and each message reaches the
  outbox once. This is tried under simulated kills, power cuts and disk failures, and the saving is
  tried with two runs at once.
- A suggested test has one part of each kind from the right microscope, and a slide if there's one
  to use. On the random histories it's compared with every combination of the microscope's parts and
  the slides that aren't retired: one is suggested whenever one would help, it could pass, and no
  other splits the likeliest suspects more evenly. In set examples, following the suggestions finds
  one or two broken parts, or a bad slide.
- The example above prints what it shows.
- With ten years of ten microscopes (134,000 tests and 67,000 sessions), a command takes up to about
  three seconds and 600 MB. A script checks the answers, and those figures are measured by hand.

## What's checked as it runs
A saved history's shape is checked each time it's read, and one that fails is reported and left as
it is.

## Checking a change
Run `stet prove --thorough`, and then `stet test --thorough --scripts`. The claims are beside the
code in `src/`, and their main terms are defined in `src/definitions.stet`. The slow model is in
`src/model.tests`, and the tests of whole commands are in `src/scenes/`, by topic.

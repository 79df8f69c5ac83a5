# Reviews
Each review describes the program as it was then. Gaps 2, 3, 9, 10, 14 and 15 have since been closed
or narrowed, and the owner has accepted gap 7. README.md and NOTES.md say what holds today.

## 2027-01-08, after retirements (35d2ea0)
**No bug found.**

### What was tried
All of it was on the built program.
- 3,000 random histories of six runs each, with many ties, corrections, voids, shared slides and
  retirements, against a model that was written for this review. Statuses, messages, suspects,
  `pictures` and `slides` agreed. A helpful test was suggested whenever there was one, and it never
  used anything retired.
- Odd sheets: repeated or blank columns, short and long rows, stray quotes, other encodings and line
  ends, invisible characters, odd times, a sheet given twice, and a report piped back in. Each was
  read rightly or refused.
- 200 runs killed at random and repeated, and 20 runs at once. Each message arrived once.
- A closed or full output, a history that's cut short or empty, one history inside another, and
  links. A sheet or the whole folder may be a link. A `history.json` or an `outbox` that leads out
  of the folder is refused, and nothing is saved.
- Ten years of ten microscopes took 1.6 s and 620 MB. With 17,000 failures it took 5 s. A history
  that the build before retirements saved gave the same reports in both builds.

### For the owner to decide
README.md or NOTES.md names each of these gaps, or the rule behind it, but they could hurt someone.
The worst is first. Unless it says otherwise, led, 40x, gfp and cam pass on 4 January, and Ana's
session S1 uses them on the 5th.

1. **Restoring a backup can leave an owner believing "cleared".** They fail on the 6th, and Ana is
   told that S1 is in doubt. Copy `history.json`, and amend the failure to a pass by mistake, so
   she's told that it's cleared. Put the copy back to undo that. S1 is in doubt again, but later
   runs don't tell her. NOTES.md only warns of repeated messages. Undoing it with `--amend` is safe.
2. **A misspelled test can let a session be cleared.** They pass again on the 6th. A test with lens
   `40×` fails during S1, and Ana is told that S1 is cleared. That misspelling also lets a repair of
   `40×` in without `--new-parts`, and S1 is cleared across it. Only the list of new parts shows it.
3. **A misspelled session stays off the list of pictures.** S1 has `gfp, rfp` for `gfp;rfp`, and gfp
   is the only suspect of a failure on the 6th. S1 is unverified, and `pictures` prints nothing.
4. **A slide can take the blame for a fault that comes and goes.** They fail during S1 and pass on
   the 6th. With no slide recorded, that's contradictory and S1 is in doubt. If the failed test
   names a slide that isn't used again, S1 is cleared, and Ana's message mentions no failure.
5. **Nobody hears of a failure that follows an unchecked repair.** 40x is repaired after S1, and is
   then the only suspect of its very next test. S1 stays unverified, and Ana gets no message.
6. **The hour that repeats can clear a session.** A pass at the first 01:40 clears a session from
   the second 01:10 to 01:30, with no warning.
7. **A retired part still holds its sessions up,** which is the open question in NOTES.md. If 40x is
   retired on the 6th with no new pass, S1 can never be cleared. A last pass at the same minute as
   the retirement doesn't help. If cam, the only detector, is retired, S1's other parts still say
   "waiting for a pass after the session", though no pass could clear it.
8. **An ignored column can get a binned part suggested.** With the heading `retired` for `retire`,
   yes is saved as an ordinary repair, and the same report suggests that lens. A later session with
   yes under `void` also brings a retired lens back, since sessions can't be void.
9. **The "no test" entry can mislead.** It says "swap in a spare, or repair one of them" of a list
   that includes a retired lens. And while every slide is bad, it doesn't say that a slide is what's
   needed.

## 2027-01-08, a second look (443c636)
**No bug found.**

### What was tried
All of it was on the built program, in places where the review above didn't look.
- A disk error, Ctrl-C, a hangup or a kill at each file call of an `add`, 2,328 runs in all. Each
  time the outbox was emptied and the run repeated. The history came out the same, the change was
  reported, and each message arrived once.
- 600 random histories saved by two much older builds (fd9ebc4 and 8debbc8), with names that look
  alike. Each gave the same `status` as a fresh one and took the same sheets as already saved, and
  its owners ended up told the right status. Adding the rows one at a time, shuffled, gave the same
  `status` too, and `--dry-run` gave the real run's report.
- Following the suggestions in 3,000 simulated facilities, with one to three broken parts or slides.
  They always came to an end, and within five rounds for one fault. But see 13 below.
- 160,000 names with odd letters and accents, saved and handed in again; odd ids, owners and
  pictures; ten settings of `TZ`; odd folder names; and sheets from pipes, including a slow one.
- Lopsided sizes: a million pictures in one session, 100,000 sessions of one owner, 5,000 owners,
  100,000 unsent messages, and 3,000 open failures among 60 parts. None took more than 8 s.

### For the owner to decide
These follow from a written rule or a usual convention, but they could hurt someone. They go on from
the list above, with the same pass on 4 January and the same session S1. The worst is first.

10. **A reused id can erase a failure.** T2 fails on the 6th. A new sheet calls a pass on
    the 7th T2 as well, and the refusal says to pass `--amend`. That replaces the failure, and Ana
    is told that S1 is cleared. The report says "1 amended", but not which record or what it held.
    In the same way, amending from a sheet with no `void` column brings a voided pass back.
11. **Last year's date, typed in January, can let a session be cleared.** A failure and a repair of
    40x on the 6th are dated 2026. They pass on the 7th, and Ana is told that S1 is cleared. Only a
    time in the future is refused.
12. **A part that's moved takes no doubt back with it.** 40x goes to another microscope on the 6th,
    is the only suspect of a failure there, and is repaired. It comes back and passes on the 7th,
    and S1 is cleared across both.
13. **If every test fails, every combination is suggested in turn,** as it would be for a broken
    stage or mirror. With 2 lamps, 4 lenses, 4 filters and 2 detectors, that's 63 more tests. It
    then says to swap or repair a sound lamp or detector, and never hints at another cause.
14. **`pictures --owner` can print nothing for someone whose pictures are in doubt.** With
    `--owner Ana --owner Ben`, only Ben counts, though the options for sheets can be repeated. And
    an owner written `Ana;Ben` is a third person, whose pictures `--owner Ana` leaves out.
15. **Ditto marks in a hand-typed sheet can hide a row.** If two rows running have a bare `"` in a
    last column of notes, CSV makes the second row part of the first one's note. When that row was
    the failure on the 6th, a pass on the 7th cleared S1. Only the count of new tests showed it.
16. **`n/a` under `slide` is a slide's name.** So gap 4 can happen with no real slide on record.
17. **Nobody is told of pictures that are added to a session in doubt.** Amending S1 to list
    `eye.tif` too sends no message, so Ana's only warning names just `fin.tif`.
18. **A misspelled `--data` starts a new history.** A failure is saved there, the run succeeds, and
    Ana hears nothing. Only the list of new parts hints at it.

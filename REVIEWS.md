# Reviews

## 2027-01-08, after retirements (35d2ea0)
**No bug found.**

### What was tried
All of it was on the built program.
- 3,000 random histories of six runs each, with many ties, corrections, voids, shared slides and
  retirements, against a model that was written for this review. Statuses, messages, suspects,
  `pictures` and `slides` agreed. A helpful test was suggested whenever there was one, and it never
  used anything retired.
- Odd sheets: repeated or blank columns, short and long rows, stray quotes, other encodings and line
  ends, invisible characters, odd times, a sheet given twice, and a report piped back in. Each was
  read rightly or refused.
- 200 runs killed at random and repeated, and 20 runs at once. Each message arrived once.
- A closed or full output, a history that's cut short or empty, one history inside another, and
  links. A sheet or the whole folder may be a link. A `history.json` or an `outbox` that leads out
  of the folder is refused, and nothing is saved.
- Ten years of ten microscopes took 1.6 s and 620 MB. With 17,000 failures it took 5 s. A history
  that the build before retirements saved gave the same reports in both builds.

### For the owner to decide
README.md or NOTES.md names each of these gaps, or the rule behind it, but they could hurt someone.
The worst is first. Unless it says otherwise, led, 40x, gfp and cam pass on 4 January, and Ana's
session S1 uses them on the 5th.

1. **Restoring a backup can leave an owner believing "cleared".** They fail on the 6th, and Ana is
   told that S1 is in doubt. Copy `history.json`, and amend the failure to a pass by mistake, so
   she's told that it's cleared. Put the copy back to undo that. S1 is in doubt again, but later
   runs don't tell her. NOTES.md only warns of repeated messages. Undoing it with `--amend` is safe.
2. **A misspelled test can let a session be cleared.** They pass again on the 6th. A test with lens
   `40×` fails during S1, and Ana is told that S1 is cleared. That misspelling also lets a repair of
   `40×` in without `--new-parts`, and S1 is cleared across it. Only the list of new parts shows it.
3. **A misspelled session stays off the list of pictures.** S1 has `gfp, rfp` for `gfp;rfp`, and gfp
   is the only suspect of a failure on the 6th. S1 is unverified, and `pictures` prints nothing.
4. **A slide can take the blame for a fault that comes and goes.** They fail during S1 and pass on
   the 6th. With no slide recorded, that's contradictory and S1 is in doubt. If the failed test
   names a slide that isn't used again, S1 is cleared, and Ana's message mentions no failure.
5. **Nobody hears of a failure that follows an unchecked repair.** 40x is repaired after S1, and is
   then the only suspect of its very next test. S1 stays unverified, and Ana gets no message.
6. **The hour that repeats can clear a session.** A pass at the first 01:40 clears a session from
   the second 01:10 to 01:30, with no warning.
7. **A retired part still holds its sessions up,** which is the open question in NOTES.md. If 40x is
   retired on the 6th with no new pass, S1 can never be cleared. A last pass at the same minute as
   the retirement doesn't help. If cam, the only detector, is retired, S1's other parts still say
   "waiting for a pass after the session", though no pass could clear it.
8. **An ignored column can get a binned part suggested.** With the heading `retired` for `retire`,
   yes is saved as an ordinary repair, and the same report suggests that lens. A later session with
   yes under `void` also brings a retired lens back, since sessions can't be void.
9. **The "no test" entry can mislead.** It says "swap in a spare, or repair one of them" of a list
   that includes a retired lens. And while every slide is bad, it doesn't say that a slide is what's
   needed.

# Notes

## Open questions
- **Should a correction be refused if it strands a saved repair?** Say a session and a repair both
  have `40×`, and only the session is then amended to `40x`. We accept that, since the repair's row
  is unchanged, and the session can then be cleared across the repair. Both rows need mending.
- **Can a session be void?** Not now. Columns that a sheet doesn't use are ignored, so a session
  with yes in a `void` column still gets a status, its owner is told, and its parts count as known.

## Rules that must always hold
1. My session is cleared only when every part that it used has passed a test both before and after
   it, with no repair in between.
2. Every failed test has a listed suspect, or is reported as contradictory.
3. The part that really broke is never ruled out, and pictures that were taken through it are never
   cleared, as long as a broken part stays broken until it's repaired.
4. I'm told once about each change in my session's status: never twice, and never not at all, even
   if a run crashes or is repeated.
5. A run adds all of its records or none, and changes no saved record unless it's asked to.
6. A suggested test can always tell us something that we don't know yet.
7. Every change that's saved has been in a run's report.
8. No repair comes into force for a part that no test or session names, unless I pass `--new-parts`
   when I add or amend it.
9. A test that I've marked void, in either way, clears nothing, rules out nothing and casts no
   doubt.
10. A refused run changes nothing and tells nobody.

## Other rules
- A contradictory failure holds sessions back, even if their parts passed before and after them.
  They're in doubt until that test is voided or other records explain it.
- Messages are files in the outbox. Sending them on is the facility's job.
- A part belongs to one microscope. A lens that is moved counts as two parts, and a failure on one
  microscope puts no session on the other in doubt.
- Parts aren't retired. A suggestion may name one that's gone, and an old failure of such parts can
  keep out the suggestion for today's, until each of its suspects has a repair on record.
- A part that was repaired after a failed test stays a suspect in that test for good, since no later
  pass can say what state it was in.
- A failure reaches back no further than a part's last repair, which may have been a replacement.
  Sessions before that repair which no pass covers stay unverified, and their owners hear nothing.
- Tests at the same time are one round, so a pass rules out a part of a failure at that same time.
- A pass at the very start or end of a session counts as before or after it. One during it doesn't.
- A repair at the same time as a test may have come on either side of it, so a pass at that time
  clears nothing for the repaired part, and a failure casts doubt both ways.
- A new session starts as unverified, and its owner isn't told that. Every later change is told,
  including one back to unverified. A change in the reasons alone isn't.
- A corrected owner is a different person, even from "ana" to "Ana". The old owner hears no more.
  The new one is told if the session's status changes in that run, or isn't what they last heard
  (unverified, if they never have). The run's report goes by the session's own status.
- A run reports a failed test as changed if its row or its suspects changed, or a suspect's last
  pass, last repair or next repair. That's so even if the date that changed isn't printed.
- If several failed tests put a session's part in doubt, the one that's named is the last up to the
  session's start, or else the first after that. Of those at one time, it's the first by id.
- The names of microscopes, parts and columns ignore case, invisible characters, and the kind and
  number of spaces between words. They're printed in lower case. Ids and owners are exact, except
  that `pictures --owner` ignores those things too.
- If a run is cut short after saving, its messages wait for the next `add` that isn't refused.
- What owners were told is kept in history.json, so restoring an older copy, or removing it, makes
  the next runs repeat the messages since.
- Tests, repairs and sessions each have their own ids. Records can be corrected, but not removed.
- Times are taken as written, with no zone. One in the future is refused, by the computer's zone.
- A session has to end after it starts, and to name at least one part of each kind.
- A suggestion may combine any parts that were ever recorded on that microscope. It prefers spares
  that aren't unrepaired suspects, and then those that passed most recently.
- No test is suggested that would have to fail, or whose pass would rule out all of a failure's
  likeliest suspects.

# Notes

## Rules that must always hold
1. My session is cleared only when every part that it used has passed a test both before and after
   it, with no repair in between.
2. Every failed test has a listed suspect, or is reported as contradictory.
3. The part or slide that really made a test fail is never ruled out, a sound slide is never called
   bad, and pictures that were taken through a broken part are never cleared, as long as faults last
   until they're repaired.
4. I'm told once about each change in my session's status: never twice, and never not at all, even
   if a run crashes or is repeated.
5. A run adds all of its records or none, and changes no saved record unless it's asked to. One
   that's refused changes nothing and tells nobody.
6. A suggested test can always tell us something that we don't know yet, and never uses a part or
   slide that's retired.
7. Every change that's saved has been in that run's report. For a change to a saved record, the
   report has the old value and the new.
8. Unless I pass `--new-parts` in that run:
   - no test or session brings a new part or slide into a history that has records;
   - no repair comes into force for a part or slide that no test or session names, and no correction
     leaves a repair in force for one.
9. A test that I've marked void, in either way, clears nothing, rules out nothing and casts no
   doubt.
10. Suspecting a slide never lifts the doubt that a suspect part casts on my session.
11. A saved history with no slides, or with no retirements, opens with the statuses, reports and
    suggestions that it had before those could be recorded, except that I'm told when every slide in
    use is bad.

## Other rules
- A slide has been seen once a test or a repair that isn't void names it.
- A history whose records are all void still has records, so its first real names need
  `--new-parts`. So does taking a test out of void, if no other record has its names.
- The refusal for new names gives each once, with the first test that has it, or else the first
  session.
- A slide that's repaired at the very time of a test counts as repaired since. That failure doesn't
  make it `bad` or `suspect`, and that pass doesn't make it `good`.
- A cell that could hold a swallowed row is refused even in the header, and ahead of its sheet's
  other faults, unless the CSV is broken before that row ends. A lone CR counts as a line break.
- A part belongs to one microscope. A lens that is moved counts as two parts, and a failure on one
  microscope puts no session on the other in doubt.
- A retirement explains a contradictory test if it's dated between the failure and the next pass of
  that name. What it retired is then a suspect, and the test's other parts cast no more doubt.
- A suspect's line ends `retired at` even if an ordinary repair came at the same time, or the name
  has since come back into use. A session's entry calls a retirement a repair.
- A part that was repaired after a failed test stays a suspect in that test for good, since no later
  pass can say what state it was in.
- A failure reaches back no further than a part's last repair, which may have been a replacement.
  Sessions before that repair which no pass covers stay unverified, and their owners hear nothing.
- Tests at the same time are one round, so a pass rules out a part of a failure at that same time.
- A pass at the very start or end of a session counts as before or after it. One during it doesn't.
- A repair at the same time as a test may have come on either side of it, so a pass at that time
  clears nothing for the repaired part, and a failure casts doubt both ways.
- A new session starts as unverified, and its owner isn't told that. Every later change is told,
  including one back to unverified. A change in the reasons alone isn't.
- A corrected owner is a different person, even from "ana" to "Ana". The old owner hears no more.
  The new one is told if the session's status changes in that run, or isn't what they last heard
  (unverified, if they never have). The run's report goes by the session's own status.
- A run reports a failed test as changed if its row or its suspects changed, or a suspect's last
  pass, last repair or next repair, or whether that's a retirement. That's so even if the date that
  changed isn't printed.
- If several failed tests put a session's part in doubt, the one that's named is the last up to the
  session's start, or else the first after that. Of those at one time, it's the first by id.
- The names of microscopes, parts, slides and columns ignore case, invisible characters, and the
  kind and number of spaces between words. They're printed in lower case. Ids and owners are exact,
  except that `pictures --owner` ignores those things too.
- `pictures` lists each picture once, in the usual order, however `--owner` is repeated. If any of
  those names has no session, it lists none, and the error gives the first such name.
- If a run is cut short after saving, its messages wait for the next `add` that isn't refused.
- What owners were told is kept in history.json, so restoring an older copy, or removing it, makes
  the next runs repeat the messages since.
- Tests, repairs and sessions each have their own ids. Records can be corrected, but not removed.
- Amended records come straight after the counts: tests, repairs and then sessions, each by id as
  text. Their changed columns are in this order: microscope, owner, time, start, end, lamp, lens,
  filter, detector, slide, result, void, retire, pictures.
- Their values are shown as saved, with `;` between several and `-` for none. A void test has the
  result `void`, and a repair of slides alone has no microscope. Reordering pictures is a change.
- The computer's time zone decides whether a time is in the future.
- A session has to end after it starts, and to name at least one part of each kind.
- A suggestion may combine any parts that were ever recorded on that microscope and aren't retired.
  It prefers spares that aren't unrepaired suspects, and then those that passed most recently.
- A suggested test's slide comes last, and is chosen like a part. So while every slide in use is
  `bad`, no test is suggested on any microscope.
- No test is suggested that would have to fail, or whose pass would rule out all of a failure's
  likeliest suspects.
- Every slide in use is bad if at least one is `bad` and the rest are `bad` or `retired`. Each entry
  that suggests no test then says so, even if its microscope also lacks some other part.

# Notes

## Open questions
- **Should a contradictory failure hold a session back?** The spec says that a session is cleared
  *only* when its parts passed before and after it. If a test failed between those same passes and
  no part can explain it, something may be flickering. We take the safer side: the session is in
  doubt until that test is marked void. One bad slide can so hold back good sessions.
- **How should owners be reached?** The spec names no channel, so each message is a file in an
  outbox. Sending those files on is the facility's job.
- **Do parts move between microscopes?** We assume not, since two microscopes may well each have a
  lens called "40x". A lens that is moved counts as two parts, and a failure on one microscope puts
  no session on the other in doubt.

## Rules that must always hold
1. My session is cleared only when every part that it used has passed a test both before and after
   it, with no repair in between.
2. Every failed test has a listed suspect, or is reported as contradictory.
3. The part that really broke is never ruled out, and pictures that were taken through it are never
   cleared, as long as a broken part stays broken until it's repaired.
4. I'm told once about each change in my session's status: never twice, and never not at all, even
   if a run crashes or is repeated.
5. A run adds all of its records or none, and changes no saved record unless it's asked to.
6. A suggested test can always tell us something that we don't know yet.

## Other rules

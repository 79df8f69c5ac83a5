# doubt

Remembers microscope checks and imaging sessions, narrows a failed check down to the parts that
could explain it, lists the pictures affected, and suggests the next test.

## Try it
    stet build
    tmp/main add --tests example/tests.csv --sessions example/sessions.csv
    tmp/main add --tests example/retests.csv --repairs example/repairs.csv
    tmp/main status
    tmp/main session S2
    tmp/main pictures --owner Ana

The first run finds four suspects, puts both sessions in doubt and suggests a test. The second
narrows that down to the 40x lens, and clears Ben's session, which used the other lens.

The history is kept in `microscope-history/`, or in the folder that `--data` names. Each run writes
one message for each owner with news, as `outbox/000001.txt` and so on in that folder. Send the
`.txt` files on in order, and remove them if you like. If a run is cut short, run it again.

The exit code is 1 if a record or a name is refused, 2 for a wrong option or a file that can't be
used, and 3 if the report can't be printed. A failed test isn't an error.

## The sheets
They're CSV files with a header, like those in `example/`. Every sheet has the columns `id`,
`microscope`, `lamp`, `lens`, `filter` and `detector`. Times are local, as in `2027-01-04 09:30`.

| Sheet | Other columns | Parts |
|-|-|-|
| `--tests` | `time`, `result` (pass, fail or void) | one of each kind |
| `--repairs` | `time`, and optionally `void` (yes or no) | those repaired or replaced |
| `--sessions` | `owner`, `start`, `end`, `pictures` | all that it used |

Put `;` between several parts or pictures in a cell. Records may come in any order, and rows that
are already saved are passed over, so you can hand in the same growing sheets every day. To correct
a row, or to void a test or a repair, change it and pass `--amend`. `--dry-run` previews a run:
look at its list of new parts, since a misspelled name makes a different part.

## How it reasons
It takes it that a test fails when one of its parts is broken, and that a broken part stays broken
until it's repaired. So a failed test's **suspects** are its parts that haven't passed since,
without a repair first. If there are none, the test is **contradictory**. A session is:

- **in doubt** if it used a suspect, or a part of a contradictory test, and no pass or repair of
  that part lies between the session and the failure;
- otherwise **cleared** if every part passed before and after it, with no repair in between;
- otherwise **unverified**.

The likeliest suspects are those that would explain the most failures, and the suggested test
splits them as evenly as it can. NOTES.md has the finer rules, and the open questions.

## What's proved
For any records:
- Each session gets exactly the status that's defined above.
- Every failed test is diagnosed, with exactly the suspects that are defined above.
- If parts behave as assumed, the part that really made a test fail is among its suspects, and a
  session that used a broken part is never cleared. Once that fault has failed a test, the session
  is in doubt, unless there was a repair that didn't cure it.
- A run works out exactly one notice for each session whose status differs from what its owner was
  last told, and none for the others. It then has every owner down as told the present status.
- An accepted run holds every record that it was given, and without `--amend` it changes and drops
  none that were saved.

## What's only tested
- Reading the sheets, the dates that are given for a suspect, and turning diagnoses and notices into
  reports and messages. Random histories are compared with a slow model.
- That a run saves all or nothing, and that each message reaches the outbox once. This is tried
  under simulated kills, power cuts, disk failures and two runs at once.
- The suggested test: that it could pass, that it would rule out what it says, and that following
  the suggestions finds one or two broken parts. That no other test splits the suspects better is
  only tested for a lone failure.
- Size. With ten years of ten microscopes (134,000 tests and 67,000 sessions), a command takes about
  a second and 400 MB.

A saved history's shape is checked each time it's read, and one that fails is reported and left as
it is.

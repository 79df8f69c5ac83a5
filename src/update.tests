// Feeds random histories in, a run at a time and in any order of time, and compares the results
// with a slow model that shares no code with the program.
import ./intake { Conflict }
import ./model { Model, Run }
import ./planner
import ./random_runs { Step, Steps, busy_runs, letters, simple_runs }
import ./records { Kind, Part, Test }
import ./samples { hour, tested }

// Takes each run in both the program and the model, which have to refuse the same ones and hold
// the same records. After one that's accepted, `inspect` gets the model from before and after it.
fn replay(runs: [Run], inspect: fn(Model, Model, Update)) -> (History, Model) {
  var history = History.new(), model = Model {}
  for run in runs {
    batch = Batch { tests: run.tests, repairs: run.repairs, sessions: run.sessions }
    updated = apply(history, batch, run.may_amend) catch Conflict(_) {
      expect model.after(run) is none
      continue
    }

    next = model.after(run) else panic("the model refuses this run")
    history = updated.change.history
    expect history.records.tests.values() == next.tests
    expect history.records.repairs.values() == next.repairs
    expect history.records.sessions.values() == next.sessions
    inspect(model, next, updated)
    model = next
  }

  (history, model)
}

fn outcome_of(runs: [Run]) -> (History, Model) {
  replay(runs, (_, _, _) => {})
}

// Returns the model as it would be if this combination passed tomorrow.
fn after_passing(model: Model, combination: [Part]) -> Model {
  Model {
    ..model,
    tests: model.tests + [Test { id: "next", at: hour(24), parts: combination, outcome: :pass }],
  }
}

test "messages and reports follow the model's changes, each exactly once" (
  steps: Steps,
  seed: u64,
) {
  _ = replay(each(simple_runs(steps), busy_runs(seed)), (before, model, updated) => {
    var expected = Map<Text, List<Text>>()
    for session in model.sessions {
      (id, heard, now) = (session.id, before.last_heard(session), model.status(session))
      was = before.sessions.first_where(saved => saved.id == id).map(saved => before.status(saved))
      is_listed = updated.report.split_text("\n\n").any(section => {
        section.starts_with("Sessions newly {now} ") and section.contains("\n  {id} by ")
      })

      expect is_listed == ((was else "unverified") != now)
      if heard != now {
        expected.get_or_insert(session.owner, ["To: {session.owner}"])
          .push("{id} was {heard}, and is now {now}")
      }
    }

    told = updated.change.messages.map(message => {
      message.lines()
        .filter(line => line.starts_with("To: ") or line.contains(", and is now "))
        .map(line => Text(line.cut('.').0))
    })

    expect told == expected.values()
  })
}

test "the status report lists every failed test, with the model's suspects" (
  steps: Steps,
  seed: u64,
) {
  (history, model) = outcome_of(each(simple_runs(steps), busy_runs(seed)))
  lines = reports.status(history.records, Findings.of(model.tests, model.repairs)).lines()
  for check in model.failed_tests() {
    at = lines.find_where(line => line.starts_with("  {check.id} on ")) else panic("it's listed")
    suspects = model.suspects(check)
    expect lines[at].ends_with(": contradictory") == suspects.is_empty()
    for offset, part in suspects {
      expect lines[at + 1 + offset].starts_with("    {part.kind.name} {part.name}: ")
    }
  }
}

test "a suggested test could pass, and would then rule out just what it says" (
  steps: Steps,
  seed: u64,
) {
  (history, model) = outcome_of(each(simple_runs(steps), busy_runs(seed)))
  for advice in planner.advise(
    Findings.of(model.tests, model.repairs),
    history.records.parts().keys(),
  ) {
    plan = advice.plan else continue
    after = after_passing(model, plan.combination)
    left = after.suspects(advice.failure.check)
    expect plan.combination.map(part => part.kind) == Kind.all
    expect not plan.on_trial.is_empty()
    expect model.suspects(advice.failure.check).filter(part => not left.has(part)) == plan.on_trial
    for check in model.failed_tests() {
      expect after.suspects(check).is_empty() == model.suspects(check).is_empty()
    }
  }
}

test "no combination splits a lone failure's suspects more evenly than the suggested one" (
  steps: Steps,
) {
  others = steps.filter(step => step is not :fail(_, _) and step is not :void_failure(_, _))
  (history, model) = outcome_of(simple_runs(others + [Step.fail(5, 0)]))
  known = history.records.parts()
  failure = tested(5, "aaaa", :fail)
  count = model.suspects(failure).size
  split = List
      .filled_by(16, number => samples.parts_of(letters(number)))
      .filter(parts => parts.all(part => known.has(part)))
      .map(parts => after_passing(model, parts).suspects(failure).size)
      .map(left => min(left, count - left))
      .max()
    else 0
  plan = planner.advise(Findings.of(model.tests, model.repairs), known.keys()).first()?.plan
  expect (plan.map(chosen => min(chosen.on_trial.size, count - chosen.on_trial.size)) else 0)
    == split
}

// Feeds random histories in, a run at a time and in any order of time, and compares the results
// with a slow model that shares no code with the program.
import ./records { Kind, Outcome, Part, Repair, Session, Test }
import ./planner
import ./samples { hour, imaged, part_named, repaired, tested }

// With two parts of each kind and a few hours, records often overlap and tie.
type Hour = Int where 0 <= it <= 7
type Combination = Int where 0 <= it <= 15
type Length = Int where 1 <= it <= 3

type Step =
  | pass(Hour, Combination)
  | pass_everything(Hour)
  | fail(Hour, Combination)
  | void_failure(Hour, Combination)
  | repair(Hour, Kind)
  | session(Hour, Length, Combination)

type Steps = List<Step> where it.size <= 16

fn letters(combination: Combination) -> Text {
  (combination + 16).to_radix(2, 5)[1..].replace("0", "a").replace("1", "b")
}

fn batch_of(step: Step) -> Batch {
  match step {
    :pass(at, used) => Batch { tests: [tested(at, letters(used), :pass)] }
    :pass_everything(at) => Batch { tests: [tested(at, "aaaa", :pass), tested(at, "bbbb", :pass)] }
    :fail(at, used) => Batch { tests: [tested(at, letters(used), :fail)] }
    :void_failure(at, used) => Batch {
      tests: [Test { ..tested(at, letters(used), :fail), outcome: :void }],
    }
    :repair(at, kind) => Batch { repairs: [repaired(at, kind, "a")] }
    :session(at, length, used) => Batch { sessions: [imaged(at, at + length, letters(used))] }
  }
}

type Model { tests: List<Test>, repairs: List<Repair> }

fn Model.passes(self, part: Part) -> List<Moment> {
  @tests.filter(check => check.outcome is :pass and check.parts.has(part)).map(check => check.at)
}

fn Model.mends(self, part: Part) -> List<Moment> {
  @repairs.filter(repair => repair.parts.has(part)).map(repair => repair.at)
}

fn Model.is_untouched(self, part: Part, from: Moment, until: Moment) -> Bool {
  not @mends(part).any(at => from <= at <= until)
}

fn Model.suspects(self, check: Test) -> List<Part> {
  check.parts.filter(
    part => not @passes(part).any(at => at >= check.at and @is_untouched(part, check.at, at))
  )
}

fn Model.status(self, session: Session) -> Text {
  for check in @tests.filter(check => check.outcome is :fail) {
    suspects = @suspects(check)
    for part in if suspects.is_empty() { check.parts } else { suspects } {
      is_apart = (@passes(part) + @mends(part)).any(
        at => session.end <= at < check.at or check.at < at <= session.start
      )
      if session.parts.has(part) and not is_apart { return "in doubt" }
    }
  }

  is_cleared = session.parts.all(part => @passes(part).any(before => @passes(part).any(after => {
    before <= session.start and session.end <= after and @is_untouched(part, before, after)
  })))

  if is_cleared { "cleared" } else { "unverified" }
}

// Returns the model as it would be if this combination passed tomorrow.
fn Model.after_passing(self, combination: [Part]) -> Model {
  Model {
    ..self,
    tests: @tests + [Test { id: "next", at: hour(24), parts: combination, outcome: :pass }],
  }
}

fn model_of(history: History) -> Model {
  Model { tests: history.records.tests.values(), repairs: history.records.repairs.values() }
}

test "messages and reports follow the model's changes, each exactly once" (steps: Steps) {
  var history = History.new(), statuses = Map<Text, Text>()
  for step in steps {
    Update { change, notices: _, report } = apply(history, batch_of(step), true)
    history = change.history
    model = model_of(history)
    var expected = List<Text>()
    for id, session in history.records.sessions {
      (was, now) = (Text(statuses.get(id) else "unverified"), model.status(session))
      is_listed = report.split_text("\n\n").any(section => {
        section.starts_with("Sessions newly {now} ") and section.contains("\n  {id} by ")
      })

      expect is_listed == (was != now)
      if was != now { expected.push("{id} was {was}, and is now {now}") }
      statuses[id] = now
    }

    told = change.messages.join("").lines().filter(line => line.contains(", and is now "))
    expect told.map(line => Text(line.cut('.').0)) == expected
  }
}

fn history_after(steps: [Step]) -> History {
  var history = History.new()
  for step in steps {
    history = apply(history, batch_of(step), true).change.history
  }

  history
}

test "the status report lists every failed test, with the model's suspects" (steps: Steps) {
  history = history_after(steps)
  model = model_of(history)
  lines = reports.status(history.records, Findings.of(model.tests, model.repairs)).lines()
  for check in model.tests.filter(check => check.outcome is :fail) {
    at = lines.find_where(line => line.starts_with("  {check.id} on ")) else panic("it's listed")
    suspects = model.suspects(check)
    expect lines[at].ends_with(": contradictory") == suspects.is_empty()
    for offset, part in suspects {
      expect lines[at + 1 + offset].starts_with("    {part.kind.name} {part.name}: ")
    }
  }
}

test "a suggested test could pass, and would then rule out just what it says" (steps: Steps) {
  history = history_after(steps)
  model = model_of(history)
  for advice in planner.advise(
    Findings.of(model.tests, model.repairs),
    history.records.parts().keys(),
  ) {
    plan = advice.plan else continue
    after = model.after_passing(plan.combination)
    left = after.suspects(advice.failure.check)
    expect plan.combination.map(part => part.kind) == Kind.all
    expect not plan.on_trial.is_empty()
    expect model.suspects(advice.failure.check).filter(part => not left.has(part)) == plan.on_trial
    for check in model.tests.filter(check => check.outcome is :fail) {
      expect after.suspects(check).is_empty() == model.suspects(check).is_empty()
    }
  }
}

test "no combination splits a lone failure's suspects more evenly than the suggested one" (
  steps: Steps,
) {
  others = steps.filter(step => step is not :fail(_, _) and step is not :void_failure(_, _))
  history = history_after(others + [Step.fail(5, 0)])
  (model, known) = (model_of(history), history.records.parts())
  failure = tested(5, "aaaa", :fail)
  count = model.suspects(failure).size
  split = List
      .filled_by(16, number => samples.parts_of(letters(number)))
      .filter(parts => parts.all(part => known.has(part)))
      .map(parts => model.after_passing(parts).suspects(failure).size)
      .map(left => min(left, count - left))
      .max()
    else 0
  plan = planner.advise(Findings.of(model.tests, model.repairs), known.keys()).first()?.plan
  expect (plan.map(chosen => min(chosen.on_trial.size, count - chosen.on_trial.size)) else 0)
    == split
}

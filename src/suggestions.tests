// Compares the suggested tests, and what the reports say of them, with the slow model.
import ./findings { Findings }
import ./model { Model, Run }
import ./model_texts { without_suggestions }
import ./planner { Advice }
import ./random_runs { Step, Steps, busy_runs, simple_runs }
import ./records { Batch, Kind, Part, Records, Test, microscope_kinds }
import ./reports
import ./samples {
  amend_only, failed, imaged, no_permissions, on_south, passed, repaired, retired, tested,
}
import ./update { apply, outcome_of, replay }

fn advice_on(records: Records) -> List<Advice> {
  (tests, repairs) = (records.tests.values(), records.repairs.values())
  planner.advise(Findings.of(tests, repairs), records.parts().keys(), records.sessions)
}

// With only one failure, all of its suspects are equally likely.
fn lone_failure(steps: [Step]) -> List<Run> {
  others = steps.filter(step => step is not :fail(_, _) and step is not :void_failure(_, _))
  simple_runs(others + [Step.fail(5, 0)])
}

test "a suggested test could pass, and would then rule out just what it says" (
  steps: Steps,
  seed: u64,
) {
  (history, model) = outcome_of(each(simple_runs(steps), lone_failure(steps), busy_runs(seed)))
  for advice in advice_on(history.records) {
    plan = advice.plan else continue
    after = model.after_passing(plan.combination)
    left = after.suspects(advice.failure.check)
    kinds = if model.slides().all(slide => model.is_retired(slide)) {
      microscope_kinds
    } else {
      microscope_kinds + [Kind.slide]
    }

    expect plan.combination.map(part => part.kind) == kinds
    expect not plan.combination.any(part => model.is_retired(part))
    expect not plan.on_trial.is_empty()
    expect model.suspects(advice.failure.check).filter(part => not left.has(part)) == plan.on_trial
    for check in model.failed_tests() {
      expect after.suspects(check).is_empty() == model.suspects(check).is_empty()
    }
  }
}

// Returns how many of the likeliest suspects the combination leaves on the smaller side, or none if
// its pass would rule out no suspect, or all of the likeliest.
fn split_by(model: Model, combination: [Part], check: Test, likeliest: [Part]) -> Int? {
  left = model.after_passing(combination).suspects(check)
  remaining = likeliest.count(part => left.has(part))
  if left == model.suspects(check) or remaining == 0 { return none }
  min(remaining, likeliest.size - remaining)
}

test "each microscope with an open failure is given the best test that there is, if there's any" (
  steps: Steps,
  seed: u64,
) {
  (history, model) = outcome_of(each(simple_runs(steps), lone_failure(steps), busy_runs(seed)))
  all_advice = advice_on(history.records)
  open = model.failed_tests()
    .filter(check => model.is_open(check))
    .group_by(check => check.parts[0].microscope)
  expect all_advice.map(advice => advice.failure.check.parts[0].microscope) == open.keys()
  for advice in all_advice {
    microscope = advice.failure.check.parts[0].microscope
    candidates = model.combinations(microscope).filter(parts => model.could_pass(parts))
    splits = open[microscope].flat_map(check => {
      likeliest = model.likeliest(check)
      candidates.filter_map(parts => split_by(model, parts, check, likeliest))
    })

    expect advice.likeliest == model.likeliest(advice.failure.check)
    expect (advice.plan is none) == splits.is_empty()
    plan = advice.plan else continue
    expect candidates.has(plan.combination)
    expect split_by(model, plan.combination, advice.failure.check, advice.likeliest) == splits.max()
  }
}

// The planner picks each test, and the model says what there is to tell about it.
fn expected_suggestions(model: Model) -> Text {
  sessions = Map.of(model.sessions, session => (session.id, session))
  entries = planner.advise(Findings.of(model.tests, model.repairs), model.parts(), sessions)
    .map(advice => model_texts.suggestion(model, advice.failure.check, advice.plan?.combination))
  model_texts.listing("Next tests", entries)
}

test "each report ends with the suggestions for the records as they now are" (seed: u64) {
  (history, model) = replay(busy_runs(seed), (_, _, now, updated) => {
    expect updated.report == without_suggestions(updated.report) + expected_suggestions(now)
  })

  status = reports.status(history.records, Findings.of(model.tests, model.repairs))
  expect status == without_suggestions(status) + expected_suggestions(model)
}

type Fate = unseen | good | suspect | bad | remade | retired | bought_again

// Takes a slide through its fate on the other microscope, with a lamp of its own.
fn runs_for(slide: Str, fate: Fate) -> List<Run> {
  (used, unused) = ("{slide}aaa{slide}", "{slide}aaa")
  found_bad = Run { tests: [on_south(failed(1, used)), on_south(passed(2, unused))] }
  binned = Run { repairs: [retired(3, :slide, slide)] }
  match fate {
    :unseen => []
    :good => [Run { tests: [on_south(passed(1, used))] }]
    :suspect => [Run { tests: [on_south(failed(1, used))] }]
    :bad => [found_bad]
    :remade => [found_bad, Run { repairs: [repaired(3, :slide, slide)] }]
    :retired => [found_bad, binned]
    :bought_again => [found_bad, binned, Run { tests: [on_south(passed(4, used))] }]
  }
}

// The random histories seldom leave no slide to use.
test "the advice fits whatever has become of the slides and the suspects" {
  failure = Run { tests: [failed(5, each("aaaa", "aaaas"))] }
  kind = each(Kind.lens, Kind.slide)
  binned = Run { repairs: [retired(6, kind, if kind is :slide { "s" } else { "a" })] }
  afterwards = [failure, binned, Run { sessions: [imaged(7, 8, "aaaa")] }][..each(1..=3)]
  runs = runs_for("s", each(Fate.all)) + runs_for("t", each(Fate.all)) + afterwards
  _ = replay(runs, (_, _, now, updated) => {
    expect updated.report == without_suggestions(updated.report) + expected_suggestions(now)
  })
}

test "a run that voids the only record of some spares doesn't suggest them" {
  spares = tested(1, "bbbb", :pass)
  (history, _) = outcome_of([Run { tests: [spares, tested(2, "aaaa", :fail)] }])
  correction = Batch { tests: [Test { ..spares, outcome: :void }] }
  expect apply(history, correction, amend_only).report.contains("north: no test of the known parts")
}

test "a session that starts after a retirement puts the part back in both commands' suggestions" {
  (start, is_back) = each((3, false), (4, true))
  saved = Run { tests: [tested(2, "aaaa", :fail)], repairs: [retired(3, :lens, "a")] }
  updated =
    apply(outcome_of([saved]).0, Batch { sessions: [imaged(start, 5, "aaaa")] }, no_permissions)
  status = reports.status(updated.change.history.records, Findings.of(saved.tests, saved.repairs))
  for report in [updated.report, status] {
    expect report.contains("Next tests (1):\n  north: lamp a, lens a,") == is_back
  }
}

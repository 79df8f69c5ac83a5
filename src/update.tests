// Feeds random histories in, a run at a time and in any order of time, and compares the results
// with a slow model that shares no code with the program.
import ./model { Model, Run }
import ./model_texts { without_suggestions }
import ./name_checks { BadName, Mention }
import ./random_runs { Steps, busy_runs, simple_runs }

// Takes each run in both the program and the model, which have to refuse the same ones and hold
// the same records. After one that's accepted, `inspect` gets the model from before and after it.
pub fn replay(runs: [Run], inspect: fn(Model, Run, Model, Update)) -> (History, Model) {
  var history = History.new(), model = Model {}
  for run in runs {
    batch = Batch { tests: run.tests, repairs: run.repairs, sessions: run.sessions }
    permissions = Permissions { may_amend: run.may_amend, may_add_parts: run.may_add_parts }
    updated = apply(history, batch, permissions) catch refusal {
      expect model.after(run) is none
      if refusal is BadName(:unseen_parts(mentions)) {
        expect_every_unseen_name(model, run, mentions)
      }

      continue
    }

    next = model.after(run) else panic("the model refuses this run")
    history = updated.change.history
    expect history.records.tests.values() == next.tests
    expect history.records.repairs.values() == next.repairs
    expect history.records.sessions.values() == next.sessions
    inspect(model, run, next, updated)
    model = next
  }

  (history, model)
}

// That refusal also has to come after every other.
fn expect_every_unseen_name(model: Model, run: Run, mentions: [Mention]) {
  unseen = model.unseen_names(run)
  expect mentions.map(mention => mention.part) == Set.of(unseen.map(((part, _)) => part)).keys()
  expect mentions.all(mention => unseen.has((mention.part, "{mention.noun} {mention.id}")))
  expect model.after_ignoring_unseen_names(run) is not none
}

pub fn outcome_of(runs: [Run]) -> (History, Model) {
  replay(runs, (_, _, _, _) => {})
}

test "messages and reports follow the model's changes, each exactly once" (
  steps: Steps,
  seed: u64,
) {
  _ = replay(each(simple_runs(steps), busy_runs(seed)), (before, run, now, updated) => {
    expect without_suggestions(updated.report) == model_texts.run_report(before, run, now)
    expect updated.change.messages == model_texts.messages(before, now)
  })
}

test "status, session, pictures and slides print what the model says" (steps: Steps, seed: u64) {
  (history, model) = outcome_of(each(simple_runs(steps), busy_runs(seed)))
  findings = Findings.of(model.tests, model.repairs)
  expect without_suggestions(reports.status(history.records, findings)) == model_texts.status(model)
  expect reports.pictures_in_doubt(model.sessions, findings) == model_texts.pictures(model)
  expect reports.slide_states(history.records, findings) == model_texts.slides(model)
  for session in model.sessions {
    expect reports.one_session(session, findings) == model_texts.one_session(model, session)
  }
}

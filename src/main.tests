// Runs the real main on a simulated machine, and compares it with the slow model. The scenes that
// are written out by hand are in scenes/, by topic.
import random { Rng }
import server/scenarios { CommandResult, run_command, write_file }
import ./model { Model, Run }
import ./model_texts { without_suggestions }
import ./random_runs { busy_runs, owners }
import ./random_sheets
import ./scenes/facility { message, output_of, refusal, whole_disk, write_usual_sheets }

// Runs the scene on a machine that has the facility's sheets, and no history yet.
pub fn with_tool(scene: fn()) {
  scenarios.run(main, autostart: false, () => {
    write_usual_sheets()
    scene()
  })
}

fn hand_in(given: Run, edit rng: Rng) -> CommandResult {
  write_file("t.csv", random_sheets.of_tests(given.tests, edit rng))
  write_file("r.csv", random_sheets.of_repairs(given.repairs))
  write_file("s.csv", random_sheets.of_sessions(given.sessions))
  var command = "add --tests t.csv --repairs r.csv --sessions s.csv"
  if given.may_amend { command += " --amend" }
  if given.may_add_parts { command += " --new-parts" }
  before = whole_disk()
  result = run_command(command)
  expect result.exit_code == 0 or whole_disk() == before
  result
}

test "from the sheets to the outbox, every command agrees with the slow model" (seed: u64)
    with scenarios {
  with_tool(() => {
    var saved = Model {}, mail = List<Text>(), rng = random.new(seed)
    for given in busy_runs(seed) {
      result = hand_in(given, edit rng)
      now = saved.after(given) else {
        expect (result.exit_code, result.stdout) == (1, "")
        continue
      }

      news = model_texts.messages(saved, now)
      var report = model_texts.run_report(saved, given, now)
      if not news.is_empty() {
        report += "\nWrote {news.size.with_noun("message", "messages")} to microscope-history/outbox.\n"
      }

      expect (result.exit_code, without_suggestions(result.stdout)) == (0, report)
      mail += news
      saved = now
    }

    for at, expected in mail { expect message(at + 1) == expected }
    expect message(mail.size + 1) is none
    expect without_suggestions(output_of("status")) == model_texts.status(saved)
    expect output_of("pictures") == model_texts.pictures(saved)
    expect output_of("slides") == model_texts.slides(saved)
    for session in saved.sessions {
      expect output_of("session {session.id}") == model_texts.one_session(saved, session)
    }

    for owner in Set.of(saved.sessions.map(session => session.owner)) {
      expect output_of("pictures --owner {owner}") == model_texts.pictures(saved, [owner])
    }

    for count in 2..=4 {
      names = List.filled_by(count, _ => owners[rng.below(owners.size)])
      stranger = names.first_where(
        name => not saved.sessions.any(session => model_texts.owns(name, session))
      )
      expect run_command("pictures --owner {names.join(" --owner ")}") == match stranger {
        some(name) => refusal(1, "no session belongs to {name}")
        none => CommandResult { exit_code: 0, stdout: model_texts.pictures(saved, names) }
      }
    }
  })
}

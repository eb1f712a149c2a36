// These tests run the real main on a simulated machine.
import server/scenarios { run_command, write_file }

const cabin_json = """
  \{
    "appliances": \{"heat_trace": "freeze_protection", "pump": "essential", "saw": "optional"},
    "reserve_wh": 2000
  }
  """

fn with_cabin(scene: fn()) {
  scenarios.run(main, autostart: false, files: [("cabin.json", cabin_json)], scene)
}

// Runs the worker with one piece of its config replaced, and returns its complaint.
fn config_error(from: Str, to: Str) -> Text {
  write_file("bad.json", cabin_json.replace(from, to))
  outcome = run_command("bad.json")
  expect outcome.exit_code == 2 and outcome.stdout == ""
  outcome.stderr
}

test "a mistake in the config is named, and nothing runs" with scenarios {
  with_cabin(() => {
    expect run_command("cabin.json").exit_code == 0
    expect config_error("reserve_wh", "reserve").contains("reserve_wh")
    expect config_error("2000", "-1").contains("reserve_wh")
    expect config_error("optional", "urgent")
      .contains("must be freeze_protection, essential or optional")
    expect config_error("2000", `2000, "timing": {"answer_seconds": 0}`).contains("above 0 seconds")
  })
}

// How the program starts and ends. The other tests that run it are in end_to_end/, by subject.
import server/scenarios { CommandResult, run_command, start_command }
import ./end_to_end/helpers { run_script }

// This is here because only this file can see `main`.
pub fn with_tool(scene: fn()) { scenarios.run(main, autostart: false, scene) }

test "empty input, help and a wrong argument" with scenarios {
  with_tool(() => {
    expect run_script("") == CommandResult {}
    expect run_script("policies") == CommandResult { stdout: "no policies yet\n" }
    expect run_script("help").stdout.contains("replay bursts")
    expect run_script("help").stdout.contains("can only estimate when an outage ended")
    expect run_script("help").stdout.contains("`startup` is how long after a restart")
    expect run_command("--help").stdout.contains("usage")
    expect run_command("extra").exit_code == 2
  })
}

test "a reader that goes away ends the program quietly" with scenarios {
  with_tool(() => {
    app = start_command("")
    app.close_output()
    app.type_text("help\n")
    expect app.wait_for_exit(1m) == 141
    expect app.stderr() == ""
  })
}

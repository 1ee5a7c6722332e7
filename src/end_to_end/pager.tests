// Which reports go to the pager, and what happens there.
import exec { Script }
import server/scenarios { HostProcess, becomes_true, start_command }
import ../main { with_tool }
import ./helpers { press, run_script, screen, start_shell }

const long_replay = "policy a base=1 jitter=1\nreplay random count=100\n"

fn piped_report() -> Text {
  output = run_script(long_replay).stdout
  (_, some(report)) = output.cut('\n') else panic("the policy is printed before the report")
  report
}

fn start_long_replay() -> HostProcess {
  app = start_shell()
  app.type_text(long_replay.replace("\n", "\r"))
  app
}

test "only a timeline that's too long for the terminal goes to the pager" with scenarios {
  with_tool(() => {
    Exec.register("sh", Script { steps: [:read_to_end] })
    app = start_shell()
    press(app, "policy a base=1\rreplay steady count=3\r", "0:00:20.004")
    expect Exec.calls.is_empty()

    app.type_text("replay steady count=100\r")
    expect becomes_true(1s, () => Exec.calls.size == 1)
    press(app, "seed 5\r", "seed 5\nbackoff>")
    expect not app.terminal_output().contains("count=100 gap")

    expect run_script("policy a\nreplay steady count=100").stdout.contains("count=100 gap")
    expect Exec.calls.size == 1
  })
}

// With the heading and the summary, this report has 7 lines besides its restarts.
test "a report is paged as soon as it would push the prompt off the terminal" with scenarios {
  (count, is_paged) = each((16, false), (17, true))
  with_tool(() => {
    Exec.register("sh", Script { steps: [:read_to_end] })
    press(
      start_shell(),
      "policy a base=1 cap=1\rreplay steady count={count} gap=1h\rseed 5\r",
      "seed 5\nbackoff>",
    )
    expect Exec.calls.size == if is_paged { 1 } else { 0 }
  })
}

test "a short report is paged if its lines wrap on a narrow terminal" with scenarios {
  with_tool(() => {
    Exec.register("sh", Script { steps: [:read_to_end] })
    app = start_shell()
    app.resize(30, 24)
    app.type_text("policy a base=1 cap=1\rreplay steady count=10 gap=1h\r")
    expect becomes_true(1s, () => Exec.calls.size == 1)
  })
}

test "a report isn't paged if the output is piped, though the input is a terminal" with scenarios {
  with_tool(() => {
    app = start_command("", has_piped_output: true, has_terminal: true)
    app.type_text("{long_replay}quit\n".replace("\n", "\r"))
    expect app.wait_for_exit(1s) == 0
    expect app.stdout() == run_script(long_replay).stdout
    expect Exec.calls.is_empty()
  })
}

test "the pager is given the whole report" with scenarios {
  with_tool(() => {
    Exec.register("sh", Script { steps: [:read_to_end] })
    press(start_long_replay(), "seed 5\r", "seed 5\nbackoff>")
    expect Exec.stdin_of(0) == piped_report()
    expect Exec.stdin_of(0).starts_with("random count=100 gap=10s, seed 1\n")
  })
}

test "the whole report is printed if the pager can't be run, or fails" with scenarios {
  pager = each(Script { runnable: false }, Script { steps: [:read_to_end], code: 1 })
  with_tool(() => {
    Exec.register("sh", pager)
    app = start_long_replay()
    press(app, "", "the report was printed, since")
    expect app.terminal_output().replace("\r\n", "\n").contains(piped_report())
  })
}

test "leaving the pager early goes back to the prompt, without the report" with scenarios {
  with_tool(() => {
    Exec.register("sh", Script { steps: [:read_until("seed 1")] })
    app = start_long_replay()
    press(app, "seed 5\r", "seed 5\nbackoff>")
    expect Exec.calls.size == 1 and not app.terminal_output().contains("in window")
  })
}

test "keys that are kept from the pager reach the prompt, the questions and the menu"
    with scenarios {
  with_tool(() => {
    Exec.register("sh", Script { steps: [:read_to_end] })
    app = start_long_replay()
    press(app, "policy b\r7s\r\r\r\r\r\rpick\r \r", "comparing b")
    expect Exec.calls.size == 1 and screen(app).contains("b: base=7s")
  })
}

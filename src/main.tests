// These tests run the real main on a simulated machine.
import server/scenarios { CommandResult, run_command }

fn with_tool(scene: fn()) { scenarios.run(main, autostart: false, scene) }

fn run_script(script: [u8]) -> CommandResult { run_command("", input: script) }

test "a script defines, picks and replays" with scenarios {
  script = """
    # Blank lines and comments are ignored.

    policy fast base=100ms burst=1
    policy slow base=30s
    policy fast cap=150ms  # The other settings are kept.
    pick fast
    policies
    seed 7
    replay 2s, 0s
    quit
    never read
    """
  output = """
    fast: base=100ms multiplier=2 cap=1m jitter=0 burst=1 window=5m
    slow: base=30s multiplier=2 cap=1m jitter=0 burst=5 window=5m
    fast: base=100ms multiplier=2 cap=150ms jitter=0 burst=1 window=5m
    comparing fast
    policy  base   multiplier  cap    jitter  burst  window  picked
    fast    100ms  2           150ms  0       1      5m      yes
    slow    30s    2           1m     0       5      5m      no
    seed 7
    2 crashes, seed 7

    policy  restarts  skipped  downtime  crash-looping
    fast           2        0     250ms  declared at 0:00:02.150

    fast: base=100ms multiplier=2 cap=150ms jitter=0 burst=1 window=5m
    #     crash at  n  backoff  delay   restart at  in window
    1  0:00:00.000  0    100ms  100ms  0:00:00.100          1
    2  0:00:02.000  1    150ms  150ms  0:00:02.150          2  CRASH-LOOPING

    """
  with_tool(() => {
    expect run_script(script) == CommandResult { stdout: output }
  })
}

table Mistake | line: Str           | message: Str {
  unknown     | "restart"           | "'restart' isn't a command, so try: help"
  extra       | "policies all"      | "policies takes nothing after it"
  no_name     | "policy base=1s"    | "'base=1s' can't be a name, so begin with one, as in: policy fast base=100ms"
  jitter      | "policy a jitter=2" | "jitter: '2' isn't between 0 and 1"
  seed        | "seed x"            | "seed: can't read 'x' as a whole number"
  seeds       | "seed 1 2"          | "seed takes one number"
  no_policy   | "replay 1s"         | "there's no policy yet, so define one with: policy NAME"
}

test "a script stops at its first mistake" with scenarios {
  mistake = each(Mistake.all)
  with_tool(() => {
    expect run_script("seed\n{mistake.line}\nhelp\n") == CommandResult {
      exit_code: 1,
      stdout: "seed 1\n",
      stderr: "backoff: line 2: {mistake.message}\n",
    }
  })
}

test "bytes that aren't text never reach the terminal" with scenarios {
  with_tool(() => {
    expect run_script([0xff])
      == CommandResult { exit_code: 1, stderr: "backoff: line 1: the line isn't UTF-8\n" }
    result = run_script(concat(["policy a", [0x1b], "[2J base=1"]))
    expect result.exit_code == 1 and not result.stderr.has(0x1b)
  })
}

test "empty input, help and a wrong argument" with scenarios {
  with_tool(() => {
    expect run_script("") == CommandResult {}
    expect run_script("help").stdout.contains("replay bursts")
    expect run_command("--help").stdout.contains("usage")
    expect run_command("extra").exit_code == 2
  })
}

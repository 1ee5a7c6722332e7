// These tests run the real main on a simulated machine.
import exec { Script }
import server/scenarios { CommandResult, HostProcess, becomes_true, run_command, start_command }
import ./end_to_end/helpers {
  ctrl_c, ctrl_d, marked_paste, press, refused_replay, run_script, screen, start_shell,
}
import ./policy { Millis }

pub fn with_tool(scene: fn()) { scenarios.run(main, autostart: false, scene) }

table Mistake | line: Str           | message: Str {
  unknown     | "restart"           | "'restart' isn't a command, so try: help"
  extra       | "policies all"      | "policies takes nothing after it"
  no_name     | "policy base=1s"    | "'base=1s' can't be a name, so begin with one, as in: policy fast base=100ms"
  comma       | "policy 1,000"      | "'1,000' can't be a name, so begin with one, as in: policy fast base=100ms"
  jitter      | "policy a jitter=2" | "jitter: '2' isn't between 0 and 1"
  seed        | "seed x"            | "seed: can't read 'x' as a whole number"
  seeds       | "seed 1 2"          | "seed takes one number"
  no_policy   | "replay 1s"         | "there's no policy yet, so define one with: policy NAME"
  no_pick     | "pick"              | "there's no policy yet, so define one with: policy NAME"
  bare_policy | "policy"            | "give the policy a name, as in: policy fast"
}

test "a script stops at its first mistake" with scenarios {
  mistake = each(Mistake.all)
  with_tool(() => {
    expect run_script("seed\n{mistake.line}\nhelp\n") == CommandResult {
      exit_code: 1,
      stdout: "seed 1\n",
      stderr: "backoff: line 2: {mistake.message}\n",
    }
  })
}

test "a # inside a name doesn't hide the policy's settings" with scenarios {
  with_tool(() => {
    expect run_script("policy web#2 base=5s #slower\n").stdout
      == "web#2: base=5s multiplier=2 cap=1m jitter=0 burst=5 window=5m\n"
  })
}

test "whatever is in a name, the policy is defined as typed, or else refused" with scenarios {
  char = Char(u8(each(0x20..0x7f)))
  with_tool(() => {
    result = run_script("policy a{char}b base=5s\n")
    if char is ' ' | ',' | '=' {
      expect result.exit_code == 1 and result.stdout == ""
    } else {
      expect result.stdout == "a{char}b: base=5s multiplier=2 cap=1m jitter=0 burst=5 window=5m\n"
    }
  })
}

test "whatever is between two crash times, both are replayed, or else refused" with scenarios {
  char = Char(u8(each(0x20..0x7f)))
  with_tool(() => {
    result = run_script("policy a\nreplay 1s{char}5m 9m\n")
    if char is ' ' | ',' {
      expect result.stdout.contains("\n3 crashes,")
    } else {
      expect result.exit_code == 1 and not result.stdout.contains("crash")
    }
  })
}

test "a number that's written with a comma isn't replayed as two crashes" with scenarios {
  time = each("61,500", "1,5s")
  with_tool(() => {
    result = run_script("policy a\nreplay 0 {time}\n")
    expect result.exit_code == 1
    expect result.stderr
      == "backoff: line 2: '{time}' could be one time or several, "
        + "so drop the comma or put a space after it\n"
  })
}

test "no time with grouped digits or a decimal comma is replayed" (ms: Millis) with scenarios {
  grouped = (1000 + ms).with_commas()
  time = each(grouped, "{grouped}ms", "{grouped}.5s", "{ms / 1000},{ms % 1000}s")
  list = each(time, "0, {time}, 1h")
  with_tool(() => {
    expect run_script("policy a\nreplay {list}\n").stderr.contains("'{time}' could be one time")
  })
}

test "a number with a comma is refused in an outage or a setting too" with scenarios {
  time = each("61,500", "1,000,000ms", "1,5s")
  word = each(
    "0..{time}",
    "{time}..1h",
    "{time}..{time}",
    "life={time}",
    "join={time}",
    "startup={time}",
  )
  with_tool(() => {
    result = run_script("policy a\nreplay 0s..5s {word}\n")
    expect result.exit_code == 1 and result.stderr.contains("'{word}' could be one time")
  })
}

fn comma_refusal(word: Str) -> CommandResult {
  refused_replay("'{word}' could be one time or several, so drop the comma or put a space after it")
}

test "a comma between two digits is refused, whatever else is in the word" with scenarios {
  (others, word) = each(
    ("0s 1m", "startup=1,500,life=2s"),
    ("0s 1m", "startup=0,500"),
    ("0s 1m", "startup=+1,500"),
    ("", "0s..1,5s,10s..20s"),
    ("+0s", "+1,5s"),
    ("", "1,000,2,000"),
    ("", "0,1000,5000"),
    ("", "0..100,200..300"),
    ("", "0,5000..9000"),
    ("", "1,5..9"),
    ("", "0..5,10s..20s,1m"),
    ("", "5,life=2,0..9,join=3s"),
    ("", "2026-03-01T09:30:00,500Z"),
  )
  with_tool(() => {
    expect run_script("policy web\nreplay {others} {word}\n") == comma_refusal(word)
  })
}

// Every way to begin or end an entry, in lists that are accepted when spaces part them.
const time_entries =
  "0 1500 +2000 12.25s +30s 0..100 10s..20000 200..300 life=1500 join=25ms startup=+1500"

const stamp_entries = "2026-03-01T09:30:00Z 2026-03-01T09:30:00.25+01:00 2026-03-01T09:30:00-0130 "
  + "2026-03-01T09:00:00Z..2026-03-01T11:00:00+01 startup=1500 life=20s"

test "a comma put into any number of a list never gives a report" with scenarios {
  list = Text(each(time_entries, stamp_entries[..]))
  at = each(1..list.size)
  if not list[at - 1].is_digit() or not list[at].is_digit() { return }

  with_comma = "{list[..at]},{list[at..]}"
  typed = each(with_comma, with_comma.replace("s ", "s,").replace("Z ", "Z,"))
  with_tool(() => {
    expect run_script("policy web\nreplay {list}\n").exit_code == 0
    result = run_script("policy web\nreplay {typed}\n")
    expect result.exit_code == 1 and result.stdout.lines().size == 1
  })
}

test "a comma parts any two entries, unless it's between digits and not after a timestamp"
    with scenarios {
  entries = Text(each(time_entries, stamp_entries[..])).words().map(word => Text(word))
  before = entries[each(0..entries.size)]
  after = entries[each(0..entries.size)]
  is_between_digits = before[before.size - 1].is_digit() and after[0].is_digit()
  with_tool(() => {
    spaced = run_script("policy web\nreplay {entries[0]} {before} {after}\n")
    expect spaced.exit_code == 0 or spaced.stderr.contains("is given twice")
    expect run_script("policy web\nreplay {entries[0]} {before}, {after}\n") == spaced
    expect run_script("policy web\nreplay {entries[0]} {before},{after}\n")
      == if is_between_digits and not before.has(':') {
        comma_refusal("{before},{after}")
      } else {
        spaced
      }
  })
}

test "commas part outages and settings as spaces do" with scenarios {
  list = each(
    "0..100ms,200..300",
    "0s,5000..9000",
    "1ms,5..9",
    "0..5ms,10s..20s,1m",
    "5,life=2ms,0..9,join=3s",
    "5,startup=2s,9s",
  )
  with_tool(() => {
    spaced = run_script("policy a\nreplay {list.replace(",", " ")}\n")
    expect spaced.exit_code == 0
    expect run_script("policy a\nreplay {list}\n") == spaced
  })
}

test "commas part any list that can't be one number" (times: List<Millis>) with scenarios {
  plain = ["0"] + times.map(ms => "{ms}")
  with_units = ["1ms"] + times.map(ms => "{ms}ms")
  stamps: List<Text> = ["2026-03-01T09:30:00+01:00", "2026-03-01T09:30:12Z"]
  (words, comma) = each((plain, ", "), (plain[1..] + ["5"], ", "), (with_units, ","), (stamps, ","))
  with_tool(() => {
    spaced = run_script("policy a\nreplay {words.join(" ")}\n")
    expect spaced.exit_code == 0
    expect run_script("policy a\nreplay {words.join(comma)}\n") == spaced
  })
}

test "commas part a list with units, settings, a comment or timestamps" with scenarios {
  (list, heading) = each(
    (
      "0..5s,20s, 30000, 40000..42000,startup=500,life=2s,60s..61000 # 1,500 users",
      "2 crashes, 3 outages, life=2s, startup=500ms, seed 1",
    ),
    (
      "2026-03-01T09:30:00+01:00,2026-03-01T09:30:12+01:00,2026-03-01T08:31:00Z,2026-03-01T08:40:00Z",
      "4 crashes, seed 1",
    ),
    ("0,,5 ,9,#1,500", "3 crashes, seed 1"),
  )
  with_tool(() => {
    result = run_script("policy web\nreplay {list}\n")
    expect result.exit_code == 0 and result.stdout.lines()[1] == heading
    expect result == run_script("policy web\nreplay {list.replace(",", " ")}\n")
  })
}

test "the rule for commas holds however a list begins, and on each line of a paste" with scenarios {
  with_tool(() => {
    expect run_script("policy web\nreplay,0,5\n") == comma_refusal("replay,0,5")
    paste = "policy web base=1s\nreplay\n0s\n0,5\n9s\n"
    press(start_shell(), "{marked_paste(paste)}\r", "'0,5' could be one time or several")
  })
}

test "the rule for a list's commas doesn't reach patterns or other commands" with scenarios {
  with_tool(() => {
    expect run_script("policy 1\npolicy 2\npick 1,2\n").stdout.ends_with("comparing 1, 2\n")
    expect run_script("seed 1,000\n").stderr.contains("seed: can't read '1,000'")
    expect run_script("policy a\nreplay steady startup=1,500\n").stderr.contains("startup: '1,500'")
  })
}

test "bytes that aren't text never reach the terminal" with scenarios {
  with_tool(() => {
    expect run_script([0xff])
      == CommandResult { exit_code: 1, stderr: "backoff: line 1: the line isn't UTF-8\n" }
    result = run_script(concat(["policy a", [0x1b], "[2J base=1"]))
    expect result.exit_code == 1 and not result.stderr.has(0x1b)
  })
}

test "empty input, help and a wrong argument" with scenarios {
  with_tool(() => {
    expect run_script("") == CommandResult {}
    expect run_script("policies") == CommandResult { stdout: "no policies yet\n" }
    expect run_script("help").stdout.contains("replay bursts")
    expect run_script("help").stdout.contains("can only estimate when an outage ended")
    expect run_script("help").stdout.contains("`startup` is how long after a restart")
    expect run_command("--help").stdout.contains("usage")
    expect run_command("extra").exit_code == 2
  })
}

test "any whole number can be the seed" (seed: Int) with scenarios {
  with_tool(() => {
    expect run_script("seed {seed}\nseed") == CommandResult { stdout: "seed {seed}\nseed {seed}\n" }
  })
}

test "a reader that goes away ends the program quietly" with scenarios {
  with_tool(() => {
    app = start_command("")
    app.close_output()
    app.type_text("help\n")
    expect app.wait_for_exit(1m) == 141
    expect app.stderr() == ""
  })
}

test "a policy is defined by questions, and a bad answer is asked again" with scenarios {
  variables = each("", "TERM=dumb")
  with_tool(() => {
    app = start_shell(variables)
    press(app, "policy web\r", "Base delay [1s]:")
    press(app, "250ms\r", "Multiplier [2]:")
    press(app, "0.5\r", "multiplier: '0.5' is less than 1")
    press(app, "1.5\r", "Cap [1m]:")
    press(app, "\r", "Jitter fraction [0]:")
    press(app, " 0.2 \r", "Burst limit [5]:")
    press(app, "3\r", "Window length [5m]:")
    press(app, "90s\r", "web: base=250ms multiplier=1.5 cap=1m jitter=0.2 burst=3 window=1m30s")
    app.type_text("quit\r")
    expect app.wait_for_exit(1s) == 0
  })
}

test "a mistake or a canceled command leaves the shell as it was" with scenarios {
  with_tool(() => {
    app = start_shell()
    press(app, "policy web base=3s\r", "web: base=3s")
    press(app, "policy web base=4s cap=never\r", "cap: 'never' isn't")
    press(app, "policy web\r", "Base delay [3s]:")
    press(app, "5s\r", "Multiplier [2]:")
    press(app, ctrl_c, "canceled")
    press(app, "half a line{ctrl_c}policies\r", "web     3s")
    app.type_text(ctrl_d)
    expect app.wait_for_exit(1s) == 0
  })
}

test "backing out of the last question defines no policy" with scenarios {
  key = each(ctrl_c, ctrl_d)
  with_tool(() => {
    app = start_shell()
    press(app, "policy web\r\r\r\r\r\r", "Window length [5m]:")
    press(app, key, "canceled")
    press(app, "policies\r", "no policies yet")
  })
}

test "Enter keeps each setting of a policy that's being changed" with scenarios {
  settings = "base=3s multiplier=1.25 cap=2h jitter=0.125 burst=9"
  with_tool(() => {
    app = start_shell()
    press(app, "policy web {settings} window=1h\rpolicy web\r\r\r\r\r\r", "Window length [1h]:")
    press(app, "2h\r", "web: {settings} window=2h")
  })
}

test "a mistake in a paste keeps the commands before it, and drops the rest" with scenarios {
  with_tool(() => {
    app = start_shell()
    paste = "seed 7\npolicy a cap=soon\nseed 8\n"
    press(app, "{marked_paste(paste)}\r", "cap: 'soon' isn't")
    press(app, "policy b cap=1\rreplay 0s\r", "1 crash, seed 7")
  })
}

test "a paste can hold several commands and a column of times" with scenarios {
  with_tool(() => {
    paste = "policy a base=1s  # mine\nreplay\n0s\n5s  # the outage\n9s\n"
    press(start_shell(), "{marked_paste(paste)}\r", "3 crashes, seed 1")
  })
}

test "a script is never asked a question" with scenarios {
  with_tool(() => {
    expect run_script("policy a\nseed\n").stdout
      == "a: base=1s multiplier=2 cap=1m jitter=0 burst=5 window=5m\nseed 1\n"
  })
}

const down = "\u{1b}[B"

test "the menu picks several policies" with scenarios {
  with_tool(() => {
    app = start_shell()
    press(app, "policy a cap=1\rpolicy b cap=2\rpolicy c cap=3\rpick\r", "Policies to compare")
    press(app, "{down} \r", "comparing a, c")
  })
}

test "the menu starts from the policies that are picked" with scenarios {
  with_tool(() => {
    app = start_shell()
    press(
      app,
      "policy a cap=1\rpolicy b cap=2\rpolicy c cap=3\rpick c\rpick\r",
      "Policies to compare",
    )
    press(app, " \r", "comparing a, c")
  })
}

test "a menu that's canceled or left empty keeps the old choice" with scenarios {
  (keys, message) =
    each((" \u{1b}", "canceled"), (" {ctrl_c}", "canceled"), (" \r", "at least one"))
  with_tool(() => {
    app = start_shell()
    press(app, "policy a cap=1\rpick\r", "Policies to compare")
    press(app, keys, message)
    press(app, "policies\r", "5m      yes")
  })
}

test "with no menu, policies are picked by name" with scenarios {
  with_tool(() => {
    expect run_script("policy a\npick\n").stderr.contains("line 2: a menu can't be shown here")
    press(start_shell("TERM=dumb"), "policy a cap=1\rpick\r", "a menu can't be shown here")
  })
}

test "only a timeline that's too long for the terminal goes to the pager" with scenarios {
  with_tool(() => {
    Exec.register("sh", Script { steps: [:read_to_end] })
    app = start_shell()
    press(app, "policy a base=1\rreplay steady count=3\r", "0:00:20.004")
    expect Exec.calls.is_empty()

    app.type_text("replay steady count=100\r")
    expect becomes_true(1s, () => Exec.calls.size == 1)
    press(app, "seed 5\r", "seed 5\nbackoff>")
    expect not app.terminal_output().contains("count=100 gap")

    expect run_script("policy a\nreplay steady count=100").stdout.contains("count=100 gap")
    expect Exec.calls.size == 1
  })
}

const long_replay = "policy a base=1 jitter=1\nreplay random count=100\n"

fn piped_report() -> Text {
  output = run_script(long_replay).stdout
  (_, some(report)) = output.cut('\n') else panic("the policy is printed before the report")
  report
}

fn start_long_replay() -> HostProcess {
  app = start_shell()
  app.type_text(long_replay.replace("\n", "\r"))
  app
}

test "the pager is given the whole report" with scenarios {
  with_tool(() => {
    Exec.register("sh", Script { steps: [:read_to_end] })
    press(start_long_replay(), "seed 5\r", "seed 5\nbackoff>")
    expect Exec.stdin_of(0) == piped_report()
    expect Exec.stdin_of(0).starts_with("random count=100 gap=10s, seed 1\n")
  })
}

test "the whole report is printed if the pager can't be run, or fails" with scenarios {
  pager = each(Script { runnable: false }, Script { steps: [:read_to_end], code: 1 })
  with_tool(() => {
    Exec.register("sh", pager)
    app = start_long_replay()
    press(app, "", "the report was printed, since")
    expect app.terminal_output().replace("\r\n", "\n").contains(piped_report())
  })
}

test "leaving the pager early goes back to the prompt, without the report" with scenarios {
  with_tool(() => {
    Exec.register("sh", Script { steps: [:read_until("seed 1")] })
    app = start_long_replay()
    press(app, "seed 5\r", "seed 5\nbackoff>")
    expect Exec.calls.size == 1 and not app.terminal_output().contains("in window")
  })
}

test "keys that are kept from the pager reach the prompt, the questions and the menu"
    with scenarios {
  with_tool(() => {
    Exec.register("sh", Script { steps: [:read_to_end] })
    app = start_long_replay()
    press(app, "policy b\r7s\r\r\r\r\r\rpick\r \r", "comparing b")
    expect Exec.calls.size == 1 and screen(app).contains("b: base=7s")
  })
}

test "a line that comes before the prompt is refused if it may have been cut" with scenarios {
  variables = each("", "TERM=dumb")
  with_tool(() => {
    app = start_shell(variables)
    app.type_text("seed 7\r{"seed 8".pad_end(4095)}\rpolicy a cap=1\rreplay 0\rquit\r")
    expect app.wait_for_exit(1m) == 0
    expect screen(app).contains("1 crash, seed 7")
    expect screen(app).contains("the terminal may have cut this line short")
  })
}

// With the heading and the summary, this report has 7 lines besides its restarts.
test "a report is paged as soon as it would push the prompt off the terminal" with scenarios {
  (count, is_paged) = each((16, false), (17, true))
  with_tool(() => {
    Exec.register("sh", Script { steps: [:read_to_end] })
    press(
      start_shell(),
      "policy a base=1 cap=1\rreplay steady count={count} gap=1h\rseed 5\r",
      "seed 5\nbackoff>",
    )
    expect Exec.calls.size == if is_paged { 1 } else { 0 }
  })
}

test "a short report is paged if its lines wrap on a narrow terminal" with scenarios {
  with_tool(() => {
    Exec.register("sh", Script { steps: [:read_to_end] })
    app = start_shell()
    app.resize(30, 24)
    app.type_text("policy a base=1 cap=1\rreplay steady count=10 gap=1h\r")
    expect becomes_true(1s, () => Exec.calls.size == 1)
  })
}

test "a report isn't paged if the output is piped, though the input is a terminal" with scenarios {
  with_tool(() => {
    app = start_command("", has_piped_output: true, has_terminal: true)
    app.type_text("{long_replay}quit\n".replace("\n", "\r"))
    expect app.wait_for_exit(1s) == 0
    expect app.stdout() == run_script(long_replay).stdout
    expect Exec.calls.is_empty()
  })
}

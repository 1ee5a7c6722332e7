// These tests run the real main on a simulated machine.
import server/scenarios { CommandResult, run_command, start_command }
import ./end_to_end/helpers { marked_paste, press, refused_replay, run_script, start_shell }
import ./policy { Millis }

pub fn with_tool(scene: fn()) { scenarios.run(main, autostart: false, scene) }

table Mistake | line: Str           | message: Str {
  unknown     | "restart"           | "'restart' isn't a command, so try: help"
  extra       | "policies all"      | "policies takes nothing after it"
  no_name     | "policy base=1s"    | "'base=1s' can't be a name, so begin with one, as in: policy fast base=100ms"
  comma       | "policy 1,000"      | "'1,000' can't be a name, so begin with one, as in: policy fast base=100ms"
  jitter      | "policy a jitter=2" | "jitter: '2' isn't between 0 and 1"
  seed        | "seed x"            | "seed: can't read 'x' as a whole number"
  seeds       | "seed 1 2"          | "seed takes one number"
  no_policy   | "replay 1s"         | "there's no policy yet, so define one with: policy NAME"
  no_pick     | "pick"              | "there's no policy yet, so define one with: policy NAME"
  bare_policy | "policy"            | "give the policy a name, as in: policy fast"
}

test "a script stops at its first mistake" with scenarios {
  mistake = each(Mistake.all)
  with_tool(() => {
    expect run_script("seed\n{mistake.line}\nhelp\n") == CommandResult {
      exit_code: 1,
      stdout: "seed 1\n",
      stderr: "backoff: line 2: {mistake.message}\n",
    }
  })
}

test "a # inside a name doesn't hide the policy's settings" with scenarios {
  with_tool(() => {
    expect run_script("policy web#2 base=5s #slower\n").stdout
      == "web#2: base=5s multiplier=2 cap=1m jitter=0 burst=5 window=5m\n"
  })
}

test "whatever is in a name, the policy is defined as typed, or else refused" with scenarios {
  char = Char(u8(each(0x20..0x7f)))
  with_tool(() => {
    result = run_script("policy a{char}b base=5s\n")
    if char is ' ' | ',' | '=' {
      expect result.exit_code == 1 and result.stdout == ""
    } else {
      expect result.stdout == "a{char}b: base=5s multiplier=2 cap=1m jitter=0 burst=5 window=5m\n"
    }
  })
}

test "whatever is between two crash times, both are replayed, or else refused" with scenarios {
  char = Char(u8(each(0x20..0x7f)))
  with_tool(() => {
    result = run_script("policy a\nreplay 1s{char}5m 9m\n")
    if char is ' ' | ',' {
      expect result.stdout.contains("\n3 crashes,")
    } else {
      expect result.exit_code == 1 and not result.stdout.contains("crash")
    }
  })
}

test "a number that's written with a comma isn't replayed as two crashes" with scenarios {
  time = each("61,500", "1,5s")
  with_tool(() => {
    result = run_script("policy a\nreplay 0 {time}\n")
    expect result.exit_code == 1
    expect result.stderr
      == "backoff: line 2: '{time}' could be one time or several, "
        + "so drop the comma or put a space after it\n"
  })
}

test "no time with grouped digits or a decimal comma is replayed" (ms: Millis) with scenarios {
  grouped = (1000 + ms).with_commas()
  time = each(grouped, "{grouped}ms", "{grouped}.5s", "{ms / 1000},{ms % 1000}s")
  list = each(time, "0, {time}, 1h")
  with_tool(() => {
    expect run_script("policy a\nreplay {list}\n").stderr.contains("'{time}' could be one time")
  })
}

test "a number with a comma is refused in an outage or a setting too" with scenarios {
  time = each("61,500", "1,000,000ms", "1,5s")
  word = each(
    "0..{time}",
    "{time}..1h",
    "{time}..{time}",
    "life={time}",
    "join={time}",
    "startup={time}",
  )
  with_tool(() => {
    result = run_script("policy a\nreplay 0s..5s {word}\n")
    expect result.exit_code == 1 and result.stderr.contains("'{word}' could be one time")
  })
}

fn comma_refusal(word: Str) -> CommandResult {
  refused_replay("'{word}' could be one time or several, so drop the comma or put a space after it")
}

test "a comma between two digits is refused, whatever else is in the word" with scenarios {
  (others, word) = each(
    ("0s 1m", "startup=1,500,life=2s"),
    ("0s 1m", "startup=0,500"),
    ("0s 1m", "startup=+1,500"),
    ("", "0s..1,5s,10s..20s"),
    ("+0s", "+1,5s"),
    ("", "1,000,2,000"),
    ("", "0,1000,5000"),
    ("", "0..100,200..300"),
    ("", "0,5000..9000"),
    ("", "1,5..9"),
    ("", "0..5,10s..20s,1m"),
    ("", "5,life=2,0..9,join=3s"),
    ("", "2026-03-01T09:30:00,500Z"),
  )
  with_tool(() => {
    expect run_script("policy web\nreplay {others} {word}\n") == comma_refusal(word)
  })
}

// Every way to begin or end an entry, in lists that are accepted when spaces part them.
const time_entries =
  "0 1500 +2000 12.25s +30s 0..100 10s..20000 200..300 life=1500 join=25ms startup=+1500"

const stamp_entries = "2026-03-01T09:30:00Z 2026-03-01T09:30:00.25+01:00 2026-03-01T09:30:00-0130 "
  + "2026-03-01T09:00:00Z..2026-03-01T11:00:00+01 startup=1500 life=20s"

test "a comma put into any number of a list never gives a report" with scenarios {
  list = Text(each(time_entries, stamp_entries[..]))
  at = each(1..list.size)
  if not list[at - 1].is_digit() or not list[at].is_digit() { return }

  with_comma = "{list[..at]},{list[at..]}"
  typed = each(with_comma, with_comma.replace("s ", "s,").replace("Z ", "Z,"))
  with_tool(() => {
    expect run_script("policy web\nreplay {list}\n").exit_code == 0
    result = run_script("policy web\nreplay {typed}\n")
    expect result.exit_code == 1 and result.stdout.lines().size == 1
  })
}

test "a comma parts any two entries, unless it's between digits and not after a timestamp"
    with scenarios {
  entries = Text(each(time_entries, stamp_entries[..])).words().map(word => Text(word))
  before = entries[each(0..entries.size)]
  after = entries[each(0..entries.size)]
  is_between_digits = before[before.size - 1].is_digit() and after[0].is_digit()
  with_tool(() => {
    spaced = run_script("policy web\nreplay {entries[0]} {before} {after}\n")
    expect spaced.exit_code == 0 or spaced.stderr.contains("is given twice")
    expect run_script("policy web\nreplay {entries[0]} {before}, {after}\n") == spaced
    expect run_script("policy web\nreplay {entries[0]} {before},{after}\n")
      == if is_between_digits and not before.has(':') {
        comma_refusal("{before},{after}")
      } else {
        spaced
      }
  })
}

test "commas part outages and settings as spaces do" with scenarios {
  list = each(
    "0..100ms,200..300",
    "0s,5000..9000",
    "1ms,5..9",
    "0..5ms,10s..20s,1m",
    "5,life=2ms,0..9,join=3s",
    "5,startup=2s,9s",
  )
  with_tool(() => {
    spaced = run_script("policy a\nreplay {list.replace(",", " ")}\n")
    expect spaced.exit_code == 0
    expect run_script("policy a\nreplay {list}\n") == spaced
  })
}

test "commas part any list that can't be one number" (times: List<Millis>) with scenarios {
  plain = ["0"] + times.map(ms => "{ms}")
  with_units = ["1ms"] + times.map(ms => "{ms}ms")
  stamps: List<Text> = ["2026-03-01T09:30:00+01:00", "2026-03-01T09:30:12Z"]
  (words, comma) = each((plain, ", "), (plain[1..] + ["5"], ", "), (with_units, ","), (stamps, ","))
  with_tool(() => {
    spaced = run_script("policy a\nreplay {words.join(" ")}\n")
    expect spaced.exit_code == 0
    expect run_script("policy a\nreplay {words.join(comma)}\n") == spaced
  })
}

test "commas part a list with units, settings, a comment or timestamps" with scenarios {
  (list, heading) = each(
    (
      "0..5s,20s, 30000, 40000..42000,startup=500,life=2s,60s..61000 # 1,500 users",
      "2 crashes, 3 outages, life=2s, startup=500ms, seed 1",
    ),
    (
      "2026-03-01T09:30:00+01:00,2026-03-01T09:30:12+01:00,2026-03-01T08:31:00Z,2026-03-01T08:40:00Z",
      "4 crashes, seed 1",
    ),
    ("0,,5 ,9,#1,500", "3 crashes, seed 1"),
  )
  with_tool(() => {
    result = run_script("policy web\nreplay {list}\n")
    expect result.exit_code == 0 and result.stdout.lines()[1] == heading
    expect result == run_script("policy web\nreplay {list.replace(",", " ")}\n")
  })
}

test "the rule for commas holds however a list begins, and on each line of a paste" with scenarios {
  with_tool(() => {
    expect run_script("policy web\nreplay,0,5\n") == comma_refusal("replay,0,5")
    paste = "policy web base=1s\nreplay\n0s\n0,5\n9s\n"
    press(start_shell(), "{marked_paste(paste)}\r", "'0,5' could be one time or several")
  })
}

test "the rule for a list's commas doesn't reach patterns or other commands" with scenarios {
  with_tool(() => {
    expect run_script("policy 1\npolicy 2\npick 1,2\n").stdout.ends_with("comparing 1, 2\n")
    expect run_script("seed 1,000\n").stderr.contains("seed: can't read '1,000'")
    expect run_script("policy a\nreplay steady startup=1,500\n").stderr.contains("startup: '1,500'")
  })
}

test "bytes that aren't text never reach the terminal" with scenarios {
  with_tool(() => {
    expect run_script([0xff])
      == CommandResult { exit_code: 1, stderr: "backoff: line 1: the line isn't UTF-8\n" }
    result = run_script(concat(["policy a", [0x1b], "[2J base=1"]))
    expect result.exit_code == 1 and not result.stderr.has(0x1b)
  })
}

test "empty input, help and a wrong argument" with scenarios {
  with_tool(() => {
    expect run_script("") == CommandResult {}
    expect run_script("policies") == CommandResult { stdout: "no policies yet\n" }
    expect run_script("help").stdout.contains("replay bursts")
    expect run_script("help").stdout.contains("can only estimate when an outage ended")
    expect run_script("help").stdout.contains("`startup` is how long after a restart")
    expect run_command("--help").stdout.contains("usage")
    expect run_command("extra").exit_code == 2
  })
}

test "any whole number can be the seed" (seed: Int) with scenarios {
  with_tool(() => {
    expect run_script("seed {seed}\nseed") == CommandResult { stdout: "seed {seed}\nseed {seed}\n" }
  })
}

test "a reader that goes away ends the program quietly" with scenarios {
  with_tool(() => {
    app = start_command("")
    app.close_output()
    app.type_text("help\n")
    expect app.wait_for_exit(1m) == 141
    expect app.stderr() == ""
  })
}

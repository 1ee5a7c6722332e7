// When a comma parts two words, and when it's taken for part of a number.
import server/scenarios { CommandResult }
import ../main { with_tool }
import ../policy { Millis }
import ./helpers { marked_paste, press, refused_replay, run_replay, run_script, start_shell }

fn comma_refusal(word: Str) -> CommandResult {
  refused_replay("'{word}' could be one time or several, so drop the comma or put a space after it")
}

// Every way to begin or end an entry, in lists that are accepted when spaces part them.
const time_entries =
  "0 1500 +2000 12.25s +30s 0..100 10s..20000 200..300 life=1500 join=25ms startup=+1500"

const stamp_entries = "2026-03-01T09:30:00Z 2026-03-01T09:30:00.25+01:00 2026-03-01T09:30:00-0130 "
  + "2026-03-01T09:00:00Z..2026-03-01T11:00:00+01 startup=1500 life=20s"

test "a comma between two digits is refused, whatever else is in the word" with scenarios {
  time = each("61,500", "1,000,000ms", "1,5s")
  (others, word) = each(
    ("0", time),
    ("0s..5s", "0..{time}"),
    ("0s..5s", "{time}..1h"),
    ("0s..5s", "{time}..{time}"),
    ("0s..5s", "life={time}"),
    ("0s..5s", "join={time}"),
    ("0s..5s", "startup={time}"),
    ("0s 1m", "startup=1,500,life=2s"),
    ("0s 1m", "startup=0,500"),
    ("0s 1m", "startup=+1,500"),
    ("", "0s..1,5s,10s..20s"),
    ("+0s", "+1,5s"),
    ("", "1,000,2,000"),
    ("", "0,1000,5000"),
    ("", "0..100,200..300"),
    ("", "0,5000..9000"),
    ("", "1,5..9"),
    ("", "0..5,10s..20s,1m"),
    ("", "5,life=2,0..9,join=3s"),
    ("", "2026-03-01T09:30:00,500Z"),
  )
  with_tool(() => { expect run_replay("{others} {word}") == comma_refusal(word) })
}

test "no time with grouped digits or a decimal comma is replayed" (ms: Millis) with scenarios {
  grouped = (1000 + ms).with_commas()
  time = each(grouped, "{grouped}ms", "{grouped}.5s", "{ms / 1000},{ms % 1000}s")
  list = each(time, "0, {time}, 1h")
  with_tool(() => { expect run_replay(list) == comma_refusal(time) })
}

test "a comma put into any number of a list never gives a report" with scenarios {
  list = Text(each(time_entries, stamp_entries[..]))
  at = each(1..list.size)
  if not list[at - 1].is_digit() or not list[at].is_digit() { return }

  with_comma = "{list[..at]},{list[at..]}"
  typed = each(with_comma, with_comma.replace("s ", "s,").replace("Z ", "Z,"))
  with_tool(() => {
    expect run_replay(list).exit_code == 0
    result = run_replay(typed)
    expect result.exit_code == 1 and result.stdout.lines().size == 1
  })
}

test "the rule for commas holds however a list begins, and on each line of a paste" with scenarios {
  with_tool(() => {
    expect run_script("policy web\nreplay,0,5\n") == comma_refusal("replay,0,5")
    paste = "policy web base=1s\nreplay\n0s\n0,5\n9s\n"
    press(start_shell(), "{marked_paste(paste)}\r", "'0,5' could be one time or several")
  })
}

test "a comma parts any two entries, unless it's between digits and not after a timestamp"
    with scenarios {
  entries = Text(each(time_entries, stamp_entries[..])).words().map(word => Text(word))
  before = entries[each(0..entries.size)]
  after = entries[each(0..entries.size)]
  is_between_digits = before[before.size - 1].is_digit() and after[0].is_digit()
  with_tool(() => {
    spaced = run_replay("{entries[0]} {before} {after}")
    expect spaced.exit_code == 0 or spaced.stderr.contains("is given twice")
    expect run_replay("{entries[0]} {before}, {after}") == spaced
    expect run_replay("{entries[0]} {before},{after}")
      == if is_between_digits and not before.has(':') {
        comma_refusal("{before},{after}")
      } else {
        spaced
      }
  })
}

test "commas part outages, settings and timestamps as spaces do" with scenarios {
  (list, heading) = each(
    ("0..100ms,200..300", "0 crashes, 2 outages, life=1s, seed 1"),
    ("0s,5000..9000", "1 crash, 1 outage, life=1s, seed 1"),
    ("1ms,5..9", "1 crash, 1 outage, life=1s, seed 1"),
    ("0..5ms,10s..20s,1m", "1 crash, 2 outages, life=1s, seed 1"),
    ("5,life=2ms,0..9,join=3s", "1 crash, 1 outage, life=2ms, seed 1"),
    ("5,startup=2s,9s", "2 crashes, startup=2s, seed 1"),
    ("0,,5 ,9,#1,500", "3 crashes, seed 1"),
    (
      "0..5s,20s, 30000, 40000..42000,startup=500,life=2s,60s..61000 # 1,500 users",
      "2 crashes, 3 outages, life=2s, startup=500ms, seed 1",
    ),
    (
      "2026-03-01T09:30:00+01:00,2026-03-01T09:30:12+01:00,2026-03-01T08:31:00Z,2026-03-01T08:40:00Z",
      "4 crashes, seed 1",
    ),
  )
  with_tool(() => {
    result = run_replay(list)
    expect result.exit_code == 0 and result.stdout.lines()[1] == heading
    expect result == run_replay(list.replace(",", " "))
  })
}

test "commas part any list that can't be one number" (times: List<Millis>) with scenarios {
  plain = ["0"] + times.map(ms => "{ms}")
  with_units = ["1ms"] + times.map(ms => "{ms}ms")
  stamps: List<Text> = ["2026-03-01T09:30:00+01:00", "2026-03-01T09:30:12Z"]
  (words, comma) = each((plain, ", "), (plain[1..] + ["5"], ", "), (with_units, ","), (stamps, ","))
  with_tool(() => {
    spaced = run_replay(words.join(" "))
    expect spaced.exit_code == 0
    expect run_replay(words.join(comma)) == spaced
  })
}

test "the rule for a list's commas doesn't reach patterns or other commands" with scenarios {
  with_tool(() => {
    expect run_script("policy 1\npolicy 2\npick 1,2\n").stdout.ends_with("comparing 1, 2\n")
    expect run_script("seed 1,000\n").stderr.contains("seed: can't read '1,000'")
    expect run_replay("steady startup=1,500").stderr.contains("startup: '1,500'")
    expect run_replay("steady count=2 startup=1,500") == refused_replay(
      "startup: '1,500' isn't a whole number of milliseconds, such as 250ms, 1.5s or 2m"
    )

    settings = "base=1s multiplier=2 cap=1m jitter=0 burst=5 window=5m"
    expect run_script("policy 1\npolicy 2\npolicy 3\npick 3,1\nseed 1,000\n") == CommandResult {
      exit_code: 1,
      stdout: "1: {settings}\n2: {settings}\n3: {settings}\ncomparing 1, 3\n",
      stderr: "backoff: line 5: seed: can't read '1,000' as a whole number\n",
    }
  })
}

test "outside a list, a word stays whole if its first or last value looks like one number"
    with scenarios {
  (typed, first_word) = each(
    ("1,000..2", "1,000..2"),
    ("0..1,5s", "0..1,5s"),
    ("life=1,500", "life=1,500"),
    ("join=1,500", "join=1,500"),
    ("1,5startup=2", "1"),
    ("0..1,500..2", "0..1"),
    ("0...1,500", "0...1"),
    ("a.life=1,500", "a.life=1"),
    ("count=1,500", "count=1"),
  )
  with_tool(() => {
    expect run_script("policy web\npick {typed}\n").stderr
      == "backoff: line 2: there's no policy named '{first_word}'\n"
  })
}

import ./policy { max_ms }

test "lengths of time are read in any unit" {
  expect ["0", "250", "250ms", "1.5s", "1h30m", "2d"].map(text => read_millis("cap", text))
    == [0, 250, 250, 1500, 5_400_000, 172_800_000]
  expect read_millis("cap", "1000y") == max_ms
}

test "a time that's malformed, fractional or out of range is refused" {
  text = each("", "soon", "1.5", "0.5ms", "-1", "-1s", "1001y", "99999999999999999999")
  expect read_millis("cap", text) fails Refusal { .. }
}

test "a part of a microsecond is refused, and not rounded away" {
  text = each("500ns", "1.0005ms", "+1.0005ms", "1.0000009s", "1d0.0001ms", "1 s 1 ns")
  expect read_millis("cap", text) fails Refusal { .. }
}

test "whole milliseconds are accepted however they're written" {
  expect ["2000000ns", "1.0005m", "+1s", "-0s", "5min 30s", "PT5M"].map(
    text => read_millis("cap", text)
  ) == [2, 60_030, 1000, 0, 330_000, 300_000]
}

test "lengths of time are written briefly" {
  expect [0, 7, 1000, 1050, 60_000, 60_005, 90_061_001].map(ms => format_millis(ms))
    == ["0s", "7ms", "1s", "1.05s", "1m", "1m0.005s", "1d1h1m1.001s"]
}

test "a length of time reads back the same" (ms: Millis) {
  expect read_millis("cap", format_millis(ms)) == ms
}

test "a multiplier is at least 1, and a fraction at most 1" {
  expect read_multiplier("multiplier", "1.618") == 1.618
  expect read_multiplier("multiplier", each("0.999", "1.0001", "x")) fails Refusal { .. }
  expect read_fraction("jitter", "1") == 1
  expect read_fraction("jitter", each("1.001", "-0.1", "10%")) fails Refusal { .. }
}

test "assignments name known settings, once each" {
  known: List<Text> = ["a", "b"]
  expect read_assignments(["b=1", "a="], known) == Map.of_pairs([("a", ""), ("b", "1")])
  expect read_assignments(["a"], known) fails Refusal {
    message: "expected SETTING=VALUE, but got 'a'",
  }

  expect read_assignments(["c=1"], known) fails Refusal {
    message: "'c' isn't one of these settings: a, b",
  }

  expect read_assignments(["a=1", "a=2"], known) fails Refusal { message: "a is given twice" }
}

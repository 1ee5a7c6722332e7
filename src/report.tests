import ./policy { Policy }

const eager = NamedPolicy {
  name: "eager",
  policy: Policy { base: 100, multiplier: 2, cap: 1000, jitter: 0, burst: 2, window: 5000 },
}

const patient = NamedPolicy {
  name: "patient",
  policy: Policy { ..eager.policy, base: 1500, cap: 60_000 },
}

test "the policies are compared, and then each has its timeline" {
  expect render([eager, patient], History { crashes: [0, 1000, 2000, 3000, 3500, 3_600_000] }, 1)
    == """
      policy   restarts  skipped  downtime  crash-looping
      eager           5        1      1.6s  declared at 0:00:02.400
      patient         3        3        6s  never

      eager: base=100ms multiplier=2 cap=1s jitter=0 burst=2 window=5s
      #     crash at  n  backoff  delay   restart at  in window
      1  0:00:00.000  0    100ms  100ms  0:00:00.100          1
      2  0:00:01.000  1    200ms  200ms  0:00:01.200          2
      3  0:00:02.000  2    400ms  400ms  0:00:02.400          3  CRASH-LOOPING
      4  0:00:03.000  3    800ms  800ms  0:00:03.800          4  still looping, 1 skipped
      5  1:00:00.000  0    100ms  100ms  1:00:00.100          1

      patient: base=1.5s multiplier=2 cap=1m jitter=0 burst=2 window=5s
      #     crash at  n  backoff  delay   restart at  in window
      1  0:00:00.000  0     1.5s   1.5s  0:00:01.500          1  1 skipped
      2  0:00:02.000  1       3s     3s  0:00:05.000          2  2 skipped
      3  1:00:00.000  0     1.5s   1.5s  1:00:01.500          1

      """
}

test "a history of timestamps is shown as timestamps" {
  expect format_time(1500, time.parse("2026-02-28T23:59:59Z")) == "2026-03-01T00:00:00.500Z"
  expect format_time(999, time.parse("9999-12-31T23:59:59Z")) == "9999-12-31T23:59:59.999Z"
  expect format_time(1000, time.parse("9999-12-31T23:59:59Z")) == "after 9999"
}

test "a policy's timeline doesn't depend on what it's compared with" (
  first: Policy,
  second: Policy,
  seed: Int,
) {
  crashes = History { crashes: [0, 1000, 5000, 60_000, 61_000] }
  mine = NamedPolicy { name: "mine", policy: second }
  alone = render([mine], crashes, seed)
  compared = render([NamedPolicy { name: "other", policy: first }, mine], crashes, seed)
  (_, some(own_timeline)) = alone.cut_text("\n\n") else panic("a blank line follows the summary")
  expect compared.ends_with(own_timeline)
}

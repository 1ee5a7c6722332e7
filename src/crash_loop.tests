const two_a_second = Policy { base: 0, multiplier: 1, cap: 0, jitter: 0, burst: 2, window: 1000 }

fn statuses(times: [Size], policy: Policy = two_a_second) -> List<Status> {
  judge(times.sorted(), policy).map(verdict => verdict.status)
}

test "reaching the limit is healthy, and the next restart is declared" {
  expect statuses([]).is_empty()
  expect statuses([0, 10, 20, 30]) == [:healthy, :healthy, :declared, :still_looping]
}

test "a restart that's exactly one window old no longer counts" {
  expect statuses([0, 500, 999]).last() == :declared
  expect statuses([0, 500, 1000]).last() == :healthy
}

test "restarts in the same millisecond count one at a time" {
  expect statuses([7, 7, 7]) == [:healthy, :healthy, :declared]
}

test "a service that recovers can be declared again" {
  expect statuses([0, 1, 2, 5000, 5001, 5002])
    == [:healthy, :healthy, :declared, :healthy, :healthy, :declared]
}

// The count falls back to two at 1000, and the restart at 1400 takes it to three again.
test "a service is declared again if the count fell within the limit between two restarts" {
  expect statuses([0, 500, 900, 1400]) == [:healthy, :healthy, :declared, :declared]
}

test "a limit of zero allows no restart" {
  expect statuses([0, 999, 5000], Policy { ..two_a_second, burst: 0 })
    == [:declared, :still_looping, :declared]
}

test "the window slides" {
  expect judge([0, 400, 800, 1200, 1900], two_a_second).map(verdict => verdict.in_window)
    == [1, 2, 3, 3, 2]
}

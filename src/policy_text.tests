import ./values { Refusal }

test "only the settings that are given change" {
  expect describe(with_settings(defaults, ["jitter=0.25", "base=250"]))
    == "base=250ms multiplier=2 cap=1m jitter=0.25 burst=5 window=5m"
}

test "an empty window and a negative limit are refused" {
  expect with_settings(defaults, [each("window=0", "burst=-1")]) fails Refusal { .. }
}

test "a policy's description defines the same policy" (policy: Policy) {
  expect with_settings(defaults, describe(policy).words().map(word => Text(word))) == policy
}

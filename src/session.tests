import ./policy_text { defaults }
import ./values { Refusal }

fn with_policies(names: [Text]) -> Session {
  var session = Session()
  for name in names { session.define(name, Policy { ..defaults, jitter: 0.5 }) }
  session
}

fn Session.compared_names(self) -> List<Text> { @compared().map(named => named.name) }

test "a new policy is picked, and a changed one stays as it was" {
  var session = with_policies(["a", "b", "c"])
  session.pick(["c", "a", "c"])
  session.define("b", defaults)
  session.define("d", defaults)
  expect session.compared_names() == ["a", "c", "d"]
}

test "picking needs names that exist" {
  var session = with_policies(["a"])
  expect session.pick(["a", "z"]) fails Refusal { message: "there's no policy named 'z'" }
  expect session.pick([]) fails Refusal { .. }
}

test "a replay needs a policy and some crashes" {
  var empty = Session(), ready = with_policies(["a"])
  expect empty.replay(["1s"]) fails Refusal { .. }
  expect ready.replay([]) fails Refusal { .. }
  expect ready.replay(["stedy"]) fails Refusal {
    message: "'stedy' isn't one of these patterns: steady, random, bursts",
  }
}

test "replaying again gives what a new session gives for the same seed" (first: Int, second: Int) {
  var used = with_policies(["a", "b"]), fresh = with_policies(["a", "b"])
  used.seed = first
  _ = used.replay(["random", "count=5"])
  used.seed = second
  fresh.seed = second
  expect used.replay([]) == fresh.replay(["random", "count=5"])
}

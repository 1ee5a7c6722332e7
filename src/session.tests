import ./history { History }
import ./pattern { Pattern }
import ./policy_text { defaults }
import ./values { Refusal }

fn with_policies(names: [Text]) -> Session {
  var session = Session()
  for name in names { session.define(name, Policy { ..defaults, jitter: 0.5 }) }
  session
}

fn Session.compared_names(self) -> List<Text> { @compared().map(named => named.name) }

fn Session.replay_typed(edit self, arguments: Str) -> Text {
  line = "replay {arguments}"
  typed = words.split_line(line)
  @replay(typed.replay_request())
}

test "a new policy is picked, and a changed one stays as it was" {
  var session = with_policies(["a", "b", "c"])
  session.pick(["c", "a", "c"])
  session.define("b", defaults)
  session.define("d", defaults)
  expect session.compared_names() == ["a", "c", "d"]
}

test "policies are compared in the order in which they were first defined" {
  var session = with_policies(["c", "a", "b"])
  session.define("c", defaults)
  session.pick(["a", "b", "c"])
  expect session.compared_names() == ["c", "a", "b"]
}

test "picking needs names that exist" {
  var session = with_policies(["a"])
  expect session.pick(["a", "z"]) fails Refusal { message: "there's no policy named 'z'" }
  expect session.pick([]) fails Refusal { .. }
}

test "a replay needs a policy and some crashes" {
  var empty = Session(), ready = with_policies(["a"])
  expect empty.replay_typed("1s") fails Refusal { .. }
  expect ready.replay_typed("") fails Refusal { .. }
  expect ready.replay_typed("stedy") fails Refusal {
    message: "'stedy' isn't one of these patterns: steady, random, bursts",
  }
}

test "replaying again gives what a new session gives for the same seed" (first: Int, second: Int) {
  var used = with_policies(["a", "b"]), fresh = with_policies(["a", "b"])
  used.seed = first
  _ = used.replay_typed("random count=5")
  used.seed = second
  fresh.seed = second
  expect used.replay_typed("") == fresh.replay_typed("random count=5")
}

test "the seed reaches both the jitter and a random pattern" (seed: Int) {
  var session = with_policies(["a"])
  session.seed = seed
  policies = session.compared()
  drawn = Pattern { shape: :random, count: 3 }.generate(seed)
  expect session.replay_typed("random count=3")
    == "random count=3 gap=10s, seed {seed}\n\n{report.render(policies, drawn, 0, seed)}"
  expect session.replay_typed("1m")
    == "1 crash, seed {seed}\n\n{report.render(policies, History { crashes: [60_000] }, 0, seed)}"
}

test "replaying again takes the last crashes that were accepted, and the policies as they are now" {
  var used = with_policies(["a", "b"]), fresh = with_policies(["b"])
  _ = used.replay_typed("steady")
  _ = used.replay_typed("0s 9s")
  expect used.replay_typed("steady gap=1000y") fails Refusal { .. }
  used.pick(["b"])
  used.define("b", defaults)
  fresh.define("b", defaults)
  expect used.replay_typed("") == fresh.replay_typed("0s 9s")
}

test "replaying again repeats the outages and settings, and a new list doesn't" {
  var session = with_policies(["a"])
  first = session.replay_typed("0s..9s life=2s 1m 62s join=2s")
  expect first.starts_with("2 crashes (2 joined), 2 outages, life=2s, seed 1\n")
  expect session.replay_typed("life=3s") fails Refusal { .. }
  expect session.replay_typed("") == first
  expect session.replay_typed("0s..9s").starts_with("0 crashes, 1 outage, life=1s, seed 1\n")
}

test "replaying again repeats the start-up time, and a new list starts from 0" {
  var session = with_policies(["a"])
  first = session.replay_typed("1m startup=90s")
  expect first.starts_with("1 crash, startup=1m30s, seed 1\n")
  expect session.replay_typed("startup=3s") fails Refusal { .. }
  expect session.replay_typed("") == first
  expect session.replay_typed("1m") == session.replay_typed("1m startup=0")
  expect session.replay_typed("").starts_with("1 crash, seed 1\n")
}

test "a pattern takes no outage and none of a list's settings" {
  var session = with_policies(["a"])
  word = each("life=2s", "join=2s", "0s..5s")
  expect session.replay_typed("steady {word}") fails Refusal { .. }
  expect session.replay_typed("{word} steady") fails Refusal { .. }
}

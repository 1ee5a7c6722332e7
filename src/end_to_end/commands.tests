// How commands are read from a script, and how a wrong one is refused.
import server/scenarios { CommandResult }
import ../main { with_tool }
import ./helpers { run_script }

table Mistake | line: Str           | message: Str {
  unknown     | "restart"           | "'restart' isn't a command, so try: help"
  extra       | "policies all"      | "policies takes nothing after it"
  no_name     | "policy base=1s"    | "'base=1s' can't be a name, so begin with one, as in: policy fast base=100ms"
  comma       | "policy 1,000"      | "'1,000' can't be a name, so begin with one, as in: policy fast base=100ms"
  jitter      | "policy a jitter=2" | "jitter: '2' isn't between 0 and 1"
  seed        | "seed x"            | "seed: can't read 'x' as a whole number"
  seeds       | "seed 1 2"          | "seed takes one number"
  no_policy   | "replay 1s"         | "there's no policy yet, so define one with: policy NAME"
  no_pattern  | "replay stedy"      | "there's no policy yet, so define one with: policy NAME"
  list_comma  | "replay 1,500"      | "'1,500' could be one time or several, so drop the comma or put a space after it"
  no_pick     | "pick"              | "there's no policy yet, so define one with: policy NAME"
  bare_policy | "policy"            | "give the policy a name, as in: policy fast"
}

test "a script stops at its first mistake" with scenarios {
  mistake = each(Mistake.all)
  with_tool(() => {
    expect run_script("seed\n{mistake.line}\nhelp\n") == CommandResult {
      exit_code: 1,
      stdout: "seed 1\n",
      stderr: "backoff: line 2: {mistake.message}\n",
    }
  })
}

test "a # inside a name doesn't hide the policy's settings" with scenarios {
  with_tool(() => {
    expect run_script("policy web#2 base=5s #slower\n").stdout
      == "web#2: base=5s multiplier=2 cap=1m jitter=0 burst=5 window=5m\n"
  })
}

test "whatever is in a name, the policy is defined as typed, or else refused" with scenarios {
  char = Char(u8(each(0x20..0x7f)))
  with_tool(() => {
    result = run_script("policy a{char}b base=5s\n")
    if char is ' ' | ',' | '=' {
      expect result.exit_code == 1 and result.stdout == ""
    } else {
      expect result.stdout == "a{char}b: base=5s multiplier=2 cap=1m jitter=0 burst=5 window=5m\n"
    }
  })
}

test "whatever is between two crash times, both are replayed, or else refused" with scenarios {
  char = Char(u8(each(0x20..0x7f)))
  with_tool(() => {
    result = run_script("policy a\nreplay 1s{char}5m 9m\n")
    if char is ' ' | ',' {
      expect result.stdout.contains("\n3 crashes,")
    } else {
      expect result.exit_code == 1 and not result.stdout.contains("crash")
    }
  })
}

test "bytes that aren't text never reach the terminal" with scenarios {
  with_tool(() => {
    expect run_script([0xff])
      == CommandResult { exit_code: 1, stderr: "backoff: line 1: the line isn't UTF-8\n" }
    result = run_script(concat(["policy a", [0x1b], "[2J base=1"]))
    expect result.exit_code == 1 and not result.stderr.has(0x1b)
  })
}

test "any whole number can be the seed" (seed: Int) with scenarios {
  with_tool(() => {
    expect run_script("seed {seed}\nseed") == CommandResult { stdout: "seed {seed}\nseed {seed}\n" }
  })
}

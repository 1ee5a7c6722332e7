// The shell's commands.
import unicode
import ./dialog { Canceled, Dialog }
import ./policy { Policy }
import ./policy_text { Field }
import ./session { Session }
import ./values { Refusal, refuse }
import ./words { Typed }

const help = """
  policy NAME          define or change a policy, one question at a time
  policy NAME base=1s multiplier=2 cap=1m jitter=0 burst=5 window=5m
                       the same in one line, where any setting can be left out
  policies             list the policies
  pick [NAME...]       pick the policies to compare, from a menu or by name
  replay TIME...       replay crashes at times such as 0s 5s 1m30s, or at
                       timestamps such as 2026-03-01T09:30:00Z
  replay FROM..TO... life=1s
                       replay outages such as 0s..10m, with any crash times
  replay TIME... join=TIME
                       find outages in a recorded history, and replay them
  replay steady count=20 gap=10s
  replay random count=20 gap=10s
  replay bursts count=20 gap=10s size=5 pause=10m
                       replay a generated pattern
  replay ... startup=0
                       count the time that the service takes to start up
  replay               replay the last crashes, outages and settings again
  seed [NUMBER]        show or set the seed for jitter and random patterns
  help                 show this
  quit                 leave

  The values above are the defaults. A time is written as 250ms, 1.5s or 1h30m,
  and a plain number is milliseconds. In a timeline, n is the number of
  consecutive failures before the crash, backoff is the delay before jitter,
  and a crash is skipped if the service was already down.

  An outage includes FROM but not TO, and FROM acts as a listed crash. A restart
  in an outage is a failed start: it crashes `life` later, or at a listed crash
  if that's sooner, and counts as downtime until then. The service is back at
  the first moment from TO on when it begins to serve, and the lag is from TO
  until then. A replay is refused if a policy would make over 1,000,000 failed
  starts. Outages that overlap or touch become one.

  `join` replaces each run of crashes, each at most TIME after the one before,
  by an outage from its first to its last, unless they're all at one instant. It
  can only estimate when an outage ended, since a history shows the last crash
  and not when the cause went away. `life` (at least 1ms) and `join` can each
  stand anywhere in a list, once, and patterns take neither.

  `startup` is how long after a restart the service begins to serve. That time
  counts as downtime and adds to the lag. A crash cuts a start-up short, and a
  failed start never serves. The supervisor knows nothing of it, so restarts,
  delays and marks stay the same. It can stand anywhere in a list, or among a
  pattern's settings, once.

  """

type Command = policy | policies | pick | replay | seed | help | quit

pub type Next = carry_on | stop

// Reads the next input and carries it out.
pub fn step(edit session: Session, edit user: Dialog) -> Next {
  input = user.read_command() else return :stop
  for typed in words.split_commands(input, word => Command.from_name(word) is not none) {
    if run_command(edit session, user, typed) is :stop { return :stop }
  }

  :carry_on
}

fn run_command(edit session: Session, user: Dialog, typed: Typed) -> Next {
  // A command that's refused or canceled changes nothing.
  claim if fails Refusal(_) or fails Canceled(_) { identical(session, old session) }

  name = typed.words[0]
  command = Command.from_name(name) else refuse("'{name}' isn't a command, so try: help")
  arguments = typed.words[1..]
  if command is :policies | :help | :quit and not arguments.is_empty() {
    refuse("{name} takes nothing after it")
  }

  match command {
    :policy => define_policy(edit session, user, arguments)
    :policies => user.show(policy_table(session))
    :pick => pick(edit session, user, arguments)
    :replay => user.show_paged(session.replay(typed.replay_request()))
    :seed => set_seed(edit session, user, arguments)
    :help => user.show(help)
    :quit => return :stop
  }

  :carry_on
}

fn define_policy(edit session: Session, user: Dialog, arguments: [Text]) {
  name = arguments.first() else refuse("give the policy a name, as in: policy fast")
  if name.has('=') or name.has(',') or name.chars.any(char => char.is_unsafe_to_print()) {
    refuse("'{name}' can't be a name, so begin with one, as in: policy fast base=100ms")
  }

  current = session.policies.get(name) else policy_text.defaults
  policy = if arguments.size == 1 and user.is_interactive() {
    ask_for_settings(current)
  } else {
    policy_text.with_settings(current, arguments[1..])
  }

  session.define(name, policy)
  user.show("{name}: {policy_text.describe(policy)}\n")
}

// Asks each question again until its answer is valid.
fn ask_for_settings(current: Policy) -> Policy {
  var policy = current
  for field in Field.all {
    loop {
      answer = dialog.ask(field.question, policy_text.get(current, field))
      policy_text.set(edit policy, field, answer) catch refusal {
        dialog.complain("  {refusal.message}")
        continue
      }

      break
    }
  }

  policy
}

fn policy_table(session: Session) -> Text {
  if session.policies.is_empty() { return "no policies yet\n" }

  var rows: List<List<Text>> = [["policy"] + Field.all.map(field => Text(field.name)) + ["picked"]]
  for name, policy in session.policies {
    settings = Field.all.map(field => policy_text.get(policy, field))
    rows.push([name] + settings + [if session.picked.has(name) { "yes" } else { "no" }])
  }

  unicode.format_table(rows, [])
}

fn pick(edit session: Session, user: Dialog, names: [Text]) {
  session.require_policy()
  if names.is_empty() {
    chosen = user.choose("Policies to compare", session.policies.keys(), session.picked)
      else refuse("a menu can't be shown here, so name the policies, as in: pick fast slow")
    session.pick(chosen)
  } else {
    session.pick(names)
  }

  user.show("comparing {session.compared().map(named => named.name).join(", ")}\n")
}

fn set_seed(edit session: Session, user: Dialog, arguments: [Text]) {
  match arguments {
    [] => {}
    [number] => session.seed = values.read_whole("seed", number, Int.min_value())
    else => refuse("seed takes one number")
  }

  user.show("seed {session.seed}\n")
}

// The shell's commands.
import unicode
import ./dialog { Dialog }
import ./policy_text { Field }
import ./session { Session }
import ./values { refuse }

const help = """
  policy NAME SETTING=VALUE...  define a policy, or change some of its settings:
                                base=1s multiplier=2 cap=1m jitter=0 burst=5 window=5m
  policies                      list the policies
  pick NAME...                  pick the policies to compare
  replay TIME...                replay crashes at 0s 5s 1m30s, or at timestamps
                                such as 2026-03-01T09:30:00Z
  replay steady count=20 gap=10s
  replay random count=20 gap=10s
  replay bursts count=20 gap=10s size=5 pause=10m
                                replay a generated pattern
  replay                        replay the last crashes again
  seed [NUMBER]                 show or set the seed for jitter and random patterns
  help                          show this
  quit                          leave

  A time is written as 250ms, 1.5s or 1h30m, and a plain number is milliseconds.
  In a timeline, n is the number of consecutive failures before the crash, backoff
  is the delay before jitter, and a crash is skipped if the service was already down.

  """

type Command = policy | policies | pick | replay | seed | help | quit

pub type Next = carry_on | stop

// Reads one command and carries it out.
pub fn step(edit session: Session, edit user: Dialog) -> Next {
  // A command that's refused changes nothing.
  claim if fails values.Refusal(_) { identical(session, old session) }

  line = user.read_command() else return :stop
  words = line.cut('#').0.replace(",", " ").words().map(word => Text(word))
  name = words.first() else return :carry_on
  command = Command.from_name(name) else refuse("'{name}' isn't a command, so try: help")
  arguments = words[1..]
  if command is :policies | :help | :quit and not arguments.is_empty() {
    refuse("{name} takes nothing after it")
  }

  match command {
    :policy => define_policy(edit session, arguments)
    :policies => dialog.show(policy_table(session))
    :pick => pick(edit session, arguments)
    :replay => dialog.show(session.replay(arguments))
    :seed => set_seed(edit session, arguments)
    :help => dialog.show(help)
    :quit => return :stop
  }

  :carry_on
}

fn define_policy(edit session: Session, arguments: [Text]) {
  name = arguments.first() else refuse("give the policy a name, as in: policy fast")
  if name.has('=') or name.chars.any(char => char.is_unsafe_to_print()) {
    refuse("'{name}' can't be a name, so begin with one, as in: policy fast base=100ms")
  }

  current = session.policies.get(name) else policy_text.defaults
  policy = policy_text.with_settings(current, arguments[1..])
  session.define(name, policy)
  dialog.show("{name}: {policy_text.describe(policy)}\n")
}

fn policy_table(session: Session) -> Text {
  if session.policies.is_empty() { return "no policies yet\n" }

  var rows: List<List<Text>> = [["policy"] + Field.all.map(field => Text(field.name)) + ["picked"]]
  for name, policy in session.policies {
    settings = Field.all.map(field => policy_text.get(policy, field))
    rows.push([name] + settings + [if session.picked.has(name) { "yes" } else { "no" }])
  }

  unicode.format_table(rows, [])
}

fn pick(edit session: Session, names: [Text]) {
  session.pick(names)
  dialog.show("comparing {session.compared().map(named => named.name).join(", ")}\n")
}

fn set_seed(edit session: Session, arguments: [Text]) {
  match arguments {
    [] => {}
    [number] => session.seed = values.read_whole("seed", number, Int.min_value())
    else => refuse("seed takes one number")
  }

  dialog.show("seed {session.seed}\n")
}

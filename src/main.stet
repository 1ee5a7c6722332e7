// A shell that shows what a restart policy would do to a history of crashes.
import cli
import io
import system
import ./dialog { Dialog }
import ./session { Session }
import ./shell
import ./values { Refusal }

// Simulates service restart policies. Commands are read from standard input, and `help` lists them.
data Options {}

Options is cli.Cli

fn main() -> u8 {
  _ = cli.read<Options>("backoff") catch e { return cli.report(e) }
  var session = Session(), user = Dialog()
  loop {
    next = shell.step(edit session, edit user) catch e {
      return match e {
        // A script stops here, since its later results would be for the wrong policy or crashes.
        Refusal(refusal) => {
          io.report(1, "backoff: line {user.lines_read}: {system.unquoted_line(refusal.message)}")
        }
        io.Error(failure) => io.report(2, "backoff: {failure}")
      }
    }

    if next is :stop { return 0 }
  }
}

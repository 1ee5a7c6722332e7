// A shell that shows what a restart policy would do to a history of crashes.
import cli
import io
import system
import ./dialog { Canceled, Dialog }
import ./session { Session }
import ./shell
import ./values { Refusal }

// Simulates service restart policies. Commands are read from standard input, and `help` lists them.
data Options {}

Options is cli.Cli

fn main() -> u8 {
  _ = cli.read<Options>("backoff") catch e { return cli.report(e) }
  var session = Session(), user = Dialog()
  if user.is_interactive() {
    io.print_error("Restart backoff simulator. Begin with `policy NAME`, or type `help`.")
  }

  loop {
    next = shell.step(edit session, edit user) catch e {
      match e {
        Refusal(refusal) if user.is_interactive() => dialog.complain(refusal.message)
        Canceled(_) => dialog.complain("canceled")

        // A script stops here, since its later results would be for the wrong policy or crashes.
        Refusal(refusal) => {
          return io.report(
            1,
            "backoff: line {user.lines_read}: {system.unquoted_line(refusal.message)}",
          )
        }
        io.Error { reason: :closed, .. } => return 141  // as any tool ends after `| head`
        else => return io.report(2, "backoff: {e}")
      }

      continue
    }

    if next is :stop { return 0 }
  }
}

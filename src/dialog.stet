// How the shell reads from its user and prints to them.
import io
import ./values { refuse }

pub type Dialog { input: io.Reader, pub readonly lines_read: Int = 0 }

pub fn Dialog.new() -> Dialog { Dialog { input: io.stdin() } }

// Returns none at the end of the input.
pub fn Dialog.read_command(edit self) -> Text? {
  line = try @input.read_line()
  @lines_read += 1
  Text(line.utf8() else refuse("the line isn't UTF-8"))
}

pub fn show(text: Str) { io.write_stdout(text) }

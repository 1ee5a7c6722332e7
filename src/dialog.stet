// How the shell reads from its user and prints to them.
import io
import screen_io { Interrupted, ScreenIo }
import sockets
import system
import tasks
import terminal { NoTerminal }
import unicode
import user
import extra/prompt
import ./keyboard { Keyboard }
import ./values { refuse }

// The user backed out of a command with Ctrl-C, Ctrl-D or Esc.
pub data Canceled {}

const command_label = "backoff> "

// How much a pipe holds, and so how far a program such as `tee` can be behind.
const pipe_bytes = 65_536

// If the input isn't a terminal it's a script, which is never prompted.
pub type Dialog {
  pub readonly is_interactive: Bool,
  pub readonly lines_read: Int = 0,
  editor: prompt.Input,
  script: io.Reader,
}

pub fn Dialog.new() -> Dialog {
  Dialog {
    is_interactive: Terminal.is_terminal(:input),
    editor: prompt.Input.new(command_label, []),
    script: io.stdin(),
  }
}

// Returns none at the end of the input. Text that was pasted may have several lines.
pub fn Dialog.read_command(edit self) -> Text? {
  line = if not @is_interactive {
    @read_from_script()
  } else if is_output_relayed() {
    // Lines that came late would be garbled by the editor, or pushed aside by an unfinished prompt.
    read_without_editor("{command_label}\n")
  } else {
    read_with_editor(edit @editor, command_label)
  }

  match line {
    :text(typed) => typed
    :interrupted => ""  // Ctrl-C only discards the line.
    :eof => none
  }
}

// Returns the answer, or `default` if there's only Enter.
pub fn ask(question: Str, default: Str) -> Text {
  label = "  {question} [{default}]: "
  var editor = prompt.Input.new(label, [])
  :text(answer) = read_with_editor(edit editor, label) else fail Canceled {}
  if answer.is_blank() { default } else { answer.trim() }
}

// Returns the choices that the user leaves marked in a menu, or none if a menu can't be shown.
pub fn Dialog.choose(self, question: Str, choices: [Text], marked: Set<Text>) -> List<Text>? {
  if not @is_interactive { return none }

  var menu = prompt.Menu.new(question, choices)
  for at, choice in choices {
    if marked.has(choice) { menu.mark(at) }
  }

  // Ctrl-C is caught inside, since an Interrupted from `terminal.prompt` is a signal to exit.
  chosen = terminal.prompt(screen => with Stdin = Keyboard {}, ScreenIo = screen {
    menu.multi_select() catch Interrupted(_) { none }
  }) catch NoTerminal(_) {
    return none
  }

  positions = chosen else fail Canceled {}
  positions.map(at => choices[at])
}

fn Dialog.read_from_script(edit self) -> prompt.LineResult {
  line = @script.read_line() else return :eof
  @lines_read += 1
  decode(line)
}

// Does without the editor on a terminal that can't run it.
fn read_with_editor(edit editor: prompt.Input, label: Str) -> prompt.LineResult {
  terminal.prompt(screen => with Stdin = Keyboard {}, ScreenIo = screen {
    ScreenIo.hold()  // From here on the terminal cuts nothing, but it may have done so already.
    keyboard.drop_next_line_if_cut()
    editor.read()
  }) catch NoTerminal(_) {
    read_without_editor(label)
  }
}

// Reads from a terminal in its usual mode, where Ctrl-C is a signal. An `io.Reader` won't do here,
// since it would take one Ctrl-D for the end of all input.
fn read_without_editor(label: Str) -> prompt.LineResult {
  (typed, signal) = sockets.until_signal([:int], 5s, () => {
    _ = Stderr.write(label)
    with Stdin = Keyboard { reads_cr_as_lf: true } {
      io.read_stdin_line(system.no_limit) catch io.Error { reason: :canceled, .. } { none }
    }
  })

  // Neither key starts a new line on the terminal.
  if typed is none { _ = Stderr.write("\n") }
  if signal is not none { return :interrupted }
  line = typed else return :eof
  keyboard.refuse_if_cut(line)
  decode(line)
}

fn decode(line: [u8]) -> prompt.LineResult {
  :text(line.utf8() else refuse("the line isn't UTF-8"))
}

// Whether the output may reach the terminal that has the prompt by way of another program, as in
// `| tee log`. There's no way to learn when that program has printed it.
fn is_output_relayed() -> Bool {
  if not Terminal.is_terminal(:input) or not Terminal.is_terminal(:error) { return false }
  if Terminal.is_terminal(:output) { return false }

  output = io.stat("/dev/stdout") catch _ { none }  // If it's unknown, it could be a pipe.
  output?.kind is not some(:file | :char_device)
}

pub fn show(text: Str) {
  io.write_stdout(text)

  // This lets the text reach the screen first, even over a slow link, so the prompt is below it.
  if is_output_relayed() { _ = tasks.sleep(50ms + 10us * min(text.size, pipe_bytes)) }
}

// Uses the pager if the output is a terminal and the text wouldn't fit on it.
pub fn show_paged(text: Str) {
  :ok(columns, rows) = Terminal.size(:output) else return show(text)
  if not Terminal.is_terminal(:output) or fits(text, columns, rows) { return show(text) }

  // A dumb terminal gets no pager, and a Ctrl-D that's waiting there mustn't be used up.
  if Terminal.is_terminal(:input) and Env.get("TERM") != "dumb" { keyboard.set_lines_aside() }
  user.any_pager(add => add(text)) catch e {
    if e.cause is :stopped { return }  // The user left it by Ctrl-C.
    show(text)
    complain("the report was printed, since {e}")
  }
}

// The last row is needed for the next prompt.
fn fits(text: Str, columns: Int, rows: Int) -> Bool {
  if columns < 1 or text.count("\n") >= rows { return false }
  text.lines().sum(line => max(1, unicode.display_width(line).ceil_div(columns))) < rows
}

pub fn complain(message: Str) { io.print_error(message) }

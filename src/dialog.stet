// How the shell reads from its user and prints to them. `current_mode` chooses a mode once, and
// what differs between the modes is all here:
//
//   mode     commands                        questions    menu   after output  long report
//   script   lines, with no prompt           not asked    none                 pager
//   editor   line editor                     line editor  shown                pager
//   dumb     plain lines                     plain lines  none                 printed
//   relayed  plain lines, below the prompt   line editor  shown  a pause       printed
//
// There are two limits on that. Only a terminal as the output has a pager. And wherever the line
// editor turns out not to run, as when it has no terminal to draw on, plain lines are read instead
// and there's no menu.
import io
import screen_io { Interrupted, ScreenIo }
import sockets
import system
import tasks
import terminal { NoTerminal }
import unicode
import user
import extra/prompt
import ./keyboard { Keyboard }
import ./values { refuse }

// The user backed out of a command with Ctrl-C, Ctrl-D or Esc.
pub data Canceled {}

const command_label = "backoff> "

// How much a pipe holds, and so how far a program such as `tee` can be behind.
const pipe_bytes = 65_536

// How long such a program is given to wake up, and then to print each byte, even over a slow link.
const relay_wake_time = 50ms
const relay_time_per_byte = 10us

type Mode = script | editor | dumb | relayed

fn current_mode() -> Mode {
  if not Terminal.is_terminal(:input) { return :script }
  if is_output_relayed() { return :relayed }
  if Env.get("TERM") == "dumb" { :dumb } else { :editor }
}

// Whether the output may reach the terminal that has the prompt by way of another program, as in
// `| tee log`. There's no way to learn when that program has printed it.
fn is_output_relayed() -> Bool {
  if not Terminal.is_terminal(:error) or Terminal.is_terminal(:output) { return false }

  output = io.stat("/dev/stdout") catch _ { none }  // If it's unknown, it could be a pipe.
  output?.kind is not some(:file | :char_device)
}

pub type Dialog {
  mode: Mode,
  pub readonly lines_read: Int = 0,
  editor: prompt.Input,
  script: io.Reader,
}

pub fn Dialog.new() -> Dialog {
  Dialog { mode: current_mode(), editor: prompt.Input.new(command_label, []), script: io.stdin() }
}

pub fn Dialog.is_interactive(self) -> Bool { @mode is not :script }

// Returns none at the end of the input. Text that was pasted may have several lines.
pub fn Dialog.read_command(edit self) -> Text? {
  line = match @mode {
    :script => @read_from_script()
    :editor => read_with_editor(edit @editor, command_label)
    :dumb => read_without_editor(command_label)

    // Lines that came late would be garbled by the editor, or pushed aside by an unfinished prompt.
    :relayed => read_without_editor("{command_label}\n")
  }

  match line {
    :text(typed) => typed
    :interrupted => ""  // Ctrl-C only discards the line.
    :eof => none
  }
}

// Returns the answer, or `default` if there's only Enter.
pub fn ask(question: Str, default: Str) -> Text {
  label = "  {question} [{default}]: "
  var editor = prompt.Input.new(label, [])
  :text(answer) = read_with_editor(edit editor, label) else fail Canceled {}
  if answer.is_blank() { default } else { answer.trim() }
}

// Returns the choices that the user leaves marked in a menu, or none if a menu can't be shown.
pub fn Dialog.choose(self, question: Str, choices: [Text], marked: Set<Text>) -> List<Text>? {
  if not @is_interactive() { return none }

  var menu = prompt.Menu.new(question, choices)
  for at, choice in choices {
    if marked.has(choice) { menu.mark(at) }
  }

  // Ctrl-C is caught inside, since an Interrupted from `terminal.prompt` is a signal to exit.
  chosen = terminal.prompt(screen => with Stdin = Keyboard {}, ScreenIo = screen {
    menu.multi_select() catch Interrupted(_) { none }
  }) catch NoTerminal(_) {
    return none
  }

  positions = chosen else fail Canceled {}
  positions.map(at => choices[at])
}

fn Dialog.read_from_script(edit self) -> prompt.LineResult {
  line = @script.read_line() else return :eof
  @lines_read += 1
  decode(line)
}

// Does without the editor on a terminal that can't run it.
fn read_with_editor(edit editor: prompt.Input, label: Str) -> prompt.LineResult {
  terminal.prompt(screen => with Stdin = Keyboard {}, ScreenIo = screen {
    ScreenIo.hold()  // From here on the terminal cuts nothing, but it may have done so already.
    keyboard.drop_next_line_if_cut()
    editor.read()
  }) catch NoTerminal(_) {
    read_without_editor(label)
  }
}

// Reads from a terminal in its usual mode, where Ctrl-C is a signal. An `io.Reader` won't do here,
// since it would take one Ctrl-D for the end of all input.
fn read_without_editor(label: Str) -> prompt.LineResult {
  (typed, signal) = sockets.until_signal([:int], 5s, () => {
    _ = Stderr.write(label)
    with Stdin = Keyboard { reads_cr_as_lf: true } {
      io.read_stdin_line(system.no_limit) catch io.Error { reason: :canceled, .. } { none }
    }
  })

  // Neither key starts a new line on the terminal.
  if typed is none { _ = Stderr.write("\n") }
  if signal is not none { return :interrupted }
  line = typed else return :eof
  keyboard.refuse_if_cut(line)
  decode(line)
}

fn decode(line: [u8]) -> prompt.LineResult {
  :text(line.utf8() else refuse("the line isn't UTF-8"))
}

pub fn Dialog.show(self, text: Str) {
  io.write_stdout(text)

  // This lets the text reach the screen first, so that the prompt is below it.
  if @mode is :relayed {
    _ = tasks.sleep(relay_wake_time + relay_time_per_byte * min(text.size, pipe_bytes))
  }
}

// Uses the pager if the output is a terminal and the text wouldn't fit on it.
pub fn Dialog.show_paged(self, text: Str) {
  :ok(columns, rows) = Terminal.size(:output) else return @show(text)
  if not Terminal.is_terminal(:output) or fits(text, columns, rows) { return @show(text) }

  // On a dumb terminal `any_pager` only prints, and a Ctrl-D that's waiting mustn't be used up.
  if @mode is :editor { keyboard.set_lines_aside() }
  user.any_pager(add => add(text)) catch e {
    if e.cause is :stopped { return }  // The user left it by Ctrl-C.
    @show(text)
    complain("the report was printed, since {e}")
  }
}

// The last row is needed for the next prompt.
fn fits(text: Str, columns: Int, rows: Int) -> Bool {
  if columns < 1 or text.count("\n") >= rows { return false }
  text.lines().sum(line => max(1, unicode.display_width(line).ceil_div(columns))) < rows
}

pub fn complain(message: Str) { io.print_error(message) }

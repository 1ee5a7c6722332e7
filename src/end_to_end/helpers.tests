// The tests in this folder run the real main on a simulated machine, and share these helpers.
import extra/tui
import server/scenarios { CommandResult, HostProcess, becomes_true, run_command, start_command }

pub fn run_script(script: [u8]) -> CommandResult { run_command("", input: script) }

// Runs `replay` on the arguments, in a script whose one policy has the default settings.
pub fn run_replay(arguments: Str) -> CommandResult {
  run_script("policy web\nreplay {arguments}\n")
}

// What `run_replay` returns if the replay is refused.
pub fn refused_replay(message: Str) -> CommandResult {
  CommandResult {
    exit_code: 1,
    stdout: "web: base=1s multiplier=2 cap=1m jitter=0 burst=5 window=5m\n",
    stderr: "backoff: line 2: {message}\n",
  }
}

pub const ctrl_c = "\u{3}"
pub const ctrl_d = "\u{4}"

// The keys that a terminal sends for a paste, if it marks them.
pub fn marked_paste(text: Str) -> Text { "\u{1b}[200~{text}\u{1b}[201~" }

pub fn screen(app: HostProcess) -> Text {
  // The fake terminal doesn't echo Enter, so plain prompts share a line, which mustn't wrap.
  var pane = tui.Pane.new(200, 24, 0)
  _ = pane.push(app.terminal_output().bytes)
  pane.frame(0).text()
}

// Types the keys, and waits for the screen to show the text.
pub fn press(app: HostProcess, keys: Str, expected: Str) {
  app.type_text(keys)
  _ = becomes_true(1s, () => screen(app).contains(expected))
  expect screen(app).contains(expected)
}

pub fn start_shell(variables: Str = "") -> HostProcess {
  app = start_command(variables, has_terminal: true)
  press(app, "", "backoff>")
  app
}

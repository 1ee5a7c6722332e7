// What's typed at the terminal while the shell is busy.
import tasks
import ./values { refuse }

// Unless a line editor has the terminal, Linux keeps this many bytes of a line, and quietly drops
// the rest.
const terminal_line_bytes = 4095

const line_ends = ascii_set("\r\n")

// A terminal that marks pastes sends these around one.
const paste_start = "\u{1b}[200~"
const paste_end = "\u{1b}[201~"

// The keys that were read before anything asked for them. It's a port because the line editor reads
// in a task of its own.
shared port Early = Keys { next, put_back }

default Early = Keys {}

type Keys { keys: Deque<u8> = Deque() }

fn Keys.next(edit self) -> u8? { @keys.pop_front() }

fn Keys.put_back(edit self, keys: [u8]) {
  for key in reverse keys { @keys.push_front(key) }
}

// Standard input, with the early keys in front of it. Whatever reads the terminal has to use this.
pub data Keyboard {
  // Enter is a CR if it was pressed during a question or the menu, but a plain line ends with LF.
  reads_cr_as_lf: Bool = false,
}

pub Keyboard is Stdin {
  fn read(self, max_bytes: Int) -> Stdin.read {
    input: Stdin.read = if Early.next() is some(key) { :ok([key]) } else { Stdin.read(max_bytes) }
    match input {
      :ok(keys) if @reads_cr_as_lf => :ok(keys.replace("\r", "\n"))
      :ok(_) | :closed | :failed(_) | :timed_out | :canceled | :malformed => input
    }
  }

  fn read_into(self, edit into: [u8]) -> Stdin.read_into {
    match @read(1) {
      :ok(keys) => {
        into[0] = keys[0]
        :ok(1)
      }
      :closed => :closed
      :failed(reason) => :failed(reason)
      :timed_out => :timed_out
      :canceled => :canceled
      :malformed => :malformed
    }
  }

  forward open_file, stat_file
}

pub fn refuse_if_cut(line: [u8]) {
  if line.size >= terminal_line_bytes {
    refuse("the terminal may have cut this line short, so pipe in a command that's this long")
  }
}

// Drops and refuses the next line, if so much of it is waiting that it may have been cut. Any other
// line is left to be read. The terminal has to be giving single keys, since otherwise it holds back
// a line that has no Enter yet.
pub fn drop_next_line_if_cut() {
  line = take_waiting_keys(key => line_ends.has(key))
  refuse_if_cut(line[..line.find_in(line_ends) else line.size])
  Early.put_back(line)
}

// Keeps the lines that are waiting from a pager, which would take them as its keys. The start of an
// unfinished line isn't kept, since the pager may take the rest.
pub fn set_lines_aside() {
  keys = take_waiting_keys(_ => false)
  last_end = keys.find_last_where(key => line_ends.has(key)) else return

  // Without a paste's marks, the editor takes one line at a time, and so each is checked.
  Early.put_back(keys[..last_end + 1].replace(paste_start, "").replace(paste_end, ""))
}

// Takes keys until none is waiting, or it has taken one that `is_last` accepts.
fn take_waiting_keys(is_last: fn(u8) -> Bool) -> List<u8> {
  var keys = List<u8>()
  while (Early.next() else waiting_key()) is some(key) {
    keys.push(key)
    if is_last(key) { break }
  }

  keys
}

// With a time limit in place of the race, a busy machine could run out of time before it looked.
fn waiting_key() -> u8? {
  (input, _) = tasks.race(() => Stdin.read(1), () => tasks.sleep(1ms))
  if input is :ok(keys) { keys.first() } else { none }
}

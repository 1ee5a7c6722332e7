// How typed text becomes words. Spaces and commas part them, and one that begins with # starts a
// comment. A comma can also be inside a number, and there are two rules for that:
// - In a list of crashes, a split number would be an extra crash. So `Typed.replay_request` refuses
//   any comma between two digits, unless it ends a timestamp.
// - Anywhere else, `pick 1,2` has to be two names. So `split_at_commas` only leaves whole what
//   looks like one number, as in `seed 61,500`, and the command's own refusal then quotes it.
import time
import ./crash_list
import ./values { refuse }

// A command's name, and then its arguments.
pub type Typed {
  pub readonly words: List<Text> = [],
  with_commas: List<Str> = [],  // each text between spaces that has a comma, before it was split
}

// What the words after `replay` ask for. A pattern's name is any word of letters, known or not.
pub type ReplayRequest = again | pattern(name: Str, settings: [Text]) | list([Text])

// In pasted text, a line that doesn't begin with a command continues the one before, so that a
// column of crash times can follow `replay`.
pub fn split_commands(input: Str, is_command: fn(Str) -> Bool) -> List<Typed> {
  var commands = List<Typed>()
  for line in input.lines() {
    typed = split_line(line)
    first = typed.words.first() else continue
    if commands.is_empty() or is_command(first) {
      commands.push(typed)
    } else {
      edit continued = commands[commands.size - 1]
      continued.words.extend(typed.words)
      continued.with_commas.extend(typed.with_commas)
    }
  }

  commands
}

pub fn split_line(line: Str) -> Typed {
  var typed = Typed {}
  for spaced in line.words() {
    text = spaced.trim_chars(",")
    if text.has(',') { typed.with_commas.push(text) }
    for word in split_at_commas(text) {
      if word.starts_with("#") { return typed }
      if not word.is_empty() { typed.words.push(word) }
    }
  }

  typed
}

// Tells a list from a pattern, and applies the rule for a list's commas.
pub fn Typed.replay_request(self) -> ReplayRequest {
  first = @words.get(1) else return :again
  if first.bytes.all(byte => byte.is_letter()) { return :pattern(first, @words[2..]) }

  if @with_commas.first_where(text => has_comma_in_number(text)) is some(unclear) {
    refuse("'{unclear}' could be one time or several, so drop the comma or put a space after it")
  }

  :list(@words[1..])
}

// Whether a comma that's not in a comment has a digit on each side, and doesn't end a timestamp.
fn has_comma_in_number(text: Str) -> Bool {
  var before: Str = ""
  for after in text.split(',') {
    if after.starts_with("#") { return false }
    if is_digit_at(before, before.size - 1) and is_digit_at(after, 0) {
      (_, outage_end) = before.cut_text("..")
      if time.parse(outage_end else before) is none { return true }
    }

    before = after
  }

  false
}

fn is_digit_at(text: Str, at: Int) -> Bool { text.get(at) is some(byte) and byte.is_digit() }

// Applies the rule for commas outside a list.
fn split_at_commas(text: Str) -> List<Str> {
  if text.has(',') and begins_or_ends_with_number(text) { return [text] }
  text.split(',').list()
}

const setting_marks: List<Text> = crash_list.setting_names.map(name => "{name}=")

// Looks at the first value in the text, and the last. An outage's dots part values, and a list's
// setting counts as those dots. That shows outside a list too, in what a refusal quotes for
// `replay steady startup=1,500` or `replay steady 0..1,5s`.
fn begins_or_ends_with_number(text: Str) -> Bool {
  var dotted = Text(text)
  for mark in setting_marks { dotted = dotted.replace(mark, "..") }
  parts = dotted.split_text("..").list()
  could_be_one_number(parts[0]) or could_be_one_number(parts[parts.size - 1])
}

const digits = ascii_set("0123456789")

// Whether its commas group digits, as in 61,500, or one is a decimal comma before a unit, as in
// 1,5s.
fn could_be_one_number(text: Str) -> Bool {
  parts = text.split(',').list()
  if parts.size == 1 or not parts[..parts.size - 1].all(is_digits) { return false }

  is_grouped = parts[0].size <= 3
    and not parts[0].starts_with("0")
    and parts[1..].all(part => part.bytes.skip(0, digits) == 3)
  is_decimal = parts.size == 2 and 0 < parts[1].bytes.skip(0, digits) < parts[1].size
  is_grouped or is_decimal
}

fn is_digits(text: Str) -> Bool { 0 < text.size == text.bytes.skip(0, digits) }

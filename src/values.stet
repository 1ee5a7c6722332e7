// Reads the values that a user types, and checks their ranges.
import time
import ./policy { Fraction, Millis, Multiplier, Thousandths }

// Why something that the user typed can't be done.
pub data Refusal { message: Text }

pub fn refuse(take message: Text) -> never { fail Refusal { message } }

// Reads a length of time such as 250ms or 1h30m. A plain number counts milliseconds.
pub fn read_millis(label: Str, text: Str) -> Millis {
  ms = text.to_int()
    else whole_ms(text)
    else refuse("{label}: '{text}' isn't a whole number of milliseconds, such as 250ms, 1.5s or 2m")
  Millis.of(ms) else refuse("{label}: '{text}' isn't between 0 and 1000 years")
}

fn whole_ms(text: Str) -> Int? {
  duration = try time.parse_duration(text)

  // Parsing rounds down to a microsecond, so a finer part, as in 500ns, only shows when negated.
  negated = time.parse_duration("-{text.trim_prefix("+").replace(" ", "")}") else duration
  if duration.micros() % 1000 == 0 and negated.micros() % 1000 == 0 { duration.ms() } else { none }
}

// Writes a length of time so that `read_millis` reads it back, leaving out units that are zero.
pub fn format_millis(ms: Size) -> Text {
  if 0 < ms < 1000 { return "{ms}ms" }

  var text = ""
  for (amount, unit) in [
    (ms / 86_400_000, "d"),
    (ms / 3_600_000 % 24, "h"),
    (ms / 60_000 % 60, "m"),
  ] {
    if amount > 0 { text.add("{amount}{unit}") }
  }

  if ms % 60_000 > 0 or ms == 0 {
    text.add("{format_decimal(Thousandths.units(ms % 60_000))}s")
  }

  text
}

pub fn format_decimal(number: Thousandths) -> Text { number.text().without_trailing_zeros() }

pub fn read_multiplier(label: Str, text: Str) -> Multiplier {
  Multiplier.of(read_decimal(label, text)) else refuse("{label}: '{text}' is less than 1")
}

pub fn read_fraction(label: Str, text: Str) -> Fraction {
  Fraction.of(read_decimal(label, text)) else refuse("{label}: '{text}' isn't between 0 and 1")
}

fn read_decimal(label: Str, text: Str) -> Thousandths {
  Thousandths.read(text)
    else refuse("{label}: can't read '{text}' as a number with up to three decimal places")
}

pub fn read_whole(label: Str, text: Str, low: Int, high: Int = Int.max_value()) -> Int {
  claim if succeeds { low <= result <= high }

  number = text.to_int() else refuse("{label}: can't read '{text}' as a whole number")
  if number < low { refuse("{label}: '{text}' is less than {low}") }
  if number > high {
    refuse("{label}: '{text}' is more than {high.with_commas()}")
  }

  number
}

// Splits words such as cap=1m into names and values. Each name has to be a known one, used once.
pub fn read_assignments(words: [Text], known: [Text]) -> Map<Text, Text> {
  claim if succeeds {
    every name, _ in result { words.any(word => word.starts_with("{name}=")) }
  }

  var assignments = Map<Text, Text>()
  for word in words {
    (name, some(value)) = word.cut('=') else refuse("expected SETTING=VALUE, but got '{word}'")
    if not known.any(each_name => each_name == name) {
      refuse("'{name}' isn't one of these settings: {known.join(", ")}")
    }

    if assignments.has(name) { refuse("{name} is given twice") }
    assignments[name] = value
  }

  assignments
}

// Reads the one setting that lists and patterns share.
pub fn read_startup_time(settings: Map<Text, Text>) -> Millis {
  text = settings.get("startup") else return 0
  read_millis("startup", text)
}

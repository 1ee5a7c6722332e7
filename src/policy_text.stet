// A policy's settings, as the user types and sees them.
import ./policy { Policy }
import ./values

pub table Field | question: Str {
  base          | "Base delay"
  multiplier    | "Multiplier"
  cap           | "Cap"
  jitter        | "Jitter fraction"
  burst         | "Burst limit"
  window        | "Window length"
}

pub const defaults = Policy {
  base: 1000,
  multiplier: 2,
  cap: 60_000,
  jitter: 0,
  burst: 5,
  window: 300_000,
}

pub fn set(edit policy: Policy, field: Field, text: Str) {
  match field {
    :base => policy.base = values.read_millis(field.name, text)
    :multiplier => policy.multiplier = values.read_multiplier(field.name, text)
    :cap => policy.cap = values.read_millis(field.name, text)
    :jitter => policy.jitter = values.read_fraction(field.name, text)
    :burst => policy.burst = values.read_whole(field.name, text, 0)
    :window => {
      length = values.read_millis(field.name, text)
      if length == 0 { values.refuse("window: it has to be at least 1ms") }
      policy.window = length
    }
  }
}

pub fn get(policy: Policy, field: Field) -> Text {
  match field {
    :base => values.format_millis(policy.base)
    :multiplier => values.format_decimal(policy.multiplier)
    :cap => values.format_millis(policy.cap)
    :jitter => values.format_decimal(policy.jitter)
    :burst => "{policy.burst}"
    :window => values.format_millis(policy.window)
  }
}

// Returns the policy with the settings that words such as cap=1m give.
pub fn with_settings(policy: Policy, words: [Text]) -> Policy {
  given = values.read_assignments(words, Field.all.map(field => Text(field.name)))
  var changed = policy
  for field in Field.all {
    if given.get(field.name) is some(text) { set(edit changed, field, text) }
  }

  changed
}

pub fn describe(policy: Policy) -> Text {
  Field.all.map(field => "{field.name}={get(policy, field)}").join(" ")
}

// A restart policy, and the ranges of its settings.

// A thousand years, which leaves room to add delays to any time without overflow.
pub const max_ms = 1000 * 365 * 24 * 60 * 60 * 1000

pub type Millis = Int where 0 <= it <= max_ms
pub type Window = Int where 1 <= it <= max_ms

// These are decimals and not floats, so that a multiplier of 1.1 is exactly 1.1.
pub type Thousandths = Decimal(3)
pub type Multiplier = Thousandths where it >= 1
pub type Fraction = Thousandths where 0 <= it <= 1

pub type BurstLimit = Int where it >= 0

pub data Policy {
  base: Millis,
  multiplier: Multiplier,
  cap: Millis,
  jitter: Fraction,
  burst: BurstLimit,
  window: Window,
}

pub data NamedPolicy { name: Text, policy: Policy }

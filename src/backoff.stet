// How long a restart waits.
import big { Nat }
import random { Rng }
import ./policy { Fraction, Millis, Policy, max_ms }

// Jitter is added after the cap, and can double a delay.
pub type JitteredDelay = Int where 0 <= it <= 2 * max_ms

// The delay before jitter, as SPEC.md defines it. The multiplier's units are thousandths.
pub spec fn exact_delay(policy: Policy, failures: Int) -> Int {
  min(policy.cap, policy.base * policy.multiplier.units.power(failures) / 1000.power(failures))
}

// Returns the delays before jitter after 0, 1, 2 … consecutive failures, `count` of them in all.
pub fn delays(policy: Policy, count: Size) -> List<Millis> {
  claim result.size == count
  claim every failures, delay in result { delay == exact_delay(policy, failures) }
  claim every delay in result { delay <= policy.cap }

  // The product is kept as an exact fraction. Rounding at each step would leave 1ms × 1.5 × 1.5 …
  // at 1ms forever.
  var numerator = Nat.from_u64(u64(policy.base)), denominator = Nat.from_u64(1)
  var schedule = List<Millis>()
  for failures in 0..count {
    invariant numerator.value() == policy.base * policy.multiplier.units.power(failures)
    invariant denominator.value() == 1000.power(failures)

    delay = capped_quotient(numerator, denominator, policy.cap)
    schedule.push(delay)

    // Once the delay can't change again, the fraction needn't keep growing.
    if delay == policy.cap or policy.base == 0 or policy.multiplier == 1 {
      prove every later in failures..count { exact_delay(policy, later) == delay } by {
        stays_level(policy, failures, later)
      }

      schedule.grow_to(count, delay)
      break
    }

    numerator = numerator.mul(Nat.from_u64(u64(policy.multiplier.units)))
    denominator = denominator.mul(Nat.from_u64(1000))
  }

  schedule
}

fn capped_quotient(numerator: Nat, denominator: Nat, cap: Millis) -> Millis {
  claim denominator.value() > 0 and result == min(cap, numerator.value() / denominator.value())

  division = numerator.div_rem(denominator) else panic("the denominator is a power of 1000")
  if division.quotient.to_u64() is some(ms) and ms < u64(cap) { Int(ms) } else { cap }
}

pub spec fn is_within_fraction(jittered: Int, delay: Int, fraction: Fraction) -> Bool {
  (jittered - delay).abs() * 1000 <= delay * fraction.units
}

// Every whole millisecond within the fraction of `delay`, on either side, is equally likely.
pub fn add_jitter(delay: Millis, fraction: Fraction, edit rng: Rng) -> JitteredDelay {
  claim result >= 0 and is_within_fraction(result, delay, fraction)

  spread = delay * fraction.units / 1000
  rng.between(delay - spread, delay + spread)
}

// One more failure never makes a supervisor restart sooner, as an overflow would.
pub proof fn never_shrinks(policy: Policy, failures: Int) {
  require failures >= 0
  claim exact_delay(policy, failures) <= exact_delay(policy, failures + 1)
  claim if policy.multiplier == 1 {
    exact_delay(policy, failures) == exact_delay(policy, failures + 1)
  }

  quotient_grows(
    policy.base * policy.multiplier.units.power(failures),
    1000.power(failures),
    policy.multiplier.units,
  )
}

proof fn quotient_grows(numerator: Int, denominator: Int, units: Int) {
  require numerator >= 0, denominator >= 1, units >= 1000
  claim numerator / denominator <= numerator * units / (denominator * 1000)
  claim if units == 1000 {
    numerator / denominator == numerator * units / (denominator * 1000)
  }
}

proof fn stays_level(policy: Policy, failures: Int, later: Int) {
  require 0 <= failures <= later
  require exact_delay(policy, failures) == policy.cap or policy.base == 0 or policy.multiplier == 1
  claim exact_delay(policy, later) == exact_delay(policy, failures)

  if later > failures {
    stays_level(policy, failures, later - 1)
    never_shrinks(policy, later - 1)
  }
}

// Stretches of time in which every start of the service fails.
import ./policy { Millis }

// It includes `from` but not `to`.
pub data Outage { from: Millis, to: Millis } where from < to

// These are in time order, and no two overlap or touch.
pub type Outages = List<Outage> where every at in 1..it.size { it[at - 1].to < it[at].from }

pub spec fn is_covered(outages: [Outage], time: Int) -> Bool {
  any outage in outages { outage.from <= time < outage.to }
}

pub fn includes(outages: Outages, time: Int) -> Bool {
  claim result == is_covered(outages, time)

  at = outages.partition_point(outage => outage.to <= time)
  at < outages.size and outages[at].from <= time
}

// Makes one of the outages that overlap or touch. They can be in any order.
pub fn merge(outages: [Outage]) -> Outages {
  claim every time: Int { is_covered(result, time) == is_covered(outages, time) }

  sorted = outages.sorted_by(outage => outage.from)
  var merged = List<Outage>()
  for at, outage in sorted {
    invariant every time: Int { is_covered(merged, time) == is_covered(sorted[..at], time) }
    invariant if merged.last() is some(last) {
      every later in sorted[at..] { last.from <= later.from }
    }

    if merged.last() is some(last) and outage.from <= last.to {
      merged[merged.size - 1] = Outage { from: last.from, to: max(last.to, outage.to) }
    } else {
      merged.push(outage)
    }
  }

  merged
}

// Returns an outage from the first to the last of each run of crashes that are at most `gap` apart.
// A run that's all at one instant has none.
pub fn find_runs(crashes: [Millis], gap: Millis) -> Outages {
  require crashes.is_sorted()
  claim every time: Int { is_covered(result, time) == is_in_run(crashes, gap, time) }

  var links = List<Outage>()
  for at in 1..crashes.size {
    invariant every time: Int {
      is_covered(links, time) == is_in_run(crashes.first_items(at), gap, time)
    }

    if 0 < crashes[at] - crashes[at - 1] <= gap {
      links.push(Outage { from: crashes[at - 1], to: crashes[at] })
    }
  }

  merge(links)
}

// Whether the time falls between two crashes in a row that are at most `gap` apart.
pub spec fn is_in_run(crashes: [Millis], gap: Int, time: Int) -> Bool {
  any at in 1..crashes.size {
    crashes[at - 1] <= time < crashes[at] and crashes[at] - crashes[at - 1] <= gap
  }
}

pub spec fn has_neighbor(crashes: [Millis], gap: Int, crash: Int) -> Bool {
  any other in crashes { 0 < (other - crash).abs() <= gap }
}

pub proof fn neighbors_make_runs(crashes: [Millis], gap: Int, crash: Millis) {
  require crashes.is_sorted(), crashes.has(crash)
  claim has_neighbor(crashes, gap, crash)
    == (is_in_run(crashes, gap, crash) or is_in_run(crashes, gap, crash - 1))

  if crashes.find_where(other => other > crash) is some(after) {
    prove after > 0 and crashes[after - 1] == crash
    prove is_in_run(crashes, gap, crash) == (crashes[after] - crash <= gap)
  }

  if crashes.find_where(other => other >= crash) is some(first) {
    prove crashes[first] == crash
    prove is_in_run(crashes, gap, crash - 1) == (first > 0 and crash - crashes[first - 1] <= gap)
  }
}

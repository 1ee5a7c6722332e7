// A crash history: the crashes and outages that a policy is tried on.
import ./outage { Outage, Outages }
import ./policy { Millis }
import ./values { format_millis }

// How long a start lasts in an outage.
pub type Life = Millis where it >= 1

// Times are counted from `origin` if they were given as timestamps.
pub data History {
  crashes: List<Millis>,
  joined: Size = 0,  // how many more crashes were listed, which `join` replaced by outages
  outages: Outages = [],
  life: Life = 1000,
  origin: Moment? = none,
} where crashes.is_sorted()

// Returns the crashes whose times no policy can change: those listed, and the start of each outage.
pub fn History.fixed_crashes(self) -> List<Millis> {
  claim result.is_sorted()
  claim is_permutation(result, @crashes + @outages.map(outage => outage.from))

  (@crashes + @outages.map(outage => outage.from)).sorted()
}

// Replaces each run of crashes that are at most `gap` apart by an outage.
pub fn History.join_runs(edit self, gap: Millis) {
  claim @crashes.size + @joined == (old @crashes).size + old @joined
  claim @life == old @life and @origin == old @origin
  claim every time: Int {
    outage.is_covered(@outages, time)
      == (outage.is_covered(old @outages, time) or outage.is_in_run(old @crashes, gap, time))
  }

  // A crash stays if and only if there's none within `gap` of it, other than at the same instant.
  claim @crashes
    == (old @crashes).filter(crash => not outage.has_neighbor(old @crashes, gap, crash))

  runs = outage.find_runs(@crashes, gap)

  // A run's last crash is at its outage's end, and so a millisecond past what that includes.
  prove every crash in @crashes {
    outage.has_neighbor(@crashes, gap, crash)
      == (outage.is_in_run(@crashes, gap, crash) or outage.is_in_run(@crashes, gap, crash - 1))
  } by {
    outage.neighbors_make_runs(@crashes, gap, crash)
  }

  kept = @crashes.filter(
    crash => not outage.includes(runs, crash) and not outage.includes(runs, crash - 1)
  )
  @joined += @crashes.size - kept.size
  @crashes = kept
  @outages = outage.merge(@outages + runs)
}

pub fn History.describe(self) -> Text {
  var text = (@crashes.size + @joined).with_noun("crash", "crashes")
  if @joined > 0 { text.add(" ({@joined.with_commas()} joined)") }
  if @outages.is_empty() { return text }
  "{text}, {@outages.size.with_noun("outage", "outages")}, life={format_millis(@life)}"
}

// The text of a replay: a comparison of the policies, and then the outages and timeline of each.
import time
import unicode { Align }
import ./crash_loop { Status }
import ./history { History }
import ./policy { Millis, NamedPolicy }
import ./policy_text
import ./restart { Restart }
import ./schedule
import ./simulation
import ./timeline { Timeline }
import ./values { format_millis, refuse }

const year_10000 = Moment.from_seconds(253_402_300_800)

pub fn render(policies: [NamedPolicy], history: History, startup_time: Millis, seed: Int) -> Text
    uses nothing {
  // Each policy is shown with its own timeline, whichever others it's compared with.
  claim if succeeds {
    result.ends_with(policies.flat_map(named => {
      replayed = simulation.replay(named.policy, history, startup_time, seed)
      title(named).bytes
        + outage_table(replayed, history.origin).bytes
        + timeline_table(replayed, history.origin).bytes
    }))
  }

  claim if history.outages.is_empty() { succeeds }

  var figures: List<Text> = ["restarts", "skipped", "downtime"]
  if not history.outages.is_empty() { figures.push("worst lag") }

  var summary: List<List<Text>> = [["policy"] + figures + ["crash-looping"]]
  var timelines = ""
  for named in policies {
    replayed = simulation.replay(named.policy, history, startup_time, seed) catch _ {
      refuse(
        "policy {named.name} would make over {schedule.max_failed_starts.with_commas()} failed starts, so try a shorter outage or a longer life"
      )
    }

    summary.push(summary_row(named.name, replayed, history.origin))
    timelines.add(title(named))
    timelines.add(outage_table(replayed, history.origin))
    timelines.add(timeline_table(replayed, history.origin))
  }

  unicode.format_table(summary, [Align.left] + List.filled(figures.size, Align.right)) + timelines
}

fn title(named: NamedPolicy) -> Text { "\n{named.name}: {policy_text.describe(named.policy)}\n" }

fn summary_row(name: Str, replayed: Timeline, origin: Moment?) -> List<Text> {
  var row: List<Text> = [
    name,
    "{replayed.restarts.size}",
    "{replayed.skipped()}",
    format_millis(replayed.downtime()),
  ]
  if replayed.worst_lag() is some(lag) { row.push(format_millis(lag)) }

  declared = replayed.first_declared().map(ms => "declared at {format_time(ms, origin)}")
  row.push(declared else "never")
  row
}

fn outage_table(replayed: Timeline, origin: Moment?) -> Text {
  if replayed.recoveries.is_empty() { return "" }
  unicode.format_table(outage_rows(replayed, origin), List.filled(6, Align.right)) + "\n"
}

fn timeline_table(replayed: Timeline, origin: Moment?) -> Text {
  unicode.format_table(timeline_rows(replayed, origin), List.filled(7, Align.right))
}

// Whether the row has this text in the column with this heading.
spec fn shows(rows: [List<Text>], row: Int, heading: Str, text: Str) -> Bool {
  0 < row < rows.size
    and any column, name in rows[0] { name == heading and rows[row].get(column) == text }
}

fn outage_rows(replayed: Timeline, origin: Moment?) -> List<List<Text>> {
  claim result.size == 1 + replayed.recoveries.size
  claim every at, recovery in replayed.recoveries {
    shows(result, at + 1, "from", format_time(recovery.outage.from, origin))
      and shows(result, at + 1, "to", format_time(recovery.outage.to, origin))
      and shows(result, at + 1, "failed starts", "{recovery.failed_starts}")
      and shows(result, at + 1, "back at", format_time(recovery.back_at, origin))
      and shows(result, at + 1, "lag", format_millis(recovery.lag()))
  }

  var rows: List<List<Text>> = [["outage", "from", "to", "failed starts", "back at", "lag"]]
  for at, recovery in replayed.recoveries {
    rows.push([
      "{at + 1}",
      format_time(recovery.outage.from, origin),
      format_time(recovery.outage.to, origin),
      "{recovery.failed_starts}",
      format_time(recovery.back_at, origin),
      format_millis(recovery.lag()),
    ])
  }

  rows
}

fn timeline_rows(replayed: Timeline, origin: Moment?) -> List<List<Text>> {
  claim result.size == 1 + replayed.restarts.size
  claim every at, restart in replayed.restarts {
    shows(result, at + 1, "crash at", format_time(restart.crashed_at, origin))
      and shows(result, at + 1, "n", "{restart.failures}")
      and shows(result, at + 1, "backoff", format_millis(restart.backoff))
      and shows(result, at + 1, "delay", format_millis(restart.delay))
      and shows(result, at + 1, "restart at", format_time(restart.time(), origin))
      and shows(result, at + 1, "in window", "{replayed.verdicts[at].in_window}")
  }

  var rows: List<List<Text>> = [
    ["#", "crash at", "n", "backoff", "delay", "restart at", "in window"],
  ]
  for at, restart in replayed.restarts {
    verdict = replayed.verdicts[at]
    rows.push([
      "{at + 1}",
      format_time(restart.crashed_at, origin),
      "{restart.failures}",
      format_millis(restart.backoff),
      format_millis(restart.delay),
      format_time(restart.time(), origin),
      "{verdict.in_window}",
      remarks(verdict.status, restart),
    ])
  }

  rows
}

fn remarks(status: Status, restart: Restart) -> Text {
  var parts: List<Text> = match status {
    :healthy => []
    :declared => ["CRASH-LOOPING"]
    :still_looping => ["still looping"]
  }

  if restart.skipped > 0 { parts.push("{restart.skipped} skipped") }
  if restart.is_failed_start() { parts.push("failed start") }
  parts.join(", ")
}

// Shows a time as a timestamp if the history had them, and otherwise as hours from its start.
fn format_time(ms: Size, origin: Moment?) -> Text {
  if origin is some(start) {
    moment = start + Duration.from_ms(ms)

    // `format_ms` would show any later time as the last one of the year 9999.
    return if moment >= year_10000 { "after 9999" } else { time.format_ms(moment) }
  }

  minutes = (ms / 60_000 % 60).zero_pad(2)
  seconds = (ms / 1000 % 60).zero_pad(2)
  "{ms / 3_600_000}:{minutes}:{seconds}.{(ms % 1000).zero_pad(3)}"
}

// What a replay runs on: a list or a pattern, and the service's start-up time.
import ./crash_list
import ./history { History }
import ./pattern { Pattern, Shape }
import ./policy { Millis }
import ./values { format_millis, refuse }
import ./words { ReplayRequest }

// A pattern is kept in place of its crashes, so that replaying it again follows the current seed.
// A list can have millions of crashes, so it's shared and not copied.
pub type Crashes = recorded(Frozen<History>) | generated(Pattern)

pub data Source {
  crashes: Crashes,
  startup_time: Millis,  // how long after a restart the service begins to serve
}

// Returns none if the request is for the last source again.
pub fn read_source(request: ReplayRequest) -> Source? {
  match request {
    :again => none
    :list(entries) => {
      (history, startup_time) = crash_list.read_list(entries)
      Source { crashes: :recorded(Frozen.of(history)), startup_time }
    }
    :pattern(name, settings) => {
      (chosen, startup_time) = pattern.read_pattern(read_shape(name), settings)
      Source { crashes: :generated(chosen), startup_time }
    }
  }
}

fn read_shape(name: Str) -> Shape {
  Shape.from_name(name) else refuse(
    "'{name}' isn't one of these patterns: {Shape.all.map(shape => shape.name).join(", ")}"
  )
}

pub fn Source.history(self, seed: Int) -> Frozen<History> {
  match @crashes {
    :recorded(history) => history
    :generated(pattern) => Frozen.of(pattern.generate(seed))
  }
}

pub fn Source.describe(self) -> Text {
  crashes = match @crashes {
    :recorded(history) => history.describe()
    :generated(pattern) => pattern.describe()
  }

  if @startup_time == 0 { crashes } else { "{crashes}, startup={format_millis(@startup_time)}" }
}

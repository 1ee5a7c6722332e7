// The menu that picks the policies to compare.
import server/scenarios
import ../main { with_tool }
import ./helpers { ctrl_c, press, run_script, start_shell }

const down = "\u{1b}[B"

test "the menu picks several policies" with scenarios {
  with_tool(() => {
    app = start_shell()
    press(app, "policy a cap=1\rpolicy b cap=2\rpolicy c cap=3\rpick\r", "Policies to compare")
    press(app, "{down} \r", "comparing a, c")
  })
}

test "the menu starts from the policies that are picked" with scenarios {
  with_tool(() => {
    app = start_shell()
    press(
      app,
      "policy a cap=1\rpolicy b cap=2\rpolicy c cap=3\rpick c\rpick\r",
      "Policies to compare",
    )
    press(app, " \r", "comparing a, c")
  })
}

test "a menu that's canceled or left empty keeps the old choice" with scenarios {
  (keys, message) =
    each((" \u{1b}", "canceled"), (" {ctrl_c}", "canceled"), (" \r", "at least one"))
  with_tool(() => {
    app = start_shell()
    press(app, "policy a cap=1\rpick\r", "Policies to compare")
    press(app, keys, message)
    press(app, "policies\r", "5m      yes")
  })
}

test "with no menu, policies are picked by name" with scenarios {
  with_tool(() => {
    expect run_script("policy a\npick\n").stderr.contains("line 2: a menu can't be shown here")
    press(start_shell("TERM=dumb"), "policy a cap=1\rpick\r", "a menu can't be shown here")
  })
}

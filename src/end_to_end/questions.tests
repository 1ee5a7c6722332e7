// The questions that define a policy, and backing out of them.
import server/scenarios
import ../main { with_tool }
import ./helpers { ctrl_c, ctrl_d, press, run_script, start_shell }

test "a policy is defined by questions, and a bad answer is asked again" with scenarios {
  variables = each("", "TERM=dumb")
  with_tool(() => {
    app = start_shell(variables)
    press(app, "policy web\r", "Base delay [1s]:")
    press(app, "250ms\r", "Multiplier [2]:")
    press(app, "0.5\r", "multiplier: '0.5' is less than 1")
    press(app, "1.5\r", "Cap [1m]:")
    press(app, "\r", "Jitter fraction [0]:")
    press(app, " 0.2 \r", "Burst limit [5]:")
    press(app, "3\r", "Window length [5m]:")
    press(app, "90s\r", "web: base=250ms multiplier=1.5 cap=1m jitter=0.2 burst=3 window=1m30s")
    app.type_text("quit\r")
    expect app.wait_for_exit(1s) == 0
  })
}

test "Enter keeps each setting of a policy that's being changed" with scenarios {
  settings = "base=3s multiplier=1.25 cap=2h jitter=0.125 burst=9"
  with_tool(() => {
    app = start_shell()
    press(app, "policy web {settings} window=1h\rpolicy web\r\r\r\r\r\r", "Window length [1h]:")
    press(app, "2h\r", "web: {settings} window=2h")
  })
}

test "a mistake or a canceled command leaves the shell as it was" with scenarios {
  with_tool(() => {
    app = start_shell()
    press(app, "policy web base=3s\r", "web: base=3s")
    press(app, "policy web base=4s cap=never\r", "cap: 'never' isn't")
    press(app, "policy web\r", "Base delay [3s]:")
    press(app, "5s\r", "Multiplier [2]:")
    press(app, ctrl_c, "canceled")
    press(app, "half a line{ctrl_c}policies\r", "web     3s")
    app.type_text(ctrl_d)
    expect app.wait_for_exit(1s) == 0
  })
}

test "backing out of the last question defines no policy" with scenarios {
  key = each(ctrl_c, ctrl_d)
  with_tool(() => {
    app = start_shell()
    press(app, "policy web\r\r\r\r\r\r", "Window length [5m]:")
    press(app, key, "canceled")
    press(app, "policies\r", "no policies yet")
  })
}

test "a script is never asked a question" with scenarios {
  with_tool(() => {
    expect run_script("policy a\nseed\n").stdout
      == "a: base=1s multiplier=2 cap=1m jitter=0 burst=5 window=5m\nseed 1\n"
  })
}

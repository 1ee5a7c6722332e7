// Text that's pasted at the prompt, or that comes before it.
import server/scenarios
import ../main { with_tool }
import ./helpers { marked_paste, press, screen, start_shell }

test "a paste can hold several commands and a column of times" with scenarios {
  with_tool(() => {
    paste = "policy a base=1s  # mine\nreplay\n0s\n5s  # the outage\n9s\n"
    press(start_shell(), "{marked_paste(paste)}\r", "3 crashes, seed 1")
  })
}

test "a mistake in a paste keeps the commands before it, and drops the rest" with scenarios {
  with_tool(() => {
    app = start_shell()
    paste = "seed 7\npolicy a cap=soon\nseed 8\n"
    press(app, "{marked_paste(paste)}\r", "cap: 'soon' isn't")
    press(app, "policy b cap=1\rreplay 0s\r", "1 crash, seed 7")
  })
}

test "a line that comes before the prompt is refused if it may have been cut" with scenarios {
  variables = each("", "TERM=dumb")
  with_tool(() => {
    app = start_shell(variables)
    app.type_text("seed 7\r{"seed 8".pad_end(4095)}\rpolicy a cap=1\rreplay 0\rquit\r")
    expect app.wait_for_exit(1m) == 0
    expect screen(app).contains("1 crash, seed 7")
    expect screen(app).contains("the terminal may have cut this line short")
  })
}

import io
import system { FakeStdin }
import ./values { Refusal }

test "a waiting line is left as it is, unless it's long enough to have been cut" {
  size = each(0, 1, 4094, 4095, 4096)
  rest = each("", "\r", "\nnext")
  typed = "x".repeat(size) + rest
  with Stdin = FakeStdin.new(typed) {
    if size >= 4095 {
      expect drop_next_line_if_cut() fails Refusal { .. }
    } else {
      drop_next_line_if_cut()
    }

    left = with Stdin = Keyboard {} { io.read_stdin() }
    expect left == (if size >= 4095 { rest.trim_start() } else { typed[..] }).bytes
  }
}

test "whole lines are set aside, and the start of an unfinished one isn't" {
  with Stdin = FakeStdin.new("seed 7\rseed 8\nreplay 0s") {
    set_lines_aside()
    expect (with Stdin = Keyboard {} { io.read_stdin() }) == "seed 7\rseed 8\n".bytes
  }
}

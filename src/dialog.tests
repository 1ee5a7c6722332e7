test "text fits if a row is left for the prompt, counting lines that wrap" {
  expect fits("abcd\n\n", 4, 3)
  expect not fits("abcd\n\n\n", 4, 3)
  expect not fits("abcde\n\n", 4, 3)
}

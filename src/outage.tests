fn from_pairs(pairs: [(Millis, Millis)]) -> List<Outage> {
  pairs.map(((from, to)) => Outage { from, to })
}

test "an outage includes its start but not its end" {
  outages: Outages = from_pairs([(2, 4), (5, 6)])
  expect List.filled_by(8, time => time).filter(time => includes(outages, time)) == [2, 3, 5]
  expect not includes([], 0)
}

test "outages that overlap, touch, repeat or nest become one" {
  expect merge(from_pairs([(8, 14), (0, 5), (4, 8)])) == from_pairs([(0, 14)])
  expect merge(from_pairs([(0, 9), (0, 9), (1, 2), (5, 6)])) == from_pairs([(0, 9)])
  expect merge([]).is_empty()
}

test "outages a millisecond apart stay apart, and are put in order" {
  expect merge(from_pairs([(6, 7), (0, 5)])) == from_pairs([(0, 5), (6, 7)])
}

// Takes each range's ends in whole percents.
pub fn in_percent(ends: [(Int, Int)]) -> List<Range> {
  ends.map(((low, high)) => Range { low: low * 10, high: high * 10 })
}

test "ranges that only just reach 100% are allowed" {
  expect verdict(in_percent([(60, 65), (40, 45)])) is :ready
  expect verdict(in_percent([(55, 60), (35, 40)])) is :ready
}

test "ranges that miss 100% by a tenth of a point aren't" {
  expect verdict(in_percent([(60, 65), (40, 45)]) + [Range { low: 1, high: 3 }]) == :too_high(1_001)

  tiny = Range { low: 0, high: 1 }
  expect verdict([Range { low: 990, high: 997 }, tiny, tiny]) == :too_low(999)
}

test "a contradiction is found before the bets are finished" {
  expect verdict(in_percent([(90, 100), (50, 100), (0, 100)])) == :too_high(1_400)
  expect verdict(in_percent([(0, 10), (0, 50)])) == :too_low(600)
}

test "ranges that fit aren't ready while a bet is left" {
  expect verdict(in_percent([(60, 65), (30, 40)])) is :unfinished
}

test "the room for an outcome ignores its own range, and is never negative" {
  expect room_for(in_percent([(60, 65), (45, 50), (10, 15)]), 1) == (200, 300)
  expect room_for(in_percent([(60, 65), (45, 50), (10, 15)]), 2) is none
  expect room_for(in_percent([(60, 65), (35, 40), (10, 15)]), 2) == (0, 50)
}

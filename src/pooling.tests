import ../share/bets { honest_choice }
import ../share/coherence { in_percent }

test "best estimates lie the same fraction of the way along each range" {
  // The lows total 97%, and the widths 12 points, so each estimate is a quarter of the way along.
  expect best_estimates(in_percent([(60, 66), (32, 36), (5, 7)])) == [615, 330, 55]
}

test "ranges that only just reach 100% are read at their ends" {
  expect best_estimates(in_percent([(60, 65), (40, 45)])) == [600, 400]
  expect best_estimates(in_percent([(55, 60), (35, 40)])) == [600, 400]
}

test "an average that doesn't divide evenly still totals 100%" {
  expect average([[1_000, 0, 0], [0, 1_000, 0], [0, 0, 1_000]], 3) == [334, 333, 333]
  expect average([[600, 399, 1], [500, 499, 1], [100, 900, 0]], 3) == [400, 599, 1]
}

test "a panel of one has her own odds" { expect average([[615, 330, 55]], 3) == [615, 330, 55] }

test "the gap is between the ranges that are furthest apart, in whatever order they come" {
  expect gap(in_percent([(30, 35), (70, 75), (5, 7), (50, 55)])) == Range { low: 70, high: 700 }
}

test "ranges that touch, or that have no other, leave no gap" {
  expect gap(in_percent([(30, 35), (35, 40), (30, 35)])) is none
  expect gap(in_percent([(30, 35)])) is none and gap([]) is none
}

// Returns the ranges of someone who bets honestly, and whose beliefs total 100%. They're the pieces
// that `cuts` make of the whole scale.
pub fn honest_ranges(cuts: List<chances.Chance>) -> List<Range> {
  var ranges = List<Range>(), start = 0
  for end in cuts.sorted() + [certain] {
    var range = chances.full_range
    while bets.next_lottery(range) is some(lottery) {
      range = bets.narrowed(range, honest_choice(end - start, lottery)) else never
    }

    ranges.push(range)
    start = end
  }

  ranges
}

test "someone whose beliefs total 100% can always submit" (cuts: List<chances.Chance>) {
  expect coherence.verdict(honest_ranges(cuts)) is :ready
}

test "best estimates are the exact ones, rounded" (cuts: List<chances.Chance>) {
  ranges = honest_ranges(cuts)
  (lows, highs) = (ranges.sum(it => it.low), ranges.sum(it => it.high))
  fraction = F64(1_000 - lows) / F64(highs - lows)
  for i, estimate in best_estimates(ranges) {
    exact = F64(ranges[i].low) + fraction * F64(ranges[i].high - ranges[i].low)
    expect (F64(estimate) - exact).abs() < 1.0
  }
}

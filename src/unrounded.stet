// The average of a panel's best estimates before any rounding, as exact fractions. Here a panel is
// each scientist's ranges.
import ../share/chances { Range }

// Whether each 0 is truly "<0.1%", and each 100% truly ">99.9%".
pub spec fn are_limits_true(odds: [Int], panel: [List<Range>]) -> Bool {
  every i, chance in odds {
    (if chance == 0 { is_below(panel, i, 1) }) and (if chance == 1_000 { is_above(panel, i, 999) })
  }
}

spec fn is_below(panel: [List<Range>], outcome: Int, chance: Int) -> Bool {
  total_parts(panel, outcome) < chance * panel.size * total_whole(panel)
}

spec fn is_above(panel: [List<Range>], outcome: Int, chance: Int) -> Bool {
  total_parts(panel, outcome) > chance * panel.size * total_whole(panel)
}

// The panel's estimates add up to `total_parts / total_whole`, as a/b + c/d is (ad + cb) / bd.
spec fn total_parts(panel: [List<Range>], outcome: Int) -> Int {
  last = panel.last() else return 0
  others = panel[..panel.size - 1]
  total_parts(others, outcome) * own_whole(last) + own_parts(last, outcome) * total_whole(others)
}

spec fn total_whole(panel: [List<Range>]) -> Int {
  last = panel.last() else return 1
  total_whole(panel[..panel.size - 1]) * own_whole(last)
}

// A scientist's estimate is `own_parts / own_whole`. All of hers are the same fraction of the way
// along their ranges, at the point where they total 100%.
spec fn own_parts(ranges: [Range], outcome: Int) -> Int {
  range = ranges.get(outcome) else return 0
  range.low * own_whole(ranges) + (1_000 - ranges.sum(it => it.low)) * (range.high - range.low)
}

spec fn own_whole(ranges: [Range]) -> Int { ranges.sum(it => it.high) - ranges.sum(it => it.low) }

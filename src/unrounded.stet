// The average of a panel's best estimates before any rounding, as exact fractions. Here a panel is
// each scientist's ranges.
import big { Integer }
import ../share/chances { Range, certain }
import ../share/coherence { can_total_100, greatest_total, least_total }
import ./rounding

// Returns `odds` as they are, since they may have been quoted, unless they'd show a "<0.1%" or a
// ">99.9%" that's untrue. Then it returns the unrounded averages, rounded just once.
pub fn with_true_limits(odds: [Int], panel: [List<Range>]) -> List<Int> {
  require not panel.is_empty() and odds.sum() == certain
  require every ranges in panel { ranges.size == odds.size and can_total_100(ranges) }
  claim result.size == odds.size and result.sum() == 1_000 and are_limits_true(result, panel)
  claim if are_limits_true(odds, panel) { result == odds } else { are_rounded_once(result, panel) }
  claim if not are_limits_true(odds, panel) {
    every i, chance in result {
      (any ranges in panel { ranges[i].low <= chance })
        and (any ranges in panel { chance <= ranges[i].high })
    }
  }

  if not odds.any(it => it == 0 or it == certain) { return odds }
  (parts, whole) = averages(panel, odds.size)
  for i, chance in odds {
    if (chance == 0 and parts[i].compare(whole) >= 0)
        or (chance == certain and parts[i].compare(whole.mul_int(certain - 1)) <= 0) {
      rounded = rounding.apportion_big(certain, parts, whole)
      prove every at, it in rounded {
        (any ranges in panel { ranges[at].low <= it })
          and (any ranges in panel { it <= ranges[at].high })
      } by {
        lies_within_ranges(panel, at, it + 1, it - 1)
      }

      return rounded
    }
  }

  odds
}

// Returns each outcome's average as parts of one whole, which soon outgrows even an i128.
fn averages(panel: [List<Range>], outcome_count: Size) -> (List<Integer>, Integer) {
  require not panel.is_empty()
  require every ranges in panel { ranges.size == outcome_count and can_total_100(ranges) }
  claim result.0.size == outcome_count and result.1.value() == panel.size * total_whole(panel)
  claim result.1.value() > 0 and result.0.sum(it => it.value()) == 1_000 * result.1.value()
  claim every i in 0..outcome_count { result.0[i].value() == total_parts(panel, i) }

  var parts = List.filled(outcome_count, Integer.from_int(0)), whole = Integer.from_int(1)
  for at, ranges in panel {
    invariant parts.size == outcome_count
      and whole.value() == total_whole(panel[..at])
      and whole.value() > 0
    invariant every i in 0..outcome_count { parts[i].value() == total_parts(panel[..at], i) }

    (estimates, width) = exact_estimates(ranges)
    parts = add_fractions(parts, whole, estimates, width)
    whole = whole.mul_int(width)
  }

  (parts, whole.mul_int(panel.size))
}

// Returns one scientist's best estimates as parts of one whole, which is her ranges' total width.
fn exact_estimates(ranges: [Range]) -> (List<Int>, Int) {
  require can_total_100(ranges)
  claim result.1 == own_whole(ranges) and result.1 > 0
  claim result.0.size == ranges.size and result.0.sum() == 1_000 * result.1
  claim every i in 0..ranges.size { result.0[i] == own_parts(ranges, i) }

  (spare, width) = (certain - least_total(ranges), greatest_total(ranges) - least_total(ranges))
  var parts = List<Int>()
  for at, range in ranges {
    invariant parts.size == at and every i in 0..at { parts[i] == own_parts(ranges, i) }
    invariant parts.sum() == least_total(ranges[..at]) * width + spare * own_whole(ranges[..at])
    invariant own_whole(ranges[..at]) >= at

    parts.push(range.low * width + spare * range.width())
  }

  (parts, width)
}

// Adds two lists of fractions. The sums are parts of `a_whole * b_whole`.
fn add_fractions(a: [Integer], a_whole: Integer, b: [Int], b_whole: Int) -> List<Integer> {
  require a.size == b.size
  claim result.size == a.size
  claim result.sum(it => it.value())
    == a.sum(it => it.value()) * b_whole + b.sum() * a_whole.value()
  claim every i in 0..a.size {
    result[i].value() == a[i].value() * b_whole + b[i] * a_whole.value()
  }

  var sums = List<Integer>()
  for at in 0..a.size {
    invariant sums.size == at
    invariant sums.sum(it => it.value())
      == a[..at].sum(it => it.value()) * b_whole + b[..at].sum() * a_whole.value()
    invariant every i in 0..at {
      sums[i].value() == a[i].value() * b_whole + b[i] * a_whole.value()
    }

    sums.push(a[at].mul_int(b_whole).add(a_whole.mul_int(b[at])))
  }

  sums
}

// An average is no lower than everyone's low ends, and no higher than everyone's high ends.
proof fn lies_within_ranges(panel: [List<Range>], outcome: Size, least: Int, most: Int) {
  require every ranges in panel {
    outcome < ranges.size and can_total_100(ranges) and own_whole(ranges) > 0
  }

  claim total_whole(panel) > 0
  claim if panel.all(ranges => ranges[outcome].low >= least) { not is_below(panel, outcome, least) }
  claim if panel.all(ranges => ranges[outcome].high <= most) { not is_above(panel, outcome, most) }

  if panel.size > 0 {
    lies_within_ranges(panel[..panel.size - 1], outcome, least, most)
  }
}

// ## What the claims above mean

// Whether each 0 is truly "<0.1%", and each 100% truly ">99.9%".
pub spec fn are_limits_true(odds: [Int], panel: [List<Range>]) -> Bool {
  every i, chance in odds {
    (if chance == 0 { is_below(panel, i, 1) }) and (if chance == 1_000 { is_above(panel, i, 999) })
  }
}

// Whether each is less than a tenth of a point from its unrounded average.
pub spec fn are_rounded_once(odds: [Int], panel: [List<Range>]) -> Bool {
  every i, chance in odds {
    is_above(panel, i, chance - 1) and is_below(panel, i, chance + 1)
  }
}

spec fn is_below(panel: [List<Range>], outcome: Int, chance: Int) -> Bool {
  total_parts(panel, outcome) < chance * panel.size * total_whole(panel)
}

spec fn is_above(panel: [List<Range>], outcome: Int, chance: Int) -> Bool {
  total_parts(panel, outcome) > chance * panel.size * total_whole(panel)
}

// The panel's estimates add up to `total_parts / total_whole`, as a/b + c/d is (ad + cb) / bd.
spec fn total_parts(panel: [List<Range>], outcome: Int) -> Int {
  last = panel.last() else return 0
  others = panel[..panel.size - 1]
  total_parts(others, outcome) * own_whole(last) + own_parts(last, outcome) * total_whole(others)
}

spec fn total_whole(panel: [List<Range>]) -> Int {
  last = panel.last() else return 1
  total_whole(panel[..panel.size - 1]) * own_whole(last)
}

// A scientist's estimate is `own_parts / own_whole`. All of hers are the same fraction of the way
// along their ranges, at the point where they total 100%.
spec fn own_parts(ranges: [Range], outcome: Int) -> Int {
  range = ranges.get(outcome) else return 0
  range.low * own_whole(ranges) + (1_000 - ranges.sum(it => it.low)) * (range.high - range.low)
}

spec fn own_whole(ranges: [Range]) -> Int { ranges.sum(it => it.high) - ranges.sum(it => it.low) }

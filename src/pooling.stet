// Turning the panel's ranges into one set of odds, and finding where it disagrees. The method is:
// 1. A scientist's best estimates are the same fraction of the way along each of her ranges, at the
//    point where they total 100%. They're rounded to tenths of a percent.
// 2. The odds are the average of those rounded estimates, rounded again.
// 3. Rounding twice can show a "<0.1%" or a ">99.9%" that's untrue. Only then, the odds are the
//    exact average, rounded once. Other odds are left alone, since they may have been quoted.
//
// rounding.stet rounds a list of chances so that it still totals 100%.
import big { Integer }
import ../share/chances { Range, certain }
import ../share/coherence { can_total_100, greatest_total, least_total }
import ./rounding

// `panel` has each scientist's ranges, and `estimates` her `best_estimates`, which the caller has
// already worked out to show.
pub fn odds(panel: [List<Range>], estimates: [List<Int>], outcome_count: Size) -> List<Int> {
  require not panel.is_empty()
  require every ranges in panel { ranges.size == outcome_count and can_total_100(ranges) }

  spec usual = average(estimates, outcome_count)
  claim result.size == outcome_count and result.sum() == 1_000 and are_limits_true(result, panel)
  claim if are_limits_true(usual, panel) {
    result == usual
  } else {
    are_rounded_once(result, panel)
  }

  claim if not are_limits_true(usual, panel) {
    every i, chance in result {
      (any ranges in panel { ranges[i].low <= chance })
        and (any ranges in panel { chance <= ranges[i].high })
    }
  }

  rounded_twice = average(estimates, outcome_count)

  // The exact average is slow, so it's only worked out if there's a limit to check.
  if not rounded_twice.any(it => it == 0 or it == certain) { return rounded_twice }
  (parts, whole) = exact_average(panel, outcome_count)
  if not has_false_limit(rounded_twice, parts, whole) { return rounded_twice }

  rounded_once = rounding.apportion_big(certain, parts, whole)
  prove every at, it in rounded_once {
    (any ranges in panel { ranges[at].low <= it })
      and (any ranges in panel { it <= ranges[at].high })
  } by {
    lies_within_ranges(panel, at, it + 1, it - 1)
  }

  rounded_once
}

// ## 1. A scientist's best estimates

// Returns one chance from each of her ranges.
pub fn best_estimates(ranges: [Range]) -> List<Int> {
  require can_total_100(ranges)

  // Nobody is counted as believing something that her own choices ruled out.
  claim result.sum() == 1_000 and coherence.lie_within(result, ranges)

  // Each is less than a tenth of a point from `spare / whole` of the way along its range.
  spec spare = 1_000 - ranges.sum(it => it.low)
  spec whole = ranges.sum(it => it.high) - ranges.sum(it => it.low)
  claim every i, range in ranges {
    -whole < (result[i] - range.low) * whole - spare * (range.high - range.low) < whole
  }

  (parts, _) = exact_estimates(ranges)
  rounding.apportion(certain, parts)
}

// Returns them unrounded, as parts of one whole, which is her ranges' total width.
fn exact_estimates(ranges: [Range]) -> (List<Int>, Int) {
  require can_total_100(ranges)
  claim result.1 == own_whole(ranges) and result.1 > 0
  claim result.0.size == ranges.size and result.0.sum() == 1_000 * result.1
  claim every i in 0..ranges.size { result.0[i] == own_parts(ranges, i) }

  (spare, width) = (certain - least_total(ranges), greatest_total(ranges) - least_total(ranges))
  var parts = List<Int>()
  for at, range in ranges {
    invariant parts.size == at and every i in 0..at { parts[i] == own_parts(ranges, i) }
    invariant parts.sum() == least_total(ranges[..at]) * width + spare * own_whole(ranges[..at])
    invariant own_whole(ranges[..at]) >= at

    parts.push(range.low * width + spare * range.width())
  }

  (parts, width)
}

// ## 2. Their average

// Returns each outcome's average, given each scientist's best estimates.
pub fn average(panel: [List<Int>], outcome_count: Size) -> List<Int> {
  require not panel.is_empty()
  require every estimates in panel {
    estimates.size == outcome_count and estimates.sum() == certain and estimates.all(it => it >= 0)
  }

  claim result.size == outcome_count and result.sum() == 1_000

  // Everyone counts equally, and rounding moves no outcome by as much as a tenth of a point.
  claim every i in 0..outcome_count {
    -panel.size < result[i] * panel.size - panel.sum(estimates => estimates[i]) < panel.size
  }

  // It's never below everyone's estimate, or above everyone's.
  claim every i in 0..outcome_count {
    (any estimates in panel { estimates[i] <= result[i] })
      and (any estimates in panel { result[i] <= estimates[i] })
  }

  var totals = List.filled(outcome_count, 0)
  for at, estimates in panel {
    invariant totals.size == outcome_count and totals.sum() == at * certain
    invariant every i in 0..outcome_count {
      totals[i] >= 0 and totals[i] == panel[..at].sum(earlier => earlier[i])
    }

    totals = add_estimates(totals, estimates)
  }

  rounding.apportion(certain, totals)
}

fn add_estimates(a: [Int], b: [Int]) -> List<Int> {
  require a.size == b.size
  claim result.size == a.size and result.sum() == a.sum() + b.sum()
  claim every i in 0..a.size { result[i] == a[i] + b[i] }

  var sums = List<Int>()
  for at in 0..a.size {
    invariant sums.size == at and sums.sum() == a[..at].sum() + b[..at].sum()

    sums.push(a[at] + b[at])
  }

  sums
}

// ## 3. The exact average

// Whether any of these odds is 0 or 100% where its exact value, `parts[i] / whole`, is at least a
// tenth of a point away.
fn has_false_limit(rounded: [Int], parts: [Integer], whole: Integer) -> Bool {
  for i, chance in rounded {
    if chance == 0 and parts[i].compare(whole) >= 0 { return true }
    if chance == certain and parts[i].compare(whole.mul_int(certain - 1)) <= 0 { return true }
  }

  false
}

// Returns each outcome's average as parts of one whole, which soon outgrows even an i128.
fn exact_average(panel: [List<Range>], outcome_count: Size) -> (List<Integer>, Integer) {
  require not panel.is_empty()
  require every ranges in panel { ranges.size == outcome_count and can_total_100(ranges) }
  claim result.0.size == outcome_count and result.1.value() == panel.size * total_whole(panel)
  claim result.1.value() > 0 and result.0.sum(it => it.value()) == 1_000 * result.1.value()
  claim every i in 0..outcome_count { result.0[i].value() == total_parts(panel, i) }

  var parts = List.filled(outcome_count, Integer.from_int(0)), whole = Integer.from_int(1)
  for at, ranges in panel {
    invariant parts.size == outcome_count
      and whole.value() == total_whole(panel[..at])
      and whole.value() > 0
    invariant every i in 0..outcome_count { parts[i].value() == total_parts(panel[..at], i) }

    (estimates, width) = exact_estimates(ranges)
    parts = add_fractions(parts, whole, estimates, width)
    whole = whole.mul_int(width)
  }

  (parts, whole.mul_int(panel.size))
}

// Adds two lists of fractions. The sums are parts of `a_whole * b_whole`.
fn add_fractions(a: [Integer], a_whole: Integer, b: [Int], b_whole: Int) -> List<Integer> {
  require a.size == b.size
  claim result.size == a.size
  claim result.sum(it => it.value())
    == a.sum(it => it.value()) * b_whole + b.sum() * a_whole.value()
  claim every i in 0..a.size {
    result[i].value() == a[i].value() * b_whole + b[i] * a_whole.value()
  }

  var sums = List<Integer>()
  for at in 0..a.size {
    invariant sums.size == at
    invariant sums.sum(it => it.value())
      == a[..at].sum(it => it.value()) * b_whole + b[..at].sum() * a_whole.value()
    invariant every i in 0..at {
      sums[i].value() == a[i].value() * b_whole + b[i] * a_whole.value()
    }

    sums.push(a[at].mul_int(b_whole).add(a_whole.mul_int(b[at])))
  }

  sums
}

// An average is no lower than everyone's low ends, and no higher than everyone's high ends.
proof fn lies_within_ranges(panel: [List<Range>], outcome: Size, least: Int, most: Int) {
  require every ranges in panel {
    outcome < ranges.size and can_total_100(ranges) and own_whole(ranges) > 0
  }

  claim total_whole(panel) > 0
  claim if panel.all(ranges => ranges[outcome].low >= least) { not is_below(panel, outcome, least) }
  claim if panel.all(ranges => ranges[outcome].high <= most) { not is_above(panel, outcome, most) }

  if panel.size > 0 {
    lies_within_ranges(panel[..panel.size - 1], outcome, least, most)
  }
}

// ## Disagreement

// The chances that separate the panel's lowest range for an outcome from its highest.
pub fn gap(ranges: [Range]) -> Range? {
  claim is_widest_gap(result, ranges)

  low = (try ranges.min_by(range => range.high)).high
  high = (try ranges.max_by(range => range.low)).low
  if low < high { Range { low, high } } else { none }
}

// ## What the claims above mean

// Whether each 0 is truly "<0.1%", and each 100% truly ">99.9%".
pub spec fn are_limits_true(odds: [Int], panel: [List<Range>]) -> Bool {
  every i, chance in odds {
    (if chance == 0 { is_below(panel, i, 1) }) and (if chance == 1_000 { is_above(panel, i, 999) })
  }
}

// Whether each is less than a tenth of a point from its unrounded average.
pub spec fn are_rounded_once(odds: [Int], panel: [List<Range>]) -> Bool {
  every i, chance in odds {
    is_above(panel, i, chance - 1) and is_below(panel, i, chance + 1)
  }
}

spec fn is_below(panel: [List<Range>], outcome: Int, chance: Int) -> Bool {
  total_parts(panel, outcome) < chance * panel.size * total_whole(panel)
}

spec fn is_above(panel: [List<Range>], outcome: Int, chance: Int) -> Bool {
  total_parts(panel, outcome) > chance * panel.size * total_whole(panel)
}

// The panel's estimates add up to `total_parts / total_whole`, as a/b + c/d is (ad + cb) / bd.
spec fn total_parts(panel: [List<Range>], outcome: Int) -> Int {
  last = panel.last() else return 0
  others = panel[..panel.size - 1]
  total_parts(others, outcome) * own_whole(last) + own_parts(last, outcome) * total_whole(others)
}

spec fn total_whole(panel: [List<Range>]) -> Int {
  last = panel.last() else return 1
  total_whole(panel[..panel.size - 1]) * own_whole(last)
}

// A scientist's estimate is `own_parts / own_whole`. All of hers are the same fraction of the way
// along their ranges, at the point where they total 100%.
spec fn own_parts(ranges: [Range], outcome: Int) -> Int {
  range = ranges.get(outcome) else return 0
  range.low * own_whole(ranges) + (1_000 - ranges.sum(it => it.low)) * (range.high - range.low)
}

spec fn own_whole(ranges: [Range]) -> Int { ranges.sum(it => it.high) - ranges.sum(it => it.low) }

pub spec fn is_widest_gap(candidate: Range?, ranges: [Range]) -> Bool {
  // There's no gap if every two scientists' ranges have a chance in common.
  found = candidate else return every a in ranges {
    every b in ranges { b.low <= a.high }
  }

  // Otherwise it's between two of them, and no two are further apart.
  (any a in ranges { a.high == found.low })
    and (any b in ranges { b.low == found.high })
    and (every a in ranges {
      every b in ranges { b.low - a.high <= found.high - found.low }
    })
}

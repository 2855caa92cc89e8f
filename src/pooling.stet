// Turning the panel's ranges into one set of odds, and finding where it disagrees.
import ../share/chances { Range, certain }
import ../share/coherence { can_total_100, least_total }
import ./rounding { apportion }

// Returns one chance from each of a scientist's ranges. They all lie the same fraction of the way
// from low to high, at the point where they total 100%.
pub fn best_estimates(ranges: [Range]) -> List<Int> {
  require can_total_100(ranges)

  // Nobody is counted as believing something that her own choices ruled out.
  claim result.sum() == 1_000 and coherence.lie_within(result, ranges)

  // Each is less than a tenth of a point from `spare / whole` of the way along its range.
  spec spare = 1_000 - ranges.sum(it => it.low)
  spec whole = ranges.sum(it => it.high) - ranges.sum(it => it.low)
  claim every i, range in ranges {
    -whole < (result[i] - range.low) * whole - spare * (range.high - range.low) < whole
  }

  extra = apportion(certain - least_total(ranges), widths(ranges))
  var estimates = List<Int>()
  for at, range in ranges {
    invariant estimates.sum() == least_total(ranges[..at]) + extra[..at].sum()
    invariant coherence.lie_within(estimates, ranges[..at])

    estimates.push(range.low + extra[at])
  }

  estimates
}

fn widths(ranges: [Range]) -> List<Int> {
  claim result.sum() == coherence.greatest_total(ranges) - least_total(ranges)

  ranges.map(range => range.width())
}

// Returns each outcome's average, given each scientist's best estimates.
pub fn average(panel: [List<Int>], outcome_count: Size) -> List<Int> {
  require not panel.is_empty()
  require every estimates in panel {
    estimates.size == outcome_count and estimates.sum() == certain and estimates.all(it => it >= 0)
  }

  claim result.size == outcome_count and result.sum() == 1_000

  // Everyone counts equally, and rounding moves no outcome by as much as a tenth of a point.
  claim every i in 0..outcome_count {
    -panel.size < result[i] * panel.size - panel.sum(estimates => estimates[i]) < panel.size
  }

  // It's never below everyone's estimate, or above everyone's.
  claim every i in 0..outcome_count {
    (any estimates in panel { estimates[i] <= result[i] })
      and (any estimates in panel { result[i] <= estimates[i] })
  }

  var totals = List.filled(outcome_count, 0)
  for at, estimates in panel {
    invariant totals.size == outcome_count and totals.sum() == at * certain
    invariant every i in 0..outcome_count {
      totals[i] >= 0 and totals[i] == panel[..at].sum(earlier => earlier[i])
    }

    totals = add_estimates(totals, estimates)
  }

  apportion(certain, totals)
}

fn add_estimates(a: [Int], b: [Int]) -> List<Int> {
  require a.size == b.size
  claim result.size == a.size and result.sum() == a.sum() + b.sum()
  claim every i in 0..a.size { result[i] == a[i] + b[i] }

  var sums = List<Int>()
  for at in 0..a.size {
    invariant sums.size == at and sums.sum() == a[..at].sum() + b[..at].sum()

    sums.push(a[at] + b[at])
  }

  sums
}

// The chances that separate the panel's lowest range for an outcome from its highest.
pub fn gap(ranges: [Range]) -> Range? {
  claim is_widest_gap(result, ranges)

  low = (try ranges.min_by(range => range.high)).high
  high = (try ranges.max_by(range => range.low)).low
  if low < high { Range { low, high } } else { none }
}

pub spec fn is_widest_gap(candidate: Range?, ranges: [Range]) -> Bool {
  // There's no gap if every two scientists' ranges have a chance in common.
  found = candidate else return every a in ranges {
    every b in ranges { b.low <= a.high }
  }

  // Otherwise it's between two of them, and no two are further apart.
  (any a in ranges { a.high == found.low })
    and (any b in ranges { b.low == found.high })
    and (every a in ranges {
      every b in ranges { b.low - a.high <= found.high - found.low }
    })
}

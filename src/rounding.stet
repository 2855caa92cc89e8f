// Rounding that keeps a total.

// Shares out `total` in proportion to `weights`. Each share is rounded down, and what's left over
// goes to those that lost the most by that, or to the earliest of them if they tie.
pub fn apportion(total: Size, weights: [Int]) -> List<Int> {
  require weights.sum() > 0 and every weight in weights { weight >= 0 }
  claim result.size == weights.size and result.sum() == total

  // Each share is less than 1 away from its exact value.
  claim every i in 0..weights.size {
    -weights.sum() < result[i] * weights.sum() - total * weights[i] < weights.sum()
  }

  whole = weights.sum()
  var shares = List<Int>(), owed = List<Int>()
  for at, weight in weights {
    invariant shares.size == at and owed.size == at and owed.sum() >= 0
    invariant shares.sum() * whole + owed.sum() == total * weights[..at].sum()
    invariant every i in 0..at {
      owed[i] == total * weights[i] - shares[i] * whole and 0 <= owed[i] < whole
    }

    shares.push(total * weight / whole)
    owed.push(total * weight % whole)
  }

  while shares.sum() < total {
    invariant shares.size == weights.size and owed.size == weights.size
    invariant shares.sum() <= total and owed.sum() == (total - shares.sum()) * whole
    invariant every i in 0..weights.size {
      owed[i] == total * weights[i] - shares[i] * whole and -whole < owed[i] < whole
    }

    next = most_owed(owed)
    shares[next] += 1
    owed[next] -= whole
  }

  shares
}

fn most_owed(owed: [Int]) -> Size {
  require owed.sum() > 0
  claim result < owed.size and owed[result] > 0

  var most: Size = 0
  for at, amount in owed {
    invariant most < owed.size and (owed[most] > 0 or owed[..at].sum() <= 0)

    if amount > owed[most] { most = at }
  }

  most
}

expect apportion(1_000, [1, 1, 1]) == [334, 333, 333]
expect apportion(10, [14, 0, 29, 57]) == [1, 0, 3, 6]
expect apportion(0, [5, 5]) == [0, 0]

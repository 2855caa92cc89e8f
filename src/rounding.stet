// Rounding that keeps a total. It's written twice, for speed. Every answer and every question is
// rounded, so `apportion` works in Ints, which is about four times as fast. `apportion_big` is for
// a panel's exact average, which outgrows even an i128. The test at the end keeps the two in step.
import big { Integer }

// Shares out `total` in proportion to `weights`. Each share is rounded down, and what's left over
// goes to those that lost the most by that, or to the earliest of them if they tie.
pub fn apportion(total: Size, weights: [Int]) -> List<Int> {
  require weights.sum() > 0 and every weight in weights { weight >= 0 }
  claim result.size == weights.size and result.sum() == total

  // Each share is less than 1 away from its exact value.
  claim every i in 0..weights.size {
    -weights.sum() < result[i] * weights.sum() - total * weights[i] < weights.sum()
  }

  whole = weights.sum()
  var shares = List<Int>(), owed = List<Int>()
  for at, weight in weights {
    invariant shares.size == at and owed.size == at and owed.sum() >= 0
    invariant shares.sum() * whole + owed.sum() == total * weights[..at].sum()
    invariant every i in 0..at {
      owed[i] == total * weights[i] - shares[i] * whole and 0 <= owed[i] < whole
    }

    shares.push(total * weight / whole)
    owed.push(total * weight % whole)
  }

  while shares.sum() < total {
    invariant shares.size == weights.size and owed.size == weights.size
    invariant shares.sum() <= total and owed.sum() == (total - shares.sum()) * whole
    invariant every i in 0..weights.size {
      owed[i] == total * weights[i] - shares[i] * whole and -whole < owed[i] < whole
    }

    next = most_owed(owed)
    shares[next] += 1
    owed[next] -= whole
  }

  shares
}

fn most_owed(owed: [Int]) -> Size {
  require owed.sum() > 0
  claim result < owed.size and owed[result] > 0

  var most: Size = 0
  for at, amount in owed {
    invariant most < owed.size and (owed[most] > 0 or owed[..at].sum() <= 0)

    if amount > owed[most] { most = at }
  }

  most
}

// The slow twin of `apportion`, for numbers that are too large for an Int. It's given the exact
// shares, as the fractions `parts[i] / whole`, which add up to `total`.
pub fn apportion_big(total: Size, parts: [Integer], whole: Integer) -> List<Int> {
  proved require whole.value() > 0 and parts.sum(it => it.value()) == total * whole.value()
  claim result.size == parts.size and result.sum() == total

  // Each share is less than 1 away from its exact value.
  claim every i in 0..parts.size {
    -whole.value() < result[i] * whole.value() - parts[i].value() < whole.value()
  }

  var shares = List<Int>(), owed = List<Integer>()
  for at, part in parts {
    invariant shares.size == at and owed.size == at and owed.sum(it => it.value()) >= 0
    invariant shares.sum() * whole.value() + owed.sum(it => it.value())
      == parts[..at].sum(it => it.value())
    invariant every i in 0..at {
      owed[i].value() == parts[i].value() - shares[i] * whole.value()
        and 0 <= owed[i].value() < whole.value()
    }

    division = part.div_rem_floor(whole) else panic("a fraction's whole isn't 0")
    shares.push(division.quotient.to_int() else panic("no share is over the total"))
    owed.push(division.remainder)
  }

  while shares.sum() < total {
    invariant owed.sum(it => it.value()) == (total - shares.sum()) * whole.value()
    invariant every i in 0..parts.size {
      owed[i].value() == parts[i].value() - shares[i] * whole.value()
        and -whole.value() < owed[i].value() < whole.value()
    }

    next = most_owed_big(owed)
    shares[next] += 1
    owed[next] = owed[next].sub(whole)
  }

  shares
}

// The same as `most_owed`, since an Integer has no operators.
fn most_owed_big(owed: [Integer]) -> Size {
  proved require owed.sum(it => it.value()) > 0
  claim result < owed.size and owed[result].value() > 0

  var most: Size = 0
  for at, amount in owed {
    invariant most < owed.size and (owed[most].value() > 0 or owed[..at].sum(it => it.value()) <= 0)

    if amount.compare(owed[most]) > 0 { most = at }
  }

  most
}

expect apportion(1_000, [1, 1, 1]) == [334, 333, 333]
expect apportion(10, [14, 0, 29, 57]) == [1, 0, 3, 6]
expect apportion(0, [5, 5]) == [0, 0]

test "fractions are rounded as shares are" (total: u16, first: u8, others: List<u8>) {
  weights = [Int(first) + 1] + others.map(it => Int(it))
  parts = weights.map(it => Integer.from_int(it * total))
  expect apportion_big(total, parts, Integer.from_int(weights.sum())) == apportion(total, weights)
}

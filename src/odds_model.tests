// The pooled odds against a plain model of NOTES.md, on panels that find most outcomes rare.
import random
import ../share/chances { Chance, Range }
import ./pooling { honest_ranges }
import ./results { odds_of }

// Hands out the tenths one at a time, each to whichever outcome is furthest short of its share.
fn rounded(parts: [i128], whole: i128) -> List<Int> {
  var odds = parts.map(it => Int(it / whole))
  while odds.sum() < 1_000 {
    short = List.filled_by(parts.size, i => parts[i] - odds[i] * whole)
    odds[short.find(short.max() else never) else never] += 1
  }

  odds
}

fn total_width(ranges: [Range]) -> Int { ranges.sum(it => it.high - it.low) }

fn totals(rows: [List<i128>]) -> List<i128> {
  List.filled_by(rows[0].size, i => rows.sum(row => row[i]))
}

// Returns whether the odds had to be rounded just once.
fn compare_with_model(panel: [List<Range>]) -> Bool {
  // Each exact estimate is a whole number of parts, if a tenth has this many.
  var tenth: i128 = 1
  for ranges in panel { tenth *= total_width(ranges) }

  exact = panel.map(ranges => {
    along = tenth * (1_000 - ranges.sum(it => it.low)) / total_width(ranges)
    ranges.map(it => tenth * it.low + along * (it.high - it.low))
  })

  (parts, whole) = (totals(exact), tenth * panel.size)
  twice = rounded(totals(exact.map(row => rounded(row, tenth).map(it => i128(it)))), panel.size)
  odds = odds_of(panel)
  expect odds.sum() == 1_000 and not has_false_limit(odds, parts, whole)

  is_mended = has_false_limit(twice, parts, whole)
  expect odds == if is_mended { rounded(parts, whole) } else { twice }
  is_mended
}

fn has_false_limit(odds: [Int], parts: [i128], whole: i128) -> Bool {
  for i, chance in odds {
    if chance == 0 and parts[i] >= whole { return true }
    if chance == 1_000 and parts[i] <= 999 * whole { return true }
  }

  false
}

// Each scientist's beliefs are given by where they cut the scale.
fn pooled(panel: [List<Chance>]) -> List<Int> { odds_of(panel.map(cuts => honest_ranges(cuts))) }

test "an average of exactly 0.1% isn't under it" {
  // Rounded twice, these are 99.9%, 0.1% and 0.
  expect pooled([[998, 999], [998, 999], [1_000, 1_000]]) == [998, 1, 1]
}

test "a false “>99.9%” is mended though each “<0.1%” is true, and the earlier outcome wins a tie" {
  // The rare ones both average two thirds of a tenth.
  expect pooled([[1_000, 1_000], [998, 999], [1_000, 1_000]]) == [999, 1, 0]
}

test "true limits stay, even where rounding once would give others" {
  // These average 99.925% and 0.075%.
  expect pooled([[1_000], [999]]) == [1_000, 0]
}

test "a panel of hundreds is averaged exactly" {
  three: List<List<Chance>> = [[670, 940, 1_000], [640, 983, 998], [620, 940, 1_000]]
  expect pooled(List.filled_by(each(3, 300), i => three[i % 3])) == [644, 310, 45, 1]
}

// The first `common` outcomes may be quite likely. She gives each other one 0.1–0.3% with a chance
// of one in `rarity`, or else 0–0.1%, and the last has what's left.
fn random_ranges(
  edit rng: random.Rng,
  outcome_count: Int,
  common: Int,
  rarity: Int,
) -> List<Range> {
  var cuts = List<Chance>(), reached = 0
  for i in 0..outcome_count - 1 {
    reached += if i < common { rng.below(500) } else { Int(rng.below(rarity) == 0) }
    cuts.push(reached)
  }

  honest_ranges(cuts)
}

// Under 1% of even these panels would have a false limit, so this draws until it has met a few.
test "a limit is always true, and only a false one changes the odds" (seed: u32) {
  set_time_limit(2m)
  var rng = random.new(seed), mended = 0
  while mended < 3 {
    (outcome_count, common, rarity) = (2 + rng.below(7), rng.below(3), 2 + rng.below(3))
    panel =
      List.filled_by(1 + rng.below(8), _ => random_ranges(edit rng, outcome_count, common, rarity))
    mended += Int(compare_with_model(panel))
  }
}

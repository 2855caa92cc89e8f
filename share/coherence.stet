// Whether a scientist's ranges fit together. Exactly one outcome will happen, so their chances have
// to be able to total 100%.
import ./bets
import ./chances { Range, certain }

pub fn least_total(ranges: [Range]) -> Int { ranges.sum(range => range.low) }
pub fn greatest_total(ranges: [Range]) -> Int { ranges.sum(range => range.high) }

// `allows_any_fit` proves that this is never too strict. Whenever it's true,
// `pooling.best_estimates` finds chances that do total 100%.
pub fn can_total_100(ranges: [Range]) -> Bool {
  // The rules and the code both call this, so only this claim would notice if it were loosened.
  claim result == (ranges.sum(it => it.low) <= 1_000 and ranges.sum(it => it.high) >= 1_000)

  least_total(ranges) <= certain <= greatest_total(ranges)
}

// `too_high` has the least that the ranges can total, and `too_low` the most.
pub type Verdict = too_high(Int) | too_low(Int) | unfinished | ready

// More bets only narrow the ranges, and so can't cure a contradiction. That's why one is pointed
// out at once, even while there are bets left.
pub fn verdict(ranges: [Range]) -> Verdict {
  claim (result is :ready)
    == (can_total_100(ranges) and every range in ranges { bets.is_settled(range) })
  claim (result is :too_high(_) | :too_low(_)) == (not can_total_100(ranges))

  // The total that she's told is her own, and is on the side of 100% that she's told it is.
  claim if result is :too_high(total) { total == ranges.sum(it => it.low) and total > 1_000 }
  claim if result is :too_low(total) { total == ranges.sum(it => it.high) and total < 1_000 }

  (least, greatest) = (least_total(ranges), greatest_total(ranges))
  if least > certain { return :too_high(least) }
  if greatest < certain { return :too_low(greatest) }
  if ranges.all(range => bets.is_settled(range)) { :ready } else { :unfinished }
}

// Returns why an answer can't be submitted, or none if it can.
pub fn Verdict.objection(self) -> Text? {
  claim (result is none) == (self is :ready)

  match self {
    :too_high(least) => "Your ranges total at least {chances.percent(least)}, which is over 100%."
    :too_low(most) => "Your ranges total at most {chances.percent(most)}, which is short of 100%."
    :unfinished => "You still have bets to make."
    :ready => none
  }
}

// Returns the least and the most that the other outcomes leave for this one, or none if they're
// over 100% by themselves.
pub fn room_for(ranges: [Range], outcome: Size) -> (Int, Int)? {
  spec others = ranges[..outcome] + ranges[outcome + 1..]
  claim (result is none) == (others.sum(it => it.low) > 1_000)
  claim if result is some(room) {
    room.0 == max(1_000 - others.sum(it => it.high), 0)
      and room.1 == 1_000 - others.sum(it => it.low)
      and 0 <= room.0 <= room.1 <= 1_000
  }

  own = ranges[outcome]
  least = certain - (greatest_total(ranges) - own.high)
  most = certain - (least_total(ranges) - own.low)
  if most < 0 { none } else { (max(least, 0), most) }
}

// The room never misleads her. Redoing just this outcome ends the contradiction if its new range
// reaches the room, and otherwise it doesn't.
pub proof fn room_is_the_cure(ranges: [Range], outcome: Size, redone: Range) {
  require outcome < ranges.size

  spec after = ranges.with_item_at(outcome, redone)
  claim (after.sum(it => it.low) <= 1_000 <= after.sum(it => it.high))
    == (room_for(ranges, outcome) is some((least, most))
      and least <= redone.high
      and redone.low <= most)
}

pub spec fn lie_within(values: [Int], ranges: [Range]) -> Bool {
  values.size == ranges.size
    and every i in 0..ranges.size { ranges[i].low <= values[i] <= ranges[i].high }
}

// If some chances within the ranges total 100%, she isn't told of a contradiction.
pub proof fn allows_any_fit(values: [Int], ranges: [Range]) {
  require lie_within(values, ranges)
  claim least_total(ranges) <= values.sum() <= greatest_total(ranges)
  claim if values.sum() == 1_000 { can_total_100(ranges) }

  if ranges.size > 0 { allows_any_fit(values[1..], ranges[1..]) }
}

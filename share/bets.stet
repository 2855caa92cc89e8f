// The bets that narrow a range. Each offers the same prize two ways: if the outcome happens, or if
// a lottery with known odds is won. Whichever the scientist picks, she thinks at least as likely.
import ./chances { Chance, Range, full_range }

pub type Choice = outcome | lottery

// `lottery` is the chance of winning the lottery that was offered.
pub data Bet { lottery: Chance, choice: Choice }

// These are round numbers that crowd toward the ends, where 0.1% and 3% are very different
// forecasts. They cut the scale into 32 ranges, so halving them takes five bets.
const lotteries: List<Chance> = [
  1, 3, 10, 20, 30, 50, 70, 100, 150, 200, 250, 300, 350, 400, 450, 500,
  550, 600, 650, 700, 750, 800, 850, 900, 930, 950, 970, 980, 990, 997, 999,
]

pub const bets_per_outcome = 5

// Returns the odds to offer next, or none if the range is as narrow as it gets.
pub fn next_lottery(range: Range) -> Chance? {
  claim if result is some(lottery) { range.low < lottery < range.high }

  inside = lotteries.filter(lottery => range.low < lottery < range.high)
  inside.get(inside.size / 2)
}

pub fn is_settled(range: Range) -> Bool { next_lottery(range) is none }

// Returns the range after a choice, or none if there was no bet left.
pub fn narrowed(range: Range, choice: Choice) -> Range? {
  claim (result is none) == is_settled(range)

  // Every choice narrows the range, and never lets back in what an earlier one ruled out.
  claim if result is some(after) {
    after.width() < range.width() and range.low <= after.low and after.high <= range.high
  }

  // Backing the outcome rules out only the chances below the lottery's, and backing the lottery
  // only those above.
  claim if result is some(after) {
    match choice {
      :outcome => next_lottery(range) == after.low and after.high == range.high
      :lottery => after.low == range.low and next_lottery(range) == after.high
    }
  }

  lottery = try next_lottery(range)
  match choice {
    :outcome => Range { low: lottery, high: range.high }
    :lottery => Range { low: range.low, high: lottery }
  }
}

// Only one run of choices leads to each range, so they're worked out again and not saved.
pub fn behind(range: Range) -> List<Bet> {
  var made = List<Bet>(), reached = full_range
  while reached != range {
    lottery = next_lottery(reached) else break
    choice: Choice = if range.low >= lottery { :outcome } else { :lottery }
    made.push(Bet { lottery, choice })
    reached = narrowed(reached, choice) else panic("there was a lottery to offer")
  }

  made
}

// Returns the range as it was before the last choice.
pub fn undone(range: Range) -> Range {
  var made = behind(range), reached = full_range
  _ = made.pop()
  for bet in made {
    reached = narrowed(reached, bet.choice) else panic("this bet was made before")
  }

  reached
}

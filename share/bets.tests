// The choice of someone who believes that the outcome has this chance.
pub fn honest_choice(belief: Int, lottery: Chance) -> Choice {
  if belief >= lottery { :outcome } else { :lottery }
}

test "five honest choices close in on any belief, to within five points" {
  for belief in 0..=1_000 {
    var range = full_range
    for _ in 0..bets_per_outcome {
      lottery = next_lottery(range) else panic("the bets ran out early")
      range = narrowed(range, honest_choice(belief, lottery)) else never
    }

    expect is_settled(range) and range.low <= belief <= range.high and range.width() <= 50
  }
}

test "the choices can be read back from the range, and undone one by one" (choices: List<Choice>) {
  var range = full_range, made = List<Bet>()
  for choice in choices {
    after = narrowed(range, choice) else break
    made.push(Bet { lottery: next_lottery(range) else never, choice })
    expect behind(after) == made and undone(after) == range
    range = after
  }
}

test "a rare outcome is offered ever longer odds" {
  expect behind(Range { low: 0, high: 1 }).map(bet => bet.lottery) == [500, 100, 20, 3, 1]
}

test "there's nothing to undo before the first choice" {
  expect behind(full_range).is_empty() and undone(full_range) == full_range
}

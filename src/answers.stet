// A scientist's own answer: her bets, and submitting it. Each mutation takes the ranges that she
// saw, so that a tab that's out of date can't answer a bet that it never showed.
import calls { Seen }
import server/backend { User }
import server/private_rows { Private }
import ../share/bets { Choice }
import ../share/chances { Range, full_range }
import ../share/coherence
import ./access
import ./state { Answer, Seat, State }

pub type Reasoning = state.Reasoning

pub data OwnAnswer { ranges: List<Range>, reasoning: Text }

export query mine(user: User, db: State, id: Text) -> OwnAnswer {
  answer = access.own_answer(db, user, id)
  OwnAnswer { ranges: answer.ranges, reasoning: answer.reasoning }
}

export mutation choose(
  user: User,
  edit db: State,
  id: Text,
  outcome: Int,
  seen: Seen<Range>,
  choice: Choice,
) {
  change_range(user, edit db, id, outcome, seen, :choose(choice))
}

// Takes back her last choice for this outcome.
export mutation undo(user: User, edit db: State, id: Text, outcome: Int, seen: Seen<Range>) {
  change_range(user, edit db, id, outcome, seen, :undo)
}

// Starts this outcome's bets again.
export mutation redo(user: User, edit db: State, id: Text, outcome: Int, seen: Seen<Range>) {
  change_range(user, edit db, id, outcome, seen, :redo)
}

export mutation submit(
  user: User,
  edit db: State,
  id: Text,
  seen: Seen<List<Range>>,
  reasoning: Reasoning,
) {
  ranges = access.answer_to_change(db, user, id).ranges
  seen.check_unchanged(ranges, message: changed_elsewhere)
  if coherence.verdict(ranges).objection() is some(reason) { fail calls.invalid(reason) }
  db.answers.put((id, user.id), Private(user.id, Answer { ranges, reasoning }))
  db.seats.put((id, user.id), Seat { has_submitted: true })
}

const changed_elsewhere = "You've changed your bets in another window. Please look again."

type Step = choose(Choice) | undo | redo

fn change_range(user: User, edit db: State, id: Str, outcome: Int, seen: Seen<Range>, step: Step) {
  var answer = access.answer_to_change(db, user, id)
  range = answer.ranges.get(outcome) else fail calls.not_found("There's no such outcome.")
  seen.check_unchanged(range, message: changed_elsewhere)
  answer.ranges[outcome] = match step {
    :choose(choice) =>
      bets.narrowed(range, choice) else fail calls.invalid("This outcome has no bets left.")
    :undo => bets.undone(range)
    :redo => full_range
  }

  db.answers.put((id, user.id), Private(user.id, answer))
}

// A scientist's own answer: her bets, and submitting it. Each mutation takes the ranges that she
// saw, so that a tab that's out of date can't answer a bet that it never showed.
import calls { Seen }
import server/backend { User }
import server/private_rows { Private }
import ../share/bets { Choice }
import ../share/chances { Range, full_range }
import ../share/coherence
import ../share/wording { Outcome }
import ./access
import ./rounds
import ./state { Answer, Seat, State }

pub type Reasoning = state.Reasoning

// `keepable` has her last round's ranges in this round's order, if she may keep them.
pub data OwnAnswer { ranges: List<Range>, reasoning: Text, keepable: List<Range>? }

export query mine(user: User, db: State, id: Text) -> OwnAnswer {
  claim succeeds == access.is_shown_to(db, user, id)
  claim if succeeds { result.ranges == ranges_of(db, user, id) }
  claim if succeeds { (result.keepable is not none) == may_keep(db, user, id) }
  claim if succeeds and result.keepable is some(ranges) {
    rounds.last_ranges(db, user, id) == ranges
  }

  answer = access.own_answer(db, user, id)
  keepable = some(rounds.ranges_to_keep(db, user, id)) catch _ { none }
  OwnAnswer { ranges: answer.ranges, reasoning: answer.reasoning, keepable }
}

export mutation choose(
  user: User,
  edit db: State,
  id: Text,
  outcome: Int,
  seen: Seen<Range>,
  choice: Choice,
) {
  claim succeeds
    == (is_current(old db, user, id, outcome, seen) and not bets.is_settled(seen.value))
  claim if succeeds {
    bets.narrowed(seen.value, choice) is some(range) and saves(old db, db, user, id, outcome, range)
  }

  // Whatever the bets are, no choice lets back in a chance that she had ruled out, or is wasted.
  claim if succeeds {
    (was, now) = (ranges_of(old db, user, id)[outcome], ranges_of(db, user, id)[outcome])
    was.low <= now.low and now.high <= was.high and now != was
  }

  change_range(user, edit db, id, outcome, seen, :choose(choice))
}

// Takes back her last choice for this outcome.
export mutation undo(user: User, edit db: State, id: Text, outcome: Int, seen: Seen<Range>) {
  claim succeeds == is_current(old db, user, id, outcome, seen)
  claim if succeeds {
    saves(old db, db, user, id, outcome, bets.undone(seen.value))
  }

  change_range(user, edit db, id, outcome, seen, :undo)
}

// Starts this outcome's bets again.
export mutation redo(user: User, edit db: State, id: Text, outcome: Int, seen: Seen<Range>) {
  claim succeeds == is_current(old db, user, id, outcome, seen)
  claim if succeeds {
    saves(old db, db, user, id, outcome, Range { low: 0, high: 1_000 })
  }

  change_range(user, edit db, id, outcome, seen, :redo)
}

export mutation submit(
  user: User,
  edit db: State,
  id: Text,
  seen: Seen<List<Range>>,
  reasoning: Reasoning,
) {
  claim succeeds
    == (may_answer(old db, user, id)
      and ranges_of(old db, user, id) == seen.value
      and coherence.verdict(seen.value) is :ready)
  claim if succeeds {
    submits(old db, db, user, id, Answer { ranges: seen.value, reasoning })
  }

  // secrecy.stet only covers the table of answers, so nothing that she says may go in another.
  claim identical(db, State { ..old db, answers: db.answers, seats: db.seats })

  ranges = access.answer_to_change(db, user, id).ranges
  seen.check_unchanged(ranges, message: changed_elsewhere)
  if coherence.verdict(ranges).objection() is some(reason) { fail calls.invalid(reason) }
  save_submission(user, edit db, id, Answer { ranges, reasoning })
}

// Submits her last round's ranges in place of `seen`, which are the bets that she has made in this
// one. It's saved as any other submission is, so nothing can mark it as kept.
export mutation keep(
  user: User,
  edit db: State,
  id: Text,
  seen: Seen<List<Range>>,
  reasoning: Reasoning,
) {
  claim succeeds == (may_keep(old db, user, id) and ranges_of(old db, user, id) == seen.value)
  claim if succeeds {
    rounds.last_ranges(old db, user, id) is some(ranges)
      and submits(old db, db, user, id, Answer { ranges, reasoning })
  }

  claim identical(db, State { ..old db, answers: db.answers, seats: db.seats })

  // However outcomes are matched, no range is put in her mouth that she didn't submit for that one.
  claim if succeeds {
    db.questions.row(id) is some(asked) and every i, outcome in asked.wording.outcomes {
      asked.earlier_id is some(earlier_id)
        and ranges_of(db, user, id).get(i) is some(range)
        and stood_behind(old db, user, earlier_id, outcome, range)
    }
  }

  // Nor is she counted for a view that she has moved on from, however many rounds ago that was.
  claim if succeeds and db.questions.row(id)?.earlier_id is some(earlier_id) {
    every later_id: Text {
      if rounds.is_later_round(old db.questions, old db.seats, later_id, earlier_id) {
        (old db.seats).row((later_id, user.id))?.has_submitted != true
      }
    }
  }

  seen.check_unchanged(access.answer_to_change(db, user, id).ranges, message: changed_elsewhere)
  ranges = rounds.ranges_to_keep(db, user, id)
  save_submission(user, edit db, id, Answer { ranges, reasoning })
}

fn save_submission(user: User, edit db: State, id: Str, answer: Answer) {
  db.answers.put((id, user.id), Private(user.id, answer))
  db.seats.put((id, user.id), Seat { has_submitted: true })
}

const changed_elsewhere = "You've changed your bets in another window. Please look again."

type Step = choose(Choice) | undo | redo

fn change_range(user: User, edit db: State, id: Str, outcome: Int, seen: Seen<Range>, step: Step) {
  var answer = access.answer_to_change(db, user, id)
  range = answer.ranges.get(outcome) else fail calls.not_found("There's no such outcome.")
  seen.check_unchanged(range, message: changed_elsewhere)
  answer.ranges[outcome] = match step {
    :choose(choice) =>
      bets.narrowed(range, choice) else fail calls.invalid("This outcome has no bets left.")
    :undo => bets.undone(range)
    :redo => full_range
  }

  db.answers.put((id, user.id), Private(user.id, answer))
}

// ## What the claims above mean

// Her saved ranges. Until her first choice, each is 0–100%.
spec fn ranges_of(db: State, user: User, id: Text) -> [Range] {
  if access.saved_answer(db, user, id) is some(answer) { return answer.ranges }
  question = db.questions.row(id) else return []
  question.wording.outcomes.map(_ => Range { low: 0, high: 1_000 })
}

spec fn may_answer(db: State, user: User, id: Text) -> Bool {
  db.questions.row(id)?.stage == :open and db.seats.row((id, user.id))?.has_submitted == false
}

// Whether she may answer, and the range that she saw is the one that's saved.
spec fn is_current(db: State, user: User, id: Text, outcome: Int, seen: Seen<Range>) -> Bool {
  may_answer(db, user, id) and ranges_of(db, user, id).get(outcome) == seen.value
}

// Whether her range for this outcome is now `range`, with nothing else changed in any table.
spec fn saves(
  before: State,
  after: State,
  user: User,
  id: Text,
  outcome: Int,
  range: Range,
) -> Bool {
  ranges_of(after, user, id) == ranges_of(before, user, id).with_item_at(outcome, range)
    and after.answers.differs_only_at(before.answers, (id, user.id))
    and identical(after, State { ..before, answers: after.answers })
}

// Whether she has now submitted `answer`, with no other answer or seat changed. `submit` and `keep`
// both claim this, so what's saved is the same whichever of them saved it.
spec fn submits(before: State, after: State, user: User, id: Text, answer: Answer) -> Bool {
  after.answers.row((id, user.id)) == Private(user.id, answer)
    and after.seats.row((id, user.id)) == Seat { has_submitted: true }
    and after.answers.differs_only_at(before.answers, (id, user.id))
    and after.seats.differs_only_at(before.seats, (id, user.id))
}

// The conditions of `rounds.ranges_to_keep` are said again, so that a slip in either is noticed.
spec fn may_keep(db: State, user: User, id: Text) -> Bool {
  ranges = rounds.last_ranges(db, user, id) else return false
  may_answer(db, user, id)
    and not rounds.has_replaced_last_answer(db.questions, db.seats, user, id)
    and coherence.verdict(ranges) is :ready
}

// Whether she submitted `range` in that round, for an outcome with these words.
spec fn stood_behind(
  db: State,
  user: User,
  earlier_id: Text,
  outcome: Outcome,
  range: Range,
) -> Bool {
  earlier = db.questions.row(earlier_id) else return false
  stored = db.answers.row((earlier_id, user.id)) else return false
  answer = stored.read(private_rows.read_as(user.id)) else return false
  if db.seats.row((earlier_id, user.id))?.has_submitted != true { return false }
  any i, it in earlier.wording.outcomes {
    it.name == outcome.name
      and it.definition == outcome.definition
      and answer.ranges.get(i) == range
  }
}

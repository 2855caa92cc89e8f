// The rules for rounds: what a new one takes from its last round, and which are a round's later
// ones. The page needs to know whether an outcome is unchanged too, so that's
// `Wording.position_of_same`.
//
// The round that "Last round" links to is always called `earlier_id`, as it is in a saved Question.
import calls
import server/backend { User }
import ../share/chances { Range }
import ../share/coherence
import ../share/wording { Outcome }
import ./access
import ./state { Branch, Question, Questions, Seats, State, is_called_off }

// ## Keeping an answer

// Returns her last round's ranges if she may keep them, and otherwise fails with the reason. Both
// the offer and the request go by this.
pub fn ranges_to_keep(db: State, user: User, id: Str) -> List<Range> {
  _ = access.question_to_answer(db, user, id)
  ranges = last_ranges(db, user, id) else fail calls.forbidden(nothing_to_keep)
  if has_replaced_last_answer(db.questions, db.seats, user, id) {
    fail calls.forbidden("You've since submitted in a later round, so you can't keep that answer.")
  }

  // If this round has dropped an outcome, the rest may fall short of 100%.
  if coherence.verdict(ranges).objection() is some(reason) { fail calls.invalid(reason) }
  ranges
}

// There's one message, since a newcomer mustn't learn how the last round was worded.
const nothing_to_keep =
  "You can only keep an answer that you submitted in the last round, to the same outcomes."

// Returns the ranges that she submitted in the last round, in the order of this round's outcomes.
// It's none if she didn't submit there, or if any of these outcomes is a different bet.
pub fn last_ranges(db: State, user: User, id: Str) -> List<Range>? {
  claim (result is not none)
    == (db.questions.row(id) is some(found) and every outcome in found.wording.outcomes {
      last_range(db, user, found, outcome) is not none
    })

  claim if result is some(kept) {
    db.questions.row(id) is some(found)
      and kept.size == found.wording.outcomes.size
      and every i, range in kept {
        last_range(db, user, found, found.wording.outcomes[i]) == range
      }
  }

  asked = try db.questions.get(id)
  earlier_id = try asked.earlier_id
  if db.seats.get((earlier_id, user.id))?.has_submitted != true { return none }
  earlier = db.questions.get(earlier_id) else panic("a closed question is never deleted")
  answer = try access.saved_answer(db, user, earlier_id)
  var ranges = List<Range>()
  for at, outcome in asked.wording.outcomes {
    invariant ranges.size == at and every i, range in ranges {
      last_range(db, user, asked, asked.wording.outcomes[i]) == range
    }

    ranges.push(answer.ranges[try earlier.wording.position_of_same(asked.wording, outcome)])
  }

  ranges
}

// Whether she has submitted in any later round of this question's last round.
pub fn has_replaced_last_answer(saved: Questions, seats: Seats, user: User, id: Str) -> Bool {
  claim result
    == (saved.row(id)?.earlier_id is some(earlier_id) and any later_id: Text {
      is_later_round(saved, seats, later_id, earlier_id)
        and seats.row((later_id, user.id))?.has_submitted == true
    })

  earlier_id = saved.get(id)?.earlier_id else return false
  later_ids(saved, seats, earlier_id).any(it => seats.get((it, user.id))?.has_submitted == true)
}

// ## Repeating a follow-up

// Returns the same outcome's follow-up in the last round, if that closed with odds.
pub fn last_follow_up_id(db: State, parent: Question, outcome: Int) -> Text? {
  earlier_id = try parent.earlier_id
  earlier = db.questions.get(earlier_id) else panic("a closed question is never deleted")
  position = try earlier.wording.position_of_same(parent.wording, parent.wording.outcomes[outcome])
  id = try db.follow_up_id(Branch { question_id: earlier_id, outcome: position })
  if db.questions.get(id)?.stage == :closed and not db.is_called_off(id) { id } else { none }
}

// ## Later rounds
//
// `origin_id` is the round whose later ones are sought. Any closed round can be asked again, so
// they may branch.

// For secrecy.stet to be proved, these functions aren't given the answers.
pub fn later_ids(saved: Questions, seats: Seats, origin_id: Str) -> List<Text> {
  claim every id: Text {
    result.has(id) == is_later_round(saved, seats, id, origin_id)
  }

  origin = saved.get(origin_id) else return []
  asked_from(saved, origin_id).filter(id => {
    saved.get(id) is some(later)
      and later.wording.has_same_subject(origin.wording)
      and not is_called_off(saved, seats, id)
  })
}

// Returns the later round that was drafted last, since an id sorts after earlier ones.
pub fn newest_id(saved: Questions, seats: Seats, origin_id: Str) -> Text? {
  claim (result is none) == every id: Text { not is_later_round(saved, seats, id, origin_id) }
  claim if result is some(id) { is_later_round(saved, seats, id, origin_id) }

  later_ids(saved, seats, origin_id).max()
}

// A round's last round had closed before it was drafted, so this never comes to one twice.
fn asked_from(saved: Questions, origin_id: Str) -> List<Text> {
  claim every id: Text { result.has(id) == descends(saved, id, origin_id) }

  var found = next_ids(saved, origin_id), done = 0
  while done < found.size {
    invariant 0 <= done <= found.size and every id in found { descends(saved, id, origin_id) }
    invariant every id: Text {
      if saved.row(id)?.earlier_id is some(earlier_id) {
        if earlier_id == origin_id or found[..done].has(earlier_id) { found.has(id) }
      }
    }

    next = next_ids(saved, found[done])
    prove every id in next { descends(saved, id, origin_id) } by {
      one_more(saved, id, found[done], origin_id)
    }

    found.append(next)
    done += 1
  }

  prove every id: Text, between: Rounds {
    if is_asked_from(saved, id, origin_id, between.count) { found.has(id) }
  } by {
    misses_none(saved, origin_id, found, id, between.count)
  }

  found
}

// This only shows the prover which count to try.
proof fn is_witness(saved: Questions, id: Text, origin_id: Text, between: Rounds) {
  claim if is_asked_from(saved, id, origin_id, between.count) { descends(saved, id, origin_id) }
}

// A round descends from all that its last round does.
proof fn one_more(saved: Questions, id: Text, earlier_id: Text, origin_id: Text) {
  require saved.row(id)?.earlier_id == earlier_id and descends(saved, earlier_id, origin_id)
  claim descends(saved, id, origin_id)

  prove every between: Rounds {
    if is_asked_from(saved, earlier_id, origin_id, between.count) { descends(saved, id, origin_id) }
  } by {
    is_witness(saved, id, origin_id, Rounds { count: max(between.count, 0) + 1 })
  }
}

// A list that has the next rounds of that round, and of each of its own, has them at every depth.
proof fn misses_none(saved: Questions, origin_id: Text, found: [Text], id: Text, between: Int) {
  require every next_id: Text {
    if saved.row(next_id)?.earlier_id is some(earlier_id) {
      if earlier_id == origin_id or found.has(earlier_id) { found.has(next_id) }
    }
  }

  claim if is_asked_from(saved, id, origin_id, between) { found.has(id) }
  decreases between

  if between > 0 and saved.row(id)?.earlier_id is some(earlier_id) {
    misses_none(saved, origin_id, found, earlier_id, between - 1)
  }
}

fn next_ids(saved: Questions, origin_id: Str) -> List<Text> {
  // This is about the rows themselves, so that a slip in the index is noticed.
  claim every id: Text { result.has(id) == (saved.row(id)?.earlier_id == origin_id) }

  saved.all_with_key(it => it.earlier_id, origin_id).keys()
}

// ## What the claims above mean

// The rule for an unchanged outcome is said again from NOTES.md, so that a slip in either is
// noticed.
spec fn last_range(db: State, user: User, asked: Question, outcome: Outcome) -> Range? {
  earlier_id = try asked.earlier_id
  then = (try db.questions.row(earlier_id)).wording
  if db.seats.row((earlier_id, user.id))?.has_submitted != true { return none }
  if then.volcano != asked.wording.volcano or then.title != asked.wording.title { return none }
  position = then.outcomes.find_where(it => {
    it.name == outcome.name and it.definition == outcome.definition
  })

  (try access.saved_answer(db, user, earlier_id)).ranges.get(try position)
}

// Whether it was asked again from that round, directly or through others, has its volcano and
// title, and wasn't called off.
pub spec fn is_later_round(saved: Questions, seats: Seats, id: Text, origin_id: Text) -> Bool {
  later = saved.row(id) else return false
  origin = saved.row(origin_id) else return false
  descends(saved, id, origin_id)
    and later.wording.volcano == origin.wording.volcano
    and later.wording.title == origin.wording.title
    and not is_called_off(saved, seats, id)
}

// A proof's own record, so that its count has no limit.
spec data Rounds { count: Int }

spec fn descends(saved: Questions, id: Text, origin_id: Text) -> Bool {
  any between: Rounds { is_asked_from(saved, id, origin_id, between.count) }
}

// Whether its "Last round" links lead to that round, with this many others between them.
spec fn is_asked_from(saved: Questions, id: Text, origin_id: Text, between: Int) -> Bool {
  earlier_id = saved.row(id)?.earlier_id else return false
  if between <= 0 {
    earlier_id == origin_id
  } else {
    is_asked_from(saved, earlier_id, origin_id, between - 1)
  }
}

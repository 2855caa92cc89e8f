// Proofs that a sealed answer makes no difference to anything that someone else is sent. Each asks
// a query, swaps the answer for any other, and asks again. Nothing calls these, but `stet prove`
// proves them. When you add a query about questions, add one for it here.
import server/backend { User }
import server/private_rows { Private }
import ./answers
import ./questions
import ./results
import ./roles { Role }
import ./state { Answer, SeatKey, State }
import ./trees

// An answer is sealed until its question closes, and for good if it wasn't submitted by then. It's
// also sealed from a scientist who isn't on that panel, even if she's on one of its follow-ups'.
fn is_sealed_from(db: State, user: User, key: SeatKey) -> Bool {
  is_outsider = user.role < Role.facilitator.rank() and not db.seats.has((key.0, user.id))
  key.1 != user.id
    and (is_outsider
      or db.questions.get(key.0)?.stage != :closed
      or db.seats.get(key)?.has_submitted != true)
}

pub fn list_keeps_secret(edit db: State, user: User, key: SeatKey, other: Answer) -> ProofOnly<Bool>
    fails nothing {
  claim result

  if not is_sealed_from(db, user, key) { return proof_only(true) }
  before = reply(() => questions.list(user, db))
  db.answers.put(key, Private(key.1, other))
  after = reply(() => questions.list(user, db))
  proof_only(identical(before, after))
}

pub fn details_keep_secret(
  edit db: State,
  user: User,
  id: Text,
  key: SeatKey,
  other: Answer,
) -> ProofOnly<Bool> fails nothing {
  claim result

  if not is_sealed_from(db, user, key) { return proof_only(true) }
  before = reply(() => questions.details(user, db, id))
  db.answers.put(key, Private(key.1, other))
  after = reply(() => questions.details(user, db, id))
  proof_only(identical(before, after))
}

pub fn own_answer_keeps_secret(
  edit db: State,
  user: User,
  id: Text,
  key: SeatKey,
  other: Answer,
) -> ProofOnly<Bool> fails nothing {
  claim result

  if not is_sealed_from(db, user, key) { return proof_only(true) }
  before = reply(() => answers.mine(user, db, id))
  db.answers.put(key, Private(key.1, other))
  after = reply(() => answers.mine(user, db, id))
  proof_only(identical(before, after))
}

pub fn results_keep_secret(
  edit db: State,
  user: User,
  id: Text,
  key: SeatKey,
  other: Answer,
) -> ProofOnly<Bool> fails nothing {
  claim result

  if not is_sealed_from(db, user, key) { return proof_only(true) }
  before = reply(() => results.pooled(user, db, id))
  db.answers.put(key, Private(key.1, other))
  after = reply(() => results.pooled(user, db, id))
  proof_only(identical(before, after))
}

pub fn overall_odds_keep_secret(
  edit db: State,
  user: User,
  id: Text,
  key: SeatKey,
  other: Answer,
) -> ProofOnly<Bool> fails nothing {
  claim result

  if not is_sealed_from(db, user, key) { return proof_only(true) }
  before = reply(() => trees.overall_odds(user, db, id))
  spec earlier = db
  db.answers.put(key, Private(key.1, other))
  prove every any_id: Text {
    identical(trees.pooled_odds(earlier, user, any_id), trees.pooled_odds(db, user, any_id))
  }

  after = reply(() => trees.overall_odds(user, db, id))
  proof_only(identical(before, after))
}

pub fn tree_keeps_secret(
  edit db: State,
  user: User,
  id: Text,
  key: SeatKey,
  other: Answer,
) -> ProofOnly<Bool> fails nothing {
  claim result

  if not is_sealed_from(db, user, key) { return proof_only(true) }
  before = reply(() => trees.drawing(user, db, id))
  spec earlier = db
  db.answers.put(key, Private(key.1, other))
  prove every any_id: Text {
    identical(trees.pooled_odds(earlier, user, any_id), trees.pooled_odds(db, user, any_id))
  }

  after = reply(() => trees.drawing(user, db, id))
  proof_only(identical(before, after))
}

// A refusal could give a secret away too.
type Reply<T, E> = sent(T) | refused(E)

fn reply<T, E>(ask: fn() -> T fails E) -> Reply<T, E> {
  :sent(ask() catch refusal { return :refused(refusal) })
}

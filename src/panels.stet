// Who is asked each question.
import calls
import unicode
import server/backend { Staff, Tx, User }
import ./access
import ./account
import ./state { Seat, State }

pub data Panelist { key id: Text, name: Text, has_submitted: Bool, is_me: Bool }

// Returns the panel in the order of its names.
pub fn members_of(db: State, user: User, question_id: Str) -> List<Panelist> {
  panel = db.seats.all().under(question_id).to_list().map(((key, seat)) => Panelist {
    id: key.1,
    name: account.name_of(db, key.1),
    has_submitted: seat.has_submitted,
    is_me: key.1 == user.id,
  })

  panel.sorted_by(panelist => unicode.name_key(panelist.name))
}

pub fn can_take_part(tx: Tx, person_id: Str) -> Bool {
  tx.members.get(person_id) is some(member) and not member.disabled
}

export mutation add(staff: Staff, edit db: State, edit tx: Tx, id: Text, person_ids: List<Text>) {
  _ = access.question_to_run(db, staff, id, :change_panel)
  for person_id in person_ids {
    if not can_take_part(tx, person_id) {
      fail calls.invalid("Someone whom you chose has been disabled or removed.")
    }

    if not db.seats.has((id, person_id)) { db.seats.insert((id, person_id), Seat {}) }
  }
}

// Any bets that she has made are kept for her, in case she's put back.
export mutation remove(staff: Staff, edit db: State, id: Text, person_id: Text) {
  _ = access.question_to_run(db, staff, id, :change_panel)
  seat = db.seats.get((id, person_id)) else return
  if seat.has_submitted {
    fail calls.forbidden("{account.name_of(db, person_id)} has submitted, and stays on the panel.")
  }

  db.seats.remove((id, person_id))
}

// For someone whose invitation has been withdrawn. A closed question keeps its panel.
pub fn remove_invitee(edit db: State, person_id: Str) {
  for key in db.seats.all().keys() {
    if key.1 != person_id or db.questions.get(key.0)?.stage == :closed { continue }
    if db.seats.get(key)?.has_submitted == true { panic("nobody answers before accepting") }
    db.seats.remove(key)
  }
}

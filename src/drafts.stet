// Wording a question, before its panel can see it.
import calls { Edit, Seen }
import server/backend { Staff, Tx }
import ../share/wording { Wording }
import ./access
import ./name_keys
import ./panels
import ./rounds
import ./state { Branch, Question, Seat, SeatKey, State }

// Returns the new draft's id.
export mutation add(staff: Staff, edit db: State, edit tx: Tx, asked: Wording) -> Text {
  check_outcomes_differ(asked)
  id = tx.new_id()
  db.questions.insert(id, Question { wording: asked, author_id: tx.user_id, since: tx.now })
  id
}

// Drafts a new round of a closed question, with its wording and its panel, and returns its id.
// `warned_of` is the newest of its later rounds, if she was told that it has any.
export mutation ask_again(
  staff: Staff,
  edit db: State,
  edit tx: Tx,
  id: Text,
  warned_of: Text? = none,
) -> Text {
  claim if succeeds and warned_of is none {
    every later_id: Text {
      not rounds.is_later_round(old db.questions, old db.seats, later_id, id)
    }
  }

  earlier = access.question_to_run(db, staff, id, :ask_again)
  if rounds.newest_id(db.questions, db.seats, id) is some(newest_id) and warned_of != newest_id {
    fail calls.invalid("This question's later rounds have just changed. Please look again.")
  }

  draft = Question {
    wording: earlier.wording,
    author_id: tx.user_id,
    since: tx.now,
    earlier_id: id,
    supposes: [],
  }

  add_with_panel(edit db, edit tx, draft, panel_of: id)
}

// Drafts a question that supposes one of this one's outcomes, and returns its id.
export mutation add_follow_up(
  staff: Staff,
  edit db: State,
  edit tx: Tx,
  id: Text,
  outcome: Int,
  asked: Wording,
) -> Text {
  branch = Branch { question_id: id, outcome }
  parent = access.question_to_follow(db, staff, branch)
  check_outcomes_differ(asked)
  save_follow_up(edit db, edit tx, parent, branch, asked)
}

// Drafts a new round of this outcome's follow-up in the last round, and returns its id. If there's
// none to repeat, it saves nothing, and she has to word one.
export mutation repeat_follow_up(
  staff: Staff,
  edit db: State,
  edit tx: Tx,
  id: Text,
  outcome: Int,
) -> Text? {
  branch = Branch { question_id: id, outcome }
  parent = access.question_to_follow(db, staff, branch)
  earlier = try db.questions.get(try rounds.last_follow_up_id(db, parent, outcome))
  save_follow_up(edit db, edit tx, parent, branch, earlier.wording)
}

fn save_follow_up(
  edit db: State,
  edit tx: Tx,
  parent: Question,
  branch: Branch,
  asked: Wording,
) -> Text {
  earlier_id = rounds.last_follow_up_id(db, parent, branch.outcome)
  draft = Question {
    wording: asked,
    author_id: tx.user_id,
    since: tx.now,
    earlier_id,
    supposes: parent.supposes + [branch],
  }

  add_with_panel(edit db, edit tx, draft, panel_of: earlier_id else branch.question_id)
}

// The draft starts with another question's panel, less anyone who is disabled or withdrawn.
fn add_with_panel(edit db: State, edit tx: Tx, take draft: Question, panel_of: Str) -> Text {
  claim every id: Text {
    id == result or db.is_called_off(id) == (old db).is_called_off(id)
  }

  new_id = tx.new_id()
  db.questions.insert(new_id, draft)
  for person_id in access.panel_ids(db.seats, panel_of) {
    invariant every key: SeatKey {
      key.0 == new_id or db.seats.row(key) == (old db.seats).row(key)
    }

    if panels.can_take_part(tx, person_id) { db.seats.insert((new_id, person_id), Seat {}) }
  }

  new_id
}

export mutation reword(staff: Staff, edit db: State, id: Text, change: Edit<Wording>) -> Wording {
  draft = access.question_to_run(db, staff, id, :reword)
  asked = change.over(draft.wording)
  check_outcomes_differ(asked)
  db.questions.put(id, Question { ..draft, wording: asked })
  asked
}

export mutation delete(staff: Staff, edit db: State, id: Text, seen: Seen<Wording>) {
  seen.check_unchanged(access.question_to_run(db, staff, id, :delete).wording)
  db.questions.remove(id)
  for person_id in access.panel_ids(db.seats, id) {
    if db.seats.get((id, person_id))?.has_submitted == true { panic("nobody can answer a draft") }
    db.seats.remove((id, person_id))
  }
}

fn check_outcomes_differ(asked: Wording) {
  var names = Set<Text>()
  for outcome in asked.outcomes {
    name = name_keys.of(outcome.name)
    if names.has(name) {
      fail calls.invalid("Two outcomes are called “{outcome.name.trim()}”.")
    }

    names.add(name)
  }
}

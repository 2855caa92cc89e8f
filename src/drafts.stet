// Wording a question, before its panel can see it.
import calls { Edit, Seen }
import unicode
import server/backend { Staff, Tx }
import ../share/wording { Wording }
import ./access
import ./state { Question, State }

// Returns the new draft's id.
export mutation add(staff: Staff, edit db: State, edit tx: Tx, asked: Wording) -> Text {
  check_outcomes_differ(asked)
  id = tx.new_id()
  db.questions.insert(id, Question { wording: asked, author_id: staff.id, since: tx.now })
  id
}

export mutation reword(staff: Staff, edit db: State, id: Text, change: Edit<Wording>) -> Wording {
  draft = access.question_to_run(db, staff, id, :reword)
  asked = change.over(draft.wording)
  check_outcomes_differ(asked)
  db.questions.put(id, Question { ..draft, wording: asked })
  asked
}

export mutation delete(staff: Staff, edit db: State, id: Text, seen: Seen<Wording>) {
  seen.check_unchanged(access.question_to_run(db, staff, id, :delete).wording)
  db.questions.remove(id)
}

fn check_outcomes_differ(asked: Wording) {
  var names = Set<Text>()
  for outcome in asked.outcomes {
    name = unicode.name_key(outcome.name)
    if names.has(name) {
      fail calls.invalid("Two outcomes are called “{outcome.name.trim()}”.")
    }

    names.add(name)
  }
}

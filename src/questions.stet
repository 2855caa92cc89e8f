// Listing, showing, opening and closing the questions.
import calls { Seen }
import fields
import server/backend { Staff, Tx, User }
import ../share/wording { Wording }
import ./access
import ./account
import ./panels { Panelist }
import ./state { Question, State }

pub type Stage = state.Stage

// `awaits_me` says whether this user still has to answer it.
pub data Summary {
  key id: Text,
  volcano: Text,
  title: Text,
  stage: Stage,
  since: Moment,
  panel_size: Int,
  submitted: Int,
  awaits_me: Bool,
}

pub Summary is fields.Fields

// Those that changed stage most recently come first.
export query list(user: User, db: State) -> List<Summary> {
  claim succeeds and every summary in result { access.is_shown_to(db, user, summary.id) }
  claim succeeds and every id: Text {
    if access.is_shown_to(db, user, id) { result.any(it => it.id == id) }
  }

  summaries = access.questions(db, user).map(((id, question)) => Summary {
    id,
    volcano: question.wording.volcano,
    title: question.wording.title,
    stage: question.stage,
    since: question.since,
    panel_size: db.seats.count_under(id),
    submitted: db.seats.all().under(id).values().count(seat => seat.has_submitted),
    awaits_me: access.why_no_bets(db, user, id, question.stage) is none,
  })

  prove every id: Text {
    if access.is_shown_to(db, user, id) { summaries.any(it => it.id == id) }
  }

  summaries.sorted_by(summary => summary.since).reversed()
}

// `may_run` says whether this user is a facilitator. `why_no_bets` is none if she may bet.
pub data Details {
  id: Text,
  wording: Wording,
  author: Text,
  stage: Stage,
  since: Moment,
  opened_at: Moment?,
  panel: List<Panelist>,
  may_run: Bool,
  why_no_bets: Text?,
  earlier_id: Text?,  // the last round, if she may see it
}

export query details(user: User, db: State, id: Text) -> Details {
  claim succeeds == access.is_shown_to(db, user, id)

  question = access.question(db, user, id)
  Details {
    id,
    wording: question.wording,
    author: account.name_of(db, question.author_id),
    stage: question.stage,
    since: question.since,
    opened_at: question.opened_at,
    panel: panels.members_of(db, user, id),
    may_run: access.is_facilitator(user),
    why_no_bets: access.why_no_bets(db, user, id, question.stage),
    earlier_id: access.earlier_round(db, user, question),
  }
}

// The wording can't be changed afterward, so it has to be the one that the facilitator saw.
export mutation open(staff: Staff, edit db: State, edit tx: Tx, id: Text, seen: Seen<Wording>) {
  draft = access.question_to_run(db, staff, id, :open)
  seen.check_unchanged(draft.wording)
  if db.seats.count_under(id) == 0 { fail calls.invalid("Put someone on the panel first.") }
  db.questions.put(id, Question { ..draft, stage: :open, since: tx.now, opened_at: tx.now })
}

// This takes no `Seen`, since an answer that arrives at the last moment is only welcome.
export mutation close(staff: Staff, edit db: State, edit tx: Tx, id: Text) {
  claim succeeds == ((old db.questions).row(id)?.stage == :open)
  claim if succeeds { db.questions.row(id)?.stage == :closed }

  question = access.question_to_run(db, staff, id, :close)
  db.questions.put(id, Question { ..question, stage: :closed, since: tx.now })
}

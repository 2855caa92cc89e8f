// Listing, showing, opening and closing the questions.
import calls { Seen }
import fields
import server/backend { Staff, Tx, User }
import ../share/wording { Supposed, Wording, path_label }
import ./access
import ./account
import ./panels { Panelist }
import ./state { Branch, Question, State }

pub type Stage = state.Stage

// `awaits_me` says whether this user still has to answer it. Only a follow-up has `supposing`.
pub data Summary {
  key id: Text,
  volcano: Text,
  title: Text,
  supposing: Text,
  stage: Stage,
  since: Moment,
  panel_size: Int,
  submitted: Int,
  awaits_me: Bool,
}

pub Summary is fields.Fields

// Those that changed stage most recently come first.
export query list(user: User, db: State) -> List<Summary> {
  claim succeeds and every summary in result { access.is_shown_to(db, user, summary.id) }
  claim succeeds and every id: Text {
    if access.is_shown_to(db, user, id) { result.any(it => it.id == id) }
  }

  claim succeeds and every summary in result { has_own_words(db, summary) }

  summaries = access.questions(db, user).map(((id, question)) => Summary {
    id,
    volcano: question.wording.volcano,
    title: question.wording.title,
    supposing: path_label(access.supposed(db.questions, question)),
    stage: question.stage,
    since: question.since,
    panel_size: db.seats.count_under(id),
    submitted: db.seats.all().under(id).values().count(seat => seat.has_submitted),
    awaits_me: access.why_no_bets(db, user, id, question.stage) is none,
  })

  prove every id: Text {
    if access.is_shown_to(db, user, id) { summaries.any(it => it.id == id) }
  }

  prove every summary in summaries { has_own_words(db, summary) }
  summaries.sorted_by(summary => summary.since).reversed()
}

spec fn has_own_words(db: State, summary: Summary) -> Bool {
  asked = db.questions.row(summary.id) else return false
  asked.wording.volcano == summary.volcano and asked.wording.title == summary.title
}

// `may_run` says whether this user is a facilitator. `why_no_bets` is none if she may bet.
pub data Details {
  id: Text,
  wording: Wording,
  supposing: List<Supposed>,
  author: Text,
  stage: Stage,
  since: Moment,
  opened_at: Moment?,
  panel: List<Panelist>,
  may_run: Bool,
  why_no_bets: Text?,
  earlier_id: Text?,             // the last round, if she may see it
  newest_id: Text?,              // the newest of its later rounds, if she's a facilitator
  follow_ups: List<FollowUp?>?,  // by outcome, if she may add them
  has_tree: Bool,
}

pub data FollowUp { id: Text, title: Text }

export query details(user: User, db: State, id: Text) -> Details {
  claim succeeds == access.is_shown_to(db, user, id)
  claim if succeeds { db.questions.row(id)?.wording == result.wording }
  claim if succeeds { is_supposed_by(db, id, result.supposing) }
  claim if succeeds and result.newest_id is some(later_id) {
    access.is_shown_to(db, user, later_id)
  }

  question = access.question(db, user, id)
  Details {
    id,
    wording: question.wording,
    supposing: access.supposed(db.questions, question),
    author: account.name_of(db, question.author_id),
    stage: question.stage,
    since: question.since,
    opened_at: question.opened_at,
    panel: panels.members_of(db, user, id),
    may_run: access.is_facilitator(user),
    why_no_bets: access.why_no_bets(db, user, id, question.stage),
    earlier_id: access.earlier_round(db, user, question),
    newest_id: access.newest_round(db.questions, db.seats, user, id),
    follow_ups: follow_ups_of(db, user, id, question),
    has_tree: access.has_tree(db.questions, db.seats, user, id, question),
  }
}

spec fn is_supposed_by(db: State, id: Text, shown: [Supposed]) -> Bool {
  path = db.questions.row(id)?.supposes else return false
  shown.size == path.size and every i, branch in path {
    db.questions.row(branch.question_id)?.wording.outcomes.get(branch.outcome) is some(outcome)
      and shown[i].name == outcome.name
      and shown[i].definition == outcome.definition
  }
}

fn follow_ups_of(db: State, user: User, id: Str, parent: Question) -> List<FollowUp?>? {
  if not access.may_follow_up(db, user, id, parent) { return none }
  List.filled_by(parent.wording.outcomes.size, outcome => {
    follow_up_of(db, Branch { question_id: id, outcome })
  })
}

fn follow_up_of(db: State, branch: Branch) -> FollowUp? {
  id = try db.follow_up_id(branch)
  FollowUp { id, title: (try db.questions.get(id)).wording.title }
}

// The wording can't be changed afterward, so it has to be the one that the facilitator saw.
export mutation open(staff: Staff, edit db: State, edit tx: Tx, id: Text, seen: Seen<Wording>) {
  claim if succeeds {
    db.questions.row(id) is some(opened) and opened.stage is :open and opened.wording == seen.value
  }

  claim db.questions.differs_only_at(old db.questions, id)

  draft = access.question_to_run(db, staff, id, :open)
  seen.check_unchanged(draft.wording)
  if db.seats.count_under(id) == 0 { fail calls.invalid("Put someone on the panel first.") }
  db.questions.put(id, Question { ..draft, stage: :open, since: tx.now, opened_at: tx.now })
}

// What a facilitator was told that closing would do. With no odds, she's calling the question off.
// `left_out` has the ids of those who hadn't submitted.
pub data Warning { has_odds: Bool, left_out: List<Text> }

// This takes no `Seen` of the panel, since one more answer at the last moment needn't stop her.
export mutation close(staff: Staff, edit db: State, edit tx: Tx, id: Text, warning: Warning) {
  claim succeeds == ((old db.questions).row(id)?.stage == :open and is_fair(old db, id, warning))
  claim if succeeds { db.questions.row(id)?.stage == :closed }

  // Closing any other question would reveal its answers too.
  claim db.questions.differs_only_at(old db.questions, id)

  question = access.question_to_run(db, staff, id, :close)
  for person_id in access.panel_ids(db.seats, id) {
    has_submitted = db.seats.get((id, person_id))?.has_submitted == true
    if has_submitted and not warning.has_odds {
      fail calls.invalid("Someone has just submitted, so there would be odds. Please look again.")
    }

    if not has_submitted and warning.has_odds and not warning.left_out.has(person_id) {
      fail calls.invalid("Someone has just been added to the panel. Please look again.")
    }
  }

  db.questions.put(id, Question { ..question, stage: :closed, since: tx.now })
}

// Calling a question off reveals nobody's answer, and pooling it shuts nobody out unannounced.
spec fn is_fair(db: State, id: Text, warning: Warning) -> Bool {
  every person_id: Text {
    if db.seats.row((id, person_id)) is some(seat) {
      if warning.has_odds {
        seat.has_submitted or warning.left_out.has(person_id)
      } else {
        not seat.has_submitted
      }
    }
  }
}

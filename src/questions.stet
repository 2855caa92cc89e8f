// The questions, as everyone who may see them does.
import server/backend { User }
import ../share/wording { Wording }
import ./access
import ./account
import ./state { State }

pub type Stage = state.Stage

pub data Summary { key id: Text, volcano: Text, title: Text, stage: Stage, since: Moment }

// Those that changed stage most recently come first.
export query list(user: User, db: State) -> List<Summary> {
  summaries = access.questions(db, user).map(((id, question)) => Summary {
    id,
    volcano: question.wording.volcano,
    title: question.wording.title,
    stage: question.stage,
    since: question.since,
  })

  summaries.sorted_by(summary => summary.since).reversed()
}

// `may_run` says whether this user is a facilitator.
pub data Details {
  id: Text,
  wording: Wording,
  author: Text,
  stage: Stage,
  since: Moment,
  may_run: Bool,
}

export query details(user: User, db: State, id: Text) -> Details {
  question = access.question(db, user, id)
  Details {
    id,
    wording: question.wording,
    author: account.name_of(db, question.author_id),
    stage: question.stage,
    since: question.since,
    may_run: access.is_facilitator(user),
  }
}

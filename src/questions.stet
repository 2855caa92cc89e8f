// The questions, as everyone who may see them does.
import server/backend { User }
import ./access
import ./state { State }

pub type Stage = state.Stage

pub data Summary { key id: Text, volcano: Text, title: Text, stage: Stage, since: Moment }

// Those that changed stage most recently come first.
export query list(user: User, db: State) -> List<Summary> {
  summaries = access.questions(db, user).map(((id, question)) => Summary {
    id,
    volcano: question.wording.volcano,
    title: question.wording.title,
    stage: question.stage,
    since: question.since,
  })

  summaries.sorted_by(summary => summary.since).reversed()
}

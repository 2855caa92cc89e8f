// Event trees and their overall odds, which are only ever made from pooled odds that the same user
// could ask for herself.
import server/backend { User }
import ../share/chances { Chance }
import ../share/overall { Overall }
import ../share/wording { path_label }
import ./access
import ./questions { Stage }
import ./results
import ./state { Question, Questions, State }

// Returns a follow-up's overall odds, by outcome, or none if they aren't available to her.
export query overall_odds(user: User, db: State, id: Text) -> List<Overall>? {
  claim succeeds == access.is_shown_to(db, user, id)

  path = access.question(db, user, id).supposes
  if path.is_empty() { return none }
  supposed =
    path.map(branch => pooled_odds(db, user, branch.question_id).map(odds => odds[branch.outcome]))
  overall.of_outcomes(supposed, pooled_odds(db, user, id))
}

// A question in a tree. `branches_from` is the nearest question above it that's drawn too, and the
// position of the outcome of that one which it supposes. The odds are by outcome.
pub data Node {
  key id: Text,
  volcano: Text,
  title: Text,
  stage: Stage,
  since: Moment,
  supposing: Text,
  branches_from: (Text, Int)?,
  outcomes: List<Text>,
  pooled: List<Chance>?,
  overall: List<Overall>?,
}

// Returns the tree that this question is in, which is the same whichever of them is asked for.
export query drawing(user: User, db: State, id: Text) -> List<Node> {
  claim succeeds == access.is_shown_to(db, user, id)

  path = access.question(db, user, id).supposes
  drawn = access.tree(db, user, top_id: path.first()?.question_id else id)
  odds = drawn.map(((drawn_id, _)) => (copy drawn_id, pooled_odds(db, user, drawn_id)))
  nodes(drawn, odds, db.questions)
}

fn nodes(drawn: [(Text, Question)], odds: [(Text, List<Chance>?)], saved: Questions) -> List<Node> {
  odds_by_id = Map.of(odds, it => it)
  drawn.map(((id, asked)) => {
    pooled = odds_by_id.get(id) else panic("each that's drawn has an entry")
    supposed = asked.supposes.map(it => some((try try odds_by_id.get(it.question_id))[it.outcome]))
    nearest = asked.supposes.last_where(it => odds_by_id.has(it.question_id))
    Node {
      id,
      volcano: asked.wording.volcano,
      title: asked.wording.title,
      stage: asked.stage,
      since: asked.since,
      supposing: path_label(access.supposed(saved, asked)),
      branches_from: nearest.map(it => (it.question_id, it.outcome)),
      outcomes: asked.wording.outcomes.map(it => it.name),
      pooled,
      overall: overall.of_outcomes(supposed, pooled),
    }
  })
}

// Returns none unless the question has closed with odds, and she may see it.
fn pooled_odds(db: State, user: User, id: Str) -> List<Chance>? {
  // It's proved that this is only refused for a question that she may not see.
  pooled = results.pooled(user, db, id) catch _ { return none }
  pooled?.outcomes.map(row => row.odds)
}

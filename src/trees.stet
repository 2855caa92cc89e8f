// Event trees and their overall odds, which are only ever made from pooled odds that the same user
// could ask for herself.
import server/backend { User }
import ../share/chances { Chance }
import ../share/overall { Overall, product_of, whole_of }
import ../share/wording { path_label }
import ./access
import ./questions { Stage }
import ./results
import ./state { Question, Questions, State }

// Returns a follow-up's overall odds, by outcome, or none if they aren't available to her.
export query overall_odds(user: User, db: State, id: Text) -> List<Overall>? {
  claim succeeds == access.is_shown_to(db, user, id)
  claim if succeeds and result is not none { is_path_revealed(db, user, id) }

  spec factors = supposed_odds(db, user, id)
  spec own = pooled_odds(db, user, id)
  claim if succeeds {
    (result is none) == (factors.is_empty() or factors.has(none) or own is none)
  }

  claim if succeeds and result is some(sent) and own is some(odds) {
    sent.size == odds.size and every i, it in sent {
      it.exact_parts() == product_of(factors) * odds[i] and it.whole == whole_of(factors) * 1_000
    }
  }

  // They total the overall odds of the outcome that it follows, so no chance is made up or lost.
  claim if succeeds and result is some(sent) {
    sent.sum(it => it.exact_parts()) == product_of(factors) * 1_000
  }

  path = access.question(db, user, id).supposes
  if path.is_empty() { return none }
  supposed =
    path.map(branch => pooled_odds(db, user, branch.question_id).map(odds => odds[branch.outcome]))
  overall.of_outcomes(supposed, pooled_odds(db, user, id))
}

pub type Branch = state.Branch

// A question in a tree. `branches_from` is the outcome that it supposes of the nearest question
// above it that's drawn too. The odds are by outcome.
pub data Node {
  key id: Text,
  volcano: Text,
  title: Text,
  stage: Stage,
  since: Moment,
  supposing: Text,
  branches_from: Branch?,
  outcomes: List<Text>,
  pooled: List<Chance>?,
  overall: List<Overall>?,
}

// Returns the tree that this question is in, which is the same whichever of them is asked for.
export query drawing(user: User, db: State, id: Text) -> List<Node> {
  claim succeeds == access.is_shown_to(db, user, id)
  claim if succeeds {
    every node in result { access.is_shown_to(db, user, node.id) }
  }

  claim if succeeds {
    every node in result { node.pooled is none or is_revealed(db, user, node.id) }
  }

  claim if succeeds {
    every node in result { node.overall is none or is_path_revealed(db, user, node.id) }
  }

  path = access.question(db, user, id).supposes
  drawn = access.tree(db.questions, db.seats, user, top_id: path.first()?.question_id else id)
  odds = drawn.map(((drawn_id, _)) => (copy drawn_id, pooled_odds(db, user, drawn_id)))
  nodes(drawn, odds, db.questions)
}

fn nodes(drawn: [(Text, Question)], odds: [(Text, List<Chance>?)], saved: Questions) -> List<Node> {
  claim result.size == drawn.size
  claim every i, node in result {
    node.id == drawn[i].0
      and (node.pooled is none or has_odds(odds, node.id))
      and if node.overall is not none {
        node.pooled is not none
          and every it in drawn[i].1.supposes { has_odds(odds, it.question_id) }
      }
  }

  odds_by_id = Map.of(odds, it => it)
  drawn.map(((id, asked)) => node_of(id, asked, odds_by_id, saved))
}

fn node_of(
  id: Str,
  asked: Question,
  odds_by_id: Map<Text, List<Chance>?>,
  saved: Questions,
) -> Node {
  claim result.id == id and odds_by_id.get(id) == some(result.pooled)
  claim if result.overall is not none {
    result.pooled is not none
      and every it in asked.supposes { odds_by_id.get(it.question_id) is some(some(_)) }
  }

  pooled = odds_by_id.get(id) else panic("each that's drawn has an entry")
  supposed = asked.supposes.map(it => some((try try odds_by_id.get(it.question_id))[it.outcome]))
  Node {
    id,
    volcano: asked.wording.volcano,
    title: asked.wording.title,
    stage: asked.stage,
    since: asked.since,
    supposing: path_label(access.supposed(saved, asked)),
    branches_from: asked.supposes.last_where(it => odds_by_id.has(it.question_id)),
    outcomes: asked.wording.outcomes.map(it => it.name),
    pooled,
    overall: overall.of_outcomes(supposed, pooled),
  }
}

// Returns none unless the question has closed with odds, and she may see it.
pub fn pooled_odds(db: State, user: User, id: Str) -> List<Chance>? {
  claim if result is some(odds) { is_revealed(db, user, id) and odds.sum(it => it) == 1_000 }

  // It's proved that this is only refused for a question that she may not see.
  pooled = results.pooled(user, db, id) catch _ { return none }
  pooled?.outcomes.map(row => row.odds)
}

// ## What the claims above mean

spec fn is_revealed(db: State, user: User, id: Text) -> Bool {
  access.is_shown_to(db, user, id) and db.questions.row(id)?.stage == :closed
}

spec fn is_path_revealed(db: State, user: User, id: Text) -> Bool {
  asked = db.questions.row(id) else return false
  is_revealed(db, user, id) and every it in asked.supposes { is_revealed(db, user, it.question_id) }
}

spec fn supposed_odds(db: State, user: User, id: Text) -> [Chance?] {
  asked = db.questions.row(id) else return []
  asked.supposes.map(it => pooled_odds(db, user, it.question_id)?.get(it.outcome))
}

spec fn has_odds(odds: [(Text, List<Chance>?)], id: Text) -> Bool {
  any it in odds { it.0 == id and it.1 is not none }
}

// Overall odds. They're only ever made from pooled odds that the same user could ask for herself.
import server/backend { User }
import ../share/chances { Chance }
import ../share/overall { Overall }
import ./access
import ./results
import ./state { State }

// Returns a follow-up's overall odds, by outcome, or none if they aren't available to her.
export query overall_odds(user: User, db: State, id: Text) -> List<Overall>? {
  claim succeeds == access.is_shown_to(db, user, id)

  path = access.question(db, user, id).supposes
  if path.is_empty() { return none }
  supposed =
    path.map(branch => pooled_odds(db, user, branch.question_id).map(odds => odds[branch.outcome]))
  overall.of_outcomes(supposed, pooled_odds(db, user, id))
}

// Returns none unless the question has closed with odds, and she may see it.
fn pooled_odds(db: State, user: User, id: Str) -> List<Chance>? {
  // It's proved that this is only refused for a question that she may not see.
  pooled = results.pooled(user, db, id) catch _ { return none }
  pooled?.outcomes.map(row => row.odds)
}

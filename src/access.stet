// Who may see and do what. Queries and mutations get their rows from these functions, and don't
// test the user themselves.
import server/backend { User }
import ./roles { Role }
import ./state { Question, State }

pub fn is_facilitator(user: User) -> Bool { user.role >= Role.facilitator.rank() }

// Returns the questions that `user` may see, with their ids.
pub fn questions(db: State, user: User) -> List<(Text, Question)> {
  if is_facilitator(user) { db.questions.all().to_list() } else { [] }
}

// Who may see and do what. Queries and mutations get their rows from these functions, and don't
// test the user themselves. An export that takes `Staff` is only for facilitators and admins.
import calls
import server/backend { Staff, User }
import server/private_rows
import ../share/chances { full_range }
import ../share/wording { Supposed }
import ./roles { Role }
import ./rounds
import ./state {
  Answer, Branch, Question, Questions, Seats, Stage, State, is_called_off, longest_path,
}

pub fn is_facilitator(user: User) -> Bool { user.role >= Role.facilitator.rank() }

// ## Seeing a question

// Each query claims that it answers for just these questions. It's `may_see` said again from
// NOTES.md, so that a slip in either is noticed.
pub spec fn is_shown_to(db: State, user: User, id: Text) -> Bool {
  found = db.questions.row(id) else return false
  is_panelist = db.seats.row((id, user.id)) is not none
  user.role >= Role.facilitator.rank() or (is_panelist and found.stage is :open | :closed)
}

fn may_see(seats: Seats, user: User, id: Str, stage: Stage) -> Bool {
  is_facilitator(user) or (stage is not :draft and seats.has((id, user.id)))
}

// Returns the questions that `user` may see, with their ids.
pub fn questions(db: State, user: User) -> List<(Text, Question)> {
  claim every (id, _) in result { is_shown_to(db, user, id) }
  claim every (id, found) in result { db.questions.row(id) == found }
  claim every id: Text {
    if is_shown_to(db, user, id) { result.any(it => it.0 == id) }
  }

  db.questions.all().to_list().filter(((id, found)) => may_see(db.seats, user, id, found.stage))
}

pub fn question(db: State, user: User, id: Str) -> Question {
  if db.questions.get(id) is some(found) and may_see(db.seats, user, id, found.stage) {
    return found
  }

  fail calls.not_found("There's no such question, or you aren't on its panel.")
}

pub fn earlier_round(db: State, user: User, later: Question) -> Text? {
  id = try later.earlier_id
  if may_see(db.seats, user, id, :closed) { id } else { none }
}

// This may be a draft, or have another panel, so only a facilitator is told of it.
pub fn newest_round(saved: Questions, seats: Seats, user: User, id: Str) -> Text? {
  if is_facilitator(user) { rounds.newest_id(saved, seats, id) } else { none }
}

// Whoever may see a follow-up is told this, even if she may not see the questions above it.
pub fn supposed(saved: Questions, follow_up: Question) -> List<Supposed> {
  follow_up.supposes.map(branch => {
    above = saved.get(branch.question_id) else panic("an opened question is never deleted")
    above.wording.outcomes[branch.outcome].supposed()
  })
}

// ## Seeing a tree

// Returns those of a tree's questions that are drawn for `user`, with their ids. For secrecy.stet
// to be proved, these three aren't given the answers.
pub fn tree(saved: Questions, seats: Seats, user: User, top_id: Str) -> List<(Text, Question)> {
  top = saved.get(top_id) else panic("an opened question is never deleted")
  var whole = saved.all_with_key(it => it.top_id, top_id).to_list()
  whole.insert(0, (top_id, top))
  whole.filter(((id, found)) => is_drawn(saved, seats, user, id, found))
}

// A follow-up that she may not see mustn't give itself away by a link to the tree.
pub fn has_tree(saved: Questions, seats: Seats, user: User, id: Str, asked: Question) -> Bool {
  if not asked.supposes.is_empty() { return true }
  below = saved.all_with_key(it => it.top_id, id).keys()
  below.any(it => saved.get(it) is some(found) and is_drawn(saved, seats, user, it, found))
}

// A called-off follow-up is left out with all below it, but a called-off top question stays.
fn is_drawn(saved: Questions, seats: Seats, user: User, id: Str, asked: Question) -> Bool {
  if not may_see(seats, user, id, asked.stage) { return false }
  if asked.supposes.is_empty() { return true }
  not is_called_off(saved, seats, id)
    and not asked.supposes[1..].any(it => is_called_off(saved, seats, it.question_id))
}

// ## Running a question

pub type Action = reword | delete | change_panel | open | close | ask_again

// Returns the question if it's at a stage that allows `action`. Any facilitator may run any.
pub fn question_to_run(db: State, _: Staff, id: Str, action: Action) -> Question {
  found = db.questions.get(id) else fail calls.not_found("That draft has been deleted.")
  if refusal(action, found.stage) is some(reason) { fail calls.forbidden(reason) }
  if action is :ask_again and not found.supposes.is_empty() {
    fail calls.forbidden("Only the top question of a tree can be asked again.")
  }

  found
}

// The first row that matches wins.
table refusal(action: Action, stage: Stage) -> Str? {
  :ask_again              | :closed => none
  :ask_again              | _       => "This question has to close before it's asked again."
  :close                  | :draft  => "This question hasn't been opened yet."
  _                       | :draft  => none
  :change_panel or :close | :open   => none
  :reword                 | _       => "This question has been opened, so its wording can't change."
  :delete                 | _       => "This question has been opened, so it can't be deleted."
  :open                   | _       => "This question has already been opened."
  :change_panel           | :closed => "This question has closed, so its panel can't change."
  :close                  | :closed => "This question has already been closed."
}

// ## Following a question up

// Returns the question if this outcome of it can be given a follow-up.
pub fn question_to_follow(db: State, _: Staff, branch: Branch) -> Question {
  parent =
    db.questions.get(branch.question_id) else fail calls.not_found("That draft has been deleted.")
  if why_no_follow_up(db, branch.question_id, parent) is some(reason) {
    fail calls.forbidden(reason)
  }

  outcome = parent.wording.outcomes.get(branch.outcome)
    else fail calls.not_found("There's no such outcome.")
  if db.follow_up_id(branch) is not none {
    fail calls.invalid("“{outcome.name.trim()}” already has a follow-up.")
  }

  parent
}

// Returns why none of its outcomes can be given a follow-up, or none if the free ones can.
fn why_no_follow_up(db: State, id: Str, parent: Question) -> Text? {
  if parent.stage is :draft {
    return "A draft has to be opened before it's given a follow-up."
  }

  if db.is_called_off(id) {
    return "This question was called off, so it can't be given a follow-up."
  }

  if parent.supposes.size + 1 < longest_path { return none }
  "A path has at most {longest_path} questions, counting the top one."
}

pub fn may_follow_up(db: State, user: User, id: Str, parent: Question) -> Bool {
  is_facilitator(user) and why_no_follow_up(db, id, parent) is none
}

// ## Answers

// Returns none until she has made her first choice.
pub fn saved_answer(db: State, user: User, id: Str) -> Answer? {
  claim if result is not none { db.answers.row((id, user.id))?.owner == user.id }

  stored = try db.answers.get((id, user.id))
  stored.read(private_rows.read_as(user.id))
}

pub fn own_answer(db: State, user: User, id: Str) -> Answer {
  outcome_count = question(db, user, id).wording.outcomes.size
  saved_answer(db, user, id) else Answer { ranges: List.filled(outcome_count, full_range) }
}

// Returns why `user` can't change her answer, or none if she can. The page is sent this too, so it
// offers only what the server would allow.
pub fn why_no_bets(db: State, user: User, id: Str, stage: Stage) -> Text? {
  bet_refusal(stage, has_submitted: db.seats.get((id, user.id))?.has_submitted)
}

table bet_refusal(stage: Stage, has_submitted: Bool?) -> Str? {
  _       | none        => "You aren't on this panel."
  :draft  | _           => "This question hasn't been opened yet."
  :closed | _           => "This question has closed, so no answer can change."
  :open   | some(true)  => "You've submitted your answer, so it can't change."
  :open   | some(false) => none
}

pub fn question_to_answer(db: State, user: User, id: Str) -> Question {
  asked = question(db, user, id)
  if why_no_bets(db, user, id, asked.stage) is some(reason) { fail calls.forbidden(reason) }
  asked
}

pub fn answer_to_change(db: State, user: User, id: Str) -> Answer {
  asked = question_to_answer(db, user, id)
  answer = own_answer(db, user, id)
  if answer.ranges.size != asked.wording.outcomes.size {
    panic("an open question keeps its outcomes")
  }

  answer
}

pub data Revealed { author_id: Text, answer: Answer }

// Returns every submitted answer to a closed question. For secrecy.stet to be proved, the answers
// are read only in this `map`, and the steps on each side of it aren't given `db`.
pub fn revealed_answers(db: State, user: User, id: Str) -> List<Revealed> {
  claim result.all_distinct(it => it.author_id)
  claim every it in result { revealed_answer(db, user, id, it.author_id) == it }
  claim every author_id: Text {
    if revealed_answer(db, user, id, author_id) is some(found) { result.has(found) }
  }

  present(panel_ids(db.seats, id).map(author_id => revealed_answer(db, user, id, author_id)))
}

pub fn panel_ids(seats: Seats, id: Str) -> List<Text> {
  claim result.all_distinct(it => it)
  claim every person_id: Text {
    result.has(person_id) == (seats.row((id, person_id)) is not none)
  }

  seats.all().under(id).keys().map(key => key.1)
}

fn present(found: [Revealed?]) -> List<Revealed> { found.filter_map(it => it) }

// This is the only way to a colleague's answer.
pub fn revealed_answer(db: State, user: User, id: Str, author_id: Str) -> Revealed? {
  claim if result is not none {
    db.questions.row(id)?.stage == :closed
      and db.seats.row((id, author_id))?.has_submitted == true
      and (user.role >= Role.facilitator.rank() or db.seats.row((id, user.id)) is not none)
  }

  if db.questions.get(id)?.stage != :closed or not may_see(db.seats, user, id, :closed) {
    return none
  }

  if db.seats.get((id, author_id))?.has_submitted != true { return none }
  stored = try db.answers.get((id, author_id))
  Revealed { author_id, answer: try stored.read(private_rows.read_as(author_id)) }
}

// What the server saves, and the rules that it follows. Rows are held in memory, and each change is
// synced to a log on disk before the reply is sent.
import server/members
import server/private_rows { Private }
import server/saved_state
import server/store
import ../share/bets
import ../share/chances { Range }
import ../share/coherence
import ../share/wording { Wording }
import ./name_keys
import ./roles { Role }

// A form shows the message that follows each `where`.
pub type UserName = Text
  where not it.is_blank() and it.char_count() <= 100, "Enter a name of up to 100 characters."

pub type Stage = draft | open | closed

// One outcome of a question, by its position.
pub data Branch { question_id: Text, outcome: Int }

// The most questions on a path through a tree, counting the top one.
pub const longest_path = 5

// `since` is when it reached its stage. `earlier_id` is its last round, which is the closed
// question that it asks again. `supposes` runs from the top of its tree down to the outcome that it
// follows, and is empty unless it's a follow-up.
pub data Question {
  wording: Wording,
  author_id: Text,
  stage: Stage = :draft,
  since: Moment,
  opened_at: Moment? = none,
  earlier_id: Text? = none,
  supposes: List<Branch> = [],
}

// A place on a question's panel. The whole panel can see it, so the answer is kept apart from it.
pub data Seat { has_submitted: Bool = false }

pub type Reasoning = Text where it.char_count() <= 2_000, "Keep your reasoning to 2,000 characters."

// There's a range for each of the question's outcomes, in the same order.
pub data Answer { ranges: List<Range>, reasoning: Reasoning = "" }

// A question's id, and then a scientist's.
pub type SeatKey = (Text, Text)

pub type State {
  // By user id. Colleagues are shown these, and not email addresses.
  pub names: Names = store.Table(),
  pub questions: Questions = store.Table(),  // by id
  pub seats: Seats = store.Table(),
  pub answers: store.Table<SeatKey, Private<Answer>> = store.Table(),
}

pub State is store.Tables

pub type Seats = store.Table<SeatKey, Seat>

pub type Names = store.Table<Text, UserName, store.InMemory, NameIndexes>

// This isn't unique, since some people already share a name, and a withdrawn invitee's row stays.
pub data NameIndexes { name_key: store.Index<Text> }

pub NameIndexes is store.Indexes<Text, UserName> {
  fn add_keys(edit self, _id: Text, name: UserName) { @name_key.add(name_keys.of(name)) }
}

pub type Questions = store.Table<Text, Question, store.InMemory, QuestionIndexes>

// `follows` isn't unique, since a follow-up that's called off keeps its row.
pub data QuestionIndexes {
  follows: store.Index<(Text, Int)>,
  top_id: store.Index<Text>,
  earlier_id: store.Index<Text>,
}

pub QuestionIndexes is store.Indexes<Text, Question> {
  fn add_keys(edit self, _id: Text, question: Question) {
    if question.earlier_id is some(id) { @earlier_id.add(id) }
    branch = question.supposes.last() else return
    @follows.add((branch.question_id, branch.outcome))
    @top_id.add(question.supposes[0].question_id)
  }
}

pub const database = saved_state.Database<State>.new()

// Users sign in with an email address that they've shown is theirs. Their session is in a cookie.
pub const store_options: saved_state.Options = saved_state.Options {
  members: members.Options {
    token_transport: :cookie,
    names: :confirmed_emails,
    // Any admin can demote or disable the rest, so that one who leaves can be removed.
    top_role: Role.admin.rank(),
  },
}

pub State is saved_state.Stored {
  keeps_members = true
  keeps_jobs = true
  staff_role = Role.facilitator.rank()  // The lowest rank for an export that takes `Staff`.

  // This runs after every change, whichever mutation or job made it. If a rule is broken, nothing
  // is saved. Each `proved require` has `stet prove` show that no mutation breaks its rule.
  fn rules(before: State, after: State, edit tx: saved_state.Tx) {
    State { names, questions, seats, answers } = after
    is_facilitator = tx.role >= Role.facilitator.rank()

    only_own_name = names.all_changes(before.names, (member_id, _, _) => member_id == tx.user_id)
    tx.guard_rule("only a facilitator can set someone else's name", only_own_name or is_facilitator)

    // A closed question's answers are shown under these names, and can't be shown without them.
    only_invitees_renamed = names.all_changes(before.names, (member_id, was, _) => {
      was is none or member_id == tx.user_id or tx.members.get(member_id)?.invited == true
    })

    tx.guard_rule("once she has joined, nobody else changes her name", only_invitees_renamed)

    // Only an admin who is added from the server's settings arrives with a name of her own.
    kept_names_apart = tx.keeps_rule(
      "nobody is given a name that another account has",
      names.all_changes(before.names, (member_id, was, now) => {
        name = now else return true
        arrives_with_it = was is none and member_id == tx.user_id
        arrives_with_it or after.may_be_named(tx.members, member_id, was, name)
      }),
    )
    proved require kept_names_apart

    kept_names = tx.keeps_rule(
      "a name is never removed",
      names.all_changes(before.names, (_, _, now) => now is not none),
    )
    proved require kept_names

    kept_facilitators = tx.keeps_rule(
      "only a facilitator changes a question",
      is_facilitator or questions.all_changes(before.questions, (_, _, _) => false),
    )
    proved require kept_facilitators

    kept_stages = tx.keeps_rule(
      "an open question can only be closed, and a closed one never changes",
      questions.all_changes(before.questions, (_, was, now) => is_next_step(was, now)),
    )
    proved require kept_stages

    kept_origins = tx.keeps_rule(
      "a question names whoever posed it, and any closed round that it follows, for good",
      questions.all_changes(before.questions, (_, was, now) => {
        later = now else return true
        if was is some(earlier) {
          return later.author_id == earlier.author_id and later.earlier_id == earlier.earlier_id
        }

        if later.earlier_id is some(id) and before.questions.get(id)?.stage != :closed {
          return false
        }

        later.author_id == tx.user_id
      }),
    )
    proved require kept_origins

    kept_supposed = tx.keeps_rule(
      "a follow-up supposes an outcome and all that its question does, for good",
      questions.all_changes(before.questions, (_, was, now) => {
        later = now else return true
        if was is some(earlier) { return later.supposes == earlier.supposes }
        before.may_be_supposed(later.supposes)
      }),
    )
    proved require kept_supposed

    // The other rules keep a follow-up from moving, or from coming back once it's called off.
    kept_one_follow_up = tx.keeps_rule(
      "a new follow-up is its outcome's only one, called-off ones aside",
      questions.all_changes(before.questions, (id, was, now) => {
        branch = now?.supposes.last() else return true
        was is not none or after.follow_up_ids(branch).all(it => it == id)
      }),
    )
    proved require kept_one_follow_up

    kept_dates = tx.keeps_rule(
      "a question's dates are when it was opened, and when it reached its stage",
      questions.all_changes(before.questions, (_, was, now) => has_true_dates(was, now, tx.now)),
    )
    proved require kept_dates

    kept_panels = tx.keeps_rule(
      "only a facilitator changes who is on a panel",
      seats.all_changes(before.seats, (_, was, now) => {
        is_facilitator or (was is not none and now is not none)
      }),
    )
    proved require kept_panels

    kept_seats = tx.keeps_rule(
      "a seat never changes after its submission, or after its question has closed",
      seats.all_changes(before.seats, (key, was, _) => {
        was?.has_submitted != true and before.questions.get(key.0)?.stage != :closed
      }),
    )
    proved require kept_seats

    kept_answers = tx.keeps_rule(
      "only its author changes an answer, until she submits it or the question closes",
      answers.all_changes(before.answers, (key, _, now) => {
        before.is_answering(key, tx.user_id) and now?.owner == tx.user_id
      }),
    )
    proved require kept_answers

    kept_submissions = tx.keeps_rule(
      "only its author submits an answer, once her bets are finished and can total 100%",
      seats.all_changes(before.seats, (key, _, now) => {
        if now?.has_submitted != true { return true }
        before.is_answering(key, tx.user_id)
          and answers.get(key) is some(stored)
          and stored.read(private_rows.read_as(tx.user_id)) is some(answer)
          and questions.get(key.0)?.wording.outcomes.size == answer.ranges.size
          and coherence.can_total_100(answer.ranges)
          and answer.ranges.all(range => bets.is_settled(range))
      }),
    )
    proved require kept_submissions
  }

  fn invariants(before: State, after: State, edit checks: saved_state.Checks) {
    State { questions, seats, answers, .. } = after
    checks.guard_rule(
      "a seat's question exists",
      seats.all_changes(before.seats, (key, _, now) => now is none or questions.has(key.0))
        and questions.all_changes(before.questions, (id, _, now) => {
          now is not none or seats.count_under(id) == 0
        }),
    )

    kept_submitted = checks.keeps_rule(
      "whoever has submitted has an answer saved, under her own name",
      seats.all_changes(before.seats, (key, _, _) => after.has_answer_if_submitted(key))
        and answers.all_changes(before.answers, (key, _, _) => after.has_answer_if_submitted(key)),
    )
    proved require kept_submitted
    proved require if before.is_valid() and checks.have_passed() { after.is_valid() }
  }
}

// No submission has been lost. A new server starts out so, and `invariants` keeps it so.
pub spec fn State.is_valid(self) -> Bool {
  every key: SeatKey {
    if @seats.row(key)?.has_submitted == true { @answers.row(key)?.owner == key.1 }
  }
}

pub proof fn new_state_is_valid() { claim State {}.is_valid() }

fn State.has_answer_if_submitted(self, key: SeatKey) -> Bool {
  @seats.get(key)?.has_submitted != true or @answers.get(key)?.owner == key.1
}

// She may keep the name that she had, or take one that no other account has. A withdrawn invitee
// still has a row in `names`, but no account.
pub fn State.may_be_named(
  self,
  accounts: members.Members,
  member_id: Str,
  old_name: UserName?,
  name: Str,
) -> Bool {
  // This is about the rows themselves, so that a slip in the index is noticed.
  spec is_taken = any id: Text {
    id != member_id and accounts.get(id) is not none and is_same_name(@names.row(id), name)
  }

  claim result == (is_same_name(old_name, name) or not is_taken)

  key = name_keys.of(name)
  if old_name is some(had) and name_keys.of(had) == key { return true }
  namesakes = @names.all_with_key(it => it.name_key, key).keys()
  namesakes.all(id => id == member_id or accounts.get(id) is none)
}

spec fn is_same_name(saved: UserName?, name: Str) -> Bool {
  saved is some(other) and name_keys.of(other) == name_keys.of(name)
}

// Whether it was closed before anyone had submitted.
pub fn is_called_off(questions: Questions, seats: Seats, id: Str) -> Bool {
  spec has_answers = any person_id: Text { seats.row((id, person_id))?.has_submitted == true }
  claim result == (questions.row(id)?.stage == :closed and not has_answers)

  if questions.get(id)?.stage != :closed { return false }
  seats.all().under(id).keys().all(key => seats.get(key)?.has_submitted != true)
}

pub fn State.is_called_off(self, id: Str) -> Bool { is_called_off(@questions, @seats, id) }

// Returns an outcome's follow-up, called-off ones aside.
pub fn State.follow_up_id(self, branch: Branch) -> Text? {
  claim if result is none {
    every id: Text {
      @questions.row(id)?.supposes.last() != branch or @is_called_off(id)
    }
  }

  @follow_up_ids(branch).first()
}

fn State.follow_up_ids(self, branch: Branch) -> List<Text> {
  // This is about the rows themselves, so that a slip in the index is noticed.
  claim every id: Text {
    result.has(id) == (@questions.row(id)?.supposes.last() == branch and not @is_called_off(id))
  }

  added = @questions.all_with_key(it => it.follows, (branch.question_id, branch.outcome)).keys()
  added.filter(id => not @is_called_off(id))
}

fn State.may_be_supposed(self, supposes: [Branch]) -> Bool {
  branch = supposes.last() else return true
  parent = @questions.get(branch.question_id) else return false
  parent.stage is not :draft
    and not @is_called_off(branch.question_id)
    and 0 <= branch.outcome < parent.wording.outcomes.size
    and supposes[..supposes.size - 1] == parent.supposes
    and supposes.size < longest_path
}

// A question is none before it's added, and after it's deleted.
fn is_next_step(was: Question?, now: Question?) -> Bool {
  earlier = was else return now?.stage == :draft
  match earlier.stage {
    :draft => now?.stage != :closed
    :open => now is some(later) and later.stage is :closed and later.wording == earlier.wording
    :closed => false
  }
}

// A question may ask about "the next 30 days", so its dates are part of what it means.
fn has_true_dates(was: Question?, now: Question?, changed_at: Moment) -> Bool {
  later = now else return true
  if was is some(earlier) and earlier.stage == later.stage {
    return later.since == earlier.since and later.opened_at == earlier.opened_at
  }

  opened_at = if later.stage is :open { some(changed_at) } else { was?.opened_at }
  later.since == changed_at and later.opened_at == opened_at
}

// Whether this is the user's own seat, on an open question that she hasn't yet submitted to.
fn State.is_answering(self, key: SeatKey, user_id: Str) -> Bool {
  key.1 == user_id
    and @seats.get(key)?.has_submitted == false
    and @questions.get(key.0)?.stage == :open
}

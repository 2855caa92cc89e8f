// What the server saves, and the rules that it follows. Rows are held in memory, and each change is
// synced to a log on disk before the reply is sent.
import server/members
import server/saved_state
import server/store
import ../share/wording { Wording }
import ./roles { Role }

// A form shows the message that follows each `where`.
pub type UserName = Text
  where not it.is_blank() and it.char_count() <= 100, "Enter a name of up to 100 characters."

pub type Stage = draft | open | closed

// `since` is when it reached its stage.
pub data Question { wording: Wording, author_id: Text, stage: Stage = :draft, since: Moment }

// A place on a question's panel.
pub data Seat { has_submitted: Bool = false }

// A question's id, and then a scientist's.
pub type SeatKey = (Text, Text)

pub type State {
  // By user id. Show these to others, and not email addresses.
  pub names: store.Table<Text, UserName> = store.Table(),
  pub questions: store.Table<Text, Question> = store.Table(),  // by id
  pub seats: store.Table<SeatKey, Seat> = store.Table(),
}

pub State is store.Tables

pub const database = saved_state.Database<State>.new()

// Users sign in with an email address that they've shown is theirs. Their session is in a cookie.
pub const store_options: saved_state.Options = saved_state.Options {
  members: members.Options {
    token_transport: :cookie,
    names: :confirmed_emails,
    // So that an admin who leaves can be removed by another. Any admin can then demote or disable
    // the rest, so say that in your README.
    top_role: Role.admin.rank(),
  },
}

pub State is saved_state.Stored {
  keeps_members = true
  keeps_jobs = true
  staff_role = Role.facilitator.rank()  // The lowest rank for an export that takes `Staff`.

  // This runs after every change, whichever mutation, job or sign-up made it. If a rule is broken,
  // nothing is saved. Each `proved require` has `stet prove` show that no mutation breaks its rule.
  fn rules(before: State, after: State, edit tx: saved_state.Tx) {
    State { names, questions, seats } = after
    is_facilitator = tx.role >= Role.facilitator.rank()

    only_own_name = names.all_changes(before.names, (member_id, _, _) => member_id == tx.user_id)
    tx.guard_rule("only a facilitator can set someone else's name", only_own_name or is_facilitator)

    kept_facilitators = tx.keeps_rule(
      "only a facilitator changes a question",
      is_facilitator or questions.all_changes(before.questions, (_, _, _) => false),
    )
    proved require kept_facilitators

    kept_stages = tx.keeps_rule(
      "an open question can only be closed, and a closed one never changes",
      questions.all_changes(before.questions, (_, was, now) => is_next_step(was, now)),
    )
    proved require kept_stages

    kept_panels = tx.keeps_rule(
      "only a facilitator changes who is on a panel",
      seats.all_changes(before.seats, (_, was, now) => {
        is_facilitator or (was is not none and now is not none)
      }),
    )
    proved require kept_panels

    kept_seats = tx.keeps_rule(
      "a seat never changes after its submission, or after its question has closed",
      seats.all_changes(before.seats, (key, was, _) => {
        was?.has_submitted != true and before.questions.get(key.0)?.stage != :closed
      }),
    )
    proved require kept_seats
  }
}

// A question is none before it's added, and after it's deleted.
fn is_next_step(was: Question?, now: Question?) -> Bool {
  earlier = was else return now?.stage == :draft
  match earlier.stage {
    :draft => now?.stage != :closed
    :open => now is some(later) and later.stage is :closed and later.wording == earlier.wording
    :closed => false
  }
}

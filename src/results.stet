// What a closed question shows.
import server/backend { User }
import server/store
import ../share/chances { Chance, Range }
import ../share/wording { Outcome }
import ./access { Revealed }
import ./pooling
import ./state { State, UserName }

// What one scientist said of one outcome.
pub data Opinion { key id: Text, name: Text, is_me: Bool, range: Range, estimate: Chance }

// The opinions run from the lowest estimate to the highest. `gap` is none if they all agree.
pub data PooledOutcome { outcome: Outcome, odds: Chance, gap: Range?, opinions: List<Opinion> }

pub data Remark { key id: Text, name: Text, text: Text }

pub data Results { answer_count: Int, outcomes: List<PooledOutcome>, remarks: List<Remark> }

// Returns none until the question has closed, and also if nobody submitted.
export query pooled(user: User, db: State, id: Text) -> Results? {
  outcomes = access.question(db, user, id).wording.outcomes
  panel = submissions(access.revealed_answers(db, user, id), db.names)
  if panel.is_empty() { none } else { pool(outcomes, panel, user.id) }
}

data Submission { id: Text, name: Text, ranges: List<Range>, estimates: List<Int>, reasoning: Text }

fn submissions(revealed: [Revealed], names: store.Table<Text, UserName>) -> List<Submission> {
  revealed.map(it => Submission {
    id: it.author_id,
    name: names.get(it.author_id) else panic("everyone on a panel has a name"),
    ranges: it.answer.ranges,
    estimates: pooling.best_estimates(it.answer.ranges),
    reasoning: it.answer.reasoning,
  })
}

fn pool(outcomes: [Outcome], panel: [Submission], viewer_id: Str) -> Results {
  odds = pooling.average(panel.map(it => it.estimates), outcomes.size)
  Results {
    answer_count: panel.size,
    outcomes: List.filled_by(outcomes.size, i => PooledOutcome {
      outcome: outcomes[i],
      odds: odds[i],
      gap: pooling.gap(panel.map(it => it.ranges[i])),
      opinions: opinions_of(panel, i, viewer_id),
    }),
    remarks: panel
      .filter(it => not it.reasoning.is_blank())
      .map(it => Remark { id: it.id, name: it.name, text: it.reasoning }),
  }
}

fn opinions_of(panel: [Submission], outcome: Size, viewer_id: Str) -> List<Opinion> {
  opinions = panel.map(it => Opinion {
    id: it.id,
    name: it.name,
    is_me: it.id == viewer_id,
    range: it.ranges[outcome],
    estimate: it.estimates[outcome],
  })

  opinions.sorted_by(it => (it.estimate, it.range.low, it.name[..]))
}

// What a closed question shows.
import server/backend { User }
import server/private_rows
import ../share/chances { Chance, Range }
import ../share/coherence
import ../share/wording { Outcome }
import ./access { Revealed }
import ./pooling
import ./state { Answer, Names, State }

// What one scientist said of one outcome.
pub data Opinion { key id: Text, name: Text, is_me: Bool, range: Range, estimate: Chance }

// The opinions run from the lowest estimate to the highest. `gap` is none if they all agree.
pub data PooledOutcome { outcome: Outcome, odds: Chance, gap: Range?, opinions: List<Opinion> }

pub data Remark { key id: Text, name: Text, text: Text }

pub data Results { answer_count: Int, outcomes: List<PooledOutcome>, remarks: List<Remark> }

// Returns none until the question has closed, and also if nobody submitted.
export query pooled(user: User, db: State, id: Text) -> Results? {
  spec question = db.questions.row(id)
  claim succeeds == access.is_shown_to(db, user, id)
  claim if succeeds and result is not none { question?.stage == :closed }
  claim if succeeds and result is none and db.is_valid() and question?.stage == :closed {
    every author_id: Text { not has_submitted(db, id, author_id) }
  }

  // There are odds for each of the question's outcomes, and they total 100%.
  claim if succeeds and result is some(sent) {
    question is some(asked)
      and sent.outcomes.map(row => row.outcome) == asked.wording.outcomes
      and sent.outcomes.sum(row => row.odds) == 1_000
  }

  // Each submitted answer is counted exactly once, and nothing else is.
  claim if succeeds and result is some(sent) {
    every i, row in sent.outcomes {
      (if db.is_valid() { has_every_author(db, id, row.opinions) })
        and row.opinions.all_distinct(it => it.id)
        and row.opinions.size == sent.answer_count
        and every opinion in row.opinions { is_as_submitted(db, id, i, opinion) }
    }
  }

  claim if succeeds and result is some(sent) {
    every row in sent.outcomes { has_widest_gap(row) }
  }

  claim if succeeds and result is some(sent) {
    are_averages(sent.outcomes, submissions(access.revealed_answers(db, user, id), db.names))
  }

  // Nobody is quoted under another's name, or from an answer that she didn't submit.
  claim if succeeds and result is some(sent) {
    every it in sent.remarks {
      submitted(db, id, it.id)?.reasoning == it.text and db.names.row(it.id) == it.name
    }
  }

  // Whatever the method, the odds are never below everyone's range, or above everyone's.
  claim if succeeds and result is some(sent) {
    every row in sent.outcomes { is_within_ranges(row) }
  }

  // People quote "<0.1%" and ">99.9%" as limits, so no rounding may make either false.
  claim if succeeds and result is some(sent) {
    counted = submissions(access.revealed_answers(db, user, id), db.names)
    pooling.are_limits_true(sent.outcomes.map(row => Int(row.odds)), counted.map(it => it.ranges))
  }

  outcomes = access.question(db, user, id).wording.outcomes
  panel = submissions(access.revealed_answers(db, user, id), db.names)
  prove panel.all_distinct(it => it.id)
  prove every it in panel { submitted(db, id, it.id)?.ranges == it.ranges }
  prove every author_id: Text {
    if db.is_valid() and question?.stage == :closed and has_submitted(db, id, author_id) {
      any it in panel { it.id == author_id }
    }
  }

  if panel.is_empty() { none } else { pool(outcomes, panel, user.id) }
}

data Submission { id: Text, name: Text, ranges: List<Range>, estimates: List<Int>, reasoning: Text }

fn submissions(revealed: [Revealed], names: Names) -> List<Submission> {
  claim result.size == revealed.size
  claim every i, it in result {
    it.id == revealed[i].author_id
      and it.ranges == revealed[i].answer.ranges
      and names.row(it.id) == it.name
      and it.reasoning == revealed[i].answer.reasoning
      and it.estimates == pooling.best_estimates(it.ranges)
      and coherence.lie_within(it.estimates, it.ranges)
  }

  revealed.map(it => Submission {
    id: it.author_id,
    name: names.get(it.author_id) else panic("everyone on a panel has a name"),
    ranges: it.answer.ranges,
    estimates: pooling.best_estimates(it.answer.ranges),
    reasoning: it.answer.reasoning,
  })
}

fn pool(outcomes: [Outcome], panel: [Submission], viewer_id: Str) -> Results {
  proved require every it in panel { coherence.lie_within(it.estimates, it.ranges) }
  require every it in panel { it.ranges.size == outcomes.size }
  claim result.answer_count == panel.size and result.outcomes.size == outcomes.size
  claim result.outcomes.sum(row => row.odds) == 1_000
  claim every i, row in result.outcomes {
    row.outcome == outcomes[i] and row.opinions.size == panel.size and has_widest_gap(row)
  }

  claim every i, row in result.outcomes { are_opinions_of(row.opinions, panel, i) }
  claim pooling.are_limits_true(
    result.outcomes.map(row => Int(row.odds)),
    panel.map(it => it.ranges),
  )
  claim are_averages(result.outcomes, panel)
  claim every row in result.outcomes { is_within_ranges(row) }

  odds = pooling.odds(panel.map(it => it.ranges), panel.map(it => it.estimates), outcomes.size)
  prove every i, chance in odds {
    (any it in panel { it.ranges[i].low <= chance })
      and (any it in panel { chance <= it.ranges[i].high })
  }

  Results {
    answer_count: panel.size,
    outcomes: List.filled_by(outcomes.size, i => {
      opinions = opinions_of(panel, i, viewer_id)
      gap = pooling.gap(opinions.map(it => it.range))
      PooledOutcome { outcome: outcomes[i], odds: odds[i], gap, opinions }
    }),
    remarks: panel
      .filter(it => not it.reasoning.is_blank())
      .map(it => Remark { id: it.id, name: it.name, text: it.reasoning }),
  }
}

fn opinions_of(panel: [Submission], outcome: Size, viewer_id: Str) -> List<Opinion> {
  claim result.size == panel.size
  claim result.sum(it => it.estimate) == panel.sum(it => it.estimates[outcome])
  claim are_opinions_of(result, panel, outcome)

  opinions = panel.map(it => Opinion {
    id: it.id,
    name: it.name,
    is_me: it.id == viewer_id,
    range: it.ranges[outcome],
    estimate: it.estimates[outcome],
  })

  opinions.sorted_by(it => (it.estimate, it.range.low, it.name[..]))
}

// ## What the claims above mean

// The odds are the rounded estimates' average, unless that would show a limit that's untrue.
spec fn are_averages(rows: [PooledOutcome], panel: [Submission]) -> Bool {
  rounded_twice = pooling.average(panel.map(it => it.estimates), rows.size)
  if pooling.are_limits_true(rounded_twice, panel.map(it => it.ranges)) {
    every i, row in rows { row.odds == rounded_twice[i] and is_average(row) }
  } else {
    pooling.are_rounded_once(rows.map(row => Int(row.odds)), panel.map(it => it.ranges))
  }
}

// Whether the odds are less than a tenth of a point from the average of the best estimates.
spec fn is_average(row: PooledOutcome) -> Bool {
  count = row.opinions.size
  -count < row.odds * count - row.opinions.sum(it => it.estimate) < count
}

spec fn is_within_ranges(row: PooledOutcome) -> Bool {
  (any it in row.opinions { it.range.low <= row.odds })
    and (any it in row.opinions { row.odds <= it.range.high })
}

spec fn has_widest_gap(row: PooledOutcome) -> Bool {
  pooling.is_widest_gap(row.gap, row.opinions.map(it => it.range))
}

spec fn has_submitted(db: State, id: Text, author_id: Text) -> Bool {
  db.seats.row((id, author_id))?.has_submitted == true
}

spec fn submitted(db: State, id: Text, author_id: Text) -> Answer? {
  if not has_submitted(db, id, author_id) { return none }
  (try db.answers.row((id, author_id))).read(private_rows.read_as(author_id))
}

spec fn has_every_author(db: State, id: Text, opinions: [Opinion]) -> Bool {
  every author_id: Text {
    if has_submitted(db, id, author_id) { opinions.any(it => it.id == author_id) }
  }
}

spec fn is_as_submitted(db: State, id: Text, outcome: Int, opinion: Opinion) -> Bool {
  submitted(db, id, opinion.id) is some(answer)
    and db.names.row(opinion.id) == opinion.name
    and answer.ranges.get(outcome) == opinion.range
    and pooling.best_estimates(answer.ranges).get(outcome) == opinion.estimate
    and opinion.range.low <= opinion.estimate <= opinion.range.high
}

// Whether these are the panel's opinions of this outcome, in any order.
spec fn are_opinions_of(opinions: [Opinion], panel: [Submission], outcome: Int) -> Bool {
  opinions.all_distinct(it => it.id) == panel.all_distinct(it => it.id)
    and (every member in panel {
      any it in opinions { it.id == member.id }
    })
    and every it in opinions {
      any member in panel {
        it.id == member.id
          and it.name == member.name
          and member.ranges.get(outcome) == it.range
          and member.estimates.get(outcome) == it.estimate
      }
    }
}

// The chart of a closed question's pooled odds, with its overall odds if it's a follow-up.
import ../../share/chances { estimate_label }
import ../../share/overall { Overall }
import ../../share/wording { Outcome, Supposed, Wording, path_label }
import ../../src/questions { Details }
import ../../src/results { PooledOutcome, Results }
import ./scale { Axis, Span, Track, along }

pub view OddsChart(pooled: Results, overall: List<Overall>?, question: Details) {
  live widest = pooled.outcomes.filter_map(it => it.gap?.width()).max()

  <section class="card stack odds" aria-label="Pooled odds">
    <hgroup>
      <h2>"Pooled odds"</h2>
      <p>
        "The average of {pooled.answer_count.with_noun("answer", "answers")}, each with the same weight."
      </p>
      <WhichIsWhich path={question.supposing} has_overall={overall is not none}/>
    </hgroup>
    <ul
      class.with-overall={overall is not none}
      class.conditional={not question.supposing.is_empty()}
    >
      for i, row in pooled.outcomes key row.outcome.id {
        <OddsRow
          row={row}
          overall={overall.map(it => it[i])}
          question={question}
          is_widest={row.gap is some(gap) and @widest == gap.width()}
        />
      }
      <li aria-hidden="true"><Axis class="plot"/></li>
    </ul>
    <div class="row legend" aria-hidden="true">
      <span><i class="bar"></i>"Pooled odds"</span>
      <span><i class="dot"></i>"One scientist's best estimate"</span>
      <span><i class="gap"></i>"Gap between the furthest ranges"</span>
    </div>
  </section>
}

view WhichIsWhich(path: [Supposed], has_overall: Bool) {
  if path.is_empty() { return }
  <p>
    <strong>"Pooled odds are conditional."</strong>" They only hold supposing {path_label(path)}."
  </p>
  <p>
    if has_overall {
      <strong>"Overall odds suppose nothing."</strong>
      " They're the chance that all of that happens, and then this outcome."
    } else {
      <strong>"Overall odds aren't available."</strong>
      " They need every question above this one to have closed with odds, and to be one that you may see."
    }
  </p>
}

view OddsRow(row: PooledOutcome, overall: Overall?, question: Details, is_widest: Bool) {
  <li>
    <div class="what">
      <strong>{row.outcome.name}</strong>
      <small class="muted">{row.outcome.definition}</small>
      if is_widest { <span class="badge warning">"Widest disagreement"</span> }
    </div>
    <div class="figures">
      if not question.supposing.is_empty() { <small class="muted">"Pooled (conditional)"</small> }
      <strong class="pooled">{estimate_label(row.odds)}</strong>
      if question.earlier_id is some(id) {
        <EarlierOdds id={id} asked={question.wording} outcome={row.outcome}/>
      }
    </div>
    if overall is some(product) {
      <div class="figures boxed">
        <small>"Overall"</small><strong class="overall">{product.label()}</strong>
      </div>
    }
    <div class="plot">
      <Track class="thick"><div class="bar" style.width="{along(row.odds)}%"></div></Track>
      <Track>
        if row.gap is some(gap) { <Span class="gap" range={gap}/> }
        for opinion in row.opinions {
          <div
            class="dot"
            style.left="{along(opinion.estimate)}%"
            data-tip="{opinion.name}: {estimate_label(opinion.estimate)}"
          ></div>
        }
      </Track>
    </div>
  </li>
}

view EarlierOdds(id: Text, asked: Wording, outcome: Outcome) {
  live last_round = Server.questions.details(id)
  live earlier = Server.results.pooled(id)

  asked_then = @last_round?.wording else return
  position = asked_then.position_of_same(asked, outcome) else return

  if @earlier is some(some(pooled)) {
    <small class="muted earlier">"was {estimate_label(pooled.outcomes[position].odds)}"</small>
  }
}

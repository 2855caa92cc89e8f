// Where a closed question's panel differs, and what each of them said.
import avatar { Avatar }
import ../../share/chances { Range, percent, points }
import ../../src/results { Opinion, PooledOutcome, Remark }
import ./prose { Prose }
import ./scale { Axis, Marker, Span, Track }

pub view Disagreements(outcomes: [PooledOutcome]) {
  <section class="stack">
    <hgroup>
      <h2>"Disagreements, widest first"</h2>
      <p>"Each bar is a scientist's range, and the line marks the pooled odds."</p>
    </hgroup>
    for row in outcomes.sorted_by(it => -(it.gap?.width() else 0)) key row.outcome.id {
      <Disagreement row={row}/>
    }
  </section>
}

view Disagreement(row: PooledOutcome) {
  <article class="card disagreement">
    <div class="row">
      <h3>{row.outcome.name}</h3>
      if row.gap is some(gap) {
        <span class="badge warning end">"{points(gap.width())} apart"</span>
      } else {
        <span class="badge success end">"No gap"</span>
      }
    </div>
    <p class="muted">
      if row.gap is some(gap) {
        {describe(gap, row.opinions)}
      } else {
        "Everyone's range has a value in common."
      }
    </p>
    <ul>
      for opinion in row.opinions {
        <li class.mine={opinion.is_me}>
          <span class="name">{opinion.name}</span>
          <Track>
            if row.gap is some(gap) { <Span class="gap" range={gap}/> }
            <Span class="own" range={opinion.range}/>
            <Marker at={row.odds}/>
          </Track>
          <span class="figure">{opinion.range.label()}</span>
        </li>
      }
      <li aria-hidden="true"><Axis class="ticks"/></li>
    </ul>
  </article>
}

// A few points can be a large factor for a rare outcome, so this gives that too.
fn describe(gap: Range, opinions: [Opinion]) -> Text {
  lowest = opinions.filter(it => it.range.high == gap.low).map(it => it.name).join(", ")
  highest = opinions.filter(it => it.range.low == gap.high).map(it => it.name).join(", ")
  ends = "From at most {percent(gap.low)} ({lowest}) to at least {percent(gap.high)} ({highest})"
  if gap.low == 0 or gap.high < 2 * gap.low { return "{ends}." }
  "{ends}, a factor of {gap.high / gap.low} or more."
}

pub view Remarks(remarks: [Remark]) {
  if remarks.is_empty() { return }
  <section class="card stack">
    <h2>"Their reasoning"</h2>
    for remark in remarks {
      <div class="remark">
        <div class="row"><Avatar name={remark.name}/><strong>{remark.name}</strong></div>
        <Prose text={remark.text}/>
      </div>
    }
  </section>
}

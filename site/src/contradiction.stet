// Showing a scientist whether her ranges can total 100%, and why not.
import ../../share/chances { Range, certain, percent, points }
import ../../share/coherence
import ../../share/wording { Outcome }
import ./scale { Marker, Span, Track }

// Draws nothing if her bets agree with each other.
pub view Contradiction(outcomes: [Outcome], ranges: [Range]) {
  match coherence.verdict(ranges) {
    :too_high(least) => <Explanation
      lead="You rated these at least as likely as lotteries that add up to {percent(least)}:"
      outcomes={outcomes}
      bounds={ranges.map(range => range.low)}
    >
      "But only one outcome can happen, so that's {points(least - certain)} too many. Redo whichever you rated too high."
    </Explanation>
    :too_low(most) => <Explanation
      lead="You rated these no more likely than lotteries that add up to {percent(most)}:"
      outcomes={outcomes}
      bounds={ranges.map(range => range.high)}
    >
      "But one outcome has to happen, so that's {points(certain - most)} too few. Redo whichever you rated too low."
    </Explanation>
    :unfinished | :ready => {}
  }
}

view Explanation(lead: Str, outcomes: [Outcome], bounds: [chances.Chance], children: view()) {
  <div class="alert warning" role="status">
    <div class="stack contradiction">
      <strong>"Your bets contradict each other"</strong>
      <p>{lead}</p>
      <ul>
        for i, outcome in outcomes if bounds[i] > 0 {
          <li>"{outcome.name}: " <strong>{percent(bounds[i])}</strong></li>
        }
      </ul>
      <p>children()</p>
    </div>
  </div>
}

// Says what this outcome would have to be to end a contradiction. It says nothing if changing this
// one alone couldn't.
pub view RoomHint(ranges: [Range], position: Size) {
  if coherence.can_total_100(ranges) { return }

  (least, most) = coherence.room_for(ranges, position) else return

  <small class="warning room">
    "Your other bets leave {chances.percent_number(least)}–{percent(most)} for this."
  </small>
}

// The totals that her ranges allow, on a scale from 0 to 200%.
pub view TotalGauge(ranges: [Range]) {
  live least = coherence.least_total(ranges)
  live greatest = coherence.greatest_total(ranges)

  <div class="gauge" class.fits={coherence.can_total_100(ranges)}>
    <p>
      "Together, your ranges allow a total of "
      <strong>"{chances.percent_number(@least)}–{percent(@greatest)}"</strong>
    </p>
    <Track>
      <Span
        range={Range {
          low: min(@least / 2, certain - 1),
          high: min(@greatest.ceil_div(2), certain),
        }}
      />
      <Marker at={certain / 2}/>
    </Track>
    <div class="ends" aria-hidden="true">
      <span>"0%"</span>
      <strong>"Has to include 100%"</strong>
      <span>"200%+"</span>
    </div>
  </div>
}

// A bet on offer, and what the bets so far have shown.
import icons { Icon }
import widgets/shortcuts
import ../../share/bets { Bet, Choice, bets_per_outcome }
import ../../share/chances { Chance, Range, full_range, percent }
import ./scale { Axis, Marker, Span, Track }

// `name` is the outcome's, and `children` is its picture.
pub view Offer(name: Str, range: Range, lottery: Chance, children: view(), on.choose: Choice) {
  live urn = Urn.with_odds(lottery)

  <hgroup>
    <h2>"Which would you rather bet on?"</h2>
    <p>
      <strong>"Bet {bets.behind(range).size + 1} of {bets_per_outcome}."</strong>
      " The prize is the same, and is paid on the same day. If they seem equally good, pick either."
    </p>
  </hgroup>
  <div class="offer">
    <button
      class="plain side"
      aria-label="Bet on the outcome"
      aria-describedby="outcome-terms"
      on.click={on.choose(:outcome)}
    >
      <span class="eyebrow">"Bet on the outcome"</span>
      <span class="picture">children()</span>
      <span id="outcome-terms" class="terms">
        <strong>{name}</strong>
        <span>"You win if this is what happens."</span>
      </span>
      <span class="wide-only"><shortcuts.KeyCaps keys="left"/></span>
    </button>
    <span class="muted wide-only">"or"</span>
    <button
      class="plain side lottery"
      aria-label="Bet on the lottery"
      aria-describedby="lottery-terms"
      on.click={on.choose(:lottery)}
    >
      <span class="eyebrow">"Bet on the lottery"</span>
      <span class="picture"><Balls urn={@urn}/></span>
      <span id="lottery-terms" class="terms" aria-live="polite">
        <strong>"{percent(lottery)} chance"</strong>
        <span>
          "You draw one of {@urn.size.with_commas()} balls, and {@urn.winners} would win."
        </span>
      </span>
      <span class="wide-only"><shortcuts.KeyCaps keys="right"/></span>
    </button>
  </div>
}

// Returns the choice that a key makes, if any. A key that's held down only makes one.
pub fn choice_for(key: KeyEvent) -> Choice? {
  if key.repeat { return none }
  var listener = shortcuts.Listener()
  listener.press(key, [
    shortcuts.Command { id: Choice.outcome, label: "Bet on the outcome", keys: "left" },
    shortcuts.Command { id: Choice.lottery, label: "Bet on the lottery", keys: "right" },
  ])
}

// It's drawn at rest, so that it doesn't suggest any outcome.
pub view Volcano() {
  <svg class="volcano" viewBox="0 0 100 50" aria-hidden="true">
    <path class="cone" d="M2 49 C22 42 33 26 41 7 L46 9 L51 7.5 L55 9 L59 7 C67 26 78 42 98 49 Z"/>
    <path
      class="cap"
      d="M35.2 19.5 L41 7 L46 9 L51 7.5 L55 9 L59 7 L64.8 19.5 L59 17 L55 24 L50 17.5 L44 22 L41 17 Z"
    />
  </svg>
}

data Urn { size: Int, columns: Int, winners: Int }

// Whole percents are easier to count among 100 balls, but tenths need 1,000.
fn Urn.with_odds(odds: Chance) -> Urn {
  if odds % 10 == 0 { return Urn { size: 100, columns: 10, winners: odds / 10 } }
  Urn { size: 1_000, columns: 40, winners: odds }
}

view Balls(urn: Urn) {
  <svg viewBox="-1 -1 {urn.columns + 1} {urn.size / urn.columns + 1}" aria-hidden="true">
    for ball in 0..urn.size {
      <circle
        class="ball"
        class.winner={ball < urn.winners}
        cx="{ball % urn.columns}"
        cy="{ball / urn.columns}"
        r="0.42"
      />
    }
  </svg>
}

// Takes the offer's place once there are no bets left.
pub view Settled(range: Range, children: view()) {
  <div class="card settled">
    <p class="muted">"Your bets put this outcome at"</p>
    <strong>{range.label()}</strong>
    children()
  </div>
}

pub view RangeSoFar(range: Range, on.undo, on.redo) {
  <div class="stack">
    <div class="row">
      <h2 class="range-so-far" aria-live="polite">"Your range: {range.label()}"</h2>
      <div class="row end">
        <button class="ghost" disabled={range == full_range} on.click={await on.undo()}>
          <Icon name={icons.undo_2}/>
          "Undo"
        </button>
        <button class="ghost" disabled={range == full_range} on.click={await on.redo()}>
          <Icon name={icons.rotate_ccw}/>
          "Redo this outcome"
        </button>
      </div>
    </div>
    <div class="drawing">
      <Track>
        <Span range={range}/>
        if bets.next_lottery(range) is some(lottery) { <Marker at={lottery}/> }
      </Track>
      <Axis/>
    </div>
    <ol class="history muted">
      for i, bet in bets.behind(range) key i { <li>{meaning(bet)}</li> }
    </ol>
  </div>
}

fn meaning(bet: Bet) -> Text {
  odds = percent(bet.lottery)
  match bet.choice {
    :outcome => "You passed up the {odds} lottery, so you give this at least {odds}."
    :lottery => "You took the {odds} lottery, so you give this at most {odds}."
  }
}

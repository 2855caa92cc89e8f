// Where a scientist makes her bets on one outcome.
import calls { Seen }
import icons { Icon }
import ../../share/bets { Choice }
import ../../share/chances { Range, full_range }
import ../../src/answers
import ../../src/questions { Details }
import ./bet_views { Offer, RangeSoFar }
import ./contradiction { Contradiction }
import ./layout { Shell }

// Outcomes are numbered from 1 in an address.
pub fn address(question_id: Str, outcome: Int) -> Href {
  "/questions/{question_id}/outcomes/{outcome + 1}"
}

view BetScreen(id: Text, number: u8) at "/questions/{id}/outcomes/{number}" in Shell {
  live question = await Server.questions.details(id)
  live answer = await Server.answers.mine(id)
  live position = Int(number) - 1
  live range = @answer.ranges.get(@position)

  action choose(choice: Choice) {
    skip if running

    if @range is some(shown) and not bets.is_settled(shown) and @question.why_no_bets is none {
      await Server.answers.choose(id, @position, Seen.of(shown), choice)
    }
  }

  <title>"Bets: {@question.wording.title}"</title>
  <div
    class="betting stack"
    on.keydown={if bet_views.choice_for(event) is some(choice) { choose(choice) }}
  >
    <a class="back" href="/questions/{id}">
      <Icon name={icons.arrow_left}/>
      "{@question.wording.volcano}: {@question.wording.title}"
    </a>
    if @question.why_no_bets is some(reason) {
      <p class="alert">{reason}</p>
    } else if @range is none {
      <p class="alert">"There's no such outcome."</p>
    } else {
      <Bets
        question={@question}
        ranges={@answer.ranges}
        position={@position}
        on.choose={choose(value)}
      />
    }
  </div>
}

view Bets(question: Details, ranges: [Range], position: Int, on.choose: Choice) {
  live outcome = question.wording.outcomes[position]
  live range = ranges[position]

  <hgroup>
    <p class="eyebrow">"Outcome {position + 1} of {ranges.size}"</p>
    <h1>{@outcome.name}</h1>
    <p>{@outcome.definition}</p>
  </hgroup>
  if bets.next_lottery(@range) is some(lottery) {
    <Offer outcome={@outcome} range={@range} lottery={lottery} on.choose={on.choose(value)}/>
  } else {
    <Settled question={question} ranges={ranges} range={@range}/>
  }
  <Contradiction outcomes={question.wording.outcomes} ranges={ranges}/>
  <RangeSoFar range={@range}>
    <button
      class="ghost"
      disabled={@range == full_range}
      on.click={await Server.answers.undo(question.id, position, Seen.of(@range))}
    >
      <Icon name={icons.undo_2}/>
      "Undo"
    </button>
    <button
      class="ghost"
      disabled={@range == full_range}
      on.click={await Server.answers.redo(question.id, position, Seen.of(@range))}
    >
      <Icon name={icons.rotate_ccw}/>
      "Redo this outcome"
    </button>
  </RangeSoFar>
}

view Settled(question: Details, ranges: [Range], range: Range) {
  <div class="card settled">
    <p class="muted">"Your bets put this outcome at"</p>
    <strong>{range.label()}</strong>
    if ranges.find_where(it => not bets.is_settled(it)) is some(next) {
      <a class="button primary" href={address(question.id, next)} autofocus>"Next outcome"</a>
    } else {
      <a class="button primary" href="/questions/{question.id}" autofocus>"Review your answer"</a>
    }
  </div>
}

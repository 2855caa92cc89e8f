// Where a scientist makes her bets on one outcome.
import calls
import icons { Icon }
import ../../share/bets { Choice }
import ../../share/chances { Range }
import ../../src/answers
import ../../src/questions { Details }
import ./bet_views { Offer, RangeSoFar, Settled, Volcano, choice_for }
import ./contradiction { Contradiction }
import ./layout { Shell }
import ./supposing { Supposing }

// Outcomes are numbered from 1 in an address.
pub fn address(question_id: Str, outcome: Int) -> Href {
  "/questions/{question_id}/outcomes/{outcome + 1}"
}

view BetScreen(id: Text, number: u8) at "/questions/{id}/outcomes/{number}" in Shell {
  live question = await Server.questions.details(id)
  live answer = await Server.answers.mine(id)
  live position = Int(number) - 1

  <title>"Bets: {@question.wording.title}"</title>
  if @question.why_no_bets is none and 0 <= @position < @answer.ranges.size {
    <Bets question={@question} ranges={@answer.ranges} position={@position}/>
  } else {
    <BackLink question={@question}/>
    <p class="alert">{@question.why_no_bets else "There's no such outcome."}</p>
  }
}

view BackLink(question: Details) {
  <a class="back" href="/questions/{question.id}">
    <Icon name={icons.arrow_left}/>
    "{question.wording.volcano}: {question.wording.title}"
  </a>
}

view Bets(question: Details, ranges: [Range], position: Int) {
  live outcome = question.wording.outcomes[position]
  live range = ranges[position]
  live decision = calls.deciding_on(@range)

  action choose(choice: Choice) {
    skip if running

    if bets.is_settled(@range) { return }
    await Server.answers.choose(question.id, position, @decision.seen, choice)
  }

  <div class="betting stack" on.keydown={if choice_for(event) is some(choice) { choose(choice) }}>
    <BackLink question={question}/>
    <Supposing path={question.supposing}/>
    <hgroup>
      <p class="eyebrow">"Outcome {position + 1} of {ranges.size}"</p>
      <h1>{@outcome.name}</h1>
      <p>{@outcome.definition}</p>
    </hgroup>
    if bets.next_lottery(@range) is some(lottery) {
      <Offer name={@outcome.name} range={@range} lottery={lottery} on.choose={choose(value)}>
        <Volcano/>
      </Offer>
    } else {
      <Settled range={@range}><NextLink id={question.id} ranges={ranges}/></Settled>
    }
    <RangeSoFar
      range={@range}
      on.undo={await Server.answers.undo(question.id, position, @decision.seen)}
      on.redo={await Server.answers.redo(question.id, position, @decision.seen)}
    />
    <Contradiction outcomes={question.wording.outcomes} ranges={ranges}/>
  </div>
}

view NextLink(id: Str, ranges: [Range]) {
  if ranges.find_where(range => not bets.is_settled(range)) is some(next) {
    <a class="button primary" href={address(id, next)} autofocus>"Next outcome"</a>
  } else {
    <a class="button primary" href="/questions/{id}" autofocus>"Review your answer"</a>
  }
}

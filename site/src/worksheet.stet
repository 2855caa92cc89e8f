// A scientist's own answer to a question: her ranges, how they add up, and submitting them.
import calls
import drafts { Autosave }
import editing { Draft }
import icons { Icon }
import router
import widgets/dialog
import ../../share/bets
import ../../share/chances { Range, full_range }
import ../../share/coherence
import ../../src/answers { OwnAnswer, Reasoning }
import ../../src/questions { Details }
import ./bet_screen
import ./contradiction { Contradiction, RoomHint, TotalGauge }
import ./keep_answer { KeepDialog, KeepOffer }
import ./prose { Prose }
import ./scale { Span, Track }

pub view Worksheet(question: Details, answer: OwnAnswer) {
  var is_keeping = false

  <section class="stack">
    <hgroup>
      <h2>"Your answer"</h2>
      <p>
        "Exactly one of these will happen. Five quick bets on each find the odds that you give it."
      </p>
    </hgroup>
    if answer.keepable is not none { <KeepOffer on.keep={@is_keeping = true}/> }
    <OwnRanges question={question} ranges={answer.ranges}/>
    if has_bets(answer) {
      <TotalGauge ranges={answer.ranges}/>
      <Contradiction outcomes={question.wording.outcomes} ranges={answer.ranges}/>
    }
    if has_bets(answer) or answer.keepable is not none {
      <SubmitForm question={question} answer={answer} is_keeping={edit @is_keeping}/>
    }
  </section>
}

fn has_bets(answer: OwnAnswer) -> Bool { answer.ranges.any(range => range != full_range) }

pub view SubmittedAnswer(question: Details, answer: OwnAnswer) {
  <section class="stack">
    <h2>"Your answer"</h2>
    <p class="alert success" role="status">
      <Icon name={icons.lock}/>
      "Submitted. Nobody else can see it until the question closes."
    </p>
    <OwnRanges question={question} ranges={answer.ranges}/>
    if not answer.reasoning.is_blank() {
      <div><h3>"Your reasoning"</h3><Prose text={answer.reasoning}/></div>
    }
  </section>
}

view OwnRanges(question: Details, ranges: [Range]) {
  <ul class="own-ranges">
    for i, outcome in question.wording.outcomes {
      range = ranges[i]
      <li class.unsettled={not bets.is_settled(range)}>
        <div class="what">
          <strong>{outcome.name}</strong>
          <small class="muted">{outcome.definition}</small>
          <RoomHint ranges={ranges} position={i}/>
        </div>
        <span class="figure">{range.label()}</span>
        if question.why_no_bets is none {
          <BetButton question={question} ranges={ranges} position={i}/>
        }
        <Track class="bar"><Span range={range}/></Track>
      </li>
    }
  </ul>
}

view BetButton(question: Details, ranges: [Range], position: Size) {
  live name = question.wording.outcomes[position].name
  live range = ranges[position]
  live decision = calls.deciding_on(@range)

  action redo() {
    skip if running

    await Server.answers.redo(question.id, position, @decision.seen)
    router.push(bet_screen.address(question.id, position))
  }

  if bets.is_settled(@range) {
    <button aria-label="Redo {@name}" on.click={redo()}>"Redo"</button>
  } else {
    verb = if @range == full_range { "Start" } else { "Continue" }
    <a
      class="button"
      class.primary={ranges.find_where(it => not bets.is_settled(it)) == position}
      aria-label="{verb} {@name}"
      href={bet_screen.address(question.id, position)}
    >
      {verb}
    </a>
  }
}

const submit_warning = "You can't change it afterward. Once the question closes, the panel and the facilitators will see it under your name."

// `is_keeping` says whether she's being asked to confirm her last answer.
view SubmitForm(question: Details, answer: OwnAnswer, edit is_keeping: Bool) {
  live decision = calls.deciding_on(answer.ranges)
  live objection = coherence.verdict(answer.ranges).objection()
  var reasoning = Draft<Reasoning>.blank()

  <form
    edits={edit @reasoning}
    key={question.id}
    on.submit={
      // The offer goes, and its dialog with it, if she submits in a later round meanwhile.
      if @is_keeping and answer.keepable is not none {
        @is_keeping = false  // so that the dialog doesn't hide a refusal
        await Server.answers.keep(question.id, @decision.seen, form)
      } else if await dialog.confirm("Submit your answer?", submit_warning, accept: "Submit it") {
        await Server.answers.submit(question.id, @decision.seen, form)
      }
    }
  >
    <label>
      "Your reasoning (optional)"
      <textarea
        value={edit @reasoning}
        placeholder="Which signals or past eruptions weighed most with you?"
      ></textarea>
    </label>
    <Autosave name="reasoning"/>
    <div class="row">
      <button class.primary={@objection is none} disabled={@objection is not none}>
        "Submit your answer"
      </button>
      <p class="muted">{@objection else "Your ranges fit together."}</p>
    </div>
    if @is_keeping and answer.keepable is some(kept) {
      <KeepDialog
        outcomes={question.wording.outcomes}
        kept={kept}
        has_bets={has_bets(answer)}
        reasoning={@reasoning.text()}
        warning={submit_warning}
        on.cancel={@is_keeping = false}
      />
    }
  </form>
}

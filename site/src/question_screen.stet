// One question. What it shows depends on its stage, and on who is looking.
import icons { Icon }
import locale
import ../../share/wording { Outcome }
import ../../src/answers { OwnAnswer }
import ../../src/questions { Details }
import ../../src/results
import ../../src/trees
import ./disagreements { Disagreements, Remarks }
import ./download { DownloadButton }
import ./follow_up_list { FollowUpList }
import ./layout { Shell }
import ./odds_chart { OddsChart }
import ./panel { Panel }
import ./prose { Prose }
import ./question_buttons { QuestionButtons }
import ./supposing { Supposing }
import ./worksheet { SubmittedAnswer, Worksheet }

view QuestionScreen(id: Text) at "/questions/{id}" in Shell {
  live question = await Server.questions.details(id)
  live answer = await Server.answers.mine(id)
  live pooled = await Server.results.pooled(id)
  live overall = await Server.trees.overall_odds(id)

  <title>{@question.wording.title}</title>
  <header>
    <Heading question={@question}/>
    <div class="row unprinted">
      if @question.has_tree {
        <a class="button" href="/questions/{id}/tree"><Icon name={icons.list_tree}/>"Event tree"</a>
      }
      if @pooled is some(pooled) {
        <DownloadButton question={@question} pooled={pooled} overall={@overall}/>
      }
      if @question.may_run { <QuestionButtons question={@question}/> }
    </div>
  </header>
  <Supposing path={@question.supposing}/>
  if @pooled is some(pooled) {
    <OddsChart pooled={pooled} overall={@overall} question={@question}/>
  }
  <div class="with-aside">
    <div class="stack">
      if @pooled is some(pooled) {
        <Disagreements outcomes={pooled.outcomes}/>
        <Briefing text={@question.wording.briefing}/>
      } else {
        <Briefing text={@question.wording.briefing}/>
        <BeforeResults question={@question} answer={@answer}/>
      }
    </div>
    <div class="stack">
      <FollowUpList question={@question}/>
      if @pooled is some(pooled) { <Remarks remarks={pooled.remarks}/> }
      <Panel question={@question}/>
    </div>
  </div>
}

view BeforeResults(question: Details, answer: OwnAnswer) {
  if question.stage is :closed and not question.panel.any(it => it.has_submitted) {
    <p class="alert">"This question was closed before anyone submitted, so it has no odds."</p>
  }
  if question.why_no_bets is none {
    <Worksheet question={question} answer={answer}/>
  } else if question.panel.any(it => it.is_me and it.has_submitted) {
    <SubmittedAnswer question={question} answer={answer}/>
  } else {
    <OutcomeList outcomes={question.wording.outcomes}/>
  }
}

// A question may ask about "the next 30 days", so it always shows when it was opened.
view Heading(question: Details) {
  <hgroup>
    <p class="eyebrow">{question.wording.volcano}</p>
    <h1>{question.wording.title}</h1>
    <p>
      if question.opened_at is some(opened_at) {
        "Opened {locale.date_time(opened_at)}"
      } else {
        "Draft"
      }
      if question.stage is :closed { " · Closed {locale.date_time(question.since)}" }
      " · Posed by {question.author}"
      if question.earlier_id is some(id) { " · " <a href="/questions/{id}">"Last round"</a> }
    </p>
  </hgroup>
}

view Briefing(text: Str) {
  if text.is_blank() { return }
  <section class="briefing"><h2>"Briefing"</h2><Prose text={text}/></section>
}

view OutcomeList(outcomes: [Outcome]) {
  <section class="stack">
    <hgroup><h2>"Outcomes"</h2><p>"Exactly one of these will happen."</p></hgroup>
    <ul class="list outcomes">
      for outcome in outcomes {
        <li><div><strong>{outcome.name}</strong><small>{outcome.definition}</small></div></li>
      }
    </ul>
  </section>
}

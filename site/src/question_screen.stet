// One question. What it shows depends on its stage, and on who is looking.
import widgets/relative_time { RelativeTime }
import ../../share/wording { Outcome }
import ../../src/answers
import ../../src/questions { Details, Stage }
import ./layout { Shell }
import ./panel { Panel }
import ./question_buttons { QuestionButtons }
import ./worksheet { SubmittedAnswer, Worksheet }

view QuestionScreen(id: Text) at "/questions/{id}" in Shell {
  live question = await Server.questions.details(id)
  live answer = await Server.answers.mine(id)
  live seat = @question.panel.first_where(panelist => panelist.is_me)

  <title>{@question.wording.title}</title>
  <header>
    <Heading question={@question}/>
    if @question.may_run { <QuestionButtons question={@question}/> }
  </header>
  <div class="with-aside">
    <div class="stack">
      <Briefing text={@question.wording.briefing}/>
      if @question.why_no_bets is none {
        <Worksheet question={@question} answer={@answer}/>
      } else if @seat?.has_submitted == true {
        <SubmittedAnswer question={@question} answer={@answer}/>
      } else {
        <OutcomeList outcomes={@question.wording.outcomes}/>
      }
    </div>
    <Panel question={@question}/>
  </div>
}

table reached(stage: Stage) -> Str {
  :draft  => "Drafted"
  :open   => "Opened"
  :closed => "Closed"
}

view Heading(question: Details) {
  <hgroup>
    <p class="eyebrow">{question.wording.volcano}</p>
    <h1>{question.wording.title}</h1>
    <p>
      "{reached(question.stage)} "
      <RelativeTime at={question.since} is_past={true}/>
      " · Posed by {question.author}"
    </p>
  </hgroup>
}

view Briefing(text: Str) {
  if text.is_blank() { return }
  <section class="stack"><h2>"Briefing"</h2><p class="prose">{text}</p></section>
}

view OutcomeList(outcomes: [Outcome]) {
  <section class="stack">
    <hgroup><h2>"Outcomes"</h2><p>"Exactly one of these will happen."</p></hgroup>
    <ul class="list outcomes">
      for outcome in outcomes {
        <li><div><strong>{outcome.name}</strong><small>{outcome.definition}</small></div></li>
      }
    </ul>
  </section>
}

// The screens on which a facilitator words a question.
import drafts as unsaved
import editing { Draft }
import icons { Icon }
import router
import extra/sortable { Sortable }
import ../../share/wording { Outcome, Outcomes, Volcano, Wording, max_outcomes, min_outcomes }
import ../../src/account
import ../../src/drafts
import ../../src/questions
import ../../src/trees { Branch }
import ./layout { Field, Shell }
import ./supposing { Supposing }

view NewQuestionScreen() at "/questions/new" in Shell {
  live is_facilitator = await Server.account.is_facilitator()

  <title>"New question"</title>
  <h1>"New question"</h1>
  if not @is_facilitator {
    <p class="alert">"Only a facilitator can pose a question."</p>
    return
  }
  <NewDraftForm/>
}

// The form stays if a colleague takes the outcome meanwhile, so that what she has typed does too.
view NewFollowUpScreen(
  id: Text,
  number: u8,
) at "/questions/{id}/outcomes/{number}/follow-up" in Shell {
  live parent = await Server.questions.details(id)
  live position = Int(number) - 1

  <title>"New follow-up"</title>
  <h1>"New follow-up"</h1>
  if @parent.follow_ups is not none and @parent.wording.outcomes.get(@position) is some(outcome) {
    <Supposing path={@parent.supposing + [outcome.supposed()]}/>
    <NewDraftForm
      volcano={@parent.wording.volcano}
      follows={Branch { question_id: id, outcome: @position }}
    />
  } else {
    <p class="alert">"You can't add a follow-up here."</p>
    <a href="/questions/{id}">"Go to the question"</a>
  }
}

// Only a follow-up has a `volcano` to start with, and an outcome that it `follows`.
view NewDraftForm(volcano: Volcano? = none, follows: Branch? = none) {
  var draft = Draft<Wording>.blank().preset((edit new) => {
    if volcano is some(name) { new.volcano.set(name) }
    for id in 1..=3 { new.outcomes.add().id.set(id) }
  })

  <form
    class="wording"
    edits={edit @draft}
    key={1}
    on.submit={
      id = match follows {
        some(branch) => await Server.drafts.add_follow_up(branch.question_id, branch.outcome, form)
        none => await Server.drafts.add(form)
      }

      form.reset()
      router.push("/questions/{id}")
    }
  >
    <WordingFields draft={edit @draft}/>
    <unsaved.Autosave name="wording"/>
    <SaveOrCancel back_to={follows?.question_id}/>
  </form>
}

view RewordScreen(id: Text) at "/questions/{id}/edit" in Shell {
  live question = await Server.questions.details(id)
  var draft = Draft.of(@question.wording)

  <title>"Edit the draft"</title>
  <h1>"Edit the draft"</h1>
  <Supposing path={@question.supposing}/>
  if @question.stage is not :draft {
    <p class="alert warning">"This question has been opened, so its wording can't change."</p>
    <a href="/questions/{id}">"Go to the question"</a>
    return
  }
  <form
    class="wording"
    edits={edit @draft}
    key={id}
    on.submit={
      await Server.drafts.reword(id, form)
      router.push("/questions/{id}")
    }
  >
    <WordingFields draft={edit @draft}/>
    <unsaved.Autosave name="wording"/>
    <SaveOrCancel back_to={id}/>
  </form>
}

// The two forms share these buttons and the fields below. Stet has each declare its own draft, and
// keep its Autosave in its own markup.
//
// Cancel goes to the question whose id is `back_to`, or else to the first screen.
view SaveOrCancel(back_to: Text?) {
  <footer>
    <button class="primary">"Save draft"</button>
    <button
      type="button"
      on.click={
        form.reset()
        router.push(if back_to is some(id) { "/questions/{id}" } else { "/" })
      }
    >
      "Cancel"
    </button>
  </footer>
}

view WordingFields(edit draft: Draft<Wording>) {
  <Field label="Volcano" value={edit @draft.volcano} required/>
  <Field
    label="Question"
    placeholder="How will the unrest develop over the next 30 days?"
    value={edit @draft.title}
    required
  />
  <label>
    "Briefing (optional)"
    <textarea
      placeholder="Seismicity, deformation, gas, and anything else that the whole panel should know"
      value={edit @draft.briefing}
    ></textarea>
  </label>
  <hgroup>
    <h2>"Outcomes"</h2>
    <p>
      "Exactly one has to happen, so they mustn't overlap, and together they must cover every case."
    </p>
  </hgroup>
  <OutcomeRows outcomes={edit @draft.outcomes}/>
  <div>
    <button
      type="button"
      disabled={@draft.outcomes.size >= max_outcomes}
      on.click={@draft.outcomes.add().id.set(Random.below(1 << 50))}
    >
      <Icon name={icons.plus}/>
      "Add an outcome"
    </button>
  </div>
}

data Row { id: Int, name: Text }

view OutcomeRows(edit outcomes: Draft<Outcomes>) {
  live rows = @outcomes.map(it => Row {
    id: it.id.value() else panic("each row is given an id"),
    name: it.name.text(),
  })

  <Sortable
    items={@rows}
    id={row => row.id}
    name={row => if row.name.is_blank() { "Unnamed outcome" } else { row.name }}
    label="Outcomes"
    by_handle_only={true}
    on.move={
      moved = @outcomes.remove(value.from.index)
      @outcomes.insert(value.to.index, moved)
    }
  >
    view row(row) {
      i = @outcomes.find_where(it => it.id.value() == row.id) else return
      <OutcomeFields
        outcome={edit @outcomes[i]}
        number={i + 1}
        may_remove={@outcomes.size > min_outcomes}
        on.remove={_ = @outcomes.remove(i)}
      />
    }
  </Sortable>
}

view OutcomeFields(edit outcome: Draft<Outcome>, number: Int, may_remove: Bool, on.remove) {
  <div class="outcome-fields">
    <div>
      <input
        aria-label="Outcome {number}"
        placeholder="Outcome"
        value={edit @outcome.name}
        required
      />
    </div>
    <div class="definition">
      <input
        aria-label="Definition of outcome {number}"
        placeholder="What would count as this? (optional)"
        value={edit @outcome.definition}
      />
    </div>
    <button
      type="button"
      class="ghost icon"
      aria-label="Remove outcome {number}"
      disabled={not may_remove}
      on.click={on.remove()}
    >
      <Icon name={icons.x}/>
    </button>
  </div>
}

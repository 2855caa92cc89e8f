// What a facilitator can do to a question at each stage.
import calls
import router
import widgets/dialog
import ../../src/drafts
import ../../src/panels { Panelist }
import ../../src/questions { Details, Warning }

pub view QuestionButtons(question: Details) {
  match question.stage {
    :draft => <DraftButtons question={question}/>
    :open => <CloseButton question={question}/>
    :closed => if question.supposing.is_empty() { <AskAgainButton id={question.id}/> }
  }
}

view DraftButtons(question: Details) {
  live decision = calls.deciding_on(question.wording)

  action delete() {
    skip if running

    if await dialog.confirm("Delete this draft?", accept: "Delete it", is_destructive: true) {
      await Server.drafts.delete(question.id, @decision.seen)
      router.replace("/")
    }
  }

  action open() {
    skip if running

    detail = "The panel can start betting, and the wording can no longer be changed."
    if await dialog.confirm("Open this question?", detail, accept: "Open it") {
      await Server.questions.open(question.id, @decision.seen)
    }
  }

  <div class="row">
    <button class="ghost" on.click={delete()}>"Delete"</button>
    <a class="button" href="/questions/{question.id}/edit">"Edit"</a>
    <button class="primary" disabled={question.panel.is_empty()} on.click={open()}>
      "Open to the panel"
    </button>
  </div>
}

view CloseButton(question: Details) {
  action close() {
    skip if running

    warning = warning_for(question.panel)
    detail = "{left_out(question.panel)} A closed question can't be reopened."
    if await dialog.confirm("Close this question?", detail, accept: "Close it") {
      await Server.questions.close(question.id, warning)
    }
  }

  <button class.primary={question.panel.all(it => it.has_submitted)} on.click={close()}>
    "Close and pool"
  </button>
}

// What `left_out` says, for the server to check that it still holds when she confirms.
fn warning_for(panel: [Panelist]) -> Warning {
  Warning {
    has_odds: panel.any(it => it.has_submitted),
    left_out: panel.filter(it => not it.has_submitted).map(it => it.id),
  }
}

fn left_out(panel: [Panelist]) -> Text {
  missing = panel.filter(it => not it.has_submitted).map(it => it.name)
  if missing.size == panel.size { return "Nobody has submitted, so there will be no odds." }
  if missing.is_empty() { return "Everyone has submitted." }
  "The odds will leave out those who haven't submitted: {missing.join(", ")}."
}

view AskAgainButton(id: Text) {
  <button
    class="primary"
    data-tip="Draft a new round, with the same wording and panel"
    on.click={
      new_id = await Server.drafts.ask_again(id)
      router.push("/questions/{new_id}")
    }
  >
    "Ask again"
  </button>
}

// What a facilitator can do to a question at each stage.
import calls
import router
import widgets/dialog
import ../../src/drafts
import ../../src/panels { Panelist }
import ../../src/questions { Details, Warning }

pub view QuestionButtons(question: Details) {
  match question.stage {
    :draft => <DraftButtons question={question}/>
    :open => <CloseButton question={question}/>
    :closed => if question.supposing.is_empty() { <AskAgainButton question={question}/> }
  }
}

view DraftButtons(question: Details) {
  live decision = calls.deciding_on(question.wording)

  action delete() {
    skip if running

    if await dialog.confirm("Delete this draft?", accept: "Delete it", is_destructive: true) {
      await Server.drafts.delete(question.id, @decision.seen)
      router.replace("/")
    }
  }

  action open() {
    skip if running

    detail = "The panel can start betting, and the wording can no longer be changed."
    if await dialog.confirm("Open this question?", detail, accept: "Open it") {
      await Server.questions.open(question.id, @decision.seen)
    }
  }

  <div class="row">
    <button class="ghost" on.click={delete()}>"Delete"</button>
    <a class="button" href="/questions/{question.id}/edit">"Edit"</a>
    <button class="primary" disabled={question.panel.is_empty()} on.click={open()}>
      "Open to the panel"
    </button>
  </div>
}

view CloseButton(question: Details) {
  action close() {
    skip if running

    warning = warning_for(question.panel)
    detail = "{left_out(question.panel)} A closed question can't be reopened."
    if await dialog.confirm("Close this question?", detail, accept: "Close it") {
      await Server.questions.close(question.id, warning)
    }
  }

  <button class.primary={question.panel.all(it => it.has_submitted)} on.click={close()}>
    "Close and pool"
  </button>
}

// What `left_out` says, for the server to check that it still holds when she confirms.
fn warning_for(panel: [Panelist]) -> Warning {
  Warning {
    has_odds: panel.any(it => it.has_submitted),
    left_out: panel.filter(it => not it.has_submitted).map(it => it.id),
  }
}

fn left_out(panel: [Panelist]) -> Text {
  missing = panel.filter(it => not it.has_submitted).map(it => it.name)
  if missing.size == panel.size { return "Nobody has submitted, so there will be no odds." }
  if missing.is_empty() { return "Everyone has submitted." }
  "The odds will leave out those who haven't submitted: {missing.join(", ")}."
}

view AskAgainButton(question: Details) {
  // The later round that she's being warned of. It doesn't follow the question, so that the server
  // can tell if another is drafted while she decides.
  var warned_of: Text? = none

  action ask_again() {
    skip if running

    seen_id = @warned_of.take()  // This closes the dialog, so that it doesn't hide a refusal.
    new_id = await Server.drafts.ask_again(question.id, seen_id)
    router.push("/questions/{new_id}")
  }

  <button
    class="primary"
    data-tip="Draft a new round, with the same wording and panel"
    on.click={
      if question.newest_id is none { ask_again() } else { @warned_of = question.newest_id }
    }
  >
    "Ask again"
  </button>
  if @warned_of is some(newest_id) {
    <AlreadyAsked newest_id={newest_id} on.confirm={ask_again()} on.cancel={@warned_of = none}/>
  }
}

view AlreadyAsked(newest_id: Str, on.confirm, on.cancel) {
  <dialog.AlertDialog aria-label="Ask this round again?" on.close={on.cancel()}>
    <h2>"This question has already been asked again"</h2>
    <p>
      "A new round from here would have this round's wording and panel, and be compared with its odds. Anyone who has submitted in a later round would have to bet again."
    </p>
    <p><a href="/questions/{newest_id}">"Go to the newest round"</a></p>
    <footer>
      <button type="button" on.click={on.cancel()}>"Cancel"</button>
      <button type="button" class="primary" on.click={on.confirm()}>"Ask again anyway"</button>
    </footer>
  </dialog.AlertDialog>
}

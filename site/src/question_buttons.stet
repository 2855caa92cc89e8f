// What a facilitator can do to a question at each stage.
import calls
import router
import widgets/dialog
import ../../src/drafts
import ../../src/questions { Details }

pub view DraftButtons(question: Details) {
  live decision = calls.deciding_on(question.wording)

  action delete() {
    skip if running

    if await dialog.confirm("Delete this draft?", accept: "Delete it", is_destructive: true) {
      await Server.drafts.delete(question.id, @decision.seen)
      router.replace("/")
    }
  }

  <div class="row">
    <button class="ghost" on.click={delete()}>"Delete"</button>
    <a class="button" href="/questions/{question.id}/edit">"Edit"</a>
  </div>
}

// Where a facilitator sees each outcome's follow-up, or adds one.
import icons { Icon }
import router
import ../../src/drafts
import ../../src/questions { Details }

pub view FollowUpList(question: Details) {
  follow_ups = question.follow_ups else return

  <section class="card stack follow-ups unprinted">
    <hgroup>
      <h2>"Follow-ups"</h2>
      <p>"A follow-up is answered supposing that its outcome happens."</p>
    </hgroup>
    <ul class="list">
      for i, outcome in question.wording.outcomes {
        <li>
          <div><strong>{outcome.name}</strong></div>
          if follow_ups[i] is some(follow_up) {
            <a href="/questions/{follow_up.id}">{follow_up.title}</a>
          } else {
            <AddButton id={question.id} position={i} name={outcome.name}/>
          }
        </li>
      }
    </ul>
  </section>
}

view AddButton(id: Text, position: Size, name: Str) {
  <button
    aria-label="Add a follow-up to {name}"
    on.click={match await Server.drafts.repeat_follow_up(id, position) {
      some(new_id) => router.push("/questions/{new_id}")
      none => router.push("/questions/{id}/outcomes/{position + 1}/follow-up")
    }}
  >
    <Icon name={icons.plus}/>
    "Add a follow-up"
  </button>
}

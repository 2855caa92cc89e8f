// Keeping her last round's answer: the offer, and what she confirms.
import widgets/dialog
import ../../share/chances { Range }
import ../../share/wording { Outcome }

pub view KeepOffer(on.keep) {
  <div class="card row keep-offer">
    <p>"If your view hasn't moved since the last round, you needn't bet again."</p>
    <button type="button" on.click={on.keep()}>"Keep my last answer"</button>
  </div>
}

// This goes inside the form that has her reasoning, and confirming submits that form. `warning` is
// what she's told before any submission.
pub view KeepDialog(
  outcomes: [Outcome],
  kept: [Range],
  has_bets: Bool,
  reasoning: Str,
  warning: Str,
  on.cancel,
) {
  <dialog.AlertDialog aria-label="Keep your last answer?" on.close={on.cancel()}>
    // With the focus here, a list that's too long for a phone opens at its top.
    <h2 tabindex="-1" autofocus>"Keep your last answer?"</h2>
    <ul class="list kept">
      for i, outcome in outcomes {
        <li><span>{outcome.name}</span><strong>{kept[i].label()}</strong></li>
      }
    </ul>
    if has_bets {
      <p class="alert warning">
        "These ranges will replace the bets that you've made in this round."
      </p>
    }
    <p>
      if reasoning.is_blank() {
        "Your answer will have no reasoning, since the last round's isn't copied."
      } else {
        "Your answer will go with the reasoning that you've typed for this round."
      }
    </p>
    <p>{warning}</p>
    <footer>
      <button type="button" on.click={on.cancel()}>"Cancel"</button>
      <button class="primary">"Submit it"</button>
    </footer>
  </dialog.AlertDialog>
}

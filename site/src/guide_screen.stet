// The method, explained, with a bet to practice on.
import icons { Icon }
import ../../share/bets { Choice }
import ../../share/chances { full_range }
import ./bet_views { Offer, RangeSoFar, Settled, choice_for }
import ./layout { Shell }

// Everyone knows this chance, so they can see that the bets find it.
const practice = "A fair die rolls a six"

view GuideScreen() at "/guide" in Shell {
  var range = full_range

  fn choose(choice: Choice) { @range = bets.narrowed(@range, choice) else return }

  <title>"How it works"</title>
  <div class="betting stack" on.keydown={if choice_for(event) is some(choice) { choose(choice) }}>
    <hgroup>
      <h1>"How it works"</h1>
      <p>
        "It's hard to name a probability, and easier to say which of two bets you'd rather have."
      </p>
    </hgroup>
    <Steps/>
    <p class="eyebrow">"Practice · nothing is saved"</p>
    if bets.next_lottery(@range) is some(lottery) {
      <Offer name={practice} range={@range} lottery={lottery} on.choose={choose(value)}>
        <Icon name={icons.dice_6} class="die"/>
      </Offer>
    } else {
      <Settled range={@range}><p>"The true chance is 1 in 6, or about 16.7%."</p></Settled>
    }
    <RangeSoFar
      range={@range}
      on.undo={@range = bets.undone(@range)}
      on.redo={@range = full_range}
    />
    <Keeping/>
    <Trees/>
  </div>
}

view Steps() {
  <ol class="steps">
    <li class="card">
      <strong>"1. Bet"</strong>
      "For each outcome, choose five times between betting on it and betting on a lottery with known odds. Every choice narrows your range."
    </li>
    <li class="card">
      <strong>"2. Check"</strong>
      "Exactly one outcome will happen, so your ranges have to be able to total 100%. If they can't, you're shown why, and redo an outcome."
    </li>
    <li class="card">
      <strong>"3. Submit"</strong>
      "Your answer is then final. Nobody sees it until the question closes, not even the facilitator, so nobody is swayed by anyone else."
    </li>
    <li class="card">
      <strong>"4. Pool"</strong>
      "Your best estimates lie the same fraction of the way along each of your ranges, where they total 100%. The pooled odds are everyone's average."
    </li>
  </ol>
}

view Keeping() {
  <hgroup>
    <h2>"Keeping your last answer"</h2>
    <p>
      "If you submitted in the last round, and the question and its outcomes are unchanged, “Keep my last answer” submits the same ranges with no bets. They replace any bets that you've made in the new round, and still have to be able to total 100%. It isn't offered once you've submitted in a later round of that question. Your old reasoning isn't copied, so type any new reasoning first. Everyone else just sees “Submitted”."
    </p>
  </hgroup>
}

view Trees() {
  <hgroup>
    <h2>"Event trees"</h2>
    <p>"Will it erupt? If so, how large? Would flows then reach the town?"</p>
  </hgroup>
  <ul class="steps">
    <li class="card">
      <strong>"Follow-ups"</strong>
      "A facilitator can give each outcome one follow-up, with up to five questions on a path. If yours says “Supposing: Erupts”, bet as if you knew that it will erupt, however unlikely you think that is."
    </li>
    <li class="card">
      <strong>"Pooled or overall?"</strong>
      "A follow-up's pooled odds only hold if what it supposes happens. Overall odds multiply down the path: if Erupts has 20%, and Large then has 10%, a large eruption has 2% overall."
    </li>
    <li class="card">
      <strong>"The tree"</strong>
      "Each question links to a drawing of its tree, with the questions that you may see. Overall odds appear once every question on the path has closed with odds, if you may see them all."
    </li>
    <li class="card">
      <strong>"New rounds"</strong>
      "Only the top question is asked again, so a tree never mixes rounds. It starts with no follow-ups. Adding one to an unchanged outcome drafts the last round's again, if that closed with odds."
    </li>
  </ul>
}

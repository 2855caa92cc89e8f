// Asking a question again.
import calls { Edit, Seen }
import test_tabs { css }
import server/scenarios
import ../share/wording { Outcome, Wording }
import ./answers { range_labels }
import ./drafts { unrest }
import ./main { play }
import ./observatory { answer, close_question, new_observatory }
import ./panels
import ./people { invited }
import ./questions

test "a new round keeps the panel, but for those who left, and starts afresh"
    with scenarios, test_tabs {
  play(() => {
    lab = new_observatory()
    answer(lab.ann, lab.id, [620, 320, 60])
    expect lab.fay.send(Server.drafts.ask_again(lab.id)) fails e
      and e.message == "This question has to close before it's asked again."
    lab.close()
    lab.fay.send(Server.people.set_disabled(lab.bo_id, true))

    tab = lab.fay.open_tab("/questions/{lab.id}")
    tab.click("Ask again")
    expect tab.texts(css(".panel .name")) == ["ann"]
    tab.click("Open to the panel")
    tab.click("Open it")
    id = lab.ann.send(Server.questions.list())[0].id
    expect range_labels(lab.ann, id) == ["0–100%", "0–100%", "0–100%"]
  })
}

test "unchanged outcomes show their last odds, to those who may see them"
    with scenarios, test_tabs {
  play(() => {
    (lab, (cy, cy_id)) = (new_observatory(), invited("cy"))
    answer(lab.ann, lab.id, [620, 320, 60])
    lab.close()

    id = lab.fay.send(Server.drafts.ask_again(lab.id))
    var asked = unrest()
    asked.outcomes[1].definition = "For a month or more"
    _ = lab.fay.send(Server.drafts.reword(id, Edit.of(unrest(), asked)))
    lab.fay.send(Server.panels.add(id, [cy_id]))
    lab.fay.send(Server.questions.open(id, Seen.of(asked)))
    answer(lab.ann, id, [220, 320, 520])
    close_question(lab.fay, id)

    (veteran, newcomer) = (lab.bo.open_tab("/questions/{id}"), cy.open_tab("/questions/{id}"))
    expect veteran.texts(css(".figures > *")) == ["20%", "was 62.1%", "30%", "50%", "was 5.8%"]
    expect newcomer.texts(css(".figures > *")) == ["20%", "30%", "50%"]
    expect veteran.is_visible("Last round") and not newcomer.is_visible("Last round")
  })
}

test "the last odds follow their outcomes when a new round reorders them"
    with scenarios, test_tabs {
  // The rows' ids depend on how it was done: by dragging Erupts to the top, by typing over each
  // row, or by removing the other two and adding them again.
  ids = each([3, 1, 2], [1, 2, 3], [3, 8, 9])
  play(() => {
    lab = new_observatory()
    answer(lab.ann, lab.id, [620, 320, 60])
    lab.close()

    id = lab.fay.send(Server.drafts.ask_again(lab.id))
    asked = Wording {
      ..unrest(),
      outcomes: [
        Outcome { id: ids[0], name: "Erupts" },
        Outcome { id: ids[1], name: "Fades" },
        Outcome { id: ids[2], name: "Persists" },
      ],
    }

    _ = lab.fay.send(Server.drafts.reword(id, Edit.of(unrest(), asked)))
    lab.fay.send(Server.questions.open(id, Seen.of(asked)))
    answer(lab.ann, id, [520, 220, 320])
    close_question(lab.fay, id)

    expect lab.bo.open_tab("/questions/{id}").texts(css(".odds .what strong, .figures > *"))
      == ["Erupts", "50%", "was 5.8%", "Fades", "20%", "was 62.1%", "Persists", "30%", "was 32.1%"]
  })
}

// Returns what the chart says of the last round, once a new one with this wording has closed.
fn last_odds_shown(asked: Wording) -> List<Text> {
  lab = new_observatory()
  answer(lab.ann, lab.id, [620, 320, 60])
  lab.close()

  id = lab.fay.send(Server.drafts.ask_again(lab.id))
  _ = lab.fay.send(Server.drafts.reword(id, Edit.of(unrest(), asked)))
  lab.fay.send(Server.questions.open(id, Seen.of(asked)))
  answer(lab.ann, id, [220, 320, 520])
  close_question(lab.fay, id)
  lab.bo.open_tab("/questions/{id}").texts(css(".earlier"))
}

test "one volcano's odds aren't given as another's last" with scenarios, test_tabs {
  play(() => {
    expect last_odds_shown(Wording { ..unrest(), volcano: "Hekla" }) == []
  })
}

test "an outcome shows its last odds exactly if it's the same bet" with scenarios, test_tabs {
  // Every field is given, in every combination of kept and changed.
  asked = Wording {
    volcano: each("Etna", "Hekla"),
    title: each("What next?", "What next year?"),
    briefing: each("", "Gas is falling."),
    outcomes: unrest().outcomes[..2]
      + [Outcome { id: 3, name: each("Erupts", "Explodes"), definition: each("", "Any ash") }],
  }

  is_same_question = asked.volcano == "Etna" and asked.title == "What next?"
  same_bets = if is_same_question { 2 + Int(asked.outcomes == unrest().outcomes) } else { 0 }
  last_odds: List<Text> = ["was 62.1%", "was 32.1%", "was 5.8%"]
  play(() => { expect last_odds_shown(asked) == last_odds[..same_bets] })
}

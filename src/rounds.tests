// Asking a question again.
import test_tabs { css }
import server/scenarios
import ../share/wording { Outcome, Wording }
import ./drafts
import ./main { play }
import ./observatory {
  Observatory, answer, ask_again, close_question, closed_round, expect_keeps, expect_refused,
  new_observatory, open_draft, open_follow_up, range_labels, repeat_follow_up,
}
import ./panels
import ./people { id_of, invited }
import ./questions
import ./samples {
  alarmed, calm, flows, how_large, likely_first, likely_small, silent, small_or_large, three_views,
  what_next, with_outcomes,
}
import ./screens { charted, open_tree, page, type_how_large }

test "a new round keeps the panel, but for those who left, and starts afresh"
    with scenarios, test_tabs {
  play(() => {
    lab = new_observatory()
    answer(lab.ann, lab.id, calm)
    expect lab.fay.send(Server.drafts.ask_again(lab.id)) fails e
      and e.message == "This question has to close before it's asked again."
    lab.close()
    lab.fay.send(Server.people.set_disabled(lab.bo_id, true))

    tab = lab.fay.open_tab("/questions/{lab.id}")
    tab.click("Ask again")
    expect tab.texts(css(".panel .name")) == ["ann"]
    tab.click("Open to the panel")
    tab.click("Open it")
    id = lab.ann.send(Server.questions.list())[0].id
    expect range_labels(lab.ann, id) == ["0–100%", "0–100%", "0–100%"]
  })
}

test "unchanged outcomes show their last odds, to those who may see them"
    with scenarios, test_tabs {
  play(() => {
    (lab, (cy, cy_id)) = (closed_round([calm, silent]), invited("cy"))
    var asked = what_next()
    asked.outcomes[1].definition = "For a month or more"
    id = ask_again(lab.fay, lab.id, asked)
    lab.fay.send(Server.panels.add(id, [cy_id]))
    answer(lab.ann, id, alarmed)
    close_question(lab.fay, id)

    (veteran, newcomer) = (lab.bo.open_tab("/questions/{id}"), cy.open_tab("/questions/{id}"))
    expect veteran.texts(css(".figures > *")) == ["20%", "was 62.1%", "30%", "50%", "was 5.8%"]
    expect newcomer.texts(css(".figures > *")) == ["20%", "30%", "50%"]
    expect veteran.is_visible("Last round") and not newcomer.is_visible("Last round")
  })
}

test "the last odds follow their outcomes when a new round reorders them"
    with scenarios, test_tabs {
  // The rows' ids depend on how it was done: by dragging Erupts to the top, by typing over each
  // row, or by removing the other two and adding them again.
  ids = each([3, 1, 2], [1, 2, 3], [3, 8, 9])
  play(() => {
    lab = closed_round([calm, silent])
    asked = Wording {
      ..what_next(),
      outcomes: [
        Outcome { ..what_next().outcomes[2], id: ids[0] },
        Outcome { ..what_next().outcomes[0], id: ids[1] },
        Outcome { ..what_next().outcomes[1], id: ids[2] },
      ],
    }

    id = ask_again(lab.fay, lab.id, asked)
    answer(lab.ann, id, [520, 220, 320])
    close_question(lab.fay, id)

    expect lab.bo.open_tab("/questions/{id}").texts(css(".odds .what strong, .figures > *"))
      == ["Erupts", "50%", "was 5.8%", "Fades", "20%", "was 62.1%", "Persists", "30%", "was 32.1%"]
  })
}

// Returns what the chart says of the last round, once a new one with this wording has closed.
fn last_odds_shown(asked: Wording) -> List<Text> {
  lab = closed_round([calm, silent])
  id = ask_again(lab.fay, lab.id, asked)
  answer(lab.ann, id, alarmed)
  close_question(lab.fay, id)
  charted(lab.bo, id, ".earlier")
}

test "one volcano's odds aren't given as another's last" with scenarios, test_tabs {
  play(() => {
    expect last_odds_shown(Wording { ..what_next(), volcano: "Hekla" }) == []
  })
}

test "an outcome shows its last odds exactly if it's the same bet" with scenarios, test_tabs {
  // Every field is given, in every combination of kept and changed.
  third = Outcome {
    id: 3,
    name: each("Erupts", "Explodes"),
    definition: each("Erupts, as defined", "Any ash"),
  }

  asked = Wording {
    volcano: each("Etna", "Hekla"),
    title: each("What next?", "What next year?"),
    briefing: each("", "Gas is falling."),
    outcomes: what_next().outcomes[..2] + [third],
  }

  is_same_question = asked.volcano == "Etna" and asked.title == "What next?"
  same_bets = if is_same_question { 2 + Int(asked.outcomes == what_next().outcomes) } else { 0 }
  last_odds: List<Text> = ["was 62.1%", "was 32.1%", "was 5.8%"]
  play(() => { expect last_odds_shown(asked) == last_odds[..same_bets] })
}

test "a new round has no follow-ups, and adding one repeats the last round's"
    with scenarios, test_tabs {
  play(() => {
    (lab, (_, di_id)) = (new_observatory(three_views), invited("di"))
    old_id = open_follow_up(lab.fay, lab.id, 2, how_large())
    lab.fay.send(Server.panels.add(old_id, [di_id]))
    answer(lab.ann, old_id, likely_small)
    close_question(lab.fay, old_id)
    _ = lab.settle(old_id, 2, flows(), likely_first)
    lab.fay.send(Server.people.set_disabled(id_of(lab.fay, "cy"), true))

    lab.close()
    top_id = ask_again(lab.fay, lab.id)
    tab = lab.fay.open_tab("/questions/{top_id}")
    expect tab.count(css(".follow-ups button")) == 3 and not tab.is_visible("Event tree")
    tab.click("Add a follow-up to Erupts")
    id = tab.address().replace("/questions/", "")
    draft = lab.fay.send(Server.questions.details(id))
    expect draft.stage is :draft and draft.wording == how_large() and draft.earlier_id == old_id
    expect tab.texts(css(".panel .name")) == ["ann", "bo", "di"]

    open_draft(lab.fay, id)
    answer(lab.bo, top_id, alarmed)
    answer(lab.ann, id, [720, 270, 15])
    for closed_id in [top_id[..], id] { close_question(lab.fay, closed_id) }

    tab.reload()
    expect tab.texts(css(".pooled, .earlier"))
      == ["71.8%", "was 81.8%", "26.8%", "was 16.8%", "1.4%", "was 1.4%"]
    expect tab.texts(css(".overall")) == ["35.9%", "13.4%", "0.7%"]
    expect open_tree(lab.ann, id).texts(css(".overall strong"))
      == ["20%", "30%", "50%", "35.9%", "13.4%", "0.7%"]
    expect open_tree(lab.ann, old_id).texts(css(".overall strong"))
      == ["39.1%", "34%", "26.9%", "22%", "4.5%", "0.38%", "0.33%", "0.047%"]

    tab.click("Add a follow-up to Large")
    expect tab.texts(css("h1")) == ["Do flows reach the town?"] and tab.is_visible("Last round")
  })
}

test "a follow-up is repeated exactly if its outcome is the same bet, wherever that now comes"
    with scenarios, test_tabs {
  change = each("briefing", "volcano", "title", "name", "definition")
  var asked = what_next()
  asked.outcomes.reverse()
  match change {
    "briefing" => asked.briefing = "Gas is falling."
    "volcano" => asked.volcano = "Hekla"
    "title" => asked.title = "What next year?"
    "name" => asked.outcomes[0].name = "Explodes"
    else => asked.outcomes[0].definition = "Any ash"
  }

  play(() => {
    lab = new_observatory(three_views)
    _ = lab.settle(lab.id, 0, flows(), likely_first)
    _ = lab.settle(lab.id, 2, how_large(), likely_small)
    lab.close()
    tab = page(lab.fay, ask_again(lab.fay, lab.id, asked))
    tab.click("Add a follow-up to {asked.outcomes[0].name}")
    if change != "briefing" {
      expect tab.value("Question") == "" and tab.value("Volcano") == asked.volcano
      type_how_large(tab)
      tab.click("Save draft")
    }

    expect tab.texts(css("h1")) == ["How large?"]
    expect tab.is_visible("Last round") == (change == "briefing")
  })
}

test "only a follow-up that has closed with odds becomes a last round" with scenarios {
  fate = each("left as a draft", "left open", "called off", "closed as she types")
  play(() => {
    lab = new_observatory(three_views)
    old_id = lab.fay.send(Server.drafts.add_follow_up(lab.id, 2, how_large()))
    if fate != "left as a draft" { open_draft(lab.fay, old_id) }
    if fate == "called off" { close_question(lab.fay, old_id) }
    if fate is "left open" | "closed as she types" { answer(lab.ann, old_id, likely_small) }
    lab.close()
    top_id = ask_again(lab.fay, lab.id)
    expect lab.fay.send(Server.drafts.repeat_follow_up(top_id, 2)) is none

    if fate == "closed as she types" { close_question(lab.fay, old_id) }
    id = lab.fay.send(Server.drafts.add_follow_up(top_id, 2, flows()))
    draft = lab.fay.send(Server.questions.details(id))
    expect draft.wording == flows()
    expect (draft.earlier_id is not none) == (fate == "closed as she types")
    expect lab.fay.send(Server.drafts.repeat_follow_up(top_id, 2)) fails e
      and e.message == "“Erupts” already has a follow-up."
  })
}

// ## What a new round doesn't carry over

// Round 1 has closed, and so has its follow-up to Erupts, which Ann alone answered.
fn round_with_follow_up() -> Observatory {
  lab = closed_round([calm, alarmed])
  expect charted(lab.fay, lab.id) == ["41.1%", "31%", "27.9%"]
  _ = lab.settle(lab.id, 2, small_or_large(), likely_first)
  lab
}

test "a space after the title leaves a new round nothing but its link to the last"
    with scenarios, test_tabs {
  play(() => {
    lab = round_with_follow_up()
    id = ask_again(lab.fay, lab.id, Wording { ..what_next(), title: "What next? " })
    hers = page(lab.ann, id)
    expect hers.attribute("Last round", "href") == "/questions/{lab.id}"
    expect not hers.is_visible("Keep my last answer")
    expect_refused(lab.ann, id)

    answer(lab.ann, id, calm)
    close_question(lab.fay, id)
    expect charted(lab.ann, id, ".pooled, .earlier") == ["62.1%", "32.1%", "5.8%"]

    office = page(lab.fay, lab.id)
    office.click("Ask again")
    expect office.count(css("dialog")) == 0 and office.is_visible("Open to the panel")
  })
}

test "with an outcome dropped, her kept ranges are pooled without it" with scenarios, test_tabs {
  play(() => {
    lab = round_with_follow_up()
    id = ask_again(lab.fay, lab.id, with_outcomes([0, 1]))
    expect_refused(lab.bo, id, "Your ranges total at most 60%, which is short of 100%.")
    expect_keeps(lab.ann, id, ["60–65%", "30–35%"])
    close_question(lab.fay, id)
    expect charted(lab.fay, id, ".pooled, .earlier") == ["65%", "was 41.1%", "35%", "was 31%"]
  })
}

test "a repeated follow-up has its own last panel, and not its new parent's"
    with scenarios, test_tabs {
  play(() => {
    (lab, (_, di_id)) = (round_with_follow_up(), invited("di"))
    id = ask_again(lab.fay, lab.id)
    lab.fay.send(Server.panels.remove(id, lab.bo_id))
    lab.fay.send(Server.panels.add(id, [di_id]))

    tab = page(lab.fay, id)
    tab.click("Add a follow-up to Erupts")
    expect tab.texts(css("h1")) == ["How large?"] and tab.is_visible("Open to the panel")
    expect tab.texts(css(".panel .name")) == ["ann", "bo"]
  })
}

test "a follow-up that was worded afresh isn't a later round of an older one"
    with test_tabs, scenarios {
  play(() => {
    lab = round_with_follow_up()
    second_id = ask_again(lab.fay, lab.id)
    expect_keeps(lab.ann, second_id, ["60–65%", "30–35%", "5–7%"])
    close_question(lab.fay, second_id)

    third_id = ask_again(lab.fay, second_id)
    expect lab.fay.send(Server.drafts.repeat_follow_up(third_id, 2)) is none
    afresh_id = lab.settle(third_id, 2, small_or_large(), [420, 570])
    expect range_labels(lab.ann, afresh_id) == ["40–45%", "55–60%"]

    id = repeat_follow_up(lab.fay, ask_again(lab.fay, lab.id), 2)
    expect_keeps(lab.ann, id, ["85–90%", "10–15%"])
  })
}

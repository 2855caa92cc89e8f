// Adding a follow-up to an outcome, and what it tells its panel.
import calls { ExportCall, Seen }
import test_tabs { css }
import server/scenarios
import ./account { signed_in }
import ./drafts
import ./main { play }
import ./observatory { answer, close_question, new_observatory, open_draft, open_follow_up }
import ./panels
import ./people { id_of, invited }
import ./questions
import ./samples { calm, flows, how_large, likely_first, likely_small, three_views, worded }
import ./screens { click_choices, type_how_large }

fn adding(parent_id: Str, outcome: Int) -> ExportCall<Text> {
  Server.drafts.add_follow_up(parent_id, outcome, how_large())
}

test "a follow-up starts with its parent's panel, less anyone disabled or withdrawn"
    with scenarios {
  play(() => {
    lab = new_observatory()
    lab.fay.send(Server.people.invite("cy", "cy@example.com", :scientist))
    cy_id = id_of(lab.fay, "cy")
    lab.fay.send(Server.panels.add(lab.id, [cy_id]))
    answer(lab.ann, lab.id, calm)
    lab.close()
    lab.fay.send(Server.people.withdraw(cy_id))
    lab.fay.send(Server.people.set_disabled(lab.bo_id, true))

    draft = lab.fay.send(Server.questions.details(lab.fay.send(adding(lab.id, 2))))
    expect draft.stage is :draft and draft.wording == how_large() and draft.earlier_id is none
    expect draft.panel.map(it => (it.name, it.has_submitted)) == [("ann", false)]
  })
}

test "only deleting a follow-up or calling it off frees its outcome" with scenarios {
  play(() => {
    (lab, taken) = (new_observatory(), "“Persists” already has a follow-up.")
    first = lab.fay.send(adding(lab.id, 1))
    expect lab.fay.send(adding(lab.id, 1)) fails e and e.message == taken
    lab.fay.send(Server.drafts.delete(first, Seen.of(how_large())))

    second = open_follow_up(lab.fay, lab.id, 1, how_large())
    expect lab.fay.send(adding(lab.id, 1)) fails e and e.message == taken
    close_question(lab.fay, second)

    third = open_follow_up(lab.fay, lab.id, 1, how_large())
    answer(lab.ann, third, likely_small)
    close_question(lab.fay, third)
    expect lab.fay.send(adding(lab.id, 1)) fails e and e.message == taken
  })
}

test "a follow-up that breaks a rule is refused, and saves nothing" with scenarios {
  play(() => {
    lab = new_observatory()
    draft_id = lab.fay.send(adding(lab.id, 0))
    called_off_id = open_follow_up(lab.fay, lab.id, 1, how_large())
    close_question(lab.fay, called_off_id)
    var fifth_id = copy lab.id
    for _ in 2..=5 { fifth_id = open_follow_up(lab.fay, fifth_id, 2, how_large()) }
    answer(lab.ann, fifth_id, likely_small)
    close_question(lab.fay, fifth_id)

    listed = lab.fay.send(Server.questions.list())
    expect lab.ann.send(adding(lab.id, 1)) fails e and e.kind is :forbidden
    twins = worded("Ash?", ["Yes", "yes"])
    for (call, message) in [
      (adding(draft_id, 0), "A draft has to be opened before it's given a follow-up."),
      (adding(called_off_id, 0), "This question was called off, so it can't be given a follow-up."),
      (adding(fifth_id, 0), "A path has at most 5 questions, counting the top one."),
      (adding(lab.id, -1), "There's no such outcome."),
      (adding(lab.id, 3), "There's no such outcome."),
      (Server.drafts.add_follow_up(lab.id, 1, twins), "Two outcomes are called “yes”."),
      (Server.drafts.ask_again(fifth_id), "Only the top question of a tree can be asked again."),
    ] {
      expect lab.fay.send(call) fails e and e.message == message
    }

    expect lab.fay.send(Server.questions.list()) == listed
  })
}

test "once it's open, its entry, its screen and each bet say what a follow-up supposes"
    with scenarios, test_tabs {
  play(() => {
    lab = new_observatory(three_views)
    id = lab.fay.send(adding(lab.id, 2))
    expect lab.ann.send(Server.questions.list()).map(it => it.title) == ["What next?"]

    open_draft(lab.fay, id)
    said: List<Text> = ["Supposing: Erupts", "Erupts: Erupts, as defined"]
    tab = lab.ann.open_tab("/")
    expect tab.texts(css(".supposed, .card h3")) == [said[0], "How large?", "What next?"]
    tab.click(css(".awaited"))
    expect tab.texts(css(".supposing > *")) == said
    tab.click("Start Small")
    for _ in 0..5 {
      expect tab.texts(css(".supposing > *")) == said
      click_choices(tab, "o")
    }
  })
}

test "a follow-up's panelist is told what it supposes, and nothing else of the questions above"
    with scenarios, test_tabs {
  play(() => {
    (lab, (di, di_id)) = (new_observatory(three_views), invited("di"))
    size_id = lab.settle(lab.id, 2, how_large(), likely_small)
    lab.close()
    id = open_follow_up(lab.fay, size_id, 2, flows())
    lab.fay.send(Server.panels.add(id, [di_id]))
    cy_id = id_of(lab.fay, "cy")
    lab.fay.send(Server.panels.remove(id, cy_id))
    answer(di, id, likely_first)
    close_question(lab.fay, id)
    expect not lab.fay.open_tab("/questions/{id}").is_visible("Ask again")

    tab = di.open_tab("/")
    expect tab.texts(css("td .supposed")) == ["Supposing: Erupts → Large"]
    tab.click("Do flows reach the town?")
    expect tab.texts(css(".supposing > *"))
      == ["Supposing: Erupts → Large", "Erupts: Erupts, as defined", "Large: Large, as defined"]
    expect tab.texts(css(".odds .pooled")) == ["87.5%", "12.5%"]

    tab.click("Event tree")
    expect tab.texts(css(".supposed, .asked a, .badge, .figure")) == [
      "Supposing: Erupts → Large",
      "Do flows reach the town?",
      "Closed",
      "87.5% pooled",
      "12.5% pooled",
    ]

    sent = tab.received_text()
    expect sent.contains("Large, as defined")
    secrets: [Str] = ["What next?", "How large?", "Fades", "Moderate", lab.id, size_id, cy_id]
    for secret in secrets { expect not sent.contains(secret) }
  })
}

test "a facilitator words a follow-up, which starts with its parent's volcano and panel"
    with scenarios, test_tabs {
  play(() => {
    lab = new_observatory(three_views)
    if each(false, true) { lab.close() }
    tab = lab.fay.open_tab("/questions/{lab.id}")
    tab.click("Add a follow-up to Erupts")
    expect tab.is_visible("Supposing: Erupts") and tab.value("Volcano") == "Etna"
    type_how_large(tab)
    tab.click("Save draft")
    expect tab.texts(css(".eyebrow, h1")) == ["Etna", "How large?"]
    expect tab.texts(css(".panel .name")) == ["ann", "bo", "cy"]
    expect tab.is_visible("Supposing: Erupts") and not tab.is_visible("Follow-ups")

    tab.visit("/questions/{lab.id}")
    expect tab.texts(css(".follow-ups button, .follow-ups a"))
      == ["Add a follow-up", "Add a follow-up", "How large?"]

    hers = lab.ann.open_tab("/questions/{lab.id}")
    expect not hers.is_visible("Follow-ups") and not hers.received_text().contains("How large?")
    hers.visit("/questions/{lab.id}/outcomes/1/follow-up")
    expect hers.is_visible("You can't add a follow-up here.")
  })
}

test "if a colleague takes the outcome first, she's told so and keeps her typing"
    with scenarios, test_tabs {
  play(() => {
    lab = new_observatory()
    tab = lab.fay.open_tab("/questions/{lab.id}")
    tab.click("Add a follow-up to Persists")
    type_how_large(tab)
    _ = signed_in("admin").send(adding(lab.id, 1))
    tab.reload()
    tab.click("Save draft")
    expect tab.is_visible("“Persists” already has a follow-up.")
    expect tab.value("Question") == "How large?"
    tab.click("Cancel")
    expect tab.address() == "/questions/{lab.id}"
  })
}

import test_tabs { css }
import server/scenarios
import ./account { joined, signed_in }
import ./main { play }
import ./questions
import ./samples { what_next }

test "a facilitator drafts a question, rewords it and deletes it" with scenarios, test_tabs {
  play(() => {
    tab = signed_in("admin").open_tab("/")
    tab.click("New question")
    tab.type("Volcano", "Etna")
    tab.type("Question", "What next?")
    tab.click("Add an outcome")
    for i, name in ["Fades", "Persists", "Steam", "Lava"] { tab.type("Outcome {i + 1}", name) }
    tab.click("Save draft")
    expect tab.texts(css(".outcomes strong")) == ["Fades", "Persists", "Steam", "Lava"]

    tab.click("Edit")
    tab.click("Remove outcome 2")
    tab.click("Save draft")
    expect tab.texts(css(".outcomes strong")) == ["Fades", "Steam", "Lava"]

    tab.click("Delete")
    tab.click("Delete it")
    expect tab.is_visible("No questions yet")
  })
}

test "a question needs two outcomes with different names" with scenarios, test_tabs {
  play(() => {
    admin = signed_in("admin")
    tab = admin.open_tab("/questions/{admin.send(Server.drafts.add(what_next()))}/edit")
    tab.click("Remove outcome 3")
    expect tab.is_disabled("Remove outcome 2")
    tab.type("Outcome 2", " FADES")
    tab.click("Save draft")
    expect tab.is_visible("Two outcomes are called “FADES”.")
  })
}

test "a draft that was reworded isn't overwritten or deleted unread" with scenarios {
  play(() => {
    admin = signed_in("admin")
    id = admin.send(Server.drafts.add(what_next()))
    (first, second) =
      (Wording { ..what_next(), title: "By May?" }, Wording { ..what_next(), title: "By June?" })
    _ = admin.send(Server.drafts.reword(id, Edit.of(what_next(), first)))
    expect admin.send(Server.drafts.reword(id, Edit.of(what_next(), second))) fails e
      and e.code == "changed_elsewhere"
    expect admin.send(Server.drafts.delete(id, Seen.of(what_next()))) fails e
      and e.code == "changed_elsewhere"
    expect admin.send(Server.questions.details(id)).wording == first
  })
}

test "a scientist can't pose a question, or see a draft" with scenarios, test_tabs {
  play(() => {
    (ann, id) = (joined("ann"), signed_in("admin").send(Server.drafts.add(what_next())))
    expect not ann.open_tab("/").is_visible("New question")
    expect ann.open_tab("/questions/new").is_visible("Only a facilitator can pose a question.")
    expect ann.send(Server.drafts.add(what_next())) fails e and e.kind is :forbidden
    expect ann.send(Server.questions.details(id)) fails e and e.kind is :not_found
  })
}

test "outcomes can be put in another order" with scenarios, test_tabs {
  set_time_limit(2m)  // Moving a row needs a layout, so this runs in Chromium.
  play(() => {
    admin = signed_in("admin")
    tab = admin.open_tab("/questions/{admin.send(Server.drafts.add(what_next()))}/edit")
    tab.press_in("Move Erupts", "space")
    for key in ["up", "up", "space"] { tab.press(key) }
    tab.type("Outcome 2", "Dies away")
    tab.click("Save draft")
    expect tab.texts(css(".outcomes strong")) == ["Erupts", "Dies away", "Persists"]
  })
}

// A scientist's contradictions and her submission, through the page.
import test_tabs { css, wait }
import server/scenarios
import ./main { play }
import ./observatory { bet_on, new_observatory }
import ./questions
import ./samples { calm }
import ./screens { click_choices, reasoning_box }

test "she's shown a contradiction, redoes an outcome, and can then submit"
    with scenarios, test_tabs {
  play(() => {
    lab = new_observatory()
    bet_on(lab.ann, lab.id, [620, 470, 120])
    (tab, watching) =
      (lab.ann.open_tab("/questions/{lab.id}"), lab.fay.open_tab("/questions/{lab.id}"))
    expect tab.texts(css(".figure")) == ["60–65%", "45–50%", "10–15%"]
    expect tab.attribute(css(".own-ranges li:last-child .span"), "style") == "left: 10%; width: 5%;"
    expect tab.count(css(".gauge.fits")) == 0
    expect tab.is_visible("Together, your ranges allow a total of 115–130%")
    expect tab.attribute(css(".gauge .span"), "style") == "left: 57.5%; width: 7.5%;"
    expect tab.texts(css(".contradiction li")) == ["Fades: 60%", "Persists: 45%", "Erupts: 10%"]
    expect tab.has_text(css(".contradiction"), "15 points too many")
    expect tab.texts(css(".room"))
      == ["Your other bets leave 35–45% for this.", "Your other bets leave 20–30% for this."]
    expect tab.is_disabled("Submit your answer")

    tab.click("Redo Persists")
    click_choices(tab, "loloo")
    tab.click("Review your answer")
    expect tab.texts(css(".figure")) == ["60–65%", "25–30%", "10–15%"]
    expect tab.count(css(".contradiction")) == 0 and tab.count(css(".room")) == 0
    expect tab.count(css(".gauge.fits")) == 1

    tab.type(reasoning_box, "Gas is falling.")
    tab.click("Submit your answer")
    tab.click("Submit it")
    expect tab.is_visible("Gas is falling.") and not tab.is_visible("Redo Fades")
    wait(5s)
    expect watching.is_visible("1 of 2 submitted") and not watching.screen().contains("%")
    expect watching.texts(css(".panel .name, .panel .status"))
      == ["ann", "Submitted", "bo", "Waiting"]
  })
}

test "she's told of a shortfall as soon as it's certain" with scenarios, test_tabs {
  play(() => {
    lab = new_observatory()
    bet_on(lab.ann, lab.id, [220, 120])
    tab = lab.ann.open_tab("/questions/{lab.id}")
    expect tab.is_disabled("Submit your answer") and tab.is_visible("You still have bets to make.")
    tab.click("Start Erupts")
    expect tab.count(css(".contradiction")) == 0
    click_choices(tab, "l")
    expect tab.texts(css(".contradiction li")) == ["Fades: 25%", "Persists: 15%", "Erupts: 50%"]
    expect tab.has_text(css(".contradiction"), "add up to 90%")
    expect tab.has_text(css(".contradiction"), "10 points too few")
  })
}

test "a total that's off the gauge's scale is drawn at its end" with scenarios, test_tabs {
  play(() => {
    lab = new_observatory()
    bet_on(lab.ann, lab.id, [1_000, 1_000, 1_000])
    tab = lab.ann.open_tab("/questions/{lab.id}")
    expect tab.is_visible("Together, your ranges allow a total of 299.7–300%")
    expect tab.attribute(css(".gauge .span"), "style") == "left: 99.9%; width: 0.1%;"
  })
}

test "ranges that changed in another tab aren't submitted unseen" with scenarios, test_tabs {
  play(() => {
    lab = new_observatory()
    bet_on(lab.ann, lab.id, calm)
    laptop = lab.ann.open_tab("/questions/{lab.id}")
    laptop.click("Submit your answer")

    phone = lab.ann.open_tab("/questions/{lab.id}", browser: "phone")
    phone.click("Redo Erupts")
    click_choices(phone, "llooo")
    laptop.click("Submit it")
    expect laptop.screen().contains("changed")
    expect not lab.fay.send(Server.questions.details(lab.id)).panel.any(it => it.has_submitted)
  })
}

test "her reasoning is still there after she redoes an outcome" with scenarios, test_tabs {
  play(() => {
    lab = new_observatory()
    bet_on(lab.ann, lab.id, [620, 470, 120])
    tab = lab.ann.open_tab("/questions/{lab.id}")
    tab.type(reasoning_box, "Gas is falling.")
    tab.click("Redo Persists")
    click_choices(tab, "loloo")
    tab.click("Review your answer")
    expect tab.value(reasoning_box) == "Gas is falling."
  })
}

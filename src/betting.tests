// A scientist's bets, through the page.
import test_tabs { BrowserTab, css, wait }
import server/scenarios
import ./main { play }
import ./observatory { Observatory, new_observatory, range_labels }
import ./screens { click_choices }

fn first_outcome(lab: Observatory) -> BrowserTab {
  lab.ann.open_tab("/questions/{lab.id}/outcomes/1")
}

test "each choice narrows the range, and the page says why" with scenarios, test_tabs {
  play(() => {
    tab = first_outcome(new_observatory())
    expect tab.is_visible("Bet 1 of 5.") and tab.is_visible("50% chance")
    click_choices(tab, "ol")
    expect tab.is_visible("Bet 3 of 5.") and tab.is_visible("70% chance")
    expect tab.is_visible("Your range: 50–90%")
    expect tab.attribute(css(".span"), "style") == "left: 50%; width: 40%;"
    expect tab.attribute(css(".marker"), "style") == "left: 70%;"
    expect tab.texts(css(".history li")) == [
      "You passed up the 50% lottery, so you give this at least 50%.",
      "You took the 90% lottery, so you give this at most 90%.",
    ]

    click_choices(tab, "lol")
    expect tab.is_visible("Your range: 60–65%") and not tab.is_visible("Bet on the outcome")
    tab.click("Next outcome")
    expect tab.texts(css("h1")) == ["Persists"] and tab.is_visible("Your range: 0–100%")
  })
}

test "the lottery's balls match its odds" with scenarios, test_tabs {
  play(() => {
    tab = first_outcome(new_observatory())
    click_choices(tab, "l")
    expect (tab.count(css(".winner")), tab.count(css(".ball"))) == (10, 100)
    click_choices(tab, "ll")
    expect (tab.count(css(".winner")), tab.count(css(".ball"))) == (3, 1_000)
    expect tab.is_visible("0.3% chance")
    expect tab.is_visible("You draw one of 1,000 balls, and 3 would win.")
  })
}

test "she can bet with the arrow keys, undo a choice and start again" with scenarios, test_tabs {
  play(() => {
    tab = first_outcome(new_observatory())
    expect tab.is_disabled("Undo")
    for key in ["right", "left", "left"] { tab.press(key) }
    expect tab.is_visible("Your range: 30–50%")
    tab.click("Undo")
    expect tab.is_visible("Your range: 10–50%")
    tab.click("Redo this outcome")
    expect tab.is_visible("Your range: 0–100%")
  })
}

test "a double click answers only the bet that she saw" with scenarios, test_tabs {
  play(() => {
    tab = first_outcome(new_observatory())
    tab.double_click("Bet on the outcome")
    expect tab.is_visible("Your range: 50–100%")
  })
}

test "a choice counts once, whatever the network does" with scenarios, test_tabs {
  play(() => {
    lab = new_observatory()
    tab = first_outcome(lab)
    tab.set_network(each(:lost_request(1), :lost_reply(1), :repeat(5s)))
    click_choices(tab, "o")
    wait(45s)
    expect range_labels(lab.ann, lab.id)[0] == "50–100%" and tab.is_visible("Bet 2 of 5.")
  })
}

test "a choice that arrives after the question has closed isn't saved" with scenarios, test_tabs {
  play(() => {
    lab = new_observatory()
    tab = first_outcome(lab)
    tab.set_network(:late_request(2s))
    click_choices(tab, "o")
    lab.close()
    wait(10s)
    expect tab.is_visible("This question has closed, so no answer can change.")
    expect not tab.is_visible("Bet on the outcome") and range_labels(lab.ann, lab.id)[0] == "0–100%"
  })
}

test "an address with no such outcome says so" with scenarios, test_tabs {
  play(() => {
    lab = new_observatory()
    for number in [0, 4] {
      tab = lab.ann.open_tab("/questions/{lab.id}/outcomes/{number}")
      expect tab.is_visible("There's no such outcome.")
    }
  })
}

test "a bet that another tab has just brought up isn't answered unseen" with scenarios, test_tabs {
  play(() => {
    lab = new_observatory()
    (first, second) = (first_outcome(lab), first_outcome(lab))
    click_choices(first, "o")
    wait(2s)
    click_choices(second, "l")
    expect second.screen().contains("has changed") and second.is_visible("Your range: 50–100%")
    click_choices(second, "l")
    expect second.is_visible("Your range: 50–90%")
  })
}

test "the practice bets close in on a die's true chance" with scenarios, test_tabs {
  play(() => {
    tab = new_observatory().ann.open_tab("/")
    tab.click("How it works")
    click_choices(tab, "lollo")
    expect tab.is_visible("Your range: 15–20%")
    tab.click("Undo")
    expect tab.is_visible("Your range: 10–20%")
  })
}

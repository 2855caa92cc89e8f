// The example in README.md, step by step.
import test_tabs { BrowserTab, css, open_tab, wait }
import server/scenarios { checkpoint }
import ./account { mailed_code, sign_in_by_form }
import ./main { play }
import ./screens { click_choices }

fn bet_and_submit(tab: BrowserTab, fades: Str, erupts: Str, ranges: List<Text>) {
  tab.click("Start Fades")
  click_choices(tab, fades)
  tab.click("Next outcome")
  click_choices(tab, erupts)
  tab.click("Review your answer")
  expect tab.texts(css(".figure")) == ranges
  tab.click("Submit your answer")
  tab.click("Submit it")
}

test "the README's example ends with the odds that it says" with scenarios, test_tabs {
  play(() => {
    (ada, since) = (open_tab("/"), checkpoint())
    sign_in_by_form(ada, "admin", "a-password")
    ada.click("People")
    ada.type("Their name", "Bo")
    ada.type("Their email", "bo@example.com")
    ada.click("Invite")

    bo = open_tab("/reset#{mailed_code("bo", since)}", browser: "private")
    bo.type("Password", "eight ch")
    bo.click("Set password")
    bo.click("Sign in with it")
    sign_in_by_form(bo, "bo", "eight ch")

    ada.click("Questions")
    ada.click("New question")
    ada.type("Volcano", "Etna")
    ada.type("Question", "What next?")
    for i, name in ["Fades", "Erupts"] { ada.type("Outcome {i + 1}", name) }
    ada.click("Remove outcome 3")
    ada.click("Save draft")

    for (name, mailbox) in [("Ada", "admin"), ("Bo", "bo")] {
      ada.type("People to add", name)
      ada.click("{name} ({mailbox}@example.com)")
    }

    for button in ["Add to the panel", "Open to the panel", "Open it"] { ada.click(button) }

    bet_and_submit(ada, "ollol", "loolo", ["60–65%", "35–40%"])
    wait(5s)
    bo.click(css(".awaited"))
    bet_and_submit(bo, "olooo", "lolll", ["85–90%", "10–15%"])

    wait(5s)
    ada.click("Close and pool")
    ada.click("Close it")
    expect ada.texts(css(".odds .what strong, .pooled")) == ["Fades", "75%", "Erupts", "25%"]
    expect ada.texts(css(".disagreement .badge")) == ["20 points apart", "20 points apart"]
  })
}

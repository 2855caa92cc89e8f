import json { Json }
import test_tabs { css }
import server/scenarios { Reply }
import ./account { joined, signed_in }
import ./main { play }
import ./questions
import ./samples { what_next }

test "a facilitator drafts a question, rewords it and deletes it" with scenarios, test_tabs {
  play(() => {
    tab = signed_in("admin").open_tab("/")
    tab.click("New question")
    tab.type("Volcano", "Etna")
    tab.type("Question", "What next?")
    tab.click("Add an outcome")
    for i, name in ["Fades", "Persists", "Steam", "Lava"] { tab.type("Outcome {i + 1}", name) }
    tab.click("Save draft")
    expect tab.texts(css(".outcomes strong")) == ["Fades", "Persists", "Steam", "Lava"]

    tab.click("Edit")
    tab.click("Remove outcome 2")
    tab.click("Save draft")
    expect tab.texts(css(".outcomes strong")) == ["Fades", "Steam", "Lava"]

    tab.click("Delete")
    tab.click("Delete it")
    expect tab.is_visible("No questions yet")
  })
}

test "a question needs two outcomes with different names" with scenarios, test_tabs {
  play(() => {
    admin = signed_in("admin")
    tab = admin.open_tab("/questions/{admin.send(Server.drafts.add(what_next()))}/edit")
    tab.click("Remove outcome 3")
    expect tab.is_disabled("Remove outcome 2")
    tab.type("Outcome 2", " FADES")
    tab.click("Save draft")
    expect tab.is_visible("Two outcomes are called “FADES”.")
  })
}

test "a draft that was reworded isn't overwritten or deleted unread" with scenarios {
  play(() => {
    admin = signed_in("admin")
    id = admin.send(Server.drafts.add(what_next()))
    (first, second) =
      (Wording { ..what_next(), title: "By May?" }, Wording { ..what_next(), title: "By June?" })
    _ = admin.send(Server.drafts.reword(id, Edit.of(what_next(), first)))
    expect admin.send(Server.drafts.reword(id, Edit.of(what_next(), second))) fails e
      and e.code == "changed_elsewhere"
    expect admin.send(Server.drafts.delete(id, Seen.of(what_next()))) fails e
      and e.code == "changed_elsewhere"
    expect admin.send(Server.questions.details(id)).wording == first
  })
}

test "a scientist can't pose a question, or see a draft" with scenarios, test_tabs {
  play(() => {
    (ann, id) = (joined("ann"), signed_in("admin").send(Server.drafts.add(what_next())))
    expect not ann.open_tab("/").is_visible("New question")
    expect ann.open_tab("/questions/new").is_visible("Only a facilitator can pose a question.")
    expect ann.send(Server.drafts.add(what_next())) fails e and e.kind is :forbidden
    expect ann.send(Server.questions.details(id)) fails e and e.kind is :not_found
  })
}

test "outcomes can be put in another order" with scenarios, test_tabs {
  set_time_limit(2m)  // Moving a row needs a layout, so this runs in Chromium.
  play(() => {
    admin = signed_in("admin")
    tab = admin.open_tab("/questions/{admin.send(Server.drafts.add(what_next()))}/edit")
    tab.press_in("Move Erupts", "space")
    for key in ["up", "up", "space"] { tab.press(key) }
    tab.type("Outcome 2", "Dies away")
    tab.click("Save draft")
    expect tab.texts(css(".outcomes strong")) == ["Erupts", "Dies away", "Persists"]
  })
}

// ## Sizes

// A Wording can't be built with too much in it, but anyone can send one.
data SentOutcome is Json { id: Int, name: Text, definition: Text }
data SentWording is Json { volcano: Text, title: Text, briefing: Text, outcomes: List<SentOutcome> }

fn sent_wording(outcome_count: Int) -> SentWording {
  outcomes = List.filled_by(outcome_count, i => SentOutcome { id: i, name: "{i}", definition: "" })
  SentWording { volcano: "Etna", title: "What next?", briefing: "", outcomes }
}

fn post_draft(asked: SentWording) -> Reply {
  signed_in("admin").post("/_calls/drafts/add", json.fill(`{"asked": ?}`, asked))
}

table Part   | limit: Int | refusal: Str {
  volcano    | 60         | "Name the volcano, in up to 60 characters."
  title      | 200        | "Ask a question of up to 200 characters."
  briefing   | 4_000      | "Keep the briefing to 4,000 characters."
  outcome    | 80         | "Name the outcome, in up to 80 characters."
  definition | 300        | "Keep the definition to 300 characters."
}

fn with_part(part: Part, text: Text) -> SentWording {
  var asked = sent_wording(2)
  match part {
    :volcano => asked.volcano = text
    :title => asked.title = text
    :briefing => asked.briefing = text
    :outcome => asked.outcomes[1].name = text
    :definition => asked.outcomes[1].definition = text
  }

  asked
}

test "each part of a draft is accepted up to its limit, in characters" with scenarios {
  letter = each("a", "🌋")
  play(() => {
    for part in Part.all {
      expect post_draft(with_part(part, letter.repeat(part.limit))).status() == 200
      refused = post_draft(with_part(part, letter.repeat(part.limit + 1)))
      expect refused.status() == 400 and refused.contains(part.refusal)
    }
  })
}

test "a draft is accepted with eight outcomes, but not with one or nine" with scenarios {
  play(() => {
    expect post_draft(sent_wording(8)).status() == 200
    for count in [1, 9] {
      refused = post_draft(sent_wording(count))
      expect refused.status() == 400 and refused.contains("A question needs from 2 to 8 outcomes.")
    }
  })
}

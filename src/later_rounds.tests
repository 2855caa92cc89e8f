// Asking an older round again, after it has had later ones.
import test_tabs { css, wait }
import server/scenarios
import ../share/wording { Wording }
import ./account { signed_in }
import ./drafts
import ./main { play }
import ./observatory {
  answer, ask_again, bet_on, close_question, closed_round, expect_keeps, expect_refused,
  has_submitted, open_draft, open_follow_up, range_labels, repeat_follow_up,
}
import ./questions
import ./refusals { already_replaced, rounds_changed }
import ./samples { alarmed, calm, convinced, how_large, likely_small, what_next }

test "she can't keep an answer that she has replaced, but a colleague can keep his"
    with scenarios, test_tabs {
  play(() => {
    lab = closed_round([calm, alarmed])
    second_id = ask_again(lab.fay, lab.id)
    answer(lab.ann, second_id, convinced)
    close_question(lab.fay, second_id)

    third_id = ask_again(lab.fay, lab.id)
    tab = lab.ann.open_tab("/questions/{third_id}")
    expect tab.is_visible("Start Fades") and not tab.is_visible("Keep my last answer")
    expect_refused(lab.ann, third_id, already_replaced)
    bet_on(lab.ann, third_id, convinced)
    expect range_labels(lab.ann, third_id) == ["10–15%", "20–25%", "65–70%"]

    his = lab.bo.open_tab("/questions/{third_id}")
    his.click("Keep my last answer")
    his.click("Submit it")
    close_question(lab.fay, third_id)
    expect lab.fay.open_tab("/questions/{third_id}").texts(css(".pooled")) == ["20%", "30%", "50%"]
  })
}

test "a round that was called off doesn't count, but one that's asked from it does" with scenarios {
  is_asked_again = each(false, true)
  play(() => {
    lab = closed_round([calm, alarmed])
    second_id = ask_again(lab.fay, lab.id)
    bet_on(lab.ann, second_id, convinced)
    close_question(lab.fay, second_id)
    if is_asked_again {
      answer(lab.ann, ask_again(lab.fay, second_id), convinced)
      expect_refused(lab.ann, ask_again(lab.fay, lab.id), already_replaced)
    } else {
      expect_keeps(lab.ann, ask_again(lab.fay, lab.id), ["60–65%", "30–35%", "5–7%"])
    }
  })
}

test "her answer about another volcano replaces nothing" with scenarios {
  play(() => {
    lab = closed_round([calm, alarmed])
    second_id = ask_again(lab.fay, lab.id, Wording { ..what_next(), volcano: "Stromboli" })
    answer(lab.ann, second_id, convinced)
    close_question(lab.fay, second_id)
    expect_keeps(lab.ann, ask_again(lab.fay, lab.id), ["60–65%", "30–35%", "5–7%"])
  })
}

test "she can't keep a follow-up's answer that she has replaced" with scenarios {
  play(() => {
    lab = closed_round([calm, alarmed])
    old_id = open_follow_up(lab.fay, lab.id, 2, how_large())
    for scientist in [copy lab.ann, copy lab.bo] { answer(scientist, old_id, likely_small) }
    close_question(lab.fay, old_id)

    answer(lab.ann, repeat_follow_up(lab.fay, ask_again(lab.fay, lab.id), 2), convinced)
    id = repeat_follow_up(lab.fay, ask_again(lab.fay, lab.id), 2)
    expect_refused(lab.ann, id, already_replaced)
    expect_keeps(lab.bo, id, ["80–85%", "15–20%", "1–2%"])
  })
}

test "the confirmation goes if she replaces that answer meanwhile, and Submit sends her bets"
    with scenarios, test_tabs {
  play(() => {
    lab = closed_round([calm, alarmed])
    (id, other_id) = (ask_again(lab.fay, lab.id), ask_again(lab.fay, lab.id))
    bet_on(lab.ann, id, convinced)
    tab = lab.ann.open_tab("/questions/{id}")
    tab.click("Keep my last answer")
    answer(lab.ann, other_id, convinced)
    wait(5s)
    expect tab.count(css("dialog")) == 0 and not tab.is_visible("Keep my last answer")

    tab.click("Submit your answer")
    tab.click("Submit it")
    expect has_submitted(lab.ann, id)
    expect range_labels(lab.ann, id) == ["10–15%", "20–25%", "65–70%"]
  })
}

test "asking an older round again first says so, and links to the later one"
    with scenarios, test_tabs {
  play(() => {
    lab = closed_round([calm, alarmed])
    tab = lab.fay.open_tab("/questions/{lab.id}")
    tab.click("Ask again")
    second_id = tab.address().replace("/questions/", "")
    open_draft(lab.fay, second_id)
    answer(lab.ann, second_id, convinced)
    close_question(lab.fay, second_id)

    tab.visit("/questions/{lab.id}")
    tab.click("Ask again")
    expect tab.is_visible("This question has already been asked again")
    expect tab.attribute("Go to the newest round", "href") == "/questions/{second_id}"
    if each(true, false) { tab.click("Cancel") } else { tab.press("escape") }
    expect tab.count(css("dialog")) == 0 and lab.fay.send(Server.questions.list()).size == 2

    tab.click("Ask again")
    tab.click("Ask again anyway")
    third = lab.fay.send(Server.questions.details(tab.address().replace("/questions/", "")))
    expect third.stage is :draft and third.earlier_id == lab.id
    expect lab.fay.send(Server.questions.list()).size == 3
  })
}

test "she's warned of a draft, but not of a round that's called off or about something else"
    with scenarios, test_tabs {
  fate = each("draft", "called off", "Stromboli", "asked from a called-off one")
  play(() => {
    lab = closed_round([calm, alarmed])
    var later_id = match fate {
      "draft" => lab.fay.send(Server.drafts.ask_again(lab.id))
      "Stromboli" => ask_again(lab.fay, lab.id, Wording { ..what_next(), volcano: "Stromboli" })
      else => ask_again(lab.fay, lab.id)
    }

    if fate == "Stromboli" { answer(lab.ann, later_id, convinced) }
    if fate != "draft" { close_question(lab.fay, later_id) }
    if fate == "asked from a called-off one" { later_id = ask_again(lab.fay, later_id) }

    tab = lab.fay.open_tab("/questions/{lab.id}")
    tab.click("Ask again")
    if fate is "called off" | "Stromboli" {
      expect tab.is_visible("Open to the panel") and tab.address() != "/questions/{later_id}"
    } else {
      tab.click("Go to the newest round")
      expect tab.address() == "/questions/{later_id}"
    }

    expect tab.count(css("dialog")) == 0
  })
}

test "she has to look again if a colleague drafts a round while she decides"
    with scenarios, test_tabs {
  play(() => {
    (lab, admin) = (closed_round([calm, alarmed]), signed_in("admin"))
    _ = ask_again(admin, lab.id)
    tab = lab.fay.open_tab("/questions/{lab.id}")
    tab.click("Ask again")
    third_id = ask_again(admin, lab.id)
    wait(each(0s, 5s))
    tab.click("Ask again anyway")
    expect tab.is_visible(rounds_changed) and lab.fay.send(Server.questions.list()).size == 3

    wait(5s)
    tab.click("Ask again")
    expect tab.attribute("Go to the newest round", "href") == "/questions/{third_id}"
  })
}

// Keeping her last answer, through the page.
import test_tabs { BrowserTab, css, wait }
import server/scenarios { kill, start }
import ./account { signed_in }
import ./answers
import ./main { play }
import ./observatory {
  anns_reasoning, answer, ask_again, bet_on, close_question, closed_round, expect_refused,
  has_submitted, range_labels, repeat_follow_up,
}
import ./panels
import ./people { invited }
import ./results
import ./samples {
  alarmed, convinced, how_large, likely_small, three_of_four, what_next, with_outcomes,
}
import ./screens { click_choices, is_on_device, page, reasoning_box }

const keep_button = "Keep my last answer"
const bets_warning = "These ranges will replace the bets that you've made in this round."

fn keep(tab: BrowserTab) {
  tab.click(keep_button)
  tab.click("Submit it")
}

test "kept answers count like any other, without their old reasoning" with scenarios, test_tabs {
  play(() => {
    (lab, cy) = (closed_round(three_of_four), signed_in("cy"))
    id = ask_again(lab.fay, lab.id)
    for scientist in [lab.ann, lab.bo] { keep(page(scientist, id)) }
    answer(cy, id, convinced)
    expect range_labels(cy, id) == ["10–15%", "20–25%", "65–70%"]
    for viewer in [lab.fay, signed_in("di")] {
      expect page(viewer, id).texts(css(".panel .status"))
        == ["Submitted", "Submitted", "Submitted", "Waiting"]
    }

    kill()
    start([])
    close_question(lab.fay, id)
    tab = page(lab.fay, id)
    expect tab.texts(css(".pooled, .earlier"))
      == ["31.3%", "was 39.1%", "27.9%", "was 34%", "40.8%", "was 26.9%"]
    expect not tab.screen().contains(anns_reasoning)
    tab.click("Last round")
    expect tab.screen().contains(anns_reasoning)
  })
}

test "she confirms each range beside its outcome, in the new order" with scenarios, test_tabs {
  play(() => {
    lab = closed_round(three_of_four)
    id = ask_again(lab.fay, lab.id, with_outcomes([2, 0, 1]))
    tab = page(lab.ann, id)
    tab.click(keep_button)
    expect tab.texts(css(".kept li > *"))
      == ["Erupts", "5–7%", "Fades", "60–65%", "Persists", "30–35%"]
    expect tab.has_text(css("dialog"), "You can't change it afterward.")
    expect tab.has_text(css("dialog"), "will see it under your name.")
    expect tab.has_text(css("dialog"), "will have no reasoning")
      and not tab.is_visible(bets_warning)

    tab.click("Submit it")
    expect tab.texts(css(".figure")) == ["5–7%", "60–65%", "30–35%"]
    expect tab.is_visible("Submitted. Nobody else can see it until the question closes.")
    expect not tab.is_visible(keep_button)
    close_question(lab.fay, id)
    expect page(lab.fay, id).texts(css(".pooled")) == ["5.8%", "62.1%", "32.1%"]
  })
}

test "he's told that his bets will be replaced, and cancelling leaves them"
    with scenarios, test_tabs {
  play(() => {
    lab = closed_round(three_of_four)
    id = ask_again(lab.fay, lab.id)
    tab = page(lab.bo, id)
    tab.click("Start Fades")
    click_choices(tab, "o")
    tab.back()
    tab.click(keep_button)
    expect tab.is_visible(bets_warning)
    if each(true, false) { tab.click("Cancel") } else { tab.press("escape") }
    expect tab.count(css("dialog")) == 0 and not has_submitted(lab.bo, id)
    expect range_labels(lab.bo, id) == ["50–100%", "0–100%", "0–100%"]

    keep(tab)
    expect range_labels(lab.bo, id) == ["20–25%", "30–35%", "50–55%"]
    expect has_submitted(lab.bo, id)
  })
}

test "his kept ranges replace finished bets, and go with what he typed" with scenarios, test_tabs {
  play(() => {
    (lab, cy) = (closed_round(three_of_four), signed_in("cy"))
    id = ask_again(lab.fay, lab.id)
    bet_on(cy, id, convinced)
    tab = page(cy, id)
    tab.type(reasoning_box, "No new data.")
    tab.click(keep_button)
    expect tab.has_text(css("dialog"), "with the reasoning that you've typed")
    tab.click("Submit it")
    close_question(lab.fay, id)

    pooled = lab.fay.send(Server.results.pooled(id)) else panic("his answer was lost")
    expect pooled.outcomes.flat_map(row => row.opinions.map(it => "{it.name} {it.range.label()}"))
      == ["cy 30–35%", "cy 35–40%", "cy 20–25%"]
    expect pooled.remarks.map(it => "{it.name}: {it.text}") == ["cy: No new data."]
  })
}

test "after a rewording she has no button, and bets as usual" with scenarios, test_tabs {
  var asked = what_next()
  if each(true, false) { asked.outcomes[2].definition = "Any ash" } else { asked.title = "By May?" }
  play(() => {
    lab = closed_round(three_of_four)
    id = ask_again(lab.fay, lab.id, asked)
    tab = page(lab.ann, id)
    expect tab.is_visible("Start Fades") and not tab.is_visible(keep_button)
    expect_refused(lab.ann, id)
    answer(lab.ann, id, alarmed)
    expect has_submitted(lab.ann, id)
  })
}

test "only those who submitted in the very last round have the button" with scenarios, test_tabs {
  play(() => {
    (lab, (ed, ed_id)) = (closed_round(three_of_four), invited("ed"))
    second_id = ask_again(lab.fay, lab.id)
    lab.fay.send(Server.panels.add(second_id, [ed_id]))
    for scientist in [signed_in("di"), ed] {
      tab = page(scientist, second_id)
      expect tab.is_visible("Start Fades") and not tab.is_visible(keep_button)
      expect_refused(scientist, second_id)
    }

    keep(page(lab.ann, second_id))
    close_question(lab.fay, second_id)
    third_id = ask_again(lab.fay, second_id)
    expect not page(lab.bo, third_id).is_visible(keep_button)
    expect_refused(lab.bo, third_id)
    keep(page(lab.ann, third_id))
    expect range_labels(lab.ann, third_id) == ["60–65%", "30–35%", "5–7%"]
  })
}

test "she can keep her answer in a follow-up's new round" with scenarios, test_tabs {
  play(() => {
    lab = closed_round(three_of_four)
    _ = lab.settle(lab.id, 2, how_large(), likely_small)

    top_id = ask_again(lab.fay, lab.id)
    id = repeat_follow_up(lab.fay, top_id, 2)
    expect_refused(lab.bo, id)
    keep(page(lab.bo, top_id))
    keep(page(lab.ann, id))
    expect range_labels(lab.ann, id) == ["80–85%", "15–20%", "1–2%"]
    for closed_id in [top_id, id] { close_question(lab.fay, closed_id) }

    tab = page(lab.fay, id)
    expect tab.texts(css(".pooled")) == ["81.8%", "16.8%", "1.4%"]
    expect tab.texts(css(".overall")) == ["40.9%", "8.4%", "0.7%"]
  })
}

test "reasoning that she typed with no bets is submitted, and leaves the device"
    with scenarios, test_tabs {
  detour = each("none", "reload", "new tab", "bet and redo", "cancel")
  play(() => {
    lab = closed_round(three_of_four)
    id = ask_again(lab.fay, lab.id)
    var tab = page(lab.ann, id)
    expect tab.value(reasoning_box) == "" and tab.is_disabled("Submit your answer")
    tab.type(reasoning_box, "No new data.")
    wait(5s)
    expect is_on_device(tab, "No new data.")
    match detour {
      "reload" => tab.reload()
      "new tab" => {
        tab.close()
        tab = page(lab.ann, id)
      }
      "bet and redo" => {
        tab.click("Start Fades")
        click_choices(tab, "o")
        tab.click("Redo this outcome")
        tab.back()
      }
      "cancel" => {
        tab.click(keep_button)
        tab.click("Cancel")
      }
      else => {}
    }

    tab.click(keep_button)
    expect not tab.is_visible(bets_warning)
    tab.click("Submit it")
    expect lab.ann.send(Server.answers.mine(id)).reasoning == "No new data."
    expect not is_on_device(tab, "No new data.")
  })
}

test "reasoning that's too long stops a kept answer, and she's shown why"
    with scenarios, test_tabs {
  set_time_limit(2m)
  play(() => {
    lab = closed_round(three_of_four)
    id = ask_again(lab.fay, lab.id)
    tab = page(lab.ann, id)
    tab.type(reasoning_box, "a".repeat(2_001))
    keep(tab)
    expect tab.count(css("dialog")) == 0 and not has_submitted(lab.ann, id)
    expect tab.is_visible("Keep your reasoning to 2,000 characters.")
  })
}

test "after cancelling, Submit sends her new bets and not her last ones" with scenarios, test_tabs {
  play(() => {
    lab = closed_round(three_of_four)
    id = ask_again(lab.fay, lab.id)
    bet_on(lab.ann, id, alarmed)
    tab = page(lab.ann, id)
    tab.click(keep_button)
    tab.click("Cancel")
    tab.click("Submit your answer")
    tab.click("Submit it")
    expect range_labels(lab.ann, id) == ["20–25%", "30–35%", "50–55%"]
    expect has_submitted(lab.ann, id)
  })
}

test "bets from another window aren't replaced without a warning" with scenarios, test_tabs {
  play(() => {
    lab = closed_round(three_of_four)
    id = ask_again(lab.fay, lab.id)
    tab = page(lab.ann, id)
    tab.click(keep_button)
    bet_on(lab.ann, id, [220])
    wait(each(0s, 5s))
    tab.click("Submit it")
    expect tab.has_text(css(".form-error"), "changed") and not has_submitted(lab.ann, id)

    tab.click(keep_button)
    expect tab.is_visible(bets_warning)
    tab.click("Submit it")
    expect range_labels(lab.ann, id) == ["60–65%", "30–35%", "5–7%"]
  })
}

test "a double click keeps it with no complaint, whatever the network does"
    with scenarios, test_tabs {
  set_time_limit(2m)  // The second click needs a layout, so this runs in Chromium.
  play(() => {
    lab = closed_round(three_of_four)
    id = ask_again(lab.fay, lab.id)
    tab = page(lab.ann, id)
    tab.click(keep_button)
    tab.set_network(each(:ok, :lost_request(1), :lost_reply(1), :repeat(5s)))
    tab.double_click("Submit it")
    wait(45s)
    expect tab.texts(css(".figure")) == ["60–65%", "30–35%", "5–7%"] and has_submitted(lab.ann, id)
    expect tab.count(css("dialog")) == 0 and not tab.screen().contains("can't change")
  })
}

test "the confirmation goes if the question closes under it" with scenarios, test_tabs {
  play(() => {
    lab = closed_round(three_of_four)
    id = ask_again(lab.fay, lab.id)
    tab = page(lab.ann, id)
    tab.click(keep_button)
    close_question(lab.fay, id)
    wait(5s)
    expect tab.count(css("dialog")) == 0 and not tab.is_visible(keep_button)
    expect tab.is_visible("This question was closed before anyone submitted, so it has no odds.")
  })
}

test "How it works explains keeping an answer" with scenarios, test_tabs {
  play(() => {
    tab = signed_in("admin").open_tab("/guide")
    expect tab.is_visible("Keeping your last answer") and tab.screen().contains(keep_button)
  })
}

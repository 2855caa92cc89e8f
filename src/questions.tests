import calls { Edit }
import test_tabs { css, open_tab, wait }
import server/scenarios { anonymous }
import ./account { joined, sign_in_by_form }
import ./drafts
import ./main { play }
import ./observatory { answer, close_question, closing, new_observatory, open_question }
import ./samples { calm, what_next }

test "a newcomer has no questions, and a sign-out clears every tab" with scenarios, test_tabs {
  play(() => {
    (_, tab) = (joined("ann"), open_tab("/"))
    sign_in_by_form(tab, "ann", "a-password")
    expect tab.is_visible("No questions yet")
    open_tab("/").click("Sign out")
    expect tab.is_visible("Sign in") and not tab.is_visible("No questions yet")
    expect anonymous().send(Server.questions.list()) fails e and e.kind is :signed_out
  })
}

test "a draft isn't opened without a panel, or with wording that wasn't seen" with scenarios {
  play(() => {
    lab = new_observatory()
    id = lab.fay.send(Server.drafts.add(what_next()))
    opening = Server.questions.open(id, Seen.of(what_next()))
    expect lab.fay.send(opening) fails e and e.message == "Put someone on the panel first."
    lab.fay.send(Server.panels.add(id, [lab.ann_id]))
    reworded = Wording { ..what_next(), title: "By May?" }
    _ = lab.fay.send(Server.drafts.reword(id, Edit.of(what_next(), reworded)))
    expect lab.fay.send(opening) fails e and e.code == "changed_elsewhere"
    expect close_question(lab.fay, id) fails e
      and e.message == "This question hasn't been opened yet."
  })
}

test "a question that has been opened isn't reworded, deleted or opened again" with scenarios {
  play(() => {
    lab = new_observatory()
    if each(false, true) { lab.close() }
    change = Edit.of(what_next(), Wording { ..what_next(), title: "By May?" })
    expect lab.fay.send(Server.drafts.reword(lab.id, change)) fails e
      and e.message.contains("its wording can't change")
    expect lab.fay.send(Server.drafts.delete(lab.id, Seen.of(what_next()))) fails e
      and e.message.contains("can't be deleted")
    expect lab.fay.send(Server.questions.open(lab.id, Seen.of(what_next()))) fails e
      and e.message.contains("already been opened")
  })
}

test "only a facilitator closes a question, and only once" with scenarios, test_tabs {
  play(() => {
    lab = new_observatory()
    expect not lab.ann.open_tab("/questions/{lab.id}").is_visible("Close and pool")
    expect lab.ann.send(closing(lab.fay, lab.id)) fails e and e.kind is :forbidden
    tab = lab.fay.open_tab("/questions/{lab.id}")
    tab.click("Close and pool")
    tab.click("Close it")
    expect lab.close() fails e and e.message == "This question has already been closed."
  })
}

test "the first screen groups each person's questions by what's needed of them"
    with scenarios, test_tabs {
  play(() => {
    lab = new_observatory()
    both: List<Text> = [copy lab.ann_id, copy lab.bo_id]
    for title in ["Older?", "Newer?", "Answered?"] {
      id = open_question(lab.fay, Wording { ..what_next(), title }, both)
      if title != "Older?" { answer(lab.ann, id, calm) }
      if title != "Answered?" { close_question(lab.fay, id) }
    }

    _ = lab.fay.send(Server.drafts.add(Wording { ..what_next(), title: "Drafted?" }))

    tab = lab.ann.open_tab("/")
    expect tab.texts(css("h2, h3"))
      == ["Waiting for your answer", "What next?", "Open", "Answered?", "Closed"]
    expect tab.texts(css(".cards small")).map(it => Text(it.cut_text(" · ").0))
      == ["0 of 2 submitted", "1 of 2 submitted"]
    bar = css(".card:not(.awaited) progress")
    expect tab.attribute(bar, "value") == "1" and tab.attribute(bar, "max") == "2"
    expect tab.texts(css(".row-link")) == ["Newer?", "Older?"]
    expect tab.texts(css("td:last-child")) == ["1 of 2", "0 of 2"]
    expect lab.fay.open_tab("/").texts(css("h2, h3"))
      == ["Open", "Answered?", "What next?", "Drafts", "Drafted?", "Closed"]
  })
}

test "a closed question shows when it was opened and when it closed" with scenarios, test_tabs {
  play(() => {
    lab = new_observatory()
    wait(26h)
    lab.close()
    tab = lab.ann.open_tab("/questions/{lab.id}")
    expect tab.texts(css("main > header p:last-child")).map(it => it.replace("\u{202f}", " "))
      == ["Opened Mar 1, 2027, 9:00 AM · Closed Mar 2, 2027, 11:00 AM · Posed by fay"]
  })
}

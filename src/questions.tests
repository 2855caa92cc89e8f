import calls { Edit }
import test_tabs { open_tab }
import server/scenarios { anonymous }
import ./account { join_by_form }
import ./drafts { unrest }
import ./main { play }
import ./observatory { new_observatory }

test "a newcomer has no questions, and a sign-out clears every tab" with scenarios, test_tabs {
  play(() => {
    tab = open_tab("/")
    join_by_form(tab, "ann")
    expect tab.is_visible("No questions yet")
    open_tab("/").click("Sign out")
    expect tab.is_visible("Sign in") and not tab.is_visible("No questions yet")
    expect anonymous().send(Server.questions.list()) fails e and e.kind is :signed_out
  })
}

test "a draft isn't opened without a panel, or with wording that wasn't seen" with scenarios {
  play(() => {
    lab = new_observatory()
    id = lab.fay.send(Server.drafts.add(unrest()))
    opening = Server.questions.open(id, Seen.of(unrest()))
    expect lab.fay.send(opening) fails e and e.message == "Put someone on the panel first."
    lab.fay.send(Server.panels.add(id, [lab.ann_id]))
    reworded = Wording { ..unrest(), title: "By May?" }
    _ = lab.fay.send(Server.drafts.reword(id, Edit.of(unrest(), reworded)))
    expect lab.fay.send(opening) fails e and e.code == "changed_elsewhere"
    expect lab.fay.send(Server.questions.close(id)) fails e
      and e.message == "This question hasn't been opened yet."
  })
}

test "a question that has been opened isn't reworded, deleted or opened again" with scenarios {
  play(() => {
    lab = new_observatory()
    if each(false, true) { lab.close() }
    change = Edit.of(unrest(), Wording { ..unrest(), title: "By May?" })
    expect lab.fay.send(Server.drafts.reword(lab.id, change)) fails e
      and e.message.contains("its wording can't change")
    expect lab.fay.send(Server.drafts.delete(lab.id, Seen.of(unrest()))) fails e
      and e.message.contains("can't be deleted")
    expect lab.fay.send(Server.questions.open(lab.id, Seen.of(unrest()))) fails e
      and e.message.contains("already been opened")
  })
}

test "only a facilitator closes a question, and only once" with scenarios, test_tabs {
  play(() => {
    lab = new_observatory()
    expect not lab.ann.open_tab("/questions/{lab.id}").is_visible("Close and pool")
    expect lab.ann.send(Server.questions.close(lab.id)) fails e and e.kind is :forbidden
    tab = lab.fay.open_tab("/questions/{lab.id}")
    tab.click("Close and pool")
    tab.click("Close it")
    expect lab.close() fails e and e.message == "This question has already been closed."
  })
}

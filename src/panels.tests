import test_tabs { css }
import server/scenarios
import ./account { joined, signed_in }
import ./drafts { unrest }
import ./main { play }
import ./observatory { new_observatory }
import ./people { id_of, invited }
import ./questions

test "a question reaches its panel once it's opened, and nobody else" with scenarios, test_tabs {
  play(() => {
    (admin, ann, bo) = (signed_in("admin"), joined("ann"), joined("bo"))
    id = admin.send(Server.drafts.add(unrest()))
    tab = admin.open_tab("/questions/{id}")
    expect tab.is_disabled("Open to the panel")
    tab.type("People to add", "ann")
    tab.click("ann (ann@example.com)")
    tab.click("Add to the panel")
    expect tab.texts(css(".panel .name")) == ["ann"]
    expect ann.send(Server.questions.list()).is_empty()

    tab.click("Open to the panel")
    tab.click("Open it")
    expect tab.is_visible("0 of 1 submitted")
    expect ann.send(Server.questions.list()).map(it => it.id) == [id]
    expect bo.send(Server.questions.list()).is_empty()
    expect bo.send(Server.questions.details(id)) fails e and e.kind is :not_found
  })
}

test "someone who is taken off the panel loses the question" with scenarios, test_tabs {
  play(() => {
    lab = new_observatory()
    expect not lab.ann.open_tab("/questions/{lab.id}").is_visible("Remove bo")
    expect lab.ann.send(Server.panels.remove(lab.id, lab.bo_id)) fails e and e.kind is :forbidden
    lab.fay.open_tab("/questions/{lab.id}").click("Remove bo")
    expect lab.bo.send(Server.questions.details(lab.id)) fails e and e.kind is :not_found
  })
}

test "nobody is added to a panel if one of them is unknown or disabled" with scenarios {
  play(() => {
    (lab, (_, cy_id), (_, di_id)) = (new_observatory(), invited("cy"), invited("di"))
    lab.fay.send(Server.people.set_disabled(di_id, true))
    for other_id in [di_id, "nobody"] {
      expect lab.fay.send(Server.panels.add(lab.id, [cy_id, other_id])) fails e
        and e.message == "Someone whom you chose has been disabled or removed."
    }

    expect lab.fay.send(Server.questions.details(lab.id)).panel.size == 2
  })
}

test "a closed question keeps its panel" with scenarios {
  play(() => {
    (lab, (_, cy_id)) = (new_observatory(), invited("cy"))
    lab.close()
    for call in [Server.panels.add(lab.id, [cy_id]), Server.panels.remove(lab.id, lab.bo_id)] {
      expect lab.fay.send(call) fails e and e.message.contains("its panel can't change")
    }
  })
}

test "a draft is deleted along with its panel" with scenarios {
  play(() => {
    lab = new_observatory()
    id = lab.fay.send(Server.drafts.add(unrest()))
    lab.fay.send(Server.panels.add(id, [lab.ann_id, lab.bo_id]))
    lab.fay.send(Server.drafts.delete(id, calls.Seen.of(unrest())))
    expect lab.fay.send(Server.questions.list()).map(it => it.panel_size) == [2]
  })
}

test "a panel stops waiting for someone whose invitation is withdrawn" with scenarios, test_tabs {
  play(() => {
    lab = new_observatory()
    lab.fay.send(Server.people.invite("cy", "cy@example.com", :scientist))
    lab.fay.send(Server.panels.add(lab.id, [id_of(lab.fay, "cy")]))
    tab = lab.fay.open_tab("/people")
    tab.click("Change cy@example.com")
    tab.click("Withdraw invitation")
    tab.visit("/questions/{lab.id}")
    expect tab.texts(css(".panel .name")) == ["ann", "bo"]
  })
}

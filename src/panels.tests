import test_tabs { BrowserTab, css, wait }
import server/scenarios
import ./account { joined, signed_in }
import ./drafts
import ./main { play }
import ./observatory { answer, bet_on, close_question, new_observatory, range_labels }
import ./people { id_of, invited }
import ./questions
import ./samples { calm, what_next }

test "a question reaches its panel once it's opened, and nobody else" with scenarios, test_tabs {
  play(() => {
    (admin, ann, bo) = (signed_in("admin"), joined("ann"), joined("bo"))
    id = admin.send(Server.drafts.add(what_next()))
    tab = admin.open_tab("/questions/{id}")
    expect tab.is_disabled("Open to the panel")
    tab.type("People to add", "ann")
    tab.click("ann (ann@example.com)")
    tab.click("Add to the panel")
    expect tab.texts(css(".panel .name")) == ["ann"]
    expect ann.send(Server.questions.list()).is_empty()

    tab.click("Open to the panel")
    tab.click("Open it")
    expect tab.is_visible("0 of 1 submitted")
    expect ann.send(Server.questions.list()).map(it => it.id) == [id]
    expect bo.send(Server.questions.list()).is_empty()
    expect bo.send(Server.questions.details(id)) fails e and e.kind is :not_found
  })
}

test "someone who is taken off the panel loses the question" with scenarios, test_tabs {
  play(() => {
    lab = new_observatory()
    expect not lab.ann.open_tab("/questions/{lab.id}").is_visible("Remove bo")
    expect lab.ann.send(Server.panels.remove(lab.id, lab.bo_id)) fails e and e.kind is :forbidden
    lab.fay.open_tab("/questions/{lab.id}").click("Remove bo")
    expect lab.bo.send(Server.questions.details(lab.id)) fails e and e.kind is :not_found
  })
}

test "nobody is added to a panel if one of them is unknown or disabled" with scenarios {
  play(() => {
    (lab, (_, cy_id), (_, di_id)) = (new_observatory(), invited("cy"), invited("di"))
    lab.fay.send(Server.people.set_disabled(di_id, true))
    for other_id in [di_id, "nobody"] {
      expect lab.fay.send(Server.panels.add(lab.id, [cy_id, other_id])) fails e
        and e.message == "Someone whom you chose has been disabled or removed."
    }

    expect lab.fay.send(Server.questions.details(lab.id)).panel.size == 2
  })
}

test "a closed question keeps its panel" with scenarios {
  play(() => {
    (lab, (_, cy_id)) = (new_observatory(), invited("cy"))
    lab.close()
    for call in [Server.panels.add(lab.id, [cy_id]), Server.panels.remove(lab.id, lab.bo_id)] {
      expect lab.fay.send(call) fails e and e.message.contains("its panel can't change")
    }
  })
}

test "a draft is deleted along with its panel" with scenarios {
  play(() => {
    lab = new_observatory()
    id = lab.fay.send(Server.drafts.add(what_next()))
    lab.fay.send(Server.panels.add(id, [lab.ann_id, lab.bo_id]))
    lab.fay.send(Server.drafts.delete(id, calls.Seen.of(what_next())))
    expect lab.fay.send(Server.questions.list()).map(it => it.panel_size) == [2]
  })
}

test "a panel stops waiting for someone whose invitation is withdrawn" with scenarios, test_tabs {
  play(() => {
    lab = new_observatory()
    lab.fay.send(Server.people.invite("cy", "cy@example.com", :scientist))
    lab.fay.send(Server.panels.add(lab.id, [id_of(lab.fay, "cy")]))
    tab = lab.fay.open_tab("/people")
    tab.click("Change cy@example.com")
    tab.click("Withdraw invitation")
    tab.visit("/questions/{lab.id}")
    expect tab.texts(css(".panel .name")) == ["ann", "bo"]
  })
}

fn statuses(tab: BrowserTab) -> List<Text> { tab.texts(css(".panel .name, .panel .status")) }

test "a facilitator sees that a panelist is disabled, until he's enabled again with his bets"
    with scenarios, test_tabs {
  play(() => {
    (lab, (cy, cy_id)) = (new_observatory(), invited("cy"))
    lab.fay.send(Server.panels.add(lab.id, [cy_id]))
    answer(lab.ann, lab.id, calm)
    bet_on(lab.bo, lab.id, [220])
    sent_to_cy = cy.send(Server.questions.details(lab.id))
    for id in [lab.ann_id, lab.bo_id] { lab.fay.send(Server.people.set_disabled(id, true)) }

    office = signed_in(each("fay", "admin")).open_tab("/questions/{lab.id}")
    expect statuses(office) == ["ann", "Submitted", "bo", "Disabled", "cy", "Waiting"]
    expect office.is_visible("1 of 3 submitted")
    office.click("Close and pool")
    expect office.screen().contains("leave out those who haven't submitted: bo, cy.")
    office.click("Cancel")

    expect statuses(cy.open_tab("/questions/{lab.id}"))
      == ["ann", "Submitted", "bo", "Waiting", "cy", "Waiting"]
    expect cy.send(Server.questions.details(lab.id)) == sent_to_cy

    lab.fay.send(Server.people.set_disabled(lab.bo_id, false))
    wait(5s)
    expect statuses(office) == ["ann", "Submitted", "bo", "Waiting", "cy", "Waiting"]
    expect range_labels(signed_in("bo"), lab.id) == ["20–25%", "0–100%", "0–100%"]
  })
}

test "on a slow line, a disabled panelist isn't called waiting even at first"
    with scenarios, test_tabs {
  play(() => {
    lab = new_observatory()
    lab.fay.send(Server.people.set_disabled(lab.bo_id, true))
    tab = lab.fay.open_tab("/")
    tab.set_network(:late_reply(3s), only: "people/list")
    tab.click(css("a[href='/questions/{lab.id}']"))
    expect statuses(tab) == ["ann", "bo"]
    wait(5s)
    expect statuses(tab) == ["ann", "Waiting", "bo", "Disabled"]
  })
}

test "a draft's panel shows who is disabled, and a closed question's doesn't"
    with scenarios, test_tabs {
  play(() => {
    lab = new_observatory()
    draft_id = lab.fay.send(Server.drafts.add(what_next()))
    lab.fay.send(Server.panels.add(draft_id, [lab.ann_id, lab.bo_id]))
    tab = lab.fay.open_tab("/questions/{draft_id}")
    lab.fay.send(Server.people.set_disabled(lab.bo_id, true))
    wait(5s)
    expect statuses(tab) == ["ann", "bo", "Disabled"]

    lab.close()
    tab.visit("/questions/{lab.id}")
    expect statuses(tab) == ["ann", "No answer", "bo", "No answer"]
  })
}

type Invitee = cy | di
type Step = seat(Invitee) | withdraw(Invitee) | move_on | new_draft
type Steps = List<Step> where it.size <= 16

// Each question's stage and the names on its panel, as they ought to be.
data Expected {
  id: Text,
  stage: questions.Stage = :draft,
  names: Set<Text> = Set.of([Text("Ada")]),
}

test "a withdrawal takes just that person off just the panels that can change" (steps: Steps)
    with scenarios {
  play(() => {
    admin = signed_in("admin")
    var asked = List<Expected>()

    // So that even a short history has someone to withdraw, from more than one panel.
    opening: List<Step> = [:new_draft, :seat(:cy), :new_draft, :seat(:cy), :seat(:di)]
    for step in opening + steps + [:withdraw(:cy)] {
      take_step(admin, edit asked, step)
      for question in asked {
        panel = admin.send(Server.questions.details(question.id)).panel
        expect panel.map(it => it.name) == question.names.into_list().sorted()
      }
    }
  })
}

// Seating someone and moving on are done to the newest question.
fn take_step(admin: scenarios.TestClient, edit asked: List<Expected>, step: Step) {
  match step {
    :new_draft => {
      asked.insert(0, Expected { id: admin.send(Server.drafts.add(what_next())) })
      admin.send(Server.panels.add(asked[0].id, [id_of(admin, "admin")]))
    }
    :move_on | :seat(_) if asked[0].stage is :closed => {}
    :move_on if asked[0].stage is :draft => {
      admin.send(Server.questions.open(asked[0].id, calls.Seen.of(what_next())))
      asked[0].stage = :open
    }
    :move_on => {
      close_question(admin, asked[0].id)
      asked[0].stage = :closed
    }
    :seat(who) => {
      admin.send(Server.panels.add(asked[0].id, [invite(admin, who)]))
      asked[0].names.add(who.name)
    }
    :withdraw(who) => {
      admin.send(Server.people.withdraw(invite(admin, who)))
      for edit question in asked {
        if question.stage is not :closed { question.names.swap_remove(who.name) }
      }
    }
  }
}

// Returns her id, which stays the same if she has already been invited.
fn invite(admin: scenarios.TestClient, who: Invitee) -> Text {
  admin.send(Server.people.invite(who.name, "{who.name}@example.com", :scientist))
  id_of(admin, who.name)
}

// Closing a question whose panel changes while the facilitator is being asked to confirm.
import test_tabs { wait }
import server/scenarios
import ./account { signed_in }
import ./main { play }
import ./observatory { answer, new_observatory }
import ./panels
import ./people { invited }
import ./questions

test "“Everyone has submitted” doesn't shut out someone who has just been added"
    with scenarios, test_tabs {
  play(() => {
    (lab, (cy, cy_id)) = (new_observatory(), invited("cy"))
    for scientist in [copy lab.ann, copy lab.bo] { answer(scientist, lab.id, [620, 320, 60]) }
    tab = lab.fay.open_tab("/questions/{lab.id}")
    tab.click("Close and pool")
    signed_in("admin").send(Server.panels.add(lab.id, [cy_id]))
    wait(5s)
    expect tab.screen().contains("Everyone has submitted.")
    tab.click("Close it")
    expect cy.send(Server.questions.details(lab.id)).stage is :open
    expect tab.screen().contains("Someone has just been added to the panel")

    tab.click("Close and pool")
    expect tab.screen().contains("leave out those who haven't submitted: cy.")
    tab.click("Close it")
    expect tab.is_visible("Pooled odds")
  })
}

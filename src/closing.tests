// Closing a question whose panel changes while the facilitator is being asked to confirm.
import test_tabs { css, wait }
import server/scenarios
import ./account { signed_in }
import ./main { play }
import ./observatory { Observatory, answer, new_observatory }
import ./panels
import ./people { id_of, invited }
import ./questions
import ./samples { calm }

test "“Everyone has submitted” doesn't shut out someone who has just been added"
    with scenarios, test_tabs {
  play(() => {
    (lab, (cy, cy_id)) = (new_observatory(), invited("cy"))
    for scientist in [copy lab.ann, copy lab.bo] { answer(scientist, lab.id, calm) }
    tab = lab.fay.open_tab("/questions/{lab.id}")
    tab.click("Close and pool")
    signed_in("admin").send(Server.panels.add(lab.id, [cy_id]))
    wait(5s)
    expect tab.screen().contains("Everyone has submitted.")
    tab.click("Close it")
    expect cy.send(Server.questions.details(lab.id)).stage is :open
    expect tab.screen().contains("Someone has just been added to the panel")

    tab.click("Close and pool")
    expect tab.screen().contains("leave out those who haven't submitted: cy.")
    tab.click("Close it")
    expect tab.is_visible("Pooled odds")
  })
}

type Person = ann | bo | cy
type Change = add(Person) | remove(Person) | submit(Person)
type Changes = List<Change> where it.size <= 3

// Another facilitator changes the panel. Whoever submits is put on it first.
fn make_changes(lab: Observatory, changes: [Change]) {
  admin = signed_in("admin")
  for change in changes {
    name = match change {
      :add(who) | :remove(who) | :submit(who) => who.name
    }

    panel = admin.send(Server.questions.details(lab.id)).panel
    if panel.any(it => it.name == name and it.has_submitted) { continue }
    if change is :remove(_) {
      admin.send(Server.panels.remove(lab.id, id_of(admin, name)))
    } else {
      admin.send(Server.panels.add(lab.id, [id_of(admin, name)]))
    }

    if change is :submit(_) { answer(signed_in(name), lab.id, calm) }
  }
}

test "a question closes exactly if its dialog gave fair warning" (
  before: Changes,
  meanwhile: Changes,
) with scenarios, test_tabs {
  set_time_limit(2m)
  play(() => {
    (lab, _) = (new_observatory(), invited("cy"))
    make_changes(lab, before)
    tab = lab.fay.open_tab("/questions/{lab.id}")
    tab.click("Close and pool")
    warning = tab.texts(css("dialog")).join("")
    is_called_off = warning.contains("there will be no odds")
    named = warning.replace(",", "").replace(".", "").words().list().map(word => Text(word))
    make_changes(lab, meanwhile)
    wait(5s)
    tab.click("Close it")

    after = lab.fay.send(Server.questions.details(lab.id))
    was_warned = after.panel.all(it => {
      if is_called_off { not it.has_submitted } else { it.has_submitted or named.has(it.name) }
    })

    expect (after.stage is :closed) == was_warned
  })
}

// What someone has typed and not yet saved stays in its form, wherever they go meanwhile.
import test_tabs { BrowserTab, css, open_tab, wait }
import server/scenarios
import ./account { sign_in_by_form, signed_in }
import ./answers
import ./drafts
import ./main { play }
import ./observatory { Observatory, bet_on, new_observatory }
import ./panels
import ./samples { calm, what_next }
import ./screens { click_choices, is_on_device, reasoning_box }

type Detour = redo | reload | read_the_guide | think_again | lose_her_seat
type Detours = List<Detour> where it.size <= 4

fn take_detour(lab: Observatory, tab: BrowserTab, detour: Detour) {
  match detour {
    :redo => {
      tab.click("Redo Persists")
      click_choices(tab, "loloo")
      tab.click("Review your answer")
    }
    :reload => tab.reload()
    :read_the_guide => {
      tab.click("How it works")
      tab.back()
    }
    :think_again => {
      tab.click("Submit your answer")
      tab.click("Cancel")
    }
    :lose_her_seat => {
      lab.fay.send(Server.panels.remove(lab.id, lab.ann_id))
      wait(5s)
      lab.fay.send(Server.panels.add(lab.id, [lab.ann_id]))
      tab.reload()
    }
  }
}

test "she submits all the reasoning that she typed, whatever she did in between" (detours: Detours)
    with scenarios, test_tabs {
  set_time_limit(2m)
  play(() => {
    lab = new_observatory()
    bet_on(lab.ann, lab.id, [620, 270, 120])
    tab = lab.ann.open_tab("/questions/{lab.id}")
    var typed = ""
    for detour in detours {
      typed.add("Gas is falling.")
      tab.type(reasoning_box, typed)
      take_detour(lab, tab, detour)
      expect tab.value(reasoning_box) == typed
    }

    tab.click("Submit your answer")
    tab.click("Submit it")
    expect lab.ann.send(Server.answers.mine(lab.id)).reasoning == typed
  })
}

test "a question's unsaved wording keeps its added outcomes" with scenarios, test_tabs {
  (is_new, is_reloaded) = (each(true, false), each(true, false))
  play(() => {
    tab = with_unsaved_wording(is_new)
    if is_reloaded {
      tab.reload()
    } else {
      tab.click("People")
      tab.back()
    }

    expect tab.value("Volcano") == "Hekla"
    tab.click("Save draft")
    expect tab.texts(css(".outcomes strong")) == ["Fades", "Persists", "Steam", "Lava"]
  })
}

fn with_unsaved_wording(is_new: Bool) -> BrowserTab {
  admin = signed_in("admin")
  id = admin.send(Server.drafts.add(what_next()))
  tab = admin.open_tab(if is_new { "/questions/new" } else { "/questions/{id}/edit" })
  tab.type("Volcano", "Hekla")
  tab.type("Question", "By May?")
  tab.click("Add an outcome")
  for i, name in ["Fades", "Persists", "Steam", "Lava"] { tab.type("Outcome {i + 1}", name) }
  tab
}

test "wording that was saved or canceled isn't offered again" with scenarios, test_tabs {
  (is_new, button) = (each(true, false), each("Save draft", "Cancel"))
  play(() => {
    tab = with_unsaved_wording(is_new)
    address = tab.address()
    tab.click(button)
    if button == "Cancel" {
      expect tab.address() == if is_new { "/" } else { address.replace("/edit", "") }
    }

    tab.visit(address)
    saved = if is_new { "" } else if button == "Cancel" { "Etna" } else { "Hekla" }
    expect tab.value("Volcano") == saved and not is_on_device(tab, "Hekla")
  })
}

test "her reasoning leaves the device when she submits it or signs out" with scenarios, test_tabs {
  buttons: List<Str> = each(["Sign out"], ["Submit your answer", "Submit it"])
  play(() => {
    (lab, tab) = (new_observatory(), open_tab("/"))
    bet_on(lab.ann, lab.id, calm)
    sign_in_by_form(tab, "ann", "a-password")
    tab.visit("/questions/{lab.id}")
    tab.type(reasoning_box, "Gas is falling.")
    wait(5s)
    expect is_on_device(tab, "Gas is falling.")
    tab.set_allowed(:dialogs, true)
    for button in buttons { tab.click(button) }
    expect not is_on_device(tab, "Gas is falling.")
  })
}

test "she can still read her reasoning if its form goes as she types" with scenarios, test_tabs {
  play(() => {
    lab = new_observatory()
    bet_on(lab.ann, lab.id, calm)
    tab = lab.ann.open_tab("/questions/{lab.id}")
    tab.type(reasoning_box, "Gas is falling.")
    if each(true, false) {
      lab.close()
    } else {
      lab.fay.send(Server.panels.remove(lab.id, lab.ann_id))
    }

    wait(5s)
    expect tab.count(css("form")) == 0 and tab.screen().contains("Gas is falling.")
  })
}

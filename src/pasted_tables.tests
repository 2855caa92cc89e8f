// A table that's pasted into a briefing, or into a scientist's reasoning.
import test_tabs { BoundingBox, BrowserTab, css }
import server/scenarios
import ../share/wording { Briefing, Wording }
import ./answers { Reasoning }
import ./drafts { unrest }
import ./main { play }
import ./observatory { answer, close_question, open_question }
import ./people { invited }

// Where a text is shown: as the briefing, as her own submitted reasoning, or with the results.
table Place | selector: Str {
  briefing  | ".briefing"
  own       | ".own-ranges + div"
  remark    | ".remark"
}

fn showing(text: Str, place: Place) -> BrowserTab {
  ((fay, _), (ann, ann_id)) = (invited("fay", :facilitator), invited("ann"))
  briefing = Briefing.of(if place is :briefing { text } else { "" }) else never
  reasoning = Reasoning.of(if place is :briefing { "" } else { text }) else never
  id = open_question(fay, Wording { ..unrest(), briefing }, [ann_id])
  answer(ann, id, [620, 320, 60], reasoning)
  if place is :remark { close_question(fay, id) }
  ann.open_tab("/questions/{id}")
}

const readings =
  "Last 24 hours:\nStation\tTilt\tSO2\nPizzi Deneri observatory\t12\t2100\nEMFO\t\t3400"

fn cell(tab: BrowserTab, text: Str) -> BoundingBox { tab.bounding_box(css("td", text: text)) }

test "a row with no tilt has its gas under SO2" with scenarios, test_tabs {
  set_time_limit(2m)  // This needs a layout, so it runs in Chromium.
  place = each(Place.briefing, Place.own, Place.remark)
  play(() => {
    tab = showing(readings, place)
    expect tab.texts(css("{place.selector} tr:last-child td")) == ["EMFO", "", "3400"]
    expect tab.texts(css("{place.selector} p")) == ["Last 24 hours:"]
    for width in [1_280, 390] {
      tab.resize(width, 800)
      (tilt, gas) = (cell(tab, "Tilt"), cell(tab, "SO2"))
      expect cell(tab, "12").x == tilt.x and tilt.x + tilt.width <= gas.x
      expect cell(tab, "2100").x == gas.x and cell(tab, "3400").x == gas.x
      expect cell(tab, "3400").y == cell(tab, "EMFO").y
    }
  })
}

test "a wide table scrolls by itself, without widening the page" with scenarios, test_tabs {
  set_time_limit(2m)  // This needs a layout, so it runs in Chromium.
  place = each(Place.briefing, Place.own, Place.remark)
  rows = ["Station", "Reading"].map(word => List.filled_by(20, i => "{word} {i + 1}").join("\t"))
  play(() => {
    tab = showing(rows.join("\n"), place)
    expect tab.count(css("td")) == 40
    for width in [1_280, 390] {
      tab.resize(width, 800)
      expect tab.overflows_horizontally(css(".pasted-table"))
      expect not tab.overflows_horizontally(css("html, main, {place.selector}"))
      expect cell(tab, "Reading 20").x == cell(tab, "Station 20").x
    }
  })
}

// A table that's pasted into a briefing, or into a scientist's reasoning.
import test_tabs { BoundingBox, BrowserTab, css }
import server/scenarios
import ../share/wording { Briefing, Wording }
import ./answers { Reasoning }
import ./main { play }
import ./observatory { answer, new_observatory }
import ./samples { calm, silent, what_next }
import ./screens { page }

// Where a text is shown: as the briefing, as her own submitted reasoning, or with the results.
table Place | selector: Str {
  briefing  | ".briefing"
  own       | ".own-ranges + div"
  remark    | ".remark"
}

fn showing(text: Str, place: Place) -> BrowserTab {
  briefing = Briefing.of(if place is :briefing { text } else { "" }) else never
  reasoning = Reasoning.of(if place is :briefing { "" } else { text }) else never
  lab = new_observatory([silent], Wording { ..what_next(), briefing })
  answer(lab.ann, lab.id, calm, reasoning)
  if place is :remark { lab.close() }
  page(lab.ann, lab.id)
}

const readings =
  "Last 24 hours:\nStation\tTilt\tSO2\nPizzi Deneri observatory\t12\t2100\nEMFO\t\t3400"

fn cell(tab: BrowserTab, text: Str) -> BoundingBox { tab.bounding_box(css("td", text: text)) }

test "a row with no tilt has its gas under SO2" with scenarios, test_tabs {
  set_time_limit(2m)  // This needs a layout, so it runs in Chromium.
  place = each(Place.briefing, Place.own, Place.remark)
  play(() => {
    tab = showing(readings, place)
    expect tab.texts(css("{place.selector} tr:last-child td")) == ["EMFO", "", "3400"]
    expect tab.texts(css("{place.selector} p")) == ["Last 24 hours:"]
    for width in [1_280, 390] {
      tab.resize(width, 800)
      (tilt, gas) = (cell(tab, "Tilt"), cell(tab, "SO2"))
      expect cell(tab, "12").x == tilt.x and tilt.x + tilt.width <= gas.x
      expect cell(tab, "2100").x == gas.x and cell(tab, "3400").x == gas.x
      expect cell(tab, "3400").y == cell(tab, "EMFO").y
    }
  })
}

test "a wide table scrolls by itself, without widening the page" with scenarios, test_tabs {
  set_time_limit(2m)  // This needs a layout, so it runs in Chromium.
  place = each(Place.briefing, Place.own, Place.remark)
  rows = ["Station", "Reading"].map(word => List.filled_by(20, i => "{word} {i + 1}").join("\t"))
  play(() => {
    tab = showing(rows.join("\n"), place)
    expect tab.count(css("td")) == 40
    for width in [1_280, 390] {
      tab.resize(width, 800)
      expect tab.overflows_horizontally(css(".pasted-table"))
      expect not tab.overflows_horizontally(css("html, main, {place.selector}"))
      expect cell(tab, "Reading 20").x == cell(tab, "Station 20").x
    }
  })
}

table Cell | typed: Str {
  empty    | ""
  number   | "3400"
  words    | "Pizzi Deneri"
  markup   | "<b>SO2</b>"
}

// A row has at least one tab. `spaced` only looks like a row.
type Line = row(Cell, Cell, List<Cell>) | spaced | blank
type Lines = List<Line> where it.size <= 8

fn Line.cells(self) -> List<Text>? {
  :row(first, second, rest) = self else return none
  ([first, second] + rest[..min(rest.size, 6)]).map(it => Text(it.typed))
}

test "each cell keeps its row and its column, and each other line its place" (
  lines: Lines,
  place: Place,
  is_from_windows: Bool,
) with scenarios, test_tabs {
  set_time_limit(5m)
  ending = if is_from_windows { "\r\n" } else { "\n" }

  // So that even a short text has a table, which starts with an empty cell.
  all: List<Line> = [Line.row(:empty, :words, [])] + lines
  typed = all.map(it => it.cells()?.join("\t") else if it is :spaced { "EMFO   12" } else { "" })
  play(() => {
    tab = showing(typed.join(ending), place)
    var tables = 0, rows = 0
    for i, line in all {
      cells = line.cells() else continue
      if i == 0 or all[i - 1] is not :row(_, _, _) { (tables, rows) = (tables + 1, 0) }
      rows += 1
      row = ".pasted-table:nth-of-type({tables}) tr:nth-child({rows})"
      expect tab.texts(css("{row} td")) == cells
    }

    expect tab.count(css("tr")) == all.count(it => it is :row(_, _, _))
    shown = tab.texts(css("{place.selector} :is(p, tr)"))
    expect shown.join(" ").words().list() == typed.join(" ").words().list()
  })
}

test "the longest briefing fits a phone, as one row, one cell or many rows"
    with scenarios, test_tabs {
  set_time_limit(2m)  // This needs a layout, so it runs in Chromium.
  (text, cells) = each(
    ("\t".repeat(4_000), 0),
    ("1\t".repeat(2_000), 2_001),
    ("\t{"W".repeat(3_999)}", 2),
    ("1\t2\n".repeat(1_000), 2_000),
  )
  play(() => {
    tab = showing(text, :briefing)
    tab.resize(390, 800)
    expect tab.count(css("td")) == cells and not tab.overflows_horizontally(css("html, td"))
  })
}

// The disagreements have to show whose range is whose, however long the names are.
import test_tabs { BrowserTab, css }
import unicode
import server/scenarios
import ./main { play }
import ./observatory { answer, close_question, open_question }
import ./people { invited }
import ./samples { what_next }

// Returns a closed question as the last of these scientists sees it.
fn results_of(names: [Text]) -> BrowserTab {
  (fay, _) = invited("fay", :facilitator)
  panel = List.filled_by(names.size, i => invited("scientist{i}", shown_as: names[i]))
  id = open_question(fay, what_next(), panel.map(it => it.1))
  for i, (scientist, _) in panel {
    answer(scientist, id, [620 - 100 * i, 320, 60 + 100 * i], reasoning: "Gas is falling.")
  }

  close_question(fay, id)
  panel[panel.size - 1].0.open_tab("/questions/{id}")
}

test "names that start alike are shown in full, on a desktop and on a phone"
    with scenarios, test_tabs {
  set_time_limit(2m)  // This needs a layout, so it runs in Chromium.
  names: List<Text> = [
    "Ana Ruiz (IGN)",
    "Ana Ruiz (INGV)",
    "María Fernanda González (IGN)",
    "María Fernanda González (UNAM)",
    "Wolfeschlegelsteinhausenbergerdorff ".repeat(3).first_bytes(100),
  ]
  play(() => {
    tab = results_of(names)
    for width in [1_280, 390] {
      tab.resize(width, 800)
      expect tab.texts(css(".disagreement:first-of-type .name")).sorted() == names.sorted()
      expect not tab.overflows_horizontally(css(".disagreement .name"))
      expect not tab.overflows_horizontally(css("html"))
    }
  })
}

test "no name is cut off at any width, and an outcome's bars share one scale"
    with scenarios, test_tabs {
  set_time_limit(5m)  // This needs a layout, so it runs in Chromium.
  piece = each("W", "Wu Li ", "火", "🌋", "عبد الله ")
  names = [1, 12, 30, 60, 100].map(size => Text(unicode.first_graphemes(piece.repeat(100), size)))
  play(() => {
    tab = results_of(names)
    for width in [320, 390, 639, 640, 959, 960, 1_280, 1_920] {
      tab.resize(width, 800)
      expect not tab.overflows_horizontally(css("html, main, .name, .remark, .disagreement"))

      rows = tab.bounding_boxes(css(".disagreement li:has(.name)"))
      tracks = tab.bounding_boxes(css(".disagreement .track"))
      axis = tab.bounding_box(css(".disagreement:first-of-type .axis"))
      expect tracks.size == 15 and axis.width >= 100.0
      for i, name in tab.bounding_boxes(css(".disagreement .name")) {
        expect rows[i].y <= name.y and name.y + name.height <= rows[i].y + rows[i].height
        expect not name.overlaps(tracks[i])
        expect tracks[i].x == axis.x and tracks[i].width == axis.width
      }
    }
  })
}

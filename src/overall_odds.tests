// A follow-up's overall odds, on its chart and in its spreadsheet.
import test_tabs { css, wait }
import server/scenarios { TestClient }
import ./account { signed_in }
import ./main { play }
import ./observatory {
  Observatory, answer, close_question, new_observatory, open_follow_up, open_question,
}
import ./panels
import ./people { invited }
import ./samples { flows, how_large, likely_first, likely_small, three_views, worded }
import ./screens { download_cells, page }
import ./trees

fn overall_shown(viewer: TestClient, id: Str) -> List<Text> {
  tab = viewer.open_tab("/questions/{id}")
  shown = tab.texts(css(".odds .overall"))
  expect shown.is_empty() == tab.screen().contains("Overall odds aren't available.")
  shown
}

// Returns each row's cells from "Pooled odds to quote" on.
fn sheet_endings(viewer: TestClient, id: Str) -> List<List<Text>> {
  download_cells(page(viewer, id)).map(row => row[6..].list())
}

test "overall odds wait for the whole path to close, and are then multiplied exactly"
    with scenarios, test_tabs {
  play(() => {
    lab = new_observatory(three_views)
    size_id = lab.settle(lab.id, 2, how_large(), likely_small)
    tab = lab.bo.open_tab("/questions/{size_id}")
    expect tab.texts(css(".odds .pooled")) == ["81.8%", "16.8%", "1.4%"]
    expect overall_shown(signed_in("admin"), size_id) == []

    lab.close()
    wait(5s)
    expect tab.texts(css(".odds .overall")) == ["22%", "4.5%", "0.38%"]
    expect tab.texts(css(".figures > *"))[..4]
      == ["Pooled (conditional)", "81.8%", "Overall", "22%"]

    flows_id = lab.settle(size_id, 2, flows(), likely_first)
    expect overall_shown(lab.bo, flows_id) == ["0.33%", "0.047%"]
    expect sheet_endings(lab.bo, flows_id) == [
      ["Pooled odds to quote", "Supposing", "Overall odds to quote"],
      ["87.5%", "Erupts → Large", "0.33%"],
      ["12.5%", "Erupts → Large", "0.047%"],
    ]

    airport_id = lab.settle(size_id, 0, worded("Is the airport buried?", ["No", "Yes"]), [1_000, 0])
    expect overall_shown(lab.bo, airport_id) == ["22%", "<0.023%"]
    expect sheet_endings(lab.bo, airport_id)[1..]
      == [[">99.9%", "Erupts → Small", "22%"], ["<0.1%", "Erupts → Small", "<0.023%"]]

    expect sheet_endings(lab.bo, lab.id).all(row => row.size == 1)
    expect not lab.bo.open_tab("/questions/{lab.id}").screen().contains("Overall")
  })
}

fn closed_top(lab: Observatory, beliefs: [Int]) -> Text {
  id = open_question(lab.fay, worded("Which VEI?", ["1-2", "=3"]), [lab.ann_id])
  answer(lab.ann, id, beliefs)
  close_question(lab.fay, id)
  id
}

test "overall odds are never shown as certain or impossible, and halves go up"
    with scenarios, test_tabs {
  play(() => {
    (lab, sure, quarter) = (new_observatory(three_views), [1_000, 0], [270, 770])
    top_id = closed_top(lab, sure)
    expect overall_shown(lab.ann, lab.settle(top_id, 0, flows(), sure)) == [">99.9%", "<0.1%"]
    expect overall_shown(lab.ann, lab.settle(top_id, 1, flows(), sure)) == ["<0.1%", "<0.0001%"]
    id = lab.settle(closed_top(lab, quarter), 0, flows(), quarter)
    expect overall_shown(lab.ann, id) == ["6.3%", "18.8%"]
  })
}

test "a scientist has overall odds only if she may see every question on the path"
    with scenarios, test_tabs {
  (sees_top, sees_size) = (each(false, true), each(false, true))
  play(() => {
    (lab, (di, di_id)) = (new_observatory(three_views), invited("di"))
    size_id = open_follow_up(lab.fay, lab.id, 2, how_large())
    id = open_follow_up(lab.fay, size_id, 2, flows())
    answer(lab.ann, size_id, likely_small)
    answer(lab.ann, id, likely_first)
    for (question_id, is_seen) in [(lab.id[..], sees_top), (size_id, sees_size), (id, true)] {
      if is_seen { lab.fay.send(Server.panels.add(question_id, [di_id])) }
      close_question(lab.fay, question_id)
    }

    sees_all = sees_top and sees_size
    expect (di.send(Server.trees.overall_odds(id)) is not none) == sees_all
    expect overall_shown(di, id).is_empty() != sees_all
    expect sheet_endings(di, id)[2]
      == ["12.5%", "Erupts → Large", if sees_all { "0.047%" } else { "" }]
  })
}

test "a spreadsheet doesn't run what's supposed, or make it a date" with scenarios, test_tabs {
  (outcome, cell) = each((0, "'1-2"), (1, "'=3"))
  play(() => {
    lab = new_observatory(three_views)
    id = lab.settle(closed_top(lab, [270, 770]), outcome, flows(), likely_first)
    expect sheet_endings(lab.ann, id)[1][1] == cell
  })
}

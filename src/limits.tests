// A pooled "<0.1%" or ">99.9%" gets quoted as a limit, so it has to be true of the unrounded
// average.
import test_tabs { css }
import server/scenarios { TestClient }
import ../share/wording { Wording }
import ./main { play }
import ./observatory { answer, ask_again, close_question, open_follow_up, open_question }
import ./people { invited }
import ./samples { alarmed, calm, flows, unsure, what_next, worded }
import ./screens { charted, download_cells, open_tree, page }

// `first` is one of the scientists.
data Closed { fay: TestClient, first: TestClient, id: Text }

// Has a scientist answer with each of these beliefs, and closes the question.
fn closed(asked: Wording, panel: [List<Int>]) -> Closed {
  (fay, _) = invited("fay", :facilitator)
  scientists = List.filled_by(panel.size, i => invited("scientist{i}"))
  id = open_question(fay, asked, scientists.map(it => it.1))
  for i, beliefs in panel { answer(scientists[i].0, id, beliefs) }

  close_question(fay, id)
  Closed { fay, first: scientists[0].0, id }
}

fn with_collapse() -> Wording {
  worded("What next?", ["Fades", "Persists", "Erupts", "Collapse"])
}

// Their unrounded best estimates for Collapse average 0.114%.
const ann: List<Int> = [670, 270, 60, 0]
const bo: List<Int> = [620, 320, 15, 2]
const cy: List<Int> = [620, 320, 60, 0]

test "an outcome that averages over 0.1% isn't called “<0.1%” anywhere" with scenarios, test_tabs {
  play(() => {
    Closed { fay, first, id } = closed(with_collapse(), [ann, bo, cy])
    odds: List<Text> = ["64.4%", "31%", "4.5%", "0.1%"]
    expect charted(fay, id) == odds

    hers = download_cells(page(fay, id)).filter(row => row[2] == "scientist0")
    expect hers.map(row => row[1]) == ["64.4", "31", "4.5", "0.1"]
    expect hers.map(row => row[6]) == odds
    expect hers.map(row => row[5]) == ["67.1", "27.1", "5.8", "0"]  // Her own are as they were.

    follow_up_id = open_follow_up(fay, id, 3, flows())
    answer(first, follow_up_id, [520, 470])
    close_question(fay, follow_up_id)
    expect charted(fay, follow_up_id, ".pooled, .overall") == ["52.5%", "0.053%", "47.5%", "0.048%"]
    tree = open_tree(fay, id)
    expect tree.texts(css(".pooled strong")) == odds + ["52.5%", "47.5%"]
    expect tree.texts(css(".overall strong")) == odds + ["0.053%", "0.048%"]

    next_id = ask_again(fay, id, with_collapse())
    answer(first, next_id, ann)
    close_question(fay, next_id)
    expect charted(fay, next_id, ".earlier") == odds.map(it => "was {it}")
  })
}

test "an outcome that averages under 99.9% isn't called “>99.9%”" with scenarios, test_tabs {
  play(() => {
    last = closed(what_next(), [[1_000, 0, 0], [1_000, 0, 0], [1_000, 0, 0], [998, 0, 2]])
    expect charted(last.fay, last.id) == ["99.9%", "<0.1%", "0.1%"]
  })
}

test "odds whose limit is true keep their figures" with scenarios, test_tabs {
  play(() => {
    last = closed(with_collapse(), [ann, cy])
    expect charted(last.fay, last.id) == ["64.6%", "29.6%", "5.8%", "<0.1%"]
  })
}

test "odds with no limit keep their figures, though rounding once would give 39%, 34% and 27%"
    with scenarios, test_tabs {
  play(() => {
    last = closed(what_next(), [calm, alarmed, unsure])
    expect charted(last.fay, last.id) == ["39.1%", "34%", "26.9%"]
  })
}

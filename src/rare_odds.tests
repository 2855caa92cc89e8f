// The odds of rare outcomes, where a tenth of a point is a lot. A pooled "<0.1%" or ">99.9%" gets
// quoted as a limit, so it has to be true of the unrounded average.
import test_tabs { css }
import server/scenarios
import ../share/wording { Wording }
import ./main { play }
import ./observatory {
  Observatory, answer, ask_again, close_question, closed_round, expect_keeps, open_follow_up,
  range_labels,
}
import ./samples { flows, small_or_large, three_views, worded }
import ./screens { charted, download_cells, open_tree, page }

fn with_collapse() -> Wording {
  worded("What next?", ["Fades", "Persists", "Erupts", "Collapse"])
}

// Their unrounded best estimates for Collapse average 0.114%.
const anns_view: List<Int> = [670, 270, 60, 0]
const bos_view: List<Int> = [620, 320, 15, 2]
const cys_view: List<Int> = [620, 320, 60, 0]

test "an outcome that averages over 0.1% isn't called “<0.1%” anywhere" with scenarios, test_tabs {
  play(() => {
    Observatory { fay, ann, id, .. } =
      closed_round([anns_view, bos_view, cys_view], with_collapse())
    odds: List<Text> = ["64.4%", "31%", "4.5%", "0.1%"]
    expect charted(fay, id) == odds

    hers = download_cells(page(fay, id)).filter(row => row[2] == "ann")
    expect hers.map(row => row[1]) == ["64.4", "31", "4.5", "0.1"]
    expect hers.map(row => row[6]) == odds
    expect hers.map(row => row[5]) == ["67.1", "27.1", "5.8", "0"]  // Her own are as they were.

    follow_up_id = open_follow_up(fay, id, 3, flows())
    answer(ann, follow_up_id, [520, 470])
    close_question(fay, follow_up_id)
    expect charted(fay, follow_up_id, ".pooled, .overall") == ["52.5%", "0.053%", "47.5%", "0.048%"]
    tree = open_tree(fay, id)
    expect tree.texts(css(".pooled strong")) == odds + ["52.5%", "47.5%"]
    expect tree.texts(css(".overall strong")) == odds + ["0.053%", "0.048%"]

    next_id = ask_again(fay, id, with_collapse())
    answer(ann, next_id, anns_view)
    close_question(fay, next_id)
    expect charted(fay, next_id, ".earlier") == odds.map(it => "was {it}")
  })
}

test "an outcome that averages under 99.9% isn't called “>99.9%”" with scenarios, test_tabs {
  play(() => {
    lab = closed_round([[1_000, 0, 0], [1_000, 0, 0], [1_000, 0, 0], [998, 0, 2]])
    expect charted(lab.fay, lab.id) == ["99.9%", "<0.1%", "0.1%"]
  })
}

test "odds whose limit is true keep their figures" with scenarios, test_tabs {
  play(() => {
    lab = closed_round([anns_view, cys_view], with_collapse())
    expect charted(lab.fay, lab.id) == ["64.6%", "29.6%", "5.8%", "<0.1%"]
  })
}

test "odds with no limit keep their figures, though rounding once would give 39%, 34% and 27%"
    with scenarios, test_tabs {
  play(() => {
    lab = closed_round(three_views)
    expect charted(lab.fay, lab.id) == ["39.1%", "34%", "26.9%"]
  })
}

test "of two rare outcomes that tie, whichever comes first has the spare tenth"
    with scenarios, test_tabs {
  first = worded("What next?", ["Fades", "Persists", "Erupts", "Lahar", "Collapse"])
  swapped = worded("What next?", ["Fades", "Persists", "Erupts", "Collapse", "Lahar"])
  play(() => {
    lab = closed_round([[520, 470, 15, 2, 2]], first)
    expect charted(lab.fay, lab.id) == ["51.7%", "46.7%", "1.3%", "0.2%", "0.1%"]

    id = ask_again(lab.fay, lab.id, swapped)
    expect_keeps(lab.ann, id, ["50–55%", "45–50%", "1–2%", "0.1–0.3%", "0.1–0.3%"])
    close_question(lab.fay, id)
    expect charted(lab.fay, id, ".odds .what strong, .pooled")[6..]
      == ["Collapse", "0.2%", "Lahar", "0.1%"]
  })
}

test "an overall limit comes from the rounded odds, though these multiply to only 99.85%"
    with scenarios, test_tabs {
  (sure, nearly_sure) = ([1_000, 0], [1_000, 2])
  play(() => {
    lab = closed_round([sure, nearly_sure], worded("What next?", ["Erupts", "Fades"]))
    id = open_follow_up(lab.fay, lab.id, 0, small_or_large())
    answer(lab.ann, id, sure)
    answer(lab.bo, id, nearly_sure)
    expect range_labels(lab.bo, id) == ["99.9–100%", "0.1–0.3%"]
    close_question(lab.fay, id)

    limits: List<Text> = [">99.9%", "<0.1%"]
    expect charted(lab.fay, lab.id) == limits and charted(lab.fay, id) == limits
    expect charted(lab.fay, id, ".overall") == limits
  })
}

test "a small gap names all who are at its ends, and its factor if that's large"
    with scenarios, test_tabs {
  play(() => {
    asked = worded("What next?", ["Fades", "Erupts"])
    lab = closed_round([[1_000, 0], [985, 15], [1_000, 0]], asked)
    tab = page(lab.fay, lab.id)
    expect tab.texts(css(".pooled")) == ["99.5%", "0.5%"]
    expect tab.texts(css(".disagreement :is(h3, .badge, p)")) == [
      "Fades",
      "0.9 points apart",
      "From at most 99% (bo) to at least 99.9% (ann, cy).",
      "Erupts",
      "0.9 points apart",
      "From at most 0.1% (ann, cy) to at least 1% (bo), a factor of 10 or more.",
    ]
  })
}

import test_tabs { BrowserTab, css, wait }
import server/scenarios
import ../share/wording { Wording }
import ./account { joined, sign_in_by_form, signed_in }
import ./answers
import ./main { play }
import ./observatory {
  Observatory, anns_reasoning, answer, bet_on, close_question, closed_round, new_observatory,
  open_question,
}
import ./panels
import ./people { invited }
import ./samples { calm, leaning_first, three_of_four, what_next, worded }
import ./screens { download_cells, page }

// Three submit, and Di's ready answer isn't submitted. Worked out by hand:
//
//              Fades          Persists       Erupts
//     Ann      60–65: 62.1    30–35: 32.1     5–7:   5.8   (5/12 of the way along each)
//     Bo       20–25: 20      30–35: 30      50–55: 50     (the low ends)
//     Cy       30–35: 35      35–40: 40      20–25: 25     (the high ends)
//     Average  39.03          34.03          26.93
//
// Those round down to a total of 99.9. They tie for the last tenth, so the first gets it.
fn with_unsent_answer() -> Observatory {
  lab = new_observatory(three_of_four)
  bet_on(signed_in("di"), lab.id, [0, 0, 1_000])
  lab
}

// Pools these scientists' ranges, with no server.
pub fn odds_of(panel: [List<Range>]) -> List<Int> {
  var names = Names()
  revealed = List.filled_by(panel.size, i => {
    names.put("{i}", "Scientist {i}")
    Revealed { author_id: "{i}", answer: Answer { ranges: panel[i] } }
  })

  outcomes = List.filled_by(panel[0].size, i => Outcome { id: i, name: "Outcome {i}" })
  pool(outcomes, submissions(revealed, names), "").outcomes.map(it => Int(it.odds))
}

// Returns where each element that matches is drawn, in each of the three outcomes' rows.
fn drawn(tab: BrowserTab, selector: Str) -> List<Text?> {
  [1, 2, 3].map(row => tab.attribute(css(".odds li:nth-child({row}) {selector}"), "style"))
}

test "closing shows the panel the average of the submitted answers" with scenarios, test_tabs {
  play(() => {
    lab = with_unsent_answer()
    (tab, office) =
      (lab.ann.open_tab("/questions/{lab.id}"), lab.fay.open_tab("/questions/{lab.id}"))
    expect not tab.is_visible("Pooled odds") and not office.is_visible("Pooled odds")
    office.click("Close and pool")
    expect office.screen().contains("leave out those who haven't submitted: di.")
    office.click("Close it")
    wait(5s)

    expect tab.is_visible("The average of 3 answers, each with the same weight.")
    expect tab.texts(css(".odds .what strong")) == ["Fades", "Persists", "Erupts"]
    expect tab.texts(css(".odds .pooled")) == ["39.1%", "34%", "26.9%"]
    expect drawn(tab, ".bar") == ["width: 39.1%;", "width: 34%;", "width: 26.9%;"]
    expect drawn(tab, ".dot:last-child") == ["left: 62.1%;", "left: 40%;", "left: 50%;"]
    expect tab.attribute(css(".odds li:nth-child(3) .gap"), "style") == "left: 7%; width: 43%;"
    expect tab.count(css(".odds .badge")) == 1
      and tab.count(css(".odds li:nth-child(3) .badge")) == 1
  })
}

test "nobody gets results while it's open, and a stranger never does" with scenarios {
  play(() => {
    lab = with_unsent_answer()
    for asker in [copy lab.ann, copy lab.fay, signed_in("admin")] {
      expect asker.send(Server.results.pooled(lab.id)) is none
    }

    lab.close()
    expect joined("mal").send(Server.results.pooled(lab.id)) fails e and e.kind is :not_found
  })
}

test "a submitted answer still counts, under her name, after its author is disabled"
    with scenarios {
  play(() => {
    (lab, was_closed) = (with_unsent_answer(), each(false, true))
    if was_closed { lab.close() }
    lab.fay.send(Server.people.set_disabled(lab.ann_id, true))
    expect lab.ann.send(Server.answers.mine(lab.id)) fails e and e.kind is :signed_out
    if not was_closed {
      expect lab.fay.send(Server.panels.remove(lab.id, lab.ann_id)) fails e
        and e.message == "ann has submitted, and stays on the panel."
      lab.close()
    }

    sent = lab.bo.send(Server.results.pooled(lab.id)) else panic("there are no results")
    expect sent.answer_count == 3 and sent.outcomes.map(it => it.odds) == [391, 340, 269]
    expect sent.outcomes[0].opinions.map(it => it.name) == ["bo", "cy", "ann"]
    expect sent.remarks == [Remark { id: lab.ann_id, name: "ann", text: anns_reasoning }]
  })
}

test "a question that nobody answered has no odds" with scenarios, test_tabs {
  play(() => {
    lab = new_observatory()
    lab.close()
    tab = lab.ann.open_tab("/questions/{lab.id}")
    expect tab.is_visible("This question was closed before anyone submitted, so it has no odds.")
  })
}

test "the disagreements come widest first, with everyone's range" with scenarios, test_tabs {
  play(() => {
    lab = with_unsent_answer()
    lab.close()
    tab = lab.bo.open_tab("/questions/{lab.id}")
    expect tab.texts(css(".disagreement h3")) == ["Erupts", "Fades", "Persists"]
    expect tab.texts(css(".disagreement .badge"))
      == ["43 points apart", "35 points apart", "No gap"]
    expect tab.texts(css(".disagreement p")) == [
      "From at most 7% (ann) to at least 50% (bo), a factor of 7 or more.",
      "From at most 25% (bo) to at least 60% (ann), a factor of 2 or more.",
      "Everyone's range has a value in common.",
    ]

    widest = ".disagreement:first-of-type"
    expect tab.texts(css("{widest} .name")) == ["ann", "cy", "bo"]
    expect tab.texts(css("{widest} .figure")) == ["5–7%", "20–25%", "50–55%"]
    expect tab.attribute(css("{widest} .mine .own"), "style") == "left: 50%; width: 5%;"
    expect tab.attribute(css("{widest} .mine .gap"), "style") == "left: 7%; width: 43%;"
    expect tab.attribute(css("{widest} .mine .marker"), "style") == "left: 26.9%;"
    expect tab.texts(css(".remark strong, .remark p")) == ["ann", anns_reasoning]
  })
}

test "a panel that agrees has no widest disagreement, and no outcome is called impossible"
    with scenarios, test_tabs {
  play(() => {
    lab = new_observatory()
    for scientist in [copy lab.ann, copy lab.bo] { answer(scientist, lab.id, [1_000, 0, 0]) }
    lab.close()
    tab = lab.fay.open_tab("/questions/{lab.id}")
    expect tab.texts(css(".odds .pooled")) == [">99.9%", "<0.1%", "<0.1%"]
    expect not tab.is_visible("Widest disagreement") and not tab.is_visible("Their reasoning")
  })
}

test "the spreadsheet has each scientist's range for each outcome" with scenarios, test_tabs {
  play(() => {
    lab = with_unsent_answer()
    lab.close()
    tab = lab.ann.open_tab("/questions/{lab.id}")
    rows = download_cells(tab)
    expect tab.downloads()[0].name == "Etna odds 2027-03-01.csv"
    expect rows == [
      [
        "Outcome",
        "Pooled %",
        "Scientist",
        "Low %",
        "High %",
        "Best estimate %",
        "Pooled odds to quote",
      ],
      ["Fades", "39.1", "bo", "20", "25", "20", "39.1%"],
      ["Fades", "39.1", "cy", "30", "35", "35", "39.1%"],
      ["Fades", "39.1", "ann", "60", "65", "62.1", "39.1%"],
      ["Persists", "34", "bo", "30", "35", "30", "34%"],
      ["Persists", "34", "ann", "30", "35", "32.1", "34%"],
      ["Persists", "34", "cy", "35", "40", "40", "34%"],
      ["Erupts", "26.9", "ann", "5", "7", "5.8", "26.9%"],
      ["Erupts", "26.9", "cy", "20", "25", "25", "26.9%"],
      ["Erupts", "26.9", "bo", "50", "55", "50", "26.9%"],
    ]
  })
}

test "the spreadsheet doesn't pass a rare outcome off as impossible" with scenarios, test_tabs {
  play(() => {
    expect sheet_of_one_answer(["Fades", "Steam", "Dome", "Plinian", "Collapse"], [998, 0, 0, 0, 0])
      == [
        ["Fades", "99.8", "ann", "99.7", "99.9", "99.8", "99.8%"],
        ["Steam", "0.1", "ann", "0", "0.1", "0.1", "0.1%"],
        ["Dome", "0.1", "ann", "0", "0.1", "0.1", "0.1%"],
        ["Plinian", "0", "ann", "0", "0.1", "0", "<0.1%"],
        ["Collapse", "0", "ann", "0", "0.1", "0", "<0.1%"],
      ]
  })
}

test "the spreadsheet doesn't pass a likely outcome off as certain" with scenarios, test_tabs {
  play(() => {
    expect sheet_of_one_answer(["Fades", "Erupts"], [1_000, 0]) == [
      ["Fades", "100", "ann", "99.9", "100", "100", ">99.9%"],
      ["Erupts", "0", "ann", "0", "0.1", "0", "<0.1%"],
    ]
  })
}

// Returns the rows below the heading, once it has checked that their last column matches the chart.
fn sheet_of_one_answer(names: [wording.OutcomeName], beliefs: [Int]) -> List<List<Text>> {
  lab = closed_round([beliefs], worded("What next?", names))
  tab = page(lab.fay, lab.id)
  rows = download_cells(tab)
  expect rows[1..].map(row => row[6]) == tab.texts(css(".odds .pooled"))
  rows[1..]
}

test "the spreadsheet is named for the day that the page says it closed" with scenarios, test_tabs {
  play(() => {
    (lab, tab) = (with_unsent_answer(), test_tabs.open_blank_tab())
    lab.close()
    tab.set_time_zone("Pacific/Honolulu")
    tab.visit("/questions/{lab.id}")
    sign_in_by_form(tab, "ann", "a-password")
    tab.click("Download CSV")
    expect tab.screen().contains("Closed Feb 28, 2027")
    expect tab.downloads()[0].name == "Etna odds 2027-02-28.csv"
  })
}

test "in the spreadsheet, an awkward name stays in its cell, and isn't run or converted"
    with scenarios, test_tabs {
  (name, cell) = each(
    (`Ólafsdóttir, "Sigga"`, `Ólafsdóttir, "Sigga"`),
    ("Two\nlines", "Two\nlines"),
    (`=HYPERLINK("x","y")`, `'=HYPERLINK("x","y")`),
    ("@SUM(B2)", "'@SUM(B2)"),
    ("3-4", "'3-4"),  // Excel would make this a date.
  )
  play(() => {
    admin = signed_in("admin")
    (ann, ann_id) = invited("ann", shown_as: name)
    outcomes: List<Outcome> = [Outcome { id: 1, name }, Outcome { id: 2, name: "Erupts" }]
    id = open_question(admin, Wording { ..what_next(), outcomes }, [ann_id])
    answer(ann, id, leaning_first)
    close_question(admin, id)

    expect download_cells(page(admin, id))[1..] == [
      [cell, "62.5", cell, "60", "65", "62.5", "62.5%"],
      ["Erupts", "37.5", cell, "35", "40", "37.5", "37.5%"],
    ]
  })
}

test "disagreements that tie are both the widest, and a small factor isn't named"
    with scenarios, test_tabs {
  play(() => {
    lab = new_observatory()
    answer(lab.ann, lab.id, calm)
    answer(lab.bo, lab.id, [470, 470, 60])
    lab.close()
    tab = lab.fay.open_tab("/questions/{lab.id}")
    expect tab.count(css(".odds .badge")) == 2
    expect tab.texts(css(".disagreement p"))[0] == "From at most 50% (bo) to at least 60% (ann)."
  })
}

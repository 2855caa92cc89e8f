// The drawing of a tree.
import test_tabs { BrowserTab, css }
import server/scenarios { TestClient, kill, start }
import ./account { signed_in }
import ./drafts
import ./follow_ups { new_etna }
import ./main { play }
import ./observatory { answer, close_question, open_draft, open_follow_up, open_question }
import ./panels
import ./people { id_of, invited }
import ./samples { flows, how_large, likely_first, likely_small, what_next, worded }
import ./screens { open_tree }

fn headings(viewer: TestClient, id: Str) -> List<Text> {
  open_tree(viewer, id).texts(css(".asked a, .asked .badge"))
}

test "each question links to the same tree, with the charts' figures, also after a restart"
    with scenarios, test_tabs {
  play(() => {
    etna = new_etna()
    size_id = etna.settle(etna.top_id, 2, how_large(), likely_small)
    flows_id = etna.settle(size_id, 2, flows(), likely_first)
    early = open_tree(signed_in("admin"), flows_id)
    expect early.texts(css(".figure strong")) == ["81.8%", "16.8%", "1.4%", "87.5%", "12.5%"]

    close_question(etna.fay, etna.top_id)
    kill()
    start([])
    for id in [etna.top_id[..], size_id, flows_id] {
      tab = open_tree(signed_in("bo"), id)
      expect tab.texts(css(".asked a, .name, .figure")).join("|")
        == [
          "What next?",
          "Fades|39.1% pooled|39.1% overall",
          "Persists|34% pooled|34% overall",
          "Erupts|26.9% pooled|26.9% overall",
          "How large?",
          "Small|81.8% pooled|22% overall",
          "Moderate|16.8% pooled|4.5% overall",
          "Large|1.4% pooled|0.38% overall",
          "Do flows reach the town?",
          "No|87.5% pooled|0.33% overall",
          "Yes|12.5% pooled|0.047% overall",
        ].join("|")
      tab.click(css(".node .node .node a"))
      expect tab.address() == "/questions/{flows_id}"
    }
  })
}

test "a scientist sees no sign of a draft, and one whose parent is hidden branches from above"
    with scenarios, test_tabs {
  play(() => {
    (etna, (di, di_id)) = (new_etna(), invited("di"))
    size_id = etna.fay.send(Server.drafts.add_follow_up(etna.top_id, 1, how_large()))
    expect headings(etna.fay, etna.top_id) == ["What next?", "Open", "How large?", "Draft"]
    expect not etna.ann.open_tab("/questions/{etna.top_id}").is_visible("Event tree")
    expect etna.ann.send(Server.trees.drawing(etna.top_id)).map(it => it.title) == ["What next?"]

    open_draft(etna.fay, size_id)
    id = open_follow_up(etna.fay, size_id, 2, flows())
    etna.fay.send(Server.panels.add(etna.top_id, [di_id]))
    expect not di.open_tab("/questions/{etna.top_id}").is_visible("Event tree")
    etna.fay.send(Server.panels.add(id, [di_id]))
    expect open_tree(di, etna.top_id).texts(css(".asked a, .supposed, .name")).join("|")
      == "What next?|Fades|Persists|Supposing: Persists → Large|Do flows reach the town?|No|Yes|Erupts"
  })
}

test "a called-off follow-up is left out with all below it, but a called-off top stays"
    with scenarios, test_tabs {
  play(() => {
    etna = new_etna()
    top_id = open_question(etna.fay, what_next(), [id_of(etna.fay, "ann")])
    size_id = open_follow_up(etna.fay, top_id, 2, how_large())
    flows_id = etna.settle(size_id, 2, flows(), likely_first)
    close_question(etna.fay, size_id)
    expect headings(etna.fay, flows_id) == ["What next?", "Open"]
    expect not etna.fay.open_tab("/questions/{top_id}").is_visible("Event tree")

    id = etna.settle(top_id, 2, how_large(), likely_small)
    close_question(etna.fay, top_id)
    expect headings(etna.ann, id) == ["What next?", "Called off", "How large?", "Closed"]
    expect open_tree(etna.ann, id).count(css(".overall")) == 0
  })
}

test "the longest path and the smallest odds fit a phone" with scenarios, test_tabs {
  set_time_limit(2m)  // This needs a layout, so it runs in Chromium.
  play(() => {
    etna = new_etna()
    asked =
      worded("Do pyroclastic flows reach Zafferana Etnea?", ["No", "Yes, within the first week"])
    var id = open_question(etna.fay, asked, [id_of(etna.fay, "ann")])
    answer(etna.ann, id, [1_000, 0])
    close_question(etna.fay, id)
    for _ in 2..=5 { id = etna.settle(id, 1, asked, [1_000, 0]) }

    tab = etna.ann.open_tab("/questions/{id}")
    tab.resize(360, 800)
    expect tab.texts(css(".overall")) == ["<0.0000000001%", "<0.0000000000001%"]
    expect not tab.overflows_horizontally(css(".odds"))
    tab.click("Event tree")
    expect tab.texts(css(".overall")).last() == "<0.0000000000001% overall"
    expect not tab.overflows_horizontally(css("main"))
  })
}

test "How it works explains trees" with scenarios, test_tabs {
  play(() => {
    tab = signed_in("admin").open_tab("/guide")
    expect tab.is_visible("Event trees")
      and tab.screen().contains("a large eruption has 2% overall")
  })
}

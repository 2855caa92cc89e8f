// The drawing of a tree.
import test_tabs { css }
import server/scenarios { TestClient, kill, start }
import ./account { signed_in }
import ./drafts
import ./main { play }
import ./observatory {
  answer, close_question, new_observatory, open_draft, open_follow_up, open_question,
}
import ./panels
import ./people { invited }
import ./samples { flows, how_large, likely_first, likely_small, three_views, what_next, worded }
import ./screens { open_tree }

fn headings(viewer: TestClient, id: Str) -> List<Text> {
  open_tree(viewer, id).texts(css(".asked a, .asked .badge"))
}

test "each question links to the same tree, with the charts' figures, also after a restart"
    with scenarios, test_tabs {
  play(() => {
    lab = new_observatory(three_views)
    size_id = lab.settle(lab.id, 2, how_large(), likely_small)
    flows_id = lab.settle(size_id, 2, flows(), likely_first)
    early = open_tree(signed_in("admin"), flows_id)
    expect early.texts(css(".figure strong")) == ["81.8%", "16.8%", "1.4%", "87.5%", "12.5%"]

    lab.close()
    kill()
    start([])
    for id in [lab.id[..], size_id, flows_id] {
      tab = open_tree(signed_in("bo"), id)
      expect tab.texts(css(".asked a, .name, .figure")).join("|")
        == [
          "What next?",
          "Fades|39.1% pooled|39.1% overall",
          "Persists|34% pooled|34% overall",
          "Erupts|26.9% pooled|26.9% overall",
          "How large?",
          "Small|81.8% pooled|22% overall",
          "Moderate|16.8% pooled|4.5% overall",
          "Large|1.4% pooled|0.38% overall",
          "Do flows reach the town?",
          "No|87.5% pooled|0.33% overall",
          "Yes|12.5% pooled|0.047% overall",
        ].join("|")
      tab.click(css(".node .node .node a"))
      expect tab.address() == "/questions/{flows_id}"
    }
  })
}

test "a scientist sees no sign of a draft, and one whose parent is hidden branches from above"
    with scenarios, test_tabs {
  play(() => {
    (lab, (di, di_id)) = (new_observatory(three_views), invited("di"))
    size_id = lab.fay.send(Server.drafts.add_follow_up(lab.id, 1, how_large()))
    expect headings(lab.fay, lab.id) == ["What next?", "Open", "How large?", "Draft"]
    expect not lab.ann.open_tab("/questions/{lab.id}").is_visible("Event tree")
    expect lab.ann.send(Server.trees.drawing(lab.id)).map(it => it.title) == ["What next?"]

    open_draft(lab.fay, size_id)
    id = open_follow_up(lab.fay, size_id, 2, flows())
    lab.fay.send(Server.panels.add(lab.id, [di_id]))
    expect not di.open_tab("/questions/{lab.id}").is_visible("Event tree")
    lab.fay.send(Server.panels.add(id, [di_id]))
    expect open_tree(di, lab.id).texts(css(".asked a, .supposed, .name")).join("|")
      == "What next?|Fades|Persists|Supposing: Persists → Large|Do flows reach the town?|No|Yes|Erupts"
  })
}

test "a called-off follow-up is left out with all below it, but a called-off top stays"
    with scenarios, test_tabs {
  play(() => {
    lab = new_observatory(three_views)
    top_id = open_question(lab.fay, what_next(), [lab.ann_id])
    size_id = open_follow_up(lab.fay, top_id, 2, how_large())
    flows_id = lab.settle(size_id, 2, flows(), likely_first)
    close_question(lab.fay, size_id)
    expect headings(lab.fay, flows_id) == ["What next?", "Open"]
    expect not lab.fay.open_tab("/questions/{top_id}").is_visible("Event tree")

    id = lab.settle(top_id, 2, how_large(), likely_small)
    close_question(lab.fay, top_id)
    expect headings(lab.ann, id) == ["What next?", "Called off", "How large?", "Closed"]
    expect open_tree(lab.ann, id).count(css(".overall")) == 0
  })
}

test "the longest path and the smallest odds fit a phone" with scenarios, test_tabs {
  set_time_limit(2m)  // This needs a layout, so it runs in Chromium.
  play(() => {
    lab = new_observatory(three_views)
    asked =
      worded("Do pyroclastic flows reach Zafferana Etnea?", ["No", "Yes, within the first week"])
    var id = open_question(lab.fay, asked, [lab.ann_id])
    answer(lab.ann, id, [1_000, 0])
    close_question(lab.fay, id)
    for _ in 2..=5 { id = lab.settle(id, 1, asked, [1_000, 0]) }

    tab = lab.ann.open_tab("/questions/{id}")
    tab.resize(360, 800)
    expect tab.texts(css(".overall")) == ["<0.0000000001%", "<0.0000000000001%"]
    expect not tab.overflows_horizontally(css(".odds"))
    tab.click("Event tree")
    expect tab.texts(css(".overall")).last() == "<0.0000000000001% overall"
    expect not tab.overflows_horizontally(css("main"))
  })
}

test "How it works explains trees" with scenarios, test_tabs {
  play(() => {
    tab = signed_in("admin").open_tab("/guide")
    expect tab.is_visible("Event trees")
      and tab.screen().contains("a large eruption has 2% overall")
  })
}

// These call the server directly, as anyone could.
import calls { ExportCall }
import server/scenarios
import ./account { joined }
import ./main { play }
import ./observatory { answer, bet_on, new_observatory, range_labels, submission }
import ./panels
import ./samples { calm }

// One call for each way of changing an answer whose ranges are these.
fn every_change(id: Str, ranges: List<Range>) -> List<ExportCall<()>> {
  [
    Server.answers.choose(id, 0, Seen.of(ranges[0]), :outcome),
    Server.answers.undo(id, 0, Seen.of(ranges[0])),
    Server.answers.redo(id, 0, Seen.of(ranges[0])),
    Server.answers.submit(id, Seen.of(ranges), "Second thoughts"),
    Server.answers.keep(id, Seen.of(ranges), "Second thoughts"),
  ]
}

test "bets narrow only her own range, for only that outcome" with scenarios {
  play(() => {
    lab = new_observatory()
    lab.ann.send(Server.answers.choose(lab.id, 1, Seen.of(full_range), :lottery))
    expect range_labels(lab.ann, lab.id) == ["0–100%", "0–50%", "0–100%"]
    expect range_labels(lab.bo, lab.id) == ["0–100%", "0–100%", "0–100%"]
  })
}

test "a bet that's out of date, finished or made up is refused" with scenarios {
  play(() => {
    lab = new_observatory()
    bet_on(lab.ann, lab.id, [620])
    for call in every_change(lab.id, List.filled(3, full_range)) {
      expect lab.ann.send(call) fails e and e.message == changed_elsewhere
    }

    settled = Seen.of(Range { low: 600, high: 650 })
    expect lab.ann.send(Server.answers.choose(lab.id, 0, settled, :outcome)) fails e
      and e.message == "This outcome has no bets left."
    for outcome in [-1, 3] {
      expect lab.ann.send(Server.answers.redo(lab.id, outcome, settled)) fails e
        and e.message == "There's no such outcome."
    }
  })
}

test "she can't submit until her bets are finished and can total 100%" with scenarios {
  play(() => {
    lab = new_observatory()
    expect lab.ann.send(submission(lab.ann, lab.id)) fails e
      and e.message == "You still have bets to make."
    bet_on(lab.ann, lab.id, [620, 420, 120])
    expect lab.ann.send(submission(lab.ann, lab.id)) fails e
      and e.message == "Your ranges total at least 110%, which is over 100%."
    bet_on(lab.bo, lab.id, [620, 220, 2])
    expect lab.bo.send(submission(lab.bo, lab.id)) fails e
      and e.message == "Your ranges total at most 90.3%, which is short of 100%."
  })
}

test "a submitted answer can't be changed, or dropped from the panel" with scenarios {
  play(() => {
    lab = new_observatory()
    answer(lab.ann, lab.id, calm)
    lab.fay.send(Server.panels.add(lab.id, [lab.ann_id]))
    for call in every_change(lab.id, lab.ann.send(Server.answers.mine(lab.id)).ranges) {
      expect lab.ann.send(call) fails e and e.message.starts_with("You've submitted your answer")
    }

    expect lab.fay.send(Server.panels.remove(lab.id, lab.ann_id)) fails e
      and e.message == "ann has submitted, and stays on the panel."
  })
}

test "no answer changes after the question closes, even one that was ready" with scenarios {
  play(() => {
    lab = new_observatory()
    bet_on(lab.ann, lab.id, calm)
    lab.close()
    for call in every_change(lab.id, lab.ann.send(Server.answers.mine(lab.id)).ranges) {
      expect lab.ann.send(call) fails e and e.message.starts_with("This question has closed")
    }
  })
}

test "only the panel answers" with scenarios {
  play(() => {
    (lab, stranger) = (new_observatory(), joined("mal"))
    for call in every_change(lab.id, List.filled(3, full_range)) {
      expect stranger.send(call) fails e and e.kind is :not_found
      expect lab.fay.send(call) fails e and e.message == "You aren't on this panel."
    }
  })
}

test "someone who is put back on the panel still has her bets" with scenarios {
  play(() => {
    lab = new_observatory()
    bet_on(lab.ann, lab.id, [620])
    lab.fay.send(Server.panels.remove(lab.id, lab.ann_id))
    lab.fay.send(Server.panels.add(lab.id, [lab.ann_id]))
    expect range_labels(lab.ann, lab.id) == ["60–65%", "0–100%", "0–100%"]
  })
}

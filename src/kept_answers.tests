// Keeping her last answer in a new round. These call the server directly, as anyone could.
import calls { Edit }
import server/scenarios { TestClient }
import ../share/wording { Outcome, Wording }
import ./answers
import ./main { play }
import ./observatory {
  answer, ask_again, bet_on, close_question, expect_keeps, expect_refused, keeping, open_question,
  range_labels,
}
import ./panels
import ./people { id_of, invited }
import ./results
import ./samples { alarmed, calm, unsure, what_next, with_outcomes }

// Fay is a facilitator. Ann, Bo and Cy have answered "What next?", but Di hasn't, and it has
// closed.
pub data LastRound {
  fay: TestClient,
  ann: TestClient,
  bo: TestClient,
  cy: TestClient,
  di: TestClient,
  id: Text,
}

pub fn last_round() -> LastRound {
  ((fay, _), (ann, ann_id), (bo, bo_id)) =
    (invited("fay", :facilitator), invited("ann"), invited("bo"))
  ((cy, cy_id), (di, di_id)) = (invited("cy"), invited("di"))
  id = open_question(fay, what_next(), [ann_id, bo_id, cy_id, di_id])
  answer(ann, id, calm, "Tremor is falling.")
  answer(bo, id, alarmed)
  answer(cy, id, unsure)
  close_question(fay, id)
  LastRound { fay, ann, bo, cy, di, id }
}

test "each of her own ranges goes with its outcome, in every order" with scenarios {
  order = each([0, 1, 2], [0, 2, 1], [1, 0, 2], [1, 2, 0], [2, 0, 1], [2, 1, 0])
  play(() => {
    last = last_round()
    id = ask_again(last.fay, last.id, with_outcomes(order))
    expect_keeps(last.ann, id, order.map(it => ["60–65%", "30–35%", "5–7%"][it]))
    expect_keeps(last.bo, id, order.map(it => ["20–25%", "30–35%", "50–55%"][it]))
    expect range_labels(last.ann, last.id) == ["60–65%", "30–35%", "5–7%"]
  })
}

test "she can keep her answer exactly if every outcome is the same bet" with scenarios {
  change = each("briefing", "volcano", "title", "name", "definition", "one more")
  var asked = what_next()
  match change {
    "briefing" => asked.briefing = "Gas is falling."
    "volcano" => asked.volcano = "Hekla"
    "title" => asked.title = "What next year?"
    "name" => asked.outcomes[0].name = "Ends"
    "definition" => asked.outcomes[2].definition = "Any ash"
    else => asked.outcomes.push(Outcome { id: 4, name: "Collapses" })
  }

  play(() => {
    last = last_round()
    id = ask_again(last.fay, last.id, asked)
    if change == "briefing" {
      expect_keeps(last.ann, id, ["60–65%", "30–35%", "5–7%"])
    } else {
      expect_refused(last.ann, id)
    }
  })
}

test "if an outcome is dropped, she can keep the rest only if they can total 100%" with scenarios {
  play(() => {
    last = last_round()
    id = ask_again(last.fay, last.id, with_outcomes([1, 0]))
    expect_keeps(last.ann, id, ["30–35%", "60–65%"])
    expect_refused(last.bo, id, "Your ranges total at most 60%, which is short of 100%.")
  })
}

test "bets that she finished but never submitted can't be kept" with scenarios {
  is_called_off = each(false, true)
  play(() => {
    last = last_round()
    second_id = ask_again(last.fay, last.id)
    bet_on(last.ann, second_id, alarmed)
    if not is_called_off { answer(last.bo, second_id, calm) }
    close_question(last.fay, second_id)
    expect_refused(last.ann, ask_again(last.fay, second_id))
  })
}

test "a first round has nothing to keep, even if it's worded like another" with scenarios {
  play(() => {
    last = last_round()
    id = open_question(last.fay, what_next(), [id_of(last.fay, "ann")])
    expect_refused(last.ann, id)
  })
}

test "she can only keep her answer while she may answer the new round" with scenarios {
  play(() => {
    last = last_round()
    id = ask_again(last.fay, last.id)
    answer(last.ann, id, alarmed)
    expect last.ann.send(Server.answers.mine(id)).keepable is none
    expect last.ann.send(keeping(last.ann, id)) fails e
      and e.message == "You've submitted your answer, so it can't change."

    call = keeping(last.bo, id)
    last.fay.send(Server.panels.remove(id, id_of(last.fay, "bo")))
    expect last.bo.send(call) fails e and e.kind is :not_found

    close_question(last.fay, id)
    expect_refused(last.cy, id, "This question has closed, so no answer can change.")
    expect last.fay.send(Server.results.pooled(id))?.outcomes.map(it => it.odds) == [200, 300, 500]
  })
}

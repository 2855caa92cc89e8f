// Keeping her last answer in a new round. These call the server directly, as anyone could.
import calls { Edit }
import server/scenarios { TestClient }
import ../share/wording { Outcome, Wording }
import ./answers { range_labels }
import ./drafts
import ./follow_ups { open_draft }
import ./main { play }
import ./observatory { answer, bet_on, close_question, keeping, open_question }
import ./panels
import ./people { id_of, invited }
import ./questions
import ./results
import ./samples { alarmed, calm, unsure, what_next, with_outcomes }

// Fay is a facilitator. Ann, Bo and Cy have answered "What next?", but Di hasn't, and it has
// closed.
pub data LastRound {
  fay: TestClient,
  ann: TestClient,
  bo: TestClient,
  cy: TestClient,
  di: TestClient,
  id: Text,
}

pub fn last_round() -> LastRound {
  ((fay, _), (ann, ann_id), (bo, bo_id)) =
    (invited("fay", :facilitator), invited("ann"), invited("bo"))
  ((cy, cy_id), (di, di_id)) = (invited("cy"), invited("di"))
  id = open_question(fay, what_next(), [ann_id, bo_id, cy_id, di_id])
  answer(ann, id, calm, "Tremor is falling.")
  answer(bo, id, alarmed)
  answer(cy, id, unsure)
  close_question(fay, id)
  LastRound { fay, ann, bo, cy, di, id }
}

// Opens a new round of a closed question with this wording, and returns its id.
pub fn ask_again(facilitator: TestClient, closed_id: Str, asked: Wording = what_next()) -> Text {
  newest_id = facilitator.send(Server.questions.details(closed_id)).newest_id
  id = facilitator.send(Server.drafts.ask_again(closed_id, newest_id))
  drafted = facilitator.send(Server.questions.details(id)).wording
  _ = facilitator.send(Server.drafts.reword(id, Edit.of(drafted, asked)))
  open_draft(facilitator, id)
  id
}

// Checks that she's offered these ranges, and that keeping submits them.
pub fn expect_keeps(scientist: TestClient, id: Str, labels: List<Text>) {
  offered = scientist.send(Server.answers.mine(id)).keepable else panic("she was offered nothing")
  expect offered.map(it => it.label()) == labels
  scientist.send(keeping(scientist, id))
  expect range_labels(scientist, id) == labels and has_submitted(scientist, id)
  expect scientist.send(Server.answers.mine(id)).keepable is none
}

// Checks that she's offered nothing, and that asking anyway saves nothing.
pub fn expect_refused(scientist: TestClient, id: Str, message: Str = nothing_to_keep) {
  before = scientist.send(Server.answers.mine(id))
  expect before.keepable is none
  expect scientist.send(keeping(scientist, id, "No new data.")) fails e and e.message == message
  expect scientist.send(Server.answers.mine(id)) == before and not has_submitted(scientist, id)
}

const nothing_to_keep =
  "You can only keep an answer that you submitted in the last round, to the same outcomes."

pub fn has_submitted(scientist: TestClient, id: Str) -> Bool {
  scientist.send(Server.questions.details(id)).panel.any(it => it.is_me and it.has_submitted)
}

test "each of her own ranges goes with its outcome, in every order" with scenarios {
  order = each([0, 1, 2], [0, 2, 1], [1, 0, 2], [1, 2, 0], [2, 0, 1], [2, 1, 0])
  play(() => {
    last = last_round()
    id = ask_again(last.fay, last.id, with_outcomes(order))
    expect_keeps(last.ann, id, order.map(it => ["60–65%", "30–35%", "5–7%"][it]))
    expect_keeps(last.bo, id, order.map(it => ["20–25%", "30–35%", "50–55%"][it]))
    expect range_labels(last.ann, last.id) == ["60–65%", "30–35%", "5–7%"]
  })
}

test "she can keep her answer exactly if every outcome is the same bet" with scenarios {
  change = each("briefing", "volcano", "title", "name", "definition", "one more")
  var asked = what_next()
  match change {
    "briefing" => asked.briefing = "Gas is falling."
    "volcano" => asked.volcano = "Hekla"
    "title" => asked.title = "What next year?"
    "name" => asked.outcomes[0].name = "Ends"
    "definition" => asked.outcomes[2].definition = "Any ash"
    else => asked.outcomes.push(Outcome { id: 4, name: "Collapses" })
  }

  play(() => {
    last = last_round()
    id = ask_again(last.fay, last.id, asked)
    if change == "briefing" {
      expect_keeps(last.ann, id, ["60–65%", "30–35%", "5–7%"])
    } else {
      expect_refused(last.ann, id)
    }
  })
}

test "if an outcome is dropped, she can keep the rest only if they can total 100%" with scenarios {
  play(() => {
    last = last_round()
    id = ask_again(last.fay, last.id, with_outcomes([1, 0]))
    expect_keeps(last.ann, id, ["30–35%", "60–65%"])
    expect_refused(last.bo, id, "Your ranges total at most 60%, which is short of 100%.")
  })
}

test "bets that she finished but never submitted can't be kept" with scenarios {
  is_called_off = each(false, true)
  play(() => {
    last = last_round()
    second_id = ask_again(last.fay, last.id)
    bet_on(last.ann, second_id, alarmed)
    if not is_called_off { answer(last.bo, second_id, calm) }
    close_question(last.fay, second_id)
    expect_refused(last.ann, ask_again(last.fay, second_id))
  })
}

test "a first round has nothing to keep, even if it's worded like another" with scenarios {
  play(() => {
    last = last_round()
    id = open_question(last.fay, what_next(), [id_of(last.fay, "ann")])
    expect_refused(last.ann, id)
  })
}

test "she can only keep her answer while she may answer the new round" with scenarios {
  play(() => {
    last = last_round()
    id = ask_again(last.fay, last.id)
    answer(last.ann, id, alarmed)
    expect last.ann.send(Server.answers.mine(id)).keepable is none
    expect last.ann.send(keeping(last.ann, id)) fails e
      and e.message == "You've submitted your answer, so it can't change."

    call = keeping(last.bo, id)
    last.fay.send(Server.panels.remove(id, id_of(last.fay, "bo")))
    expect last.bo.send(call) fails e and e.kind is :not_found

    close_question(last.fay, id)
    expect_refused(last.cy, id, "This question has closed, so no answer can change.")
    expect last.fay.send(Server.results.pooled(id))?.outcomes.map(it => it.odds) == [200, 300, 500]
  })
}

// Keeping her last answer in a new round. These call the server directly, as anyone could.
import calls
import server/scenarios
import ../share/wording { Outcome }
import ./account { signed_in }
import ./answers
import ./main { play }
import ./observatory {
  answer, ask_again, bet_on, close_question, closed_round, expect_keeps, expect_refused, keeping,
  open_question, range_labels,
}
import ./panels
import ./results
import ./samples { alarmed, calm, three_of_four, what_next, with_outcomes }

test "each of her own ranges goes with its outcome, in every order" with scenarios {
  order = each([0, 1, 2], [0, 2, 1], [1, 0, 2], [1, 2, 0], [2, 0, 1], [2, 1, 0])
  play(() => {
    lab = closed_round(three_of_four)
    id = ask_again(lab.fay, lab.id, with_outcomes(order))
    expect_keeps(lab.ann, id, order.map(it => ["60–65%", "30–35%", "5–7%"][it]))
    expect_keeps(lab.bo, id, order.map(it => ["20–25%", "30–35%", "50–55%"][it]))
    expect range_labels(lab.ann, lab.id) == ["60–65%", "30–35%", "5–7%"]
  })
}

test "she can keep her answer exactly if every outcome is the same bet" with scenarios {
  change = each("briefing", "volcano", "title", "name", "definition", "one more")
  var asked = what_next()
  match change {
    "briefing" => asked.briefing = "Gas is falling."
    "volcano" => asked.volcano = "Hekla"
    "title" => asked.title = "What next year?"
    "name" => asked.outcomes[0].name = "Ends"
    "definition" => asked.outcomes[2].definition = "Any ash"
    else => asked.outcomes.push(Outcome { id: 4, name: "Collapses" })
  }

  play(() => {
    lab = closed_round(three_of_four)
    id = ask_again(lab.fay, lab.id, asked)
    if change == "briefing" {
      expect_keeps(lab.ann, id, ["60–65%", "30–35%", "5–7%"])
    } else {
      expect_refused(lab.ann, id)
    }
  })
}

test "if an outcome is dropped, she can keep the rest only if they can total 100%" with scenarios {
  play(() => {
    lab = closed_round(three_of_four)
    id = ask_again(lab.fay, lab.id, with_outcomes([1, 0]))
    expect_keeps(lab.ann, id, ["30–35%", "60–65%"])
    expect_refused(lab.bo, id, "Your ranges total at most 60%, which is short of 100%.")
  })
}

test "bets that she finished but never submitted can't be kept" with scenarios {
  is_called_off = each(false, true)
  play(() => {
    lab = closed_round(three_of_four)
    second_id = ask_again(lab.fay, lab.id)
    bet_on(lab.ann, second_id, alarmed)
    if not is_called_off { answer(lab.bo, second_id, calm) }
    close_question(lab.fay, second_id)
    expect_refused(lab.ann, ask_again(lab.fay, second_id))
  })
}

test "a first round has nothing to keep, even if it's worded like another" with scenarios {
  play(() => {
    lab = closed_round(three_of_four)
    id = open_question(lab.fay, what_next(), [lab.ann_id])
    expect_refused(lab.ann, id)
  })
}

test "she can only keep her answer while she may answer the new round" with scenarios {
  play(() => {
    lab = closed_round(three_of_four)
    id = ask_again(lab.fay, lab.id)
    answer(lab.ann, id, alarmed)
    expect lab.ann.send(Server.answers.mine(id)).keepable is none
    expect lab.ann.send(keeping(lab.ann, id)) fails e
      and e.message == "You've submitted your answer, so it can't change."

    call = keeping(lab.bo, id)
    lab.fay.send(Server.panels.remove(id, lab.bo_id))
    expect lab.bo.send(call) fails e and e.kind is :not_found

    close_question(lab.fay, id)
    expect_refused(signed_in("cy"), id, "This question has closed, so no answer can change.")
    expect lab.fay.send(Server.results.pooled(id))?.outcomes.map(it => it.odds) == [200, 300, 500]
  })
}

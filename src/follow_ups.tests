// Adding a follow-up to an outcome, and what it tells its panel.
import calls { ExportCall, Seen }
import server/scenarios { TestClient }
import ../share/wording { Outcome, OutcomeName, Title, Wording }
import ./drafts
import ./main { play }
import ./observatory { answer, close_question, new_observatory }
import ./panels
import ./people { id_of }
import ./questions

pub fn worded(title: Title, names: [OutcomeName]) -> Wording {
  outcomes = List.filled_by(names.size, i => Outcome {
    id: i + 1,
    name: names[i],
    definition: "{names[i]}, as defined",
  })

  Wording { volcano: "Etna", title, outcomes }
}

pub fn how_large() -> Wording { worded("How large?", ["Small", "Moderate", "Large"]) }

pub fn open_draft(facilitator: TestClient, id: Str) {
  asked = facilitator.send(Server.questions.details(id)).wording
  facilitator.send(Server.questions.open(id, Seen.of(asked)))
}

pub fn open_follow_up(
  facilitator: TestClient,
  parent_id: Str,
  outcome: Int,
  asked: Wording,
) -> Text {
  id = facilitator.send(Server.drafts.add_follow_up(parent_id, outcome, asked))
  open_draft(facilitator, id)
  id
}

fn adding(parent_id: Str, outcome: Int) -> ExportCall<Text> {
  Server.drafts.add_follow_up(parent_id, outcome, how_large())
}

test "a follow-up starts with its parent's panel, less anyone disabled or withdrawn"
    with scenarios {
  play(() => {
    lab = new_observatory()
    lab.fay.send(Server.people.invite("cy", "cy@example.com", :scientist))
    cy_id = id_of(lab.fay, "cy")
    lab.fay.send(Server.panels.add(lab.id, [cy_id]))
    answer(lab.ann, lab.id, [620, 320, 60])
    lab.close()
    lab.fay.send(Server.people.withdraw(cy_id))
    lab.fay.send(Server.people.set_disabled(lab.bo_id, true))

    draft = lab.fay.send(Server.questions.details(lab.fay.send(adding(lab.id, 2))))
    expect draft.stage is :draft and draft.wording == how_large() and draft.earlier_id is none
    expect draft.panel.map(it => (it.name, it.has_submitted)) == [("ann", false)]
  })
}

test "only deleting a follow-up or calling it off frees its outcome" with scenarios {
  play(() => {
    (lab, taken) = (new_observatory(), "“Persists” already has a follow-up.")
    first = lab.fay.send(adding(lab.id, 1))
    expect lab.fay.send(adding(lab.id, 1)) fails e and e.message == taken
    lab.fay.send(Server.drafts.delete(first, Seen.of(how_large())))

    second = open_follow_up(lab.fay, lab.id, 1, how_large())
    expect lab.fay.send(adding(lab.id, 1)) fails e and e.message == taken
    close_question(lab.fay, second)

    third = open_follow_up(lab.fay, lab.id, 1, how_large())
    answer(lab.ann, third, [820, 170, 15])
    close_question(lab.fay, third)
    expect lab.fay.send(adding(lab.id, 1)) fails e and e.message == taken
  })
}

test "a follow-up that breaks a rule is refused, and saves nothing" with scenarios {
  play(() => {
    lab = new_observatory()
    draft_id = lab.fay.send(adding(lab.id, 0))
    called_off_id = open_follow_up(lab.fay, lab.id, 1, how_large())
    close_question(lab.fay, called_off_id)
    var fifth_id = copy lab.id
    for _ in 2..=5 { fifth_id = open_follow_up(lab.fay, fifth_id, 2, how_large()) }
    answer(lab.ann, fifth_id, [820, 170, 15])
    close_question(lab.fay, fifth_id)

    listed = lab.fay.send(Server.questions.list())
    expect lab.ann.send(adding(lab.id, 1)) fails e and e.kind is :forbidden
    twins = worded("Ash?", ["Yes", "yes"])
    for (call, message) in [
      (adding(draft_id, 0), "A draft has to be opened before it's given a follow-up."),
      (adding(called_off_id, 0), "This question was called off, so it can't be given a follow-up."),
      (adding(fifth_id, 0), "A path has at most 5 questions, counting the top one."),
      (adding(lab.id, -1), "There's no such outcome."),
      (adding(lab.id, 3), "There's no such outcome."),
      (Server.drafts.add_follow_up(lab.id, 1, twins), "Two outcomes are called “yes”."),
      (Server.drafts.ask_again(fifth_id), "Only the top question of a tree can be asked again."),
    ] {
      expect lab.fay.send(call) fails e and e.message == message
    }

    expect lab.fay.send(Server.questions.list()) == listed
  })
}

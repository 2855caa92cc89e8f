// Several people acting at once, and a server that fails under them.
import calls { ExportCall, Seen }
import tasks
import test_tabs { wait }
import server/scenarios { TestClient, kill, start }
import ../share/chances { Range, full_range }
import ./account { mail_count, signed_in }
import ./answers
import ./drafts
import ./main { play }
import ./observatory {
  answer, ask_again, bet_on, close_question, closed_round, closing, has_submitted, keeping,
  new_observatory, range_labels, submission,
}
import ./panels
import ./people { invited }
import ./questions { Warning }
import ./refusals { already_replaced, name_is_taken, rounds_changed }
import ./results
import ./samples { alarmed, calm, how_large, three_of_four }

// Sends the calls side by side, and returns why each was refused, or none if it was accepted. A
// simulation only tries a few orders of a whole scene. So this runs one for each way of staggering
// the calls: together, overlapping, or with one over before another starts.
fn race<T: Owned>(racers: [(TestClient, ExportCall<T>)]) -> List<Text?> {
  delays = racers.map(_ => each(0ms, 2ms, 50ms))
  simulate(only: [], () => tasks.map_index(racers.size, i => {
    scenarios.wait(delays[i])
    refusal(racers[i].0, racers[i].1)
  }))
}

fn refusal<T: Owned>(sender: TestClient, call: ExportCall<T>) -> Text? {
  _ = sender.send(call) catch e { return e.message }
  none
}

test "when submissions race a close, just those that were accepted are pooled" with scenarios {
  play(() => {
    lab = new_observatory()
    bet_on(lab.ann, lab.id, calm)
    bet_on(lab.bo, lab.id, alarmed)
    refusals = race([
      (copy lab.ann, submission(lab.ann, lab.id)),
      (copy lab.fay, closing(lab.fay, lab.id)),
      (copy lab.bo, submission(lab.bo, lab.id)),
    ])

    pooled = lab.fay.send(Server.results.pooled(lab.id))
    names = pooled?.outcomes[0].opinions.map(it => it.name) else []
    expect refusals.map(it => it is none) == [names.has("ann"), true, names.has("bo")]
    expect refusals.all(
      it => it is none or it == "This question has closed, so no answer can change."
    )
    expect pooled?.outcomes[2].odds == odds_of_eruption(names.has("ann"), names.has("bo"))
  })
}

table odds_of_eruption(counts_ann: Bool, counts_bo: Bool) -> Int? {
  true  | true  => 279
  true  | false => 58
  false | true  => 500
  false | false => none
}

test "when a submission races calling the question off, exactly one of them happens"
    with scenarios {
  play(() => {
    lab = new_observatory()
    bet_on(lab.ann, lab.id, calm)
    refusals = race([
      (copy lab.ann, submission(lab.ann, lab.id)),
      (copy lab.fay, Server.questions.close(lab.id, Warning { has_odds: false, left_out: [] })),
    ])

    expect lab.fay.send(Server.results.pooled(lab.id)) is none
    if lab.fay.send(Server.questions.details(lab.id)).stage is :open {
      expect refusals
        == [none, "Someone has just submitted, so there would be odds. Please look again."]
    } else {
      expect refusals == ["This question has closed, so no answer can change.", none]
    }
  })
}

test "when a submission races her removal, exactly one of them happens" with scenarios {
  play(() => {
    lab = new_observatory()
    bet_on(lab.ann, lab.id, calm)
    refusals = race([
      (copy lab.ann, submission(lab.ann, lab.id)),
      (copy lab.fay, Server.panels.remove(lab.id, lab.ann_id)),
    ])

    if lab.fay.send(Server.questions.details(lab.id)).panel.any(it => it.name == "ann") {
      expect refusals == [none, "ann has submitted, and stays on the panel."]
    } else {
      expect refusals == ["There's no such question, or you aren't on its panel.", none]
    }
  })
}

test "when a submission races a redo in her other window, exactly one of them happens"
    with scenarios {
  play(() => {
    lab = new_observatory()
    bet_on(lab.ann, lab.id, calm)
    refusals = race([
      (copy lab.ann, submission(lab.ann, lab.id)),
      (copy lab.ann, Server.answers.redo(lab.id, 0, Seen.of(Range { low: 600, high: 650 }))),
    ])

    lab.close()
    if lab.fay.send(Server.results.pooled(lab.id)) is some(pooled) {
      expect refusals == [none, "You've submitted your answer, so it can't change."]
      expect pooled.outcomes.map(it => it.odds) == [621, 321, 58]
    } else {
      expect refusals == ["You've changed your bets in another window. Please look again.", none]
      expect range_labels(lab.ann, lab.id) == ["0–100%", "30–35%", "5–7%"]
    }
  })
}

test "when keeping races a bet in her other window and a close, at most one of hers is saved"
    with scenarios {
  set_time_limit(2m)
  play(() => {
    lab = closed_round(three_of_four)
    id = ask_again(lab.fay, lab.id)
    refusals = race([
      (copy lab.ann, keeping(lab.ann, id)),
      (copy lab.ann, Server.answers.choose(id, 0, Seen.of(full_range), :outcome)),
      (copy lab.fay, closing(lab.fay, id)),
    ])

    (accepted, ranges) = (refusals.map(it => it is none), range_labels(lab.ann, id))
    odds = lab.fay.send(Server.results.pooled(id))?.outcomes.map(it => it.odds)
    expect has_submitted(lab.ann, id) == accepted[0] and accepted[2]
    if accepted[0] {
      expect not accepted[1] and ranges == ["60–65%", "30–35%", "5–7%"] and odds == [621, 321, 58]
    } else {
      expect odds is none
      expect ranges == [if accepted[1] { "50–100%" } else { "0–100%" }, "0–100%", "0–100%"]
    }
  })
}

test "when she keeps one answer in two new rounds at once, only one is accepted" with scenarios {
  play(() => {
    lab = closed_round(three_of_four)
    ids = [ask_again(lab.fay, lab.id), ask_again(lab.fay, lab.id)]
    refusals = race(ids.map(id => (copy lab.ann, keeping(lab.ann, id))))
    expect refusals.filter_map(it => it) == [already_replaced]
    expect ids.map(id => has_submitted(lab.ann, id)) == refusals.map(it => it is none)
  })
}

test "when her choices race, a bet is answered once, and another outcome's isn't lost"
    with scenarios {
  play(() => {
    lab = new_observatory()
    refusals = race([
      (copy lab.ann, Server.answers.choose(lab.id, 0, Seen.of(full_range), :outcome)),
      (copy lab.ann, Server.answers.choose(lab.id, 0, Seen.of(full_range), :lottery)),
      (copy lab.ann, Server.answers.choose(lab.id, 1, Seen.of(full_range), :lottery)),
    ])

    (accepted, ranges) = (refusals.map(it => it is none), range_labels(lab.ann, lab.id))
    if accepted[0] {
      expect accepted == [true, false, true] and ranges == ["50–100%", "0–50%", "0–100%"]
    } else {
      expect accepted == [false, true, true] and ranges == ["0–50%", "0–50%", "0–100%"]
    }
  })
}

test "when two facilitators invite the same name, exactly one invitation is sent" with scenarios {
  play(() => {
    ((fay, _), (gus, _)) = (invited("fay", :facilitator), invited("gus", :facilitator))
    since = scenarios.checkpoint()
    refusals = race([
      (copy fay, Server.people.invite("Dee Park", "dee@example.com", :scientist)),
      (gus, Server.people.invite("Dee Park", "park@example.com", :scientist)),
    ])

    addresses =
      fay.send(Server.people.list()).filter(it => it.name == "Dee Park").map(it => it.email)
    if refusals[0] is none {
      expect refusals == [none, name_is_taken] and addresses == ["dee@example.com"]
    } else {
      expect refusals == [name_is_taken, none] and addresses == ["park@example.com"]
    }

    expect mail_count(since) == 1 and since.outgoing_calls("MAIL {addresses[0]}").size == 1
  })
}

test "when two facilitators add a follow-up to one outcome, exactly one is accepted"
    with scenarios {
  play(() => {
    (lab, (gus, _)) = (new_observatory(), invited("gus", :facilitator))
    refusals = race([
      (copy lab.fay, Server.drafts.add_follow_up(lab.id, 1, how_large())),
      (gus, Server.drafts.add_follow_up(lab.id, 1, how_large())),
    ])

    expect refusals.filter_map(it => it) == ["“Persists” already has a follow-up."]
    expect lab.fay.send(Server.questions.list()).count(it => it.stage is :draft) == 1
  })
}

test "when two facilitators ask a question again, only one does so unwarned" with scenarios {
  play(() => {
    (lab, (gus, _)) = (new_observatory(), invited("gus", :facilitator))
    lab.close()
    asking = Server.drafts.ask_again(lab.id)
    refusals = race([(copy lab.fay, copy asking), (gus, asking)])
    expect refusals.filter_map(it => it) == [rounds_changed]
    expect lab.fay.send(Server.questions.list()).count(it => it.stage is :draft) == 1
  })
}

test "a submission is saved once, even if the server crashes or its disk fails" with scenarios {
  play(() => {
    lab = new_observatory()
    bet_on(lab.ann, lab.id, calm)
    (same_call, submitting) =
      (lab.ann.with_header("idempotency-key", "k1"), submission(lab.ann, lab.id))
    _ = simulate(() => same_call.post_call(submitting))
    same_call.send(submitting)
    lab.close()
    pooled = lab.fay.send(Server.results.pooled(lab.id)) else panic("her answer was lost")
    expect pooled.outcomes.map(it => it.odds) == [621, 321, 58]
  })
}

test "bets and submissions outlast a restart, and stay sealed as the days pass"
    with scenarios, test_tabs {
  play(() => {
    lab = new_observatory()
    bet_on(lab.ann, lab.id, [620])
    answer(lab.bo, lab.id, alarmed)
    kill()
    wait(1_000h)
    start([])

    (ann, fay) = (signed_in("ann"), signed_in("fay"))
    expect range_labels(ann, lab.id) == ["60–65%", "0–100%", "0–100%"]
    expect ann.send(Server.results.pooled(lab.id)) is none
    close_question(fay, lab.id)
    expect ann.send(Server.results.pooled(lab.id))?.answer_count == 1
  })
}

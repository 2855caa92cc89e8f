// Several people acting at once, and a server that fails under them.
import tasks
import test_tabs { wait }
import server/scenarios { kill, start }
import ./account { signed_in }
import ./answers { range_labels }
import ./main { play }
import ./observatory { answer, bet_on, new_observatory, submission }
import ./panels
import ./questions
import ./results

test "when submissions race a close, just those that were accepted are pooled" with scenarios {
  play(() => {
    lab = new_observatory()
    bet_on(lab.ann, lab.id, [620, 320, 60])
    bet_on(lab.bo, lab.id, [220, 320, 520])
    racers = [
      (copy lab.ann, submission(lab.ann, lab.id)),
      (copy lab.fay, Server.questions.close(lab.id)),
      (copy lab.bo, submission(lab.bo, lab.id)),
    ]

    accepted = simulate(only: [], () => {
      tasks.map_index(racers.size, i => racers[i].0.post_call(racers[i].1).status() == 200)
    })

    pooled = lab.fay.send(Server.results.pooled(lab.id))
    names = pooled?.outcomes[0].opinions.map(it => it.name) else []
    expect accepted == [names.has("ann"), true, names.has("bo")]
  })
}

test "when a submission races her removal, exactly one of them happens" with scenarios {
  play(() => {
    lab = new_observatory()
    bet_on(lab.ann, lab.id, [620, 320, 60])
    racers = [
      (copy lab.ann, submission(lab.ann, lab.id)),
      (copy lab.fay, Server.panels.remove(lab.id, lab.ann_id)),
    ]

    accepted = simulate(only: [], () => {
      tasks.map_index(racers.size, i => racers[i].0.post_call(racers[i].1).status() == 200)
    })

    is_seated = lab.fay.send(Server.questions.details(lab.id)).panel.any(it => it.name == "ann")
    expect accepted == [is_seated, not is_seated]
  })
}

test "a submission is saved once, even if the server crashes or its disk fails" with scenarios {
  play(() => {
    lab = new_observatory()
    bet_on(lab.ann, lab.id, [620, 320, 60])
    (same_call, submitting) =
      (lab.ann.with_header("idempotency-key", "k1"), submission(lab.ann, lab.id))
    _ = simulate(() => same_call.post_call(submitting))
    same_call.send(submitting)
    lab.close()
    pooled = lab.fay.send(Server.results.pooled(lab.id)) else panic("her answer was lost")
    expect pooled.outcomes.map(it => it.odds) == [621, 321, 58]
  })
}

test "bets and submissions outlast a restart, and stay sealed as the days pass"
    with scenarios, test_tabs {
  play(() => {
    lab = new_observatory()
    bet_on(lab.ann, lab.id, [620])
    answer(lab.bo, lab.id, [220, 320, 520])
    kill()
    wait(1_000h)
    start([])

    (ann, fay) = (signed_in("ann"), signed_in("fay"))
    expect range_labels(ann, lab.id) == ["60–65%", "0–100%", "0–100%"]
    expect ann.send(Server.results.pooled(lab.id)) is none
    fay.send(Server.questions.close(lab.id))
    expect ann.send(Server.results.pooled(lab.id))?.answer_count == 1
  })
}

import calls { Seen }
import server/access_test { Customer }
import server/scenarios { Reply, TestClient, anonymous }
import server/two_worlds
import ../share/chances { Range, full_range }
import ../share/wording { Outcome, Wording }
import ./account { joined, signed_in }
import ./answers { Reasoning }
import ./drafts
import ./main { play }
import ./observatory {
  answer, ask_again, bet_on, close_question, keeping, new_observatory, open_follow_up,
  open_question, submission,
}
import ./panels
import ./people { id_of, invited }
import ./questions { Warning }
import ./results
import ./samples { alarmed, calm, how_large, leaning_first, likely_small, unsure, what_next }
import ./trees

// This fails if a user can see or change what's another's, or use what's only for staff. It finds
// each export by itself.
test "each route keeps users apart" with scenarios {
  set_time_limit(5m)
  access_test.run(play_with_questions, set_up_users, [
    :shared("/_calls/account/join"),
    :shared("/_calls/reset/*"),
  ])
}

// The test above lets a `:shared` route send anything. Each of the next six plays a scene twice,
// changing only a secret, and fails if any route then sends an outsider something different.
test "only facilitators can tell what a scientist's email address is" with scenarios {
  set_time_limit(5m)
  two_worlds.run(play, worlds => {
    (admin, (bo, bo_id)) = (signed_in("admin"), invited("bo"))
    _ = worlds.secretly_either(
      owner: admin,
      outsiders: [bo, anonymous()],
      () => admin.post_call(Server.people.invite("Ann", "ann@example.com", :scientist)),
      () => admin.post_call(Server.people.invite("Ann", "amy@example.com", :scientist)),
    )

    // Bo shares a panel with her, and they're both on a draft's.
    ann = admin.send(Server.people.list()).first_where(it => it.name == "Ann") else never
    panel: List<Text> = [copy ann.id, bo_id]
    answer(bo, open_question(admin, what_next(), panel), unsure)
    draft_id = admin.send(Server.drafts.add(what_next()))
    admin.send(Server.panels.add(draft_id, panel))
    try_to_run_draft(bo, draft_id, refusal: :forbidden)
    try_to_run_draft(anonymous(), draft_id, refusal: :signed_out)
  })
}

fn try_to_run_draft(outsider: TestClient, id: Str, refusal: calls.CallErrorKind) {
  asked = what_next()
  change = calls.Edit.of(asked, Wording { ..asked, title: "By May?" })
  expect outsider.send(Server.questions.open(id, Seen.of(asked))) fails e and e.kind == refusal
  expect outsider.send(Server.drafts.reword(id, change)) fails e and e.kind == refusal
  expect outsider.send(Server.drafts.delete(id, Seen.of(asked))) fails e and e.kind == refusal
}

test "nobody can tell what a colleague has submitted while the question is open" with scenarios {
  set_time_limit(5m)
  two_worlds.run(
    play,
    worlds => {
      (lab, admin) = (new_observatory(), signed_in("admin"))
      answer(lab.bo, lab.id, unsure)
      _ = worlds.secretly_either(
        owner: lab.ann,
        outsiders: [lab.bo, lab.fay, admin],
        () => post_answer(lab.ann, lab.id, calm, "Gas is falling."),
        () => post_answer(lab.ann, lab.id, alarmed, "Magma is rising."),
      )
      for facilitator in [copy lab.fay, admin] { reword_and_delete_a_draft(facilitator) }
    },
    except: ["POST /_calls/questions/close"],
  )
}

// `two_worlds` can't make up these calls, since they have to match the saved wording.
fn reword_and_delete_a_draft(facilitator: TestClient) {
  asked = what_next()
  id = facilitator.send(Server.drafts.add(asked))
  _ = facilitator.send(Server.drafts.reword(id, calls.Edit.of(asked, asked)))
  facilitator.send(Server.drafts.delete(id, Seen.of(asked)))
}

fn post_answer(scientist: TestClient, id: Str, beliefs: [Int], reasoning: Reasoning) -> Reply {
  bet_on(scientist, id, beliefs)
  scientist.post_call(submission(scientist, id, reasoning))
}

test "nobody can tell that a colleague made bets that she never submitted" with scenarios {
  set_time_limit(5m)
  two_worlds.run(play, worlds => {
    lab = new_observatory()
    answer(lab.bo, lab.id, unsure)
    _ = worlds.secretly(
      owner: lab.ann,
      outsiders: [lab.bo, lab.fay],
      () => lab.ann.post_call(Server.answers.choose(lab.id, 0, Seen.of(full_range), :outcome)),
    )
    lab.close()
    reword_and_delete_a_draft(lab.fay)
  })
}

test "nobody can tell a kept answer from the same one made by betting" with scenarios {
  set_time_limit(5m)
  is_closed = each(false, true)
  two_worlds.run(play, worlds => {
    lab = new_observatory()
    answer(lab.ann, lab.id, calm)
    lab.close()
    id = ask_again(lab.fay, lab.id)
    other_id = open_question(lab.fay, what_next(), [lab.ann_id])
    _ = worlds.secretly_either(
      owner: lab.ann,
      outsiders: [lab.bo, lab.fay],
      () => lab.ann.post_call(keeping(lab.ann, id, "No new data.")),
      () => {
        // The test needs her to tell the two worlds apart, which this answer alone wouldn't let
        // her.
        bet_on(lab.ann, other_id, [620])
        post_answer(lab.ann, id, calm, "No new data.")
      },
    )
    if is_closed { close_question(lab.fay, id) }
    reword_and_delete_a_draft(lab.fay)
  })
}

test "a follow-up's panelist can't tell the odds above it, if they're open or not hers to see"
    with scenarios {
  set_time_limit(5m)
  is_closed = each(false, true)
  two_worlds.run(play, worlds => {
    (lab, (di, di_id)) = (new_observatory(), invited("di"))
    id = open_follow_up(lab.fay, lab.id, 2, how_large())
    lab.fay.send(Server.panels.add(id, [di_id]))
    answer(di, id, likely_small)
    close_question(lab.fay, id)
    outsider = if is_closed { di } else { lab.bo }
    _ = worlds.secretly_either(
      owner: lab.ann,
      outsiders: [outsider],
      () => post_answer(lab.ann, lab.id, calm, ""),
      () => post_answer(lab.ann, lab.id, alarmed, ""),
    )
    if is_closed { lab.close() }
    draft_id = lab.fay.send(Server.drafts.add_follow_up(lab.id, 0, what_next()))
    try_to_run_draft(outsider, draft_id, refusal: :forbidden)
  })
}

// Signing in is left out, since the test would have Bo try it with Ann's own password.
test "a scientist can't tell who on her panel is disabled" with scenarios {
  set_time_limit(5m)
  two_worlds.run(
    play,
    worlds => {
      lab = new_observatory()
      _ = worlds.secretly(
        owner: lab.fay,
        outsiders: [lab.bo],
        () => lab.fay.post_call(Server.people.set_disabled(lab.ann_id, true)),
      )
      answer(lab.bo, lab.id, unsure)
      try_to_run_draft(lab.bo, lab.fay.send(Server.drafts.add(what_next())), refusal: :forbidden)
    },
    except: ["POST /_calls/account/sign_in"],
  )
}

const only_for_facilitators = """
  /_calls/people/* /_calls/drafts/* /_calls/panels/* /_calls/questions/*
  except /_calls/questions/list /_calls/questions/details
  """

// This lists what facilitators may use, so that a route that's added later is refused too.
const only_for_admins = """
  /_calls/people/* except /_calls/people/list /_calls/people/invite /_calls/people/withdraw
  /_calls/people/set_disabled
  """

// A draft only opens once, so the test has the others try that just before the set-up does, which
// has to be its last step. So the questions that the set-up answers are opened here, before it.
fn play_with_questions(scene: fn()) {
  play(() => {
    admin = signed_in("admin")
    for name in access_test.names {
      scientist = joined(name)
      earlier_id = open_question(admin, asked_of(name), [id_of(admin, name)])
      answer(scientist, earlier_id, leaning_first)
      close_question(admin, earlier_id)
      _ = ask_again(admin, earlier_id, asked_of(name))
      top_id = open_question(admin, asked_of(name), [id_of(admin, name)])
      _ = open_follow_up(admin, top_id, 0, asked_of(name))
      _ = open_question(admin, asked_of(name), [id_of(admin, name)])
    }

    scene()
  })
}

// This is called for each of two users, on one server. It makes each export work at least once, so
// that the test has a real call to try as someone else.
fn set_up_users(name: Str) -> Customer {
  (user, signed_out, admin) = (signed_in(name), joined("old-{name}"), signed_in("admin"))
  expect signed_out.post("/_calls/sign_out", "").status() == 204
  ((clerk, _), (leaver, leaver_id)) =
    (invited("clerk-{name}", :facilitator), invited("left-{name}", :facilitator))
  take_part(name, user, admin, leaver_id)
  _ = open_question(admin, asked_of(name), [id_of(admin, name), copy leaver_id])
  Customer {
    people: [user],
    staff: [copy admin, copy clerk],  // They may see every user's data.
    staff_only: [only_for_facilitators],
    refused: [(signed_out, "/_calls/account/my_name"), (clerk, only_for_admins)],
    leavers: [(leaver, admin.new_call(Server.people.set_disabled(leaver_id, true)))],
  }
}

fn asked_of(name: Str) -> Wording {
  Wording {
    volcano: "Mount {name}",
    title: "What next for {name}?",
    briefing: "For {name} only",
    outcomes: [
      Outcome { id: 1, name: "{name} sleeps", definition: "No tremor at {name}" },
      Outcome { id: 2, name: "{name} erupts" },
    ],
  }
}

// She answers a question and its follow-up, which are then closed, keeps her answer in a new round,
// and begins another question.
fn take_part(name: Str, scientist: TestClient, admin: TestClient, colleague_id: Text) {
  hers =
    scientist.send(Server.questions.list()).filter(it => it.title.contains(name) and it.awaits_me)
  [id, follow_up_id, top_id, new_round_id] =
    hers.map(it => it.id) else panic("four questions await her")
  for asked in hers { admin.send(Server.panels.add(asked.id, [colleague_id])) }

  // This names the whole panel, so that the test can close her other question with the same call.
  warning = Warning { has_odds: true, left_out: [id_of(admin, name), colleague_id] }
  for closed_id in [top_id, follow_up_id] {
    answer(scientist, closed_id, leaning_first, reasoning: "So thinks {name}")
    admin.send(Server.questions.close(closed_id, warning))
    expect scientist.send(Server.results.pooled(closed_id)) is not none
  }

  expect scientist.send(Server.trees.overall_odds(follow_up_id)) is not none

  expect admin.send(Server.drafts.repeat_follow_up(new_round_id, 0)) is none
  scientist.send(keeping(scientist, new_round_id, "Still, thinks {name}"))

  upper_half = Range { low: 500, high: 1_000 }
  scientist.send(Server.answers.choose(id, 0, Seen.of(full_range), :outcome))
  scientist.send(Server.answers.undo(id, 0, Seen.of(upper_half)))
  scientist.send(Server.answers.redo(id, 0, Seen.of(full_range)))
}

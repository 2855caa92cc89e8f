// These tests break each rule in `State.rules` on purpose. The mutations never do, so nothing else
// would notice if a rule were weakened or removed. The invariant that a submission has an answer
// can't be broken alone, but the proof of `is_valid` fails without it.
import ../share/wording { Outcome, Title }

fn question_at(stage: Stage, title: Title = "What next?") -> Question {
  outcomes: List<Outcome> = [Outcome { id: 1, name: "Fades" }, Outcome { id: 2, name: "Erupts" }]
  asked = Wording { volcano: "Etna", title, outcomes }
  opened_at: Moment? = if stage is :draft { none } else { Moment.epoch() }
  Question { wording: asked, author_id: "fay", stage, since: Moment.epoch(), opened_at }
}

// There's a question at each stage, whose id is the stage's name. Ann is on each panel. So is Bo,
// who has submitted wherever he could.
fn sample_state() -> State {
  var db = State {}
  db.names.put("bo", "Bo")
  for stage in Stage.all {
    db.questions.put(stage.name, question_at(stage))
    db.seats.put((stage.name, "ann"), Seat {})
    db.seats.put((stage.name, "bo"), Seat { has_submitted: stage is not :draft })
    if stage is :draft { continue }
    for owner in ["ann", "bo"] {
      save_answer(edit db, (stage.name, owner), [(10, 15), (85, 90)])
    }
  }

  db
}

// Returns whether the rules let `user_id` make this edit. Fay is the only facilitator.
fn is_allowed(user_id: Str, make_edit: fn(edit State)) -> Bool {
  is_allowed_from(sample_state(), user_id, make_edit)
}

fn is_allowed_from(before: State, user_id: Str, make_edit: fn(edit State)) -> Bool {
  role: Role = if user_id == "fay" { :facilitator } else { :scientist }
  var after = copy before, tx = saved_state.fake_tx(user_id, Moment.epoch(), role.rank())
  make_edit(edit after)
  saved_state.run_rules(before, after, edit tx)
  tx.broken_rule is none
}

test "only a facilitator can set someone else's name" {
  expect is_allowed(each("ann", "fay"), db => db.names.put("ann", "Ann"))
  expect not is_allowed("bo", db => db.names.put("ann", "Ann"))
}

test "nobody removes a name, or renames someone else who isn't just invited" {
  expect is_allowed("bo", db => db.names.put("bo", "Ann"))
  expect not is_allowed("fay", db => db.names.put("bo", "Ann"))
  expect not is_allowed(each("bo", "fay"), db => db.names.remove("bo"))
}

test "nobody is given another account's name, unless she arrives with it" {
  (user_id, has_account) = (each("ann", "fay"), each(false, true))
  had_name = user_id == "ann" and each(false, true)
  var before = State {}, tx = saved_state.fake_tx(user_id, Moment.epoch(), Role.admin.rank())
  bo = members.add_account(edit tx, "bo@example.com", members.no_password(), database)
  before.names.put(if has_account { bo.id } else { "withdrawn" }, "Bo Lee")
  if had_name { before.names.put("ann", "Ann") }

  var after = copy before
  after.names.put("ann", " bo  LEE")
  saved_state.run_rules(before, after, edit tx)
  is_from_settings = user_id == "ann" and not had_name
  expect (tx.broken_rule is none) == (is_from_settings or not has_account)
}

test "only a facilitator poses, opens, closes or deletes a question" {
  user_id = each("ann", "fay")
  may = user_id == "fay"
  expect may == is_allowed(user_id, db => db.questions.put("new", question_at(:draft)))
  expect may == is_allowed(user_id, db => db.questions.put("draft", question_at(:open)))
  expect may == is_allowed(user_id, db => db.questions.put("open", question_at(:closed)))
  expect may == is_allowed(user_id, db => delete_draft(edit db))
}

fn delete_draft(edit db: State) {
  db.questions.remove("draft")
  for name in ["ann", "bo"] { db.seats.remove(("draft", name)) }
}

test "there's no seat without a question" {
  expect not is_allowed("fay", db => db.questions.remove("draft"))
  expect not is_allowed("fay", db => db.seats.put(("missing", "ann"), Seat {}))
}

test "a question never skips a stage or goes back" {
  expect not is_allowed("fay", db => db.questions.put(each("new", "closed"), question_at(:open)))
  expect not is_allowed("fay", db => db.questions.put(each("open", "closed"), question_at(:draft)))
  expect not is_allowed("fay", db => db.questions.put("draft", question_at(:closed)))
}

test "only a draft is reworded or deleted" {
  expect is_allowed("fay", db => db.questions.put("draft", question_at(:draft, title: "Other?")))
  (id, stage) = (each("open", "closed"), each(Stage.open, Stage.closed))
  expect not is_allowed("fay", db => db.questions.put(id, question_at(stage, title: "Other?")))
  expect not is_allowed("fay", db => db.questions.remove(id))
}

test "posing, editing, opening or closing a question can't falsify its author or its dates" {
  (id, stage) = each(("new", Stage.draft), ("draft", :draft), ("draft", :open), ("open", :closed))
  (honest, other_time) = (question_at(stage), Moment.epoch() + 1h)
  expect is_allowed("fay", db => db.questions.put(id, honest))
  for falsified in [
    Question { ..honest, author_id: "ann" },
    Question { ..honest, since: other_time },
    Question { ..honest, opened_at: other_time },
  ] {
    expect not is_allowed("fay", db => db.questions.put(id, falsified))
  }
}

test "opening or closing a question can't leave it with no opening date" {
  (id, stage) = each(("draft", Stage.open), ("open", :closed))
  undated = Question { ..question_at(stage), opened_at: none }
  expect not is_allowed("fay", db => db.questions.put(id, undated))
}

test "only a new question is given a last round, and that has to be closed" {
  (id, stage) = each(("new", Stage.draft), ("draft", :draft), ("draft", :open), ("open", :closed))
  earlier_id = each("draft", "open", "closed", "missing")
  next_round = Question { ..question_at(stage), earlier_id }
  expect (id == "new" and earlier_id == "closed")
    == is_allowed("fay", db => db.questions.put(id, next_round))
}

fn supposing(path: [(Str, Int)], stage: Stage = :draft) -> Question {
  supposes = path.map(((question_id, outcome)) => Branch { question_id, outcome })
  Question { ..question_at(stage), supposes }
}

test "only a new question supposes an outcome, and that has to be an opened question's" {
  (id, stage) = each(("new", Stage.draft), ("draft", :draft), ("draft", :open), ("open", :closed))
  (parent_id, outcome) = (each("draft", "open", "closed", "missing"), each(-1..=2))
  expect (id == "new" and parent_id is "open" | "closed" and outcome is 0 | 1)
    == is_allowed("fay", db => db.questions.put(id, supposing([(parent_id, outcome)], stage)))
}

// Returns whether Fay may save this question, once the sample also has `existing` as "follow-up".
fn is_allowed_beside(existing: Question, id: Str, saved: Question) -> Bool {
  var before = sample_state()
  before.questions.put("follow-up", existing)
  is_allowed_from(before, "fay", db => db.questions.put(id, saved))
}

test "what a follow-up supposes never changes" {
  path: List<(Str, Int)> = each([("open", 0)], [("open", 1)], [("closed", 0)], [])
  changed = supposing(path, each(Stage.draft, Stage.open))
  expect (path == [("open", 0)])
    == is_allowed_beside(supposing([("open", 0)]), "follow-up", changed)
}

test "a follow-up supposes all that its parent does, which isn't called off or a path's fifth" {
  (above, stage) = (List.filled(each(1..=4), ("open", 0)), each(Stage.open, Stage.closed))
  kept = each(above.size, above.size - 1)
  added = supposing(above[..kept] + [("follow-up", 1)])
  expect (kept == above.size and stage is :open and above.size < 4)
    == is_allowed_beside(supposing(above, stage), "new", added)
}

test "no outcome has two follow-ups, called-off ones aside" {
  (stage, outcome) = (each(Stage.draft, Stage.open, Stage.closed), each(0, 1))
  expect (stage is :closed or outcome == 1)
    == is_allowed_beside(supposing([("open", 0)], stage), "new", supposing([("open", outcome)]))
  expect not is_allowed("fay", db => {
    for id in ["one", "two"] { db.questions.put(id, supposing([("open", 0)])) }
  })
}

test "only a facilitator changes a panel, and only until its question closes" {
  (user_id, id) = (each("ann", "fay"), each("draft", "open", "closed"))
  may = user_id == "fay" and id != "closed"
  expect may == is_allowed(user_id, db => db.seats.put((id, "cy"), Seat {}))
  expect may == is_allowed(user_id, db => db.seats.remove((id, "ann")))
}

test "a submission isn't taken back, or dropped with its seat" {
  expect not is_allowed(each("bo", "fay"), db => db.seats.put(("open", "bo"), Seat {}))
  expect not is_allowed("fay", db => db.seats.remove(("open", "bo")))
}

fn save_answer(edit db: State, key: SeatKey, ends: [(Int, Int)]) {
  db.answers.put(key, Private(key.1, Answer { ranges: coherence.in_percent(ends) }))
}

fn submit(edit db: State, key: SeatKey, ends: [(Int, Int)]) {
  save_answer(edit db, key, ends)
  db.seats.put(key, Seat { has_submitted: true })
}

test "only a panelist changes an answer: her own, while it's open and she hasn't submitted" {
  (user_id, owner) = (each("ann", "bo", "cy", "fay"), each("ann", "bo", "cy"))
  id = each("draft", "open", "closed")
  may = user_id == "ann" and owner == "ann" and id == "open"
  expect may == is_allowed(user_id, db => save_answer(edit db, (id, owner), [(0, 50), (0, 100)]))
  expect may == is_allowed(user_id, db => submit(edit db, (id, owner), [(60, 65), (35, 40)]))
}

test "an answer isn't deleted, or handed to someone else" {
  expect not is_allowed(each("bo", "fay"), db => db.answers.remove((each("open", "closed"), "bo")))
  expect not is_allowed("ann", db => db.answers.put(("open", "ann"), Private("bo", Answer {
    ranges: [],
  })))
}

test "a submission needs a range for each outcome, and they have to be able to total 100%" {
  key: SeatKey = ("open", "ann")
  expect not is_allowed("ann", db => submit(edit db, key, [(60, 65), (45, 50)]))
  expect not is_allowed("ann", db => submit(edit db, key, [(60, 65), (25, 30)]))
  expect not is_allowed("ann", db => submit(edit db, key, [(90, 100)]))
}

test "a submission has no bets left, even if its ranges can total 100%" {
  key: SeatKey = ("open", "ann")
  expect not is_allowed("ann", db => submit(edit db, key, [(0, 100), (0, 100)]))
  expect not is_allowed("ann", db => submit(edit db, key, [(60, 70), (35, 40)]))
  expect not is_allowed("ann", db => submit(edit db, key, [(60, 65), (30, 40)]))
}

test "nobody submits for a colleague, even if her answer is ready" {
  user_id = each("ann", "bo", "fay")
  expect (user_id == "ann")
    == is_allowed(user_id, db => db.seats.put(("open", "ann"), Seat { has_submitted: true }))
}

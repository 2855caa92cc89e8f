// The server against a plain model of NOTES.md, on generated histories of a tree. The model only
// knows each question's parent, where the server saves its whole path.
import calls { Seen }
import server/scenarios { TestClient }
import ../share/chances { Chance }
import ../share/overall { Overall, shown_by_hand }
import ./drafts
import ./main { play }
import ./observatory { Observatory, answer, close_question, new_observatory }
import ./panels
import ./questions
import ./samples { what_next }
import ./trees { Branch }

table Mood | beliefs: List<Int> | odds: List<Chance> {
  calm     | samples.calm       | [621, 321, 58]
  sure     | [1_000, 0, 0]      | [1_000, 0, 0]
}

type Position = Int where 0 <= it < 3
type Action = add(Position) | add_and_open(Position) | delete | settle(Mood) | call_off | toggle_bo

// `back` picks a question, by counting back from the newest.
data Step { back: u8, action: Action }

type Steps = List<Step> where it.size <= 24
type Fate = draft | open | pooled(Mood) | called_off | deleted

data Asked { id: Text, parent: (Int, Position)?, fate: Fate, has_bo: Bool }

// Returns each question above this one, with the outcome that's supposed, from the top down.
fn path(model: [Asked], at: Int) -> List<(Int, Position)> {
  var above = List<(Int, Position)>(), reached = at
  while model[reached].parent is some(parent) {
    above.insert(0, parent)
    reached = parent.0
  }

  above
}

fn may_add(model: [Asked], at: Int, position: Position) -> Bool {
  is_taken = model.any(it => it.parent == (at, position) and it.fate is not :called_off | :deleted)
  model[at].fate is :open | :pooled(_) and path(model, at).size < 4 and not is_taken
}

fn take_step(lab: Observatory, edit model: List<Asked>, step: Step) {
  at = model.size - 1 - step.back % model.size
  Asked { id, fate, has_bo, .. } = copy model[at]
  match step.action {
    :add(position) | :add_and_open(position) => {
      adding = Server.drafts.add_follow_up(id, position, what_next())
      if not may_add(model, at, position) {
        expect lab.fay.post_call(adding).status() is 400 | 403 | 404
        return
      }

      var added = Asked { id: lab.fay.send(adding), parent: (at, position), fate: :draft, has_bo }
      if step.action is :add_and_open(_) {
        lab.fay.send(Server.questions.open(added.id, Seen.of(what_next())))
        added.fate = :open
      }

      model.push(added)
    }
    :delete if fate is :draft => {
      lab.fay.send(Server.drafts.delete(id, Seen.of(what_next())))
      model[at].fate = :deleted
    }
    :settle(mood) if fate is :open => {
      answer(lab.ann, id, mood.beliefs)
      close_question(lab.fay, id)
      model[at].fate = :pooled(mood)
    }
    :call_off if fate is :open => {
      close_question(lab.fay, id)
      model[at].fate = :called_off
    }
    :toggle_bo if fate is :draft | :open => {
      lab.fay.send(
        if has_bo {
          Server.panels.remove(id, lab.bo_id)
        } else {
          Server.panels.add(id, [lab.bo_id])
        }
      )
      model[at].has_bo = not has_bo
    }
    else => {}  // Other tests try these at the wrong stage.
  }
}

fn may_see(asked: Asked, is_bo: Bool) -> Bool {
  asked.fate is not :deleted and (not is_bo or (asked.has_bo and asked.fate is not :draft))
}

fn overall_label(model: [Asked], at: Int, position: Position, is_bo: Bool) -> Text? {
  var factors = List<Chance>()
  for (on_path, supposed) in path(model, at) + [(at, position)] {
    :pooled(mood) = model[on_path].fate else return none
    if not may_see(model[on_path], is_bo) { return none }
    factors.push(mood.odds[supposed])
  }

  shown_by_hand(factors)
}

fn labels(odds: List<Overall>?) -> List<Text?> {
  List.filled_by(3, position => odds.map(it => it[position].label()))
}

fn check_what_she_sees(viewer: TestClient, model: [Asked], at: Int, is_bo: Bool) {
  (asked, above) = (model[at], path(model, at))
  if not may_see(asked, is_bo) {
    expect viewer.send(Server.trees.drawing(asked.id)) fails e and e.kind is :not_found
    return
  }

  // Only a follow-up's chart has overall odds, though the tree gives the top question's too.
  expected = List.filled_by(3, position => overall_label(model, at, position, is_bo))
  sent = viewer.send(Server.trees.overall_odds(asked.id))
  expect if at == 0 { sent is none } else { labels(sent) == expected }

  is_left_out = (above.map(it => it.0) + [at]).any(it => it != 0 and model[it].fate is :called_off)
  drawn = viewer.send(Server.trees.drawing(asked.id)).filter(it => it.id == asked.id)
  expect drawn.size == Int(not is_left_out)
  node = drawn.first() else return
  nearest = above.last_where(it => may_see(model[it.0], is_bo))
  expect node.branches_from
    == nearest.map(it => Branch { question_id: model[it.0].id, outcome: it.1 })
  expect node.supposing == above.map(it => what_next().outcomes[it.1].name).join(" → ")
  expect labels(node.overall) == expected
  expect node.pooled == if asked.fate is :pooled(mood) { some(mood.odds) } else { none }
}

test "the server agrees with a plain model of a tree" (steps: Steps) with scenarios {
  set_time_limit(5m)

  // So that even a short history has a tree of three levels, with some odds in it.
  opening: List<Step> = [
    Step { back: 0, action: :add_and_open(2) },
    Step { back: 0, action: :add_and_open(1) },
    Step { back: 1, action: :settle(:calm) },
  ]
  play(() => {
    lab = new_observatory()
    var model: List<Asked> = [Asked { id: lab.id, parent: none, fate: :open, has_bo: true }]
    for step in opening + steps { take_step(lab, edit model, step) }

    check_tree(lab, model)
    for back in 0..model.size {
      take_step(lab, edit model, Step { back: u8(back), action: :settle(:calm) })
    }

    check_tree(lab, model)
  })
}

fn check_tree(lab: Observatory, model: [Asked]) {
  for (viewer, is_bo) in [(lab.fay, false), (lab.bo, true)] {
    for at in 0..model.size { check_what_she_sees(viewer, model, at, is_bo) }

    seen_ids = model.filter(it => may_see(it, is_bo)).map(it => it.id)
    id = seen_ids.last() else continue
    expect viewer.send(Server.trees.drawing(id)).all(it => seen_ids.has(it.id))
  }
}

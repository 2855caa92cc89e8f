// The server against a plain model of NOTES.md, on generated histories in which any closed round
// may be asked again. The model looks back from each round, where the server looks forward.
import calls { Seen }
import server/scenarios { TestClient }
import ../share/wording { Title, Volcano, Wording }
import ./answers
import ./drafts
import ./main { play }
import ./observatory { Observatory, answer, close_question, closed_round, keeping, open_draft }
import ./questions
import ./samples { alarmed, calm, convinced, silent, what_next }

table Subject   | volcano: Volcano | title: Title {
  same          | "Etna"           | "What next?"
  other_volcano | "Stromboli"      | "What next?"
  other_title   | "Etna"           | "By May?"
}

// How far a new round gets. Ann submits in it if it's `answered` or `pooled`.
type Fate = deleted | draft | open | answered | called_off | pooled | pooled_without_her

// `back` picks a closed round to ask again, by counting back from the newest.
data Step { back: u8, subject: Subject, fate: Fate }

type Steps = List<Step> where it.size <= 8

data Round { id: Text, last: Int?, subject: Subject, fate: Fate }

fn Round.is_closed(self) -> Bool { @fate is :called_off | :pooled | :pooled_without_her }
fn Round.has_her_answer(self) -> Bool { @fate is :answered | :pooled }

fn later_rounds(model: [Round], at: Int) -> List<Round> {
  model.filter(it => {
    var reached = it.last
    while reached is some(earlier) and earlier != at { reached = model[earlier].last }

    reached == at and it.subject == model[at].subject and it.fate is not :called_off | :deleted
  })
}

fn may_keep(model: [Round], round: Round) -> Bool {
  at = round.last else return false
  model[at].has_her_answer()
    and model[at].subject == round.subject
    and not later_rounds(model, at).any(it => it.has_her_answer())
}

fn take_step(lab: Observatory, edit model: List<Round>, step: Step) {
  closed = List.filled_by(model.size, i => i).filter(i => model[i].is_closed()).reversed()
  at = closed[step.back % closed.size]
  newest_id = later_rounds(model, at).last()?.id
  if newest_id is not none {
    expect lab.fay.post_call(Server.drafts.ask_again(model[at].id)).status() == 400
  }

  id = lab.fay.send(Server.drafts.ask_again(model[at].id, newest_id))
  drafted = lab.fay.send(Server.questions.details(id)).wording
  asked = Wording { ..what_next(), volcano: step.subject.volcano, title: step.subject.title }
  _ = lab.fay.send(Server.drafts.reword(id, calls.Edit.of(drafted, asked)))

  round = Round { id, last: at, subject: step.subject, fate: step.fate }
  if step.fate is :deleted { lab.fay.send(Server.drafts.delete(id, Seen.of(asked))) }
  if step.fate is not :deleted | :draft { open_draft(lab.fay, id) }
  if round.has_her_answer() { keep_or_bet(lab.ann, id, may_keep(model, round)) }
  if step.fate is :pooled_without_her { answer(lab.bo, id, alarmed) }
  if round.is_closed() { close_question(lab.fay, id) }
  model.push(round)
}

fn keep_or_bet(scientist: TestClient, id: Str, is_keepable: Bool) {
  expect scientist.post_call(keeping(scientist, id)).status() == if is_keepable { 200 } else { 403 }
  if not is_keepable { answer(scientist, id, convinced) }
}

fn check_rounds(lab: Observatory, model: [Round]) {
  for at, round in model {
    if round.fate is :open {
      keepable = lab.ann.send(Server.answers.mine(round.id)).keepable
      expect (keepable is not none) == may_keep(model, round)
    } else if round.is_closed() {
      details = Server.questions.details(round.id)
      expect lab.fay.send(details).newest_id == later_rounds(model, at).last()?.id
      expect lab.ann.send(details).newest_id is none
    }
  }
}

test "the server agrees with a plain model of rounds that branch" (steps: Steps) with scenarios {
  set_time_limit(5m)
  play(() => {
    lab = closed_round([calm, silent])
    var model: List<Round> = [Round { id: lab.id, last: none, subject: :same, fate: :pooled }]

    // So that even a short history has a round that's left open, and a second one to ask again.
    opening: List<Step> = [
      Step { back: 0, subject: :same, fate: :open },
      Step { back: 0, subject: :other_title, fate: :called_off },
    ]
    for step in opening + steps {
      take_step(lab, edit model, step)
      check_rounds(lab, model)
    }
  })
}

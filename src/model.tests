// The server against a plain model of NOTES.md, on generated histories of a question. The proofs
// leave out calls that panic, and this would notice one.
import calls { ExportCall, Seen }
import server/scenarios { TestClient, kill, start }
import ./answers
import ./drafts
import ./main { play }
import ./observatory { Observatory, bet_on, closing, new_observatory }
import ./panels
import ./people { id_of }
import ./questions { Stage }
import ./results
import ./samples { what_next }

type Person = ann | bo | fay

// `erupts` is her best estimate for the third outcome, or none if her bets contradict each other.
table Mood | beliefs: List<Int> | erupts: Int? {
  calm     | samples.calm       | 58
  alarmed  | samples.alarmed    | 500
  muddled  | [620, 420, 120]    | none
}

type Action =
  | bet(Person, Mood)
  | submit(Person)
  | keep(Person)
  | add(Person)
  | remove(Person)
  | open
  | close
  | ask_again
  | crash

type Actions = List<Action> where it.size <= 24

data Model {
  stage: Stage,
  panel: Set<Person>,
  moods: Map<Person, Mood> = Map(),
  submitted: Set<Person> = Set(),
  last_submitted: Map<Person, Mood> = Map(),
}

fn Model.may_bet(self, who: Person) -> Bool {
  @stage is :open and @panel.has(who) and not @submitted.has(who)
}

fn Model.allows(self, action: Action) -> Bool {
  match action {
    :bet(who, _) => @may_bet(who)
    :submit(who) => @may_bet(who) and @moods.get(who) is some(:calm | :alarmed)
    :keep(who) => @may_bet(who) and @last_submitted.has(who)
    :add(_) => @stage is not :closed
    :remove(who) => @stage is not :closed and not @submitted.has(who)
    :open => @stage is :draft and @panel.size > 0
    :close => @stage is :open
    :ask_again => @stage is :closed
    :crash => true
  }
}

fn Model.apply(edit self, action: Action) {
  match action {
    :bet(who, mood) => @moods[who] = mood
    :submit(who) => @submitted.add(who)
    :keep(who) => {
      @moods[who] = @last_submitted.get(who) else never
      @submitted.add(who)
    }
    :add(who) => @panel.add(who)
    :remove(who) => @panel.swap_remove(who)
    :open => @stage = :open
    :close => @stage = :closed
    :ask_again => {
      var last_submitted = copy @moods
      last_submitted.retain((who, _) => @submitted.has(who))
      self = Model { stage: :draft, panel: @panel, last_submitted }
    }
    :crash => {}
  }
}

fn client(lab: Observatory, who: Person) -> TestClient {
  match who {
    :ann => lab.ann
    :bo => lab.bo
    :fay => lab.fay
  }
}

fn is_accepted(sender: TestClient, call: ExportCall<()>) -> Bool {
  status = sender.post_call(call).status()
  expect status is 200 | 400 | 403 | 404
  status == 200
}

// Does this on the server, and returns whether it was accepted.
fn attempt(edit lab: Observatory, action: Action) -> Bool {
  match action {
    :bet(who, mood) => {
      scientist = client(lab, who)
      own = scientist.send(Server.answers.mine(lab.id)) catch _ { return false }
      for outcome, range in own.ranges {
        redoing = Server.answers.redo(lab.id, outcome, Seen.of(range))
        if not is_accepted(scientist, redoing) { return false }
      }

      bet_on(scientist, lab.id, mood.beliefs)
      true
    }
    :submit(who) => {
      own = client(lab, who).send(Server.answers.mine(lab.id)) catch _ { return false }
      is_accepted(client(lab, who), Server.answers.submit(lab.id, Seen.of(own.ranges), who.name))
    }
    :keep(who) => {
      own = client(lab, who).send(Server.answers.mine(lab.id)) catch _ { return false }
      is_accepted(client(lab, who), Server.answers.keep(lab.id, Seen.of(own.ranges), who.name))
    }
    :add(who) => is_accepted(lab.fay, Server.panels.add(lab.id, [id_of(lab.fay, who.name)]))
    :remove(who) => is_accepted(lab.fay, Server.panels.remove(lab.id, id_of(lab.fay, who.name)))
    :open => is_accepted(lab.fay, Server.questions.open(lab.id, Seen.of(what_next())))
    :close => is_accepted(lab.fay, closing(lab.fay, lab.id))
    :ask_again => {
      lab.id = lab.fay.send(Server.drafts.ask_again(lab.id)) catch _ { return false }
      true
    }
    :crash => {
      kill()
      start([])
      true
    }
  }
}

fn check_what_she_sees(lab: Observatory, model: Model, who: Person) {
  listed = client(lab, who).send(Server.questions.list()).filter(it => it.id == lab.id)
  expect listed.size == Int(who is :fay or (model.panel.has(who) and model.stage is not :draft))
  summary = listed.first() else return
  expect summary.stage == model.stage and summary.awaits_me == model.may_bet(who)
  expect summary.panel_size == model.panel.size and summary.submitted == model.submitted.size
  keepable = client(lab, who).send(Server.answers.mine(lab.id)).keepable
  expect (keepable is not none) == model.allows(:keep(who))

  counted = Person.all.filter(it => model.stage is :closed and model.submitted.has(it))
  pooled = client(lab, who).send(Server.results.pooled(lab.id))
  expect (pooled is none) == counted.is_empty()
  sent = pooled else return
  estimates = counted.filter_map(it => model.moods.get(it)?.erupts)
  expect sent.outcomes[2].opinions.sorted_by(it => it.name[..]).map(it => Int(it.estimate))
    == estimates
  expect (F64(sent.outcomes[2].odds) - F64(estimates.sum()) / F64(counted.size)).abs() < 1.0
  expect sent.remarks.map(it => it.text).sorted() == counted.map(it => Text(it.name))
}

fn compare_with_model(actions: [Action]) {
  var lab = new_observatory(), model = Model { stage: :open, panel: Set.of([Person.ann, :bo]) }

  // So that even a short history has answers to submit, and results to compare.
  opening_bets: List<Action> = [:bet(:ann, :calm), :bet(:bo, :alarmed)]
  for action in opening_bets + actions + [:close] {
    expect attempt(edit lab, action) == model.allows(action)
    if model.allows(action) { model.apply(action) }
    for who in Person.all { check_what_she_sees(lab, model, who) }
  }
}

test "the server agrees with a plain model of a question's rounds" (actions: Actions)
    with scenarios {
  play(() => compare_with_model(actions))
}

// Few generated histories would get as far as an answer to keep.
test "the server agrees with the model from a second round on" (actions: Actions) with scenarios {
  set_time_limit(2m)
  first_round: List<Action> = [:submit(:ann), :submit(:bo), :close, :ask_again, :open]
  ending: List<Action> = [:keep(:ann), :close, :ask_again, :open, :keep(:ann), :keep(:bo)]
  play(() => compare_with_model(first_round + actions + ending))
}

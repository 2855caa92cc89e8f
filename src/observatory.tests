// The people and the question that most scenes start from, and the calls that move them on.
import calls { Edit, Seen }
import server/scenarios { TestClient }
import ../share/bets { honest_choice, next_lottery }
import ../share/wording { Wording }
import ./answers { Reasoning }
import ./drafts
import ./panels
import ./people { invited }
import ./questions { Warning }
import ./refusals { nothing_to_keep }
import ./samples { silent, what_next }

// Fay is a facilitator, Ann and Bo are scientists, and `id` is their question's. A scene that has
// Cy or Di on the panel gets them from `signed_in`.
pub data Observatory {
  fay: TestClient,
  ann: TestClient,
  bo: TestClient,
  ann_id: Text,
  bo_id: Text,
  id: Text,
}

// Opens a question. `panel` has the beliefs of Ann, Bo, Cy and Di, or of as many of them as are
// asked. Each submits unless she's `silent`, and only Ann gives any reasoning.
pub fn new_observatory(
  panel: [List<Int>] = [silent, silent],
  asked: Wording = what_next(),
) -> Observatory {
  (fay, _) = invited("fay", :facilitator)
  scientists = ["ann", "bo", "cy", "di"][..max(panel.size, 2)].map(name => invited(name))
  id = open_question(fay, asked, scientists[..panel.size].map(it => it.1))
  for i, beliefs in panel {
    if beliefs == silent { continue }
    answer(scientists[i].0, id, beliefs, if i == 0 { anns_reasoning } else { "" })
  }

  ((ann, ann_id), (bo, bo_id)) = (scientists[0], scientists[1])
  Observatory { fay, ann, bo, ann_id, bo_id, id }
}

pub const anns_reasoning: Reasoning = "Tremor is falling."

// The same, once the question has closed.
pub fn closed_round(panel: [List<Int>], asked: Wording = what_next()) -> Observatory {
  lab = new_observatory(panel, asked)
  lab.close()
  lab
}

pub fn Observatory.close(self) { close_question(@fay, @id) }

// Adds a follow-up, which Ann alone answers before it's closed.
pub fn Observatory.settle(
  self,
  parent_id: Str,
  outcome: Int,
  asked: Wording,
  beliefs: [Int],
) -> Text {
  id = open_follow_up(@fay, parent_id, outcome, asked)
  answer(@ann, id, beliefs)
  close_question(@fay, id)
  id
}

// ## What a facilitator does

pub fn open_question(facilitator: TestClient, asked: Wording, panel: List<Text>) -> Text {
  id = facilitator.send(Server.drafts.add(asked))
  facilitator.send(Server.panels.add(id, panel))
  facilitator.send(Server.questions.open(id, Seen.of(asked)))
  id
}

pub fn open_draft(facilitator: TestClient, id: Str) {
  asked = facilitator.send(Server.questions.details(id)).wording
  facilitator.send(Server.questions.open(id, Seen.of(asked)))
}

pub fn open_follow_up(
  facilitator: TestClient,
  parent_id: Str,
  outcome: Int,
  asked: Wording,
) -> Text {
  id = facilitator.send(Server.drafts.add_follow_up(parent_id, outcome, asked))
  open_draft(facilitator, id)
  id
}

// Opens a new round of a closed question with this wording, and returns its id.
pub fn ask_again(facilitator: TestClient, earlier_id: Str, asked: Wording = what_next()) -> Text {
  newest_id = facilitator.send(Server.questions.details(earlier_id)).newest_id
  id = facilitator.send(Server.drafts.ask_again(earlier_id, newest_id))
  drafted = facilitator.send(Server.questions.details(id)).wording
  _ = facilitator.send(Server.drafts.reword(id, Edit.of(drafted, asked)))
  open_draft(facilitator, id)
  id
}

// Opens a new round of the follow-up that this outcome had in the last round, and returns its id.
pub fn repeat_follow_up(facilitator: TestClient, parent_id: Str, outcome: Int) -> Text {
  id = facilitator.send(Server.drafts.repeat_follow_up(parent_id, outcome))
    else panic("it wasn't repeated")
  open_draft(facilitator, id)
  id
}

pub fn close_question(facilitator: TestClient, id: Str) {
  facilitator.send(closing(facilitator, id))
}

// The call that closes a question, leaving out whoever hasn't submitted by now.
pub fn closing(facilitator: TestClient, id: Str) -> calls.ExportCall<()> {
  waiting = facilitator.send(Server.questions.details(id)).panel.filter(it => not it.has_submitted)
  Server.questions.close(id, Warning { has_odds: true, left_out: waiting.map(it => it.id) })
}

// ## What a scientist does

// Makes all the bets that are left, as someone would who believes these chances.
pub fn bet_on(scientist: TestClient, id: Str, beliefs: [Int]) {
  ranges = scientist.send(Server.answers.mine(id)).ranges
  for outcome, belief in beliefs {
    var range = ranges[outcome]
    while next_lottery(range) is some(lottery) {
      choice = honest_choice(belief, lottery)
      scientist.send(Server.answers.choose(id, outcome, Seen.of(range), choice))
      range = bets.narrowed(range, choice) else never
    }
  }
}

// The call that submits her ranges as they are now.
pub fn submission(
  scientist: TestClient,
  id: Str,
  reasoning: Reasoning = "",
) -> calls.ExportCall<()> {
  Server.answers.submit(id, Seen.of(scientist.send(Server.answers.mine(id)).ranges), reasoning)
}

// The call that keeps her last answer, in place of her bets as they are now.
pub fn keeping(scientist: TestClient, id: Str, reasoning: Reasoning = "") -> calls.ExportCall<()> {
  Server.answers.keep(id, Seen.of(scientist.send(Server.answers.mine(id)).ranges), reasoning)
}

pub fn answer(scientist: TestClient, id: Str, beliefs: [Int], reasoning: Reasoning = "") {
  bet_on(scientist, id, beliefs)
  scientist.send(submission(scientist, id, reasoning))
}

pub fn range_labels(scientist: TestClient, id: Str) -> List<Text> {
  scientist.send(Server.answers.mine(id)).ranges.map(range => range.label())
}

pub fn has_submitted(scientist: TestClient, id: Str) -> Bool {
  scientist.send(Server.questions.details(id)).panel.any(it => it.is_me and it.has_submitted)
}

// Checks that she's offered these ranges, and that keeping submits them.
pub fn expect_keeps(scientist: TestClient, id: Str, labels: List<Text>) {
  offered = scientist.send(Server.answers.mine(id)).keepable else panic("she was offered nothing")
  expect offered.map(it => it.label()) == labels
  scientist.send(keeping(scientist, id))
  expect range_labels(scientist, id) == labels and has_submitted(scientist, id)
  expect scientist.send(Server.answers.mine(id)).keepable is none
}

// Checks that she's offered nothing, and that asking anyway saves nothing.
pub fn expect_refused(scientist: TestClient, id: Str, message: Str = nothing_to_keep) {
  before = scientist.send(Server.answers.mine(id))
  expect before.keepable is none
  expect scientist.send(keeping(scientist, id, "No new data.")) fails e and e.message == message
  expect scientist.send(Server.answers.mine(id)) == before and not has_submitted(scientist, id)
}

// The people and the question that most scenes start from.
import calls { Seen }
import server/scenarios { TestClient }
import ../share/bets { honest_choice, next_lottery }
import ../share/wording { Wording }
import ./answers { Reasoning }
import ./drafts
import ./panels
import ./people { invited }
import ./questions { Warning }
import ./samples { what_next }

// Fay is a facilitator. Ann and Bo are the panel of an open question, whose id is `id`.
pub data Observatory {
  fay: TestClient,
  ann: TestClient,
  bo: TestClient,
  ann_id: Text,
  bo_id: Text,
  id: Text,
}

pub fn new_observatory() -> Observatory {
  (fay, _) = invited("fay", :facilitator)
  ((ann, ann_id), (bo, bo_id)) = (invited("ann"), invited("bo"))
  id = open_question(fay, what_next(), [copy ann_id, copy bo_id])
  Observatory { fay, ann, bo, ann_id, bo_id, id }
}

pub fn open_question(facilitator: TestClient, asked: Wording, panel: List<Text>) -> Text {
  id = facilitator.send(Server.drafts.add(asked))
  facilitator.send(Server.panels.add(id, panel))
  facilitator.send(Server.questions.open(id, Seen.of(asked)))
  id
}

pub fn Observatory.close(self) { close_question(@fay, @id) }

pub fn close_question(facilitator: TestClient, id: Str) {
  facilitator.send(closing(facilitator, id))
}

// The call that closes a question, leaving out whoever hasn't submitted by now.
pub fn closing(facilitator: TestClient, id: Str) -> calls.ExportCall<()> {
  waiting = facilitator.send(Server.questions.details(id)).panel.filter(it => not it.has_submitted)
  Server.questions.close(id, Warning { has_odds: true, left_out: waiting.map(it => it.id) })
}

// Makes all the bets that are left, as someone would who believes these chances.
pub fn bet_on(scientist: TestClient, id: Str, beliefs: [Int]) {
  ranges = scientist.send(Server.answers.mine(id)).ranges
  for outcome, belief in beliefs {
    var range = ranges[outcome]
    while next_lottery(range) is some(lottery) {
      choice = honest_choice(belief, lottery)
      scientist.send(Server.answers.choose(id, outcome, Seen.of(range), choice))
      range = bets.narrowed(range, choice) else never
    }
  }
}

// The call that submits her ranges as they are now.
pub fn submission(
  scientist: TestClient,
  id: Str,
  reasoning: Reasoning = "",
) -> calls.ExportCall<()> {
  Server.answers.submit(id, Seen.of(scientist.send(Server.answers.mine(id)).ranges), reasoning)
}

// The call that keeps her last answer, in place of her bets as they are now.
pub fn keeping(scientist: TestClient, id: Str, reasoning: Reasoning = "") -> calls.ExportCall<()> {
  Server.answers.keep(id, Seen.of(scientist.send(Server.answers.mine(id)).ranges), reasoning)
}

pub fn answer(scientist: TestClient, id: Str, beliefs: [Int], reasoning: Reasoning = "") {
  bet_on(scientist, id, beliefs)
  scientist.send(submission(scientist, id, reasoning))
}

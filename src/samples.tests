// The questions that scenes ask, and what their scientists believe.
import ../share/wording { Outcome, OutcomeName, Title, Wording }

// A question about Etna, with a definition for each outcome.
pub fn worded(title: Title, names: [OutcomeName]) -> Wording {
  outcomes = List.filled_by(names.size, i => Outcome {
    id: i + 1,
    name: names[i],
    definition: "{names[i]}, as defined",
  })

  Wording { volcano: "Etna", title, outcomes }
}

// Persists has no definition, so that scenes meet outcomes of both kinds.
pub fn what_next() -> Wording {
  var asked = worded("What next?", ["Fades", "Persists", "Erupts"])
  asked.outcomes[1].definition = ""
  asked
}

// "What next?" with just these of its outcomes. Their rows' ids are as if they'd been typed over.
pub fn with_outcomes(positions: [Int]) -> Wording {
  outcomes = List.filled_by(positions.size, i => {
    Outcome { ..what_next().outcomes[positions[i]], id: i + 1 }
  })

  Wording { ..what_next(), outcomes }
}

pub fn how_large() -> Wording { worded("How large?", ["Small", "Moderate", "Large"]) }

pub fn small_or_large() -> Wording { worded("How large?", ["Small", "Large"]) }

pub fn flows() -> Wording { worded("Do flows reach the town?", ["No", "Yes"]) }

// ## Beliefs
//
// Each has a chance for each outcome, in tenths of a percent. Beside it are the ranges that honest
// bets lead to.

// Of "What next?"
pub const calm: List<Int> = [620, 320, 60]        // 60–65%, 30–35% and 5–7%
pub const unsure: List<Int> = [320, 370, 220]     // 30–35%, 35–40% and 20–25%
pub const alarmed: List<Int> = [220, 320, 520]    // 20–25%, 30–35% and 50–55%
pub const convinced: List<Int> = [120, 220, 670]  // 10–15%, 20–25% and 65–70%

// Of "How large?"
pub const likely_small: List<Int> = [820, 170, 15]  // 80–85%, 15–20% and 1–2%

// Of questions with two outcomes
pub const leaning_first: List<Int> = [620, 370]  // 60–65% and 35–40%
pub const likely_first: List<Int> = [870, 120]   // 85–90% and 10–15%

// Someone who makes no bets.
pub const silent: List<Int> = []

// ## Panels
//
// Each of these pools to 39.1%, 34% and 26.9%, as results.tests works out.

pub const three_views: List<List<Int>> = [calm, alarmed, unsure]
pub const three_of_four: List<List<Int>> = three_views + [silent]

// The questions that scenes ask.
import ../share/wording { Outcome, OutcomeName, Title, Wording }

// A question about Etna, with a definition for each outcome.
pub fn worded(title: Title, names: [OutcomeName]) -> Wording {
  outcomes = List.filled_by(names.size, i => Outcome {
    id: i + 1,
    name: names[i],
    definition: "{names[i]}, as defined",
  })

  Wording { volcano: "Etna", title, outcomes }
}

// Persists has no definition, so that scenes meet outcomes of both kinds.
pub fn what_next() -> Wording {
  var asked = worded("What next?", ["Fades", "Persists", "Erupts"])
  asked.outcomes[1].definition = ""
  asked
}

// "What next?" with just these of its outcomes. Their rows' ids are as if they'd been typed over.
pub fn with_outcomes(positions: [Int]) -> Wording {
  outcomes = List.filled_by(positions.size, i => {
    Outcome { ..what_next().outcomes[positions[i]], id: i + 1 }
  })

  Wording { ..what_next(), outcomes }
}

pub fn how_large() -> Wording { worded("How large?", ["Small", "Moderate", "Large"]) }

pub fn flows() -> Wording { worded("Do flows reach the town?", ["No", "Yes"]) }

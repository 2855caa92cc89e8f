// What a question asks. A form shows the message that follows each `where`.

pub const min_outcomes = 2
pub const max_outcomes = 8

pub type Volcano = Text
  where not it.is_blank() and it.char_count() <= 60, "Name the volcano, in up to 60 characters."

pub type Title = Text
  where not it.is_blank() and it.char_count() <= 200, "Ask a question of up to 200 characters."

pub type Briefing = Text where it.char_count() <= 4_000, "Keep the briefing to 4,000 characters."

pub type OutcomeName = Text
  where not it.is_blank() and it.char_count() <= 80, "Name the outcome, in up to 80 characters."

pub type Definition = Text where it.char_count() <= 300, "Keep the definition to 300 characters."

// `id` only tells a form's rows apart. Everything else knows an outcome by its position.
pub data Outcome { key id: Int, name: OutcomeName, definition: Definition = "" }

pub type Outcomes = List<Outcome>
  where min_outcomes <= it.size <= max_outcomes, "A question needs from 2 to 8 outcomes."

pub data Wording { volcano: Volcano, title: Title, briefing: Briefing = "", outcomes: Outcomes }
  where has_distinct_ids(outcomes)

fn has_distinct_ids(outcomes: [Outcome]) -> Bool {
  outcomes.all(outcome => outcomes.count(other => other.id == outcome.id) == 1)
}

pub fn Wording.has_same_subject(self, other: Wording) -> Bool {
  @volcano == other.volcano and @title == other.title
}

// Returns where a later round's outcome comes in this one, or none if it's a different bet, since
// it or its question has been reworded. Only words count, since an outcome's id is a form's row,
// and changes if it's typed in again somewhere else.
pub fn Wording.position_of_same(self, later: Wording, outcome: Outcome) -> Size? {
  if not @has_same_subject(later) { return none }
  @outcomes.find_where(it => it.name == outcome.name and it.definition == outcome.definition)
}

// An outcome that a follow-up supposes. This is all that its panel is told of that question.
pub data Supposed { name: Text, definition: Text }

pub fn Outcome.supposed(self) -> Supposed { Supposed { name: @name, definition: @definition } }

pub fn path_label(path: [Supposed]) -> Text { path.map(it => it.name).join(" → ") }

// Probabilities, and ranges of them. They're whole numbers, so that "exactly 100%" is exact.

// A chance counts in tenths of a percent, since the outcomes that matter most are often rare.
pub const certain = 1_000

pub type Chance = Int where 0 <= it <= certain

// A scientist's chance for an outcome is somewhere from `low` to `high`, with both ends included.
pub data Range { low: Chance, high: Chance } where low < high

// Where every outcome starts.
pub const full_range = Range { low: 0, high: certain }

pub fn Range.width(self) -> Int { @high - @low }

pub fn Range.label(self) -> Text { "{percent_number(@low)}–{percent(@high)}" }

// These take any Int, since a total can be over 100%.
pub fn percent(tenths: Int) -> Text { "{percent_number(tenths)}%" }

pub fn points(tenths: Int) -> Text {
  if tenths == 10 { "1 point" } else { "{percent_number(tenths)} points" }
}

pub fn percent_number(tenths: Int) -> Text {
  require tenths >= 0

  if tenths % 10 == 0 { "{tenths / 10}" } else { "{tenths / 10}.{tenths % 10}" }
}

// No bet can show that an outcome is impossible or certain, so an estimate never says so, even if
// it has been rounded that far.
pub fn estimate_label(chance: Chance) -> Text {
  if chance == 0 { "<0.1%" } else if chance == certain { ">99.9%" } else { percent(chance) }
}

expect percent(0) == "0%" and percent(3) == "0.3%" and percent(1_150) == "115%"
expect points(10) == "1 point" and points(47) == "4.7 points"
expect Range { low: 3, high: 10 }.label() == "0.3–1%"
expect [0, 1, 999, 1_000].map(n => estimate_label(n)) == ["<0.1%", "0.1%", "99.9%", ">99.9%"]

fn shown(factors: [Chance]) -> Text {
  (product(factors.map(it => some(it))) else panic("none is missing")).label()
}

test "a product has a tenth from 1% up, and two significant figures below" {
  expect shown([269, 818]) == "22%" and shown([269, 168]) == "4.5%" and shown([269, 14]) == "0.38%"
  expect shown([269, 14, 875]) == "0.33%" and shown([269, 14, 125]) == "0.047%"
  expect shown([500, 14]) == "0.7%" and shown([500, 200]) == "10%"
  expect shown([1, 1, 1, 1, 1]) == "0.0000000000001%"
}

test "halves go up, even to the next power of ten" {
  expect shown([250, 250]) == "6.3%" and shown([250, 750]) == "18.8%" and shown([250, 5]) == "0.13%"
  expect shown([10, 994]) == "0.99%" and shown([10, 995]) == "1%" and shown([1, 995]) == "0.1%"
}

test "a pooled 0 counts as 0.1%, and the product is rounded upward" {
  expect shown([269, 818, 0]) == "<0.023%" and shown([0, 991]) == "<0.1%"
  expect shown([1_000, 0]) == "<0.1%" and shown([0, 1_000]) == "<0.1%"
  expect shown([0, 0]) == "<0.0001%" and shown([0, 250]) == "<0.025%"
}

test "only a product of 100% shows as over 99.9%" {
  expect shown([1_000; 5]) == ">99.9%" and shown([1_000, 999]) == "99.9%"
}

test "at the top of a tree, overall odds read as the pooled odds do" {
  for chance in 0..=1_000 { expect shown([chance]) == chances.estimate_label(chance) }
}

// The rule in NOTES.md, worked on the percentage's written digits, as it would be by hand.
pub fn shown_by_hand(factors: [Chance]) -> Text {
  if factors.all(it => it == 1_000) { return ">99.9%" }
  var exact = 1
  for at in 0..5 { exact *= max(factors.get(at) else 1_000, 1) }

  // Two of these come before the point.
  digits = exact.zero_pad(15) + "00"
  first_figure = digits.bytes.find_where(it => it != '0') else panic("it's never 0")
  kept = if first_figure < 2 { 3 } else { first_figure + 2 }
  goes_up = if factors.has(0) { digits[kept..].to_int() != 0 } else { digits[kept] >= '5' }
  rounded = ((digits[..kept].to_int() else panic("they're digits")) + Int(goes_up)).zero_pad(kept)

  var text = "{rounded[..2].strip_prefix("0") else rounded[..2]}.{rounded[2..]}"
  while text.ends_with("0") { text.truncate(text.size - 1) }

  "{if factors.has(0) { "<" } else { "" }}{text.strip_suffix(".") else text}%"
}

type Factors = List<Chance> where 1 <= it.size <= 5

test "any product is shown as it would be by hand" (factors: Factors) {
  expect shown(factors) == shown_by_hand(factors)
}

test "there are no overall odds if any pooled odds are missing" {
  expect of_outcomes([269, none], [875, 125]) is none and of_outcomes([269], none) is none
}

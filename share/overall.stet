// Overall odds, which are pooled odds multiplied down a path. They're only rounded for showing.
import ./chances { Chance, certain }

// A product of pooled odds, as `parts` out of `whole`. A pooled 0 means "<0.1%", so it counts as
// 0.1% in `parts`, and `has_zero` says that the product is then just an upper bound.
pub data Overall { parts: Int, whole: Int, has_zero: Bool }

// Returns each outcome's overall odds, or none if any of the pooled odds on its path are missing.
pub fn of_outcomes(supposed: [Chance?], pooled: List<Chance>?) -> List<Overall>? {
  claim (result is none) == (pooled is none or supposed.has(none))
  claim if result is some(products) {
    pooled is some(odds)
      and products.size == odds.size
      and products.sum(it => it.exact_parts()) == product_of(supposed) * odds.sum(it => it)
      and every i, it in products {
        it.exact_parts() == product_of(supposed) * odds[i]
          and it.whole == whole_of(supposed) * 1_000
      }
  }

  reached = try product(supposed)
  (try pooled).map(chance => reached.times(chance))
}

fn product(factors: [Chance?]) -> Overall? {
  claim (result is none) == factors.has(none)
  claim if result is some(it) {
    it.exact_parts() == product_of(factors) and it.whole == whole_of(factors)
  }

  var reached = Overall { parts: 1, whole: 1, has_zero: false }
  for at, factor in factors {
    invariant reached.exact_parts() == product_of(factors[..at])
    invariant reached.whole == whole_of(factors[..at])

    reached = reached.times(try factor)
  }

  reached
}

fn Overall.times(self, chance: Chance) -> Overall {
  Overall {
    parts: if chance == 0 { @parts } else { @parts * chance },
    whole: @whole * certain,
    has_zero: @has_zero or chance == 0,
  }
}

pub fn Overall.label(self) -> Text {
  if @parts == @whole { return ">99.9%" }

  // `step` is what the last digit is worth. That's a tenth, or less until two figures are shown.
  var places = 1, step = @whole / certain
  while step > 1 and @parts < 10 * step {
    places += 1
    step /= 10
  }

  if @has_zero { return "<{decimal(@parts.ceil_div(step), places)}%" }
  "{decimal((@parts + step / 2) / step, places)}%"
}

// Puts a point before the last `places` digits, and drops any trailing zeros after it.
fn decimal(digits: Int, places: Size) -> Text {
  one = 10.pow(places)
  var fraction = (digits % one).zero_pad(places)
  while fraction.ends_with("0") { fraction.truncate(fraction.size - 1) }

  if fraction.is_empty() { "{digits / one}" } else { "{digits / one}.{fraction}" }
}

// ## What the claims above mean

// The exact product is this many parts of the whole, with a pooled 0 as 0.
pub spec fn Overall.exact_parts(self) -> Int {
  if @has_zero { 0 } else { @parts }
}

pub spec fn product_of(factors: [Chance?]) -> Int {
  some(some(last)) = factors.last() else return 1
  product_of(factors[..factors.size - 1]) * last
}

pub spec fn whole_of(factors: [Chance?]) -> Int {
  if factors.is_empty() { 1 } else { whole_of(factors[..factors.size - 1]) * 1_000 }
}

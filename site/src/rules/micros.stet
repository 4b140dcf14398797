// Every weight and nutrient is a whole number of millionths of its unit. Sums are then exact, and a
// figure is only rounded in a way that anyone could see when it's shown.

pub type Micros = Int where it >= 0

pub const one = 1_000_000

const tenth = one / 10

// Returns `amount` times `part` over `whole`, rounded down.
pub fn scale(amount: Micros, part: Micros, whole: Int) -> Micros {
  require whole > 0
  claim result == amount * part / whole

  Int(i128(amount) * i128(part) / i128(whole))
}

// Returns the share of `amount` that goes with `part` out of `whole`.
pub fn share(amount: Micros, part: Micros, whole: Micros) -> Micros {
  require part <= whole
  claim if whole > 0 { result == amount * part / whole }
  claim result <= amount
  claim if part == 0 { result == 0 } else if part == whole { result == amount }

  // What fits in the whole is divided so that it fits in the part and in the rest.
  claim if amount <= whole { result <= part and amount - result <= whole - part }

  if whole == 0 { 0 } else { scale(amount, part, whole) }
}

pub fn down_to_a_tenth(amount: Micros) -> Micros { amount - amount % tenth }

pub fn to_nearest_tenth(amount: Micros) -> Micros { down_to_a_tenth(amount + tenth / 2) }

// Rounds to a whole number, as in "1,250".
pub fn whole_text(amount: Micros) -> Text {
  carry = if amount % one >= one / 2 { 1 } else { 0 }
  (amount / one + carry).with_commas()
}

// Rounds to one decimal place, as in "12.0".
pub fn tenths_text(amount: Micros) -> Text {
  tenths = to_nearest_tenth(amount) / tenth
  "{(tenths / 10).with_commas()}.{tenths % 10}"
}

// Shows every decimal place that isn't zero, as in "0.125".
pub fn exact_text(amount: Micros) -> Text {
  var places = (amount % one).zero_pad(6)
  while places.ends_with("0") { places.truncate(places.size - 1) }
  if places.is_empty() { "{amount / one}" } else { "{amount / one}.{places}" }
}

// Shows a weight as a kitchen scale would, with tenths of a gram only where they matter.
pub fn grams_text(weight: Micros) -> Text {
  if weight >= 100 * one { return "{whole_text(weight)} g" }
  tenths = tenths_text(weight)
  "{tenths.strip_suffix(".0") else tenths} g"
}

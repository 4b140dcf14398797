// Halves or doubles a recipe.
import ./discard { Amount, Discard }
import ./food { Weight }
import ./ingredient { Ingredient }
import ./line { Line }
import ./measure { Measure, Quantity }
import ./micros { Micros, one }
import ./pot { Pot }
import ./recipe { FinishedWeight, Recipe, Servings, Weighing }

pub type Batch = half | double

// Why a recipe can't be scaled. All but the first and the last would go outside their limits.
pub type Obstacle =
  | waiting(text: Text)
  | amount(Ingredient)
  | discard(Discard)
  | servings
  | finished_weight
  // Rounding has left less of its ingredients than a discard in grams asks for.
  | refused(pot.Refusal)

// Half of an odd number of millionths is rounded toward zero.
fn Batch.times(self, number: Int) -> i128 {
  claim result == if self == :half { number / 2 } else { 2 * number }

  if self == :half { i128(number) / 2 } else { i128(number) * 2 }
}

// Amounts are rounded to this, which is 0.0001.
const last_place = one / 10_000

// Thirds are kept as thirds, so that halving ⅓ and doubling it again gives ⅓ back.
fn Batch.quantity(self, was: Quantity) -> Micros {
  claim result == scaled_quantity(was, self)

  // No amount ends up further from the exact one than 0.0001, and the millionth that a third loses.
  claim if self == :half {
    -202 <= 2 * result - was <= 202
  } else {
    -101 <= result - 2 * was <= 101
  }

  // Halves and thirds are both exact in sixths of a millionth.
  sixths: Int = was * if self == :half { 3 } else { 12 }
  thirds = (sixths + one) / (2 * one)
  if thirds % 3 != 0 and (sixths - thirds * 2 * one).abs() <= 6 * last_place {
    thirds * one / 3
  } else {
    (sixths + 3 * last_place) / (6 * last_place) * last_place
  }
}

fn Batch.line(self, line: Line) -> Line {
  claim succeeds == can_scale_line(line, self)
  claim if succeeds { is_scaled_line(result, line, self) }

  match line {
    :heading(_) => line
    :waiting(waiting) => fail Obstacle.waiting(waiting.text)
    :counted(was) => {
      quantity = Quantity.of(@quantity(was.measure.quantity)) else fail Obstacle.amount(was)
      measure = Measure { ..was.measure, quantity }
      if measure.weigh(was.food) is none { fail Obstacle.amount(was) }
      :counted(Ingredient { ..was, measure })
    }
  }
}

fn Batch.discard(self, was: Discard) -> Discard {
  claim succeeds == can_scale_discard(was, self)
  claim if succeeds { is_scaled_discard(result, was, self) }

  :weight(weight) = was.amount else return was
  scaled = Weight.of(@times(weight)) else fail Obstacle.discard(was)
  Discard { ..was, amount: :weight(scaled) }
}

// What the recipe has gained since it was weighed is scaled with it. So rounding the amounts can't
// put a good weight out of date, and one that's out of date doesn't pass for good.
fn Batch.weighing(self, was: Recipe, scaled: Pot) -> Weighing? {
  // It's refused only at the limits, or for a record so large that it must have been edited in.
  spec is_in_range = one <= scaled_weight(was.weight(), self) <= 100_000 * one
  claim if was.weighing is some(earlier) {
    if left_in(scaled) + 2 * earlier.uncooked <= Int.max_value() { succeeds == is_in_range }
  } else {
    succeeds
  }

  earlier = try was.weighing
  finished = FinishedWeight.of(@times(earlier.finished)) else fail Obstacle.finished_weight

  // A pot that was empty when it was weighed stays so, even if its amounts are now rounded down.
  uncooked = Micros.of(max(0, i128(scaled.weight_left()) - @times(was.gain_since_weighing())))
    else fail Obstacle.finished_weight
  Weighing { finished, uncooked }
}

// Fails with an `Obstacle`.
pub fn Batch.of(self, was: Recipe) -> Recipe {
  claim if succeeds { is_scaled(result, was, self) }

  // It's refused while a line waits or at a limit, and otherwise only if the discards don't fit.
  spec is_within_limits = (every line in was.pot.lines { can_scale_line(line, self) })
    and (every discard in was.pot.discards() { can_scale_discard(discard, self) })
    and (self == :half or 2 * was.servings <= 999)
  claim fails == (not is_within_limits or Pot.of_lines failed _ or Batch.weighing failed _)
  claim before Pot.of_lines(lines, discards) { are_scaled(lines, discards, was.pot, self) }

  // The cook isn't asked to weigh the dish again, unless they already were.
  claim if succeeds and not was.is_weight_out_of_date() { not result.is_weight_out_of_date() }
  claim if succeeds and was.weighing is some(earlier) and result.weighing is some(now) {
    now.uncooked
      == max(0, left_in(result.pot) - scaled_weight(left_in(was.pot) - earlier.uncooked, self))
  }

  lines = was.pot.lines.map(it => @line(it))
  discards = was.pot.discards().map(it => @discard(it))
  servings = Servings.of(if self == :half { (was.servings + 1) / 2 } else { was.servings * 2 })
    else fail Obstacle.servings
  scaled = Pot.of_lines(lines, discards) catch refusal { fail Obstacle.refused(refusal) }
  Recipe { ..was, servings, pot: scaled, weighing: @weighing(was, scaled) }
}

// README's rules, which are written apart from the code above so that one slip can't change both.

spec fn left_in(contents: Pot) -> Int { contents.left.sum(it => it.fat + it.lean) }

spec fn scaled_weight(was: Int, batch: Batch) -> Int {
  if batch == :half { was / 2 } else { 2 * was }
}

// `twice` is twice the exact new amount, which makes it a whole number.
spec fn scaled_quantity(was: Int, batch: Batch) -> Int {
  twice = if batch == :half { was } else { 4 * was }
  (whole, rest) = (twice / 2_000_000 * 1_000_000, twice % 2_000_000)
  if -600 <= 3 * rest - 2_000_000 <= 600 { return whole + 333_333 }
  if -600 <= 3 * rest - 4_000_000 <= 600 { return whole + 666_666 }
  (twice + 100) / 200 * 100
}

spec fn can_scale_line(line: Line, batch: Batch) -> Bool {
  match line {
    :heading(_) => true
    :waiting(_) => false
    :counted(it) => Quantity.of(scaled_quantity(it.measure.quantity, batch)) is some(quantity)
      and Measure { quantity, unit: it.measure.unit }.weigh(it.food) is not none
  }
}

spec fn can_scale_discard(discard: Discard, batch: Batch) -> Bool {
  :weight(weight) = discard.amount else return true
  1 <= scaled_weight(weight, batch) <= 100_000 * one
}

spec fn is_scaled_line(now: Line, was: Line, batch: Batch) -> Bool {
  :counted(earlier) = was else return identical(now, was)
  now is :counted(it)
    and (it.id, it.words, it.measure.unit) == (earlier.id, earlier.words, earlier.measure.unit)
    and identical(it.food, earlier.food)
    and it.measure.quantity == scaled_quantity(earlier.measure.quantity, batch)
}

spec fn is_scaled_discard(now: Discard, was: Discard, batch: Batch) -> Bool {
  :weight(earlier) = was.amount else return now == was
  now == Discard { ..was, amount: now.amount }
    and now.amount is :weight(weight)
    and weight == scaled_weight(earlier, batch)
}

spec fn are_scaled(lines: [Line], discards: [Discard], was: Pot, batch: Batch) -> Bool {
  lines.size == was.lines.size
    and discards.size == was.discards().size
    and (every i in 0..lines.size { is_scaled_line(lines[i], was.lines[i], batch) })
    and (every i in 0..discards.size { is_scaled_discard(discards[i], was.discards()[i], batch) })
}

pub spec fn is_scaled(now: Recipe, was: Recipe, batch: Batch) -> Bool {
  servings = if batch == :half { was.servings - was.servings / 2 } else { 2 * was.servings }
  (now.id, now.title, now.method) == (was.id, was.title, was.method)
    and now.servings == servings
    and are_scaled(now.pot.lines, now.pot.discards(), was.pot, batch)
    and (now.weighing is none) == (was.weighing is none)
    and (was.weighing is none or now.weight() == scaled_weight(was.weight(), batch))
}

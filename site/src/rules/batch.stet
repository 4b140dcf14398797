// Halves or doubles a recipe.
import ./discard { Amount, Discard }
import ./food { Weight }
import ./ingredient { Ingredient }
import ./line { Line }
import ./measure { Measure, Quantity }
import ./micros { Micros, one }
import ./pot { Pot }
import ./recipe { FinishedWeight, Recipe, Servings, Weighing }

pub type Batch = half | double

// Why a recipe can't be scaled. All but the first and the last would go outside their limits.
pub type Obstacle =
  | waiting(text: Text)
  | amount(Ingredient)
  | discard(Discard)
  | servings
  | finished_weight
  // Rounding has left less of its ingredients than a discard in grams asks for.
  | refused(pot.Refusal)

// Half of an odd number of millionths is rounded toward zero.
fn Batch.times(self, number: Int) -> i128 {
  claim result == if self == :half { number / 2 } else { 2 * number }

  if self == :half { i128(number) / 2 } else { i128(number) * 2 }
}

// Amounts are rounded to this, which is 0.0001.
const last_place = one / 10_000

// Thirds are kept as thirds, so that halving ⅓ and doubling it again gives ⅓ back.
fn Batch.quantity(self, was: Quantity) -> Micros {
  claim is_scaled_quantity(result, was, self)

  // Halves and thirds are both exact in sixths of a millionth.
  sixths: Int = was * if self == :half { 3 } else { 12 }
  thirds = (sixths + one) / (2 * one)
  if thirds % 3 != 0 and (sixths - thirds * 2 * one).abs() <= 6 * last_place {
    thirds * one / 3
  } else {
    (sixths + 3 * last_place) / (6 * last_place) * last_place
  }
}

// README's rule for an amount, apart from the code above. `twice` is twice the exact new amount.
spec fn is_scaled_quantity(now: Int, was: Int, batch: Batch) -> Bool {
  twice = if batch == :half { was } else { 4 * was }
  (whole, rest) = (twice / 2_000_000 * 1_000_000, twice % 2_000_000)
  if -600 <= 3 * rest - 2_000_000 <= 600 { return now == whole + 333_333 }
  if -600 <= 3 * rest - 4_000_000 <= 600 { return now == whole + 666_666 }
  now % 100 == 0 and -100 < 2 * now - twice <= 100
}

fn Batch.line(self, line: Line) -> Line {
  match line {
    :heading(_) => line
    :waiting(waiting) => fail Obstacle.waiting(waiting.text)
    :counted(was) => {
      quantity = Quantity.of(@quantity(was.measure.quantity)) else fail Obstacle.amount(was)
      measure = Measure { ..was.measure, quantity }
      if measure.weigh(was.food) is none { fail Obstacle.amount(was) }
      :counted(Ingredient { ..was, measure })
    }
  }
}

fn Batch.discard(self, was: Discard) -> Discard {
  :weight(weight) = was.amount else return was
  scaled = Weight.of(@times(weight)) else fail Obstacle.discard(was)
  Discard { ..was, amount: :weight(scaled) }
}

// What the recipe has gained since it was weighed is scaled with it. So rounding the amounts can't
// put a good weight out of date, and one that's out of date doesn't pass for good.
fn Batch.weighing(self, was: Recipe, scaled: Pot) -> Weighing? {
  earlier = try was.weighing
  finished = FinishedWeight.of(@times(earlier.finished)) else fail Obstacle.finished_weight
  left = Weighing.of(scaled, finished).uncooked

  // A pot that was empty when it was weighed stays so, even if its amounts are now rounded down.
  uncooked = Micros.of(max(0, i128(left) - @times(was.gain_since_weighing())))
    else fail Obstacle.finished_weight
  Weighing { finished, uncooked }
}

// Fails with an `Obstacle`.
pub fn Batch.of(self, was: Recipe) -> Recipe {
  lines = was.pot.lines.map(it => @line(it))
  discards = was.pot.discards().map(it => @discard(it))
  servings = Servings.of(if self == :half { (was.servings + 1) / 2 } else { was.servings * 2 })
    else fail Obstacle.servings
  scaled = Pot.of_lines(lines, discards) catch refusal { fail Obstacle.refused(refusal) }
  Recipe { ..was, servings, pot: scaled, weighing: @weighing(was, scaled) }
}

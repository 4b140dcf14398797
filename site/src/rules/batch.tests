import ./fixtures {
  DrawnDiscard, beef, butter, discard_of, garlic, grams_of, heading, oil, put_discards, soy,
  stir_fry, unsettled,
}
import ./food { Food, Nutrient }
import ./measure { Unit }
import ./quantity
import ./tally { tally }

fn measured(typed: Str, unit: Unit, food: Food) -> Ingredient {
  count = quantity.parse(typed) else panic("a test's amount isn't a number")
  Ingredient { id: food.id, food, measure: Measure { quantity: count, unit } }
}

fn recipe_of(ingredients: [Ingredient], discards: [Discard] = []) -> Recipe {
  Recipe { id: 1, pot: Pot.of(ingredients, discards) }
}

test "an amount becomes a third that it's near, and is otherwise rounded to four places" {
  (batch, typed, expected) = each(
    (Batch.half, "⅔", "⅓"),
    (Batch.half, "⅓", "0.1667"),
    (Batch.half, "1⅓", "⅔"),
    (Batch.half, "1⅔", "0.8333"),
    (Batch.half, "0.0625", "0.0313"),
    (Batch.half, "0.666466", "0.3332"),
    (Batch.half, "0.666467", "⅓"),
    (Batch.half, "0.666866", "⅓"),
    (Batch.half, "0.666867", "0.3334"),
    (Batch.double, "⅔", "1⅓"),
    (Batch.double, "0.1667", "⅓"),
    (Batch.double, "0.1666", "0.3332"),
    (Batch.double, "0.8333", "1⅔"),
    (Batch.double, "0.49996", "0.9999"),
    (Batch.double, "0.123456", "0.2469"),
  )
  scaled = batch.of(recipe_of([measured(typed, :cup, oil)]))
  expect scaled.pot.ingredients() == [measured(expected, :cup, oil)]
}

test "the amounts, the weights and the servings are scaled, and the rest stays as written" {
  var recipe = Recipe { ..stir_fry(), method: "Fry 500 g at once." }
  recipe.apply(:add_lines([heading]))
  recipe.apply(:put_ingredient(Ingredient { ..grams_of(oil, 40), words: "oil, in 2 lots" }))
  recipe.apply(:put_discard(discard_of(:everything, [soy], :percent(20 * one))))
  recipe.weigh(400 * one)
  half = Batch.half.of(recipe)
  expect half.pot.lines == [
    :counted(grams_of(beef, 250)),
    :counted(Ingredient { ..grams_of(oil, 20), words: "oil, in 2 lots" }),
    :counted(grams_of(soy, 60)),
    heading,
  ]
  expect half.pot.discards().map(it => it.amount)
    == [:weight(50 * one), :weight(30 * one), :percent(20 * one)]
  expect half.servings == 3
  expect half.weighing == Weighing { finished: 200 * one, uncooked: 245_500_000 }
  expect Batch.double.of(half) == Recipe { ..recipe, servings: 6 }
}

test "a line that waits stops both" {
  expect each(Batch.all).of(unsettled()) fails :waiting("1 tbsp hoisin")
}

test "an amount can reach its limits, and can't pass them" {
  expect Batch.double.of(recipe_of([measured("50", :kg, beef)])).weight() == 100_000 * one
  expect Batch.double.of(recipe_of([measured("50.0001", :kg, beef)])) fails :amount(_)
  expect Batch.half.of(recipe_of([measured("0.0001", :g, beef)])).weight() == 100
  expect Batch.half.of(recipe_of([measured("0.000099", :g, beef)])) fails :amount(_)

  // This would weigh under 100 kg, but be more than 100,000 of its unit.
  expect Batch.double.of(recipe_of([measured("50001", :ml, oil)])) fails :amount(_)
}

test "so can the servings, the finished weight and a discard" {
  expect Batch.double.of(Recipe { ..stir_fry(), servings: 499 }).servings == 998
  expect Batch.double.of(Recipe { ..stir_fry(), servings: 500 }) fails :servings
  expect Batch.half.of(Recipe { ..stir_fry(), servings: 1 }).servings == 1

  var recipe = stir_fry()
  for (batch, limit, step) in [(Batch.half, 2 * one, -1), (Batch.double, 50_000 * one, 1)] {
    recipe.weigh(limit)
    expect batch.of(recipe).weight() == if batch == :half { one } else { 100_000 * one }
    recipe.weigh(limit + step)
    expect batch.of(recipe) fails :finished_weight
  }

  vats = [grams_of(beef, 40_000), grams_of(soy, 40_000)]
  for (batch, weight) in [(Batch.half, 1), (Batch.double, 50_001 * one)] {
    drained = discard_of(:everything, [beef, soy], :weight(weight))
    expect batch.of(recipe_of(vats, [drained])) fails :discard(_)
  }
}

// 1⅔ kg is halved to 833.3 g.
test "rounding never lets a discard take more than went in" {
  all_of_it = [measured("1⅔", :kg, beef)]
  in_grams = recipe_of(all_of_it, [discard_of(:everything, [beef], :weight(1_666_666_000))])
  expect Batch.half.of(in_grams) fails :refused(:too_much(_, 833_300_000))
  in_percent = recipe_of(all_of_it, [discard_of(:everything, [beef], :percent(100 * one))])
  expect Batch.half.of(in_percent).weight() == 0
}

// 2% of 400 g is 8 g, and the dish was weighed with 500 g of beef.
test "a finished weight is out of date afterward only if it was before" {
  (grams, is_flagged) = each((491, true), (492, false), (500, false), (508, false), (509, true))
  var recipe = stir_fry()
  recipe.apply(:put_ingredient(grams_of(beef, grams)))
  expect each(Batch.all).of(recipe).is_weight_out_of_date() == is_flagged
}

test "rounding an amount by over 2% doesn't put the finished weight out of date" {
  var recipe = recipe_of([measured("0.0021", :kg, garlic)])
  recipe.weigh(2 * one)
  half = Batch.half.of(recipe)
  expect half.uncooked_weight() == 1_100_000 and not half.is_weight_out_of_date()
}

test "a dish that was weighed with an empty pot stays out of date" {
  var recipe = recipe_of([])
  recipe.weigh(500 * one)
  recipe.apply(:put_ingredient(measured("1⅔", :kg, beef)))
  expect Batch.half.of(recipe).weighing == Weighing { finished: 250 * one, uncooked: 0 }
}

test "a backup that was edited to have the largest record of a weighing isn't doubled" {
  weighing = Weighing { finished: 400 * one, uncooked: Int.max_value() }
  expect Batch.double.of(Recipe { ..stir_fry(), weighing }) fails :finished_weight
}

type Position = Int where 0 <= it <= 4
type Number = Int where 1 <= it <= 100

// The amounts are in twenty-fourths, so that many of them have to be rounded.
data Added { food_at: Position, unit: Unit, twenty_fourths: Number }

const foods: List<Food> = [beef, oil, soy, garlic, butter]

// It leaves out whatever the page would refuse.
fn stir_fry_with(added: [Added], discards: [DrawnDiscard]) -> Recipe {
  var recipe = stir_fry()
  for it in added {
    food = foods[it.food_at]
    amount = Measure { quantity: it.twenty_fourths * one / 24, unit: it.unit }
    if amount.weigh(food) is none { continue }
    _ = recipe.apply(:put_ingredient(Ingredient { id: food.id, food, measure: amount })) catch _ {}
  }

  put_discards(edit recipe, foods, discards)
  recipe
}

test "no figure per 100 g moves, but for rounding" (
  batch: Batch,
  added: List<Added>,
  discards: List<DrawnDiscard>,
  is_weighed: Bool,
) {
  var was = stir_fry_with(added, discards)
  if not is_weighed { was.weigh(none) }
  expect_same_per_100_g(batch, was)
}

// Drawn recipes hardly ever come to either of these. 1⅔ kg is halved to 833.3 g.
test "there's no figure to compare if rounding refuses a discard, or leaves under a gram" {
  all_of_it = discard_of(:everything, [beef], :weight(1_666_666_000))
  expect_same_per_100_g(:half, recipe_of([measured("1⅔", :kg, beef)], [all_of_it]))
  expect_same_per_100_g(:half, recipe_of([measured("1.5", :g, beef)]))
}

fn expect_same_per_100_g(batch: Batch, was: Recipe) {
  now = batch.of(was) catch obstacle {
    // Nothing here is near a limit, but a discard may have taken all that there was.
    expect obstacle is :refused(:too_much(Discard { amount: :weight(_), .. }, _))
    return
  }

  // Each amount may be out by 0.0001 of its unit, and each discard by a few millionths of a gram.
  slack = 20 * was.pot.deductions.size
    + was.pot.ingredients().sum(it => 2 + it.weight() * 101 / it.measure.quantity)
  for nutrient in Nutrient.all {
    before = tally(was, nutrient, :per_100_g) else continue
    after = tally(now, nutrient, :per_100_g) else {
      expect now.weight() < one
      continue
    }

    // No gram of these foods' fat or lean has more than this. An unweighed dish's weight moves too.
    in_a_gram = match nutrient {
      :sodium => 50
      :energy => 9
      else => 1
    }

    moved = (after.total.known() - before.total.known()).abs()
    expect moved <= 1 + micros.scale(2 * in_a_gram * slack, 100 * one, now.weight())
    expect after.is_incomplete() == before.is_incomplete()
  }
}

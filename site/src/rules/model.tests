// Runs generated changes on a kitchen, and compares its totals with README's rules in floating
// point. The model reads each food from the table, and not from the recipe's copy.
import json
import ./batch { Batch }
import ./discard { Amount, Discard, Kind }
import ./fixtures { beef, butter, garlic, grams_of, oil, soy, stir_fry }
import ./food { Food, Nutrient }
import ./ingredient { Ingredient }
import ./kitchen { Kitchen }
import ./line { Heading, Line, Waiting }
import ./micros { one }
import ./recipe { Change }
import ./tally { Basis, tally }

// With only a few ids, the steps often name the same food or line.
type Id = Int where 1 <= it <= 5
type Number = Int where 1 <= it <= 100
type Listed = Int where 0 <= it <= 100

type Step =
  | set_figure(food_id: Id, nutrient: Nutrient, listed: Listed?)
  | put_ingredient(id: Id, food_id: Id, grams: Number)
  | put_discard(id: Id, kind: Kind, sources: List<Id>, is_percent: Bool, number: Number)
  | remove_ingredient(id: Id)
  | remove_discard(id: Id)
  | add_uncounted(id: Id, waits: Bool)
  | reword_heading(id: Id)
  | reword_ingredient(id: Id, words: Text?)
  | reorder(ids: List<Id>)
  | weigh(hundreds_of_grams: Number)
  | scale(Batch)

fn take_step(edit kitchen: Kitchen, step: Step) {
  change: Change = match step {
    :set_figure(food_id, nutrient, listed) => {
      var per_100_g = kitchen.foods[food_id - 1].per_100_g
      per_100_g.retain((other, _) => other != nutrient)
      if listed is some(amount) { per_100_g[nutrient] = amount * one }
      return kitchen.put_food(Food { ..kitchen.foods[food_id - 1], per_100_g })
    }
    :put_ingredient(id, food_id, grams) =>
      :put_ingredient(Ingredient { ..grams_of(kitchen.foods[food_id - 1], 7 * grams), id })
    :put_discard(id, kind, sources, is_percent, number) => {
      amount: Amount = if is_percent { :percent(number * one) } else { :weight(number * one) }
      :put_discard(Discard { id, label: "", kind, sources: sources.map(it => Int(it)), amount })
    }
    :remove_ingredient(id) => :remove_line(id)
    :remove_discard(id) => :remove_discard(id)
    :add_uncounted(id, waits) => {
      // It takes over an id, so that later steps can settle, move or remove it.
      kitchen.recipes[0].apply(:remove_line(id))
      waiting = Line.waiting(Waiting { id, text: "Salt", reason: :no_amount })
      :add_lines([if waits { waiting } else { :heading(Heading { id, text: "Sauce:" }) }])
    }
    :reword_ingredient(id, words) => {
      found = kitchen.recipes[0].pot.ingredients().first_where(it => it.id == id) else return
      :put_ingredient(Ingredient { ..found, words })
    }
    :reword_heading(id) => :reword_heading(Heading { id, text: "100 g beef" })
    :reorder(ids) => :reorder_lines(ids.map(it => Int(it)))
    :weigh(hundreds_of_grams) => return kitchen.recipes[0].weigh(100 * hundreds_of_grams * one)
    :scale(batch) => return kitchen.scale_recipe(kitchen.recipes[0].id, batch)
  }

  kitchen.recipes[0].apply(change)
}

// `fat` and `lean` are the grams that are left.
data Item { id: Int, food: Food, grams: F64, fat: F64, lean: F64 }

fn units(micros: Int) -> F64 { F64(micros) / 1e6 }

fn brought(food: Food, grams: F64, nutrient: Nutrient) -> F64 {
  units(food.per_100_g.get(nutrient) else 0) * grams / 100.0
}

fn items_left(kitchen: Kitchen) -> List<Item> {
  pot = kitchen.recipes[0].pot
  var items = pot.ingredients().map(it => {
    (food, grams) = (kitchen.foods[it.food.id - 1], units(it.measure.quantity))
    fat = brought(food, grams, :fat)
    Item { id: it.id, food, grams, fat, lean: grams - fat }
  })

  for discard in pot.discards() {
    var there = 0.0
    for item in items.filter(it => discard.sources.has(it.id)) {
      there += if discard.kind == :fat { item.fat } else { item.fat + item.lean }
    }

    kept = match discard.amount {
      :percent(percent) => 1.0 - units(percent) / 100.0
      :weight(weight) => 1.0 - units(weight) / there
    }

    for edit item in items {
      if not discard.sources.has(item.id) { continue }
      item.fat *= kept
      if discard.kind == :everything { item.lean *= kept }
    }
  }

  items
}

fn grams_left(kitchen: Kitchen) -> F64 {
  var grams = 0.0
  for item in items_left(kitchen) { grams += item.fat + item.lean }
  grams
}

fn Item.amount(self, nutrient: Nutrient) -> F64 {
  (all, all_fat) = (brought(@food, @grams, nutrient), brought(@food, @grams, :fat))
  is_all_fat = @food.per_100_g.get(:fat) == 100 * one
  if all_fat == 0.0 or is_all_fat { return all * (@fat + @lean) / @grams }
  in_fat = match nutrient {
    :fat | :saturated_fat => all
    :energy => min(all, 9.0 * all_fat)
    else => 0.0
  }

  in_fat * @fat / all_fat + (all - in_fat) * @lean / (@grams - all_fat)
}

test "after any changes, the totals and the flag match the model, and a backup restores" (
  steps: List<Step>,
) {
  compare_after(steps)
}

// All of this food's sodium is in a hundredth of its weight, so two millionths of a gram have 0.01
// mg.
test "the totals match the model for a food that's nearly all fat" {
  compare_after([
    :put_ingredient(2, 3, 1),
    :set_figure(3, :fat, 99),
    :put_discard(1, :everything, [2, 3], false, 1),
    :put_discard(2, :everything, [2, 3], false, 1),
  ])
}

test "the totals match the model for the smallest and the largest batch" {
  compare_after(List.filled(12, Step.scale(each(Batch.all))))
}

// In floating point, the fat in 10.8282 g of oil isn't exactly its weight.
test "the totals match the model for an amount of oil that has been rounded" {
  compare_after([Step.put_ingredient(1, 2, 99)] + List.filled(6, Step.scale(:half)))
}

fn compare_after(steps: [Step]) {
  var kitchen = Kitchen { foods: [beef, oil, soy, garlic, butter], recipes: [stir_fry()] }
  var finished = 400 * one, left_when_weighed = 500.0, servings = 5.0, waiting_ids = List<Int>()

  // The claims say which steps are refused. Those have to leave a sound kitchen too.
  for step in steps {
    gain = grams_left(kitchen) - left_when_weighed
    take_step(edit kitchen, step) catch _ { continue }
    if step is :put_ingredient(id, _, _) | :remove_ingredient(id) | :add_uncounted(id, _) {
      waiting_ids.retain(it => it != id)
    }

    if step is :add_uncounted(id, true) { waiting_ids.push(id) }
    if step is :weigh(hundreds_of_grams) {
      finished = 100 * hundreds_of_grams * one
      left_when_weighed = grams_left(kitchen)
    }

    if step is :scale(batch) {
      expect waiting_ids.is_empty()
      factor = if batch == :half { 0.5 } else { 2.0 }
      finished = if batch == :half { finished / 2 } else { finished * 2 }
      servings = (servings * factor).ceil()
      left_when_weighed = grams_left(kitchen) - gain * factor
    }
  }

  expect Kitchen.from_backup(json.encode(kitchen)) == kitchen

  items = items_left(kitchen)
  expect items.all(it => it.fat > -0.001 and it.lean > -0.001)

  // Floating point can't tell which side of the limit a tie is on.
  excess = (grams_left(kitchen) - left_when_weighed).abs() - 0.02 * units(finished)
  if excess.abs() > 0.001 {
    expect kitchen.recipes[0].is_weight_out_of_date() == (excess > 0.0)
  }

  // Each discard may round a weight by a millionth of a gram for each ingredient, and one more for
  // its fat.
  speck = units(kitchen.recipes[0].pot.deductions.size * (items.size + 1))
  for nutrient in Nutrient.all {
    var in_dish = 0.0, rounding = 0.0001
    for item in items {
      in_dish += item.amount(nutrient)
      rounding += Item { ..item, fat: speck, lean: speck }.amount(nutrient)
    }

    for (basis, divisor) in [
      (Basis.serving, servings),
      (Basis.per_100_g, units(finished) / 100.0),
      (:dish, 1.0),
    ] {
      figure = tally(kitchen.recipes[0], nutrient, basis) else panic("the dish has a weight")

      // A dish that has been halved to under 100 g magnifies the rounding.
      expect (units(figure.total.known()) - in_dish / divisor).abs() < rounding / min(divisor, 1.0)
      has_gap = items.any(it => not it.food.per_100_g.has(nutrient))
      expect figure.text().starts_with("≥") == (has_gap or not waiting_ids.is_empty())
    }
  }
}

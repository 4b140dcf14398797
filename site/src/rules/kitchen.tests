import ./discard { Discard }
import ./fixtures { beef, figures, garlic, oil, soy, stir_fry, unsettled }
import ./food { Nutrient }
import ./measure { Measure }
import ./micros { one }
import ./tally { Basis, tally }

fn stocked() -> Kitchen {
  Kitchen { foods: [beef, oil, soy, garlic], recipes: [stir_fry()] }
}

test "a change to a food reaches every recipe that has it" {
  var kitchen = stocked()
  expect kitchen.add_recipe(stir_fry()) == 2
  richer = Food { ..beef, per_100_g: figures([(:energy, 300), (:fat, 20)]) }
  kitchen.put_food(richer)
  expect kitchen.foods == [richer, oil, soy, garlic]
  for recipe in kitchen.recipes { expect tally(recipe, :energy, :dish)?.text() == "1,115 kcal" }
}

test "a food can't be made leaner than the fat that a recipe drains from it" {
  var kitchen = stocked()
  lean = Food { ..beef, per_100_g: figures([(:fat, 5)]) }
  expect kitchen.put_food(lean) fails :refused("Stir-fry", :too_much(_, 25_000_000))
  expect kitchen.put_food(Food { ..beef, per_100_g: Map() }) fails :refused(_, :unknown_fat(_, _))
  expect kitchen == stocked()
}

test "a recipe's pieces are weighed again when the table changes, and can't lose their weight" {
  var kitchen = stocked()
  cloves = Ingredient { id: 4, food: garlic, measure: Measure { quantity: 2 * one, unit: :piece } }
  kitchen.recipes[0].apply(:put_ingredient(cloves))
  kitchen.put_food(Food { ..garlic, piece_weight: 5 * one })
  expect kitchen.recipes[0].uncooked_weight() == 510 * one
  expect kitchen.put_food(Food { ..garlic, piece_weight: none }) fails :unweighable("Stir-fry", _)
}

test "only a food that no recipe has can be removed" {
  var kitchen = stocked()
  expect kitchen.remove_food(soy.id) fails :in_use("Stir-fry")
  kitchen.remove_food(garlic.id)
  expect kitchen.foods == [beef, oil, soy]
}

test "removing the last recipe leaves a blank one" {
  var kitchen = stocked()
  kitchen.remove_recipe(1)
  expect kitchen.recipes == [Recipe.blank(2)]
}

test "a kitchen reads back, unless its text was changed to discard too much" {
  saved = json.encode(stocked())
  expect json.try_decode<Kitchen>(saved) == stocked()
  expect json.try_decode<Kitchen>(saved.replace(`"weight":60000000`, `"weight":160000000`)) is none
}

test "a backup is refused if its ids clash, or a recipe disagrees with the table" {
  expect Kitchen.from_backup(json.encode(stocked())) == stocked()
  twice = Kitchen { ..stocked(), recipes: [stir_fry(), stir_fry()] }
  expect Kitchen.from_backup(json.encode(twice)) is none
  expect Kitchen.from_backup(json.encode(Kitchen { ..stocked(), foods: [oil, soy] })) is none
}

test "a backup is refused if two foods, ingredients or discards share an id" {
  (ingredients, discards) = (stir_fry().pot.ingredients(), stir_fry().pot.discards())
  var foods = stocked(), in_pot = stocked(), taken_out = stocked()
  foods.foods.push(Food { ..garlic, id: beef.id })
  in_pot.recipes[0].pot = Pot.of(ingredients + ingredients, discards)
  taken_out.recipes[0].pot = Pot.of(ingredients, discards.map(it => Discard { ..it, id: 1 }))
  for clashing in [foods, in_pot, taken_out] {
    expect Kitchen.from_backup(json.encode(clashing)) is none
  }
}

// The first version of the page wrote this. Cooks have files like it, so don't write it again.
const first_backup: Str = embed "first_backup.json"

test "an old backup is restored with the same figures" {
  restored = Kitchen.from_backup(first_backup)
  expect restored == stocked()
  expect restored.map(it => tally(it.recipes[0], :energy, :dish)?.text() else "") == "915 kcal"
}

test "a recipe is saved as it used to be, with one more field" {
  expect json.encode(stocked()).replace(`"uncooked_when_weighed":500000000,`, "")
    == first_backup.trim()
}

test "a backup remembers what was left when the dish was weighed" {
  var kitchen = stocked()
  kitchen.recipes[0].apply(:remove_discard(2))
  restored = Kitchen.from_backup(json.encode(kitchen)) else panic("it should be restored")
  expect restored.recipes[0].uncooked_weight() == 560 * one
  expect restored.recipes[0].weighing?.uncooked == 500 * one
}

test "a backup with any one number changed is refused, or can be worked on" (at: u16, number: Int) {
  is_digit = first_backup.bytes.map(it => it.is_digit())
  var starts = List<Int>()
  for i in 1..is_digit.size {
    if is_digit[i] and not is_digit[i - 1] { starts.push(i) }
  }

  from = starts[Int(at) % starts.size]
  var to = from
  while is_digit[to] { to += 1 }
  var kitchen =
    Kitchen.from_backup("{first_backup[..from]}{number}{first_backup[to..]}") else return

  _ = kitchen.add_recipe(copy kitchen.recipes[0])
  expect Kitchen.from_backup(json.encode(kitchen)) == kitchen
  for nutrient in Nutrient.all {
    for basis in Basis.all {
      expect tally(kitchen.recipes[1], nutrient, basis)?.text() is not none
    }
  }
}

test "a backup keeps headings and waiting lines in their places, unless it was edited wrongly" {
  kitchen = Kitchen { ..stocked(), recipes: [unsettled()] }
  saved = json.encode(kitchen)
  expect Kitchen.from_backup(saved) == kitchen
  for (right, wrong) in [
    (`"position":3`, `"position":5`),
    (`"position":3`, `"position":-1`),
    (`"id":12`, `"id":11`),
  ] {
    expect Kitchen.from_backup(saved.replace(right, wrong)) is none
  }
}

test "a discard that was edited to name a waiting line takes nothing from it" {
  saved = json.encode(Kitchen { ..stocked(), recipes: [unsettled()] })
  restored = Kitchen.from_backup(saved.replace(`"sources":[1]`, `"sources":[1,12]`))
  expect restored.map(it => it.recipes[0].pot.left) == stir_fry().pot.left
}

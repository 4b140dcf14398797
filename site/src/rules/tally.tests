import ./fixtures { discard_of, grams_of, soy, stir_fry, unsettled }
import ./ingredient { Ingredient }

fn row(recipe: Recipe, nutrient: Nutrient) -> List<Text> {
  Basis.all.map(basis => tally(recipe, nutrient, basis)?.text() else "none")
}

test "what's left is totaled by serving, by weight and for the dish" {
  expect row(stir_fry(), :energy) == ["183 kcal", "229 kcal", "915 kcal"]
  expect row(stir_fry(), :fat) == ["11.0 g", "13.8 g", "55.0 g"]
  expect row(stir_fry(), :sodium) == ["510 mg", "638 mg", "2,550 mg"]
}

test "water changes only the figures by weight" {
  var recipe = stir_fry()
  recipe.weigh(none)
  expect row(recipe, :energy) == ["183 kcal", "183 kcal", "915 kcal"]
  recipe.weigh(1000 * one)
  expect row(recipe, :energy) == ["183 kcal", "91 kcal", "915 kcal"]
}

test "a missing nutrient makes a total incomplete, even if its ingredient is all thrown away" {
  var recipe = stir_fry()
  expect row(recipe, :saturated_fat) == ["≥ 3.5 g", "≥ 4.4 g", "≥ 17.5 g"]
  recipe.apply(:put_discard(discard_of(:everything, [soy], :percent(100 * one))))
  expect row(recipe, :saturated_fat) == ["≥ 3.5 g", "≥ 4.4 g", "≥ 17.5 g"]
}

test "a figure ranks its ingredients on its own basis" {
  sodium = tally(stir_fry(), :sodium, :serving) else panic("a serving has figures")
  expect sodium.ranking.map(it => it.name) == ["Soy sauce", "Beef", "Oil"]
  expect sodium.ranking.map(it => it.amount) == [450 * one, 60 * one, 60_000]
}

test "a figure per 100 g ranks the amounts in 100 g" {
  sodium = tally(stir_fry(), :sodium, :per_100_g) else panic("the dish has a weight")
  expect sodium.ranking.map(it => it.amount) == [562_500_000, 75 * one, 75_000]
}

expect row(Recipe.blank(1), :energy) == ["0 kcal", "none", "0 kcal"]

// That's 55 g of fat and 103.6 g of protein.
expect dry_weight(stir_fry()) == 158_600_000

test "a food that's used twice has its gaps listed once" {
  var recipe = stir_fry()
  recipe.apply(:put_ingredient(Ingredient { ..grams_of(soy, 5), id: 9 }))
  expect foods_with_gaps(recipe).map(it => it.name) == ["Beef", "Oil", "Soy sauce"]
}

test "a waiting line makes every total incomplete, and leaves an unweighed dish with no weight" {
  var recipe = unsettled()
  expect row(recipe, :energy) == ["≥ 183 kcal", "≥ 229 kcal", "≥ 915 kcal"]
  expect recipe.water_lost() is none and not recipe.is_weight_out_of_date()
  recipe.weigh(100 * one)
  expect is_too_light(recipe)
  recipe.weigh(none)
  expect row(recipe, :energy) == ["≥ 183 kcal", "none", "≥ 915 kcal"]
  recipe.apply(:remove_line(12))
  expect row(recipe, :energy) == ["183 kcal", "183 kcal", "915 kcal"]
}

// An ingredient is a measure of one food. A portion is some of an ingredient, such as what's poured
// away or what's left.
import ./food { Food, Nutrient, Weight }
import ./measure { Measure }
import ./micros { Micros, one, share }

part proofs/ingredient

const kcal_in_a_gram_of_fat = 9

// It has its own copy of its food, so that a recipe can be checked without the ingredient table.
// `words` are the cook's own, which are printed in place of the food's name.
pub data Ingredient { key id: Int, food: Food, measure: Measure, words: Text? = none }
  where measure.weigh(food) is not none

pub fn Ingredient.weight(self) -> Weight {
  claim @measure.weigh(@food) == result

  @measure.weigh(@food) else panic("an ingredient can always be weighed")
}

// The weight of its fat. If that's unknown, none of it can be drained.
pub fn Ingredient.fat(self) -> Micros {
  claim result <= @weight()
  claim result == (@amount(:fat) else 0)

  @food.amount_in(@weight(), :fat) else 0
}

// The weight of everything in it but fat, including its water.
pub fn Ingredient.lean(self) -> Micros { @weight() - @fat() }

pub fn Ingredient.amount(self, nutrient: Nutrient) -> Micros? {
  claim (result is none) == not @food.per_100_g.has(nutrient)
  claim if @food.per_100_g.get(nutrient) is some(listed) {
    result == listed * @weight() / (100 * one)
  }

  @food.amount_in(@weight(), nutrient)
}

// How much of the ingredient's `amount` of a nutrient would go if all of its fat were drained.
fn Ingredient.carried_by_fat(self, nutrient: Nutrient, amount: Micros) -> Micros {
  claim result <= amount

  if @fat() == 0 { return 0 }
  if @lean() == 0 { return amount }
  match nutrient {
    :fat | :saturated_fat => amount
    :energy => min(amount, @fat() * kcal_in_a_gram_of_fat)
    else => 0
  }
}

// Fat is weighed apart from the rest, since it can be drained by itself.
pub data Portion { ingredient: Ingredient, fat: Micros, lean: Micros }
  where fat <= ingredient.fat() and lean <= ingredient.lean()

pub fn Portion.all_of(ingredient: Ingredient) -> Portion {
  claim identical(result.ingredient, ingredient) and result.weight() == ingredient.weight()

  Portion { ingredient, fat: ingredient.fat(), lean: ingredient.lean() }
}

pub fn Portion.weight(self) -> Micros { @fat + @lean }

pub fn Portion.without(self, taken: Portion) -> Portion {
  require taken.fat <= @fat and taken.lean <= @lean

  Portion { ..self, fat: @fat - taken.fat, lean: @lean - taken.lean }
}

pub fn Portion.amount(self, nutrient: Nutrient) -> Micros? {
  claim (result is none) == not @ingredient.food.per_100_g.has(nutrient)
  claim (result else 0) <= (@ingredient.amount(nutrient) else 0)
  claim if @weight() == @ingredient.weight() { result == @ingredient.amount(nutrient) }
  claim if @weight() == 0 { (result else 0) == 0 }
  claim if result is some(amount) {
    amount == in_fat_of(self, nutrient) + in_lean_of(self, nutrient)
  }

  in_all = try @ingredient.amount(nutrient)
  in_fat = @ingredient.carried_by_fat(nutrient, in_all)
  share(in_fat, @fat, @ingredient.fat()) + share(in_all - in_fat, @lean, @ingredient.lean())
}

// README's rule for what drained fat carries off. It's written apart from `carried_by_fat`, with
// its own 9, so that one slip can't change both.
spec fn in_all_fat(ingredient: Ingredient, nutrient: Nutrient) -> Int {
  brought = ingredient.amount(nutrient) else 0
  if ingredient.fat() == 0 { return 0 }
  if ingredient.fat() == ingredient.weight() or nutrient is :fat | :saturated_fat { return brought }
  if nutrient == :energy { min(9 * ingredient.fat(), brought) } else { 0 }
}

spec fn in_fat_of(portion: Portion, nutrient: Nutrient) -> Int {
  if portion.fat == 0 { return 0 }
  in_all_fat(portion.ingredient, nutrient) * portion.fat / portion.ingredient.fat()
}

spec fn in_lean_of(portion: Portion, nutrient: Nutrient) -> Int {
  if portion.lean == 0 { return 0 }
  whole = portion.ingredient
  ((whole.amount(nutrient) else 0) - in_all_fat(whole, nutrient)) * portion.lean / whole.lean()
}

// An ingredient is a measure of one food. A portion is some of an ingredient, such as what's poured
// away or what's left.
import ./food { Food, Nutrient, Weight }
import ./measure { Measure }
import ./micros { Micros, share }

const kcal_in_a_gram_of_fat = 9

// It has its own copy of its food, so that a recipe can be checked without the ingredient table.
pub data Ingredient { key id: Int, food: Food, measure: Measure }
  where measure.weigh(food) is not none

pub fn Ingredient.weight(self) -> Weight {
  @measure.weigh(@food) else panic("an ingredient can always be weighed")
}

// The weight of its fat. If that's unknown, none of it can be drained.
pub fn Ingredient.fat(self) -> Micros {
  claim result <= @weight()

  @food.amount_in(@weight(), :fat) else 0
}

// The weight of everything in it but fat, including its water.
pub fn Ingredient.lean(self) -> Micros { @weight() - @fat() }

pub fn Ingredient.amount(self, nutrient: Nutrient) -> Micros? {
  @food.amount_in(@weight(), nutrient)
}

// How much of the ingredient's `amount` of a nutrient would go if all of its fat were drained.
fn Ingredient.carried_by_fat(self, nutrient: Nutrient, amount: Micros) -> Micros {
  claim result <= amount

  if @fat() == 0 { return 0 }
  if @lean() == 0 { return amount }
  match nutrient {
    :fat | :saturated_fat => amount
    :energy => min(amount, @fat() * kcal_in_a_gram_of_fat)
    else => 0
  }
}

// Fat is weighed apart from the rest, since it can be drained by itself.
pub data Portion { ingredient: Ingredient, fat: Micros, lean: Micros }
  where fat <= ingredient.fat() and lean <= ingredient.lean()

pub fn Portion.all_of(ingredient: Ingredient) -> Portion {
  claim identical(result.ingredient, ingredient) and result.weight() == ingredient.weight()

  Portion { ingredient, fat: ingredient.fat(), lean: ingredient.lean() }
}

pub fn Portion.weight(self) -> Micros { @fat + @lean }

pub fn Portion.without(self, taken: Portion) -> Portion {
  require taken.fat <= @fat and taken.lean <= @lean

  Portion { ..self, fat: @fat - taken.fat, lean: @lean - taken.lean }
}

pub fn Portion.amount(self, nutrient: Nutrient) -> Micros? {
  claim (result is none) == not @ingredient.food.per_100_g.has(nutrient)
  claim (result else 0) <= (@ingredient.amount(nutrient) else 0)
  claim if @weight() == @ingredient.weight() { result == @ingredient.amount(nutrient) }
  claim if @weight() == 0 { (result else 0) == 0 }

  in_all = try @ingredient.amount(nutrient)
  in_fat = @ingredient.carried_by_fat(nutrient, in_all)
  share(in_fat, @fat, @ingredient.fat()) + share(in_all - in_fat, @lean, @ingredient.lean())
}

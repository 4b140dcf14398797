// What a cook would expect of a partial discard, whatever rule `Portion.amount` follows.
part of ingredient

pub proof fn discarding_more_never_adds_a_nutrient(
  more: Portion,
  less: Portion,
  nutrient: Nutrient,
) {
  require identical(more.ingredient, less.ingredient)
  require less.fat <= more.fat and less.lean <= more.lean
  claim (less.amount(nutrient) else 0) <= (more.amount(nutrient) else 0)

  // Neither the fat's part nor the lean's can grow.
  spec whole = more.ingredient
  spec in_fat = in_all_fat(whole, nutrient)
  spec in_lean = (whole.amount(nutrient) else 0) - in_fat
  a_smaller_part_gets_no_more(in_fat, less.fat, more.fat, whole.fat())
  a_smaller_part_gets_no_more(in_lean, less.lean, more.lean, whole.lean())
}

pub proof fn the_fat_figure_is_the_fat_that_is_left(portion: Portion) {
  claim (portion.amount(:fat) else 0) == portion.fat
}

// Butter has 8.8 kcal for each gram of its fat, so each gram that's drained takes at least 8.
pub proof fn drained_fat_takes_its_calories(drained: Portion, kcal_a_gram: Int) {
  spec whole = drained.ingredient
  spec brought = whole.amount(:energy) else 0

  require 0 <= kcal_a_gram <= 9 and kcal_a_gram * whole.fat() <= brought

  claim brought - (drained.amount(:energy) else 0) >= kcal_a_gram * (whole.fat() - drained.fat)

  if whole.fat() > 0 {
    the_rest_keeps_its_rate(in_all_fat(whole, :energy), drained.fat, whole.fat(), kcal_a_gram)
  }
}

// A third of an ingredient has a third of each nutrient, less under two millionths for rounding.
pub proof fn an_even_share_has_that_share_of_everything(portion: Portion, nutrient: Nutrient) {
  spec whole = portion.ingredient

  require portion.fat * whole.lean() == portion.lean * whole.fat()

  spec fair = (whole.amount(nutrient) else 0) * portion.weight() / whole.weight()
  claim fair - 1 <= (portion.amount(nutrient) else 0) <= fair

  spec in_fat = in_all_fat(whole, nutrient)
  spec in_lean = (whole.amount(nutrient) else 0) - in_fat
  if whole.fat() > 0 {
    equal_ratios(in_fat, portion.fat, whole.fat(), portion.weight(), whole.weight())
  }

  if whole.lean() > 0 {
    equal_ratios(in_lean, portion.lean, whole.lean(), portion.weight(), whole.weight())
  }

  rounding_twice(in_fat, in_lean, portion.weight(), whole.weight())
}

proof fn a_smaller_part_gets_no_more(amount: Int, smaller: Int, larger: Int, whole: Int) {
  require amount >= 0 and 0 <= smaller <= larger
  claim if whole > 0 { amount * smaller / whole <= amount * larger / whole }
}

proof fn the_rest_keeps_its_rate(amount: Int, part: Int, whole: Int, rate: Int) {
  require 0 <= part <= whole and whole > 0 and 0 <= rate and rate * whole <= amount
  claim amount - amount * part / whole >= rate * (whole - part)
}

proof fn equal_ratios(amount: Int, a: Int, b: Int, c: Int, d: Int) {
  require amount >= 0 and a >= 0 and c >= 0 and b > 0 and d > 0 and a * d == c * b
  claim amount * a / b == amount * c / d

  spec rounded = amount * a / b
  prove rounded * b * d <= amount * a * d < (rounded + 1) * b * d
}

proof fn rounding_twice(a: Int, b: Int, part: Int, whole: Int) {
  require a >= 0 and b >= 0 and part >= 0 and whole > 0

  spec once = (a + b) * part / whole
  claim once - 1 <= a * part / whole + b * part / whole <= once
}

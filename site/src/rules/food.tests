import ./fixtures { beef, figures, soy }

expect beef.amount_in(250 * one, :energy) == 650 * one

test "a nutrient that's missing isn't zero" {
  expect soy.amount_in(one, :fat) == 0
  expect soy.amount_in(one, :fiber) is none
  expect soy.missing() == [:saturated_fat, :carbohydrate, :fiber, :sugars]
}

test "figures that no food could have are found" {
  expect find_flaw(beef.per_100_g) is none
  expect find_flaw(figures([(:energy, 951)])) == :too_much(:energy)
  expect find_flaw(figures([(:fat, 5), (:saturated_fat, 6)])) == :exceeds(:saturated_fat, :fat)
  expect find_flaw(figures([(:sugars, 6), (:carbohydrate, 5)])) == :exceeds(:sugars, :carbohydrate)
  expect find_flaw(figures([(:fat, 40), (:carbohydrate, 40), (:protein, 26)])) == :outweighs_itself
}

test "a European label's fiber, and a part whose whole is unknown, are accepted" {
  expect find_flaw(figures([(:carbohydrate, 8), (:fiber, 34)])) is none
  expect find_flaw(figures([(:saturated_fat, 6)])) is none
}

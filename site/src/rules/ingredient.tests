import ./fixtures { beef, butter, garlic, grams_of, oil }
import ./micros { one }

test "draining fat takes its calories and its saturated fat, and leaves the protein and the salt" {
  drained = Portion { ingredient: grams_of(beef, 500), fat: 40 * one, lean: 400 * one }
  expect drained.amount(:energy) == (1300 - 60 * 9) * one
  expect drained.amount(:fat) == 40 * one
  expect drained.amount(:saturated_fat) == 16 * one
  expect drained.amount(:protein) == 100 * one
  expect drained.amount(:sodium) == 300 * one
  expect drained.amount(:fiber) is none
}

test "half of an oil has half of everything, though it has under 9 kcal a gram" {
  half = Portion { ingredient: grams_of(oil, 100), fat: 50 * one, lean: 0 }
  expect half.amount(:energy) == 440 * one
  expect half.amount(:sodium) == one
}

test "a food whose fat is unknown is divided by its weight" {
  third = Portion { ingredient: grams_of(garlic, 30), fat: 0, lean: 10 * one }
  expect third.amount(:energy) == 15 * one
}

test "fat drained from butter takes its calories, though it has under 9 for each gram" {
  stick = grams_of(butter, 100)
  drained = Portion { ingredient: stick, fat: 60 * one, lean: 20 * one }
  expect drained.amount(:energy) == 525 * one and drained.amount(:sodium) == 600 * one
  expect Portion { ingredient: stick, fat: 20 * one, lean: 0 }.amount(:energy) == 175 * one
  expect Portion { ingredient: stick, fat: 0, lean: 20 * one }.amount(:energy) == 0
}

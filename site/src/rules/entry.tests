import ../samples/foods

fn best(typed: Str) -> Text? {
  entry = Entry.read(typed)
  found = entry.matches(foods.all)
  food = try found.first()
  "{(try entry.measure_for(food)).text(food)} {food.name}"
}

test "a line is read with its quantity and its unit" {
  expect best("2 tbsp olive oil") == "2 tbsp Olive oil"
  expect best("1 1/2 Cups of flour") == "1½ cups Flour, all-purpose"
  expect best("200g onions") == "200 g Onion"
  expect best("½ tsp. salt") == "½ tsp Salt"
  expect best("2 lbs beef, ground") == "2 lb Ground beef, 20% fat"
  expect best("4 cloves garlic") == "4 cloves Garlic"
}

expect best("2 tbsp butter") == "2 tbsp Butter, unsalted"

test "what's left out of a line is filled in" {
  expect best(each("3 eggs", "3 large eggs")) == "3 whole Egg, large"
  expect best("2 tomatoes") == "2 whole Tomato"
  expect best("sugar") == "100 g Sugar"
  expect best("250 salmon") == "250 g Salmon"
}

expect best(each("2 slices onion", "1 cup salmon", "0 eggs", "500 kg salt", "unobtainium")) is none

expect read_weight(each("850", "850 g", "0.85kg")) == 850 * one
expect read_weight("2 lb") == 907_200_000
expect read_weight(each("", "g", "2 cups", "1 lb 4 oz")) is none

test "any text can be typed" (typed: Text) { _ = best(typed) }

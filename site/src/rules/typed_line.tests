import ../samples/foods
import ./food_search { matches }

fn best(typed: Str) -> Text? {
  entry = read(typed)
  found = matches(entry.words, foods.all)
  food = try found.first()
  "{(try measure_for(entry, food)).text(food.piece)} {food.name}"
}

test "a line is read with its quantity and its unit" {
  expect best("2 tbsp olive oil") == "2 tbsp Olive oil"
  expect best("1 1/2 Cups of flour") == "1½ cups Flour, all-purpose"
  expect best("200g onions") == "200 g Onion"
  expect best("½ tsp. salt") == "½ tsp Salt"
  expect best("2 lbs beef, ground") == "2 lb Ground beef, 20% fat"
  expect best("4 cloves garlic") == "4 cloves Garlic"
}

expect best("2 tbsp butter") == "2 tbsp Butter, unsalted"

test "a field reads the numbers that would make a pasted line wait" {
  expect best("3. onion") == "3 whole Onion" and best("3/2 cups flour") == best("1½ cups flour")
}

test "a liter is 1,000 ml" {
  expect best("1{each("l", " L", " liter", " litre of")} milk") == "1000 ml Milk, whole"
  expect best("1½ {each("liters", "litres", "l.")} water") == "1500 ml Water"
  expect best("999999999 999999999/1 l water") is none
}

test "what's left out of a line is filled in" {
  expect best(each("3 eggs", "3 large eggs")) == "3 whole Egg, large"
  expect best("2 tomatoes") == "2 whole Tomato"
  expect best("sugar") == "100 g Sugar"
  expect best("250 salmon") == "250 g Salmon"
  expect best(each("250 all purpose fl", "250 all-purpose", "250 flo"))
    == "250 g Flour, all-purpose"
}

expect best(each("2 slices onion", "1 cup salmon", "0 eggs", "500 kg salt", "unobtainium")) is none

test "any text can be typed" (typed: Text) { _ = best(typed) }

// What follows the number is a unit, "of" or a word of the name. Anything else may be a unit that
// the page doesn't know, and only a part of the name would let such a line find the food.
test "no word after the number is ignored" {
  food = foods.all[each(0..foods.all.size)]
  words = food.name.lower_ascii().replace(",", "").replace("-", " ").words().list()
  for word in words.filter(it => not it[0].is_digit()) {
    for typed in parts_of(word) {
      line = read("2 {typed} {food.name}")
      if line.unit is not none or typed == "of" { continue }
      expect (measure_for(line, food) is not none) == words.any(it => is_same_word(typed, it))
    }
  }
}

fn parts_of(word: Str) -> List<Text> {
  var parts = List<Text>()
  for from in 0..word.size {
    for to in from + 1..=word.size { parts.push(word[from..to]) }
  }

  parts
}

fn is_same_word(typed: Str, word: Str) -> Bool {
  ending = if word.ends_with("oes") { "es" } else if word.ends_with("ss") { "" } else { "s" }
  word == typed or word == "{typed}{ending}"
}

test "every food is found by its whole name, with a number before it or without" {
  for food in foods.all + [Food { id: 0, name: "2% milk (organic)", per_100_g: Map() }] {
    (alone, counted) = (read(food.name), read("2 g {food.name}"))
    expect (alone.quantity, matches(alone.words, [food])) == (none, [food])
    expect measure_for(counted, food)?.text(food.piece) == "2 g"
      and matches(counted.words, [food]) == [food]
  }
}

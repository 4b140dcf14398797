import ../samples/foods
import ./micros { grams_text }

fn outcomes(pasted: Str) -> List<Text> {
  read_list(pasted, foods.all, []).map(line => match line {
    :counted(it) => "{it.food.name} {grams_text(it.weight())}"
    :heading(it) => "heading {it.text}"
    :waiting(it) => "waiting {it.text}"
  })
}

const counted: List<(Text, Text)> = [
  ("2 tomatoes", "Tomato 246 g"),
  ("1 sweet potato", "Sweet potato 130 g"),
  ("2 celery stalks", "Celery 80 g"),
  ("1 cup whole milk", "Milk, whole 244 g"),
  ("2 small eggs", "Egg, large 100 g"),
  ("1 liter water", "Water 1,000 g"),
  ("1 tsp freshly ground black pepper", "Black pepper 2.3 g"),
  ("100 kg potatoes", "Potato 100,000 g"),
  ("2 eggs:", "Egg, large 100 g"),
  ("3 onions", "Onion 330 g"),
  ("350g pasta", "Pasta, dry 350 g"),
  ("1 1/2 cups sugar", "Sugar 300 g"),
  ("1½ cups sugar", "Sugar 300 g"),
  ("1,000 g flour", "Flour, all-purpose 1,000 g"),
  ("1.250 kg potatoes", "Potato 1,250 g"),
  ("1.500 l water", "Water 1,500 g"),
  ("2.5 g salt", "Salt 2.5 g"),
  ("2 tbsp. honey", "Honey 42.4 g"),
  // README.md gives these three as limits.
  ("3 L eggs", "Egg, large 3,081 g"),
  ("500 g fresh pasta", "Pasta, dry 500 g"),
  ("1 lb kidney beans", "Kidney beans, canned and drained 454 g"),
]

const waiting: List<(Text, Reason)> = [
  ("2 salmon", :unweighable(["Salmon"])),
  ("2 garlic", :unweighable(["Garlic"])),
  ("1/2 tsp pepper", :no_food),
  ("1 cup peanuts", :no_food),
  ("2 cups cooked rice", :no_food),
  ("400 g tomatoes", :several_foods(["Tomato", "Tomatoes, canned"])),
  ("1 (28 oz) can tomatoes", :no_food),
  ("2-3 tbsp honey", :no_amount),
  ("1 lb 4 oz pork belly", :no_food),
  ("Salt, to taste", :no_amount),
  ("200 kg potatoes", :unweighable(["Potato"])),
  ("Salt", :no_amount),
  ("2-3 eggs", :no_amount),
  ("1-½ onions", :no_amount),
  ("0 eggs", :unweighable(["Egg, large"])),
  ("2 onion slices", :unweighable(["Onion"])),
  ("2 14-oz cans:", :no_amount),
  ("100 g", :no_food),
  ("5# potatoes", :no_amount),
  ("3. Onion", :no_amount),
  ("3. Onion:", :no_amount),
  ("11/2 cups sugar", :no_amount),
  ("1.000 g flour", :no_amount),
]

test "a line that one food fits is counted" {
  for (text, outcome) in counted { expect outcomes(text) == [outcome] }
}

test "any other line waits as it was pasted, with its reason" {
  for (text, reason) in waiting {
    expect read_list(text, foods.all, []) == [:waiting(Waiting { id: 1, text, reason })]
  }
}

test "a food's whole name is never counted as another food" {
  for food in foods.all {
    expected = if food.name == "Tomato" { "waiting 5 g Tomato" } else { "{food.name} 5 g" }
    expect outcomes("5 g {food.name}") == [expected]
  }
}

type Kind = counts | waits | heads | blank

test "no line is lost, whatever bullets and spaces are around it" (lines: List<(Kind, u8, u8)>) {
  bullets = ["", "- ", "*", " • ", "\t-\u{a0}"]
  endings = ["\n", "\r\n", " \u{a0}\n"]
  var pasted = "", expected = List<Text>()
  for (kind, pick, style) in lines {
    (good, bad) = (counted[Int(pick) % counted.size], waiting[Int(pick) % waiting.size].0)
    (text, outcome) = match kind {
      :counts => good
      :waits => (bad, "waiting {bad}")
      :heads => ("Part {pick}:", "heading Part {pick}:")
      :blank => (Text(""), Text(""))
    }

    pasted.add("{bullets[Int(style) % 5]}{text}{endings[Int(style) % 3]}")
    if kind != :blank { expected.push(outcome) }
  }

  if expected.size > 100 {
    expect outcomes(pasted) fails :too_many(_)
  } else {
    expect outcomes(pasted) == expected
  }
}

test "a list can have 100 lines of 200 characters, and no more" {
  longest = "é".repeat(200)
  expect outcomes("• {longest}\n\n".repeat(100)).size == 100
  expect outcomes("Sauce:\n".repeat(101)) fails :too_many(101)
  expect outcomes("2 eggs\n{longest}é") fails :too_long(_)
}

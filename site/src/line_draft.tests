import ./rules/measure { Measure }
import ./samples/foods

test "rewording a line changes nothing else in it" (at: u8, millionths: u32, unit: Unit) {
  food = foods.all[Int(at) % foods.all.size]
  measure = Measure { quantity: each(Int(millionths) + 1, 333_333, 2 * one), unit }
  if measure.weigh(food) is none { return }
  line = Ingredient { id: 7, food, measure }
  expect LineDraft.of(line).finish(7, foods.all) == line
  expect LineDraft { ..LineDraft.of(line), words: " of the best " }.finish(7, foods.all)
    == Ingredient { ..line, words: "of the best" }
  expect LineDraft.of(line).printed() == recipe_text.ingredient_line(line)
}

fn mistake_in(draft: LineDraft) -> Text {
  _ = draft.finish(1, foods.all) catch mistake { return mistake.message }
  ""
}

test "each thing that stops a line from being counted is explained" {
  garlic = LineDraft { amount: "3", unit: :piece(:clove), food: foods.named("Garlic"), words: "" }
  expect mistake_in(garlic) == ""
  expect mistake_in(LineDraft { ..garlic, food: none }) == "Choose the food to count it as."
  expect mistake_in(LineDraft { ..garlic, amount: each("", "2-3") }).starts_with("Give the amount")
  expect mistake_in(LineDraft { ..garlic, amount: each("0", "40000") }).ends_with("100 kg.")
  expect mistake_in(LineDraft { ..garlic, food: foods.named("Onion") })
    == "The table can't weigh Onion in “cloves”. Choose another unit."
}

fn known(text: Str) -> Text {
  draft = LineDraft.read(text, foods.all)
  "{draft.amount}|{draft.unit.label()}|{draft.food?.name else ""}|{draft.words}"
}

test "a waiting line's draft has what's known, and guesses nothing" {
  expect known("1/2 tsp pepper") == "½|tsp||pepper"
  expect known("2 salmon") == "2|whole|Salmon|salmon"
  expect known("1.5 kg tomatoes") == "1.5|kg||tomatoes"
  expect known("2-3 tbsp honey") == "|tbsp|Honey|honey"
  expect known("Salt, to taste") == "|whole||Salt, to taste"
}

const unit_spellings: List<Text> = [
  "g", "gram", "Grams", "kg", "kilos", "kilogram", "oz", "OZ.", "ounces", "lb", "lbs", "pound",
  "tsp", "teaspoons", "Tbsp", "tablespoon", "cup", "cups", "ml", "mL", "l", "L", "liters", "litre",
]

// Most of these start as a unit does, and the pieces are neither weights nor volumes.
const other_words: List<Text> = [
  "inch", "% fat", "large", "garlic", "cupcakes", "légumes", "cans", "slices", "pints", "cm",
]

// The copied text's line for two eggs that have these words.
fn copied_with(words: Str) -> Text {
  draft = LineDraft { amount: "2", unit: :piece(:whole), food: foods.named("Egg, large"), words }
  var recipe = Recipe.blank(1)
  recipe.apply(:put_ingredient(draft.finish(1, foods.all)))
  recipe_text.whole(recipe).lines()[4]
}

fn expect_second_amount(words: Str, is_there: Bool) {
  expect LineDraft.read("2 {words}", foods.all).amount == if is_there { "" } else { "2" }
  expect copied_with(words) == "- 2 {words}{if is_there { " (counted as 100 g)" } else { "" }}"
}

test "any weight or volume in the words blanks the amount, and is copied with what's counted" (
  whole: u16,
  form: u8,
  at: u8,
) {
  number = ["{whole}", "{whole}.5", "{whole} 1/2", "{whole}½", "¾", "⅜"][Int(form) % 6]
  word = (unit_spellings + other_words)[Int(at) % (unit_spellings.size + other_words.size)]
  for joint in ["", " ", "\u{a0}", "-", "\u{2011}"] {
    for (before, after) in [("eggs, ", ""), ("(", ") eggs"), ("eggs/", ", or 3"), ("x", " eggs")] {
      expect_second_amount("{before}{number}{joint}{word}{after}", unit_spellings.has(word))
    }
  }
}

test "a dozen is a second amount, and a unit with no number before it isn't" {
  for words in ["dozen eggs", "eggs, half a Dozen", "half-dozen eggs", "eggs (1lb4oz)"] {
    expect_second_amount(words, true)
  }

  for words in ["eggs", "eggs, one cup", "eggs, 3 to a cup", "eggs, size 3, g", "eggs, cup 3"] {
    expect_second_amount(words, false)
  }
}

import ./rules/measure { Measure }
import ./samples/foods

test "rewording a line changes nothing else in it" (at: u8, millionths: u32, unit: Unit) {
  food = foods.all[Int(at) % foods.all.size]
  measure = Measure { quantity: each(Int(millionths) + 1, 333_333, 2 * one), unit }
  if measure.weigh(food) is none { return }
  line = Ingredient { id: 7, food, measure }
  expect LineDraft.of(line).finish(7, foods.all) == line
  expect LineDraft { ..LineDraft.of(line), words: " of the best " }.finish(7, foods.all)
    == Ingredient { ..line, words: "of the best" }
  expect LineDraft.of(line).printed() == recipe_text.ingredient_line(measure, food, none)
}

fn mistake_in(draft: LineDraft) -> Text {
  _ = draft.finish(1, foods.all) catch mistake { return mistake.message }
  ""
}

test "each thing that stops a line from being counted is explained" {
  garlic = LineDraft { amount: "3", unit: :piece(:clove), food: foods.named("Garlic"), words: "" }
  expect mistake_in(garlic) == ""
  expect mistake_in(LineDraft { ..garlic, food: none }) == "Choose the food to count it as."
  expect mistake_in(LineDraft { ..garlic, amount: each("", "2-3") }).starts_with("Give the amount")
  expect mistake_in(LineDraft { ..garlic, amount: each("0", "40000") }).ends_with("100 kg.")
  expect mistake_in(LineDraft { ..garlic, food: foods.named("Onion") })
    == "The table can't weigh Onion in “cloves”. Choose another unit."
}

fn known(text: Str) -> Text {
  draft = LineDraft.read(text, foods.all)
  "{draft.amount}|{draft.unit.label()}|{draft.food?.name else ""}|{draft.words}"
}

test "a waiting line's draft has what's known, and guesses nothing" {
  expect known("1/2 tsp pepper") == "½|tsp||pepper"
  expect known("2 salmon") == "2|whole|Salmon|salmon"
  expect known("1.5 kg tomatoes") == "1.5|kg||tomatoes"
  expect known("2-3 tbsp honey") == "|tbsp|Honey|honey"
  expect known("Salt, to taste") == "|whole||Salt, to taste"
}

import ./samples/foods

fn granola(amounts: [Str], basis: Str = "100") -> FoodDraft {
  var draft = FoodDraft { ..FoodDraft.named(" Granola "), basis }
  for i, amount in amounts { draft.amounts[i] = amount }
  draft
}

fn mistake_in(draft: FoodDraft) -> Text {
  _ = draft.finish(foods.all) catch mistake { return mistake.message }
  ""
}

test "opening a food and saving it changes nothing" {
  for sample in foods.all { expect FoodDraft.of(sample).finish(foods.all) == sample }
}

test "a packet's serving is scaled to 100 g, and a blank stays unknown while a 0 is zero" {
  made = granola(["180", "", "0"], basis: "40").finish(foods.all)
  expect (made.id, made.name) == (91, "Granola")
  expect made.per_100_g.get(:energy) == 450 * one
  expect not made.knows(:fat) and made.per_100_g.get(:saturated_fat) == 0
}

test "each mistake is explained" {
  expect mistake_in(FoodDraft.named(" ")) == "Give the ingredient a name."
  expect mistake_in(FoodDraft.named("honey")).contains("already has")
  expect mistake_in(granola(["1", "-2"])) == "Give a number for fat, or leave it blank."
  expect mistake_in(granola(["1", "2", "3"])) == "There can't be more saturated fat than fat."
  expect mistake_in(granola(["1800"])) == "No food has over 950 kcal in 100 g. Check the calories."
  expect mistake_in(granola(["999999999"], basis: "0.000001")).contains("Check the calories.")
  expect mistake_in(granola([], basis: "0")).starts_with("The weight that the figures are for")
  expect mistake_in(FoodDraft { ..granola([]), cup_weight: "x" }).starts_with("A cup's weight")
}

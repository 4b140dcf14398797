test "every sample food is possible, and its calories are near those of its nutrients" {
  expect all.size == 90
  for sample in all {
    expect food.find_flaw(sample.per_100_g) is none

    // Alcohol has calories of its own, and much of baking powder's carbohydrate isn't digested.
    if sample.name is "Mirin" | "Wine, red" | "Baking powder" { continue }
    [energy, fat, _, carbohydrate, fiber, _, protein, _] =
      listed(sample) else panic("there are eight")
    estimate = 9.0 * fat + 4.0 * (carbohydrate + protein) - 2.0 * fiber
    expect (energy - estimate).abs() <= 18.0 + energy / 10.0
  }
}

fn listed(sample: Food) -> List<F64> {
  Nutrient.all.map(nutrient => F64(sample.per_100_g.get(nutrient) else 0) / 1e6)
}

expect named("Mirin").missing() == [:sugars]

expect named("Garlic")
  is Food { piece: :clove, piece_weight: some(3_000_000), cup_weight: some(136_000_000), .. }

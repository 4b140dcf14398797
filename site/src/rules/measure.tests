import ./fixtures { beef, garlic, oil }

fn measure(count: Int, unit: Unit) -> Measure { Measure { quantity: count * one, unit } }

test "each unit has its weight" {
  expect measure(5, :g).weigh(oil) == 5 * one
  expect measure(2, :kg).weigh(oil) == 2000 * one
  expect measure(1, :oz).weigh(oil) == 28_349_523
  expect measure(2, :lb).weigh(oil) == 907_184_740
  expect measure(2, :tsp).weigh(oil) == 9 * one
  expect measure(2, :tbsp).weigh(oil) == 27 * one
  expect measure(2, :cup).weigh(oil) == 432 * one
  expect measure(100, :ml).weigh(oil) == 91_297_861
  expect measure(4, :piece).weigh(garlic) == 12 * one
}

test "a food has only the units that the table can weigh" {
  expect units_for(garlic) == [:g, :kg, :oz, :lb, :piece]
  expect measure(1, each(Unit.cup, Unit.piece)).weigh(beef) is none
}

test "a weight is said in another unit, to three figures" {
  expect Measure.near(907_184_740, :g, oil) == measure(907, :g)
  expect Measure.near(907 * one, :lb, oil) == measure(2, :lb)
  expect Measure.near(27 * one, :cup, oil)?.text(oil.piece) == "⅛ cup"
  expect Measure.near(one, :lb, oil)?.text(oil.piece) == "0.0022 lb"
  expect Measure.near(one, :cup, beef) is none
}

expect measure(101, :kg).weigh(beef) is none

expect measure(4, :piece).text(garlic.piece) == "4 cloves"
expect Measure { quantity: one / 2, unit: :cup }.text(oil.piece) == "½ cup"
expect Measure { quantity: one * 3 / 2, unit: :cup }.text(oil.piece) == "1½ cups"
expect Measure { quantity: one * 3 / 2, unit: :kg }.text(oil.piece) == "1.5 kg"

test "another unit keeps a weight to half a percent and a milligram" (milligrams: u32, unit: Unit) {
  weight = (Int(milligrams) % 90_000_000 + 1) * 1000
  food = Food { ..oil, piece_weight: 3 * one }
  kept = Measure.near(weight, unit, food)?.weigh(food) else 0
  expect (kept - weight).abs() <= weight / 200 + 1000
}

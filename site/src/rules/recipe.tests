import ./fixtures { beef, garlic, grams_of, oil, soy, stir_fry, unsettled }

test "the finished weight tells how much water was lost or taken up" {
  var recipe = stir_fry()
  expect (recipe.weight(), recipe.water_lost()) == (400 * one, 100 * one)
  recipe.weigh(650 * one)
  expect recipe.water_lost() == -150 * one
  recipe.weigh(none)
  expect (recipe.weight(), recipe.water_lost()) == (500 * one, 0)
}

// 2% of 400 g is 8 g, and the dish was weighed with 500 g of beef.
test "a change of exactly 2% of the finished weight isn't flagged, up or down" {
  for (grams, is_flagged) in [(491, true), (492, false), (508, false), (509, true)] {
    var recipe = stir_fry()
    recipe.apply(:put_ingredient(grams_of(beef, grams)))
    expect (recipe.gain_since_weighing(), recipe.is_weight_out_of_date())
      == ((grams - 500) * one, is_flagged)
  }
}

test "an ingredient is changed in its place, and a new one goes last" {
  var recipe = stir_fry()
  recipe.apply(:put_ingredient(grams_of(garlic, 9)))
  recipe.apply(:put_ingredient(grams_of(beef, 300)))
  expect recipe.pot.ingredients().map(it => it.weight() / one) == [300, 40, 120, 9]
}

test "an ingredient can't be cut down or removed if a discard needs it" {
  var recipe = stir_fry()
  expect recipe.apply(:put_ingredient(grams_of(beef, 299))) fails :too_much(_, 59_800_000)
  expect recipe.apply(:remove_line(soy.id)) fails :too_much(_, 40_000_000)
  expect recipe == stir_fry()
}

test "a discard forgets an ingredient that's removed, and goes with its last one" {
  var recipe = stir_fry()
  recipe.apply(:remove_line(oil.id))
  recipe.apply(:remove_line(beef.id))
  expect recipe.pot.discards().map(it => it.sources) == [[soy.id]]
}

test "an ingredient that a new order doesn't name goes last" {
  var recipe = stir_fry()
  recipe.apply(:reorder_lines([soy.id, 99, oil.id]))
  expect recipe.pot.ingredients().map(it => it.id) == [soy.id, oil.id, beef.id]
}

test "headings and waiting lines keep their places, and weigh nothing until they're settled" {
  var recipe = unsettled()
  expect recipe.pot.left == stir_fry().pot.left
  recipe.apply(:put_ingredient(Ingredient { ..grams_of(garlic, 9), id: 12 }))
  expect recipe.pot.lines.map(it => it.id()) == [1, 11, 2, 12, 3]
  expect recipe.pot.ingredients().map(it => it.weight() / one) == [500, 40, 9, 120]
}

test "only a heading can be reworded as one" {
  var recipe = unsettled()
  for id in [1, 12, 99] { recipe.apply(:reword_heading(Heading { id, text: "Sauce" })) }
  expect recipe == unsettled()
  recipe.apply(:reword_heading(Heading { id: 11, text: "Sauce" }))
  expect recipe.pot.lines[1] == :heading(Heading { id: 11, text: "Sauce" })
}

import ./fixtures {
  DrawnDiscard, beef, butter, discard_of, garlic, grams_of, oil, put_discards, soy, stir_fry,
  unsettled,
}

test "the finished weight tells how much water was lost or taken up" {
  var recipe = stir_fry()
  expect (recipe.weight(), recipe.water_lost()) == (400 * one, 100 * one)
  recipe.weigh(650 * one)
  expect recipe.water_lost() == -150 * one
  recipe.weigh(none)
  expect (recipe.weight(), recipe.water_lost()) == (500 * one, 0)
}

// 2% of 400 g is 8 g, and the dish was weighed with 500 g of beef.
test "a change of exactly 2% of the finished weight isn't flagged, up or down" {
  for (grams, is_flagged) in [(491, true), (492, false), (508, false), (509, true)] {
    var recipe = stir_fry()
    recipe.apply(:put_ingredient(grams_of(beef, grams)))
    expect (recipe.gain_since_weighing(), recipe.is_weight_out_of_date())
      == ((grams - 500) * one, is_flagged)
  }
}

test "an ingredient is changed in its place, and a new one goes last" {
  var recipe = stir_fry()
  recipe.apply(:put_ingredient(grams_of(garlic, 9)))
  recipe.apply(:put_ingredient(grams_of(beef, 300)))
  expect recipe.pot.ingredients().map(it => it.weight() / one) == [300, 40, 120, 9]
}

test "an ingredient can't be cut down if a discard needs it" {
  var recipe = stir_fry()
  expect recipe.apply(:put_ingredient(grams_of(beef, 299))) fails :too_much(_, 59_800_000)
  expect recipe == stir_fry()
}

test "a discard that needs more than the others have is cut to what it took from them" {
  var recipe = stir_fry()
  recipe.apply(:remove_line(soy.id))
  expect recipe.pot.discards().map(it => it.amount) == [:weight(25 * one), :weight(60 * one)]
}

// The beef gives 16.666666 g and the oil 33.333333 g.
test "the others' share is rounded down only once, and goes if it's under a tenth of a gram" {
  cases: List<(Int, List<Int>)> = [
    (100 * one, [50 * one]),
    (one / 5, [one / 10]),
    (one / 5 - 1, []),
  ]
  for (asked, kept) in cases {
    ingredients = [grams_of(beef, 100), grams_of(oil, 200), grams_of(soy, 300)]
    discard = discard_of(:everything, [beef, oil, soy], :weight(asked))
    var recipe = Recipe { id: 1, pot: Pot.of(ingredients, [discard]) }
    recipe.apply(:remove_line(soy.id))
    expect recipe.pot.deductions.map(it => it.weight()) == kept
  }
}

test "a discard forgets an ingredient that's removed, and goes with its last one" {
  var recipe = stir_fry()
  recipe.apply(:remove_line(oil.id))
  recipe.apply(:remove_line(beef.id))
  expect recipe.pot.discards().map(it => it.sources) == [[soy.id]]
}

test "an ingredient that a new order doesn't name goes last" {
  var recipe = stir_fry()
  recipe.apply(:reorder_lines([soy.id, 99, oil.id]))
  expect recipe.pot.ingredients().map(it => it.id) == [soy.id, oil.id, beef.id]
}

test "headings and waiting lines keep their places, and weigh nothing until they're settled" {
  var recipe = unsettled()
  expect recipe.pot.left == stir_fry().pot.left
  recipe.apply(:put_ingredient(Ingredient { ..grams_of(garlic, 9), id: 12 }))
  expect recipe.pot.lines.map(it => it.id()) == [1, 11, 2, 12, 3]
  expect recipe.pot.ingredients().map(it => it.weight() / one) == [500, 40, 9, 120]
}

test "only a heading can be reworded as one" {
  var recipe = unsettled()
  for id in [1, 12, 99] { recipe.apply(:reword_heading(Heading { id, text: "Sauce" })) }
  expect recipe == unsettled()
  recipe.apply(:reword_heading(Heading { id: 11, text: "Sauce" }))
  expect recipe.pot.lines[1] == :heading(Heading { id: 11, text: "Sauce" })
}

type Number = Int where 1 <= it <= 1000

type SomeDiscards = List<DrawnDiscard> where it.size <= 8

fn drawn_recipe(sizes: [Number; 4], discards: [DrawnDiscard]) -> Recipe {
  var recipe = Recipe.blank(1)
  foods = [beef, oil, soy, butter]
  for i, food in foods { recipe.apply(:put_ingredient(grams_of(food, 20 + sizes[i]))) }
  put_discards(edit recipe, foods, discards)
  recipe
}

// Each discard rounds each ingredient's share, and its fat, by a few millionths of a gram.
const speck = 100

test "removing an ingredient never makes another lose more, and each discard keeps the rest" (
  sizes: [Number; 4],
  discards: SomeDiscards,
) {
  remove_each_from(drawn_recipe(sizes, discards))
}

// Without the butter, the soy sauce comes last, and so gives the millionth that rounding left over.
test "a removal is refused if rounding leaves a speck too little for a later discard" {
  ingredients = [grams_of(beef, 100), grams_of(oil, 200), grams_of(soy, 300), grams_of(butter, 600)]
  discards = [
    discard_of(:everything, [beef, oil, soy, butter], :weight(200 * one), id: 1),
    discard_of(:everything, [soy], :weight(250 * one), id: 2),
  ]
  var recipe = Recipe { id: 1, pot: Pot.of(ingredients, discards) }
  expect recipe.apply(:remove_line(butter.id)) fails :too_much(_, 249_999_999)
  remove_each_from(recipe)
}

// The percentages leave 42 millionths of a gram of the oil, and the last discard takes none of it.
test "a discard that could reach only a speck of the removed ingredient stays as it is" {
  nearly_all = DrawnDiscard {
    kind: :everything,
    is_spared: [true, false, false, false, false],
    is_percent: true,
    size: 998,
  }

  last = DrawnDiscard { kind: :everything, is_spared: [false; 5], is_percent: false, size: 1 }
  discards = [nearly_all, DrawnDiscard { ..nearly_all, size: 999 }, last]
  remove_each_from(drawn_recipe([1, 1, 1, 1], discards))
}

fn remove_each_from(before: Recipe) {
  for removed in before.pot.ingredients() {
    var after = copy before
    after.apply(:remove_line(removed.id)) catch refusal {
      // Only that rounding can leave too little, for a discard that takes all there is.
      expect refusal is :too_much(discard, there)
        and discard.amount is :weight(grams)
        and grams - there <= speck
      continue
    }

    others = before.pot.left.filter(it => it.ingredient.id != removed.id)
    expect after.pot.ingredients() == others.map(it => it.ingredient)
    for i, now in after.pot.left {
      expect now.fat >= others[i].fat - speck and now.lean >= others[i].lean - speck
    }

    for was in before.pot.deductions {
      now = after.pot.deductions.first_where(it => it.discard.id == was.discard.id)
      rest = was.taken.filter(it => it.ingredient.id != removed.id).sum(it => it.weight())
      if was.discard.sources == [removed.id] {
        expect now is none
      } else if was.discard.amount is :percent(_) or rest == was.weight() {
        expect now?.discard.amount == was.discard.amount
      } else {
        kept = now?.weight() else 0
        expect kept % (one / 10) == 0 and -speck <= rest - kept < one / 10 + speck
      }
    }
  }
}

// The figures on a recipe's nutrition panel.
import ./discard { Discard }
import ./figure { Figure }
import ./food { Food, Nutrient }
import ./ids
import ./line { Line, counted_in }
import ./micros { Micros, one }
import ./pot { Pot }
import ./recipe { Recipe, Weighing }

part proofs/tally

pub table Basis | label: Str    | phrase: Str {
  serving       | "Per serving" | "per serving"
  per_100_g     | "Per 100 g"   | "per 100 g"
  dish          | "Whole dish"  | "in the whole dish"
}

// How much of a nutrient is known to be left. The finished weight has no part in this.
spec fn amount_left(pot: Pot, nutrient: Nutrient) -> Int {
  pot.left.sum(portion => portion.amount(nutrient) else 0)
}

// A dish that weighs under a gram has no figures by weight. Nor has one whose weight is unknown,
// since it wasn't weighed and a line waits.
pub fn tally(recipe: Recipe, nutrient: Nutrient, basis: Basis) -> Figure? {
  spec a_line_waits = any line in recipe.pot.lines { line is :waiting(_) }
  spec has_no_weight = recipe.weight() < one or (a_line_waits and recipe.weighing is none)
  claim (result is none) == (basis == :per_100_g and has_no_weight)

  // Water changes the figures by weight, and never those for a serving or the whole dish.
  spec in_dish = amount_left(recipe.pot, nutrient)
  claim if result is some(figure) {
    figure.total.known() == match basis {
      :serving => in_dish / recipe.servings
      :per_100_g => in_dish * (100 * one) / recipe.weight()
      :dish => in_dish
    }
  }

  // A nutrient that's missing for any ingredient makes the total incomplete. So does a waiting
  // line, and nothing else does.
  spec is_missing = any portion in recipe.pot.left {
    not portion.ingredient.food.per_100_g.has(nutrient)
  }

  claim if result is some(figure) {
    (figure.total is :at_least(_)) == (is_missing or a_line_waits)
      and figure.waiting == recipe.pot.waiting()
  }

  // A ranking is of what's left in the pot, on the same basis as its total.
  claim if result is some(figure) {
    figure.subject == :nutrient(nutrient) and match basis {
      :serving => figure.ranks(recipe.pot.left, 1, recipe.servings)
      :per_100_g => figure.ranks(recipe.pot.left, 100 * one, recipe.weight())
      :dish => figure.ranks(recipe.pot.left, 1, 1)
    }
  }

  (left, waiting) = (recipe.pot.left, recipe.pot.waiting())
  match basis {
    :serving => Figure.of(:nutrient(nutrient), left, whole: recipe.servings, waiting: waiting)
    :per_100_g if recipe.weight() < one => none
    :per_100_g if recipe.weighing is none and recipe.pot.is_waiting() => none
    :per_100_g => Figure.of(
      :nutrient(nutrient),
      left,
      part: 100 * one,
      whole: recipe.weight(),
      waiting: waiting,
    )
    :dish => Figure.of(:nutrient(nutrient), left, waiting: waiting)
  }
}

// Two dishes from the same pot have the same calories, however far each was cooked down.
pub proof fn water_never_changes_the_calories(wet: Recipe, dry: Recipe) {
  require identical(wet.pot, dry.pot)
  claim tally(wet, :energy, :dish)?.total == tally(dry, :energy, :dish)?.total
}

// Entering, confirming or clearing a finished weight changes only the figures by weight.
pub proof fn a_weighing_changes_no_other_figure(
  recipe: Recipe,
  weighing: Weighing?,
  nutrient: Nutrient,
  basis: Basis,
) {
  require basis != :per_100_g
  claim tally(Recipe { ..recipe, weighing }, nutrient, basis)?.total
    == tally(recipe, nutrient, basis)?.total
}

// The dish would weigh at least this much with all of its water gone.
pub fn dry_weight(recipe: Recipe) -> Micros {
  solids = [Nutrient.fat, :carbohydrate, :protein]
  solids.sum(solid => Figure.of(:nutrient(solid), recipe.pot.left).total.known())
}

// Such a finished weight is a slip, or was entered before the ingredients were changed.
pub fn is_too_light(recipe: Recipe) -> Bool {
  recipe.weight() < recipe.uncooked_weight() and recipe.weight() < dry_weight(recipe)
}

// The recipe's foods that are missing any nutrient, each once.
pub fn foods_with_gaps(recipe: Recipe) -> List<Food> {
  claim every ingredient in recipe.pot.ingredients() {
    ingredient.food.missing().is_empty() or result.any(it => it.id == ingredient.food.id)
  }

  claim every named in result {
    not named.missing().is_empty() and recipe.pot.ingredients().any(it => identical(it.food, named))
  }

  var found = List<Food>()
  for ingredient in recipe.pot.ingredients() {
    if not ingredient.food.missing().is_empty() {
      ids.put(edit found, ingredient.food, it => it.id)
    }
  }

  found
}

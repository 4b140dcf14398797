// Foods and recipes with round figures, so that the tests' answers can be worked out by hand.
import ./discard { Amount, Discard, Kind }
import ./food { Food, Nutrient, Per100g }
import ./ingredient { Ingredient }
import ./line { Heading, Line, Waiting }
import ./measure { Measure }
import ./micros { one }
import ./pot { Pot }
import ./recipe { Recipe, Weighing }

pub fn figures(whole_units: [(Nutrient, Int)]) -> Map<Nutrient, Per100g> {
  var per_100_g = Map<Nutrient, Per100g>()
  for (nutrient, amount) in whole_units { per_100_g[nutrient] = amount * one }
  per_100_g
}

pub const beef = Food {
  id: 1,
  name: "Beef",
  per_100_g: figures([
    (:energy, 260), (:fat, 20), (:saturated_fat, 8), (:protein, 20), (:sodium, 60),
  ]),
}

pub const oil = Food {
  id: 2,
  name: "Oil",
  per_100_g: figures([
    (:energy, 880), (:fat, 100), (:saturated_fat, 10), (:protein, 0), (:sodium, 2),
  ]),
  cup_weight: 216 * one,
}

pub const soy = Food {
  id: 3,
  name: "Soy sauce",
  per_100_g: figures([(:energy, 50), (:fat, 0), (:protein, 8), (:sodium, 5000)]),
}

pub const garlic = Food {
  id: 4,
  name: "Garlic",
  per_100_g: figures([(:energy, 150)]),
  piece: :clove,
  piece_weight: 3 * one,
}

pub const butter = Food {
  id: 5,
  name: "Butter",
  per_100_g: figures([
    (:energy, 700), (:fat, 80), (:saturated_fat, 50), (:protein, 1), (:sodium, 600),
  ]),
}

// The ingredient has its food's id.
pub fn grams_of(food: Food, grams: Int) -> Ingredient {
  Ingredient { id: food.id, food, measure: Measure { quantity: grams * one, unit: :g } }
}

pub fn discard_of(kind: Kind, sources: [Food], amount: Amount, id: Int = 90) -> Discard {
  Discard { id, label: "Drained", kind, sources: sources.map(it => it.id), amount }
}

// 660 g and 1,712 kcal go in. The marinade takes 25 g of oil and 75 g of soy sauce, which have
// 257.5 kcal, and the fat takes 540 kcal. That leaves 500 g and 914.5 kcal.
pub fn stir_fry() -> Recipe {
  ingredients = [grams_of(beef, 500), grams_of(oil, 40), grams_of(soy, 120)]
  marinade = discard_of(:everything, [oil, soy], :weight(100 * one), id: 1)
  fat = discard_of(:fat, [beef], :weight(60 * one), id: 2)
  Recipe {
    id: 1,
    title: "Stir-fry",
    servings: 5,
    pot: Pot.of(ingredients, [marinade, fat]),
    weighing: Weighing { finished: 400 * one, uncooked: 500 * one },
  }
}

pub const heading = Line.heading(Heading { id: 11, text: "For the sauce:" })
pub const hoisin = Line.waiting(Waiting { id: 12, text: "1 tbsp hoisin", reason: :no_food })

// The stir-fry, with a heading above its oil and a waiting line below.
pub fn unsettled() -> Recipe {
  var recipe = stir_fry()
  recipe.apply(:add_lines([heading, hoisin]))
  recipe.apply(:reorder_lines([1, 11, 2, 12, 3]))
  recipe
}

type DrawnSize = Int where 1 <= it <= 1000

// A discard for a test to draw, from any of up to five foods. Its size is in tenths of a percent,
// or else in quarters of a gram.
pub data DrawnDiscard { kind: Kind, is_spared: [Bool; 5], is_percent: Bool, size: DrawnSize }

// Puts in those of the discards that the page would accept.
pub fn put_discards(edit recipe: Recipe, foods: [Food], discards: [DrawnDiscard]) {
  for id, drawn in discards {
    var sources = List<Food>()
    for i, food in foods {
      if not drawn.is_spared[i] { sources.push(food) }
    }

    if sources.is_empty() { continue }
    amount: Amount = if drawn.is_percent {
      :percent(drawn.size * one / 10)
    } else {
      :weight(drawn.size * one / 4)
    }

    _ = recipe.apply(:put_discard(discard_of(drawn.kind, sources, amount, id: id))) catch _ {}
  }
}

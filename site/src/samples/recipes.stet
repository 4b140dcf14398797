// The recipes that a new visitor starts with. Each loses something different on the way to the
// plate.
import ../rules/discard { Discard }
import ../rules/ingredient { Ingredient }
import ../rules/measure { Measure, Unit }
import ../rules/micros { one }
import ../rules/pot { Pot }
import ../rules/quantity
import ../rules/recipe { Recipe, Weighing }
import ./foods

pub const all: List<Recipe> = [chicken(), chili(), carbonara()]

fn chicken() -> Recipe {
  ingredients = [
    line(1, "2", :lb, "Chicken thigh, boneless with skin"),
    line(2, "½", :cup, "Soy sauce"),
    line(3, "¼", :cup, "Mirin"),
    line(4, "3", :tbsp, "Brown sugar"),
    line(5, "1", :tbsp, "Sesame oil"),
    line(6, "4", :piece, "Garlic"),
    line(7, "2", :tbsp, "Ginger"),
    line(8, "2", :piece, "Scallion"),
  ]
  discards = [
    Discard {
      id: 1,
      label: "Marinade poured off",
      kind: :everything,
      sources: [2, 3, 4, 5, 6, 7],
      amount: :percent(65 * one),
    },
    Discard {
      id: 2,
      label: "Fat left in the pan",
      kind: :fat,
      sources: [1],
      amount: :weight(60 * one),
    },
  ]
  method = """
    Stir together everything but the chicken and the scallions. Marinate the chicken in it overnight.
    Lift out the chicken, and pour the marinade away.
    Roast skin side up at 425°F (220°C) for about 25 minutes, until it's 165°F (74°C) inside.
    Leave the fat in the pan, and serve under the sliced scallions.
    """

  pot = pot_of(ingredients, discards)
  Recipe {
    id: 1,
    title: "Soy and ginger chicken thighs",
    servings: 4,
    pot,
    weighing: Weighing.of(pot, 720 * one),
    method,
  }
}

fn chili() -> Recipe {
  ingredients = [
    line(1, "1½", :lb, "Ground beef, 20% fat"),
    line(2, "2", :piece, "Onion"),
    line(3, "1", :piece, "Bell pepper"),
    line(4, "2", :tbsp, "Chili powder"),
    line(5, "2", :piece, "Tomatoes, canned"),
    line(6, "2", :piece, "Kidney beans, canned and drained"),
    line(7, "2", :cup, "Chicken stock"),
    line(8, "½", :tsp, "Salt"),
  ]
  discards = [
    Discard { id: 1, label: "Fat drained", kind: :fat, sources: [1], amount: :weight(55 * one) },
    Discard { id: 2, label: "Fat skimmed", kind: :fat, sources: [1], amount: :weight(15 * one) },
  ]
  method = """
    Brown the beef, and drain off its fat.
    Soften the onions and the pepper with it, and then add everything else.
    Simmer uncovered for an hour, and skim the top before serving.
    """

  pot = pot_of(ingredients, discards)
  Recipe {
    id: 2,
    title: "Weeknight beef chili",
    servings: 6,
    pot,
    weighing: Weighing.of(pot, 2100 * one),
    method,
  }
}

fn carbonara() -> Recipe {
  ingredients = [
    line(1, "350", :g, "Pasta, dry"),
    line(2, "6", :piece, "Bacon"),
    line(3, "3", :piece, "Egg, large"),
    line(4, "60", :g, "Parmesan"),
    line(5, "1", :tsp, "Black pepper"),
  ]
  discards = [
    Discard {
      id: 1,
      label: "Bacon fat spooned off",
      kind: :fat,
      sources: [2],
      amount: :percent(50 * one),
    },
  ]
  method = """
    Boil the pasta. Meanwhile fry the bacon until it's crisp, and spoon off half of its fat.
    Beat the eggs with the Parmesan and the pepper.
    Toss it all together off the heat, with a splash of the pasta water.
    """

  pot = pot_of(ingredients, discards)
  Recipe {
    id: 3,
    title: "Spaghetti carbonara",
    servings: 4,
    pot,
    weighing: Weighing.of(pot, 1120 * one),
    method,
  }
}

fn line(id: Int, how_many: Str, unit: Unit, name: Str) -> Ingredient {
  count = quantity.parse(how_many) else panic("a sample quantity isn't a number")
  Ingredient { id, food: foods.named(name), measure: Measure { quantity: count, unit } }
}

fn pot_of(ingredients: [Ingredient], discards: [Discard]) -> Pot {
  Pot.of(ingredients, discards) catch _ { panic("a sample discards too much") }
}

// What's typed in the form for a food, and how that becomes a row of the ingredient table.
import text_search
import ./draft { Mistake }
import ./rules/food { Flaw, Food, Nutrient, Per100g, Piece, Weight, find_flaw }
import ./rules/ids
import ./rules/micros { exact_text, one }
import ./rules/quantity
import ./rules/weight_field

pub data FoodDraft {
  // It's none for a food that isn't in the table yet.
  id: Int?,
  name: Text,
  // The weight that the amounts are for, so that a packet's serving can be copied as it stands.
  basis: Text = "100",
  // These are in the order of `Nutrient.all`.
  amounts: List<Text>,
  cup_weight: Text = "",
  piece: Piece = :whole,
  piece_weight: Text = "",
}

pub fn FoodDraft.named(name: Str) -> FoodDraft {
  FoodDraft { id: none, name, amounts: Nutrient.all.map(_ => Text("")) }
}

pub fn FoodDraft.of(food: Food) -> FoodDraft {
  FoodDraft {
    id: food.id,
    name: food.name,
    amounts: Nutrient.all.map(
      nutrient => food.per_100_g.get(nutrient).map(it => exact_text(it)) else ""
    ),
    cup_weight: food.cup_weight.map(it => exact_text(it)) else "",
    piece: food.piece,
    piece_weight: food.piece_weight.map(it => exact_text(it)) else "",
  }
}

// Returns the food as it would be saved among `foods`, or fails with the first mistake.
pub fn FoodDraft.finish(self, foods: [Food]) -> Food {
  id = @id else ids.unused_id(foods.map(it => it.id))
  name = @name.trim()
  if name.is_empty() { fail Mistake { message: "Give the ingredient a name." } }
  if foods.any(it => it.id != id and text_search.equals_no_case(it.name, name)) {
    fail Mistake { message: "The table already has an ingredient with that name." }
  }

  Food {
    id,
    name,
    per_100_g: @read_amounts(),
    cup_weight: read_optional_weight(@cup_weight, "A cup's weight"),
    piece: @piece,
    piece_weight: read_optional_weight(@piece_weight, "A piece's weight"),
  }
}

fn FoodDraft.read_amounts(self) -> Map<Nutrient, Per100g> {
  basis = read_weight(@basis, "The weight that the figures are for")
  var per_100_g = Map<Nutrient, Per100g>()
  for i, nutrient in Nutrient.all {
    if @amounts[i].is_blank() { continue }
    amount = quantity.parse(@amounts[i])
      else fail Mistake { message: "Give a number for {nutrient.noun}, or leave it blank." }

    per_100_g[nutrient] = Per100g.of(i128(amount) * i128(100 * one) / i128(basis))
      else fail explain(:too_much(nutrient))
  }

  if find_flaw(per_100_g) is some(flaw) { fail explain(flaw) }
  per_100_g
}

fn read_weight(typed: Str, what: Str) -> Weight {
  if weight_field.read(typed) is some(number) and Weight.of(number) is some(weight) {
    return weight
  }

  fail Mistake { message: "{what} has to be above 0 g, and no more than 100 kg." }
}

fn read_optional_weight(typed: Str, what: Str) -> Weight? {
  if typed.is_blank() { none } else { read_weight(typed, what) }
}

fn explain(flaw: Flaw) -> Mistake {
  message = match flaw {
    :too_much(it) =>
      "No food has over {it.most.with_commas()} {it.unit} in 100 g. Check the {it.noun}."
    :exceeds(part, whole) => "There can't be more {part.noun} than {whole.noun}."
    :outweighs_itself => "The fat, carbohydrate and protein weigh more than the food itself."
  }

  Mistake { message }
}

// What's in the dialog for an ingredient line, and how that becomes a counted line.
import unicode
import ./draft { Mistake, Outcome }
import ./problems
import ./recipe_text
import ./rules/food { Food, Piece }
import ./rules/ingredient { Ingredient }
import ./rules/measure { Measure, Quantity, Unit }
import ./rules/micros { one }
import ./rules/pasted_line { Candidates }
import ./rules/quantity
import ./rules/recipe { Recipe }
import ./rules/second_amount { has_second_amount }
import ./rules/unit_words { TypedUnit }

// The unit names its piece, so that three cloves of garlic can't turn into three onions.
pub data LineDraft { amount: Text, unit: TypedUnit, food: Food?, words: Text }

pub fn LineDraft.of(ingredient: Ingredient) -> LineDraft {
  unit = ingredient.measure.unit
  LineDraft {
    amount: ingredient.measure.quantity_text(),
    unit: if unit == :piece { :piece(ingredient.food.piece) } else { :unit(unit) },
    food: ingredient.food,
    words: ingredient.words else "",
  }
}

// What can be read from a waiting line. It has a food if today's table leaves just one to choose.
pub fn LineDraft.read(text: Str, foods: [Food]) -> LineDraft {
  line = pasted_line.read(text)
  Candidates { named, fitting } = pasted_line.candidates_for(line, foods)
  likely = if fitting.is_empty() { named } else { fitting }

  // The 2 in "2 dozen eggs" isn't the line's amount, so the cook has to give that.
  count = if has_second_amount(line.words) { none } else { line.quantity }
  unit = pasted_line.unit_of(line)
  LineDraft {
    amount: count.map(it => unit.to_unit().quantity_text(it)) else "",
    unit,
    food: if likely is [only] { only } else { none },
    words: line.words,
  }
}

// The units to choose from, which have no piece but the food's and the one that's chosen.
pub fn LineDraft.units(self) -> List<TypedUnit> {
  own_piece: Piece? = if @food?.piece_weight is none { none } else { @food?.piece }
  pieces = Piece.all.filter(it => own_piece == it or @unit == :piece(it))
  Unit.all.filter(it => it != :piece).map(it => TypedUnit.unit(it))
    + pieces.map(it => TypedUnit.piece(it))
}

// Returns the line as it would be counted, or fails with the first thing that stops that.
pub fn LineDraft.finish(self, id: Int, foods: [Food]) -> Ingredient {
  food = @food else fail Mistake { message: "Choose the food to count it as." }
  if not foods.has(food) {
    fail Mistake { message: "{food.name} has been changed or deleted. Choose the food again." }
  }

  count = quantity.parse(@amount)
    else fail Mistake { message: "Give the amount as a number, such as 2, 0.5 or 1 1/2." }
  measure = @unit.measure(count, food) else fail Mistake { message: @why_unweighable(food) }
  Ingredient { id, food, measure, words: @own_words() }
}

// What would happen if this were saved as the recipe's line that has this id.
pub fn LineDraft.try_on(self, take recipe: Recipe, id: Int, foods: [Food]) -> Outcome<Ingredient> {
  finished = @finish(id, foods) catch mistake { return :unfinished(mistake.message) }
  recipe.apply(:put_ingredient(finished)) catch refusal {
    return :wrong(problems.of_refusal(refusal))
  }

  :ready(finished)
}

fn LineDraft.own_words(self) -> Text? {
  words = unicode.trim(@words)
  if words.is_empty() { none } else { Text(words) }
}

// How the line will print, which is known before its food is if it has words of its own.
pub fn LineDraft.printed(self) -> Text? {
  count = try Quantity.of(try quantity.parse(@amount))
  name = @own_words() else try @food?.name
  piece: Piece = if @unit is :piece(named) { named } else { :whole }
  measure = Measure { quantity: count, unit: @unit.to_unit() }
  "{recipe_text.amount_text(measure, piece, @own_words())} {name}"
}

fn LineDraft.why_unweighable(self, food: Food) -> Text {
  if @unit.measure(one, food) is none {
    "The table can't weigh {food.name} in “{@unit.label()}”. Choose another unit."
  } else {
    "An ingredient has to weigh something, and no more than 100 kg."
  }
}

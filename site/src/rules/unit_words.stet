// The units as a cook writes them, in a field or in a pasted line.
import ./food { Food, Piece }
import ./measure { Measure, Quantity, Unit }
import ./micros { Micros }
import ./plurals { stem }

// A piece is remembered by its name, so that two slices of onion aren't taken for two onions.
pub type TypedUnit = unit(Unit) | piece(Piece)

pub fn TypedUnit.to_unit(self) -> Unit {
  if self is :unit(unit) { unit } else { :piece }
}

pub fn TypedUnit.label(self) -> Text {
  match self {
    :unit(:cup) => "cups"
    :unit(unit) => unit.name
    :piece(piece) => piece.plural
  }
}

// It's none if the food can't be weighed in this unit, or that much of it is out of range.
pub fn TypedUnit.measure(self, count: Micros, food: Food) -> Measure? {
  if self is :piece(piece) and piece != food.piece { return none }
  wanted = Measure { quantity: try Quantity.of(count), unit: @to_unit() }
  if wanted.weigh(food) is none { none } else { wanted }
}

// The unit that a word is read as, and how many of that unit it stands for.
pub fn read(typed: Str) -> (TypedUnit, Int)? {
  word = stem(typed)
  if is_liter(word) { return (:unit(:ml), 1000) }
  if unit_named(word) is some(unit) { return (:unit(unit), 1) }
  (:piece(try Piece.from_name(word)), 1)
}

pub fn is_weight_or_volume(typed: Str) -> Bool {
  word = stem(typed)
  is_liter(word) or unit_named(word) is not none
}

// This isn't true of a liter, though that's read as ml.
pub fn is_g_or_ml(typed: Str) -> Bool { unit_named(stem(typed)) is some(:g | :ml) }

fn is_liter(word: Str) -> Bool { word is "l" | "liter" | "litre" }

table unit_named(word: Str) -> Unit? {
  "g" or "gram"                => :g
  "kg" or "kilo" or "kilogram" => :kg
  "oz" or "ounce"              => :oz
  "lb" or "pound"              => :lb
  "tsp" or "teaspoon"          => :tsp
  "tbsp" or "tablespoon"       => :tbsp
  "cup"                        => :cup
  "ml"                         => :ml
  else                         => none
}

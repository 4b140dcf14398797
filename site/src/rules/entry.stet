// Reads an ingredient line as a cook would type it, such as "2 tbsp olive oil" or "3 eggs".
import text_search
import unicode
import ./food { Food, Piece }
import ./measure { Measure, Quantity, Unit }
import ./micros { Micros, one }
import ./quantity

// A piece is remembered by its name, so that two slices of onion aren't taken for two onions.
pub type TypedUnit = unit(Unit) | piece(Piece)

pub fn TypedUnit.to_unit(self) -> Unit {
  if self is :unit(unit) { unit } else { :piece }
}

pub fn TypedUnit.label(self) -> Text {
  match self {
    :unit(:cup) => "cups"
    :unit(unit) => unit.name
    :piece(piece) => piece.plural
  }
}

pub data Entry { quantity: Micros?, unit: TypedUnit?, name: Text }

table unit_named(word: Str) -> Unit? {
  "g" or "gram"                => :g
  "kg" or "kilo" or "kilogram" => :kg
  "oz" or "ounce"              => :oz
  "lb" or "pound"              => :lb
  "tsp" or "teaspoon"          => :tsp
  "tbsp" or "tablespoon"       => :tbsp
  "cup"                        => :cup
  "ml"                         => :ml
  else                         => none
}

pub fn Entry.read(typed: Str) -> Entry {
  line = Entry.read_every_word(typed)
  (first, rest) = line.name.cut(' ')
  if line.quantity is not none and first == "of" {
    Entry { ..line, name: rest else "" }
  } else {
    line
  }
}

// This leaves the "of" in "1 can of tomatoes", which is one of the cook's words.
pub fn Entry.read_every_word(typed: Str) -> Entry {
  (number, after) = cut_number(typed)
  count = quantity.parse(number)

  // The number in "2% milk" is a part of its name.
  if count is none or after.starts_with("%") {
    return Entry { quantity: none, unit: none, name: typed.trim() }
  }

  Entry.after_number(count, after)
}

// The first part has all that could belong to a number, and any spaces after it.
pub fn cut_number(typed: Str) -> (Str, Str) {
  unicode.split_prefix_where(typed, it => it.is_digit() or " .,/⅛¼⅓½⅔¾".contains("{it}"))
}

// Reads the unit, if there's one, and the name.
pub fn Entry.after_number(count: Micros?, after: Str) -> Entry {
  var rest = after.words().list()
  is_in_liters = is_liter(rest.first() else "")
  unit = read_unit(if is_in_liters { "ml" } else { rest.first() else "" })
  if unit is not none { rest.remove(0) }
  amount = count.map(it => if is_in_liters { 1000 * it } else { it })
  Entry { quantity: amount, unit, name: rest.join(" ") }
}

fn is_liter(word: Str) -> Bool { stem(word) is "l" | "liter" | "litre" }

pub fn is_weight_or_volume(word: Str) -> Bool {
  is_liter(word) or unit_named(stem(word)) is not none
}

// This isn't true of a liter, though that's read as ml.
pub fn is_g_or_ml(word: Str) -> Bool { unit_named(stem(word)) is some(:g | :ml) }

// Reads a weight by itself, such as "850" or "2 lb".
pub fn read_weight(typed: Str) -> Micros? {
  line = Entry.read(typed)
  if line.quantity is none or not line.name.is_empty() { return none }
  if line.unit is none { return line.quantity }

  // A food with no measures of its own has only the units of weight.
  anything = Food { id: 0, name: "", per_100_g: Map() }
  try (try line.measure_for(anything)).weigh(anything)
}

fn read_unit(typed: Str) -> TypedUnit? {
  word = stem(typed)
  if unit_named(word) is some(unit) { :unit(unit) } else { :piece(try Piece.from_name(word)) }
}

// Takes off a word's capitals, its punctuation and its plural ending.
fn stem(typed: Str) -> Text {
  word = text_search.fold(typed).replace(".", "").replace(",", "")
  if word.strip_suffix("oes") is some(start) { return "{start}o" }
  if word.size > 2 { word.strip_suffix("s") else word } else { word }
}

// The foods whose names have every word, with the likeliest first.
pub fn Entry.matches(self, foods: [Food]) -> List<Food> {
  stems = @name.words().list().map(word => stem(word))
  found = foods.filter(food => stems.all(word => text_search.contains(food.name, word)))
  first = stems.first() else return found
  found.sorted_by(food => distance(food.name, first))
}

// A whole word counts for most, so that "butter" finds butter before it finds buttermilk.
fn distance(name: Str, typed_stem: Str) -> (Bool, Bool, Int) {
  has_word = name.words().list().any(word => stem(word) == typed_stem)
  (not has_word, not text_search.fold(name).starts_with(typed_stem), name.size)
}

// The "l" in "1 l milk" finds milk, as any part of a name does. So between a number and the rest of
// a name, only one of the food's whole words is sure not to be a unit.
fn Entry.may_have_unknown_unit(self, food: Food) -> Bool {
  [first, _, ..] = @name.words().list() else return false
  @quantity is not none and not stems_in(first).all(it => stems_in(food.name).has(it))
}

fn stems_in(name: Str) -> List<Text> {
  name.replace("-", " ").replace("(", " ").replace(")", " ").words().list().map(it => stem(it))
}

// With no unit, a food is counted if it comes in pieces, and is otherwise in grams. It's none if
// the food can't be weighed in the way that was typed.
pub fn Entry.measure_for(self, food: Food) -> Measure? {
  unit: Unit = match @unit {
    some(:unit(named)) => named
    some(:piece(piece)) => if piece == food.piece { :piece } else { return none }
    none if @may_have_unknown_unit(food) => return none
    none => if food.piece_weight is none { :g } else { :piece }
  }

  usual = if unit == :g { 100 * one } else { one }
  typed = Measure { quantity: try Quantity.of(@quantity else usual), unit }
  if typed.weigh(food) is none { none } else { typed }
}

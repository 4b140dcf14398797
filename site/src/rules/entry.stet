// Reads an ingredient line as a cook would type it, such as "2 tbsp olive oil" or "3 eggs".
import unicode
import ./food { Food }
import ./measure { Measure }
import ./micros { Micros, one }
import ./plurals { stem }
import ./quantity
import ./unit_words { TypedUnit }

pub data Entry { quantity: Micros?, unit: TypedUnit?, name: Text }

pub fn Entry.read(typed: Str) -> Entry {
  line = Entry.read_every_word(typed)
  (first, rest) = line.name.cut(' ')
  if line.quantity is not none and first == "of" {
    Entry { ..line, name: rest else "" }
  } else {
    line
  }
}

// This leaves the "of" in "1 can of tomatoes", which is one of the cook's words.
pub fn Entry.read_every_word(typed: Str) -> Entry {
  (number, after) = cut_number(typed)
  count = quantity.parse(number)

  // The number in "2% milk" is a part of its name.
  if count is none or after.starts_with("%") {
    return Entry { quantity: none, unit: none, name: typed.trim() }
  }

  Entry.after_number(count, after)
}

// The first part has all that could belong to a number, and any spaces after it.
pub fn cut_number(typed: Str) -> (Str, Str) {
  unicode.split_prefix_where(typed, it => it.is_digit() or " .,/⅛¼⅓½⅔¾".contains("{it}"))
}

// Reads the unit, if there's one, and the name.
pub fn Entry.after_number(count: Micros?, after: Str) -> Entry {
  words = after.words().list()
  (unit, size) = unit_words.read(words.first() else "")
    else return Entry { quantity: count, unit: none, name: words.join(" ") }

  Entry { quantity: count.map(it => it * size), unit, name: words[1..].join(" ") }
}

// The "l" in "1 l milk" finds milk, as any part of a name does. So between a number and the rest of
// a name, only one of the food's whole words is sure not to be a unit.
fn Entry.may_have_unknown_unit(self, food: Food) -> Bool {
  [first, _, ..] = @name.words().list() else return false
  @quantity is not none and not stems_in(first).all(it => stems_in(food.name).has(it))
}

fn stems_in(name: Str) -> List<Text> {
  name.replace("-", " ").replace("(", " ").replace(")", " ").words().list().map(it => stem(it))
}

// With no unit, a food is counted if it comes in pieces, and is otherwise in grams. It's none if
// the food can't be weighed in the way that was typed.
pub fn Entry.measure_for(self, food: Food) -> Measure? {
  if @unit is none and @may_have_unknown_unit(food) { return none }
  usual_unit: TypedUnit = if food.piece_weight is none { :unit(:g) } else { :piece(food.piece) }
  unit = @unit else usual_unit
  usual_count = if unit == :unit(:g) { 100 * one } else { one }
  unit.measure(@quantity else usual_count, food)
}

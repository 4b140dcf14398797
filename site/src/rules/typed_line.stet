// Reads what's typed in the one-line field, such as "2 tbsp olive oil" or "3 eggs". The cook then
// picks the food from a list that shows each measure, so this can fill in what's left out.
import ./entry { Entry }
import ./food { Food }
import ./measure { Measure }
import ./micros { one }
import ./plurals { stem }
import ./quantity
import ./unit_words { TypedUnit }

// The words are only to search with, so the "of" in "1 can of tomatoes" is dropped.
pub fn read(typed: Str) -> Entry {
  number = quantity.leading(typed) else return Entry.of_words(typed.trim())
  line = Entry.after_number(number.value, number.rest)
  (first, rest) = line.words.cut(' ')
  if first == "of" { Entry { ..line, words: rest else "" } } else { line }
}

// With no unit, a food is counted if it comes in pieces, and is otherwise in grams. It's none if
// the food can't be weighed in the way that was typed.
pub fn measure_for(line: Entry, food: Food) -> Measure? {
  if line.unit is none and may_have_unknown_unit(line, food) { return none }
  usual_unit: TypedUnit = if food.piece_weight is none { :unit(:g) } else { :piece(food.piece) }
  unit = line.unit else usual_unit
  usual_count = if unit == :unit(:g) { 100 * one } else { one }
  unit.measure(line.quantity else usual_count, food)
}

// The "k" in "1 k milk" finds milk, as any part of a name does. So between a number and the rest of
// a name, only one of the food's whole words is sure not to be a unit.
fn may_have_unknown_unit(line: Entry, food: Food) -> Bool {
  [first, _, ..] = line.words.words().list() else return false
  line.quantity is not none and not stems_in(first).all(it => stems_in(food.name).has(it))
}

fn stems_in(name: Str) -> List<Text> {
  name.replace("-", " ").replace("(", " ").replace(")", " ").words().list().map(it => stem(it))
}

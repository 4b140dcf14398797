// Reads a pasted line as an amount, a unit and the cook's words, and finds the foods that it fits.
// Nobody picks the food from a list, so this is stricter than the one-line field.
import text_search
import unicode
import ./entry { Entry }
import ./food { Food, Piece }
import ./measure { Measure }
import ./micros { Micros, one }
import ./plurals { is_same_word }
import ./quantity { Leading }
import ./unit_words { TypedUnit }

// How a line starts. `rest` is what follows its number.
type Start =
  | amount(count: Micros, rest: Str)
  // The number may not mean what it seems to, and is left out.
  | unclear(rest: Str)
  | only_words

pub fn read(pasted: Str) -> Entry {
  text = unicode.words(pasted).join(" ")
  match start_of(text) {
    :amount(count, rest) => with_later_piece(Entry.after_number(count, rest))
    :unclear(rest) => Entry.after_number(none, rest)
    :only_words => Entry.of_words(text)
  }
}

// A number is the line's amount only if a space or a letter follows it, and it's neither the start
// of a range nor ambiguous.
fn start_of(text: Str) -> Start {
  first = quantity.leading(text)

  // Neither number in "2-3 tbsp honey" is the amount, and nor is the one in "–3 tbsp honey".
  if number_after_dash(first?.rest else text) is some(second) { return :unclear(second.rest) }
  number = first else return :only_words

  // The signs in "5#" and "2)" go with the number. In "28-oz can" and "1(28 oz) can" they join it
  // to the cook's words, so it's kept among those.
  (signs, words) =
    unicode.split_prefix_where(number.rest, it => it != ' ' and not unicode.is_letter(it))
  if not signs.is_empty() and not number.written.ends_with(" ") {
    return if words.starts_with(" ") and not signs.has('(') { :unclear(words) } else { :only_words }
  }

  if is_ambiguous(number.written.trim(), number.rest.cut(' ').0) { return :unclear(number.rest) }
  :amount(number.value, number.rest)
}

fn number_after_dash(text: Str) -> Leading? {
  (dash, rest) = unicode.split_prefix_where(text, it => it is '-' | '–')
  if dash.is_empty() { none } else { quantity.leading(rest) }
}

// "3." may be a list's own number, "11/2" may be 1½ without its space, and "1.000 g" may be a kilo.
fn is_ambiguous(number: Str, next_word: Str) -> Bool {
  if number.ends_with(".") or number.ends_with(",") { return true }
  if number.words().list().first_where(it => it.has('/')) is some(fraction) {
    return quantity.parse(fraction) is some(value) and value >= one
  }

  unit_words.is_g_or_ml(next_word) and number[0] is '1'..='9' and number.cut('.').1?.size == 3
}

// With no unit after the amount, a piece's name may come later, as in "3 garlic cloves".
fn with_later_piece(take line: Entry) -> Entry {
  if line.unit is not none { return line }
  (piece, words) = cut_piece(line.words) else return line
  Entry { ..line, unit: :piece(piece), words }
}

// Takes the first piece's name out of the words, so "garlic cloves, minced" leaves "garlic,
// minced".
fn cut_piece(words: Str) -> (Piece, Text)? {
  var rest = words
  while not rest.is_empty() {
    from_word = unicode.split_prefix_where(rest, it => not is_in_word(it)).1
    (word, after) = unicode.split_prefix_where(from_word, is_in_word)
    folded = text_search.fold(word)
    if Piece.all.first_where(it => is_same_word(it.singular, folded)) is some(piece) {
      return (piece, close_gap(words[..words.size - from_word.size], after))
    }

    rest = after
  }

  none
}

// The brackets around a piece's name go with it, and so does the "of" in "large cloves of garlic".
fn close_gap(before: Str, after: Str) -> Text {
  (start, end) = if before.strip_suffix("(") is some(left)
      and after.strip_prefix(")") is some(right) {
    (left, right)
  } else {
    (before, if after.starts_with(" of ") { after[3..] } else { after })
  }

  "{unicode.split_suffix_where(start, it => it is ' ' | ',' | '-').0}{end}".trim()
}

// All but spaces and punctuation, of which U+2000 to U+206F has the typeset kind. So a sign such as
// "⅜" is a word, and can't be passed over.
fn is_in_word(char: Char) -> Bool {
  char is 'a'..='z' | 'A'..='Z' | '0'..='9'
    or char is not '\u{0}'..='\u{a1}' | '«' | '·' | '»' | '¿' | '\u{2000}'..='\u{206f}'
}

fn words_in(text: Str) -> List<Text> {
  folded = text_search.fold(text).replace("'", "").replace("’", "")
  parts = unicode.split_where(folded, it => not is_in_word(it))
  parts.filter(it => not it.is_empty()).map(it => Text(it))
}

fn has_word(words: [Text], wanted: Str) -> Bool { words.any(it => is_same_word(it, wanted)) }

// These say how a food is bought or prepared, and don't make it another food.
const harmless_words: List<Text> = [
  "and", "of", "large", "medium", "small", "fresh", "freshly", "finely", "roughly", "thinly",
  "chopped", "diced", "minced", "sliced", "grated", "shredded", "ground", "crushed", "peeled",
  "melted", "softened", "beaten",
]

// The foods whose names fit the line, whether or not they can be weighed as it asks.
pub fn foods_named(line: Entry, foods: [Food]) -> List<Food> {
  own = words_in(line.words)
  telling = own.filter(it => not has_word(harmless_words, it))

  // The unit may be a part of the name, as in "2 cinnamon sticks".
  in_line = own + words_in(line.unit?.label() else "")
  foods.filter(food => {
    words_in(food.name.cut(',').0).all(it => has_word(in_line, it))
      and telling.all(it => has_word(words_in(food.name), it))
  })
}

// A number with no unit counts whole pieces, and never grams.
pub fn unit_of(line: Entry) -> TypedUnit { line.unit else :piece(:whole) }

pub fn measure_for(line: Entry, food: Food) -> Measure? {
  unit_of(line).measure(try line.quantity, food)
}

// The foods that a line names, and those of them that can be weighed as it asks.
pub data Candidates { named: List<Food>, fitting: List<Food> }

pub fn candidates_for(line: Entry, foods: [Food]) -> Candidates {
  claim identical(
    result.fitting,
    foods_named(line, foods).filter(it => measure_for(line, it) is not none),
  )

  named = foods_named(line, foods)
  fitting = named.filter(it => measure_for(line, it) is not none)
  Candidates { named, fitting }
}

// Reads a pasted line as an amount, a unit and the cook's words, and finds the foods that it fits.
// Nobody picks the food from a list, so this is stricter than the one-line field.
import text_search
import unicode
import ./entry { Entry }
import ./food { Food, Piece }
import ./measure { Measure }
import ./micros { Micros, one }
import ./plurals { is_same_word }
import ./quantity
import ./unit_words { TypedUnit }

// These say how a food is bought or prepared, and don't make it another food.
const harmless_words: List<Text> = [
  "and", "of", "large", "medium", "small", "fresh", "freshly", "finely", "roughly", "thinly",
  "chopped", "diced", "minced", "sliced", "grated", "shredded", "ground", "crushed", "peeled",
  "melted", "softened", "beaten",
]

pub data Reading { quantity: Micros?, named_unit: TypedUnit?, words: Text }

// A number with no unit counts whole pieces, and never grams.
pub fn Reading.unit(self) -> TypedUnit { @named_unit else :piece(:whole) }

pub fn Reading.of(text: Str) -> Reading {
  line = read_strictly(unicode.words(text).join(" "))
  if line.quantity is not none
      and line.unit is none
      and cut_piece(line.name) is some((piece, words)) {
    return Reading { quantity: line.quantity, named_unit: :piece(piece), words }
  }

  Reading { quantity: line.quantity, named_unit: line.unit, words: line.name }
}

// A number that may not mean what it seems to is no amount.
fn read_strictly(text: Str) -> Entry {
  line = Entry.read_every_word(text)

  // "2-3 tbsp honey" has a unit and words, but neither of its numbers is the amount.
  (dash, rest) = unicode.split_prefix_where(line.name, it => it is '-' | '–')
  beyond = Entry.read_every_word(rest)
  if line.unit is none and not dash.is_empty() and beyond.quantity is not none {
    return Entry { ..beyond, quantity: none }
  }

  if line.quantity is none { return line }
  (number, after) = entry.cut_number(text)
  (signs, words) = unicode.split_prefix_where(after, it => it != ' ' and not unicode.is_letter(it))
  if number.ends_with(" ") or signs.is_empty() {
    is_clear = not is_ambiguous(number.trim(), after.cut(' ').0)
    return if is_clear { line } else { Entry { ..line, quantity: none } }
  }

  // The signs in "5#" and "2)" go with the number. In "28-oz can" and "1(28 oz) can" they join it
  // to the cook's words, so it's kept among those.
  if words.starts_with(" ") and not signs.has('(') { return Entry.after_number(none, words) }
  Entry { quantity: none, unit: none, name: text }
}

// "3." may be a list's own number, "11/2" may be 1½ without its space, and "1.000 g" may be a kilo.
fn is_ambiguous(number: Str, next_word: Str) -> Bool {
  if number.ends_with(".") or number.ends_with(",") { return true }
  if number.words().list().first_where(it => it.has('/')) is some(fraction) {
    return quantity.parse(fraction) is some(value) and value >= one
  }

  unit_words.is_g_or_ml(next_word) and number[0] is '1'..='9' and number.cut('.').1?.size == 3
}

// Whether the cook's words have an amount of their own, as "dozen eggs" and "(28 oz) tomatoes" do.
pub fn has_second_amount(words: Str) -> Bool {
  after_numerals = unicode.split_where(unicode.words(words).join(" "), is_numeral)[1..]
  text_search.fold(words).contains("dozen") or after_numerals.any(it => starts_with_unit(it))
}

fn is_numeral(char: Char) -> Bool { char is '0'..='9' | '¼'..='¾' | '⅐'..='⅞' }

// A space or a hyphen may come first. U+2010 and U+2011 are the typeset hyphens.
fn starts_with_unit(text: Str) -> Bool {
  rest =
    [" ", "-", "\u{2010}", "\u{2011}"].filter_map(it => text.strip_prefix(it)).first() else text
  unit_words.is_weight_or_volume(unicode.split_prefix_where(rest, unicode.is_letter).0)
}

// Takes the first piece's name out of the words, so "garlic cloves, minced" leaves "garlic,
// minced".
fn cut_piece(words: Str) -> (Piece, Text)? {
  var rest = words
  while not rest.is_empty() {
    from_word = unicode.split_prefix_where(rest, it => not is_in_word(it)).1
    (word, after) = unicode.split_prefix_where(from_word, is_in_word)
    folded = text_search.fold(word)
    if Piece.all.first_where(it => is_same_word(it.singular, folded)) is some(piece) {
      return (piece, close_gap(words[..words.size - from_word.size], after))
    }

    rest = after
  }

  none
}

// The brackets around a piece's name go with it, and so does the "of" in "large cloves of garlic".
fn close_gap(before: Str, after: Str) -> Text {
  (start, end) = if before.strip_suffix("(") is some(left)
      and after.strip_prefix(")") is some(right) {
    (left, right)
  } else {
    (before, if after.starts_with(" of ") { after[3..] } else { after })
  }

  "{unicode.split_suffix_where(start, it => it is ' ' | ',' | '-').0}{end}".trim()
}

// All but spaces and punctuation, of which U+2000 to U+206F has the typeset kind. So a sign such as
// "⅜" is a word, and can't be passed over.
fn is_in_word(char: Char) -> Bool {
  char is 'a'..='z' | 'A'..='Z' | '0'..='9'
    or char is not '\u{0}'..='\u{a1}' | '«' | '·' | '»' | '¿' | '\u{2000}'..='\u{206f}'
}

fn words_in(text: Str) -> List<Text> {
  folded = text_search.fold(text).replace("'", "").replace("’", "")
  parts = unicode.split_where(folded, it => not is_in_word(it))
  parts.filter(it => not it.is_empty()).map(it => Text(it))
}

fn has_word(words: [Text], wanted: Str) -> Bool { words.any(it => is_same_word(it, wanted)) }

// The foods whose names fit the line, whether or not they can be weighed as it asks.
pub fn Reading.foods_named(self, foods: [Food]) -> List<Food> {
  own = words_in(@words)
  telling = own.filter(it => not has_word(harmless_words, it))

  // The unit may be a part of the name, as in "2 cinnamon sticks".
  in_line = own + words_in(@named_unit?.label() else "")
  foods.filter(food => {
    words_in(food.name.cut(',').0).all(it => has_word(in_line, it))
      and telling.all(it => has_word(words_in(food.name), it))
  })
}

pub fn Reading.measure_for(self, food: Food) -> Measure? { @unit().measure(try @quantity, food) }

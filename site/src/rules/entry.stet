// The parts of an ingredient line as a cook writes it. typed_line.stet reads one from the one-line
// field, and pasted_line.stet from a pasted list.
import ./micros { Micros }
import ./unit_words { TypedUnit }

pub data Entry { quantity: Micros?, unit: TypedUnit?, words: Text }

pub fn Entry.of_words(words: Str) -> Entry { Entry { quantity: none, unit: none, words } }

// Reads what follows a number, which is a unit if there's one, and then words.
pub fn Entry.after_number(count: Micros?, rest: Str) -> Entry {
  words = rest.words().list()
  (unit, size) = unit_words.read(words.first() else "")
    else return Entry { quantity: count, unit: none, words: words.join(" ") }

  Entry { quantity: count.map(it => it * size), unit, words: words[1..].join(" ") }
}

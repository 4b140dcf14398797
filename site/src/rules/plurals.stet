// The two ways of ignoring a plural.
//
// A search looks for a word that may be half typed, so it has to cut the ending off that word
// alone. It can't tell the "es" of "peaches" from that of "quiches", and so `stem` knows only "s"
// and "oes". A pasted word is compared with another whole word, so `is_same_word` can try every
// ending.
import text_search

// Takes off a word's capitals, its punctuation and its plural ending.
pub fn stem(typed: Str) -> Text {
  word = text_search.fold(typed).replace(".", "").replace(",", "")
  if word.strip_suffix("oes") is some(start) { return "{start}o" }
  if word.size > 2 { word.strip_suffix("s") else word } else { word }
}

// Both words have to be in lower case already.
pub fn is_same_word(a: Str, b: Str) -> Bool { a == b or is_plural(a, b) or is_plural(b, a) }

fn is_plural(many: Str, single: Str) -> Bool {
  if many.strip_prefix(single) is some(ending) {
    takes_es = ["o", "i", "s", "x", "z", "ch", "sh"].any(it => single.ends_with(it))
    return ending == "s" or (ending == "es" and takes_es)
  }

  if many.strip_suffix("ies") is some(start) { return single.strip_prefix(start) == "y" }
  many.strip_suffix("ves") is some(start) and single.strip_prefix(start) is some("f" | "fe")
}

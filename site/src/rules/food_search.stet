// Finds foods in the table as a cook types their names.
import text_search
import ./food { Food }
import ./plurals { stem }

// The foods whose names have every word, if only as a part of one, with the likeliest first.
pub fn matches(words: Str, foods: [Food]) -> List<Food> {
  stems = words.words().list().map(word => stem(word))
  found = foods.filter(food => stems.all(word => text_search.contains(food.name, word)))
  first = stems.first() else return found
  found.sorted_by(food => distance(food.name, first))
}

// A whole word counts for most, so that "butter" finds butter before it finds buttermilk.
fn distance(name: Str, typed_stem: Str) -> (Bool, Bool, Int) {
  has_word = name.words().list().any(word => stem(word) == typed_stem)
  (not has_word, not text_search.fold(name).starts_with(typed_stem), name.size)
}

// Turns a pasted list into headings, counted lines and waiting lines.
import unicode
import ./food { Food }
import ./ids { unused_id }
import ./ingredient { Ingredient }
import ./line { Heading, Line, Reason, Waiting }
import ./pasted_line { Candidates, candidates_for, foods_named, measure_for }
import ./quantity

pub const max_lines = 100
pub const max_characters = 200

pub type Excess = too_many(count: Int) | too_long(text: Text)

// The new lines have ids that are neither `taken` nor each other's.
pub fn read_list(pasted: Str, foods: [Food], taken: [Int]) -> List<Line> {
  spec wanted = pasted.lines().map(it => without_bullet(it)).filter(it => it.size > 0)
  claim fails == (wanted.size > 100 or wanted.any(it => it.char_count() > 200))

  // No line is lost: each becomes exactly one, in order.
  claim if succeeds {
    result.size == wanted.size
      and every i in 0..wanted.size { stands_for(result[i], wanted[i], foods) }
  }

  claim if succeeds { have_new_ids(result, taken) }

  items = pasted.lines().map(it => without_bullet(it)).filter(it => not it.is_empty())
  if items.size > max_lines { fail Excess.too_many(items.size) }
  if items.first_where(it => it.char_count() > max_characters) is some(item) {
    fail Excess.too_long(item)
  }

  var lines = List<Line>()
  for item in items {
    lines.push(read_line(unused_id(taken + lines.map(it => it.id())), item, foods))
  }

  lines
}

spec fn have_new_ids(lines: [Line], taken: [Int]) -> Bool {
  every i, line in lines {
    not taken.has(line.id()) and every earlier in 0..i { lines[earlier].id() != line.id() }
  }
}

fn without_bullet(text: Str) -> Text {
  // Nothing is taken off but one bullet and spaces.
  spec trimmed = unicode.trim(text)
  claim any bullet in ["-", "*", "•", ""] {
    trimmed.strip_prefix(bullet) is some(rest) and result == unicode.trim(rest)
  }

  line = unicode.trim(text)
  unicode.trim(
    line.strip_prefix("-") else line.strip_prefix("*") else line.strip_prefix("•") else line
  )
}

fn is_heading(text: Str) -> Bool {
  // Only the first word is asked, since "2 14-oz cans:" starts with an amount too.
  text.ends_with(":") and quantity.leading(unicode.words(text).first() else "") is none
}

// Whether the line is what this text should become. It's counted exactly when one food fits.
spec fn stands_for(line: Line, text: Str, foods: [Food]) -> Bool {
  entry = pasted_line.read(text)
  fitting = foods_named(entry, foods).filter(it => measure_for(entry, it) is not none)
  match line {
    :heading(heading) => is_heading(text) and heading.text == text
    :waiting(waiting) => not is_heading(text) and fitting.size != 1 and waiting.text == text
    :counted(ingredient) => not is_heading(text)
      and fitting.size == 1
      and identical(ingredient.food, fitting[0])
      and measure_for(entry, fitting[0]) == ingredient.measure
      and (ingredient.words else "") == entry.words
  }
}

fn read_line(id: Int, text: Str, foods: [Food]) -> Line {
  claim result.id() == id and stands_for(result, text, foods)

  if is_heading(text) { return :heading(Heading { id, text }) }
  entry = pasted_line.read(text)
  Candidates { named, fitting } = candidates_for(entry, foods)
  if fitting is [food] and measure_for(entry, food) is some(measure) {
    words: Text? = if entry.words.is_empty() { none } else { entry.words }
    return :counted(Ingredient { id, food, measure, words })
  }

  reason: Reason = if entry.quantity is none {
    :no_amount
  } else if named.is_empty() {
    :no_food
  } else if fitting.is_empty() {
    :unweighable(named.map(it => it.name))
  } else {
    :several_foods(fitting.map(it => it.name))
  }

  :waiting(Waiting { id, text, reason })
}

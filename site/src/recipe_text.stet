// A recipe written out, for its card and for pasting into a post.
import unicode
import ./rules/food { Nutrient, Piece }
import ./rules/ingredient { Ingredient }
import ./rules/line { Line }
import ./rules/measure { Measure }
import ./rules/micros { grams_text }
import ./rules/recipe { Recipe }
import ./rules/second_amount { has_second_amount }
import ./rules/tally { Basis }
import ./words

pub fn steps(recipe: Recipe) -> List<Text> {
  // Nothing that the cook wrote is left out, but blank lines and the spaces around a line.
  spec written = recipe.method.lines().filter(line => not line.is_blank())
  claim result.size == written.size
    and every i, line in written { result[i] == line or result[i] == line.trim() }

  is_as_written = has_own_numbers(recipe)
  recipe.method.lines()
    .filter(line => not line.is_blank())
    .map(line => Text(if is_as_written { line } else { line.trim() }))
}

// Such a method isn't numbered again. Its numbers may not be steps', and its words may refer to
// them.
pub fn has_own_numbers(recipe: Recipe) -> Bool {
  recipe.method.lines().any(line => {
    (digits, rest) = unicode.split_prefix_where(line.trim_start(), it => it.is_digit())
    not digits.is_empty() and (rest.starts_with(". ") or rest.starts_with(") "))
  })
}

// Each thing that changed the dish's weight, and by how much.
pub fn adjustments(recipe: Recipe) -> List<(Text, Text)> {
  // While a line waits, there's none for water.
  claim if recipe.pot.lines.any(it => it is :waiting(_)) {
    result.size == recipe.pot.deductions.size
  }

  var lines = recipe.pot.deductions.map(it => (it.discard.label, grams_text(it.weight())))
  if recipe.water_lost() is some(lost) and lost != 0 {
    lines.push((words.water_label(recipe), grams_text(lost.abs())))
  }

  lines
}

pub fn whole(recipe: Recipe) -> Text {
  var numbered = List<Text>()
  for i, step in steps(recipe) { numbered.push("{i + 1}. {step}") }
  sections = [
    section(recipe.name(), [words.yield_of(recipe)]),
    section("Ingredients", recipe.pot.lines.map(it => list_line(it))),
    section("Method", if has_own_numbers(recipe) { steps(recipe) } else { numbered }),
    section(
      "Allowed for in the figures",
      adjustments(recipe).map(((label, weight)) => "- {label}: {weight}"),
    ),
    section(
      "Nutrition ({Basis.all.map(it => it.phrase).join(" / ")})",
      Nutrient.all.map(it => nutrient_line(recipe, it)),
    ),
    words.footnotes(recipe).join("\n"),
  ]

  sections.filter(it => not it.is_empty()).join("\n\n")
}

fn section(heading: Str, lines: [Text]) -> Text {
  if lines.is_empty() { "" } else { "{heading}\n{lines.join("\n")}" }
}

fn list_line(line: Line) -> Text {
  match line {
    :counted(it) => {
      text = "- {ingredient_line(it)}"
      if has_second_amount(it.words else "") {
        "{text} (counted as {grams_text(it.weight())})"
      } else {
        text
      }
    }
    :heading(heading) => heading.text
    :waiting(waiting) => "- {waiting.text}"
  }
}

// Before the cook's own words, "whole" goes without saying.
pub fn amount_text(measure: Measure, piece: Piece, own_words: Text?) -> Text {
  is_whole = measure.unit == :piece and piece == :whole
  if is_whole and own_words is not none { measure.quantity_text() } else { measure.text(piece) }
}

// How much, and of what.
pub fn ingredient_parts(ingredient: Ingredient) -> (Text, Text) {
  amount = amount_text(ingredient.measure, ingredient.food.piece, ingredient.words)
  (amount, ingredient.words else ingredient.food.name)
}

pub fn ingredient_line(ingredient: Ingredient) -> Text {
  (amount, what) = ingredient_parts(ingredient)
  "{amount} {what}"
}

fn nutrient_line(recipe: Recipe, nutrient: Nutrient) -> Text {
  spec serving = words.cell(recipe, nutrient, :serving)
  spec by_weight = words.cell(recipe, nutrient, :per_100_g)
  spec dish = words.cell(recipe, nutrient, :dish)
  claim result == "{nutrient.label}: {serving} / {by_weight} / {dish}"

  "{nutrient.label}: {words.figures_of(recipe, nutrient).join(" / ")}"
}

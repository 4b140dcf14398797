// The sentences that go with a recipe's figures, wherever those are shown.
import ./rules/discard { Discard }
import ./rules/food { Food, Nutrient }
import ./rules/micros { grams_text }
import ./rules/pot { Deduction }
import ./rules/recipe { Recipe }
import ./rules/tally { Basis, foods_with_gaps, is_too_light, tally }

// Joins words as in "fat, fiber and sugars".
pub fn series(items: [Text], last_joint: Str = "and") -> Text {
  if items.size < 2 { return items.join("") }
  "{items[..items.size - 1].join(", ")} {last_joint} {items[items.size - 1]}"
}

pub fn gaps_in(food: Food) -> Text {
  series(food.missing().map(it => Text(it.noun)), last_joint: "or")
}

// Until the dish is weighed, both weights leave out any line that waits.
pub fn yield_of(recipe: Recipe) -> Text {
  spec a_line_waits = any line in recipe.pot.lines { line is :waiting(_) }
  spec sign = if a_line_waits and recipe.weighing is none { "≥ " } else { "" }
  spec count = recipe.servings.with_noun("serving", "servings")
  spec each_weight = grams_text(recipe.weight() / recipe.servings)
  claim result == "{count} of {sign}{each_weight}, {sign}{grams_text(recipe.weight())} in all"

  servings = recipe.servings.with_noun("serving", "servings")
  mark = if recipe.weighing is none and recipe.pot.is_waiting() { "≥ " } else { "" }
  "{servings} of {mark}{grams_text(recipe.weight() / recipe.servings)}, {mark}{grams_text(recipe.weight())} in all"
}

// What the panel says in one place, as every copy of it has to.
pub spec fn cell(recipe: Recipe, nutrient: Nutrient, basis: Basis) -> Text {
  tally(recipe, nutrient, basis)?.text() else "–"
}

pub proof fn a_gap_is_marked_in_every_cell(recipe: Recipe, nutrient: Nutrient, basis: Basis) {
  require any portion in recipe.pot.left { not portion.ingredient.food.per_100_g.has(nutrient) }
  claim cell(recipe, nutrient, basis).starts_with("≥") or cell(recipe, nutrient, basis) == "–"
}

pub proof fn no_cell_is_complete_while_a_line_waits(
  recipe: Recipe,
  nutrient: Nutrient,
  basis: Basis,
) {
  require any line in recipe.pot.lines { line is :waiting(_) }
  claim cell(recipe, nutrient, basis).starts_with("≥") or cell(recipe, nutrient, basis) == "–"
}

// One row of the panel, for a copy of it that can't be touched.
pub fn figures_of(recipe: Recipe, nutrient: Nutrient) -> List<Text> {
  claim result == [
    cell(recipe, nutrient, :serving),
    cell(recipe, nutrient, :per_100_g),
    cell(recipe, nutrient, :dish),
  ]

  Basis.all.map(basis => tally(recipe, nutrient, basis)?.text() else "–")
}

pub fn water_label(recipe: Recipe) -> Text {
  lost = recipe.water_lost() else return "Water cooked off or taken up"
  if lost < 0 { "Water taken up" } else { "Water cooked off" }
}

// Says where a discard comes from, as in "50% of the fat from Bacon".
pub fn sources_of(deduction: Deduction) -> Text {
  names = deduction.from_sources().map(it => it.ingredient.food.name)
  sources = if names.size > 2 { "{names.size} ingredients" } else { series(names) }
  match (deduction.discard.kind, deduction.discard.amount) {
    (:fat, :percent(percent)) => "{micros.exact_text(percent)}% of the fat from {sources}"
    (:everything, :percent(percent)) => "{micros.exact_text(percent)}% of {sources}"
    (:fat, :weight(_)) => "Fat from {sources}"
    (:everything, :weight(_)) => "From {sources}"
  }
}

// Says what removing an ingredient did to a discard in grams, if anything.
pub fn fate_of(was: Discard, remaining: [Discard]) -> Text? {
  if was.amount is :percent(_) { return none }
  match remaining.first_where(it => it.id == was.id)?.amount {
    none => "“{was.label}” was removed too, since it came from that ingredient."
    some(:weight(weight)) if was.amount != :weight(weight) =>
      "“{was.label}” is now {micros.exact_text(weight)} g, which is what it took from the others."
    else => none
  }
}

pub const second_amount_warning = "An amount in the words is neither counted nor scaled."

pub const out_of_date_note = "The recipe has changed since the dish was weighed, so its weights and the figures per 100 g may be wrong."

pub fn footnotes(recipe: Recipe) -> List<Text> {
  claim result.has(out_of_date_note) == recipe.is_weight_out_of_date()

  var notes = List<Text>()
  var gaps = foods_with_gaps(recipe).map(it => "{it.name} has no figure for {gaps_in(it)}.")
  quotes = recipe.pot.waiting().map(it => "“{it}”")
  if not quotes.is_empty() { gaps.push("The figures leave out {series(quotes)}.") }
  if not gaps.is_empty() { notes.push("≥ marks an incomplete total. {gaps.join(" ")}") }
  if recipe.is_weight_out_of_date() { notes.push(out_of_date_note) }
  if recipe.weighing is none {
    notes.push(
      "The finished dish wasn't weighed, so its weights and the figures per 100 g don't allow for water lost or gained."
    )
  } else if is_too_light(recipe) {
    notes.push("The finished weight is too low to be right, so the figures per 100 g are too high.")
  }

  notes.push("These are estimates for what reaches the plate.")
  notes
}

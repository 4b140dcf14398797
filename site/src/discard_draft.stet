// What's in the dialog for a discard, and how that becomes one of a recipe's.
import ./draft { Outcome }
import ./problems
import ./rules/discard { Amount, Discard, Kind, Percent }
import ./rules/food { Weight }
import ./rules/ids { unused_id }
import ./rules/ingredient { Ingredient }
import ./rules/micros
import ./rules/pot { Deduction }
import ./rules/quantity
import ./rules/recipe { Recipe }
import ./rules/weight_field

pub type AmountUnit = grams | percent

// Another tab may give a ticked ingredient's id to a new one, so each id has its food's beside it.
pub type Ticks { food_ids: Map<Int, Int> = Map() }

pub fn Ticks.has(self, ingredient: Ingredient) -> Bool {
  @food_ids.get(ingredient.id) == ingredient.food.id
}

pub fn Ticks.set(edit self, ingredient: Ingredient, is_ticked: Bool) {
  if is_ticked {
    @food_ids[ingredient.id] = ingredient.food.id
  } else {
    _ = @food_ids.swap_remove(ingredient.id)
  }
}

pub data DiscardDraft {
  // It's none for a discard that isn't in the recipe yet.
  id: Int?,
  label: Text,
  kind: Kind,
  sources: Ticks = Ticks {},
  amount: Text = "",
  unit: AmountUnit = :grams,
}

pub fn DiscardDraft.of(deduction: Deduction) -> DiscardDraft {
  discard = deduction.discard
  var sources = Ticks {}
  for portion in deduction.from_sources() { sources.set(portion.ingredient, true) }
  (number, unit) = match discard.amount {
    :weight(weight) => (Int(weight), AmountUnit.grams)
    :percent(percent) => (Int(percent), AmountUnit.percent)
  }

  DiscardDraft {
    id: discard.id,
    label: discard.label,
    kind: discard.kind,
    sources,
    amount: micros.exact_text(number),
    unit,
  }
}

fn DiscardDraft.read_amount(self) -> Amount? {
  match @unit {
    :grams => :weight(try Weight.of(try weight_field.read(@amount)))
    :percent => :percent(try Percent.of(try quantity.parse(@amount.replace("%", ""))))
  }
}

// A new discard's id isn't chosen as the dialog opens, since another tab could take it meanwhile.
pub fn DiscardDraft.id_in(self, recipe: Recipe) -> Int {
  @id else unused_id(recipe.pot.discards().map(it => it.id))
}

// What would happen if this were saved in the recipe.
pub fn DiscardDraft.try_on(self, take recipe: Recipe) -> Outcome<Deduction> {
  sources = recipe.pot.ingredients().filter(it => @sources.has(it)).map(it => it.id)
  if sources.is_empty() { return :unfinished("Tick what it comes from.") }
  if @amount.is_blank() { return :unfinished("Say how much. An estimate will do.") }
  amount = @read_amount() else return :wrong(match @unit {
    :grams => "The weight has to be a number above 0, and no more than 100 kg."
    :percent => "The percentage has to be a number above 0, and no more than 100."
  })

  id = @id_in(recipe)
  label = if @label.is_blank() { "Discarded" } else { @label.trim() }
  recipe.apply(:put_discard(Discard { id, label, kind: @kind, sources, amount })) catch refusal {
    return :wrong(problems.of_refusal(refusal))
  }

  :ready(recipe.pot.deductions.first_where(it => it.discard.id == id) else panic("it was just put"))
}

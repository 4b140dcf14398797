// The dialog for adding or changing a line that's drained, skimmed or thrown away.
import widgets/dialog
import ../problems
import ../rules/discard { Amount, Discard, Kind, Percent }
import ../rules/figure { Figure }
import ../rules/food { Weight }
import ../rules/ids { unused_id }
import ../rules/ingredient { Ingredient, Portion }
import ../rules/micros
import ../rules/pot { Removal }
import ../rules/quantity
import ../rules/recipe { Recipe }
import ../rules/weight_field
import ../store

pub type AmountUnit = grams | percent

// Another tab may give a ticked ingredient's id to a new one, so each id has its food's beside it.
pub type Ticks { food_ids: Map<Int, Int> = Map() }

fn Ticks.has(self, ingredient: Ingredient) -> Bool {
  @food_ids.get(ingredient.id) == ingredient.food.id
}

fn Ticks.set(edit self, ingredient: Ingredient, is_ticked: Bool) {
  if is_ticked {
    @food_ids[ingredient.id] = ingredient.food.id
  } else {
    _ = @food_ids.swap_remove(ingredient.id)
  }
}

// What's in the dialog's fields.
pub data DiscardDraft {
  // It's none for a line that isn't in the recipe yet.
  id: Int?,
  label: Text,
  kind: Kind,
  sources: Ticks = Ticks {},
  amount: Text = "",
  unit: AmountUnit = :grams,
}

pub fn DiscardDraft.of(removal: Removal) -> DiscardDraft {
  line = removal.discard
  var sources = Ticks {}
  for portion in removal.from_sources() { sources.set(portion.ingredient, true) }
  (number, unit) = match line.amount {
    :weight(weight) => (Int(weight), AmountUnit.grams)
    :percent(percent) => (Int(percent), AmountUnit.percent)
  }

  DiscardDraft {
    id: line.id,
    label: line.label,
    kind: line.kind,
    sources,
    amount: micros.exact_text(number),
    unit,
  }
}

fn DiscardDraft.read_amount(self) -> Amount? {
  match @unit {
    :grams => :weight(try Weight.of(try weight_field.read(@amount)))
    :percent => :percent(try Percent.of(try quantity.parse(@amount.replace("%", ""))))
  }
}

// A new line's id isn't chosen as the dialog opens, since another tab could take it meanwhile.
fn DiscardDraft.id_in(self, recipe: Recipe) -> Int {
  @id else unused_id(recipe.pot.discards().map(it => it.id))
}

type Outcome = unfinished(next_step: Text) | wrong(reason: Text) | ready(Removal)

// What would happen if the draft were saved.
fn DiscardDraft.try_on(self, take recipe: Recipe) -> Outcome {
  sources = recipe.pot.ingredients().filter(it => @sources.has(it)).map(it => it.id)
  if sources.is_empty() { return :unfinished("Tick what it comes from.") }
  if @amount.is_blank() { return :unfinished("Say how much. An estimate will do.") }
  amount = @read_amount() else return :wrong(match @unit {
    :grams => "The weight has to be a number above 0, and no more than 100 kg."
    :percent => "The percentage has to be a number above 0, and no more than 100."
  })

  id = @id_in(recipe)
  label = if @label.is_blank() { "Discarded" } else { @label.trim() }
  recipe.apply(:put_discard(Discard { id, label, kind: @kind, sources, amount })) catch refusal {
    return :wrong(problems.of_refusal(refusal))
  }

  :ready(recipe.pot.removals.first_where(it => it.discard.id == id) else panic("it was just put"))
}

pub view DiscardForm(recipe: Recipe, start: DiscardDraft, on.close) {
  var draft = start
  live outcome = if start.id is none
      or recipe.pot.removals.any(it => DiscardDraft.of(it) == start) {
    @draft.try_on(recipe)
  } else {
    Outcome.wrong("This line has been changed or removed since you opened it. Cancel to see.")
  }

  fn save() {
    if @outcome is :ready(removal) and store.apply(:put_discard(removal.discard)) { on.close() }
  }

  // A stray click outside doesn't close this, and so lose what's in it.
  <dialog.AlertDialog aria-label="Leave something behind" on.close={on.close()}>
    <form on.submit={save()}>
      <h2>"Leave something behind"</h2>
      <label>"What to call it" <input value={edit @draft.label}/></label>
      <KindChoice kind={edit @draft.kind}/>
      <Sources
        portions={recipe.pot.left_before(start.id_in(recipe))}
        kind={@draft.kind}
        chosen={edit @draft.sources}
      />
      <div class="amount">
        <label>
          "How much" <input inputmode="decimal" autocomplete="off" value={edit @draft.amount}/>
        </label>
        <select aria-label="Measured in" value={edit @draft.unit}>
          <option value="grams">"grams"</option>
          <option value="percent">
            if @draft.kind == :fat { "% of their fat" } else { "% of what's ticked" }
          </option>
        </select>
      </div>
      <Preview outcome={@outcome}/>
      <footer>
        <button type="button" on.click={on.close()}>"Cancel"</button>
        <button class="primary" disabled={@outcome is not :ready(_)}>"Save"</button>
      </footer>
    </form>
  </dialog.AlertDialog>
}

view KindChoice(edit kind: Kind) {
  <label>
    "What it takes"
    <select value={edit @kind}>
      <option value="everything">"A share of each ingredient"</option>
      <option value="fat">"Only fat"</option>
    </select>
    <small>"Plain water needs no line, since the finished weight accounts for it."</small>
  </label>
}

view Sources(portions: [Portion], kind: Kind, edit chosen: Ticks) {
  <fieldset class="sources">
    <legend>"What it comes from"</legend>
    for portion in portions key portion.ingredient.id {
      name = portion.ingredient.food.name
      own_words = portion.ingredient.words
      <label>
        <input
          type="checkbox"
          aria-label={own_words.map(it => "{name} ({it})") else name}
          checked={@chosen.has(portion.ingredient)}
          on.change={@chosen.set(portion.ingredient, checked)}
        />
        <div>
          <span>{name}</span>
          if own_words is some(words) { <i>{words}</i> }
        </div>
        <small>{stock_text(portion, kind)}</small>
      </label>
    }
  </fieldset>
}

fn stock_text(portion: Portion, kind: Kind) -> Text {
  match kind {
    :everything => problems.limit_text(kind, portion.weight())
    :fat if portion.ingredient.food.knows(:fat) => problems.limit_text(kind, portion.fat)
    :fat => "fat unknown"
  }
}

view Preview(outcome: Outcome) {
  <p
    class="alert preview"
    class.danger={outcome is :wrong(_)}
    class.success={outcome is :ready(_)}
    role="status"
  >
    match outcome {
      :unfinished(text) | :wrong(text) => "{text}"
      :ready(removal) => "{effect_of(removal.from_sources())}"
    }
  </p>
}

fn effect_of(taken: [Portion]) -> Text {
  weight = Figure.of(:weight, taken).text()
  energy = Figure.of(:nutrient(:energy), taken).text()
  sodium = Figure.of(:nutrient(:sodium), taken).text()
  "This takes out {weight}, with {energy} and {sodium} of sodium."
}

// The dialog for adding or changing a discard.
import widgets/dialog
import ../discard_draft { DiscardDraft, Ticks }
import ../draft { Outcome }
import ../problems
import ../rules/discard { Kind }
import ../rules/figure { Figure }
import ../rules/ingredient { Portion }
import ../rules/pot { Deduction }
import ../rules/recipe { Recipe }
import ../store
import ./dialog_parts { Footer, Preview, changed_since_opened }

pub view DiscardForm(recipe: Recipe, start: DiscardDraft, on.close) {
  var draft = start
  live outcome: Outcome<Deduction> = if start.id is none
      or recipe.pot.deductions.any(it => DiscardDraft.of(it) == start) {
    @draft.try_on(recipe)
  } else {
    :wrong(changed_since_opened)
  }

  fn save() {
    if @outcome is :ready(deduction) and store.apply(:put_discard(deduction.discard)) { on.close() }
  }

  // A stray click outside doesn't close this, and so lose what's in it.
  <dialog.AlertDialog aria-label="Leave something behind" on.close={on.close()}>
    <form on.submit={save()}>
      <h2>"Leave something behind"</h2>
      <label>"What to call it" <input value={edit @draft.label}/></label>
      <KindChoice kind={edit @draft.kind}/>
      <Sources
        portions={recipe.pot.left_before(start.id_in(recipe))}
        kind={@draft.kind}
        chosen={edit @draft.sources}
      />
      <div class="amount">
        <label>
          "How much" <input inputmode="decimal" autocomplete="off" value={edit @draft.amount}/>
        </label>
        <select aria-label="Measured in" value={edit @draft.unit}>
          <option value="grams">"grams"</option>
          <option value="percent">
            if @draft.kind == :fat { "% of their fat" } else { "% of what's ticked" }
          </option>
        </select>
      </div>
      <Preview outcome={@outcome}>
        if @outcome is :ready(deduction) { "{effect_of(deduction.from_sources())}" }
      </Preview>
      <Footer can_save={@outcome is :ready(_)} on.close={on.close()}/>
    </form>
  </dialog.AlertDialog>
}

view KindChoice(edit kind: Kind) {
  <label>
    "What it takes"
    <select value={edit @kind}>
      <option value="everything">"A share of each ingredient"</option>
      <option value="fat">"Only fat"</option>
    </select>
    <small>"Plain water needs no line, since the finished weight accounts for it."</small>
  </label>
}

view Sources(portions: [Portion], kind: Kind, edit chosen: Ticks) {
  <fieldset class="sources">
    <legend>"What it comes from"</legend>
    for portion in portions key portion.ingredient.id {
      name = portion.ingredient.food.name
      own_words = portion.ingredient.words
      <label>
        <input
          type="checkbox"
          aria-label={own_words.map(it => "{name} ({it})") else name}
          checked={@chosen.has(portion.ingredient)}
          on.change={@chosen.set(portion.ingredient, checked)}
        />
        <div>
          <span>{name}</span>
          if own_words is some(words) { <i>{words}</i> }
        </div>
        <small>{stock_text(portion, kind)}</small>
      </label>
    }
  </fieldset>
}

fn stock_text(portion: Portion, kind: Kind) -> Text {
  match kind {
    :everything => problems.limit_text(kind, portion.weight())
    :fat if portion.ingredient.food.knows(:fat) => problems.limit_text(kind, portion.fat)
    :fat => "fat unknown"
  }
}

fn effect_of(taken: [Portion]) -> Text {
  weight = Figure.of(:weight, taken).text()
  energy = Figure.of(:nutrient(:energy), taken).text()
  sodium = Figure.of(:nutrient(:sodium), taken).text()
  "This takes out {weight}, with {energy} and {sodium} of sodium."
}

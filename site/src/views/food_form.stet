// The dialog for adding a food to the ingredient table, or changing one.
import widgets/dialog
import ../food_draft { FoodDraft }
import ../problems
import ../rules/food { Food, Nutrient, Piece }
import ../store
import ../words

var editing: FoodDraft? = none
var asked_for: Nutrient? = none

// Opens the page's `FoodEditor`, with the focus on a nutrient's field if one is given.
pub fn edit_food(draft: FoodDraft, nutrient: Nutrient? = none) {
  @editing = draft
  @asked_for = nutrient
}

pub view FoodEditor() {
  if @editing is some(start) {
    <FoodForm start={start} focus={@asked_for} on.close={@editing = none}/>
  }
}

pub view FoodForm(start: FoodDraft, focus: Nutrient? = none, on.save: Food, on.close) {
  var draft = start
  var problem: Text? = none
  live title = if start.id is none { Text("New ingredient") } else { "Edit {start.name}" }

  // Returns false, and says why, if the food is no longer the one that this form was opened on.
  fn check_is_current() -> Bool {
    store.catch_up()
    if start.id is none or store.foods.any(it => FoodDraft.of(it) == start) { return true }
    @problem = "This ingredient has been changed or deleted since you opened it. Cancel to see."
    false
  }

  fn save() {
    if not check_is_current() { return }
    finished = @draft.finish(store.foods) catch mistake {
      @problem = mistake.message
      return
    }

    is_saved = store.put_food(finished) catch conflict {
      @problem = problems.of_conflict(conflict)
      return
    }

    if not is_saved { return }
    on.save(finished)
    on.close()
  }

  fn delete(id: Int) {
    if not check_is_current() { return }
    store.remove_food(id) catch conflict {
      @problem = problems.of_conflict(conflict)
      return
    }

    on.close()
  }

  // A stray click outside doesn't close this, since there's a lot of typing to lose.
  <dialog.AlertDialog aria-label={@title} on.close={on.close()}>
    <form on.submit={save()} on.input={@problem = none}>
      <h2>{@title}</h2>
      <label>"Name" <input autocomplete="off" value={edit @draft.name}/></label>
      <Amounts draft={edit @draft} focus={focus}/>
      <Measures draft={edit @draft}/>
      if start.id is some(id) { <Uses recipe_names={store.recipes_with(id)}/> }
      if @problem is some(message) { <p class="alert danger" role="alert">{message}</p> }
      <footer>
        if start.id is some(id) {
          <button type="button" class="ghost delete" on.click={delete(id)}>"Delete"</button>
        }
        <button type="button" on.click={on.close()}>"Cancel"</button>
        <button class="primary">"Save"</button>
      </footer>
    </form>
  </dialog.AlertDialog>
}

view Amounts(edit draft: FoodDraft, focus: Nutrient?) {
  <fieldset class="pairs">
    if @draft.id is none {
      <legend>"Copy the figures from its packet"</legend>
      <div class="basis">
        <NumberField label="The weight that they're for" unit="g" text={edit @draft.basis}/>
      </div>
    } else {
      <legend>"In 100 g"</legend>
    }
    for i, nutrient in Nutrient.all key nutrient {
      // allow(old-index): Each nutrient always has the same place in the list.
      <NumberField
        label={nutrient.label}
        unit={nutrient.unit}
        text={edit @draft.amounts[i]}
        autofocus={focus == nutrient}
      />
    }
    <small>"Leave a figure blank if you don't know it. A blank is never taken for zero."</small>
  </fieldset>
}

view Measures(edit draft: FoodDraft) {
  <fieldset class="pairs">
    <legend>"To measure it by the spoon, the cup or the piece"</legend>
    <NumberField label="A cup weighs" unit="g" text={edit @draft.cup_weight}/>
    <NumberField label="A piece weighs" unit="g" text={edit @draft.piece_weight}/>
    <label>
      "Counted as"
      <select value={edit @draft.piece}>
        for piece in Piece.all { <option value={piece.name}>{piece.plural}</option> }
      </select>
    </label>
  </fieldset>
}

view NumberField(label: Str, unit: Str, edit text: Text, ...input) {
  <label class="number-field">
    {label}
    <span class="input">
      <input
        aria-label={label}
        inputmode="decimal"
        autocomplete="off"
        placeholder="?"
        value={edit @text}
        ...
      />
      <span class="muted">{unit}</span>
    </span>
  </label>
}

view Uses(recipe_names: [Text]) {
  if not recipe_names.is_empty() {
    <small class="uses">
      "A change applies to {words.series(recipe_names.map(it => "“{it}”"))}."
    </small>
  }
}

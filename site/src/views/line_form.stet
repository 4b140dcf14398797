// The dialogs for an ingredient line's amount, unit, food and words, and for a heading's words.
import unicode
import widgets/combobox
import widgets/dialog
import ../draft { Outcome }
import ../food_draft { FoodDraft }
import ../line_draft { LineDraft }
import ../rules/food { Food }
import ../rules/food_search
import ../rules/ingredient { Ingredient }
import ../rules/line { Heading, Line }
import ../rules/micros { grams_text }
import ../rules/recipe { Recipe }
import ../rules/second_amount { has_second_amount }
import ../store
import ../words
import ./dialog_parts { Footer, Preview, changed_since_opened }
import ./food_form { FoodForm }
import ./offer { NewFoodRow, Offer }
import ./selection { select_text }

pub view LineForm(recipe: Recipe, line: Line, on.close) {
  match line {
    :heading(heading) => <HeadingForm recipe={recipe} heading={heading} on.close={on.close()}/>
    :counted(ingredient) => {
      start = LineDraft.of(ingredient)
      <IngredientForm recipe={recipe} line={line} start={start} on.close={on.close()}/>
    }
    :waiting(waiting) => {
      start = LineDraft.read(waiting.text, store.foods)
      <IngredientForm recipe={recipe} line={line} start={start} on.close={on.close()}/>
    }
  }
}

view HeadingForm(recipe: Recipe, heading: Heading, on.close) {
  var typed = heading.text
  live text = Text(unicode.trim(@typed))
  live is_current = recipe.pot.lines.has(:heading(heading))

  fn save() {
    if store.apply(:reword_heading(Heading { ..heading, text: @text })) { on.close() }
  }

  <dialog.AlertDialog aria-label="Reword the heading" on.close={on.close()}>
    <form on.submit={save()}>
      <h2>"Reword the heading"</h2>
      <label>"Heading" <input autocomplete="off" value={edit @typed}/></label>
      if not @is_current {
        <Preview outcome={Outcome<Heading>.wrong(changed_since_opened)}/>
      }
      <Footer can_save={@is_current and not @text.is_empty()} on.close={on.close()}/>
    </form>
  </dialog.AlertDialog>
}

view IngredientForm(recipe: Recipe, line: Line, start: LineDraft, on.close) {
  var draft = start
  var search = start.food?.name else ""
  var is_making_food = false
  live found = food_search.matches(@search, store.foods)
  live outcome: Outcome<Ingredient> = if recipe.pot.lines.has(line) {
    @draft.try_on(recipe, line.id(), store.foods)
  } else {
    :wrong(changed_since_opened)
  }

  fn choose(food: Food) {
    @draft.food = food
    @search = food.name
  }

  fn save() {
    if @outcome is :ready(finished) and store.apply(:put_ingredient(finished)) { on.close() }
  }

  <dialog.AlertDialog aria-label="Ingredient line" on.close={on.close()}>
    <form on.submit={save()}>
      <h2>"Ingredient line"</h2>
      if line is :waiting(waiting) { <p class="pasted muted">"You pasted “{waiting.text}”."</p> }
      <MeasureFields draft={edit @draft}/>
      <label>
        "Food"
        <combobox.Combobox
          aria-label="Food"
          placeholder="Search the table, or name a new food"
          popup_class="offers"
          mode={:auto_highlight}
          text={@search}
          options={@found.map(it => Offer.listed(it)) + [Offer.new_food]}
          on.focus={select_text(event.handle)}
          on.input={
            @search = value
            @draft.food = none
          }
          on.pick={if value is :listed(food) { choose(food) } else { @is_making_food = true }}
        >
          view row(offer) {
            if offer is :listed(food) {
              <span>{food.name}</span>
            } else {
              <NewFoodRow/>
            }
          }
        </combobox.Combobox>
      </label>
      <label>
        "Your words"
        <input aria-label="Your words" autocomplete="off" value={edit @draft.words}/>
        <small>"Leave this blank to print the food's name."</small>
      </label>
      if has_second_amount(@draft.words) {
        <p class="alert warning second-amount" role="status">{words.second_amount_warning}</p>
      }
      <Preview outcome={@outcome}>
        if @draft.printed() is some(text) { <span>"It will print as " <b>{text}</b></span> }
        if @outcome is :ready(counted) {
          <small>"Counted as {grams_text(counted.weight())} of {counted.food.name}"</small>
        }
      </Preview>
      <Footer can_save={@outcome is :ready(_)} on.close={on.close()}/>
    </form>
  </dialog.AlertDialog>
  if @is_making_food {
    is_searching = @draft.food is none and not @search.is_blank()
    <FoodForm
      start={FoodDraft.named(if is_searching { @search } else { @draft.words })}
      on.save={choose(value)}
      on.close={@is_making_food = false}
    />
  }
}

view MeasureFields(edit draft: LineDraft) {
  fn choose_unit(label: Str) {
    if @draft.units().first_where(it => it.label() == label) is some(unit) { @draft.unit = unit }
  }

  <div class="measure">
    <label>"Amount" <input autocomplete="off" value={edit @draft.amount}/></label>
    <label>
      "Unit"
      <select aria-label="Unit" value={@draft.unit.label()} on.change={choose_unit(value)}>
        for label in @draft.units().map(it => it.label()) { <option value={label}>{label}</option> }
      </select>
    </label>
  </div>
}

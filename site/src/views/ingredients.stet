// The list of what goes into a recipe.
import icons { Icon }
import extra/sortable { Sortable }
import ../food_draft { FoodDraft }
import ../problems
import ../rules/ingredient { Ingredient, Portion }
import ../rules/line { Heading, Line, Waiting }
import ../rules/measure { Measure, Quantity, Unit }
import ../rules/micros { grams_text }
import ../rules/pot { Pot }
import ../rules/quantity
import ../rules/recipe { Recipe }
import ../rules/second_amount { has_second_amount }
import ../store
import ../words
import ./food_form { edit_food }
import ./line_form { LineForm }
import ./selection { select_text }

// Only a counted line has a portion left in the pot.
data Row { line: Line, left: Portion? }

fn rows_of(pot: Pot) -> List<Row> {
  left = Map.of(pot.left, it => (it.ingredient.id, it))
  pot.lines.map(it => Row { line: it, left: left.get(it.id()) })
}

fn name_of(line: Line) -> Text {
  match line {
    :counted(ingredient) => ingredient.food.name
    :heading(heading) => heading.text
    :waiting(waiting) => waiting.text
  }
}

pub view Ingredients(recipe: Recipe) {
  var editing: Line? = none

  // A settled line has a new row, so the button that the focus would go back to is gone.
  fn close(id: Int) {
    @editing = none
    Window.focus("change-{id}")
  }

  fn reorder(move: sortable.Move<Int>) {
    var order = recipe.pot.lines.map(it => it.id())
    move.apply(edit order, id => id)
    store.apply(:reorder_lines(order))
  }

  if recipe.pot.lines.is_empty() {
    <p class="empty">"The pot is empty. Add your first ingredient above."</p>
  } else {
    <Sortable
      class="ingredients"
      items={rows_of(recipe.pot)}
      id={it => it.line.id()}
      name={it => name_of(it.line)}
      label="Ingredients"
      by_handle_only
      on.move={reorder(value)}
    >
      view row(item) {
        match item.line {
          :counted(ingredient) => if item.left is some(left) {
            <IngredientRow ingredient={ingredient} left={left} on.edit={@editing = item.line}/>
          }
          :heading(heading) => <HeadingRow heading={heading} on.edit={@editing = item.line}/>
          :waiting(waiting) => <WaitingRow waiting={waiting} on.edit={@editing = item.line}/>
        }
      }
    </Sortable>
  }
  if @editing is some(line) {
    <LineForm recipe={recipe} line={line} on.close={close(line.id())}/>
  }
}

view IngredientRow(ingredient: Ingredient, left: Portion, on.edit) {
  food = ingredient.food

  <div class="ingredient">
    <input
      id="quantity-{ingredient.id}"
      aria-label="Amount of {food.name}"
      autocomplete="off"
      value={ingredient.measure.quantity_text()}
      on.focus={select_text(event.handle)}
      on.change={set_quantity(ingredient, value)}
    />
    <select
      aria-label="Unit for {food.name}"
      value={ingredient.measure.unit}
      on.change={set_measure(ingredient, Measure.near(ingredient.weight(), value, food))}
    >
      for unit in measure.units_for(food) {
        <option value={unit.name}>
          {Measure { ..ingredient.measure, unit }.unit_text(food.piece)}
        </option>
      }
    </select>
    <div class="about">
      <span class="name">{ingredient.words else food.name}</span>
      if ingredient.words is not none { <small class="counted-as">"Counted as {food.name}"</small> }
      <small class="weights">{weights_text(left)}</small>
      if has_second_amount(ingredient.words else "") {
        <small class="second-amount">{words.second_amount_warning}</small>
      }
      if not food.missing().is_empty() {
        <button
          class="link gap"
          on.click={edit_food(FoodDraft.of(food), nutrient: food.missing().first())}
        >
          "No figure for {words.gaps_in(food)}"
        </button>
      }
    </div>
    <Buttons id={ingredient.id} name={food.name} on.edit={on.edit()}/>
  </div>
}

view HeadingRow(heading: Heading, on.edit) {
  <div class="heading">
    <h3 class="name">{heading.text}</h3>
    <Buttons id={heading.id} name={heading.text} on.edit={on.edit()}/>
  </div>
}

view WaitingRow(waiting: Waiting, on.edit) {
  <div class="waiting">
    <div>
      <span class="name">{waiting.text}</span>
      <small class="reason"><b>"Waiting."</b>" {problems.of_waiting(waiting.reason)}"</small>
    </div>
    <Buttons id={waiting.id} name={waiting.text} verb="Settle" on.edit={on.edit()}/>
  </div>
}

view Buttons(id: Int, name: Str, verb: Str = "Change", on.edit) {
  <div class="buttons">
    <button
      class="ghost icon small"
      id="change-{id}"
      aria-label="{verb} {name}"
      on.click={on.edit()}
    >
      <Icon name={icons.pencil}/>
    </button>
    <button class="ghost icon small" aria-label="Remove {name}" on.click={store.remove_line(id)}>
      <Icon name={icons.x}/>
    </button>
  </div>
}

fn weights_text(left: Portion) -> Text {
  went_in = left.ingredient.weight()
  if left.weight() == went_in { return grams_text(went_in) }
  "{grams_text(went_in)} in, {grams_text(went_in - left.weight())} discarded"
}

fn set_quantity(ingredient: Ingredient, typed: Str) {
  if quantity.parse(typed) is some(number) {
    set_measure(ingredient, Quantity.of(number)
      .map(it => Measure { ..ingredient.measure, quantity: it }))
  } else {
    store.refuse("An amount has to be a number, such as 2, 0.5 or 1 1/2.")
  }
}

fn set_measure(ingredient: Ingredient, wanted: Measure?) {
  if wanted is some(chosen) and chosen.weigh(ingredient.food) is not none {
    store.apply(:put_ingredient(Ingredient { ..ingredient, measure: chosen }))
  } else {
    store.refuse("An ingredient has to weigh something, and no more than 100 kg.")
  }
}

// The field that picks an ingredient from the table.
import widgets/combobox
import ../rules/entry { Entry }
import ../rules/food { Food }
import ../rules/ids { unused_id }
import ../rules/ingredient { Ingredient }
import ../store

pub view Adder() {
  var typed = ""
  live line = Entry.read(@typed)
  live found = @line.matches(store.foods)
  live usable = @found.filter(it => @line.measure_for(it) is not none)
  live unusable = @found.filter(it => @line.measure_for(it) is none)

  fn add(food: Food) {
    measure = @line.measure_for(food) else return
    id = unused_id(store.open_recipe.pot.ingredients().map(it => it.id))
    if not store.apply(:put_ingredient(Ingredient { id, food, measure })) { return }

    // If the cook gave no amount, that's what they need to do next.
    if @line.quantity is none { Window.focus("quantity-{id}") }
    @typed = ""
  }

  <combobox.Combobox
    aria-label="Add an ingredient"
    placeholder="Add an ingredient, such as 2 tbsp honey"
    mode={:auto_highlight}
    text={@typed}
    options={@usable + @unusable}
    disabled={@unusable}
    no_options="Nothing in the table has that name."
    on.input={@typed = value}
    on.pick={add(value)}
  >
    view row(food) {
      <span class="offer">
        <span class="name">{food.name}</span>
        <small>{@line.measure_for(food)?.text(food) else "can't be measured that way"}</small>
      </span>
    }
  </combobox.Combobox>
}

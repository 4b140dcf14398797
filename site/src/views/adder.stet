// The field that picks an ingredient from the table.
import text_search
import widgets/combobox
import widgets/toasts
import ../food_draft { FoodDraft }
import ../rules/entry { Entry }
import ../rules/food { Food }
import ../rules/food_search
import ../rules/ingredient { Ingredient }
import ../rules/typed_line { measure_for }
import ../store
import ./food_form { FoodForm }
import ./offer { NewFoodRow, Offer }

pub view Adder() {
  var typed = ""
  var is_making_food = false
  live line = typed_line.read(@typed)
  live found = food_search.matches(@line.words, store.foods)
  live usable = @found.filter(it => measure_for(@line, it) is not none).map(it => Offer.listed(it))
  live unusable = @found.filter(it => measure_for(@line, it) is none).map(it => Offer.listed(it))
  live is_new_name = not @found.any(it => text_search.equals_no_case(it.name, @line.words))
  live offers = @usable + @unusable + if @is_new_name { [Offer.new_food] } else { [] }

  fn add(food: Food) {
    measure = measure_for(@line, food) else {
      toasts.show(
        "{food.name} is in the table, but can't be measured that way. Try grams.",
        kind: :warning,
      )
      return
    }

    id = store.open_recipe.pot.id_for_new_line()
    if not store.apply(:put_ingredient(Ingredient { id, food, measure })) { return }

    // If the cook gave no amount, that's what they need to do next.
    if @line.quantity is none { Window.focus("quantity-{id}") }
    @typed = ""
  }

  <div class="adder">
    <combobox.Combobox
      aria-label="Add an ingredient"
      placeholder="Add an ingredient, such as 2 tbsp honey"
      popup_class="offers"
      mode={:auto_highlight}
      text={@typed}
      options={@offers}
      disabled={@unusable}
      on.input={@typed = value}
      on.pick={if value is :listed(food) { add(food) } else { @is_making_food = true }}
    >
      view row(offer) { <OfferRow offer={offer} line={@line}/> }
    </combobox.Combobox>
  </div>
  if @is_making_food {
    <FoodForm
      start={FoodDraft.named(@line.words)}
      on.save={add(value)}
      on.close={@is_making_food = false}
    />
  }
}

view OfferRow(offer: Offer, line: Entry) {
  if offer is :listed(food) {
    <span class="offer">
      <span class="name">{food.name}</span>
      <small>{measure_for(line, food)?.text(food.piece) else "can't be measured that way"}</small>
    </span>
  } else {
    <NewFoodRow/>
  }
}

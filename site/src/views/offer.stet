// The choices that a search for a food gives, in the one-line field and in a line's dialog.
import ../rules/food { Food }

pub type Offer = listed(Food) | new_food

pub view NewFoodRow() {
  <span class="new-food">"Add a new ingredient to the table…"</span>
}

// A recipe, and the changes that a cook can make to it.
import ./discard { Discard }
import ./food { max_weight }
import ./ids { put }
import ./ingredient { Ingredient }
import ./micros { Micros, one }
import ./pot { Pot }

pub const max_servings = 999

pub type Servings = Int where 1 <= it <= max_servings
pub type FinishedWeight = Int where one <= it <= max_weight

pub data Recipe {
  key id: Int,
  title: Text = "",
  servings: Servings = 4,
  pot: Pot,
  finished_weight: FinishedWeight? = none,
  method: Text = "",
}

pub fn Recipe.blank(id: Int) -> Recipe { Recipe { id, pot: Pot.empty() } }

pub fn Recipe.name(self) -> Text {
  if @title.is_blank() { "Untitled recipe" } else { @title.trim() }
}

// What the dish would weigh if it neither lost nor gained any water.
pub fn Recipe.uncooked_weight(self) -> Micros { @pot.left.sum(portion => portion.weight()) }

pub fn Recipe.weight(self) -> Micros {
  claim result == (@finished_weight else @pot.left.sum(it => it.fat + it.lean))

  if @finished_weight is some(weighed) { weighed } else { @uncooked_weight() }
}

// It's negative if the dish took up water, as pasta does.
pub fn Recipe.water_lost(self) -> Int { @uncooked_weight() - @weight() }

// A `put` replaces the line that has the same id, or else adds one at the end.
pub type Change =
  | put_ingredient(Ingredient)
  | remove_ingredient(id: Int)
  | reorder_ingredients(ids: List<Int>)
  | put_discard(Discard)
  | remove_discard(id: Int)

// Fails with a `pot.Refusal` if any discard would then take more than there is.
pub fn Recipe.apply(edit self, change: Change) {
  claim if fails { identical(self, old self) }

  var ingredients = @pot.ingredients(), discards = @pot.discards()
  match change {
    :put_ingredient(ingredient) => put(edit ingredients, ingredient, it => it.id)
    :reorder_ingredients(order) => ingredients.sort_by(it => order.find(it.id) else order.size)
    :put_discard(discard) => put(edit discards, discard, it => it.id)
    :remove_discard(id) => discards.retain(it => it.id != id)
    :remove_ingredient(id) => {
      ingredients.retain(it => it.id != id)
      for edit discard in discards { discard.sources.retain(source => source != id) }
      discards.retain(it => not it.sources.is_empty())
    }
  }

  @pot = Pot.of(ingredients, discards)
}

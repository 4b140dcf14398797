// The page's state, which is saved in the browser. The views change it only by calling these
// functions.
import storage
import widgets/toasts
import ./problems
import ./rules/kitchen { Kitchen }
import ./rules/recipe { Change, FinishedWeight, Recipe, Servings }
import ./samples/foods as sample_foods
import ./samples/recipes as sample_recipes

live saved =
  storage.slot("kitchen", Kitchen { foods: sample_foods.all, recipes: sample_recipes.all })

pub live foods = @saved.value.foods
pub live open_recipe = @saved.value.recipes[0]

fn change_recipe<E>(make_change: pure fn(edit Recipe) fails E) fails E {
  @saved.change(it => make_change(edit it.recipes[0]))
}

// Changes the open recipe's lines, or else tells the cook why not and returns false.
pub fn apply(change: Change) -> ignorable Bool {
  change_recipe(it => it.apply(change)) catch refusal {
    refuse(problems.of_refusal(refusal))
    return false
  }

  true
}

pub fn set_servings(servings: Servings) { change_recipe(it => it.servings = servings) }

pub fn set_finished_weight(weight: FinishedWeight?) {
  change_recipe(it => it.finished_weight = weight)
}

pub fn refuse(reason: Str) {
  toasts.show("{reason} Nothing was changed.", kind: :error, duration: 10s)
}

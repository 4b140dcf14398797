// The page's state, which is saved in the browser. The views change it only by calling these
// functions.
import storage
import widgets/toasts
import ./problems
import ./rules/kitchen { Kitchen }
import ./rules/recipe { Change, FinishedWeight, Recipe, Servings }
import ./samples/foods as sample_foods
import ./samples/recipes as sample_recipes

live saved =
  storage.slot("kitchen", Kitchen { foods: sample_foods.all, recipes: sample_recipes.all })

live last_opened = storage.slot("last-opened", 1)

// Each tab has its own open recipe, and a new one starts with whichever was opened last.
var open_id = @last_opened.value

pub live foods = @saved.value.foods
pub live recipes = @saved.value.recipes
pub live open_recipe = @saved.value.recipe_or_first(@open_id)

pub fn open(id: Int) {
  @open_id = id
  @last_opened.set(id)
}

pub fn add_recipe(recipe: Recipe) { open(@saved.change(it => it.add_recipe(recipe))) }

pub fn remove_recipe(id: Int) { @saved.change(it => it.remove_recipe(id)) }

fn change_recipe<E>(make_change: pure fn(edit Recipe) fails E) fails E {
  id = @open_recipe.id
  @saved.change(it => {
    // Another tab may have just deleted it.
    if edit it.recipes.first_where(other => other.id == id) is some(found) {
      make_change(edit found)
    }
  })
}

// Changes the open recipe's lines, or else tells the cook why not and returns false.
pub fn apply(change: Change) -> ignorable Bool {
  change_recipe(it => it.apply(change)) catch refusal {
    refuse(problems.of_refusal(refusal))
    return false
  }

  true
}

pub type Writing = title | method

pub fn write(writing: Writing, text: Str) {
  change_recipe(it => match writing {
    :title => it.title = text
    :method => it.method = text
  })
}

pub fn set_servings(servings: Servings) { change_recipe(it => it.servings = servings) }

pub fn set_finished_weight(weight: FinishedWeight?) {
  change_recipe(it => it.finished_weight = weight)
}

pub fn refuse(reason: Str) {
  toasts.show("{reason} Nothing was changed.", kind: :error, duration: 10s)
}

// Everything that a cook keeps: their ingredient table and their recipes.
import json { Json }
import ./food { Food }
import ./ids { are_distinct, put, unused_id }
import ./ingredient { Ingredient }
import ./pot { Pot }
import ./recipe { Recipe }

pub data Kitchen { foods: List<Food>, recipes: List<Recipe> } where not recipes.is_empty()

pub Kitchen is Json

// Why the table can't be changed. Each case names the recipe that stands in the way.
pub type Conflict =
  | in_use(recipe_name: Text)
  | unweighable(recipe_name: Text, ingredient: Ingredient)
  | refused(recipe_name: Text, refusal: pot.Refusal)

pub fn Kitchen.recipe_or_first(self, id: Int) -> Recipe {
  @recipes.first_where(it => it.id == id) else @recipes[0]
}

// Gives the recipe an id of its own, and returns that.
pub fn Kitchen.add_recipe(edit self, recipe: Recipe) -> Int {
  id = unused_id(@recipes.map(it => it.id))
  @recipes.push(Recipe { ..recipe, id })
  id
}

// A blank recipe takes the place of the last one.
pub fn Kitchen.remove_recipe(edit self, id: Int) {
  others = @recipes.filter(it => it.id != id)
  @recipes = if others.is_empty() { [Recipe.blank(id + 1)] } else { others }
}

// Adds a food to the table, or changes it there and in every recipe.
pub fn Kitchen.put_food(edit self, food: Food) {
  claim if fails { identical(self, old self) }

  @recipes = @recipes.map(recipe => with_food(recipe, food))
  put(edit @foods, food, it => it.id)
}

fn with_food(recipe: Recipe, food: Food) -> Recipe {
  ingredients = recipe.pot.ingredients().map(it => {
    if it.food.id != food.id { return it }
    if it.measure.weigh(food) is none { fail Conflict.unweighable(recipe.name(), it) }
    Ingredient { ..it, food }
  })

  remade = Pot.of(ingredients, recipe.pot.discards()) catch refusal {
    fail Conflict.refused(recipe.name(), refusal)
  }

  Recipe { ..recipe, pot: remade }
}

pub fn Kitchen.recipes_with(self, food_id: Int) -> List<Text> {
  users = @recipes.filter(recipe => recipe.pot.left.any(it => it.ingredient.food.id == food_id))
  users.map(recipe => recipe.name())
}

pub fn Kitchen.remove_food(edit self, id: Int) {
  if @recipes_with(id).first() is some(name) { fail Conflict.in_use(name) }
  @foods.retain(it => it.id != id)
}

// A file may have been edited by hand, so this checks what the functions above keep true.
pub fn Kitchen.from_backup(text: Str) -> Kitchen? {
  found = try json.try_decode<Kitchen>(text)
  is_sound = are_distinct(found.foods.map(it => it.id))
    and are_distinct(found.recipes.map(it => it.id))
    and found.recipes.all(recipe => found.can_hold(recipe.pot))

  if is_sound { found } else { none }
}

fn Kitchen.can_hold(self, contents: Pot) -> Bool {
  are_distinct(contents.ingredients().map(it => it.id))
    and are_distinct(contents.discards().map(it => it.id))
    and contents.ingredients().all(it => @foods.has(it.food))
}

// Everything that a cook keeps: their ingredient table and their recipes.
import json { Json }
import ./batch { Batch, is_scaled }
import ./food { Food }
import ./ids { are_distinct, is_put, put, unused_id }
import ./ingredient { Ingredient }
import ./line { Line }
import ./pot { Pot }
import ./recipe { Recipe }

pub data Kitchen { foods: List<Food>, recipes: List<Recipe> } where not recipes.is_empty()

pub Kitchen is Json

// Why the table can't be changed. Each case names the recipe that stands in the way.
pub type Conflict =
  | in_use(recipe_name: Text)
  | counted_by_piece(recipe_name: Text, ingredient: Ingredient)
  | unweighable(recipe_name: Text, ingredient: Ingredient)
  | refused(recipe_name: Text, refusal: pot.Refusal)

// Each ingredient has its own copy of its food. One that fell behind the table could hide a gap.
spec fn Kitchen.is_in_step(self) -> Bool {
  every recipe in @recipes {
    every ingredient in recipe.pot.ingredients() { @foods.has(ingredient.food) }
  }
}

pub fn Kitchen.recipe_or_first(self, id: Int) -> Recipe {
  @recipes.first_where(it => it.id == id) else @recipes[0]
}

// Gives the recipe an id of its own, and returns that.
pub fn Kitchen.add_recipe(edit self, recipe: Recipe) -> Int {
  claim every other in old @recipes { other.id != result }
  claim identical(@recipes, old @recipes + [Recipe { ..recipe, id: result }])
  claim identical(@foods, old @foods)

  id = unused_id(@recipes.map(it => it.id))
  @recipes.push(Recipe { ..recipe, id })
  id
}

// A blank recipe takes the place of the last one.
pub fn Kitchen.remove_recipe(edit self, id: Int) {
  spec kept = (old @recipes).filter(it => it.id != id)
  claim if kept.size > 0 { identical(@recipes, kept) }
  claim every recipe in @recipes { recipe.id != id }
  claim identical(@foods, old @foods)
  claim never panics

  others = @recipes.filter(it => it.id != id)
  @recipes = if others.is_empty() { [Recipe.blank(unused_id([id]))] } else { others }
}

// Fails with a `batch.Obstacle`.
pub fn Kitchen.scale_recipe(edit self, id: Int, batch: Batch) {
  // It changes all of the recipe or none of it, and never another recipe or the table.
  claim if fails { identical(self, old self) }
  claim identical(@foods, old @foods) and @recipes.size == old @recipes.size
  claim every i, was in old @recipes { was.id == id or identical(@recipes[i], was) }
  claim if succeeds and (old @recipes).find_where(it => it.id == id) is some(position) {
    is_scaled(@recipes[position], (old @recipes)[position], batch)
  }

  claim fails == (Batch.of failed _)

  at = @recipes.find_where(it => it.id == id) else return
  @recipes[at] = batch.of(@recipes[at])
}

// Adds a food to the table, or changes it there and in every recipe.
pub fn Kitchen.put_food(edit self, food: Food) {
  claim if fails { identical(self, old self) }
  claim if succeeds { is_put(@foods, old @foods, food, it => it.id) }
  claim if succeeds {
    @recipes.size == old @recipes.size
      and every i in 0..@recipes.size { is_with_food(@recipes[i], (old @recipes)[i], food) }
  }

  claim every i, was in old @recipes { have_same_units(@recipes[i].pot.lines, was.pot.lines) }
  claim if old @is_in_step() { @is_in_step() }
  claim fails == (with_food failed _)

  @recipes = @recipes.map(recipe => with_food(recipe, food))
  put(edit @foods, food, it => it.id)
}

// A piece takes its name from its food, so this compares the units as a cook reads them.
spec fn have_same_units(lines: [Line], earlier: [Line]) -> Bool {
  lines.size == earlier.size and every i in 0..earlier.size {
    if earlier[i] is :counted(was) {
      lines[i] is :counted(now)
        and now.measure.unit_text(now.food.piece) == was.measure.unit_text(was.food.piece)
    }
  }
}

// Each ingredient that's of this food has its new figures, and nothing else that the cook entered
// differs.
spec fn is_with_food(recipe: Recipe, earlier: Recipe, food: Food) -> Bool {
  identical(recipe, Recipe { ..earlier, pot: recipe.pot })
    and recipe.pot.discards() == earlier.pot.discards()
    and have_food(recipe.pot.lines, earlier.pot.lines, food)
}

spec fn have_food(lines: [Line], earlier: [Line], food: Food) -> Bool {
  lines.size == earlier.size and every i in 0..earlier.size {
    if earlier[i] is :counted(was) and was.food.id == food.id {
      lines[i] is :counted(now)
        and (now.id, now.measure, now.words) == (was.id, was.measure, was.words)
        and identical(now.food, food)
    } else {
      identical(lines[i], earlier[i])
    }
  }
}

fn with_food(recipe: Recipe, food: Food) -> Recipe {
  claim if succeeds { is_with_food(result, recipe, food) }
  claim if succeeds { have_same_units(result.pot.lines, recipe.pot.lines) }
  claim if succeeds {
    every now in result.pot.ingredients() {
      identical(now.food, food)
        or (now.food.id != food.id and any was in recipe.pot.ingredients() { identical(was, now) })
    }
  }

  // It's refused only if a line would count another kind of piece, a measure could no longer be
  // weighed, or the discards would no longer fit.
  spec changes_a_piece = any line in recipe.pot.lines {
    line is :counted(it)
      and it.food.id == food.id
      and it.measure.unit == :piece
      and it.food.piece != food.piece
  }

  spec is_unweighable = any line in recipe.pot.lines {
    line is :counted(it) and it.food.id == food.id and it.measure.weigh(food) is none
  }

  claim fails == (changes_a_piece or is_unweighable or Pot.of_lines failed _)
  claim before Pot.of_lines(new_lines, discards) {
    have_food(new_lines, recipe.pot.lines, food) and discards == recipe.pot.discards()
  }

  lines = recipe.pot.lines.map(line => {
    :counted(it) = line else return line
    if it.food.id != food.id { return line }
    if it.measure.unit == :piece and it.food.piece != food.piece {
      fail Conflict.counted_by_piece(recipe.name(), it)
    }

    if it.measure.weigh(food) is none { fail Conflict.unweighable(recipe.name(), it) }
    Line.counted(Ingredient { ..it, food })
  })

  remade = Pot.of_lines(lines, recipe.pot.discards()) catch refusal {
    fail Conflict.refused(recipe.name(), refusal)
  }

  Recipe { ..recipe, pot: remade }
}

pub fn Kitchen.recipes_with(self, food_id: Int) -> List<Text> {
  users = @recipes.filter(recipe => recipe.pot.left.any(it => it.ingredient.food.id == food_id))
  users.map(recipe => recipe.name())
}

pub fn Kitchen.remove_food(edit self, id: Int) {
  claim fails == any recipe in old @recipes {
    any portion in recipe.pot.left { portion.ingredient.food.id == id }
  }

  claim identical(@foods, if fails { old @foods } else { (old @foods).filter(it => it.id != id) })
  claim identical(@recipes, old @recipes)
  claim if old @is_in_step() { @is_in_step() }

  if @recipes_with(id).first() is some(name) { fail Conflict.in_use(name) }
  @foods.retain(it => it.id != id)
}

// A file may have been edited by hand, so this checks what the functions above keep true.
pub fn Kitchen.from_backup(text: Str) -> Kitchen? {
  claim if result is some(restored) { restored.is_in_step() }

  found = try json.try_decode<Kitchen>(text)
  is_sound = are_distinct(found.foods.map(it => it.id))
    and are_distinct(found.recipes.map(it => it.id))
    and found.recipes.all(recipe => found.can_hold(recipe.pot))

  if is_sound { found } else { none }
}

fn Kitchen.can_hold(self, contents: Pot) -> Bool {
  are_distinct(contents.lines.map(it => it.id()))
    and are_distinct(contents.discards().map(it => it.id))
    and contents.ingredients().all(it => @foods.has(it.food))
}

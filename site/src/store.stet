// The page's state, which is saved in the browser. The views change it only by calling these
// functions.
import storage
import ./rules/kitchen { Kitchen }
import ./samples/foods
import ./samples/recipes

live saved = storage.slot("kitchen", Kitchen { foods: foods.all, recipes: recipes.all })

pub live recipe = @saved.value.recipes[0]

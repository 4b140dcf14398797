// The open recipe's title, and the menu of all the recipes.
import icons { Icon }
import widgets/dialog
import widgets/menus
import ../rules/recipe { Recipe }
import ../store

pub view RecipeBar(recipe: Recipe) {
  <div class="recipe-bar">
    <input
      id="title"
      aria-label="Recipe title"
      placeholder="Name your recipe"
      autocomplete="off"
      value={recipe.title}
      on.input={store.write(:title, value)}
    />
    <RecipeMenu open={recipe}/>
    <button class="primary" on.click={start(Recipe.blank(0))}>
      <Icon name={icons.plus}/>"New recipe"
    </button>
  </div>
}

view RecipeMenu(open: Recipe) {
  <menus.Menu>
    view label() {
      <Icon name={icons.book_open}/>"My recipes"<Icon name={icons.chevron_down}/>
    }
    for other in store.recipes {
      <menus.RadioItem checked={other.id == open.id} on.click={store.open(other.id)}>
        {other.name()}
      </menus.RadioItem>
    }
    <hr/>
    <menus.MenuItem on.click={store.scale(:half)}>
      <Icon name={icons.divide}/>"Halve it"
    </menus.MenuItem>
    <menus.MenuItem on.click={store.scale(:double)}>
      <Icon name={icons.asterisk}/>"Double it"
    </menus.MenuItem>
    <menus.MenuItem on.click={start(Recipe { ..open, title: "{open.name()} (copy)" })}>
      <Icon name={icons.copy_plus}/>"Make a copy of this one"
    </menus.MenuItem>
    <menus.MenuItem on.click={ask_to_delete(open)}>
      <Icon name={icons.trash_2}/>"Delete this one"
    </menus.MenuItem>
  </menus.Menu>
}

fn start(recipe: Recipe) {
  store.add_recipe(recipe)
  Window.focus("title")
}

action ask_to_delete(recipe: Recipe) {
  skip if running

  name = recipe.name()
  if await dialog.confirm("Delete “{name}”?", accept: "Delete", is_destructive: true) {
    // While the cook was asked, another tab may have changed it, or given its id to a new one.
    store.catch_up()
    if store.recipes.has(recipe) {
      store.remove_recipe(recipe.id)
    } else {
      store.refuse("“{name}” has since been changed or deleted.")
    }
  }
}

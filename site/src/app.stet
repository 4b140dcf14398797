// A nutrition tally for home recipes, which counts only what reaches the plate.
import icons { Icon }
import widgets/dialog
import widgets/shortcuts { Command }
import widgets/tabs
import widgets/toasts
import widgets/tooltips
import ./rules/kitchen { Kitchen }
import ./store { Direction }
import ./unreadable
import ./views/backup { Backup }
import ./views/card { Card, CardButtons }
import ./views/editor { Editor }
import ./views/food_form { FoodEditor }
import ./views/food_table { FoodTable }
import ./views/unreadable_notice { UnreadableNotice }

// Whichever handler does it, a recipe is deleted or a backup restored only once the cook has
// agreed.
claim before Kitchen.remove_recipe(_, _) { dialog.confirm returned true }

claim before store.replace_everything(backup) {
  dialog.confirm returned true and Kitchen.from_backup returned some(backup)
}

// The same goes for erasing the copies of saved text that couldn't be read.
claim before unreadable.erase() { dialog.confirm returned true }

table Screen | label: Str {
  recipe     | "Recipe"
  foods      | "Ingredient table"
  card       | "Print and share"
}

const commands: List<Command<Direction>> = [
  Command { id: Direction.undo, label: "Undo", keys: "mod+z" },
  Command { id: Direction.redo, label: "Redo", keys: "mod+shift+z" },
]

view Page() {
  var screen = Screen.recipe
  var listener = shortcuts.Listener()

  <div
    on.keydown={if @listener.press(event, commands) is some(direction) { store.travel(direction) }}
  >
    <header class="top screen-only">
      <h1><img src="/icon.svg" alt=""/>"Nutrition for My Recipe"</h1>
      <tabs.Tabs
        id="screens"
        class="screens"
        aria-label="Screens"
        items={Screen.all}
        selected={@screen}
        on.select={@screen = value}
      >
        view label(item) { {item.label} }
      </tabs.Tabs>
      <HistoryButtons/>
    </header>
    <main>
      <UnreadableNotice/>
      <tabs.Panel id="screens"><Contents screen={@screen}/></tabs.Panel>
      <Backup/>
    </main>
    <FoodEditor/>
    <dialog.ConfirmDialog/>
    <toasts.ToastList class="screen-only"/>
    <tooltips.Tooltips/>
  </div>
}

view Contents(screen: Screen) {
  match screen {
    :recipe => {
      // The browser's own Print gives the card too, and not the editor.
      <div class="screen-only"><Editor recipe={store.open_recipe}/></div>
      <div class="paper-only"><Card recipe={store.open_recipe}/></div>
    }
    :foods => <FoodTable foods={store.foods}/>
    :card => {
      <CardButtons recipe={store.open_recipe}/>
      <Card recipe={store.open_recipe}/>
    }
  }
}

view HistoryButtons() {
  <div class="history">
    <button
      class="ghost icon"
      aria-label="Undo"
      data-tip="Undo"
      disabled={not store.can_undo}
      on.click={store.travel(:undo)}
    >
      <Icon name={icons.undo_2}/>
    </button>
    <button
      class="ghost icon"
      aria-label="Redo"
      data-tip="Redo"
      disabled={not store.can_redo}
      on.click={store.travel(:redo)}
    >
      <Icon name={icons.redo_2}/>
    </button>
  </div>
}

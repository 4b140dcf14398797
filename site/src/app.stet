// A nutrition tally for home recipes, which counts only what reaches the plate.
import icons { Icon }
import widgets/dialog
import widgets/shortcuts { Command }
import widgets/toasts
import widgets/tooltips
import ./store { Direction }
import ./views/editor { Editor }
import ./views/food_form { FoodEditor }

const commands: List<Command<Direction>> = [
  Command { id: Direction.undo, label: "Undo", keys: "mod+z" },
  Command { id: Direction.redo, label: "Redo", keys: "mod+shift+z" },
]

view Page() {
  var listener = shortcuts.Listener()

  <div
    on.keydown={if @listener.press(event, commands) is some(direction) { store.travel(direction) }}
  >
    <header class="top">
      <h1><img src="/icon.svg" alt=""/>"Nutrition for My Recipe"</h1>
      <HistoryButtons/>
    </header>
    <main><Editor recipe={store.open_recipe}/></main>
    <FoodEditor/>
    <dialog.ConfirmDialog/>
    <toasts.ToastList/>
    <tooltips.Tooltips/>
  </div>
}

view HistoryButtons() {
  <div class="history">
    <button
      class="ghost icon"
      aria-label="Undo"
      data-tip="Undo"
      disabled={not store.can_undo}
      on.click={store.travel(:undo)}
    >
      <Icon name={icons.undo_2}/>
    </button>
    <button
      class="ghost icon"
      aria-label="Redo"
      data-tip="Redo"
      disabled={not store.can_redo}
      on.click={store.travel(:redo)}
    >
      <Icon name={icons.redo_2}/>
    </button>
  </div>
}

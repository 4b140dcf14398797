// The box that a whole ingredient list is pasted into.
import icons { Icon }
import widgets/dialog
import ../problems
import ../rules/paste
import ../store

pub view PasteButton() {
  var is_open = false

  <button on.click={@is_open = true}><Icon name={icons.clipboard_paste}/>"Paste a list"</button>
  if @is_open { <PasteBox on.close={@is_open = false}/> }
}

view PasteBox(on.close) {
  var pasted = ""
  var problem: Text? = none

  fn add() {
    lines = paste.read_list(@pasted, store.foods, store.open_recipe.pot.ids_in_use()) catch excess {
      @problem = problems.of_excess(excess)
      return
    }

    if store.apply(:add_lines(lines)) { on.close() }
  }

  <dialog.AlertDialog aria-label="Paste an ingredient list" on.close={on.close()}>
    <form on.submit={add()} on.input={@problem = none}>
      <h2>"Paste an ingredient list"</h2>
      <label>
        "Your list"
        <textarea
          aria-label="Your list"
          placeholder="For the sauce:\n2 tbsp olive oil\n1 onion, diced"
          value={edit @pasted}
        ></textarea>
        <small>"Put each ingredient on its own line, and end a heading with a colon."</small>
      </label>
      if @problem is some(message) { <p class="alert danger" role="alert">{message}</p> }
      <footer>
        <button type="button" on.click={on.close()}>"Cancel"</button>
        <button class="primary" disabled={@pasted.is_blank()}>"Add them"</button>
      </footer>
    </form>
  </dialog.AlertDialog>
}

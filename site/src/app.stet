// A nutrition tally for home recipes, which counts only what reaches the plate.
import widgets/dialog
import widgets/toasts
import ./store
import ./views/editor { Editor }

view Page() {
  <header class="top">
    <h1><img src="/icon.svg" alt=""/>"Nutrition for My Recipe"</h1>
  </header>
  <main><Editor recipe={store.open_recipe}/></main>
  <dialog.ConfirmDialog/>
  <toasts.ToastList/>
}

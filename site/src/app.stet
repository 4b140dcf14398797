// A nutrition tally for home recipes, which counts only what reaches the plate.
import ./store
import ./views/panel { Panel }

view Page() {
  <header class="top">
    <h1><img src="/icon.svg" alt=""/>"Nutrition for My Recipe"</h1>
  </header>
  <main><Panel recipe={store.recipe}/></main>
}

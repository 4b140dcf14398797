// The screen where a recipe is worked on, which follows the food from the pot to the plate.
import ../rules/figure { Figure }
import ../rules/recipe { Recipe }
import ../store
import ./adder { Adder }
import ./figures { FigureButton }
import ./ingredients { Ingredients }
import ./losses { Losses }
import ./panel { Panel }
import ./paste_box { PasteButton }
import ./recipe_bar { RecipeBar }

pub view Editor(recipe: Recipe) {
  <RecipeBar recipe={recipe}/>
  <div class="stages" key={recipe.id}>
    <Stage number={1} title="What goes in" hint="List everything, even what you'll throw away.">
      <Adder/>
      <PasteButton/>
      <Ingredients recipe={recipe}/>
    </Stage>
    <Stage number={2} title="What stays behind" hint="Note what you discard, and weigh the rest.">
      <Losses recipe={recipe}/>
    </Stage>
    <Stage number={3} title="What's on the plate" hint="Touch any figure to see what's behind it.">
      <Panel recipe={recipe}/>
      if not recipe.pot.deductions.is_empty() { <Comparison recipe={recipe}/> }
    </Stage>
    <div class="stage method">
      <h2>"Method"</h2>
      <textarea
        aria-label="Method"
        placeholder="Write one step on each line. They'll be printed with the recipe."
        value={recipe.method}
        on.input={store.write(:method, value)}
      ></textarea>
    </div>
  </div>
}

// What the calories would have been if nothing had been discarded.
view Comparison(recipe: Recipe) {
  uncorrected = Figure.of(
    :nutrient(:energy),
    recipe.pot.went_in(),
    whole: recipe.servings,
    waiting: recipe.pot.waiting(),
  )

  <div class="comparison">
    "Just adding up the ingredients would say"
    <b><FigureButton figure={uncorrected} title="Calories per serving, before discards"/></b>
    "a serving."
  </div>
}

view Stage(number: Int, title: Str, hint: Str, children: view()) {
  <section class="stage">
    <header>
      <span class="step" aria-hidden="true">"{number}"</span>
      <h2>{title}</h2>
      <p>{hint}</p>
    </header>
    children()
  </section>
}

// The recipe with its panel, as it's printed.
import icons { Icon }
import widgets/toasts
import ../panel_picture
import ../recipe_text
import ../rules/ingredient { Ingredient }
import ../rules/line { Line }
import ../rules/micros { grams_text }
import ../rules/recipe { Recipe }
import ./panel { Panel }

pub view CardButtons(recipe: Recipe) {
  <div class="card-buttons screen-only">
    <button class="primary" on.click={Window.print()}><Icon name={icons.printer}/>"Print"</button>
    <button on.click={copy_text(recipe_text.whole(recipe))}>
      <Icon name={icons.clipboard}/>"Copy as text"
    </button>
    <button on.click={save_picture(recipe)}>
      <Icon name={icons.image_down}/>"Save the panel as a picture"
    </button>
  </div>
}

action save_picture(recipe: Recipe) {
  skip if running

  picture = await panel_picture.png(recipe) catch _ {
    toasts.show("This browser couldn't make the picture.", kind: :error)
    return
  }

  Files.download(picture)
}

action copy_text(text: Text) {
  skip if running

  if await Clipboard.write(text) {
    toasts.show("The recipe and its figures are copied.", kind: :success)
  } else {
    toasts.show("This browser wouldn't copy it.", kind: :error)
  }
}

pub view Card(recipe: Recipe) {
  <article class="recipe-card">
    <h2>{recipe.name()}</h2>
    <div class="halves">
      <div>
        <IngredientList lines={recipe.pot.lines}/>
        <Steps
          steps={recipe_text.steps(recipe)}
          has_own_numbers={recipe_text.has_own_numbers(recipe)}
        />
      </div>
      <div>
        <Panel recipe={recipe}/>
        <Adjustments lines={recipe_text.adjustments(recipe)}/>
      </div>
    </div>
  </article>
}

view IngredientList(lines: [Line]) {
  <h3>"Ingredients"</h3>
  if lines.is_empty() { <p class="muted">"There are none yet."</p> }
  <ul class="listed">
    for line in lines key line.id() {
      match line {
        :counted(ingredient) => <CountedLine ingredient={ingredient}/>
        :heading(heading) => <li class="heading"><h4>{heading.text}</h4></li>
        :waiting(waiting) => <li class="as-pasted">{waiting.text}</li>
      }
    }
  </ul>
}

view CountedLine(ingredient: Ingredient) {
  (amount, what) = recipe_text.ingredient_parts(ingredient)

  <li>
    <b>{amount}</b>
    <span>{what}</span>
    if ingredient.measure.unit != :g { <small>{grams_text(ingredient.weight())}</small> }
  </li>
}

view Steps(steps: [Text], has_own_numbers: Bool) {
  if not steps.is_empty() {
    <h3>"Method"</h3>
    if has_own_numbers {
      for i, step in steps key i { <p class="as-written">{step}</p> }
    } else {
      <ol>
        for i, step in steps key i { <li>{step}</li> }
      </ol>
    }
  }
}

view Adjustments(lines: [(Text, Text)]) {
  if not lines.is_empty() {
    <h3>"Allowed for in the figures"</h3>
    <ul class="adjustments">
      for i, (label, weight) in lines key i { <li><b>{weight}</b><span>{label}</span></li> }
    </ul>
  }
}

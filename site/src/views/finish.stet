// The fields for what the finished dish weighs, and how many it serves.
import ../rules/micros { exact_text, grams_text, to_nearest_tenth }
import ../rules/recipe { FinishedWeight, Recipe, Servings, max_servings }
import ../rules/weight_field
import ../store

pub view Finish(recipe: Recipe) {
  <div class="finish">
    <label>
      "Finished weight"
      <span class="input">
        <input
          aria-label="Finished weight"
          autocomplete="off"
          value={recipe.weighing.map(it => exact_text(to_nearest_tenth(it.finished))) else ""}
          on.change={set_weight(value)}
        />
        <span class="muted">"g"</span>
      </span>
    </label>
    <label>
      "Servings"
      <input
        inputmode="numeric"
        autocomplete="off"
        value="{recipe.servings}"
        on.change={set_servings(value)}
      />
    </label>
  </div>
}

pub view OutOfDateWarning(recipe: Recipe) {
  gain = recipe.gain_since_weighing()
  direction = if gain > 0 { "heavier" } else { "lighter" }

  <div class="alert warning out-of-date">
    <p role="status">
      "The recipe has become {grams_text(gain.abs())} {direction} since the dish was weighed. Weigh it again."
    </p>
    <button class="small" on.click={store.set_finished_weight(recipe.weighing?.finished)}>
      "It's still right"
    </button>
  </div>
}

fn set_weight(typed: Str) {
  if typed.is_blank() {
    store.set_finished_weight(none)
  } else if weight_field.read(typed) is some(weight)
      and FinishedWeight.of(weight) is some(finished) {
    store.set_finished_weight(finished)
  } else {
    store.refuse("The finished weight has to be from 1 g to 100 kg, such as 850, 1.2 kg or 2 lb.")
  }
}

fn set_servings(typed: Str) {
  if typed.trim().to_int() is some(number) and Servings.of(number) is some(servings) {
    store.set_servings(servings)
  } else {
    store.refuse("The servings have to be a whole number from 1 to {max_servings}.")
  }
}

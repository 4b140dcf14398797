// The page's state, which is saved in the browser. The views change it only by calling these
// functions.
import storage
import extra/undo { History }
import widgets/toasts
import ./problems
import ./rules/batch { Batch }
import ./rules/food { Food }
import ./rules/kitchen { Kitchen }
import ./rules/recipe { Change, FinishedWeight, Recipe, Servings }
import ./samples/foods as sample_foods
import ./samples/recipes as sample_recipes
import ./unreadable
import ./words

const kitchen_key = "kitchen"

// The texts that are saved at each key.
pub type Writing = title | method

// Which recipe to open on coming back to a version of the kitchen, so that the cook sees what
// changed. Undo opens the one that was open before its change, and Redo the one just after.
data Landing { undo_id: Int, redo_id: Int }
data Snapshot { kitchen: Kitchen, landing: Landing }

live saved = storage.slot(
  kitchen_key,
  Kitchen { foods: sample_foods.all, recipes: sample_recipes.all },
  on.outside_change: follow_another_tab(),
)

live last_opened = storage.slot("last-opened", 1)

// Each tab has its own open recipe, and a new one starts with whichever was opened last.
var open_id = @saved.value.recipe_or_first(@last_opened.value).id

// A new recipe may take a deleted one's id, and a tab that still had that id would jump to it.
tested claim @open_id == @open_recipe.id

var history = History<Snapshot>.new(max_steps: 100)
var landing = Landing { undo_id: @open_id, redo_id: @open_id }

// A run of typing in one text is a single step of the history.
var being_written: Writing? = none

pub live can_undo = @history.can_undo()
pub live can_redo = @history.can_redo()
pub live has_unreadable_text = @saved.is_unreadable or unreadable.has_copies
pub live foods = @saved.value.foods
pub live recipes = @saved.value.recipes
pub live open_recipe = @saved.value.recipe_or_first(@open_id)

pub fn open(id: Int) {
  @open_id = id
  @being_written = none
  @last_opened.set(id)
}

// This clears the history, or else Undo would erase the other tab's work.
fn follow_another_tab() {
  @history.clear()
  @being_written = none
  @open_id = @open_recipe.id
}

// A tab that was frozen may have missed another's changes. This takes them in, and returns whether
// there were any.
pub fn catch_up() -> ignorable Bool {
  seen = @saved.value
  @saved.read_again()
  unreadable.read_again()
  if text_if_unreadable() is some(text) { unreadable.keep(text) }
  @saved.value != seen
}

pub fn everything() -> Kitchen {
  catch_up()
  @saved.value
}

fn text_if_unreadable() -> Text? {
  if @saved.is_unreadable { Storage.get(:local, kitchen_key) } else { none }
}

// The newest saved text that couldn't be read, unless that has been dismissed.
pub fn unreadable_text() -> Text? {
  catch_up()
  text_if_unreadable() else unreadable.newest()
}

pub fn dismiss_unreadable(asked_about: Str) {
  newest = unreadable_text() else return
  if newest != asked_about { return refuse("Newer saved text couldn't be read either.") }
  unreadable.erase()
  if not @saved.is_unreadable { return }

  // What the tab shows takes the text's place. That's removed first, or the slot would copy it
  // again.
  shown = @saved.value
  _ = Storage.set(:local, kitchen_key, none)
  @saved.set(shown)
}

pub type Direction = undo | redo

pub fn travel(direction: Direction) {
  if catch_up() { return }
  var shown = Snapshot { kitchen: @saved.value, landing: @landing }
  has_moved = match direction {
    :undo => @history.undo(edit shown)
    :redo => @history.redo(edit shown)
  }

  if not has_moved { return }
  @saved.set(shown.kitchen)
  @landing = shown.landing
  open(if direction == :undo { @landing.undo_id } else { @landing.redo_id })
}

// Makes a change that can be undone. It was made from what this tab showed, so if that's out of
// date, this tells the cook and returns none.
fn change_kitchen<R: Owned, E>(
  make_change: pure fn(edit Kitchen) -> R fails E,
  writing: Writing? = none,
) -> ignorable R? fails E {
  if catch_up() {
    refuse("Another tab had made changes, which this one now shows. Try that again.")
    return none
  }

  before = Snapshot { kitchen: @saved.value, landing: Landing { ..@landing, undo_id: @open_id } }
  outcome = @saved.change(make_change)
  if @saved.value == before.kitchen { return outcome }
  if writing is none or writing != @being_written { @history.record(before) }
  @being_written = writing
  @open_id = @open_recipe.id
  @landing.redo_id = @open_id
  outcome
}

pub fn replace_everything(backup: Kitchen) { change_kitchen(it => it = backup) }

pub fn add_recipe(recipe: Recipe) {
  id = change_kitchen(it => it.add_recipe(recipe)) else return
  open(id)
  @landing.redo_id = id
}

pub fn remove_recipe(id: Int) { change_kitchen(it => it.remove_recipe(id)) }

pub fn put_food(food: Food) -> Bool { change_kitchen(it => it.put_food(food)) is not none }

pub fn remove_food(id: Int) { change_kitchen(it => it.remove_food(id)) }

pub fn recipes_with(food_id: Int) -> List<Text> { @saved.value.recipes_with(food_id) }

fn change_recipe<E>(
  make_change: pure fn(edit Recipe) fails E,
  writing: Writing? = none,
) -> ignorable Bool fails E {
  id = @open_recipe.id
  change_kitchen(it => {
    // Another tab may have just deleted it.
    if edit it.recipes.first_where(other => other.id == id) is some(found) {
      make_change(edit found)
    }
  }, writing: writing) is not none
}

// Changes the open recipe's lines, or else tells the cook why not and returns false.
pub fn apply(change: Change) -> ignorable Bool {
  change_recipe(it => it.apply(change)) catch refusal {
    refuse(problems.of_refusal(refusal))
    false
  }
}

// Removes a line from the open recipe, and tells the cook what became of its discards.
pub fn remove_line(id: Int) {
  earlier = @open_recipe.pot.discards()
  if not apply(:remove_line(id)) { return }
  remaining = @open_recipe.pot.discards()
  news = earlier.filter_map(it => words.fate_of(it, remaining))
  if not news.is_empty() { toasts.show(news.join(" "), duration: 10s) }
}

// Halves or doubles the open recipe, or else tells the cook why not.
pub fn scale(batch: Batch) {
  (id, servings) = (@open_recipe.id, @open_recipe.servings)
  outcome = change_kitchen(it => it.scale_recipe(id, batch)) catch obstacle {
    return refuse(problems.of_obstacle(obstacle, batch))
  }

  if outcome is not none and batch == :half and servings % 2 == 1 {
    toasts.show("The servings were rounded up to {@open_recipe.servings}.", duration: 10s)
  }
}

pub fn write(writing: Writing, text: Str) {
  change_recipe(
    it => match writing {
      :title => it.title = text
      :method => it.method = text
    },
    writing: writing,
  )
}

pub fn set_servings(servings: Servings) { change_recipe(it => it.servings = servings) }

pub fn set_finished_weight(weight: FinishedWeight?) { change_recipe(it => it.weigh(weight)) }

pub fn refuse(reason: Str) {
  toasts.show("{reason} Nothing was changed.", kind: :error, duration: 10s)
}

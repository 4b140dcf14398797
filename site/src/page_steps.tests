// What the page tests have in common.
import test_tabs { BrowserTab, becomes_true, css, open_tab, role, wait }

// One nutrient's figures: per serving, per 100 g and for the whole dish.
pub fn row(tab: BrowserTab, nutrient: Str) -> List<Text> {
  tab.texts(css("[data-nutrient={nutrient}] td"))
}

pub fn touch(tab: BrowserTab, title: Str) { tab.click(css(".figure[aria-label^='{title}:']")) }

pub fn calories(tab: BrowserTab) -> List<Text> { row(tab, "energy") }

// The calories of the recipe that the page opens with.
pub const sample_calories: List<Text> = ["416 kcal", "231 kcal", "1,665 kcal"]

pub const chicken = "Chicken thigh, boneless with skin"

pub fn enter(tab: BrowserTab, field: Str, text: Str) {
  tab.type(field, text)
  tab.press("enter")
}

pub fn show_recipe(tab: BrowserTab) { tab.click(role(:tab, "Recipe")) }

pub fn show_table(tab: BrowserTab) { tab.click(role(:tab, "Ingredient table")) }

pub fn show_card(tab: BrowserTab) { tab.click(role(:tab, "Print and share")) }

pub fn search_table(tab: BrowserTab, words: Str) {
  show_table(tab)
  tab.type(css("input[type=search]"), words)
  wait(1s)
}

pub fn open_food(tab: BrowserTab, name: Str) {
  search_table(tab, name)
  tab.click(name)
}

pub fn paste_list(tab: BrowserTab, list: Str) {
  tab.click("Paste a list")
  tab.paste("Your list", list)
  tab.click("Add them")
}

pub fn new_recipe_of(list: Str) -> BrowserTab {
  tab = open_tab("/")
  tab.click("New recipe")
  paste_list(tab, list)
  tab
}

// Starts a recipe, and opens the table's form for a new food.
pub fn new_recipe_and_food(name: Str) -> BrowserTab {
  tab = open_tab("/")
  tab.click("New recipe")
  show_table(tab)
  tab.click("New ingredient")
  tab.type("Name", name)
  tab
}

pub const broth = "4 cups chicken broth"
pub const pilaf = "1 cup rice\n{broth}\n1 tbsp butter"

// What the editor calls each line, whether it's counted or not.
pub fn line_names(tab: BrowserTab) -> List<Text> { tab.texts(css(".ingredients .name")) }

pub fn has_toast(tab: BrowserTab, text: Str) -> Bool {
  tab.texts(css(".toast")).any(toast => toast.contains(text))
}

// The warning that the finished weight is out of date, if it shows.
pub fn weight_warning(tab: BrowserTab) -> Text? { tab.texts(css(".out-of-date p")).first() }

pub fn warning_of(change: Str) -> Text {
  "The recipe has become {change} since the dish was weighed. Weigh it again."
}

pub const out_of_date_note = "The recipe has changed since the dish was weighed, so its weights and the figures per 100 g may be wrong."

// The width of the stream beside the branch that has this tint.
pub fn stream_width(tab: BrowserTab, tint: Str) -> Text? {
  tab.attribute(css(".branch.{tint} + .trunk"), "width")
}

pub fn choose_from_menu(tab: BrowserTab, item: Str) {
  tab.click("My recipes")
  tab.click(item)
}

// Copies the open recipe as text, and comes back to the editor.
pub fn copied_lines(tab: BrowserTab) -> List<Text> {
  show_card(tab)
  tab.click("Copy as text")
  show_recipe(tab)
  (tab.copied() else "").lines().map(it => Text(it))
}

// After ten downloads in a row, the next has to wait its turn.
pub fn download_by(tab: BrowserTab, button: Str) -> Text {
  earlier = tab.downloads().size
  tab.click(button)
  expect becomes_true(10s, () => tab.downloads().size > earlier)
  tab.downloads()[earlier].text()
}

pub fn back_up(tab: BrowserTab) -> Text { download_by(tab, "Download a backup") }

pub fn choose_backup(tab: BrowserTab, text: Str) {
  tab.add_file("backup.json", "application/json", text.bytes)
  tab.type(css("input[type=file]"), "backup.json")
}

// A tab that's frozen doesn't hear what another saves. So a test makes the change in another
// browser, and then slips it into the frozen tab's storage.
pub fn save_unheard(frozen: BrowserTab, other: BrowserTab) {
  frozen.store(:local, "kitchen", other.stored(:local, "kitchen"), is_heard: false)
}

// What a cook can do to the recipe that the page opens with, without a dialog.
pub type Edit =
  | title
  | method
  | servings
  | finished_weight
  | amount
  | unit
  | add_ingredient
  | remove_ingredient
  | remove_discard
  | halve
  | make_a_copy

pub fn make(tab: BrowserTab, chosen: Edit) {
  match chosen {
    :title => tab.press_in("Recipe title", "x")
    :method => tab.press_in("Method", "x")
    :servings => enter(tab, "Servings", "7")
    :finished_weight => enter(tab, "Finished weight", "650")
    :amount => enter(tab, "Amount of Garlic", "5")
    :unit => tab.type("Unit for Soy sauce", "tbsp")
    :add_ingredient => enter(tab, "Add an ingredient", "1 onion")
    :remove_ingredient => tab.click("Remove Scallion")
    :remove_discard => tab.click("Remove Fat left in the pan")
    :halve => choose_from_menu(tab, "Halve it")
    :make_a_copy => choose_from_menu(tab, "Make a copy of this one")
  }
}

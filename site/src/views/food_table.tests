import test_tabs { BrowserTab, css, open_tab, role }
import ../page_steps {
  calories, chicken, choose_from_menu, copied_lines, enter, new_recipe_of, open_food, row,
  sample_calories, search_table, show_recipe,
}

with test_tabs

fn table_showing(words: Str) -> BrowserTab {
  tab = open_tab("/")
  search_table(tab, words)
  tab
}

test "a row has each figure for 100 g, and shows which are missing" {
  tab = table_showing("coconut")
  expect tab.texts(css(".food-table tbody :is(th, td)")) == [
    "Coconut milk", "197 kcal", "21.3 g", "18.9 g", "2.8 g", "missing", "missing", "2.0 g", "13 mg",
  ]
}

test "each column sorts by its own nutrient" {
  tab = table_showing("")
  for (column, richest) in [
    ("Calories", "Olive oil"), ("Fat", "Olive oil"), ("Saturated fat", "Butter, unsalted"),
    ("Carbohydrate", "Sugar"), ("Fiber", "Paprika"), ("Sugars", "Sugar"), ("Protein", "Parmesan"),
    ("Sodium", "Salt"),
  ] {
    for _ in 0..2 { tab.click(role(:button, column)) }
    expect tab.texts(css(".row-link"))[0] == richest
  }
}

test "the table can show just the foods that have gaps" {
  tab = table_showing("")
  tab.click("Filter by Missing figures")
  tab.click(css("label", showing: "Some missing"))
  expect tab.texts(css(".row-link")) == ["Coconut milk", "Garam masala", "Mirin", "Tofu, firm"]
}

test "a figure that's changed in the table changes the recipe" {
  tab = table_showing("soy")
  tab.click("Soy sauce")
  enter(tab, role(:field, "Sodium"), "3,493")
  show_recipe(tab)

  // That's 2,000 mg less in each 100 g, and 44.6 g is left.
  expect row(tab, "sodium")[2] == "2,304 mg"
}

test "the table can't be changed so that a recipe drains fat that isn't there" {
  tab = table_showing("thigh")
  tab.click(chicken)
  enter(tab, role(:field, "Fat"), "5")
  expect tab.has_text(css("dialog .alert"), "which would be 45.3 g of fat.")
  enter(tab, role(:field, "Fat"), "")
  expect tab.has_text(css("dialog .alert"), "the table needs a figure for its fat.")
  tab.click("Delete")
  expect tab.is_visible("It can't be deleted while it's in “Soy and ginger chicken thighs”.")
  tab.press("escape")
  show_recipe(tab)
  expect calories(tab) == sample_calories
}

test "foods are added and deleted" {
  tab = table_showing("apple")
  tab.click("New ingredient")
  enter(tab, "Name", "Pineapple")
  expect tab.texts(css(".row-link")) == ["Apple", "Pineapple"]
  tab.click("Apple")
  tab.click("Delete")
  expect tab.texts(css(".row-link")) == ["Pineapple"]
}

// Returns why that was refused, if it was, and comes back to the editor.
fn set_piece(tab: BrowserTab, name: Str, grams: Str, counted_as: Str) -> Text? {
  open_food(tab, name)
  tab.type(css("dialog select"), counted_as)
  enter(tab, "A piece weighs", grams)
  refusal = tab.texts(css("dialog .alert")).first()
  if refusal is not none { tab.click("Cancel") }
  show_recipe(tab)
  refusal
}

test "a food can't be counted as another piece until no line counts it by the piece" {
  set_time_limit(120s)
  tab = new_recipe_of("4 large potatoes, diced\n1 tbsp olive oil")
  tab.type("Recipe title", "Hash")
  expect set_piece(tab, "Potato", "20", "slices")
    == "“Hash” has 4 whole of it. To change “Counted as”, give that line another unit first."
  expect copied_lines(tab)[4] == "- 4 large potatoes, diced" and calories(tab)[2] == "775 kcal"
  open_food(tab, "Potato")
  expect tab.value("A piece weighs") == "213"
  tab.click("Cancel")

  expect set_piece(tab, "Potato", "200", "whole") is none
  expect calories(tab)[2] == "735 kcal"
  tab.type("Unit for Potato", "g")
  expect set_piece(tab, "Potato", "20", "slices") is none
  expect tab.texts(css(".weights"))[0] == "800 g" and calories(tab)[2] == "735 kcal"
}

test "a recipe that isn't open keeps its pieces too, and a food that none has can change" {
  set_time_limit(120s)
  tab = open_tab("/")
  expect set_piece(tab, "Bacon", "450", "whole")?.starts_with("“Spaghetti carbonara” has 6 slices")
    == true
  expect set_piece(tab, "Zucchini", "10", "slices") is none
  choose_from_menu(tab, "Spaghetti carbonara")
  expect copied_lines(tab)[5] == "- 6 slices Bacon" and calories(tab)[2] == "2,154 kcal"
  enter(tab, "Add an ingredient", "3 slices zucchini")
  expect tab.texts(css(".weights")).last() == "30 g"
}

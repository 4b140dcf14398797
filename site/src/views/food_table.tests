import test_tabs { BrowserTab, css, open_tab, role, wait }
import ../page_steps { calories, chicken, enter, row, sample_calories }

with test_tabs

fn search_table(words: Str) -> BrowserTab {
  tab = open_tab("/")
  tab.click(role(:tab, "Ingredient table"))
  tab.type(css("input[type=search]"), words)
  wait(1s)
  tab
}

test "a row has each figure for 100 g, and shows which are missing" {
  tab = search_table("coconut")
  expect tab.texts(css(".food-table tbody :is(th, td)")) == [
    "Coconut milk", "197 kcal", "21.3 g", "18.9 g", "2.8 g", "missing", "missing", "2.0 g", "13 mg",
  ]
}

test "each column sorts by its own nutrient" {
  tab = search_table("")
  for (column, richest) in [
    ("Calories", "Olive oil"), ("Fat", "Olive oil"), ("Saturated fat", "Butter, unsalted"),
    ("Carbohydrate", "Sugar"), ("Fiber", "Paprika"), ("Sugars", "Sugar"), ("Protein", "Parmesan"),
    ("Sodium", "Salt"),
  ] {
    for _ in 0..2 { tab.click(role(:button, column)) }
    expect tab.texts(css(".row-link"))[0] == richest
  }
}

test "the table can show just the foods that have gaps" {
  tab = search_table("")
  tab.click("Filter by Missing figures")
  tab.click(css("label", showing: "Some missing"))
  expect tab.texts(css(".row-link")) == ["Coconut milk", "Garam masala", "Mirin", "Tofu, firm"]
}

test "a figure that's changed in the table changes the recipe" {
  tab = search_table("soy")
  tab.click("Soy sauce")
  enter(tab, role(:field, "Sodium"), "3,493")
  tab.click(role(:tab, "Recipe"))

  // That's 2,000 mg less in each 100 g, and 44.6 g is left.
  expect row(tab, "sodium")[2] == "2,304 mg"
}

test "the table can't be changed so that a recipe drains fat that isn't there" {
  tab = search_table("thigh")
  tab.click(chicken)
  enter(tab, role(:field, "Fat"), "5")
  expect tab.has_text(css("dialog .alert"), "which would be 45.3 g of fat.")
  enter(tab, role(:field, "Fat"), "")
  expect tab.has_text(css("dialog .alert"), "the table needs a figure for its fat.")
  tab.click("Delete")
  expect tab.is_visible("It can't be deleted while it's in “Soy and ginger chicken thighs”.")
  tab.press("escape")
  tab.click(role(:tab, "Recipe"))
  expect calories(tab) == sample_calories
}

test "foods are added and deleted" {
  tab = search_table("apple")
  tab.click("New ingredient")
  enter(tab, "Name", "Pineapple")
  expect tab.texts(css(".row-link")) == ["Apple", "Pineapple"]
  tab.click("Apple")
  tab.click("Delete")
  expect tab.texts(css(".row-link")) == ["Pineapple"]
}

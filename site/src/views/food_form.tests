import test_tabs { css, open_tab, role }
import ../page_steps { calories, enter, new_recipe_and_food, paste_list, row, show_recipe, touch }

with test_tabs

test "filling in a gap from its ranking completes the total" {
  tab = open_tab("/")
  touch(tab, "Sugars per serving")
  tab.click("Fill in Mirin")
  expect tab.is_focused(role(:field, "Sugars"))
  expect tab.is_visible("A change applies to “Soy and ginger chicken thighs”.")
  enter(tab, role(:field, "Sugars"), "40")

  // The 25.2 g of mirin that's left has 10.1 g.
  expect row(tab, "sugars") == ["6.3 g", "3.5 g", "25.1 g"]
  expect tab.count(css(".incomplete")) == 0
}

test "a figure that's impossible is explained, and Cancel leaves the gap" {
  tab = open_tab("/")
  tab.click("No figure for sugars")
  enter(tab, role(:field, "Sugars"), "50")
  expect tab.is_visible("There can't be more sugars than carbohydrate.")
  tab.click("Cancel")
  expect row(tab, "sugars")[0] == "≥ 3.7 g"
}

test "clearing a figure makes every total that it's in incomplete" {
  tab = open_tab("/")
  tab.click("No figure for sugars")
  enter(tab, role(:field, "Calories"), "")
  expect calories(tab) == ["≥ 401 kcal", "≥ 223 kcal", "≥ 1,605 kcal"]
  expect tab.texts(css(".went-in .figure")) == ["1,216 g", "≥ 2,387 kcal"]
  expect tab.texts(css(".discard .figure")) == ["181 g", "≥ 242 kcal", "60 g", "540 kcal"]
  expect tab.texts(css(".comparison .figure")) == ["≥ 597 kcal"]
  tab.click("Change Marinade poured off")
  expect tab.is_visible("This takes out 181 g, with ≥ 242 kcal and 4,564 mg of sodium.")
  tab.press("escape")
  tab.click("No figure for calories or sugars")
  enter(tab, role(:field, "Sodium"), "")
  tab.click("Change Marinade poured off")
  expect tab.is_visible("This takes out 181 g, with ≥ 242 kcal and ≥ 4,562 mg of sodium.")
}

test "a food that isn't in the table is added to it, and then to the recipe" {
  tab = open_tab("/")
  enter(tab, "Add an ingredient", "50 g Gochujang")
  expect tab.value("Name") == "Gochujang"
  tab.type("The weight that they're for", "20")
  enter(tab, role(:field, "Calories"), "40")
  expect tab.value("Amount of Gochujang") == "50" and tab.value("Add an ingredient") == ""
  expect calories(tab)[2] == "1,765 kcal"
  expect tab.texts(css("tr.incomplete")).size == 7
}

test "a new food isn't put in the recipe in a unit that it can't be weighed in" {
  tab = open_tab("/")
  enter(tab, "Add an ingredient", "2 tbsp Gochujang")
  tab.click("Save")
  expect tab.count(css(".ingredient")) == 8
  expect tab.has_text(css(".toast"), "Gochujang is in the table, but can't be measured that way.")
}

test "a form that was left open doesn't bring back a gap that another tab has filled" {
  (first, second) = (open_tab("/"), open_tab("/"))
  for tab in [first, second] { tab.click("No figure for sugars") }
  enter(second, role(:field, "Sugars"), "40")
  enter(first, role(:field, "Sodium"), "5")
  expect row(second, "sugars")[2] == "25.1 g"
  expect first.has_text(css("dialog .alert"), "changed or deleted")
  first.click("Delete")
  expect first.has_text(css("dialog .alert"), "changed or deleted")
}

test "a food's weights can be in ounces, and can't be in cups" {
  tab = new_recipe_and_food("Granola")
  tab.type("The weight that they're for", "2 oz")
  tab.type(role(:field, "Calories"), "250")
  enter(tab, "A cup weighs", "1 cup")
  expect tab.texts(css("dialog .alert"))
    == ["A cup's weight has to be above 0 g, and no more than 100 kg."]
  enter(tab, "A cup weighs", "4 oz")
  show_recipe(tab)
  paste_list(tab, "1 cup granola")
  expect tab.texts(css(".weights")) == ["113 g"]
  expect calories(tab) == ["125 kcal", "441 kcal", "500 kcal"]
}

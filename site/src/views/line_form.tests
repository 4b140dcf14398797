import test_tabs { css, open_tab, role }
import ../page_steps {
  broth, calories, chicken, copied_lines, enter, line_names, new_recipe_of, paste_list, pilaf,
  sample_calories, warning_of, weight_warning,
}

with test_tabs

test "a line prints in the cook's words until they're cleared, and no figure moves" {
  tab = open_tab("/")
  tab.click("Change Garlic")
  expect ["Amount", "Unit", "Food", "Your words"].map(it => tab.value(it))
    == ["4", "cloves", "Garlic", ""]
  tab.type("Your words", "garlic, crushed")
  expect tab.texts(css(".preview :is(b, small)"))
    == ["4 cloves garlic, crushed", "Counted as 12 g of Garlic"]
  tab.click("Save")
  tab.reload()
  expect tab.texts(css(".counted-as")) == ["Counted as Garlic"] and calories(tab) == sample_calories
  expect copied_lines(tab).has("- 4 cloves garlic, crushed")
  tab.click("Change Garlic")
  enter(tab, "Your words", " ")
  expect copied_lines(tab).has("- 4 cloves Garlic")
}

test "a search that picks nothing leaves no food to save, and Cancel changes nothing" {
  tab = open_tab("/")
  tab.click("Change {chicken}")
  tab.type("Food", "quail")
  expect tab.is_disabled("Save")
  tab.focus("Your words")
  tab.click("Cancel")
  expect tab.is_disabled("Undo") and tab.count(css("dialog")) == 0
}

test "stalks of one food aren't taken for whole pieces of another" {
  tab = open_tab("/")
  tab.click("Change Scallion")
  enter(tab, "Food", "onion")
  expect tab.value("Unit") == "stalks" and tab.is_disabled("Save")
  tab.type("Unit", "whole")
  enter(tab, "Amount", "1/2")
  expect tab.texts(css(".ingredient :is(.name, .weights)"))[14..] == ["Onion", "55 g"]
}

test "a food can be added to the table from a line's dialog" {
  tab = open_tab("/")
  tab.click("Change Scallion")
  tab.type("Unit", "oz")
  tab.type("Food", "Chives")
  tab.click("Add a new ingredient to the table…")
  expect tab.value("Name") == "Chives"
  enter(tab, role(:field, "Calories"), "30")
  expect tab.texts(css(".preview b")) == ["2 oz Chives"]
  tab.click("Save")

  // That's 17.0 kcal in place of 9.6.
  expect calories(tab)[2] == "1,673 kcal"
}

test "a line that another tab has removed isn't saved over the one that took its id" {
  (first, second) = (open_tab("/"), open_tab("/"))
  first.click("Change Scallion")
  second.click("Remove Scallion")
  enter(second, "Add an ingredient", "2 tbsp honey")
  enter(first, "Your words", "spring onions")
  expect first.has_text(css(".preview"), "changed or removed")
  expect second.texts(css(".ingredient .name"))[7..] == ["Honey"]
}

test "a line isn't saved with figures that another tab has changed" {
  (first, second) = (open_tab("/"), open_tab("/"))
  first.click("Change Ginger")
  enter(first, "Food", "apple")
  second.click(role(:tab, "Ingredient table"))
  second.click("Apple")
  enter(second, role(:field, "Sodium"), "")
  expect first.has_text(css(".preview"), "Apple has been changed") and first.is_disabled("Save")
}

test "settling a line counts it in its place and flags the weight, and Undo makes it wait again" {
  tab = new_recipe_of(pilaf)
  enter(tab, "Finished weight", "800")
  tab.click("Settle {broth}")
  expect ["Amount", "Unit", "Food", "Your words"].map(it => tab.value(it))
    == ["4", "cups", "", "chicken broth"]
  expect tab.texts(css(".preview b")) == [broth] and tab.is_disabled("Save")
  tab.type("Food", "chicken")
  tab.click("Chicken stock")
  expect not tab.is_visible("Add a new ingredient to the table…")
  tab.click("Save")
  expect tab.is_focused("Change Chicken stock")
  expect calories(tab) == ["209 kcal", "104 kcal", "835 kcal"] and not tab.screen().contains("≥")
  expect weight_warning(tab) == warning_of("960 g heavier")
  expect tab.texts(css(".water-row :is(b, span)")) == ["Water cooked off", "359 g, and no calories"]
  expect copied_lines(tab)[4..7] == ["- 1 cup rice", "- {broth}", "- 1 tbsp butter"]
  tab.click("Undo")
  expect calories(tab) == ["≥ 194 kcal", "≥ 97 kcal", "≥ 777 kcal"] and weight_warning(tab) is none
}

test "a line that gets another food keeps its discard, unless that wouldn't fit" {
  tab = new_recipe_of("1 lb ground beef")
  tab.click("Drain fat")
  tab.click(role(:checkbox, "Ground beef, 20% fat (ground beef)"))
  enter(tab, "How much", "60")
  tab.click("Change Ground beef, 20% fat")
  enter(tab, "Food", "ground turkey")
  expect tab.has_text(css(".preview"), "37.6 g of fat.") and tab.is_disabled("Save")
  tab.press_in("Amount", "enter")
  tab.click("Cancel")
  expect calories(tab)[2] == "612 kcal"
  tab.click("Change Ground beef, 20% fat")
  enter(tab, "Food", "ground pork")
  tab.click("Save")
  expect calories(tab)[2] == "653 kcal" and tab.is_visible("Fat from Ground pork")
}

test "a heading is reworded, and neither that nor removing it moves a figure" {
  tab = open_tab("/")
  figures = tab.texts(css(".figure"))
  paste_list(tab, "To serve:")
  tab.click("Change To serve:")
  enter(tab, "Heading", " ")
  enter(tab, "Heading", "2 eggs")
  expect tab.texts(css(".ingredients h3")) == ["2 eggs"] and tab.texts(css(".figure")) == figures
  tab.click("Remove 2 eggs")
  expect line_names(tab).size == 8 and tab.texts(css(".figure")) == figures
}

test "a heading that another tab has replaced isn't reworded" {
  first = new_recipe_of("Sauce:")
  second = open_tab("/")
  first.click("Change Sauce:")
  second.click("Remove Sauce:")
  paste_list(second, "Topping:")
  enter(first, "Heading", "Gravy:")
  expect first.has_text(css(".preview"), "changed or removed")
    and line_names(second) == ["Topping:"]
}

test "headings and waiting lines can be moved" {
  set_time_limit(120s)
  tab = new_recipe_of("{pilaf}\nTo finish:")
  for name in ["To finish:", broth] {
    tab.press_in("Move {name}", "space")
    for key in ["up", "space"] { tab.press(key) }
  }

  tab.reload()
  expect line_names(tab) == [broth, "rice", "To finish:", "butter"]
}

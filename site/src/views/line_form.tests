import test_tabs { css, open_tab, role }
import ../page_steps { calories, chicken, copied_lines, enter, sample_calories }

with test_tabs

test "a line prints in the cook's words until they're cleared, and no figure moves" {
  tab = open_tab("/")
  tab.click("Change Garlic")
  expect ["Amount", "Unit", "Food", "Your words"].map(it => tab.value(it))
    == ["4", "cloves", "Garlic", ""]
  tab.type("Your words", "garlic, crushed")
  expect tab.texts(css(".preview :is(b, small)"))
    == ["4 cloves garlic, crushed", "Counted as 12 g of Garlic"]
  tab.click("Save")
  tab.reload()
  expect tab.texts(css(".counted-as")) == ["Counted as Garlic"] and calories(tab) == sample_calories
  expect copied_lines(tab).has("- 4 cloves garlic, crushed")
  tab.click("Change Garlic")
  enter(tab, "Your words", " ")
  expect copied_lines(tab).has("- 4 cloves Garlic")
}

test "a search that picks nothing leaves no food to save, and Cancel changes nothing" {
  tab = open_tab("/")
  tab.click("Change {chicken}")
  tab.type("Food", "quail")
  expect tab.is_disabled("Save")
  tab.focus("Your words")
  tab.click("Cancel")
  expect tab.is_disabled("Undo") and tab.count(css("dialog")) == 0
}

test "stalks of one food aren't taken for whole pieces of another" {
  tab = open_tab("/")
  tab.click("Change Scallion")
  enter(tab, "Food", "onion")
  expect tab.value("Unit") == "stalks" and tab.is_disabled("Save")
  tab.type("Unit", "whole")
  enter(tab, "Amount", "1/2")
  expect tab.texts(css(".ingredient :is(.name, .weights)"))[14..] == ["Onion", "55 g"]
}

test "a food can be added to the table from a line's dialog" {
  tab = open_tab("/")
  tab.click("Change Scallion")
  tab.type("Unit", "oz")
  tab.type("Food", "Chives")
  tab.focus("Your words")
  tab.click("Add a food to the table…")
  expect tab.value("Name") == "Chives"
  enter(tab, role(:field, "Calories"), "30")
  expect tab.texts(css(".preview b")) == ["2 oz Chives"]
  tab.click("Save")

  // That's 17.0 kcal in place of 9.6.
  expect calories(tab)[2] == "1,673 kcal"
}

test "a line that another tab has removed isn't saved over the one that took its id" {
  (first, second) = (open_tab("/"), open_tab("/"))
  first.click("Change Scallion")
  second.click("Remove Scallion")
  enter(second, "Add an ingredient", "2 tbsp honey")
  enter(first, "Your words", "spring onions")
  expect first.has_text(css(".preview"), "changed or removed")
  expect second.texts(css(".ingredient .name"))[7..] == ["Honey"]
}

test "a line isn't saved with figures that another tab has changed" {
  (first, second) = (open_tab("/"), open_tab("/"))
  first.click("Change Ginger")
  enter(first, "Food", "apple")
  second.click(role(:tab, "Ingredient table"))
  second.click("Apple")
  enter(second, role(:field, "Sodium"), "")
  expect first.has_text(css(".preview"), "Apple has been changed") and first.is_disabled("Save")
}

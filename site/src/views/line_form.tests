import test_tabs { BrowserTab, css, open_tab, role }
import ../page_steps {
  broth, calories, chicken, choose_from_menu, copied_lines, enter, line_names, new_recipe_of,
  paste_list, pilaf, sample_calories, show_table, warning_of, weight_warning,
}

with test_tabs

test "a line prints in the cook's words until they're cleared, and no figure moves" {
  tab = open_tab("/")
  tab.click("Change Garlic")
  expect ["Amount", "Unit", "Food", "Your words"].map(it => tab.value(it))
    == ["4", "cloves", "Garlic", ""]
  tab.type("Your words", "garlic, crushed")
  expect tab.texts(css(".preview :is(b, small)"))
    == ["4 cloves garlic, crushed", "Counted as 12 g of Garlic"]
  tab.click("Save")
  tab.reload()
  expect tab.texts(css(".counted-as")) == ["Counted as Garlic"] and calories(tab) == sample_calories
  expect copied_lines(tab).has("- 4 cloves garlic, crushed")
  tab.click("Change Garlic")
  enter(tab, "Your words", " ")
  expect copied_lines(tab).has("- 4 cloves Garlic")
}

test "a search that picks nothing leaves no food to save, and Cancel changes nothing" {
  tab = open_tab("/")
  tab.click("Change {chicken}")
  tab.type("Food", "quail")
  expect tab.is_disabled("Save")
  tab.focus("Your words")
  tab.click("Cancel")
  expect tab.is_disabled("Undo") and tab.count(css("dialog")) == 0
}

test "stalks of one food aren't taken for whole pieces of another" {
  tab = open_tab("/")
  tab.click("Change Scallion")
  enter(tab, "Food", "onion")
  expect tab.value("Unit") == "stalks" and tab.is_disabled("Save")
  tab.type("Unit", "whole")
  enter(tab, "Amount", "1/2")
  expect tab.texts(css(".ingredient :is(.name, .weights)"))[14..] == ["Onion", "55 g"]
}

test "a food can be added to the table from a line's dialog" {
  tab = open_tab("/")
  tab.click("Change Scallion")
  tab.type("Unit", "oz")
  tab.type("Food", "Chives")
  tab.click("Add a new ingredient to the table…")
  expect tab.value("Name") == "Chives"
  enter(tab, role(:field, "Calories"), "30")
  expect tab.texts(css(".preview b")) == ["2 oz Chives"]
  tab.click("Save")

  // That's 17.0 kcal in place of 9.6.
  expect calories(tab)[2] == "1,673 kcal"
}

test "a line that another tab has removed isn't saved over the one that took its id" {
  (first, second) = (open_tab("/"), open_tab("/"))
  first.click("Change Scallion")
  second.click("Remove Scallion")
  enter(second, "Add an ingredient", "2 tbsp honey")
  enter(first, "Your words", "spring onions")
  expect first.has_text(css(".preview"), "changed or removed")
  expect second.texts(css(".ingredient .name"))[7..] == ["Honey"]
}

test "a line isn't saved with figures that another tab has changed" {
  (first, second) = (open_tab("/"), open_tab("/"))
  first.click("Change Ginger")
  enter(first, "Food", "apple")
  show_table(second)
  second.click("Apple")
  enter(second, role(:field, "Sodium"), "")
  expect first.has_text(css(".preview"), "Apple has been changed") and first.is_disabled("Save")
}

test "settling a line counts it in its place and flags the weight, and Undo makes it wait again" {
  tab = new_recipe_of(pilaf)
  enter(tab, "Finished weight", "800")
  tab.click("Settle {broth}")
  expect ["Amount", "Unit", "Food", "Your words"].map(it => tab.value(it))
    == ["4", "cups", "", "chicken broth"]
  expect tab.texts(css(".preview b")) == [broth] and tab.is_disabled("Save")
  tab.type("Food", "chicken")
  tab.click("Chicken stock")
  expect not tab.is_visible("Add a new ingredient to the table…")
  tab.click("Save")
  expect tab.is_focused("Change Chicken stock")
  expect calories(tab) == ["209 kcal", "104 kcal", "835 kcal"] and not tab.screen().contains("≥")
  expect weight_warning(tab) == warning_of("960 g heavier")
  expect tab.texts(css(".water-row :is(b, span)")) == ["Water cooked off", "359 g, and no calories"]
  expect copied_lines(tab)[4..7] == ["- 1 cup rice", "- {broth}", "- 1 tbsp butter"]
  tab.click("Undo")
  expect calories(tab) == ["≥ 194 kcal", "≥ 97 kcal", "≥ 777 kcal"] and weight_warning(tab) is none
}

test "a line that gets another food keeps its discard, unless that wouldn't fit" {
  tab = new_recipe_of("1 lb ground beef")
  tab.click("Drain fat")
  tab.click(role(:checkbox, "Ground beef, 20% fat (ground beef)"))
  enter(tab, "How much", "60")
  tab.click("Change Ground beef, 20% fat")
  enter(tab, "Food", "ground turkey")
  expect tab.has_text(css(".preview"), "37.6 g of fat.") and tab.is_disabled("Save")
  tab.press_in("Amount", "enter")
  tab.click("Cancel")
  expect calories(tab)[2] == "612 kcal"
  tab.click("Change Ground beef, 20% fat")
  enter(tab, "Food", "ground pork")
  tab.click("Save")
  expect calories(tab)[2] == "653 kcal" and tab.is_visible("Fat from Ground pork")
}

test "a heading is reworded, and neither that nor removing it moves a figure" {
  tab = open_tab("/")
  figures = tab.texts(css(".figure"))
  paste_list(tab, "To serve:")
  tab.click("Change To serve:")
  enter(tab, "Heading", " ")
  enter(tab, "Heading", "2 eggs")
  expect tab.texts(css(".ingredients h3")) == ["2 eggs"] and tab.texts(css(".figure")) == figures
  tab.click("Remove 2 eggs")
  expect line_names(tab).size == 8 and tab.texts(css(".figure")) == figures
}

test "a heading that another tab has replaced isn't reworded" {
  first = new_recipe_of("Sauce:")
  second = open_tab("/")
  first.click("Change Sauce:")
  second.click("Remove Sauce:")
  paste_list(second, "Topping:")
  enter(first, "Heading", "Gravy:")
  expect first.has_text(css(".preview"), "changed or removed")
    and line_names(second) == ["Topping:"]
}

test "headings and waiting lines can be moved" {
  set_time_limit(120s)
  tab = new_recipe_of("{pilaf}\nTo finish:")
  for name in ["To finish:", broth] {
    tab.press_in("Move {name}", "space")
    for key in ["up", "space"] { tab.press(key) }
  }

  tab.reload()
  expect line_names(tab) == [broth, "rice", "To finish:", "butter"]
}

const second_amount_warning = "An amount in the words is neither counted nor scaled."

fn warns(tab: BrowserTab, place: Str) -> Bool {
  tab.texts(css(place)).any(it => it.contains(second_amount_warning))
}

test "a second amount is warned of, and copied with the weight, until it's out of the words" {
  set_time_limit(120s)
  tab = new_recipe_of("2 dozen eggs")
  expect not warns(tab, ".ingredients")
  tab.click("Settle 2 dozen eggs")
  expect tab.value("Amount") == "" and warns(tab, "dialog")
  tab.type("Amount", "2")
  enter(tab, "Food", "egg")
  tab.click("Save")
  expect warns(tab, ".ingredient") and copied_lines(tab)[4] == "- 2 dozen eggs (counted as 100 g)"

  tab.click("Change Egg, large")
  expect tab.value("Amount") == "2" and warns(tab, "dialog")
  tab.type("Amount", "24")
  tab.type("Your words", "eggs")
  expect not warns(tab, "dialog")
  tab.click("Save")
  expect not warns(tab, "main") and copied_lines(tab)[4] == "- 24 eggs"
  expect calories(tab)[2] == "1,716 kcal"
}

test "only a weight or a volume in the words blanks the amount and warns" {
  set_time_limit(120s)
  cubes = "2 potatoes, cut into 1-inch cubes"
  lines: List<Text> = ["1 lb 4 oz pork belly", "1 (28 oz) can tomatoes", cubes]
  tab = new_recipe_of("{lines.join("\n")}\n1 lb ground beef, 20% fat")
  for line in lines {
    tab.click("Settle {line}")
    expect tab.value("Amount") == if line == cubes { "2" } else { "" }
    expect warns(tab, "dialog") == (line != cubes)
    tab.click("Cancel")
  }

  expect tab.texts(css(".weights")) == ["454 g"] and not warns(tab, "main")
  expect copied_lines(tab)[7] == "- 1 lb ground beef, 20% fat"
}

test "a doubled line with a second amount is copied with its new weight" {
  set_time_limit(120s)
  tab = new_recipe_of("1 cup (200 g) sugar")
  tab.click("Settle 1 cup (200 g) sugar")
  tab.type("Amount", "1")
  enter(tab, "Food", "sugar")
  tab.click("Save")
  choose_from_menu(tab, "Double it")
  if each(false, true) { tab.reload() }
  expect copied_lines(tab)[4] == "- 2 cups (200 g) sugar (counted as 400 g)"
  expect warns(tab, ".ingredient") and calories(tab)[2] == "1,548 kcal"
}

fn preview(tab: BrowserTab) -> List<Text> { tab.texts(css(".preview > *")) }

test "a line with no food says how it will print, for as long as it has words" {
  tab = new_recipe_of("3 cloves black garlic")
  tab.click("Settle 3 cloves black garlic")
  next_step = "Choose the food to count it as."
  expect tab.value("Food") == "" and tab.is_disabled("Save")
  expect preview(tab) == ["It will print as 3 cloves black garlic", next_step]
  tab.type("Amount", "1")
  expect preview(tab) == ["It will print as 1 clove black garlic", next_step]
  tab.type("Your words", "")
  expect preview(tab) == [next_step]
}

test "a line that can't be weighed blames its unit or its amount, and a search has no amount" {
  tab = new_recipe_of("2 salmon")
  tab.click("Settle 2 salmon")
  expect preview(tab)[1] == "The table can't weigh Salmon in “whole”. Choose another unit."
  tab.type("Unit", "lb")
  expect preview(tab)[1] == "Counted as 907 g of Salmon"
  tab.type("Amount", "300")
  expect preview(tab)[1] == "An ingredient has to weigh something, and no more than 100 kg."
  tab.type("Food", "2 salmon")
  expect tab.texts(css("[role=option]")) == ["Add a new ingredient to the table…"]
}

import test_tabs { css, open_tab, role }
import ../page_steps {
  Edit, calories, chicken, choose_from_menu, enter, has_toast, make, row, sample_calories,
}

with test_tabs

test "a recipe is written from nothing, and is still open after a reload" {
  tab = open_tab("/")
  tab.click("New recipe")
  expect tab.is_focused("Recipe title") and tab.is_disabled("Drain fat")
  expect calories(tab) == ["0 kcal", "–", "0 kcal"]
  tab.type("Recipe title", "Taco filling")
  enter(tab, "Add an ingredient", "500 g ground beef")
  enter(tab, "Add an ingredient", "1 onion")
  tab.click("Drain fat")
  tab.click(role(:checkbox, "Ground beef, 20% fat"))
  enter(tab, "How much", "50")
  enter(tab, "Finished weight", "450")
  tab.type("Method", "Brown it.")
  tab.reload()
  expect (tab.value("Recipe title"), tab.value("Method")) == ("Taco filling", "Brown it.")

  // That's 1,270 kcal of beef and 44 of onion, less 450 of fat.
  expect calories(tab) == ["216 kcal", "192 kcal", "864 kcal"]
  expect row(tab, "saturated_fat") == ["4.8 g", "4.2 g", "19.0 g"]
}

test "a change to a copy leaves the original alone" {
  tab = open_tab("/")
  choose_from_menu(tab, "Make a copy of this one")
  expect tab.value("Recipe title") == "Soy and ginger chicken thighs (copy)"
  tab.click("Remove Mirin")
  choose_from_menu(tab, "Soy and ginger chicken thighs")
  expect calories(tab) == sample_calories
}

test "a number that's still being typed stays with its own recipe" {
  tab = open_tab("/")
  tab.type("Servings", "9")
  choose_from_menu(tab, "Weeknight beef chili")
  expect tab.value("Servings") == "6"
  choose_from_menu(tab, "Soy and ginger chicken thighs")
  expect tab.value("Servings") == "9"
}

test "a recipe is deleted only if the cook agrees, and the last leaves a blank one" {
  tab = open_tab("/")
  choose_from_menu(tab, "Delete this one")
  tab.click("Cancel")
  expect calories(tab) == sample_calories
  for next in ["Weeknight beef chili", "Spaghetti carbonara", ""] {
    choose_from_menu(tab, "Delete this one")
    tab.click("Delete")
    expect tab.value("Recipe title") == next
  }
}

test "two tabs work on different recipes, and neither loses the other's changes" {
  (first, second) = (open_tab("/"), open_tab("/"))
  choose_from_menu(second, "Weeknight beef chili")
  first.type("Servings", "2")
  second.type("Servings", "8")
  first.press("enter")
  second.press("enter")
  expect (first.value("Servings"), second.value("Servings")) == ("2", "8")
  choose_from_menu(first, "Weeknight beef chili")
  expect first.value("Servings") == "8"
}

test "agreeing to delete a recipe that's gone doesn't delete the one that took its id" {
  (first, second) = (open_tab("/"), open_tab("/"))
  for tab in [first, second] {
    choose_from_menu(tab, "Spaghetti carbonara")
    choose_from_menu(tab, "Delete this one")
  }

  second.click("Delete")
  second.click("New recipe")
  second.type("Recipe title", "Soup")
  first.click("Delete")
  expect second.value("Recipe title") == "Soup"
}

test "agreeing to delete an empty recipe doesn't delete what's since been put in it" {
  first = open_tab("/")
  first.click("New recipe")
  choose_from_menu(first, "Delete this one")
  second = open_tab("/")
  enter(second, "Add an ingredient", "1 onion")
  first.click("Delete")
  expect second.texts(css(".ingredient .name")) == ["Onion"]
}

test "a yes deletes a recipe only if it's still as it was when the cook was asked" {
  set_time_limit(120s)
  (first, second) = (open_tab("/"), open_tab("/"))
  choose_from_menu(first, "Delete this one")
  meanwhile = each(Edit.all)
  make(second, meanwhile)
  edited = second.stored(:local, "kitchen")
  first.click("Delete")
  has_changed = meanwhile != :make_a_copy
  expect (second.stored(:local, "kitchen") == edited) == has_changed
  expect has_toast(first, "Nothing was changed.") == has_changed
}

test "another tab's new recipe doesn't take over a tab that has deleted one" {
  (first, second) = (open_tab("/"), open_tab("/"))
  choose_from_menu(first, "Spaghetti carbonara")
  choose_from_menu(first, "Delete this one")
  first.click("Delete")
  enter(first, "Add an ingredient", "50 g Gochujang")
  second.click("New recipe")
  expect first.value(css("#title")) == "Soy and ginger chicken thighs"
  expect first.value("Name") == "Gochujang"
}

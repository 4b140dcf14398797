import test_tabs { open_tab }
import ./page_steps { calories, chicken, choose_from_menu, enter, sample_calories }

with test_tabs

test "Undo brings back an ingredient with its discard, and Redo removes them again" {
  tab = open_tab("/")
  tab.click("Remove {chicken}")
  expect calories(tab)[2] == "201 kcal"
  tab.press("control+z")
  expect calories(tab) == sample_calories and tab.is_disabled("Undo")
  tab.click("Redo")
  expect calories(tab)[2] == "201 kcal" and tab.is_disabled("Redo")
}

test "a change that's refused leaves nothing to undo" {
  tab = open_tab("/")
  enter(tab, "Amount of {chicken}", "0.1")
  expect tab.is_disabled("Undo")
}

test "a run of typing is undone at once, in the recipe where it was done" {
  tab = open_tab("/")
  for title in ["T", "Te", "Teriyaki"] { tab.type("Recipe title", title) }
  choose_from_menu(tab, "Spaghetti carbonara")
  tab.click("Undo")
  expect tab.value("Recipe title") == "Soy and ginger chicken thighs"
}

test "typing in the title and in the method are separate steps" {
  tab = open_tab("/")
  tab.type("Recipe title", "Teriyaki")
  tab.type("Method", "Grill.")
  tab.click("Undo")
  expect tab.value("Recipe title") == "Teriyaki" and tab.value("Method").starts_with("Stir")
}

test "Undo never erases what another tab has done" {
  (first, second) = (open_tab("/"), open_tab("/"))
  first.click("Remove Mirin")
  expect first.is_enabled("Undo")
  enter(second, "Servings", "2")
  expect first.is_disabled("Undo")
}

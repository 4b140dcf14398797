import test_tabs { css, open_tab, role }
import ../page_steps {
  calories, chicken, choose_from_menu, enter, has_toast, new_recipe_of, open_food, out_of_date_note,
  row, sample_calories, show_recipe, stream_width, warning_of, weight_warning,
}

with test_tabs

test "cooking off more water changes the figures per 100 g, and no others" {
  tab = open_tab("/")
  enter(tab, "Finished weight", "0.5 kg")
  expect tab.value("Finished weight") == "500"
  expect calories(tab) == ["416 kcal", "333 kcal", "1,665 kcal"]
  expect tab.texts(css(".water-row :is(b, span)")) == ["Water cooked off", "475 g, and no calories"]
}

test "a weight in pounds is shown to a tenth of a gram" {
  tab = open_tab("/")
  enter(tab, "Finished weight", "3 lb")
  expect tab.value("Finished weight") == "1360.8"
}

test "a pound is rounded to a tenth in the field, to a gram in its row, and down as a limit" {
  tab = new_recipe_of("1 lb carrots")
  enter(tab, "Finished weight", "1 lb")
  expect tab.value("Finished weight") == "453.6" and tab.texts(css(".weights")) == ["454 g"]
  tab.click("Trim scraps")
  expect tab.texts(css(".sources small")) == ["453.5 g"]
}

test "a dish that ends up heavier has taken up water" {
  tab = open_tab("/")
  enter(tab, "Finished weight", "2,000")
  expect calories(tab) == ["416 kcal", "83 kcal", "1,665 kcal"]
  expect tab.texts(css(".water-row :is(b, span)")) == ["Water taken up", "1,025 g, and no calories"]
  expect stream_width(tab, "water.gain") == "30.2"
}

test "a dish that hasn't been weighed says so" {
  tab = open_tab("/")
  expect not tab.screen().contains("wasn't weighed")
  enter(tab, "Finished weight", "")
  expect calories(tab) == ["416 kcal", "171 kcal", "1,665 kcal"]
  expect tab.screen().contains("wasn't weighed")
  expect tab.is_visible("Weigh the finished dish to find out.")
}

test "a weight that's less than the dish's solids gets a warning" {
  tab = open_tab("/")
  enter(tab, "Finished weight", "285")
  expect tab.count(css(".too-light")) == 0
  enter(tab, "Finished weight", "283")
  expect tab.has_text(css(".too-light"), "weigh 284 g")
  expect tab.texts(css(".footnote")).any(note => note.contains("too low to be right"))
}

test "the servings change the figures per serving, and no others" {
  tab = open_tab("/")
  enter(tab, "Servings", "6")
  expect calories(tab) == ["278 kcal", "231 kcal", "1,665 kcal"]
  expect tab.texts(css(".yield")) == ["6 servings of 120 g, 720 g in all"]
}

test "a weight or a number of servings that makes no sense is put back" {
  tab = open_tab("/")
  enter(tab, each("Finished weight", "Servings"), each("0", "-3", "0.5", "2 cups"))
  expect has_toast(tab, "Nothing was changed.")
  expect (tab.value("Finished weight"), tab.value("Servings")) == ("720", "4")
  expect calories(tab) == sample_calories
}

test "a recipe can serve 999 and weigh 100 kg, and no more" {
  tab = open_tab("/")
  for typed in ["999", "1000"] { enter(tab, "Servings", typed) }
  for typed in ["100 kg", "100001"] { enter(tab, "Finished weight", typed) }
  expect tab.texts(css(".yield")) == ["999 servings of 100 g, 100,000 g in all"]
}

// Its millionths are past 2^53, where JavaScript's own numbers stop being exact.
test "the most sodium in the least weight is still worked out" {
  tab = open_tab("/")
  tab.click("New recipe")
  for _ in 0..3 { enter(tab, "Add an ingredient", "100 kg salt") }
  enter(tab, "Finished weight", "1")
  expect row(tab, "sodium") == ["29,068,500 mg", "11,627,400,000 mg", "116,274,000 mg"]
}

test "doubling the chicken flags its weight, through a reload and a copy, until it's changed back" {
  tab = open_tab("/")
  expect weight_warning(tab) is none
  enter(tab, "Amount of {chicken}", "4")
  expect calories(tab) == ["918 kcal", "510 kcal", "3,670 kcal"]
  expect weight_warning(tab) == warning_of("907 g heavier")
  tab.reload()
  expect weight_warning(tab) == warning_of("907 g heavier")
  choose_from_menu(tab, "Make a copy of this one")
  expect weight_warning(tab) == warning_of("907 g heavier")
  enter(tab, "Amount of {chicken}", "2")
  expect weight_warning(tab) is none
}

test "entering another weight ends the flag, and so does confirming the old one" {
  tab = open_tab("/")
  enter(tab, "Amount of {chicken}", "4")
  enter(tab, "Finished weight", "1400")
  expect weight_warning(tab) is none and calories(tab) == ["918 kcal", "262 kcal", "3,670 kcal"]
  tab.click("Undo")
  expect tab.value("Finished weight") == "720"
    and weight_warning(tab) == warning_of("907 g heavier")
  tab.click("It's still right")
  expect weight_warning(tab) is none and calories(tab) == ["918 kcal", "510 kcal", "3,670 kcal"]
  enter(tab, "Amount of {chicken}", "2")
  expect weight_warning(tab) == warning_of("907 g lighter")
}

test "confirming or clearing a weight can be undone" {
  tab = open_tab("/")
  enter(tab, "Amount of {chicken}", "4")
  if each(true, false) { tab.click("It's still right") } else { enter(tab, "Finished weight", "") }
  expect weight_warning(tab) is none
  tab.click("Undo")
  expect weight_warning(tab) == warning_of("907 g heavier")
}

test "small changes add up, and exactly 2% isn't flagged" {
  tab = open_tab("/")
  enter(tab, "Add an ingredient", "14.4 g honey")
  expect weight_warning(tab) is none
  enter(tab, "Add an ingredient", "1 g water")
  expect weight_warning(tab) == warning_of("15.4 g heavier")
}

test "changes that leave the weight alone aren't flagged, but a larger discard is" {
  tab = open_tab("/")
  tab.type("Recipe title", "Teriyaki")
  tab.type("Method", "Grill.")
  enter(tab, "Servings", "2")
  tab.press_in("Move {chicken}", "space")
  for key in ["down", "space"] { tab.press(key) }
  tab.click("No figure for sugars")
  enter(tab, role(:field, "Sugars"), "30")
  expect tab.texts(css(".ingredient .name"))[1] == chicken and tab.count(css("tr.incomplete")) == 0
  expect weight_warning(tab) is none
  tab.click("Change Fat left in the pan")
  enter(tab, "How much", "80")
  expect weight_warning(tab) == warning_of("20 g lighter")
}

test "a heavier egg in the table flags just the recipe that has eggs, though it isn't open" {
  tab = open_tab("/")
  open_food(tab, "Egg, large")
  enter(tab, "A piece weighs", "60")
  show_recipe(tab)
  expect weight_warning(tab) is none
  choose_from_menu(tab, "Weeknight beef chili")
  expect weight_warning(tab) is none
  choose_from_menu(tab, "Spaghetti carbonara")
  expect weight_warning(tab) == warning_of("30 g heavier")
}

test "a weight that's out of date and too low has both warnings and both footnotes" {
  tab = open_tab("/")
  enter(tab, "Amount of {chicken}", "8")
  expect weight_warning(tab) == warning_of("2,722 g heavier") and tab.count(css(".too-light")) == 1
  expect tab.texts(css(".footnote"))[1..3] == [
    out_of_date_note,
    "The finished weight is too low to be right, so the figures per 100 g are too high.",
  ]
}

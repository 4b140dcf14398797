import test_tabs { css, open_tab, role }
import ./page_steps { calories, enter, new_recipe_of, paste_list, pilaf }

with test_tabs

test "every screen fits a phone, with large and incomplete figures" {
  tab = open_tab("/")
  tab.resize(360, 740)
  enter(tab, "Add an ingredient", "2 kg garam masala")
  for screen in ["Recipe", "Ingredient table", "Print and share"] {
    tab.click(role(:tab, screen))
    expect not tab.overflows_horizontally(css("html"))
  }

  expect not tab.overflows_horizontally(css(".panel"))
}

test "the longest pasted lines and their dialogs fit a phone" {
  set_time_limit(120s)
  tab = open_tab("/")
  tab.resize(360, 740)
  long = "x".repeat(199)
  paste_list(tab, "{long}:\n{long}\n1 onion{",chopped".repeat(24)}")
  for button in ["Paste a list", "Settle {long}", "Change Onion", "Trim scraps"] {
    tab.click(button)
    expect not tab.overflows_horizontally(css("dialog"))
    tab.click("Cancel")
  }

  for screen in ["Recipe", "Print and share"] {
    tab.click(role(:tab, screen))
    expect not tab.overflows_horizontally(css("html"))
  }
}

test "nothing that's done at random makes the page panic" {
  set_time_limit(120s)
  tab = open_tab("/")
  if each(false, true) { paste_list(tab, "To serve:\n{pilaf}") }
  tab.run_random_steps(80)
}

// README.md shows this as its example.
test "a chili is worked out from the pot to the plate" {
  tab = new_recipe_of("1 lb ground beef\n1 onion, diced\n1 can tomatoes\n1 tbsp chili powder")
  expect calories(tab) == ["321 kcal", "132 kcal", "1,283 kcal"]
  tab.click("Drain fat")
  tab.click(role(:checkbox, "Ground beef, 20% fat (ground beef)"))
  tab.type("How much", "50")
  tab.click("Save")
  expect calories(tab) == ["208 kcal", "90 kcal", "833 kcal"]
  enter(tab, "Finished weight", "700")
  expect calories(tab) == ["208 kcal", "119 kcal", "833 kcal"]
}

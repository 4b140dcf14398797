import test_tabs { css, open_tab }
import ../page_steps {
  back_up, calories, chicken, choose_backup, choose_from_menu, enter, has_toast, sample_calories,
  warning_of, weight_warning,
}

with test_tabs

test "a backup is restored in another browser, and that can be undone" {
  (laptop, phone) = (open_tab("/"), open_tab("/", browser: "phone"))
  enter(laptop, "Servings", "2")
  choose_backup(phone, back_up(laptop))
  phone.click("Replace")
  expect calories(phone)[0] == "833 kcal"
  phone.click("Undo")
  expect calories(phone) == sample_calories
}

test "a weight that's out of date still is in another browser" {
  (laptop, phone) = (open_tab("/"), open_tab("/", browser: "phone"))
  enter(laptop, "Amount of {chicken}", "4")
  choose_backup(phone, back_up(laptop))
  phone.click("Replace")
  expect weight_warning(phone) == warning_of("907 g heavier")
}

// The page wrote this before it could flag a weight. Cooks have texts like it, so don't write it
// again.
const old_samples: Str = embed "old_samples.json"

test "recipes that an older page saved or backed up count as weighed just as they stand" {
  tab = open_tab("/")
  tab.click("Remove Mirin")
  if each(true, false) {
    choose_backup(tab, old_samples)
    tab.click("Replace")
  } else {
    tab.store(:local, "kitchen", old_samples)
    tab.reload()
  }

  for name in ["Weeknight beef chili", "Spaghetti carbonara", "Soy and ginger chicken thighs"] {
    choose_from_menu(tab, name)
    expect weight_warning(tab) is none
  }

  expect calories(tab) == sample_calories
  enter(tab, "Amount of {chicken}", "4")
  expect weight_warning(tab) == warning_of("907 g heavier")
  tab.reload()
  expect weight_warning(tab) == warning_of("907 g heavier")
}

test "an empty recipe is flagged, however heavy an edited backup says that it was" {
  tab = open_tab("/")
  tab.click("New recipe")
  enter(tab, "Finished weight", "100")
  choose_backup(tab, back_up(tab).replace(`_weighed":0`, `_weighed":9223372036854775807`))
  tab.click("Replace")
  expect weight_warning(tab) == warning_of("9,223,372,036,855 g lighter")
}

test "a file that isn't a backup, or that discards too much, is refused" {
  tab = open_tab("/")
  tampered = back_up(tab).replace(`"weight":60000000`, `"weight":600000000`)
  choose_backup(tab, if each(true, false) { tampered } else { "2 eggs" })
  expect has_toast(tab, "isn't a backup") and calories(tab) == sample_calories
}

test "the cook is told if what was saved can't be read" {
  tab = open_tab("/")
  expect not tab.screen().contains("couldn't be read")
  tab.store(:local, "kitchen", "[")
  tab.reload()
  expect tab.screen().contains("couldn't be read") and calories(tab) == sample_calories
}

test "a new ingredient isn't discarded by a line that names one that was cut from a backup" {
  tab = open_tab("/")
  choose_backup(tab, back_up(tab).replace("[2,3,4,5,6,7]", "[2,3,4,5,6,7,9]"))
  tab.click("Replace")
  enter(tab, "Add an ingredient", "100 g honey")
  expect tab.texts(css(".weights")).last() == "100 g"
}

test "a recipe can be added after a backup with the largest id is restored" {
  tab = open_tab("/")
  choose_backup(tab, back_up(tab).replace(`"id":3,"title"`, `"id":9223372036854775807,"title"`))
  tab.click("Replace")
  tab.click("New recipe")
  expect tab.value("Recipe title") == ""
}

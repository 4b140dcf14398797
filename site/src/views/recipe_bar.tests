import test_tabs { BrowserTab, css, open_tab, role }
import ../page_steps {
  Edit, broth, calories, chicken, choose_from_menu, copied_lines, enter, has_toast, make,
  new_recipe_of, out_of_date_note, pilaf, row, sample_calories, save_unheard, show_card, warning_of,
  weight_warning,
}

with test_tabs

test "a recipe is written from nothing, and is still open after a reload" {
  tab = open_tab("/")
  tab.click("New recipe")
  expect tab.is_focused("Recipe title") and tab.is_disabled("Drain fat")
  expect calories(tab) == ["0 kcal", "–", "0 kcal"]
  tab.type("Recipe title", "Taco filling")
  enter(tab, "Add an ingredient", "500 g ground beef")
  enter(tab, "Add an ingredient", "1 onion")
  tab.click("Drain fat")
  tab.click(role(:checkbox, "Ground beef, 20% fat"))
  enter(tab, "How much", "50")
  enter(tab, "Finished weight", "450")
  tab.type("Method", "Brown it.")
  tab.reload()
  expect (tab.value("Recipe title"), tab.value("Method")) == ("Taco filling", "Brown it.")

  // That's 1,270 kcal of beef and 44 of onion, less 450 of fat.
  expect calories(tab) == ["216 kcal", "192 kcal", "864 kcal"]
  expect row(tab, "saturated_fat") == ["4.8 g", "4.2 g", "19.0 g"]
}

test "a change to a copy leaves the original alone" {
  tab = open_tab("/")
  choose_from_menu(tab, "Make a copy of this one")
  expect tab.value("Recipe title") == "Soy and ginger chicken thighs (copy)"
  tab.click("Remove Mirin")
  choose_from_menu(tab, "Soy and ginger chicken thighs")
  expect calories(tab) == sample_calories
}

test "a number that's still being typed stays with its own recipe" {
  tab = open_tab("/")
  tab.type("Servings", "9")
  choose_from_menu(tab, "Weeknight beef chili")
  expect tab.value("Servings") == "6"
  choose_from_menu(tab, "Soy and ginger chicken thighs")
  expect tab.value("Servings") == "9"
}

test "a recipe is deleted only if the cook agrees, and the last leaves a blank one" {
  tab = open_tab("/")
  choose_from_menu(tab, "Delete this one")
  tab.click("Cancel")
  expect calories(tab) == sample_calories
  for next in ["Weeknight beef chili", "Spaghetti carbonara", ""] {
    choose_from_menu(tab, "Delete this one")
    tab.click("Delete")
    expect tab.value("Recipe title") == next
  }
}

test "two tabs work on different recipes, and neither loses the other's changes" {
  (first, second) = (open_tab("/"), open_tab("/"))
  choose_from_menu(second, "Weeknight beef chili")
  first.type("Servings", "2")
  second.type("Servings", "8")
  first.press("enter")
  second.press("enter")
  expect (first.value("Servings"), second.value("Servings")) == ("2", "8")
  choose_from_menu(first, "Weeknight beef chili")
  expect first.value("Servings") == "8"
}

test "agreeing to delete a recipe that's gone doesn't delete the one that took its id" {
  (first, second) = (open_tab("/"), open_tab("/"))
  for tab in [first, second] {
    choose_from_menu(tab, "Spaghetti carbonara")
    choose_from_menu(tab, "Delete this one")
  }

  second.click("Delete")
  second.click("New recipe")
  second.type("Recipe title", "Soup")
  first.click("Delete")
  expect second.value("Recipe title") == "Soup"
}

test "agreeing to delete an empty recipe doesn't delete what's since been put in it" {
  first = open_tab("/")
  first.click("New recipe")
  choose_from_menu(first, "Delete this one")
  second = open_tab("/")
  enter(second, "Add an ingredient", "1 onion")
  first.click("Delete")
  expect second.texts(css(".ingredient .name")) == ["Onion"]
}

test "a yes deletes a recipe only if it's still as it was when the cook was asked" {
  set_time_limit(120s)
  (first, second) = (open_tab("/"), open_tab("/"))
  choose_from_menu(first, "Delete this one")
  meanwhile = each(Edit.all)
  make(second, meanwhile)
  edited = second.stored(:local, "kitchen")
  first.click("Delete")
  has_changed = meanwhile != :make_a_copy
  expect (second.stored(:local, "kitchen") == edited) == has_changed
  expect has_toast(first, "Nothing was changed.") == has_changed
}

test "another tab's new recipe doesn't take over a tab that has deleted one" {
  (first, second) = (open_tab("/"), open_tab("/"))
  choose_from_menu(first, "Spaghetti carbonara")
  choose_from_menu(first, "Delete this one")
  first.click("Delete")
  enter(first, "Add an ingredient", "50 g Gochujang")
  second.click("New recipe")
  expect first.value(css("#title")) == "Soy and ginger chicken thighs"
  expect first.value("Name") == "Gochujang"
}

fn amounts(tab: BrowserTab, foods: [Str]) -> List<Text> {
  foods.map(it => tab.value("Amount of {it}"))
}

fn servings_and_weight(tab: BrowserTab) -> (Text, Text) {
  (tab.value("Servings"), tab.value("Finished weight"))
}

test "the chicken is doubled, and is the same after a reload" {
  tab = open_tab("/")
  choose_from_menu(tab, "Double it")
  if each(false, true) { tab.reload() }
  expect amounts(tab, [chicken, "Soy sauce", "Garlic"]) == ["4", "1", "8"]
  expect servings_and_weight(tab) == ("8", "1440")
  expect tab.texts(css(".discard small"))[0] == "65% of 6 ingredients"
  expect tab.texts(css(".discard .figure"))[2] == "120 g"
  expect tab.texts(css(".water-row :is(b, span)")) == ["Water cooked off", "509 g, and no calories"]
  expect calories(tab) == ["416 kcal", "231 kcal", "3,331 kcal"]
  expect tab.count(css(".warning, .toast")) == 0 and not tab.is_visible(out_of_date_note)
  expect copied_lines(tab)[4..6] == ["- 4 lb {chicken}", "- 1 cup Soy sauce"]
}

test "the chili is halved as one step of Undo, and the chicken is left alone" {
  tab = open_tab("/")
  choose_from_menu(tab, "Weeknight beef chili")
  choose_from_menu(tab, "Halve it")
  expect amounts(tab, ["Ground beef, 20% fat", "Salt"]) == ["¾", "¼"]
  expect tab.texts(css(".discard .figure[aria-label^=Weight]")) == ["27.5 g", "7.5 g"]
  expect servings_and_weight(tab) == ("3", "1050") and tab.count(css(".warning, .toast")) == 0
  expect calories(tab) == ["347 kcal", "99 kcal", "1,042 kcal"]
  choose_from_menu(tab, "Soy and ginger chicken thighs")
  expect calories(tab) == sample_calories
  tab.click("Undo")
  expect servings_and_weight(tab) == ("6", "2100") and calories(tab)[2] == "2,085 kcal"
  expect tab.is_disabled("Undo")
}

test "half of an odd number of servings is rounded up, and a message says so" {
  tab = open_tab("/")
  for item in ["Weeknight beef chili", "Halve it", "Halve it"] { choose_from_menu(tab, item) }
  expect has_toast(tab, "The servings were rounded up to 2.")
  expect servings_and_weight(tab) == ("2", "525")
  expect calories(tab) == ["261 kcal", "99 kcal", "521 kcal"]
}

const buns = "For 12 buns:\n⅔ cup sugar\n⅓ cup milk\n3 eggs, beaten"

test "a doubled list keeps its heading and the cook's words, and gets no finished weight" {
  tab = new_recipe_of(buns)
  expect calories(tab) == ["195 kcal", "214 kcal", "780 kcal"]
  choose_from_menu(tab, "Double it")
  expect servings_and_weight(tab) == ("8", "")
  show_card(tab)
  expect tab.texts(css(".listed :is(h4, b, span)"))
    == ["For 12 buns:", "1⅓ cups", "sugar", "⅔ cup", "milk", "6", "eggs, beaten"]
  expect calories(tab) == ["195 kcal", "214 kcal", "1,560 kcal"]
}

test "thirds come back when a half is doubled" {
  tab = new_recipe_of(buns)
  choose_from_menu(tab, "Halve it")
  expect List.filled_by(3, i => tab.value(css("#quantity-{i + 2}"))) == ["⅓", "0.1667", "1½"]
  expect calories(tab) == ["195 kcal", "214 kcal", "390 kcal"]
  choose_from_menu(tab, "Double it")
  expect List.filled_by(3, i => tab.value(css("#quantity-{i + 2}"))) == ["⅔", "⅓", "3"]
}

fn expect_refusal(tab: BrowserTab, item: Str, reason: Str) {
  (saved, shown) = (tab.stored(:local, "kitchen"), calories(tab))
  choose_from_menu(tab, item)
  expect has_toast(tab, "{reason} Nothing was changed.") and tab.count(css(".toast")) == 1
  expect tab.stored(:local, "kitchen") == saved and calories(tab) == shown
}

test "one amount that would be too large stops the whole change" {
  tab = new_recipe_of("1 onion\n60 kg potatoes")
  reason = "Twice “60 kg potatoes” would be over 100 kg, or over 100,000 of its unit."
  expect_refusal(tab, "Double it", reason)
  expect amounts(tab, ["Onion"]) == ["1"] and tab.value("Servings") == "4"
}

test "so do the servings, the finished weight, or an amount that would be too small" {
  tab = open_tab("/")
  (field, typed, item, reason) = each(
    ("Servings", "500", "Double it", "A recipe can't have more than 999 servings."),
    ("Finished weight", "1.5", "Halve it", "The finished weight has to stay from 1 g to 100 kg."),
    ("Amount of Ginger", "0.00009", "Halve it", "“0.00009 tbsp Ginger” would round to nothing."),
  )
  enter(tab, field, typed)
  expect_refusal(tab, item, reason)
  expect amounts(tab, [chicken]) == ["2"]
}

test "so does a line that waits, and then nothing is said of the servings" {
  tab = new_recipe_of(pilaf)
  enter(tab, "Servings", "3")
  reason = "“{broth}” is still waiting. Settle or remove it first."
  expect_refusal(tab, each("Halve it", "Double it"), reason)
}

test "so does a discard that the rounded amounts are too small for" {
  tab = new_recipe_of("1⅔ lb carrots")
  tab.click("Trim scraps")
  tab.click(role(:checkbox, "Carrot (carrots)"))
  enter(tab, "How much", "1⅔ lb")
  expect_refusal(tab, "Halve it", "which would be 377.9 g. Give it as a percentage first.")
}

test "a finished weight that was out of date keeps its warning and its footnote" {
  tab = open_tab("/")
  enter(tab, "Amount of {chicken}", "4")
  choose_from_menu(tab, "Halve it")
  expect calories(tab)[1] == "510 kcal" and tab.is_visible(out_of_date_note)
  expect weight_warning(tab) == warning_of("454 g heavier")
}

test "a tab that has missed another's change halves nothing until it's asked again" {
  (frozen, other) = (open_tab("/"), open_tab("/", browser: "other"))
  enter(frozen, "Servings", "3")
  choose_from_menu(other, "Double it")
  save_unheard(frozen, other)
  choose_from_menu(frozen, "Halve it")
  expect has_toast(frozen, "Another tab had made changes") and not has_toast(frozen, "rounded")
  expect servings_and_weight(frozen) == ("8", "1440")
  choose_from_menu(frozen, "Halve it")
  expect calories(frozen) == sample_calories
}

test "the longest list that can be pasted is doubled to the limits, and halved again" {
  set_time_limit(120s)
  tab = new_recipe_of("50 kg sugar\n".repeat(100))
  enter(tab, "Servings", "499")
  choose_from_menu(tab, "Double it")
  expect tab.texts(css(".yield")) == ["998 servings of 10,020 g, 10,000,000 g in all"]
  expect calories(tab)[1..] == ["387 kcal", "38,700,000 kcal"]
  choose_from_menu(tab, "Halve it")
  expect calories(tab)[1..] == ["387 kcal", "19,350,000 kcal"]
}

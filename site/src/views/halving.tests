// Halving and doubling, from the menu of recipes. rules/batch.tests has the arithmetic.
import test_tabs { BrowserTab, css, open_tab, role }
import ../page_steps {
  broth, calories, chicken, choose_from_menu, copied_lines, enter, has_toast, new_recipe_of,
  out_of_date_note, pilaf, sample_calories, save_unheard, show_card, warning_of, weight_warning,
}

with test_tabs

fn amounts(tab: BrowserTab, foods: [Str]) -> List<Text> {
  foods.map(it => tab.value("Amount of {it}"))
}

fn servings_and_weight(tab: BrowserTab) -> (Text, Text) {
  (tab.value("Servings"), tab.value("Finished weight"))
}

test "the chicken is doubled, and is the same after a reload" {
  tab = open_tab("/")
  choose_from_menu(tab, "Double it")
  if each(false, true) { tab.reload() }
  expect amounts(tab, [chicken, "Soy sauce", "Garlic"]) == ["4", "1", "8"]
  expect servings_and_weight(tab) == ("8", "1440")
  expect tab.texts(css(".discard small"))[0] == "65% of 6 ingredients"
  expect tab.texts(css(".discard .figure"))[2] == "120 g"
  expect tab.texts(css(".water-row :is(b, span)")) == ["Water cooked off", "509 g, and no calories"]
  expect calories(tab) == ["416 kcal", "231 kcal", "3,331 kcal"]
  expect tab.count(css(".warning, .toast")) == 0 and not tab.is_visible(out_of_date_note)
  expect copied_lines(tab)[4..6] == ["- 4 lb {chicken}", "- 1 cup Soy sauce"]
}

test "the chili is halved as one step of Undo, and the chicken is left alone" {
  tab = open_tab("/")
  choose_from_menu(tab, "Weeknight beef chili")
  choose_from_menu(tab, "Halve it")
  expect amounts(tab, ["Ground beef, 20% fat", "Salt"]) == ["¾", "¼"]
  expect tab.texts(css(".discard .figure[aria-label^=Weight]")) == ["27.5 g", "7.5 g"]
  expect servings_and_weight(tab) == ("3", "1050") and tab.count(css(".warning, .toast")) == 0
  expect calories(tab) == ["347 kcal", "99 kcal", "1,042 kcal"]
  choose_from_menu(tab, "Soy and ginger chicken thighs")
  expect calories(tab) == sample_calories
  tab.click("Undo")
  expect servings_and_weight(tab) == ("6", "2100") and calories(tab)[2] == "2,085 kcal"
  expect tab.is_disabled("Undo")
}

test "half of an odd number of servings is rounded up, and a message says so" {
  tab = open_tab("/")
  for item in ["Weeknight beef chili", "Halve it", "Halve it"] { choose_from_menu(tab, item) }
  expect has_toast(tab, "The servings were rounded up to 2.")
  expect servings_and_weight(tab) == ("2", "525")
  expect calories(tab) == ["261 kcal", "99 kcal", "521 kcal"]
}

const buns = "For 12 buns:\n⅔ cup sugar\n⅓ cup milk\n3 eggs, beaten"

test "a doubled list keeps its heading and the cook's words, and gets no finished weight" {
  tab = new_recipe_of(buns)
  expect calories(tab) == ["195 kcal", "214 kcal", "780 kcal"]
  choose_from_menu(tab, "Double it")
  expect servings_and_weight(tab) == ("8", "")
  show_card(tab)
  expect tab.texts(css(".listed :is(h4, b, span)"))
    == ["For 12 buns:", "1⅓ cups", "sugar", "⅔ cup", "milk", "6", "eggs, beaten"]
  expect calories(tab) == ["195 kcal", "214 kcal", "1,560 kcal"]
}

test "thirds come back when a half is doubled" {
  tab = new_recipe_of(buns)
  choose_from_menu(tab, "Halve it")
  expect List.filled_by(3, i => tab.value(css("#quantity-{i + 2}"))) == ["⅓", "0.1667", "1½"]
  expect calories(tab) == ["195 kcal", "214 kcal", "390 kcal"]
  choose_from_menu(tab, "Double it")
  expect List.filled_by(3, i => tab.value(css("#quantity-{i + 2}"))) == ["⅔", "⅓", "3"]
}

fn expect_refusal(tab: BrowserTab, item: Str, reason: Str) {
  (saved, shown) = (tab.stored(:local, "kitchen"), calories(tab))
  choose_from_menu(tab, item)
  expect has_toast(tab, "{reason} Nothing was changed.") and tab.count(css(".toast")) == 1
  expect tab.stored(:local, "kitchen") == saved and calories(tab) == shown
}

test "one amount that would be too large stops the whole change" {
  tab = new_recipe_of("1 onion\n60 kg potatoes")
  reason = "Twice “60 kg potatoes” would be over 100 kg, or over 100,000 of its unit."
  expect_refusal(tab, "Double it", reason)
  expect amounts(tab, ["Onion"]) == ["1"] and tab.value("Servings") == "4"
}

test "so do the servings, the finished weight, or an amount that would be too small" {
  tab = open_tab("/")
  (field, typed, item, reason) = each(
    ("Servings", "500", "Double it", "A recipe can't have more than 999 servings."),
    ("Finished weight", "1.5", "Halve it", "The finished weight has to stay from 1 g to 100 kg."),
    ("Amount of Ginger", "0.00009", "Halve it", "“0.00009 tbsp Ginger” would round to nothing."),
  )
  enter(tab, field, typed)
  expect_refusal(tab, item, reason)
  expect amounts(tab, [chicken]) == ["2"]
}

test "so does a line that waits, and then nothing is said of the servings" {
  tab = new_recipe_of(pilaf)
  enter(tab, "Servings", "3")
  reason = "“{broth}” is still waiting. Settle or remove it first."
  expect_refusal(tab, each("Halve it", "Double it"), reason)
}

test "so does a discard that the rounded amounts are too small for" {
  tab = new_recipe_of("1⅔ lb carrots")
  tab.click("Trim scraps")
  tab.click(role(:checkbox, "Carrot (carrots)"))
  enter(tab, "How much", "1⅔ lb")
  expect_refusal(tab, "Halve it", "which would be 377.9 g. Give it as a percentage first.")
}

test "a finished weight that was out of date keeps its warning and its footnote" {
  tab = open_tab("/")
  enter(tab, "Amount of {chicken}", "4")
  choose_from_menu(tab, "Halve it")
  expect calories(tab)[1] == "510 kcal" and tab.is_visible(out_of_date_note)
  expect weight_warning(tab) == warning_of("454 g heavier")
}

test "a tab that has missed another's change halves nothing until it's asked again" {
  (frozen, other) = (open_tab("/"), open_tab("/", browser: "other"))
  enter(frozen, "Servings", "3")
  choose_from_menu(other, "Double it")
  save_unheard(frozen, other)
  choose_from_menu(frozen, "Halve it")
  expect has_toast(frozen, "Another tab had made changes") and not has_toast(frozen, "rounded")
  expect servings_and_weight(frozen) == ("8", "1440")
  choose_from_menu(frozen, "Halve it")
  expect calories(frozen) == sample_calories
}

test "the longest list that can be pasted is doubled to the limits, and halved again" {
  set_time_limit(120s)
  tab = new_recipe_of("50 kg sugar\n".repeat(100))
  enter(tab, "Servings", "499")
  choose_from_menu(tab, "Double it")
  expect tab.texts(css(".yield")) == ["998 servings of 10,020 g, 10,000,000 g in all"]
  expect calories(tab)[1..] == ["387 kcal", "38,700,000 kcal"]
  choose_from_menu(tab, "Halve it")
  expect calories(tab)[1..] == ["387 kcal", "19,350,000 kcal"]
}

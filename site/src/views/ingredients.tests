import test_tabs { BrowserTab, css, open_tab, role }
import ../page_steps { calories, chicken, enter, has_toast, new_recipe_of, row, sample_calories }

with test_tabs

test "each ingredient shows its weight, what's discarded of it and its gaps" {
  tab = open_tab("/")
  weights = tab.texts(css(".weights"))
  expect weights[..2] == ["907 g in, 60 g discarded", "128 g in, 82.9 g discarded"]
  expect weights.last() == "30 g"
  expect tab.texts(css(".gap")) == ["No figure for sugars"]
}

test "a new amount changes the totals, and is still there after a reload" {
  tab = open_tab("/")
  enter(tab, "Amount of {chicken}", "2 1/2")
  tab.reload()
  expect tab.value("Amount of {chicken}") == "2½"

  // Half a pound more has 501.2 kcal.
  expect calories(tab) == ["542 kcal", "301 kcal", "2,167 kcal"]
}

test "another unit keeps the weight" {
  tab = open_tab("/")
  tab.type("Unit for Soy sauce", "tbsp")
  expect tab.value("Amount of Soy sauce") == "8"
  expect calories(tab) == sample_calories
}

test "an amount that makes no sense is put back" {
  tab = open_tab("/")
  enter(tab, "Amount of {chicken}", each("", "0", "-1", "lots", "900"))
  expect has_toast(tab, "Nothing was changed.")
  expect tab.value("Amount of {chicken}") == "2" and calories(tab) == sample_calories
}

test "an ingredient can't be cut to less than is discarded of it" {
  tab = open_tab("/")
  enter(tab, "Amount of {chicken}", "1/2")
  expect has_toast(
    tab,
    "“Fat left in the pan” can't take more than there is, which would be 37.6 g of fat.",
  )
  expect tab.value("Amount of {chicken}") == "2" and calories(tab) == sample_calories
}

test "removing the ingredient that has a gap completes the total" {
  tab = open_tab("/")
  tab.click("Remove Mirin")
  expect row(tab, "sugars") == ["3.7 g", "2.1 g", "15.0 g"]
  expect calories(tab)[2] == "1,605 kcal"
}

test "ingredients can be put in another order, which changes no total" {
  tab = open_tab("/")
  tab.press_in(css(".ingredients li:first-child > button"), "space")
  tab.press("down")
  tab.press("space")
  expect tab.texts(css(".ingredient .name"))[..3] == ["Soy sauce", chicken, "Mirin"]
  expect calories(tab) == sample_calories
}

const beef = "Ground beef, 20% fat"

// A pound of beef and one more line, with some fat drained from both.
fn drained_beef_with(line: Str, checkbox: Str, grams: Str) -> BrowserTab {
  tab = new_recipe_of("1 lb ground beef\n{line}")
  tab.click("Drain fat")
  for name in ["{beef} (ground beef)", checkbox] { tab.click(role(:checkbox, name)) }
  enter(tab, "How much", grams)
  tab
}

fn discarded(tab: BrowserTab) -> List<Text> { tab.texts(css(".discard .figure:first-child")) }

test "removing an ingredient takes its share out of a discard in grams, as one step of Undo" {
  set_time_limit(120s)
  (grams, with_bacon, rest, without_bacon) =
    each(("80", "1,133 kcal", "46.1 g", "737 kcal"), ("100", "953 kcal", "57.6 g", "634 kcal"))
  tab = drained_beef_with("6 slices bacon", "Bacon (bacon)", grams)
  expect calories(tab)[2] == with_bacon
  tab.click("Remove Bacon")
  expect calories(tab)[2] == without_bacon and discarded(tab) == [rest]
  expect has_toast(tab, "“Fat drained” is now {rest}, which is what it took from the others.")
  tab.click("Undo")
  expect tab.value("Amount of Bacon") == "6" and discarded(tab) == ["{grams} g"]
  expect calories(tab)[2] == with_bacon
}

test "a discard goes with the only ingredient that it took from, and a message says so" {
  tab = drained_beef_with("1 tsp salt", "Salt (salt)", "50")
  tab.click("Remove {beef}")
  expect tab.count(css(".ingredient")) == 1 and discarded(tab) == []
  expect has_toast(tab, "“Fat drained” was removed too, since it came from that ingredient.")
}

test "one message says what became of each discard, even one that was given no name" {
  tab = drained_beef_with("6 slices bacon", "Bacon (bacon)", "80")
  tab.click("Trim scraps")
  tab.type("What to call it", "")
  tab.click(role(:checkbox, "Bacon (bacon)"))
  enter(tab, "How much", "1 oz")
  expect tab.texts(css(".discard b")) == ["Fat drained", "Discarded"]
  expect tab.texts(css(".discard .figure"))[2..] == ["28.3 g", "84 kcal"]
  expect calories(tab)[2] == "1,049 kcal"
  tab.click("Remove Bacon")
  expect tab.count(css(".toast")) == 1 and has_toast(tab, "“Fat drained” is now 46.1 g")
  expect has_toast(tab, "“Discarded” was removed too") and calories(tab)[2] == "737 kcal"
}

test "a discard that took nothing from the removed ingredient stays as it is" {
  tab = drained_beef_with("1 tsp salt", "Salt (salt)", "50.05")
  tab.click("Remove Salt")
  expect tab.count(css(".ingredient")) == 1 and tab.count(css(".toast")) == 0
  tab.click("Change Fat drained")
  expect tab.value("How much") == "50.05"
}

test "a percentage stays when one of its ingredients is removed" {
  tab = open_tab("/")
  tab.click("Remove Mirin")
  expect tab.texts(css(".discard small"))[0] == "65% of 5 ingredients"
  expect discarded(tab)[1] == "60 g" and calories(tab)[2] == "1,605 kcal"
  expect tab.count(css(".toast")) == 0
}

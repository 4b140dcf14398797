import test_tabs { css, open_tab }
import ../page_steps { calories, chicken, enter, has_toast, row, sample_calories }

with test_tabs

test "each ingredient shows its weight, what's discarded of it and its gaps" {
  tab = open_tab("/")
  weights = tab.texts(css(".weights"))
  expect weights[..2] == ["907 g in, 60 g discarded", "128 g in, 82.9 g discarded"]
  expect weights.last() == "30 g"
  expect tab.texts(css(".gap")) == ["No figure for sugars"]
}

test "a new amount changes the totals, and is still there after a reload" {
  tab = open_tab("/")
  enter(tab, "Amount of {chicken}", "2 1/2")
  tab.reload()
  expect tab.value("Amount of {chicken}") == "2½"

  // Half a pound more has 501.2 kcal.
  expect calories(tab) == ["542 kcal", "301 kcal", "2,167 kcal"]
}

test "another unit keeps the weight" {
  tab = open_tab("/")
  tab.type("Unit for Soy sauce", "tbsp")
  expect tab.value("Amount of Soy sauce") == "8"
  expect calories(tab) == sample_calories
}

test "an amount that makes no sense is put back" {
  tab = open_tab("/")
  enter(tab, "Amount of {chicken}", each("", "0", "-1", "lots", "900"))
  expect has_toast(tab, "Nothing was changed.")
  expect tab.value("Amount of {chicken}") == "2" and calories(tab) == sample_calories
}

test "an ingredient can't be cut to less than is discarded of it" {
  tab = open_tab("/")
  enter(tab, "Amount of {chicken}", "1/2")
  expect has_toast(
    tab,
    "“Fat left in the pan” can't take more than there is, which would be 37.6 g of fat.",
  )
  expect tab.value("Amount of {chicken}") == "2" and calories(tab) == sample_calories
}

test "removing the ingredient that has a gap completes the total" {
  tab = open_tab("/")
  tab.click("Remove Mirin")
  expect row(tab, "sugars") == ["3.7 g", "2.1 g", "15.0 g"]
  expect calories(tab)[2] == "1,605 kcal"
}

test "ingredients can be put in another order, which changes no total" {
  tab = open_tab("/")
  tab.press_in(css(".ingredients li:first-child > button"), "space")
  tab.press("down")
  tab.press("space")
  expect tab.texts(css(".ingredient .name"))[..3] == ["Soy sauce", chicken, "Mirin"]
  expect calories(tab) == sample_calories
}

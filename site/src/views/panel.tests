// The sample recipe's figures were worked out apart from the page, in floating point.
import test_tabs { css, open_tab }
import ../page_steps { chicken, enter, out_of_date_note, row, touch }

with test_tabs

test "the panel has every nutrient by serving, by weight and for the dish" {
  tab = open_tab("/")
  expect tab.texts(css(".yield")) == ["4 servings of 180 g, 720 g in all"]
  expect tab.texts(css(".panel thead th")) == ["Per serving", "Per 100 g", "Whole dish"]
  expect row(tab, "energy") == ["416 kcal", "231 kcal", "1,665 kcal"]
  expect row(tab, "fat") == ["23.9 g", "13.3 g", "95.7 g"]
  expect row(tab, "saturated_fat") == ["6.3 g", "3.5 g", "25.3 g"]
  expect row(tab, "carbohydrate") == ["8.6 g", "4.8 g", "34.3 g"]
  expect row(tab, "fiber") == ["0.3 g", "0.2 g", "1.3 g"]
  expect row(tab, "sugars") == ["≥ 3.7 g", "≥ 2.1 g", "≥ 15.0 g"]
  expect row(tab, "protein") == ["38.6 g", "21.4 g", "154.3 g"]
  expect row(tab, "sodium") == ["799 mg", "444 mg", "3,197 mg"]
}

test "touching a figure ranks the ingredients behind it" {
  tab = open_tab("/")
  touch(tab, "Carbohydrate per serving")
  expect tab.texts(css(".ranking .name")) == [
    "Brown sugar",
    "Mirin",
    "Chicken thigh, boneless with skin",
    "Scallion",
    "Soy sauce",
    "Garlic",
    "Ginger",
  ]
  expect tab.texts(css(".ranking ol b"))
    == ["3.5 g", "2.7 g", "0.7 g", "0.5 g", "0.5 g", "0.3 g", "0.2 g"]
  expect tab.texts(css(".ranking ol small")) == ["41%", "32%", "8%", "6%", "6%", "4%", "2%"]
  expect tab.attribute(css(".ranking li:first-child .bar"), "style")?.contains("41%") == true
  expect tab.is_visible("None from: Sesame oil")
  tab.press("escape")
  expect tab.count(css(".ranking")) == 0
}

test "an incomplete total names the ingredient that it's missing" {
  tab = open_tab("/")
  expect tab.texts(css("tr.incomplete")).size == 1
  expect tab.is_visible("≥ marks an incomplete total. Mirin has no figure for sugars.")
  touch(tab, "Sugars per 100 g")
  expect tab.texts(css(".gaps b")) == ["Mirin"]
  expect tab.is_visible("None from: Chicken thigh, boneless with skin · Sesame oil")
}

test "with several gaps, each row is marked and each food is named" {
  tab = open_tab("/")
  enter(tab, "Add an ingredient", "1 can coconut milk")
  expect tab.texts(css("tr.incomplete th")) == ["Fiber incomplete", "Sugars incomplete"]
  expect tab.texts(css(".footnote"))[0]
    == "≥ marks an incomplete total. Mirin has no figure for sugars. Coconut milk has no figure for fiber or sugars."
  touch(tab, "Sugars per serving")
  expect tab.texts(css(".gaps b")) == ["Mirin", "Coconut milk"]
}

test "an ingredient that adds too little to show is a trace, and not zero" {
  tab = open_tab("/")
  touch(tab, "Sugars per serving")
  expect tab.texts(css(".ranking ol b")) == ["3.5 g", "0.2 g", "trace", "trace", "trace"]
}

test "each column's ranking has that column's amounts, under its own total" {
  tab = open_tab("/")
  for (basis, total, largest) in [
    ("per serving", "≥ 3.7 g", "3.5 g"),
    ("per 100 g", "≥ 2.1 g", "1.9 g"),
    ("in the whole dish", "≥ 15.0 g", "14.0 g"),
  ] {
    touch(tab, "Sugars {basis}")
    expect tab.texts(css(".ranking h3 span")) == ["Sugars {basis}", total]
    expect tab.count(css(".stage [aria-label='Sugars {basis}: {total}']")) == 1

    // That's from the 14.4 g of brown sugar that's left.
    expect tab.texts(css(".ranking ol li:first-child :is(.name, b, small)"))
      == ["Brown sugar", largest, "93%"]
    tab.press("escape")
  }
}

test "a ranking per 100 g has the footnote while the weight is out of date, and no other has" {
  tab = open_tab("/")
  is_flagged = each(false, true)
  if is_flagged { enter(tab, "Amount of {chicken}", "4") }
  for basis in ["per serving", "per 100 g", "in the whole dish"] {
    touch(tab, "Calories {basis}")
    expect tab.has_text(css(".ranking"), out_of_date_note) == (is_flagged and basis == "per 100 g")
    tab.press("escape")
  }
}

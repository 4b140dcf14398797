import test_tabs { css, open_tab }
import ../page_steps { calories, enter, sample_calories }

with test_tabs

test "a whole line is added with Enter, once" {
  tab = open_tab("/")
  enter(tab, "Add an ingredient", "2 tbsp honey")
  tab.press("enter")
  expect tab.texts(css(".ingredient .name"))[8..] == ["Honey"]
  expect tab.value("Add an ingredient") == "" and tab.is_focused("Add an ingredient")

  // That's 42.4 g, with 128.8 kcal.
  expect calories(tab) == ["449 kcal", "249 kcal", "1,794 kcal"]
}

test "a food that's picked with no amount asks for one" {
  tab = open_tab("/")
  tab.type("Add an ingredient", "oil")
  expect tab.texts(css(".offer .name")) == ["Olive oil", "Sesame oil", "Vegetable oil"]
  tab.click(css(".offer .name", text: "Vegetable oil"))
  expect tab.is_focused("Amount of Vegetable oil")
  for key in ["2", "5", "enter"] { tab.press(key) }
  expect tab.texts(css(".weights")).last() == "25 g"
}

test "a measure that the table can't weigh isn't guessed" {
  tab = open_tab("/")
  tab.type("Add an ingredient", "2 slices salmon")
  expect tab.is_visible("can't be measured that way")
  tab.press("enter")
  expect calories(tab) == sample_calories
}

test "a unit that the page doesn't know isn't taken for grams" {
  tab = open_tab("/")
  enter(tab, "Add an ingredient", each("1 k milk", "2 c chicken stock", "2 T butter"))
  expect tab.texts(css(".ingredient :is(.name, .weights)"))[16..] == []
}

test "a liter is added as 1,000 ml" {
  tab = open_tab("/")
  enter(tab, "Add an ingredient", "1 l chicken stock")
  expect tab.texts(css(".ingredient :is(.name, .weights)"))[16..] == ["Chicken stock", "1,014 g"]
  expect tab.value("Amount of Chicken stock") == "1000"
}

import test_tabs { css, open_tab, role }
import ../page_steps {
  calories, copied_lines, enter, new_recipe_and_food, paste_list, sample_calories, show_recipe,
}

with test_tabs

test "a whole line is added with Enter, once" {
  tab = open_tab("/")
  enter(tab, "Add an ingredient", "2 tbsp honey")
  tab.press("enter")
  expect tab.texts(css(".ingredient .name"))[8..] == ["Honey"]
  expect tab.value("Add an ingredient") == "" and tab.is_focused("Add an ingredient")

  // That's 42.4 g, with 128.8 kcal.
  expect calories(tab) == ["449 kcal", "249 kcal", "1,794 kcal"]
}

test "a food that's picked with no amount asks for one" {
  tab = open_tab("/")
  tab.type("Add an ingredient", "oil")
  expect tab.texts(css(".offer .name")) == ["Olive oil", "Sesame oil", "Vegetable oil"]
  tab.click(css(".offer .name", text: "Vegetable oil"))
  expect tab.is_focused("Amount of Vegetable oil")
  for key in ["2", "5", "enter"] { tab.press(key) }
  expect tab.texts(css(".weights")).last() == "25 g"
}

test "a measure that the table can't weigh isn't guessed" {
  tab = open_tab("/")
  tab.type("Add an ingredient", "2 slices salmon")
  expect tab.is_visible("can't be measured that way")
  tab.press("enter")
  expect calories(tab) == sample_calories
}

test "a unit that the page doesn't know isn't taken for grams" {
  tab = open_tab("/")
  enter(tab, "Add an ingredient", each("1 k milk", "2 c chicken stock", "2 T butter"))
  expect tab.texts(css(".ingredient :is(.name, .weights)"))[16..] == []
}

test "a liter is added as 1,000 ml" {
  tab = open_tab("/")
  enter(tab, "Add an ingredient", "1 l chicken stock")
  expect tab.texts(css(".ingredient :is(.name, .weights)"))[16..] == ["Chicken stock", "1,014 g"]
  expect tab.value("Amount of Chicken stock") == "1000"
}

test "the field drops an “of” and takes part of a name, and a pasted line does neither" {
  tab = open_tab("/")
  tab.click("New recipe")
  enter(tab, "Add an ingredient", "2 slices of bacon")
  paste_list(tab, "2 slices of bacon\n2 slices bac")
  enter(tab, "Add an ingredient", "2 slices bac")
  expect copied_lines(tab)[4..8]
    == ["- 2 slices Bacon", "- 2 slices of bacon", "- 2 slices bac", "- 2 slices Bacon"]
  expect tab.texts(css(".waiting .name")) == ["2 slices bac"] and calories(tab)[2] == "≥ 701 kcal"
}

test "the field doesn't find a peach from “peaches”, though a pasted line does" {
  tab = new_recipe_and_food("Peach")
  tab.type(role(:field, "Calories"), "39")
  enter(tab, "A piece weighs", "150")
  show_recipe(tab)
  tab.type("Add an ingredient", "2 peach")
  expect tab.texts(css(".offer > *")) == ["Peach", "2 whole"]
  tab.type("Add an ingredient", "2 peaches")
  expect tab.texts(css("[role=option]")) == ["Add a new ingredient to the table…"]
  tab.press("escape")
  paste_list(tab, "2 peaches")
  expect tab.texts(css(".weights")) == ["300 g"] and calories(tab)[2] == "117 kcal"
}

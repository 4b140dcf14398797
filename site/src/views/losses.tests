import test_tabs { css, open_tab }
import ../page_steps { stream_width, touch }

with test_tabs

test "the weight and the calories are followed from the pot to the plate" {
  tab = open_tab("/")
  expect tab.texts(css(".went-in .figure")) == ["1,216 g", "2,560 kcal"]
  expect tab.texts(css(".discard .figure")) == ["181 g", "355 kcal", "60 g", "540 kcal"]
  expect tab.texts(css(".discard small"))
    == ["65% of 6 ingredients", "Fat from Chicken thigh, boneless with skin"]
  expect tab.texts(css(".water-row :is(b, span)")) == ["Water cooked off", "255 g, and no calories"]
}

test "the stream is as wide as the weight that's left" {
  tab = open_tab("/")

  // It's 62 wide for 1,215.6 g, which falls to 1,034.6 g, 974.6 g and 720 g.
  expect stream_width(tab, "scraps") == "52.8"
  expect stream_width(tab, "fat") == "49.7"
  expect stream_width(tab, "water") == "36.7"
}

test "a discard's calories rank only the ingredients that it comes from" {
  tab = open_tab("/")
  touch(tab, "Calories in “Marinade poured off”")
  expect tab.texts(css(".ranking .name"))[..3] == ["Mirin", "Brown sugar", "Sesame oil"]
  expect tab.texts(css(".ranking ol b"))[..3] == ["113 kcal", "102 kcal", "78 kcal"]
  expect tab.count(css(".none-from")) == 0
}

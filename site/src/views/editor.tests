import test_tabs { css, open_tab }

test "a recipe with discards shows what a plain sum would have said" with test_tabs {
  tab = open_tab("/")
  expect tab.texts(css(".comparison .figure")) == ["640 kcal"]
  tab.click("Remove Marinade poured off")
  tab.click("Remove Fat left in the pan")
  expect tab.count(css(".comparison")) == 0
}

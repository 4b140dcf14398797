import test_tabs { css, open_tab, role }
import ./page_steps { enter }

with test_tabs

test "every screen fits a phone, with large and incomplete figures" {
  tab = open_tab("/")
  tab.resize(360, 740)
  enter(tab, "Add an ingredient", "2 kg garam masala")
  for screen in ["Recipe", "Ingredient table", "Print and share"] {
    tab.click(role(:tab, screen))
    expect not tab.overflows_horizontally(css("html"))
  }

  expect not tab.overflows_horizontally(css(".panel"))
}

test "nothing that's done at random makes the page panic" {
  set_time_limit(120s)
  tab = open_tab("/")
  tab.run_random_steps(80)
}

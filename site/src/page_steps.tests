// What the page tests have in common.
import test_tabs { BrowserTab, css }

// One nutrient's figures: per serving, per 100 g and for the whole dish.
pub fn row(tab: BrowserTab, nutrient: Str) -> List<Text> {
  tab.texts(css("[data-nutrient={nutrient}] td"))
}

pub fn touch(tab: BrowserTab, title: Str) { tab.click(css(".figure[aria-label^='{title}:']")) }

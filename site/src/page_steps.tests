// What the page tests have in common.
import test_tabs { BrowserTab, css }

// One nutrient's figures: per serving, per 100 g and for the whole dish.
pub fn row(tab: BrowserTab, nutrient: Str) -> List<Text> {
  tab.texts(css("[data-nutrient={nutrient}] td"))
}

pub fn touch(tab: BrowserTab, title: Str) { tab.click(css(".figure[aria-label^='{title}:']")) }

pub fn calories(tab: BrowserTab) -> List<Text> { row(tab, "energy") }

// The calories of the recipe that the page opens with.
pub const sample_calories: List<Text> = ["416 kcal", "231 kcal", "1,665 kcal"]

pub const chicken = "Chicken thigh, boneless with skin"

pub fn enter(tab: BrowserTab, field: Str, text: Str) {
  tab.type(field, text)
  tab.press("enter")
}

pub fn has_toast(tab: BrowserTab, text: Str) -> Bool {
  tab.texts(css(".toast")).any(toast => toast.contains(text))
}

// The width of the stream beside the branch that has this tint.
pub fn stream_width(tab: BrowserTab, tint: Str) -> Text? {
  tab.attribute(css(".branch.{tint} + .trunk"), "width")
}

pub fn choose_from_menu(tab: BrowserTab, item: Str) {
  tab.click("My recipes")
  tab.click(item)
}

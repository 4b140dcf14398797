import test_tabs { BrowserTab, becomes_true, css, open_tab, role }
import ../page_steps {
  calories, chicken, choose_from_menu, copied_lines, enter, out_of_date_note, paste_list, row,
  sample_calories, show_card, show_recipe,
}

with test_tabs

fn save_a_picture(tab: BrowserTab) {
  show_card(tab)
  saved_before = tab.downloads().size
  tab.click("Save the panel as a picture")
  expect becomes_true(10s, () => tab.downloads().size > saved_before)
}

test "the panel prints with the recipe and no controls, from either screen" {
  tab = open_tab("/")
  if each(false, true) { show_card(tab) }
  expect tab.is_visible("Undo")
  tab.set_printing(true)
  expect tab.texts(css("h2")) == ["Soy and ginger chicken thighs"]
  expect tab.texts(css(".listed b"))
    == ["2 lb", "½ cup", "¼ cup", "3 tbsp", "1 tbsp", "4 cloves", "2 tbsp", "2 stalks"]
  expect tab.texts(css(".listed small"))[..3] == ["907 g", "128 g", "72 g"]
  expect tab.texts(css(".adjustments b")) == ["181 g", "60 g", "255 g"]
  expect calories(tab) == sample_calories and row(tab, "sugars")[0] == "≥ 3.7 g"
  expect tab.is_visible("≥ marks an incomplete total. Mirin has no figure for sugars.")
  expect not tab.is_visible("Undo") and tab.texts(css(".stage, .card-buttons")).is_empty()
}

test "steps are numbered if the cook didn't number them, and blank lines are skipped" {
  tab = open_tab("/")
  tab.type("Method", "Boil.\n\n10 minutes will do.")
  expect copied_method(tab) == ["1. Boil.", "2. 10 minutes will do."]
  show_card(tab)
  expect tab.texts(css(".recipe-card ol li")) == ["Boil.", "10 minutes will do."]
}

test "the recipe is copied with its figures" {
  tab = open_tab("/")
  choose_from_menu(tab, "Spaghetti carbonara")
  tab.type("Method", "Boil.\nToss.")
  show_card(tab)
  tab.click("Copy as text")
  expected = """
    Spaghetti carbonara
    4 servings of 280 g, 1,120 g in all

    Ingredients
    - 350 g Pasta, dry
    - 6 slices Bacon
    - 3 whole Egg, large
    - 60 g Parmesan
    - 1 tsp Black pepper

    Method
    1. Boil.
    2. Toss.

    Allowed for in the figures
    - Bacon fat spooned off: 33.3 g
    - Water taken up: 423 g

    Nutrition (per serving / per 100 g / in the whole dish)
    Calories: 539 kcal / 192 kcal / 2,154 kcal
    Fat: 17.1 g / 6.1 g / 68.4 g
    Saturated fat: 6.7 g / 2.4 g / 26.7 g
    Carbohydrate: 67.0 g / 23.9 g / 268.1 g
    Fiber: 2.9 g / 1.1 g / 11.8 g
    Sugars: 3.1 g / 1.1 g / 12.2 g
    Protein: 26.8 g / 9.6 g / 107.3 g
    Sodium: 543 mg / 194 mg / 2,172 mg

    These are estimates for what reaches the plate.
    """

  expect tab.copied() == expected
}

test "an incomplete total is copied as one, with the note that explains it" {
  tab = open_tab("/")
  show_card(tab)
  tab.click("Copy as text")
  expect (tab.copied() else "").lines().filter(line => line.contains("≥")) == [
    "Sugars: ≥ 3.7 g / ≥ 2.1 g / ≥ 15.0 g",
    "≥ marks an incomplete total. Mirin has no figure for sugars.",
  ]
}

test "an empty recipe is copied with no empty sections, and no figures by weight" {
  tab = open_tab("/")
  tab.click("New recipe")
  show_card(tab)
  tab.click("Copy as text")
  expect (tab.copied() else "").lines()[..5] == [
    "Untitled recipe",
    "4 servings of 0 g, 0 g in all",
    "",
    "Nutrition (per serving / per 100 g / in the whole dish)",
    "Calories: 0 kcal / – / 0 kcal",
  ]
}

test "the panel is saved as a picture, which grows to fit a long title" {
  tab = open_tab("/")
  for title in [Text("Thighs"), "Very sticky thighs ".repeat(4)] {
    show_recipe(tab)
    tab.type("Recipe title", title)
    save_a_picture(tab)
  }

  // A PNG file has its width at byte 16, and its height at byte 20.
  [short, long] = tab.downloads() else panic("there should be two pictures")
  expect short.name == "Thighs nutrition.png" and short.body.be32(16) == 1120
  expect (long.body.be32(20) else 0) > (short.body.be32(20) else 0)
}

// The claims in panel_picture.stet stop at the canvas, so this shows that the figures reach the
// file.
test "the picture changes when nothing but a figure does" {
  tab = open_tab("/")
  for _ in 0..2 { save_a_picture(tab) }
  show_recipe(tab)
  tab.click("No figure for sugars")
  enter(tab, role(:field, "Sodium"), "900")
  save_a_picture(tab)
  [first, again, saltier] = tab.downloads() else panic("there should be three pictures")
  expect again.body == first.body and saltier.body != first.body
}

test "the panel, the copied text and the print have the footnote until the weight is confirmed" {
  set_time_limit(120s)
  tab = open_tab("/")
  enter(tab, "Amount of {chicken}", "4")
  is_flagged = each(true, false)
  if not is_flagged { tab.click("It's still right") }
  for screen in ["Recipe", "Print and share"] {
    tab.click(role(:tab, screen))
    for is_printing in [true, false] {
      tab.set_printing(is_printing)
      expect tab.texts(css(".footnote")).has(out_of_date_note) == is_flagged
    }
  }

  tab.click("Copy as text")
  expect tab.copied()?.contains(out_of_date_note) == is_flagged
}

test "the picture loses the footnote's two lines when the weight is confirmed" {
  tab = open_tab("/")
  enter(tab, "Amount of {chicken}", "4")
  save_a_picture(tab)
  show_recipe(tab)
  tab.click("It's still right")
  save_a_picture(tab)
  [flagged, confirmed] = tab.downloads() else panic("there should be two pictures")

  // Each line is 36 pixels high, and there are 16 above them.
  expect flagged.body.be32(20) == confirmed.body.be32(20).map(height => height + 88)
}

test "the picture changes when nothing but a waiting line's text does" {
  set_time_limit(120s)
  tab = open_tab("/")
  for cups in [4, 4, 5] {
    paste_list(tab, "{cups} cups chicken broth")
    save_a_picture(tab)
    tab.click("Undo")
    show_recipe(tab)
  }

  [first, again, other] = tab.downloads() else panic("there should be three pictures")
  expect again.body == first.body and other.body != first.body
}

test "a method with numbers of its own is given as written, and no others are added" {
  set_time_limit(120s)
  lines: List<Text> = each(
    ["Heat the oven to", "350. Bake for 20 minutes."],
    ["1. Mix.", "2) Bake.", "10 minutes will do."],
    ["Dough:", "1. Mix.", "2) Knead.", "3. Repeat step 2."],
  )
  tab = open_tab("/")
  tab.type("Method", lines.join("\n\n"))
  expect copied_method(tab) == lines
  if each(true, false) { tab.set_printing(true) } else { show_card(tab) }
  expect tab.texts(css(".recipe-card :is(ol li, .as-written)")) == lines
  expect tab.count(css(".recipe-card ol")) == 0
}

fn copied_method(tab: BrowserTab) -> List<Text> {
  lines = copied_lines(tab)
  rest = lines[(lines.find("Method") else panic("it should have a method")) + 1..]
  rest[..rest.find("") else rest.size]
}

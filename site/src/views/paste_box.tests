import test_tabs { BrowserTab, css, open_tab }
import ../page_steps {
  back_up, broth, calories, chicken, choose_backup, choose_from_menu, copied_lines, enter,
  has_toast, line_names, new_recipe_of, paste_list, pilaf, sample_calories, save_unheard, show_card,
  show_recipe, show_table, touch, weight_warning,
}

with test_tabs

const ragu = """
  For the sauce:
  - 2 tablespoons olive oil
  - 1 large onion, finely chopped
  - 3 garlic cloves, minced
  - 1 lb ground beef
  - 1 can of tomatoes

  To finish:
  • 350g pasta
  • ½ cup grated Parmesan
  """

test "a pasted list is counted, as one step of Undo" {
  tab = new_recipe_of(ragu)
  tab.click("Undo")
  expect line_names(tab) == [] and tab.value("Recipe title") == ""
  tab.click("Redo")
  expect tab.texts(css(".ingredients h3")) == ["For the sauce:", "To finish:"]
  expect tab.texts(css(".counted-as"))
    == [
      "Olive oil",
      "Onion",
      "Garlic",
      "Ground beef, 20% fat",
      "Tomatoes, canned",
      "Pasta, dry",
      "Parmesan",
    ].map(it => "Counted as {it}")
  expect tab.texts(css(".weights")) == ["27 g", "110 g", "9 g", "454 g", "400 g", "350 g", "50 g"]
  expect calories(tab) == ["752 kcal", "215 kcal", "3,007 kcal"]
  expect tab.count(css(".incomplete")) == 0
}

test "the card, the print and the copied text have the headings and the cook's words" {
  set_time_limit(120s)
  tab = new_recipe_of(ragu)
  tab.reload()
  expect copied_lines(tab)[4..13] == [
    "For the sauce:",
    "- 2 tbsp olive oil",
    "- 1 large onion, finely chopped",
    "- 3 cloves garlic, minced",
    "- 1 lb ground beef",
    "- 1 can of tomatoes",
    "To finish:",
    "- 350 g pasta",
    "- ½ cup grated Parmesan",
  ]
  if each(true, false) { tab.set_printing(true) } else { show_card(tab) }
  expect tab.texts(css(".listed :is(h4, b, span)"))[..7] == [
    "For the sauce:",
    "2 tbsp",
    "olive oil",
    "1",
    "large onion, finely chopped",
    "3 cloves",
    "garlic, minced",
  ]
}

test "a pasted line prints its current amount and words" {
  tab = new_recipe_of(ragu)
  enter(tab, "Amount of Onion", "2")
  expect copied_lines(tab)[6] == "- 2 large onion, finely chopped"
  expect calories(tab)[2] == "3,051 kcal"
  figures = tab.texts(css(".figure"))
  tab.click("Change Onion")
  enter(tab, "Your words", "red onions, sliced")
  expect copied_lines(tab)[6] == "- 2 red onions, sliced"
  expect tab.is_visible("Counted as Onion") and tab.texts(css(".figure")) == figures
}

const broth_note = "≥ marks an incomplete total. The figures leave out “4 cups chicken broth”."

test "a waiting line keeps its place, can't be discarded, and is a gap in every total" {
  tab = new_recipe_of(pilaf)
  expect line_names(tab) == ["rice", broth, "butter"]
  expect tab.texts(css(".reason")) == ["Waiting. No food in the table matched its words."]
  expect calories(tab) == ["≥ 194 kcal", "–", "≥ 777 kcal"]
  expect tab.texts(css("tr.incomplete")).size == 8
  expect tab.texts(css(".went-in .figure")) == ["199 g", "≥ 777 kcal"]
  touch(tab, "Sodium per serving")
  expect tab.texts(css(".gaps b")) == [broth]
  tab.press("escape")
  tab.click("Strain liquid")
  expect tab.texts(css(".sources span")) == ["Rice, white and dry", "Butter, unsalted"]
}

test "the weights beside the servings are marked while a line waits, unless the dish is weighed" {
  set_time_limit(120s)
  tab = new_recipe_of(pilaf)
  expect_yield(tab, "4 servings of ≥ 49.8 g, ≥ 199 g in all")
  enter(tab, "Finished weight", "800")
  expect_yield(tab, "4 servings of 200 g, 800 g in all")
  tab.click("Undo")
  tab.click("Remove {broth}")
  expect_yield(tab, "4 servings of 49.8 g, 199 g in all")
}

// The claims in panel_picture.stet say that the picture is given the same words.
fn expect_yield(tab: BrowserTab, expected: Text) {
  expect tab.texts(css(".yield")) == [expected] and copied_lines(tab)[1] == expected
  show_card(tab)
  expect tab.texts(css(".recipe-card .yield")) == [expected]
  show_recipe(tab)
}

type Journey = stay | reload | make_a_copy | restore | print

test "a weighed dish has no water while a line waits, wherever it's shown or taken" {
  set_time_limit(120s)
  var tab = new_recipe_of(pilaf)
  enter(tab, "Finished weight", "800")
  journey = each(Journey.all)
  match journey {
    :stay | :print => {}
    :reload => tab.reload()
    :make_a_copy => choose_from_menu(tab, "Make a copy of this one")
    :restore => {
      backup = back_up(tab)
      tab = open_tab("/", browser: "phone")
      choose_backup(tab, backup)
      tab.click("Replace")
      choose_from_menu(tab, "Untitled recipe")
    }
  }

  expect line_names(tab) == ["rice", broth, "butter"] and tab.is_visible(broth_note)
  expect tab.texts(css(".water-row > *"))
    == ["Water cooked off or taken up", "It can't be worked out while a line waits."]
  expect tab.count(css(".branch.water")) == 0
  copied = copied_lines(tab)
  expect copied[4..7] == ["- 1 cup rice", "- {broth}", "- 1 tbsp butter"] and copied.has(broth_note)
  expect copied.has("Calories: ≥ 194 kcal / ≥ 97 kcal / ≥ 777 kcal")
  expect not copied.any(it => it.contains("Water"))
  show_card(tab)
  if journey == :print { tab.set_printing(true) }
  expect calories(tab) == ["≥ 194 kcal", "≥ 97 kcal", "≥ 777 kcal"]
  expect tab.texts(css(".listed li"))[1] == broth and tab.is_visible(broth_note)
  expect not tab.screen().contains("Water")
}

test "a line waits beside a gap until it's removed, even if the table gets its food" {
  set_time_limit(120s)
  tab = open_tab("/")
  paste_list(tab, "1 tbsp hoisin sauce")
  show_table(tab)
  tab.click("New ingredient")
  tab.type("Name", "Hoisin sauce")
  enter(tab, "A cup weighs", "258")
  show_recipe(tab)
  expect line_names(tab)[8..] == ["1 tbsp hoisin sauce"] and tab.count(css(".waiting")) == 1
  expect calories(tab) == ["≥ 416 kcal", "≥ 231 kcal", "≥ 1,665 kcal"]
  expect tab.texts(css(".comparison .figure")) == ["≥ 640 kcal"] and weight_warning(tab) is none
  expect tab.texts(css(".footnote"))[0]
    == "≥ marks an incomplete total. Mirin has no figure for sugars. The figures leave out “1 tbsp hoisin sauce”."
  expect copied_lines(tab)[4] == "- 2 lb {chicken}"
  tab.click("Remove 1 tbsp hoisin sauce")
  expect calories(tab) == sample_calories and tab.count(css(".branch.water")) == 1
  expect tab.texts(css(".water-row :is(b, span)")) == ["Water cooked off", "255 g, and no calories"]
}

test "each waiting line says why, even with nothing counted" {
  tab = new_recipe_of("2 salmon\n400 g tomatoes\nSalt, to taste")
  expect tab.texts(css(".reason")) == [
    "Waiting. “Salmon” couldn't be weighed in that amount and unit.",
    "Waiting. It could be “Tomato” or “Tomatoes, canned”.",
    "Waiting. It doesn't start with one clear amount.",
  ]
  expect calories(tab) == ["≥ 0 kcal", "–", "≥ 0 kcal"] and tab.is_disabled("Drain fat")
}

test "100 lines are added, however many blank ones are among them" {
  set_time_limit(120s)
  tab = new_recipe_of("1 g sugar\n\n".repeat(100))
  expect tab.count(css(".ingredient")) == 100 and calories(tab)[2] == "387 kcal"
}

test "the largest list keeps every line, and the footnote quotes each one that waits" {
  set_time_limit(120s)
  lines = List.filled_by(
    100,
    i => "{i + 100} {if i % 2 == 0 { "eggs" } else { "figs" }}{" and".repeat(48)}",
  )
  expect lines.all(it => it.size == 200)
  copied = copied_lines(new_recipe_of(lines.join("\n")))
  expect copied[4..104] == lines.map(it => "- {it}")
  note = copied.first_where(it => it.starts_with("≥ marks")) else ""
  expect lines.all(it => note.contains("“{it}”") == it.contains("figs"))
}

test "a list that's too large adds nothing, says why, and stays in the box" {
  (list, why) = each(
    ("1 g sugar\n".repeat(101), "up to 100 lines, and this one has 101."),
    ("2 eggs\n{"x".repeat(201)}", "up to 200 characters"),
  )
  tab = new_recipe_of(list)
  expect tab.has_text(css("dialog .alert"), why) and tab.value("Your list") == list
  tab.click("Cancel")
  expect line_names(tab) == []
}

test "two tabs that paste at the same time both keep their lines" {
  (first, second) = (open_tab("/"), open_tab("/"))
  first.click("Paste a list")
  first.type("Your list", "Sauce:\n2 eggs")
  paste_list(second, "Salt\n1 onion")
  first.click("Add them")
  second.click("Remove Salt")
  expect line_names(first)[8..] == ["onion", "Sauce:", "eggs"]
}

test "a list stays in the box if its tab had missed a change" {
  (frozen, other) = (open_tab("/"), open_tab("/", browser: "other"))
  paste_list(other, "Salt")
  save_unheard(frozen, other)
  paste_list(frozen, "2 eggs")
  expect has_toast(frozen, "Another tab had made changes")
  frozen.click("Add them")
  expect line_names(frozen)[8..] == ["Salt", "eggs"]
}

test "a line whose number could be misread waits, and its dialog starts with no amount" {
  set_time_limit(120s)
  lines: List<Text> = [
    "5# potatoes", "3. Onion", "2) onions", "1\u{2044}2 onion", "11/2 cups sugar", "13/4 cups rice",
    "1.000 g flour", "1.500 ml water",
  ]
  tab = new_recipe_of(lines.join("\n"))
  expect tab.texts(css(".reason"))
    == lines.map(_ => Text("Waiting. It doesn't start with one clear amount."))
  for line in lines {
    tab.click("Settle {line}")
    expect tab.value("Amount") == "" and tab.is_disabled("Save")
    tab.click("Cancel")
  }
}

import test_tabs { BrowserTab, css, open_tab, role }
import ./page_steps {
  Edit, back_up, calories, chicken, choose_backup, choose_from_menu, enter, has_toast, make, row,
  sample_calories, save_unheard, show_table, warning_of, weight_warning,
}

with test_tabs

test "Undo brings back an ingredient with its discard, and Redo removes them again" {
  tab = open_tab("/")
  tab.click("Remove {chicken}")
  expect calories(tab)[2] == "201 kcal"
  tab.press("control+z")
  expect calories(tab) == sample_calories and tab.is_disabled("Undo")
  tab.click("Redo")
  expect calories(tab)[2] == "201 kcal" and tab.is_disabled("Redo")
}

test "Undo and Redo both show the recipe that they change" {
  tab = open_tab("/")
  enter(tab, "Servings", "2")
  choose_from_menu(tab, "Spaghetti carbonara")
  tab.click("Undo")
  expect tab.value("Recipe title") == "Soy and ginger chicken thighs"
    and tab.value("Servings") == "4"
  tab.click("Redo")
  expect tab.value("Recipe title") == "Soy and ginger chicken thighs"
  expect tab.value("Servings") == "2" and calories(tab)[0] == "833 kcal"
}

// The kinds of change differ in which recipe is open afterward.
type Kind = servings | typing | food | new_recipe | deletion | backup

fn make_kind(tab: BrowserTab, kind: Kind, backup: Str) {
  match kind {
    :servings => enter(tab, "Servings", "7")
    :typing => for key in ["x", "y"] { tab.press_in("Recipe title", key) }
    :food => {
      tab.click("No figure for sugars")
      enter(tab, role(:field, "Calories"), "100")
    }
    :new_recipe => tab.click("New recipe")
    :deletion => {
      choose_from_menu(tab, "Delete this one")
      tab.click("Delete")
    }
    :backup => {
      choose_backup(tab, backup)
      tab.click("Replace")
    }
  }
}

fn shown_in(tab: BrowserTab) -> (Text, List<Text>) { (tab.value("Recipe title"), calories(tab)) }

test "wherever the cook has gone, Undo shows what was there before a change, and Redo what was after" {
  set_time_limit(120s)
  tab = open_tab("/")
  samples = back_up(tab)
  var before = List<(Text, List<Text>)>(), after = List<(Text, List<Text>)>()
  for (name, kind) in [
    ("Weeknight beef chili", Kind.servings),
    ("Soy and ginger chicken thighs", each(Kind.all)),
    ("Weeknight beef chili", Kind.new_recipe),
  ] {
    choose_from_menu(tab, name)
    before.push(shown_in(tab))
    make_kind(tab, kind, samples)
    after.push(shown_in(tab))
  }

  // The second round goes over steps that have already been undone and redone.
  for _ in 0..2 {
    for (button, expected) in [("Undo", before.reversed()), ("Redo", after)] {
      for screen in expected {
        choose_from_menu(tab, "Spaghetti carbonara")
        tab.click(button)
        expect shown_in(tab) == screen
      }
    }
  }
}

test "a change that's refused leaves nothing to undo" {
  tab = open_tab("/")
  enter(tab, "Amount of {chicken}", "0.1")
  expect tab.is_disabled("Undo")
}

test "a run of typing is undone at once, in the recipe where it was done" {
  tab = open_tab("/")
  for title in ["T", "Te", "Teriyaki"] { tab.type("Recipe title", title) }
  choose_from_menu(tab, "Spaghetti carbonara")
  tab.click("Undo")
  expect tab.value("Recipe title") == "Soy and ginger chicken thighs"
}

test "typing in the title and in the method are separate steps" {
  tab = open_tab("/")
  tab.type("Recipe title", "Teriyaki")
  tab.type("Method", "Grill.")
  tab.click("Undo")
  expect tab.value("Recipe title") == "Teriyaki" and tab.value("Method").starts_with("Stir")
}

test "Undo goes back through 100 changes, and no further" {
  set_time_limit(120s)
  tab = open_tab("/")
  tab.click("New recipe")
  for servings in 10..=110 { enter(tab, "Servings", "{servings}") }
  for _ in 0..100 { tab.click("Undo") }
  expect tab.value("Servings") == "10" and tab.is_disabled("Undo")
}

test "Undo never erases what another tab has done" {
  (first, second) = (open_tab("/"), open_tab("/"))
  first.click("Remove Mirin")
  expect first.is_enabled("Undo")
  enter(second, "Servings", "2")
  expect first.is_disabled("Undo")
}

test "Undo doesn't erase a change that its tab missed" {
  (frozen, other) = (open_tab("/"), open_tab("/", browser: "other"))
  frozen.click("Remove Mirin")
  enter(other, "Servings", "2")
  save_unheard(frozen, other)
  frozen.click("Undo")
  expect frozen.value("Servings") == "2" and frozen.is_disabled("Undo")
}

test "a new ingredient doesn't replace one that its tab missed" {
  (frozen, other) = (open_tab("/"), open_tab("/", browser: "other"))
  enter(other, "Add an ingredient", "2 tbsp honey")
  save_unheard(frozen, other)
  enter(frozen, "Add an ingredient", "1 onion")
  expect frozen.texts(css(".ingredient .name"))[8..] == ["Honey"]
  expect has_toast(frozen, "Another tab had made changes")
  enter(frozen, "Add an ingredient", "1 onion")
  expect frozen.texts(css(".ingredient .name"))[8..] == ["Honey", "Onion"]
}

test "a new ingredient doesn't hide a gap that its tab missed" {
  (frozen, other) = (open_tab("/"), open_tab("/", browser: "other"))
  show_table(other)
  other.click("Apple")
  enter(other, role(:field, "Sodium"), "")
  save_unheard(frozen, other)
  enter(frozen, "Add an ingredient", "1 apple")
  expect frozen.count(css(".ingredient")) == 8
  enter(frozen, "Add an ingredient", "1 apple")
  expect row(frozen, "sodium")[2] == "≥ 3,197 mg"
}

test "a new food doesn't replace one that its tab missed" {
  (frozen, other) = (open_tab("/"), open_tab("/", browser: "other"))
  for tab in [frozen, other] {
    show_table(tab)
    tab.click("New ingredient")
  }

  enter(other, "Name", "Acorns")
  save_unheard(frozen, other)
  enter(frozen, "Name", "Agave")
  expect frozen.texts(css(".row-link"))[..2] == ["Acorns", "Agave"]
}

test "a key that's pressed in the method doesn't erase one that its tab missed" {
  (frozen, other) = (open_tab("/"), open_tab("/", browser: "other"))
  other.type("Method", "Grill.")
  save_unheard(frozen, other)
  frozen.press_in("Method", "x")
  expect frozen.value("Method") == "Grill." and has_toast(frozen, "Another tab had made changes")
}

test "a copy of a recipe doesn't keep figures that its tab missed a change to" {
  (frozen, other) = (open_tab("/"), open_tab("/", browser: "other"))
  other.click("No figure for sugars")
  enter(other, role(:field, "Sodium"), "")
  save_unheard(frozen, other)
  choose_from_menu(frozen, "Make a copy of this one")
  frozen.click("Download a backup")
  expect Kitchen.from_backup(frozen.downloads()[0].text()) is not none
  expect row(frozen, "sodium")[2] == "≥ 3,196 mg"
}

test "a weight isn't confirmed for a change that its tab missed" {
  (frozen, other) = (open_tab("/"), open_tab("/", browser: "other"))
  enter(frozen, "Amount of {chicken}", "2.1")
  enter(other, "Amount of {chicken}", "4")
  save_unheard(frozen, other)
  frozen.click("It's still right")
  expect weight_warning(frozen) == warning_of("907 g heavier")
}

test "a backup has what its tab missed" {
  (frozen, other) = (open_tab("/"), open_tab("/", browser: "other"))
  other.click("New recipe")
  save_unheard(frozen, other)
  frozen.click("Download a backup")
  expect Kitchen.from_backup(frozen.downloads()[0].text())?.recipes.size == 4
}

test "whatever is done in a tab that missed a change, it's refused until the tab shows that" {
  set_time_limit(120s)
  (frozen, other) = (open_tab("/"), open_tab("/", browser: "other"))
  other.click("Remove Ginger")
  save_unheard(frozen, other)
  tried = each(Edit.all)
  make(frozen, tried)
  expect frozen.stored(:local, "kitchen") == other.stored(:local, "kitchen")
  expect has_toast(frozen, "Another tab had made changes")

  // A second try does what it would in a tab that had missed nothing.
  before = other.stored(:local, "kitchen")
  for tab in [frozen, other] { make(tab, tried) }
  expect other.stored(:local, "kitchen") != before
  expect frozen.stored(:local, "kitchen") == other.stored(:local, "kitchen")
}

test "a tab stays on the recipe that it shows, however the one that it had open went" {
  set_time_limit(120s)
  (first, second) = (open_tab("/"), open_tab("/"))
  for tab in [first, second] { choose_from_menu(tab, "Spaghetti carbonara") }
  deleter = each(first, second)
  choose_from_menu(deleter, "Delete this one")
  deleter.click("Delete")
  if each(false, true) { first.reload() }
  second.click("New recipe")
  expect first.value("Recipe title") == "Soy and ginger chicken thighs"
}

import test_tabs { css, open_tab, role }
import ../page_steps { calories, chicken, enter, new_recipe_of, row, sample_calories, touch }

with test_tabs

test "draining fat lowers the fat and the calories, and leaves the protein" {
  tab = open_tab("/")
  tab.click("Drain fat")
  tab.click(role(:checkbox, chicken))
  tab.type("How much", "20")
  expect tab.is_visible("This takes out 20 g, with 180 kcal and 0 mg of sodium.")
  tab.click("Save")
  expect calories(tab) == ["371 kcal", "206 kcal", "1,485 kcal"]
  expect (row(tab, "fat")[2], row(tab, "protein")[2]) == ("75.7 g", "154.3 g")
}

test "a discard can take what the earlier ones left, and no more" {
  tab = open_tab("/")
  tab.click("Drain fat")
  expect tab.texts(css(".sources small"))[0] == "90.5 g of fat"
  tab.click(role(:checkbox, chicken))
  tab.type("How much", "91")
  tab.press("enter")
  expect tab.has_text(css(".preview"), "which would be 90.5 g of fat.") and tab.is_disabled("Save")
  tab.type("How much", "90.5")
  tab.press("enter")
  expect tab.count(css(".discard")) == 3
}

test "a marinade's share can be changed, up to all of it" {
  tab = open_tab("/")
  tab.click("Change Marinade poured off")
  expect tab.value("How much") == "65"
  expect tab.texts(css(".sources small"))[1] == "127.5 g"
  tab.type("How much", "101")
  expect tab.is_disabled("Save")
  tab.type("How much", "100%")
  tab.click("Save")

  // The chicken and the scallions are left, less the fat.
  expect calories(tab)[2] == "1,474 kcal"
  expect tab.texts(css(".discard b")) == ["Marinade poured off", "Fat left in the pan"]
}

test "a new marinade is a percentage, of just the ingredients that stay ticked" {
  tab = open_tab("/")
  tab.click("Remove Marinade poured off")
  tab.click("Pour off marinade")
  for name in ["Soy sauce", "Mirin", "Sesame oil", "Mirin"] { tab.click(role(:checkbox, name)) }
  tab.type("How much", "80")

  // That's 102 g of soy sauce and 10.9 g of oil.
  expect tab.is_visible("This takes out 113 g, with 150 kcal and 5,603 mg of sodium.")
}

test "two lines of one food are told apart by their words, and a ranking names the food" {
  tab = new_recipe_of("2 tbsp olive oil\n2 tbsp olive oil")
  tab.click(css("#change-2"))
  enter(tab, "Your words", "oil for frying")
  enter(tab, "Add an ingredient", "1 onion")
  tab.click("Pour off marinade")
  expect tab.texts(css(".sources :is(span, i)"))
    == ["Olive oil", "olive oil", "Olive oil", "oil for frying", "Onion"]
  tab.click(role(:checkbox, "Olive oil (oil for frying)"))
  expect not tab.is_checked(role(:checkbox, "Olive oil (olive oil)"))
  enter(tab, "How much", "100")
  expect tab.texts(css(".weights")) == ["27 g", "27 g in, 27 g discarded", "110 g"]
  touch(tab, "Calories into the pot")
  expect tab.texts(css(".ranking .name")) == ["Olive oil", "Olive oil", "Onion"]
}

test "a discard that's left half filled changes nothing, and is forgotten" {
  tab = open_tab("/")
  tab.click("Trim scraps")
  tab.type("How much", "10")
  expect tab.is_visible("Tick what it comes from.") and tab.is_disabled("Save")
  tab.click(role(:checkbox, "Scallion"))
  expect tab.is_enabled("Save")
  tab.press("escape")
  expect calories(tab) == sample_calories
  tab.click("Trim scraps")
  expect tab.value("How much") == "" and not tab.is_checked(role(:checkbox, "Scallion"))
}

test "removing a discard puts back what it took" {
  tab = open_tab("/")
  tab.click("Remove Fat left in the pan")
  expect calories(tab)[2] == "2,205 kcal"
}

test "two tabs that add a discard at the same time both keep theirs" {
  (first, second) = (open_tab("/"), open_tab("/"))
  first.click("Drain fat")
  second.click("Trim scraps")
  for tab in [second, first] {
    tab.click(role(:checkbox, chicken))
    enter(tab, "How much", "10")
  }

  expect second.texts(css(".discard b"))[2..] == ["Trimmed and thrown away", "Fat drained"]
}

test "a discard that another tab has removed isn't saved over the one that took its id" {
  (first, second) = (open_tab("/"), open_tab("/"))
  first.click("Change Fat left in the pan")
  second.click("Remove Fat left in the pan")
  second.click("Trim scraps")
  second.click(role(:checkbox, "Scallion"))
  enter(second, "How much", "10")
  enter(first, "How much", "50")
  expect second.texts(css(".discard small")) == ["65% of 6 ingredients", "From Scallion"]
  expect first.has_text(css(".preview"), "changed or removed") and first.is_disabled("Save")
}

test "all of an ingredient can be discarded in the unit that it went in" {
  tab = open_tab("/")
  enter(tab, "Add an ingredient", "1 lb carrots")
  tab.click("Trim scraps")
  tab.click(role(:checkbox, "Carrot"))
  enter(tab, "How much", "1 lb")
  expect tab.texts(css(".weights")).last() == "454 g in, 454 g discarded"
  expect calories(tab) == sample_calories
}

test "a tick doesn't pass to the ingredient that took a removed one's id" {
  (first, second) = (open_tab("/"), open_tab("/"))
  first.click("Trim scraps")
  first.click(role(:checkbox, "Scallion"))
  second.click("Remove Scallion")
  enter(second, "Add an ingredient", "2 tbsp honey")
  enter(first, "How much", "10")
  expect second.texts(css(".discard small"))[2..] == []
  expect first.is_visible("Tick what it comes from.")
}

test "whatever another tab adds and removes, a discard is of the ticked ingredients that remain" {
  set_time_limit(120s)
  (first, second) = (open_tab("/"), open_tab("/"))
  first.click("Trim scraps")
  ticked: List<Text> = ["Mirin", "Ginger", "Scallion"]
  for name in ticked { first.click(role(:checkbox, name)) }
  var kept = List<Text>()
  for name in ticked {
    if each(true, false) { kept.push(name) } else { second.click("Remove {name}") }
  }

  for added in ["1 apple", "1 onion"] { enter(second, "Add an ingredient", added) }
  listed = first.texts(css(".sources span"))
  expect listed.filter(name => first.is_checked(role(:checkbox, name))) == kept
  enter(first, "How much", "1")
  expect second.count(css(".discard")) == if kept.is_empty() { 2 } else { 3 }
  if kept.is_empty() { return }
  touch(second, "Weight in “Trimmed and thrown away”")
  expect second.texts(css(".ranking .name")).sorted() == kept.sorted()
}

test "a stray click beside the dialog doesn't lose what's in it" {
  tab = open_tab("/")
  tab.click("Pour off marinade")
  tab.click(role(:checkbox, "Mirin"))
  tab.point_at(css("dialog"), -40.0, 40.0)
  tab.pointer_down()
  tab.pointer_up()
  expect tab.count(css("dialog")) == 1 and tab.is_checked(role(:checkbox, "Mirin"))
}

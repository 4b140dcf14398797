import test_tabs { BrowserTab, css, open_tab }
import ../page_steps { calories, enter, has_toast, sample_calories }

with test_tabs

fn back_up(tab: BrowserTab) -> Text {
  tab.click("Download a backup")
  tab.downloads()[0].text()
}

fn choose_backup(tab: BrowserTab, text: Str) {
  tab.add_file("backup.json", "application/json", text.bytes)
  tab.type(css("input[type=file]"), "backup.json")
}

test "a backup is restored in another browser, and that can be undone" {
  (laptop, phone) = (open_tab("/"), open_tab("/", browser: "phone"))
  enter(laptop, "Servings", "2")
  choose_backup(phone, back_up(laptop))
  phone.click("Replace")
  expect calories(phone)[0] == "833 kcal"
  phone.click("Undo")
  expect calories(phone) == sample_calories
}

test "a file that isn't a backup, or that discards too much, is refused" {
  tab = open_tab("/")
  tampered = back_up(tab).replace(`"weight":60000000`, `"weight":600000000`)
  choose_backup(tab, if each(true, false) { tampered } else { "2 eggs" })
  expect has_toast(tab, "isn't a backup") and calories(tab) == sample_calories
}

test "the cook is told if what was saved can't be read" {
  tab = open_tab("/")
  expect not tab.screen().contains("couldn't be read")
  tab.store(:local, "kitchen", "[")
  tab.reload()
  expect tab.screen().contains("couldn't be read") and calories(tab) == sample_calories
}

test "a new ingredient isn't discarded by a line that names one that was cut from a backup" {
  tab = open_tab("/")
  choose_backup(tab, back_up(tab).replace("[2,3,4,5,6,7]", "[2,3,4,5,6,7,9]"))
  tab.click("Replace")
  enter(tab, "Add an ingredient", "100 g honey")
  expect tab.texts(css(".weights")).last() == "100 g"
}

test "a recipe can be added after a backup with the largest id is restored" {
  tab = open_tab("/")
  choose_backup(tab, back_up(tab).replace(`"id":3,"title"`, `"id":9223372036854775807,"title"`))
  tab.click("Replace")
  tab.click("New recipe")
  expect tab.value("Recipe title") == ""
}

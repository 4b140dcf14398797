import test_tabs { BrowserTab, css, open_tab }
import ../page_steps { calories, enter, has_toast, sample_calories }

with test_tabs

fn back_up(tab: BrowserTab) -> Text {
  tab.click("Download a backup")
  tab.downloads()[0].text()
}

fn choose_backup(tab: BrowserTab, text: Str) {
  tab.add_file("backup.json", "application/json", text.bytes)
  tab.type(css("input[type=file]"), "backup.json")
}

test "a backup is restored in another browser, and that can be undone" {
  (laptop, phone) = (open_tab("/"), open_tab("/", browser: "phone"))
  enter(laptop, "Servings", "2")
  choose_backup(phone, back_up(laptop))
  phone.click("Replace")
  expect calories(phone)[0] == "833 kcal"
  phone.click("Undo")
  expect calories(phone) == sample_calories
}

test "a file that isn't a backup, or that discards too much, is refused" {
  tab = open_tab("/")
  tampered = back_up(tab).replace(`"weight":60000000`, `"weight":600000000`)
  choose_backup(tab, if each(true, false) { tampered } else { "2 eggs" })
  expect has_toast(tab, "isn't a backup") and calories(tab) == sample_calories
}

test "the cook is told if what was saved can't be read" {
  tab = open_tab("/")
  expect not tab.screen().contains("couldn't be read")
  tab.store(:local, "kitchen", "[")
  tab.reload()
  expect tab.screen().contains("couldn't be read") and calories(tab) == sample_calories
}

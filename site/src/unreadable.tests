import test_tabs { BrowserTab, open_tab }
import ./page_steps { enter }

with test_tabs

fn has_notice(tab: BrowserTab) -> Bool { tab.screen().contains("couldn't be read") }

test "unreadable text can be downloaded after a change and a reload, until it's dismissed" {
  tab = open_tab("/")
  tab.store(:local, "kitchen", "[broken")
  tab.reload()
  enter(tab, "Servings", "2")
  tab.reload()
  expect tab.value("Servings") == "2" and has_notice(tab)
  tab.click("Download it")
  expect tab.downloads()[0].text() == "[broken"
  tab.click("Dismiss")
  tab.click("Dismiss it")
  expect not has_notice(tab)
  tab.reload()
  expect tab.value("Servings") == "2" and not has_notice(tab)
}

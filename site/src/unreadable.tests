import random
import test_tabs { BrowserTab, css, open_tab }
import ./page_steps { back_up, choose_backup, download_by, enter, has_toast }

with test_tabs

fn has_notice(tab: BrowserTab) -> Bool { tab.screen().contains("couldn't be read") }

test "unreadable text can be downloaded after a change and a reload, until it's dismissed" {
  tab = open_tab("/")
  tab.store(:local, "kitchen", "[broken")
  tab.reload()
  enter(tab, "Servings", "2")
  tab.reload()
  expect tab.value("Servings") == "2" and has_notice(tab)
  tab.click("Download it")
  expect tab.downloads()[0].text() == "[broken"
  tab.click("Dismiss")
  tab.click("Dismiss it")
  expect not has_notice(tab)
  tab.reload()
  expect tab.value("Servings") == "2" and not has_notice(tab)
}

fn offered(tab: BrowserTab) -> Text? {
  if has_notice(tab) { download_by(tab, "Download it") } else { none }
}

// With only a few texts, the same one often comes back.
const damaged: List<Text> = ["[broken", "", " \{\"crème\": \"½ 🥚\"}\r\n"]

type Event = spoil | change | undo | reload | restore | dismiss | decline

// The events come from a few seeds, since 200 generated runs of two tabs take ten minutes.
test "whatever two tabs do, both offer the newest unreadable text until a yes" {
  set_time_limit(120s)
  (first, second) = (open_tab("/"), open_tab("/"))
  var rng = random.new(each(1, 2, 3, 4))
  var newest: Text? = none
  for _ in 0..40 {
    tab = if rng.below(2) == 0 { first } else { second }
    event = Event.all[rng.below(Event.all.size)]
    match event {
      :spoil => {
        newest = damaged[rng.below(damaged.size)]
        tab.store(:local, "kitchen", newest)
      }
      :change => tab.press_in("Method", "x")
      :undo => if tab.is_enabled("Undo") { tab.click("Undo") }
      :reload => tab.reload()
      :restore => {
        choose_backup(tab, back_up(tab))
        tab.click("Replace")
      }
      :dismiss | :decline => if newest is not none {
        tab.click("Dismiss")
        tab.click(if event == :dismiss { "Dismiss it" } else { "Cancel" })
        if event == :dismiss { newest = none }
      }
    }

    expect offered(first) == newest and offered(second) == newest
  }
}

fn dismiss(tab: BrowserTab) {
  tab.click(css(".unreadable button", text: "Dismiss"))
  tab.click("Dismiss it")
}

test "the newest of many texts is offered after a change, even if it has been seen before" {
  tab = open_tab("/")
  for number in [1, 2, 3, 4, 5, 6, 7, 8, 9, 10, 11, 2] {
    tab.store(:local, "kitchen", "[{number}")
    tab.press_in("Method", "x")
    expect offered(tab) == "[{number}"
  }

  dismiss(tab)
  expect tab.stored_keys(:local) == ["kitchen"]
}

test "text that an older version of the page set aside is offered" {
  tab = open_tab("/")
  tab.store(:local, "kitchen.unread", "[older")
  tab.store(:local, "kitchen.unread.2", "[newer")
  tab.reload()
  expect offered(tab) == "[newer"
}

test "dismissing before any change keeps the recipes that the tab shows, and its history" {
  tab = open_tab("/")
  enter(tab, "Servings", "2")
  tab.store(:local, "kitchen", "[broken")
  dismiss(tab)
  expect not has_notice(tab) and tab.is_enabled("Undo")
  tab.reload()
  expect tab.value("Servings") == "2" and not has_notice(tab)
}

test "a yes doesn't dismiss text that became unreadable while the cook was asked" {
  tab = open_tab("/")
  tab.store(:local, "kitchen", "[older")
  tab.click("Dismiss")
  tab.store(:local, "kitchen", "[newer", is_heard: each(true, false))
  tab.click("Dismiss it")
  expect has_toast(tab, "Nothing was changed.") and offered(tab) == "[newer"
}

test "a tab that missed the damage offers the text that it saves over" {
  tab = open_tab("/")
  tab.store(:local, "kitchen", "[broken", is_heard: false)
  enter(tab, "Servings", "2")
  expect offered(tab) == "[broken"
}

test "with no room for a copy, the text is still offered, and can be dismissed" {
  tab = open_tab("/")
  tab.store(:local, "kitchen", "[broken")
  tab.set_storage_full(true)
  enter(tab, "Servings", "2")
  expect offered(tab) == "[broken"
  dismiss(tab)
  expect not has_notice(tab)
}

// A site has room for about 5 MB.
test "text that's too large to copy isn't saved over until it's dismissed" {
  set_time_limit(120s)
  tab = open_tab("/")
  tab.resize(360, 740)
  text = "[x".repeat(1_500_000)
  tab.store(:local, "kitchen", text)
  tab.reload()
  expect has_notice(tab) and not tab.overflows_horizontally(css("html"))
  enter(tab, "Servings", "2")
  tab.reload()
  expect offered(tab) == text
  dismiss(tab)
  enter(tab, "Servings", "3")
  tab.reload()
  expect tab.value("Servings") == "3" and not has_notice(tab)
}

import test_tabs { BrowserTab, open_tab }
import ./page_steps { back_up, choose_backup, enter }

with test_tabs

fn has_notice(tab: BrowserTab) -> Bool { tab.screen().contains("couldn't be read") }

test "unreadable text can be downloaded after a change and a reload, until it's dismissed" {
  tab = open_tab("/")
  tab.store(:local, "kitchen", "[broken")
  tab.reload()
  enter(tab, "Servings", "2")
  tab.reload()
  expect tab.value("Servings") == "2" and has_notice(tab)
  tab.click("Download it")
  expect tab.downloads()[0].text() == "[broken"
  tab.click("Dismiss")
  tab.click("Dismiss it")
  expect not has_notice(tab)
  tab.reload()
  expect tab.value("Servings") == "2" and not has_notice(tab)
}

fn offered(tab: BrowserTab) -> Text? {
  if not has_notice(tab) { return none }
  tab.click("Download it")
  tab.downloads().last()?.text()
}

// With only a few texts, the same one often comes back.
table Damage | text: Str {
  cut_short  | "[broken"
  empty      | ""
  foreign    | " \{\"crème\": \"½ 🥚\"}\r\n"
}

type Event = spoil(Damage) | change | undo | reload | restore | dismiss | decline

test "whatever two tabs do, both offer the newest unreadable text until a yes" (
  events: List<(Event, Bool)>,
) {
  set_time_limit(120s)
  (first, second) = (open_tab("/"), open_tab("/"))
  var newest: Text? = none
  for (event, is_in_first) in events {
    tab = if is_in_first { first } else { second }
    match event {
      :spoil(damage) => {
        tab.store(:local, "kitchen", damage.text)
        newest = damage.text
      }
      :change => tab.press_in("Method", "x")
      :undo => if tab.is_enabled("Undo") { tab.click("Undo") }
      :reload => tab.reload()
      :restore => {
        choose_backup(tab, back_up(tab))
        tab.click("Replace")
      }
      :dismiss | :decline => if newest is not none {
        tab.click("Dismiss")
        tab.click(if event == :dismiss { "Dismiss it" } else { "Cancel" })
        if event == :dismiss { newest = none }
      }
    }

    expect offered(first) == newest and offered(second) == newest
  }
}

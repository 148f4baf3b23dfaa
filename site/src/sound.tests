import test_tabs { open_tab }
import ./player { make_move }

test "sound can be turned on, stays on, and doesn't get in the way of a game" with test_tabs {
  tab = open_tab("/")
  expect tab.attribute("Sound", "aria-pressed") == "false"
  tab.click("Sound")
  tab.reload()
  expect tab.attribute("Sound", "aria-pressed") == "true"
  for letters in ["t", "tos", "jot", "jotbow"] { make_move(tab, letters) }
  expect tab.is_visible("Dead level!")
}

test "every tab shows the same setting, whichever one it's changed in" with test_tabs {
  tabs = [open_tab("/"), open_tab("/")]
  tabs[0].click("Sound")
  for tab in tabs { expect tab.attribute("Sound", "aria-pressed") == "true" }
  tabs[1].click("Sound")
  for tab in tabs { expect tab.attribute("Sound", "aria-pressed") == "false" }
}

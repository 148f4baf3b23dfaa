import test_tabs { open_tab }
import ./player { make_move }

test "sound can be turned on, stays on, and doesn't get in the way of a game" with test_tabs {
  tab = open_tab("/")
  expect tab.attribute("Sound", "aria-pressed") == "false"
  tab.click("Sound")
  tab.reload()
  expect tab.attribute("Sound", "aria-pressed") == "true"
  for letters in ["t", "tos", "jot", "jotbow"] { make_move(tab, letters) }
  expect tab.is_visible("Dead level!")
}

import test_tabs { open_tab, role }

with test_tabs

test "the guide opens and closes" {
  tab = open_tab("/")
  tab.click("How the page reads")
  expect tab.has_text(role(:dialog), "exactly two people")
  tab.click("Done")
  expect tab.count(role(:dialog)) == 0
}

import test_tabs { becomes_true, css, open_tab, wait }

with test_tabs

test "a burst of typing is undone as one step, and the caret goes back to it" {
  tab = open_tab("/")
  tab.type("Manuscript", "Rain fell")
  wait(5s)
  for key in ["home", "n", "o", "space"] { tab.press(key) }
  expect tab.value("Manuscript") == "no Rain fell"
  tab.press("ctrl+z")
  expect tab.value("Manuscript") == "Rain fell"
  tab.press("ctrl+shift+z")
  tab.press("x")
  expect tab.value("Manuscript") == "no xRain fell"
}

test "a tag and a removed character can be undone, with what was meant" {
  tab = open_tab("/")
  (text, spots) = (tab.value("Manuscript"), tab.texts(css(".spots li")))
  tab.click(css(".suggestion", showing: "said Ruth."))
  tab.click("Edit Tom")
  tab.click("Remove")

  tab.click("Undo")
  tab.click("Undo")
  expect tab.value("Manuscript") == text and tab.texts(css(".spots li")) == spots
  expect tab.is_disabled("Undo")
}

test "undo never reaches into another manuscript" {
  tab = open_tab("/")
  tab.type("Manuscript", "Rain.")
  tab.click("Manuscripts")
  tab.click("New manuscript")
  tab.press("ctrl+z")
  expect tab.value("Manuscript") == ""
}

test "undo never erases another tab's work" {
  (one, other) = (open_tab("/"), open_tab("/"))
  one.type("Manuscript", "Rain.")
  expect becomes_true(2s, () => other.value("Manuscript") == "Rain.")
  other.type("Manuscript", "Snow.")
  expect becomes_true(2s, () => one.value("Manuscript") == "Snow.")
  one.press("ctrl+z")
  expect one.value("Manuscript") == "Snow."
}

import test_tabs { css, open_tab }

with test_tabs

test "going to the next spot by its key takes the caret along" {
  tab = open_tab("/")
  tab.type("Manuscript", "Café.\n“Hm.”\nRain.")
  tab.press("ctrl+.")
  tab.press("x")
  expect tab.value("Manuscript") == "Café.\nx“Hm.”\nRain."
}

test "the next spot is the one after the caret, when that's in narration" {
  tab = open_tab("/")
  tab.type("Manuscript", "“A.”\n***\nRain.\n“B.”")
  for key in ["up", "x", "ctrl+."] { tab.press(key) }
  expect tab.texts(css(".verdict blockquote")) == ["“B.”"]
}

test "from any paragraph, the next spot is the first below it, or else the first of all" {
  tab = open_tab("/")
  tab.type("Manuscript", "Rain.\n“A.”\n\n***\n“B,” said Tom.\n***\n“C.”\nSnow.")
  for row, expected in ["A", "C", "C", "C", "C", "C", "A", "A"] {
    tab.press_in("Manuscript", "ctrl+home")
    for _ in 0..row { tab.press("down") }
    for key in ["space", "ctrl+."] { tab.press(key) }
    expect tab.texts(css(".verdict blockquote")) == ["“{expected}.”"]
  }
}

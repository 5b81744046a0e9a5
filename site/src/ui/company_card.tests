import test_tabs { BrowserTab, becomes_true, css, open_tab }
import ../fixtures { exchange }

with test_tabs

fn show_line(tab: BrowserTab, row: Int, line: Int) {
  tab.press_in("Manuscript", "ctrl+home")
  for _ in 0..row { tab.press("down") }
  expect becomes_true(1s, () => tab.count(css("#line-{line}.current")) == 1)
}

test "the card shows who's there at the line, and the words that put them there" {
  tab = open_tab("/")
  tab.type("Manuscript", "Ruth and Tom sat in the car.\n{exchange}\n“Drive,” said Ida.")
  show_line(tab, 2, 1)
  expect tab.is_visible("Only Ruth and Tom are there, so it’s Tom’s turn.")
  expect tab.texts(css(".company li")) == [
    "Ruth is there Named in Ruth and Tom sat in the car.",
    "Tom is there Named in Ruth and Tom sat in the car.",
  ]
}

test "it shows who has left or may have, and strangers, in the line's own scene" {
  tab = open_tab("/")
  tab.type("Manuscript", "“Hm.”")
  expect tab.is_visible("Nobody has been named in this scene yet.")

  tab.type(
    "Manuscript",
    "“Hm.”\n***\n“Go, Ida,” said Tom.\nIda left the room. A nurse came in.\nHe went out.\n“Oh.”",
  )
  expect tab.texts(css(".company li")) == [
    "Someone else (a nurse) is there Named in A nurse came in.",
    "Tom may have left Says “Go, Ida,” Then He went out.",
    "Ida has left Called in “Go, Ida,” Then Ida left the room.",
  ]
}

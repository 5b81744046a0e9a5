// The steps and questions that several files of page tests share.
import test_tabs { BrowserTab, becomes_true, css }

// Picks an item from the menu of manuscripts.
pub fn choose(tab: BrowserTab, item: Str) {
  tab.click("Manuscripts")
  tab.click(item)
}

// Moves the caret to a row of the field, and waits for the quotation there to be the current one.
pub fn show_line(tab: BrowserTab, row: Int, line: Int) {
  tab.press_in("Manuscript", "ctrl+home")
  for _ in 0..row { tab.press("down") }
  expect becomes_true(1s, () => tab.count(css("#line-{line}.current")) == 1)
}

// The names in the margin.
pub fn cues(tab: BrowserTab) -> Text { tab.texts(css(".cue")).join(" ") }

import test_tabs { BrowserTab, becomes_true, css, open_tab, wait }
import ./page_steps { choose }

with test_tabs

test "a burst of typing is undone as one step, and the caret goes back to it" {
  tab = open_tab("/")
  tab.type("Manuscript", "Rain fell")
  wait(5s)
  for key in ["home", "n", "o", "space"] { tab.press(key) }
  expect tab.value("Manuscript") == "no Rain fell"
  tab.press("ctrl+z")
  expect tab.value("Manuscript") == "Rain fell"
  tab.press("ctrl+shift+z")
  tab.press("x")
  expect tab.value("Manuscript") == "no xRain fell"
}

test "a paste is a step of its own, and Windows' key for Redo restores it" {
  tab = open_tab("/")
  tab.type("Manuscript", "Rain.")
  wait(5s)
  tab.paste("Manuscript", " Snow.")
  tab.press("ctrl+z")
  expect tab.value("Manuscript") == "Rain."
  tab.press("ctrl+y")
  expect tab.value("Manuscript") == "Rain. Snow."
}

test "a tag and a removed character can be undone, with what was meant" {
  tab = open_tab("/")
  (text, spots) = (tab.value("Manuscript"), tab.texts(css(".spots li")))
  tab.click(css(".suggestion", showing: "said Ruth."))
  tab.click("Edit Tom")
  tab.click("Remove")

  tab.click("Undo")
  tab.click("Undo")
  expect tab.value("Manuscript") == text and tab.texts(css(".spots li")) == spots
  expect tab.is_disabled("Undo")
}

test "undo never reaches into another manuscript" {
  tab = open_tab("/")
  tab.type("Manuscript", "Rain.")
  choose(tab, "New manuscript")
  tab.press("ctrl+z")
  expect tab.value("Manuscript") == ""
}

test "undo never erases another tab's work" {
  (one, other) = (open_tab("/"), open_tab("/"))
  one.type("Manuscript", "Rain.")
  expect becomes_true(2s, () => other.value("Manuscript") == "Rain.")
  other.type("Manuscript", "Snow.")
  expect becomes_true(2s, () => one.value("Manuscript") == "Snow.")
  one.press("ctrl+z")
  expect one.value("Manuscript") == "Snow."
}

const first_draft = "“A,” said Ruth."
const with_page = "{first_draft} A whole new page."

// Only a real browser has an undo of its own, and measuring something moves a test there.
fn open_pasted_page() -> BrowserTab {
  tab = open_tab("/")
  _ = tab.bounding_box("Manuscript")
  tab.type("Manuscript", first_draft)
  wait(5s)
  tab.paste("Manuscript", " A whole new page.")
  tab
}

fn text_behind(tab: BrowserTab) -> Text { tab.value(css("#manuscript")) }

test "Undo's keys in a character's dialog leave the page that she pasted" {
  tab = open_pasted_page()
  tab.click("Edit Tom")
  tab.press_in("Name", "ctrl+z")
  expect text_behind(tab) == with_page
  tab.click("teal")
  for key in ["ctrl+z", "ctrl+shift+z"] {
    tab.press(key)
    expect text_behind(tab) == with_page
  }

  tab.click("teal")
  tab.click("Save")
  expect text_behind(tab) == with_page and tab.count(css(".cast .tint-teal")) == 1

  tab.press_in("Manuscript", "ctrl+z")
  expect text_behind(tab) == with_page and tab.count(css(".cast .tint-teal")) == 0
  tab.press("ctrl+z")
  expect text_behind(tab) == first_draft
  tab.press("ctrl+shift+z")
  expect text_behind(tab) == with_page
}

test "so they do while the page asks whether to reset the sample" {
  tab = open_pasted_page()
  choose(tab, "Reset the sample")
  tab.press("ctrl+z")
  tab.click("Cancel")
  expect text_behind(tab) == with_page
}

fn fields_behind(tab: BrowserTab) -> List<Text> {
  ["#manuscript", ".title", ".add input"].map(field => tab.value(css(field)))
}

table Modal | way_in: List<Text>                  | way_out: Str {
  character | ["Edit Tom"]                        | "Cancel"
  question  | ["Manuscripts", "Reset the sample"] | "Cancel"
  guide     | ["How the page reads"]              | "Done"
}

test "no key for Undo or Redo changes anything behind any dialog, wherever its focus is" {
  set_time_limit(120s)
  tab = open_pasted_page()

  // The browser's own undo goes back to the field that was last typed in.
  tab.press_in(each("Manuscript", "Title", "New character"), "x")
  tab.click("I meant Ida")
  tab.click("Undo")
  written = fields_behind(tab)
  for modal in Modal.all {
    for step in modal.way_in { tab.click(step) }
    for _ in 0..5 {
      for key in ["ctrl+z", "ctrl+z", "ctrl+shift+z", "ctrl+y", "meta+z", "tab"] {
        tab.press(key)
        expect fields_behind(tab) == written
        expect tab.count(css(".pill[aria-pressed=true]")) == 0
      }
    }

    tab.click(modal.way_out)
  }

  tab.click("Redo")
  expect tab.texts(css(".pill[aria-pressed=true]")) == ["Ida"]
}

test "a dialog's own field still undoes what's typed in it, and no more" {
  tab = open_pasted_page()
  tab.click("Edit Tom")
  for key in ["end", "m", "y"] { tab.press_in("Name", key) }
  expect tab.value("Name") == "Tommy"
  for _ in 0..3 { tab.press("ctrl+z") }
  expect tab.value("Name") == "Tom" and text_behind(tab) == with_page
}

// What the page says when a paste drops declarations.
import test_tabs { BrowserTab, css, open_tab }
import ./page_steps { show_line }

with test_tabs

const draft = "“Ready?” said Ruth.\n\"I won't go.\"\n“Please.”"

// The second line is meant for Tom, and the third for Ruth. All of it is left selected.
fn open_declared_draft() -> BrowserTab {
  tab = open_tab("/")
  tab.type("Manuscript", draft)
  tab.click("I meant Ruth")
  show_line(tab, 1, 1)
  tab.click("I meant Tom")
  tab.press_in("Manuscript", "ctrl+a")
  tab
}

fn meant_in(tab: BrowserTab) -> List<Text> {
  List.filled_by(3, row => {
    show_line(tab, row, row)
    tab.texts(css(".chips [aria-pressed=true]")).join("")
  })
}

test "a pasted revision keeps a line that's only curled, and says what it dropped" {
  tab = open_declared_draft()
  tab.paste("Manuscript", "“Ready now?” said Ruth.\n“I won’t go.”\n“Do come.”")
  expect tab.has_text(css(".toast"), "That paste dropped 1 declaration. Undo brings it back.")
  expect meant_in(tab) == ["", "Tom", ""]

  tab.click("Undo")
  expect tab.value("Manuscript") == draft and meant_in(tab) == ["", "Tom", "Ruth"]
}

test "a paste that drops nothing says nothing" {
  tab = open_declared_draft()
  tab.paste("Manuscript", "“Ready now?” said Ruth.\n“I won’t go.”\n“Please.”")
  expect tab.count(css(".toast")) == 0
  expect meant_in(tab) == ["", "Tom", "Ruth"]
}

test "whatever is pasted, the page counts just the declarations that are gone" {
  set_time_limit(120s)
  tab = open_declared_draft()
  second = each("“I won’t go.”", "“Never.”")
  tab.paste("Manuscript", "“Well?”\n{second}\n{each("\"Please.\"", "“Do come.”")}")
  said = tab.texts(css(".toast")).join("")
  match meant_in(tab).count(name => not name.is_empty()) {
    0 => expect said.contains("That paste dropped 2 declarations. Undo brings them back.")
    1 => expect said.contains("That paste dropped 1 declaration. Undo brings it back.")
    else => expect said == ""
  }
}

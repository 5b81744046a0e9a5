import test_tabs { BrowserTab, becomes_true, css, open_tab, role }
import ./page_steps { choose }

with test_tabs

test "the text, the cast and what was meant all outlast a reload" {
  tab = open_tab("/")
  choose(tab, "New manuscript")
  expect tab.is_focused("Manuscript") and tab.is_visible("There’s no dialogue yet.")
  tab.type("Title", "Fog")
  tab.type("New character", "Bo")
  tab.press("enter")
  tab.type("Manuscript", "“Hello?”")
  tab.click("I meant Bo")

  tab.reload()
  expect tab.value("Title") == "Fog" and tab.value("Manuscript") == "“Hello?”"
  expect tab.attribute("I meant Bo", "aria-pressed") == "true"
}

test "each manuscript keeps its own text, and deleting one asks first" {
  tab = open_tab("/")
  choose(tab, "New with the same cast")
  tab.type("Manuscript", "“Ten,” said Ida.")
  choose(tab, "The Piano")
  expect tab.value("Manuscript").starts_with("Chapter Nine")
  choose(tab, "Untitled")

  choose(tab, "Delete this manuscript")
  tab.click("Cancel")
  expect tab.texts(css(".cue")) == ["Ida"]
  choose(tab, "Delete this manuscript")
  tab.click("Delete")
  tab.click("Manuscripts")
  expect tab.texts(role(:menuitemradio)) == ["The Piano"]
}

test "two tabs that take turns on one manuscript lose nothing" {
  (one, other) = (open_tab("/"), open_tab("/"))
  one.type("Manuscript", "Rain.")
  expect becomes_true(2s, () => other.value("Manuscript") == "Rain.")
  other.type("Title", "Wet")
  expect becomes_true(2s, () => one.value("Title") == "Wet")
  expect one.value("Manuscript") == "Rain."
}

test "a save that fails is shown, and the text stays on the page" {
  tab = open_tab("/")
  tab.set_storage_full(true)
  tab.type("Manuscript", "Rain.")
  expect tab.is_visible("Not saved") and tab.value("Manuscript") == "Rain."
}

test "a text file opens as a new manuscript, and downloads as it is" {
  tab = open_tab("/")
  tab.add_file("Fog.txt", "text/plain", "“Hello?” said Bo.".bytes)
  tab.drop_files("Manuscript", ["Fog.txt"])
  expect becomes_true(2s, () => tab.value("Title") == "Fog")
  choose(tab, "Download the text")
  expect tab.downloads().map(file => "{file.name}: {file.text()}") == ["Fog.txt: “Hello?” said Bo."]
}

test "a backup brings back the cast and what was meant" {
  tab = open_tab("/")
  tab.click("I meant Ida")
  choose(tab, "Download a backup")
  choose(tab, "Reset the sample")
  tab.click("Reset")
  expect tab.attribute("I meant Ida", "aria-pressed") == "false"

  tab.add_file("backup.json", "application/json", tab.downloads()[0].body)
  tab.drop_files("Manuscript", ["backup.json"])
  expect becomes_true(2s, () => tab.attribute("I meant Ida", "aria-pressed") == "true")
}

test "a file that isn't text is turned away" {
  tab = open_tab("/")
  tab.add_file("novel.docx", "application/zip", [80, 75, 255, 0])
  tab.drop_files("Manuscript", ["novel.docx"])
  expect becomes_true(2s, () => tab.has_text(css(".toast"), "“novel.docx” isn’t plain text"))
  expect tab.value("Title") == "The Piano"
}

fn cut_a_line_of_ruths(tab: BrowserTab) {
  tab.type("Manuscript", "“Hello?”")
  tab.click("I meant Ruth")
  tab.press_in("Manuscript", "ctrl+a")
  tab.press("ctrl+x")
}

test "a line that's pasted into another manuscript isn't meant for whoever has the same id there" {
  tab = open_tab("/")
  cut_a_line_of_ruths(tab)
  choose(tab, "New manuscript")
  tab.type("New character", "Bo")
  tab.press("enter")
  tab.paste("Manuscript", "“Hello?”")
  expect tab.attribute("I meant Bo", "aria-pressed") == "false"
}

test "it's still meant for the same person, in another manuscript or under a new name" {
  tab = open_tab("/")
  cut_a_line_of_ruths(tab)
  choose(tab, "New with the same cast")
  tab.click("Edit Ruth")
  tab.type("Name", "Rue")
  tab.click("Save")
  tab.paste("Manuscript", "“Hello?”")
  expect tab.attribute("I meant Rue", "aria-pressed") == "true"
}

test "a newcomer doesn't inherit a cut line from someone who was removed" {
  tab = open_tab("/")
  tab.type("Manuscript", "“Hello?”")
  tab.click("I meant Ida")
  tab.type("Manuscript", "")
  tab.click("Edit Ida")
  tab.click("Remove")
  tab.type("New character", "Bo")
  tab.press("enter")
  tab.paste("Manuscript", "“Hello?”")
  expect tab.attribute("I meant Bo", "aria-pressed") == "false"
}

test "a cut line that's pasted over another keeps its own declaration" {
  tab = open_tab("/")
  cut_a_line_of_ruths(tab)
  tab.type("Manuscript", "“No.”")
  tab.click("I meant Tom")
  tab.press_in("Manuscript", "ctrl+a")
  if each(false, true) { tab.press("backspace") }
  tab.paste("Manuscript", "“Hello?”")
  expect tab.value("Manuscript") == "“Hello?”"
  expect tab.attribute("I meant Ruth", "aria-pressed") == "true"
}

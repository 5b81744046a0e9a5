import test_tabs { BrowserTab, becomes_true, css, open_tab }
import ../fixtures { exchange, opening }
import ../page_steps { choose, cues, show_line }

with test_tabs

test "the card shows who's there at the line, and the words that put them there" {
  tab = open_tab("/")
  tab.type("Manuscript", "Ruth and Tom sat in the car.\n{exchange}\n“Drive,” said Ida.")
  show_line(tab, 2, 1)
  expect tab.is_visible("Only Ruth and Tom are there, so it’s Tom’s turn.")
  expect tab.texts(css(".company li")) == [
    "Ruth is there Narration: Ruth and Tom sat in the car.",
    "Tom is there Narration: Ruth and Tom sat in the car.",
  ]
}

test "it shows who has left or may have, and strangers, in the line's own scene" {
  tab = open_tab("/")
  tab.type("Manuscript", "“Hm.”")
  expect tab.is_visible("Nobody has been named in this scene yet.")

  tab.type(
    "Manuscript",
    "“Hm.”\n***\n“Go, Ida,” said Tom.\nIda left the room.\nHe went out. A nurse came in.\n“Oh.”",
  )
  expect tab.texts(css(".company li")) == [
    "Someone else (a nurse) is there Narration: A nurse came in.",
    "Tom may have left Speaks: “Go, Ida,” Exit: He went out.",
    "Ida has left Called: “Go, Ida,” Exit: Ida left the room.",
  ]
}

const two_scenes = "They sat in the car.\n{exchange}\n* * *\n{exchange}"
const unplaced = "Ruth Unclear Unclear Unclear"
const first_placed = "Ruth Tom Ruth Tom {unplaced}"

fn open_with_tom_marked() -> BrowserTab {
  tab = open_tab("/")
  tab.type("Manuscript", two_scenes)
  show_line(tab, 2, 1)
  tab.type("Tom in this scene", "There from the start")
  tab
}

test "a mark changes its own scene at once, shows as hers, and can be undone or cleared" {
  set_time_limit(120s)
  tab = open_with_tom_marked()
  expect cues(tab) == first_placed and tab.texts(css(".tally")) == ["1 spot, in 3 of 8 lines"]
  expect tab.texts(css(".member small")) == ["3 lines", "2 lines", "0 lines"]
  expect tab.texts(css(".company li"))
    == ["Tom is there Your mark: there from the start", "Ruth is there Speaks: “Ready?”"]
  expect tab.count(css(".correction.marked")) == 1 and tab.count(css(".stay.is-marked")) == 1

  tab.click("Undo")
  expect cues(tab) == "{unplaced} {unplaced}" and tab.value("Tom in this scene") == "unmarked"
  tab.click("Redo")
  expect cues(tab) == first_placed
  tab.type("Tom in this scene", "No mark")
  expect cues(tab) == "{unplaced} {unplaced}"
  tab.press_in("Tom in this scene", "ctrl+z")
  expect cues(tab) == first_placed
}

test "it outlasts a reload, a backup and a new scene above it" {
  set_time_limit(120s)
  tab = open_with_tom_marked()
  tab.reload()
  expect cues(tab) == first_placed

  choose(tab, "Download a backup")
  choose(tab, "Reset the sample")
  tab.click("Reset")
  expect cues(tab) != first_placed
  tab.add_file("backup.json", "application/json", tab.downloads()[0].body)
  tab.drop_files("Manuscript", ["backup.json"])
  expect becomes_true(2s, () => cues(tab) == first_placed)

  tab.press_in("Manuscript", "ctrl+home")
  tab.paste("Manuscript", "Snow fell.")
  for key in ["enter", "*", "space", "*", "space", "*", "enter"] { tab.press(key) }
  expect tab.value("Manuscript") == "Snow fell.\n* * *\n{two_scenes}" and cues(tab) == first_placed
  expect tab.value("Tom in this scene") == "from_the_start"
  tab.press("ctrl+home")
  expect becomes_true(1s, () => tab.value("Tom in this scene") == "unmarked")
}

test "it stays with a scene that has a speech of several lines of text" {
  text = "“A,” said Ruth.\n* * *\n“Roses are red,\nviolets are blue,” said Tom.\n“E.”"
  tab = open_tab("/")
  tab.type("Manuscript", text)
  expect cues(tab) == "Ruth Tom Unclear"
  tab.type("Ida in this scene", "There from the start")
  expect cues(tab) == "Ruth Tom Ida"

  tab.press_in("Manuscript", "ctrl+home")
  tab.paste("Manuscript", "Rain fell.\n")
  expect tab.value("Manuscript") == "Rain fell.\n{text}" and cues(tab) == "Ruth Tom Ida"
  tab.reload()
  expect cues(tab) == "Ruth Tom Ida"
}

test "a declaration doesn't give a line to someone who isn't in the scene, but its tag does" {
  tab = open_tab("/")
  tab.type("Manuscript", "“A,” said Ruth.\n“B,” he said.")
  expect cues(tab) == "Ruth Tom"
  tab.type("Tom in this scene", "Not in this scene")
  tab.click("I meant Tom")
  expect cues(tab) == "Ruth Unclear"
  tab.click(css(".suggestion"))
  expect cues(tab) == "Ruth Tom" and tab.value("Tom in this scene") == "absent"
}

test "someone else can be marked too, and a paste that drops the mark says so" {
  tab = open_tab("/")
  tab.type("Manuscript", "{opening}\nHer mother had always warned her. “C,” she said.\n“D.”")
  tab.type("Someone else in this scene", "Not in this scene")
  tab.click("I meant Tom")
  tab.press_in("Manuscript", "ctrl+a")
  tab.paste("Manuscript", "Rain.")
  expect tab.has_text(
    css(".toast"),
    "That paste dropped 1 declaration and 1 mark. Undo brings them back.",
  )
  tab.click("Undo")
  expect cues(tab) == "Ruth Tom Ruth Tom"
}

test "on a phone the card fits, and a scene can be marked" {
  tab = open_tab("/")
  tab.resize(360, 740)
  tab.type("Manuscript", "Ruth and Tom sat with Mr. {"Featherstonehaugh".repeat(3)}.\n{exchange}")
  expect tab.count(css(".company li")) == 3 and not tab.overflows_horizontally(css(".pane"))
  tab.type("Someone else in this scene", "Not in this scene")
  expect cues(tab) == "Ruth Tom Ruth Tom"
}

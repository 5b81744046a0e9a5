// The switch called Quiet, and all that it does to the page.
import test_tabs { BrowserTab, becomes_true, css, open_blank_tab, open_tab, role }
import ../fixtures { opening }
import ../page_steps { choose }

with test_tabs

const misreading = "{opening}\n“C.”"
const long_run = "{misreading}\n“D.”\n“E.”\n“F.”\n“G.”\n“H.”"

// These are the classes that editor.css underlines.
const underlined = ".quote.is-unclear, .quote.is-misread, .quote.is-losing_count"
const notice = "Flags are hidden until you switch off Quiet, at the top of the page."

fn open_misreading() -> BrowserTab {
  tab = open_tab("/")
  tab.type("Manuscript", misreading)
  tab.click("I meant Tom")
  tab
}

fn has_no_flags(tab: BrowserTab) -> Bool {
  tab.count(css(underlined)) == 0 and tab.count(css(".cue .flag")) == 0
}

fn expect_misreading_flagged(tab: BrowserTab) {
  expect not tab.is_checked(role(:switch, "Quiet"))
  expect tab.texts(css(".quote.is-misread")) == ["“C.”"]
  expect tab.count(css("#passage-2 .cue .flag")) == 1
  expect tab.texts(css(".tally")) == ["1 spot, in 1 of 3 lines"]
  expect tab.texts(css(".spots li")) == ["“C.” Reads as Ruth"] and not tab.is_visible(notice)
}

test "Quiet starts off, and hides a misreading's flags for as long as it's on" {
  tab = open_misreading()
  expect_misreading_flagged(tab)

  tab.click("Quiet")
  expect tab.is_checked("Quiet") and has_no_flags(tab)
  expect tab.texts(css(".quote.tint-rose")) == ["“A,”", "“C.”"]
  expect tab.texts(css(".cue")) == ["Ruth", "Tom", "Ruth"]
  expect tab.count(css(".tally, .spots")) == 0 and tab.is_visible(notice)

  tab.click("Quiet")
  expect_misreading_flagged(tab)
}

test "a long run that's typed in Quiet doesn't fade, and is flagged afterward" {
  tab = open_tab("/")
  tab.click("Quiet")
  tab.type("Manuscript", long_run)
  expect tab.texts(css(".cue")) == ["Ruth", "Tom", "Ruth", "Tom", "Ruth", "Tom", "Ruth", "Tom"]
  expect has_no_flags(tab) and tab.count(css(".quote.fade-0")) == 8

  tab.click("Quiet")
  expect tab.texts(css(".quote.fade-0")) == ["“A,”", "“B,”"]
  expect tab.texts(css(".quote.fade-5")) == ["“G.”", "“H.”"]
  expect tab.texts(css(".quote.is-losing_count")) == ["“H.”"]
  expect tab.count(css("#passage-7 .cue .flag")) == 1
  expect tab.texts(css(".tally")) == ["1 spot, in 1 of 8 lines"]
}

test "in Quiet an unclear line is hatched and named as unclear, with no flag" {
  tab = open_tab("/")
  tab.type("Manuscript", "“A.”\n“B,” said Tom. “C,” said Bo.")
  tab.click("Quiet")
  expect has_no_flags(tab)
  expect tab.texts(css(".quote.tint-none.is-left_open")) == ["“A.”", "“C,”"]
  expect tab.texts(css(".cue")) == ["Unclear", "Unclear"]
}

test "in Quiet she can take a suggestion, and Undo takes back only that" {
  tab = open_misreading()
  tab.click("Quiet")
  expect tab.is_visible("A reader hears Ruth")
  tab.click(css(".suggestion", text: "“C,” said Tom."))
  expect tab.texts(css(".quote.tint-sky")) == ["“B,”", "“C,”"]

  tab.click("Undo")
  expect tab.value("Manuscript") == misreading and tab.is_checked("Quiet")
  expect tab.attribute("I meant Tom", "aria-pressed") == "true"
}

test "in Quiet the next spot's button and key do nothing, even to the caret within its line" {
  tab = open_tab("/")
  tab.type("Manuscript", long_run)
  tab.click("Quiet")
  tab.press_in("Manuscript", "ctrl+home")
  for key in ["right", "right", "x", "ctrl+.", "y"] { tab.press(key) }
  expect tab.value("Manuscript").starts_with("“Axy,” said Ruth.")
  tab.press_in("Typical", "ctrl+.")
  expect tab.texts(css(".quote.current")) == ["“Axy,”"] and tab.is_disabled("Next spot")

  tab.click("Quiet")
  tab.press_in("Manuscript", "ctrl+.")
  expect tab.texts(css(".quote.current")) == ["“H.”"] and tab.is_enabled("Next spot")
}

test "on a phone the switch is in view with any tab open, and Spots loses its number" {
  set_time_limit(120s)
  tab = open_misreading()
  tab.resize(360, 740)
  for spots in ["Spots (1)", "Spots"] {
    panes: List<Text> = ["Line", spots, "Cast"]
    expect tab.texts(role(:tab)) == panes
    for pane in panes {
      tab.click(role(:tab, pane))
      box = tab.bounding_box(css(".quiet"))
      expect 0.0 <= box.x and box.x + box.width <= 360.0
      expect 0.0 <= box.y and box.y + box.height <= tab.bounding_box(css("main")).y
      expect not tab.overflows_horizontally(css("html"))
      expect tab.is_visible(notice) == (pane == "Spots")
    }

    tab.click("Quiet")
  }
}

test "Quiet outlasts a reload, and holds in every manuscript and tab" {
  (tab, other) = (open_tab("/"), open_tab("/"))
  tab.click("Quiet")
  expect tab.is_disabled("Undo")
  expect becomes_true(2s, () => other.is_checked("Quiet") and has_no_flags(other))

  tab.reload()
  expect tab.is_checked("Quiet") and has_no_flags(tab)
  choose(tab, "New manuscript")
  expect tab.is_checked("Quiet")
}

test "Quiet isn't in a backup, and opening one doesn't switch it" {
  tab = open_misreading()
  choose(tab, "Download a backup")
  tab.click("Quiet")
  choose(tab, "Download a backup")
  [plain, quiet] = tab.downloads() else panic("there are two backups")
  expect plain.body == quiet.body

  is_on = each(true, false)
  if not is_on { tab.click("Quiet") }
  choose(tab, "New manuscript")
  tab.add_file("backup.json", "application/json", if is_on { plain.body } else { quiet.body })
  tab.drop_files("Manuscript", ["backup.json"])
  expect becomes_true(2s, () => tab.value("Manuscript") == misreading)
  expect tab.is_checked("Quiet") == is_on
}

test "switching it moves neither the text nor the caret, and she can go on typing" {
  set_time_limit(120s)
  tab = open_tab("/")
  tab.resize(each(360, 1280), 740)
  tab.press_in("Manuscript", "ctrl+end")
  for key in ["left", "left", "left", "x"] { tab.press(key) }
  places = tab.bounding_boxes(css(".quote"))
  expect places[0].y < 0.0

  // The label's middle is beside the switch itself.
  for is_on in [true, false] {
    tab.click(if is_on { role(:switch) } else { css(".quiet") })
    expect tab.is_checked("Quiet") == is_on
    expect tab.bounding_boxes(css(".quote")) == places
  }

  tab.press("y")
  expect tab.value("Manuscript").ends_with("kettlexy?”\n")
}

test "the keyboard and a finger can switch it too" {
  tab = open_blank_tab()
  tab.add_touch_screen()
  tab.visit("/")
  tab.press_in("Quiet", "space")
  expect tab.is_checked("Quiet") and has_no_flags(tab)
  tab.tap(css(".quiet"))
  expect not tab.is_checked("Quiet") and not has_no_flags(tab)
}

type Step = write | declare | mark | select | deselect | be_drowsy | undo

fn perform(tab: BrowserTab, step: Step) {
  match step {
    :write => tab.type("Manuscript", "“Hm.”\n***\n{long_run}")
    :declare => tab.click("I meant Ida")
    :mark => tab.type("Tom in this scene", "Not in this scene")
    :select | :deselect => tab.click(css(".member", showing: "Ruth"))
    :be_drowsy => tab.click("Drowsy")
    :undo => tab.click("Undo")
  }
}

// What Quiet has to leave as it is, even while it's on.
fn reading_in(tab: BrowserTab) -> List<List<Text>> {
  parts: List<Text> = [
    ".paragraph",
    ".quote.tint-rose",
    ".quote.tint-sky",
    ".quote.tint-none",
    ".quote.current",
    ".quote.dimmed",
    ".cast",
    ".strip",
    "[aria-label=Details]",
    ".chips [aria-pressed=true]",
    ".correction.marked",
  ]
  parts.map(part => tab.texts(css(part)))
}

// A class that changes moves to the end of the attribute, where the order means nothing.
fn classes_in(tab: BrowserTab) -> List<Text> {
  List.filled_by(tab.count(css(".quote")), line => {
    classes = tab.attribute(css("#line-{line}"), "class") else panic("a line has classes")
    classes.words().list().sorted().join(" ")
  })
}

test "she gets the same reading in Quiet, and afterward the same page, as if it was never on" {
  set_time_limit(120s)
  (tab, plain) = (open_tab("/"), open_tab("/", browser: "another"))
  tab.click("Quiet")
  expect reading_in(tab) == reading_in(plain)
  for step in Step.all[..each(2, Step.all.size - 1, Step.all.size)] {
    perform(tab, step)
    perform(plain, step)
    expect reading_in(tab) == reading_in(plain)
    expect has_no_flags(tab) and not has_no_flags(plain)
  }

  tab.click("Quiet")
  expect tab.screen() == plain.screen() and classes_in(tab) == classes_in(plain)
  expect tab.count(css(".cue .flag")) == plain.count(css(".cue .flag"))

  choose(tab, "Download a backup")
  choose(plain, "Download a backup")
  expect tab.downloads()[0].body == plain.downloads()[0].body
}

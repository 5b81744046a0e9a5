import test_tabs { becomes_true, css, open_tab }

with test_tabs

const talk = "“A,” said Ruth.\n“B,” said Tom.\n“Café.”"

test "a mismatch gets a tag, which mends it" {
  tab = open_tab("/")
  tab.type("Manuscript", talk)
  expect tab.texts(css(".verdict > *"))
    == ["“Café.”", "A reader hears Ruth", "It’s Ruth’s turn after Tom."]
  expect tab.count(css(".suggestion")) == 0

  tab.click("I meant Tom")
  expect tab.is_visible("A reader hears Ruth")
  expect tab.texts(css(".spots li")) == ["“Café.” Reads as Ruth"]
  expect tab.texts(css(".suggestion"))
    == ["“Café,” said Tom.", "“Café,” Tom said.", "Tom said, “Café.”"]

  tab.click(css(".suggestion", text: "Tom said, “Café.”"))
  expect tab.value("Manuscript") == "“A,” said Ruth.\n“B,” said Tom.\nTom said, “Café.”"
  expect tab.is_visible("A reader hears Tom") and tab.is_visible("That’s who a reader hears.")
  expect tab.is_visible("Nowhere. A reader can follow all of it.")
}

test "choosing the same person again takes the declaration back" {
  tab = open_tab("/")
  tab.type("Manuscript", talk)
  tab.click("I meant Tom")
  expect tab.count(css(".quote.is-misread")) == 1
  tab.click("I meant Tom")
  expect tab.count(css(".quote.is-misread")) == 0
}

test "a line that's anonymous on purpose leaves the list, but is still marked as unclear" {
  tab = open_tab("/")
  tab.type("Manuscript", "“Fire!”")
  expect tab.texts(css(".tally")) == ["1 spot, in 1 of 1 line"]
  tab.click("No one in particular")
  expect tab.count(css(".spots li")) == 0 and tab.texts(css(".cue")) == ["Unclear"]
}

test "the card follows the caret" {
  tab = open_tab("/")
  tab.type("Manuscript", "Rain.\n{talk}")
  tab.press("up")
  expect becomes_true(1s, () => tab.is_visible("A reader hears Tom"))
  tab.press("ctrl+home")
  expect becomes_true(1s, () => tab.count(css(".verdict")) == 0)
}

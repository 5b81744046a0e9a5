import test_tabs { becomes_true, css, open_tab }
import ../fixtures { opening }
import ../page_steps { cues }

with test_tabs

const talk = "{opening}\n“Café.”"

test "a mismatch gets a tag, which mends it" {
  tab = open_tab("/")
  tab.type("Manuscript", talk)
  expect tab.texts(css(".verdict > *"))
    == ["“Café.”", "A reader hears Ruth", "It’s Ruth’s turn after Tom."]
  expect tab.count(css(".suggestion")) == 0

  tab.click("I meant Tom")
  expect tab.is_visible("A reader hears Ruth")
  expect tab.texts(css(".spots li")) == ["“Café.” Reads as Ruth"]
  expect tab.texts(css(".suggestion"))
    == ["“Café,” said Tom.", "“Café,” Tom said.", "Tom said, “Café.”"]

  tab.click(css(".suggestion", text: "Tom said, “Café.”"))
  expect tab.value("Manuscript") == "{opening}\nTom said, “Café.”"
  expect tab.is_visible("A reader hears Tom") and tab.is_visible("That’s who a reader hears.")
  expect tab.is_visible("Nowhere. A reader can follow all of it.")
}

test "choosing the same person again takes the declaration back" {
  tab = open_tab("/")
  tab.type("Manuscript", talk)
  tab.click("I meant Tom")
  expect tab.count(css(".quote.is-misread")) == 1
  tab.click("I meant Tom")
  expect tab.count(css(".quote.is-misread")) == 0
}

test "a line that's anonymous on purpose leaves the list, but is still marked as unclear" {
  tab = open_tab("/")
  tab.type("Manuscript", "“Fire!”")
  expect tab.texts(css(".tally")) == ["1 spot, in 1 of 1 line"]
  tab.click("No one in particular")
  expect tab.count(css(".spots li")) == 0 and tab.texts(css(".cue")) == ["Unclear"]
}

test "the card follows the caret" {
  tab = open_tab("/")
  tab.type("Manuscript", "Rain.\n{talk}")
  tab.press("up")
  expect becomes_true(1s, () => tab.is_visible("A reader hears Tom"))
  tab.press("ctrl+home")
  expect becomes_true(1s, () => tab.count(css(".verdict")) == 0)
}

test "an overheard line needs no mending" {
  tab = open_tab("/")
  tab.type("Manuscript", "{opening}\n“No,” she heard him say.")
  tab.click("I meant Tom")
  expect tab.is_visible("That’s who a reader hears.")
  expect tab.count(css(".suggestion")) == 0 and tab.count(css(".spots li")) == 0
}

test "the card says when it couldn't read a tag, and offers one in its place" {
  tab = open_tab("/")
  tab.type("Manuscript", "{opening}\n“No,” the waiter spat.")
  expect tab.texts(css(".verdict > *")) == [
    "“No,”",
    "A reader can’t tell",
    "The page couldn’t read the tag, and nothing else in this paragraph shows who speaks.",
  ]

  tab.click("I meant Tom")
  tab.click(css(".suggestion"))
  expect tab.value("Manuscript") == "{opening}\n“No,” said Tom."
  expect tab.is_visible("That’s who a reader hears.")
}

test "it says the same when it can't tell which of two people does the saying" {
  tab = open_tab("/")
  tab.type("Manuscript", "Ida screamed when Tom spat, “No.”")
  expect tab.texts(css(".verdict > *")) == [
    "“No.”",
    "A reader can’t tell",
    "The page couldn’t read the tag, and nothing else in this paragraph shows who speaks.",
  ]
}

test "a bare number is drawn as a break, and the count starts over there" {
  tab = open_tab("/")
  tab.type("Manuscript", "{opening}\n“C.”\n12\n“D.”")
  expect tab.texts(css(".scene-break")) == ["12"] and tab.is_visible("A reader can’t tell")
}

test "so is a heading with a quoted title, which is unclear but is no spot" {
  tab = open_tab("/")
  tab.type("Manuscript", "{opening}\nChapter Two “The Van”\n“D.”")
  expect tab.texts(css(".scene-break .quote")) == ["“The Van”"]
  expect cues(tab) == "Ruth Tom Unclear Unclear"
  expect tab.texts(css(".tally")) == ["1 spot, in 1 of 4 lines"]
  expect tab.texts(css(".spots .excerpt")) == ["“D.”"]
}

test "a suggestion's button strikes out the words that it takes away" {
  (paragraph, struck, revised) = each(
    ("“C,” Ruth told Tom.", "Ruth told", "“C,” said Tom."),
    (
      "“C,” the rain coming down on the tin roof.",
      "the rain coming down on the tin roof",
      "“C,” said Tom.",
    ),
    (
      "“C,” said Ruth, pouring the wine into Tom’s glass.",
      "Ruth",
      "“C,” said Tom, pouring the wine into Tom’s glass.",
    ),
  )
  tab = open_tab("/")
  tab.type("Manuscript", paragraph)
  tab.click("I meant Tom")
  expect tab.texts(css(".suggestion del")) == [struck]
  tab.click(css(".suggestion"))
  expect tab.value("Manuscript") == revised
}

test "in a long paragraph, it shows only a few words on each side of the change" {
  paragraph = "The last of the guests had gone home to bed. “C,” said Ruth, looking out at the "
    + "roses that her mother had planted."
  tab = open_tab("/")
  tab.type("Manuscript", paragraph)
  tab.click("I meant Tom")
  [shown] = tab.texts(css(".suggestion")) else panic("there's one suggestion")
  expect shown.starts_with("…gone home to bed.") and shown.ends_with("the roses that…")
  tab.click(css(".suggestion"))
  expect tab.value("Manuscript") == paragraph.replace("Ruth", "Tom")
}

import test_tabs { css, open_tab }

with test_tabs

test "each bead is in its speaker's lane, with a ring where a line was meant to be" {
  tab = open_tab("/")
  tab.type("Manuscript", "“Hm.”\n“A,” said Ida.\n“B,” said Ruth.\n“C.”")
  tab.click("I meant Tom")
  expect tab.texts(css(".lanes li")) == ["Ruth", "Tom", "Ida", "Unclear"]

  lanes = tab.bounding_boxes(css(".lanes li"))
  circles = tab.bounding_boxes(css(".bead")) + tab.bounding_boxes(css(".meant"))
  expect circles.map(it => lanes.count(lane => lane.y + lane.height <= it.y)) == [3, 2, 0, 2, 1]
  expect tab.attribute(css(".meant"), "cx") == "87.5%"
}

test "the strip follows the scene, and a bead opens its line" {
  tab = open_tab("/")
  expect tab.is_visible("Scene 1 of 2") and tab.count(css(".bead")) == 16
  tab.click("Next scene")
  expect tab.is_visible("Scene 2 of 2") and tab.count(css(".bead")) == 17
  expect tab.is_disabled("Next scene")
  tab.click(css("#bead-20"))
  expect tab.texts(css("blockquote")) == ["“Guess.”"]
}

test "it goes back to the previous scene's first line, and no further" {
  tab = open_tab("/")
  tab.type("Manuscript", "“A,” said Ruth.\n* * *\n“B,” said Tom.")
  expect tab.is_visible("Scene 2 of 2")
  tab.click("Previous scene")
  expect tab.is_visible("Scene 1 of 2") and tab.is_visible("A reader hears Ruth")
  expect tab.is_disabled("Previous scene")
}

test "a band shows the lines for which each person is there, though they never speak" {
  tab = open_tab("/")
  tab.type(
    "Manuscript",
    "Ida sat.\n“A,” said Ruth.\nIda left. A nurse came in.\n“B,” said Tom.\nHe left.\n“C,” said Ruth.\nIda came back.\n“D,” said Ruth.",
  )
  expect tab.texts(css(".lanes li")) == ["Ruth", "Tom", "Ida", "Someone else"]

  // Each band's lane, first line and count of lines.
  (lanes, beads) = (tab.bounding_boxes(css(".lanes li")), tab.bounding_boxes(css(".bead")))
  bands = tab.bounding_boxes(css(".stay")).map(
    band => (
      lanes.count(lane => lane.y + lane.height <= band.y),
      beads.count(bead => bead.x < band.x),
      beads.count(bead => band.x <= bead.x < band.x + band.width),
    )
  )

  // The "he" who left may be Tom or the nurse.
  expect bands == [(0, 0, 4), (1, 1, 1), (1, 2, 2), (2, 0, 1), (2, 3, 1), (3, 1, 1), (3, 2, 2)]
  expect tab.attribute(css(".is-in_doubt.tint-sky"), "data-tip") == "Tom may have left"
  expect tab.attribute(css(".is-in_doubt.tint-none"), "data-tip") == "Someone else may have left"
}

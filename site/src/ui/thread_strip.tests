import test_tabs { css, open_tab }

with test_tabs

test "each bead is in its speaker's lane, with a ring where a line was meant to be" {
  tab = open_tab("/")
  tab.type("Manuscript", "“Hm.”\n“A,” said Ida.\n“B,” said Ruth.\n“C.”")
  tab.click("I meant Tom")
  expect tab.texts(css(".lanes li")) == ["Ruth", "Tom", "Ida", "Unclear"]

  lanes = tab.bounding_boxes(css(".lanes li"))
  circles = tab.bounding_boxes(css(".bead")) + tab.bounding_boxes(css(".meant"))
  expect circles.map(it => lanes.count(lane => lane.y + lane.height <= it.y)) == [3, 2, 0, 2, 1]
  expect tab.attribute(css(".meant"), "cx") == "87.5%"
}

test "the strip follows the scene, and a bead opens its line" {
  tab = open_tab("/")
  expect tab.is_visible("Scene 1 of 2") and tab.count(css(".bead")) == 16
  tab.click("Next scene")
  expect tab.is_visible("Scene 2 of 2") and tab.count(css(".bead")) == 17
  expect tab.is_disabled("Next scene")
  tab.click(css("#bead-20"))
  expect tab.texts(css("blockquote")) == ["“Guess.”"]
}

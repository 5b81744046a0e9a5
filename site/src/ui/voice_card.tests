import test_tabs { css, open_tab }

with test_tabs

test "selecting a character shows her lines and words, and dims everyone else's" {
  tab = open_tab("/")
  expect tab.texts(css(".cast small")) == ["13 lines", "13 lines", "5 lines"]

  tab.click(css(".member", showing: "Ida"))
  expect tab.texts(css(".figures dd")) == ["5", "35", "1"]
  expect tab.texts(css(".favorites button")) == ["dear ×3", "kettle ×2", "lovely ×2"]
  expect tab.texts(css(".lines li")) == tab.texts(css(".quote:not(.dimmed)"))

  tab.click("lovely ×2")
  expect tab.texts(css(".lines li"))
    == ["“Tuesday, it was. Two lovely men.”", "“Lovely with a bit of butter. Is that the kettle?”"]

  tab.click("Close")
  expect tab.count(css(".dimmed")) == 0
}

test "a misread line is listed under the person who was meant" {
  tab = open_tab("/")
  tab.click(css(".member", showing: "Tom"))
  expect tab.texts(css(".lines li", showing: "Sundays"))
    == ["“You never even rang on Sundays.” Reads as Ruth"]
  tab.click(css(".member", showing: "Ruth"))
  expect tab.count(css(".lines li", showing: "Sundays")) == 0
}

test "the list follows the text, even when the picked word is edited away" {
  tab = open_tab("/")
  tab.click(css(".member", showing: "Ida"))
  tab.click("dear ×3")
  tab.type("Manuscript", "“Tea,” said Ida.")
  expect tab.texts(css(".lines li")) == ["“Tea,”"]
  tab.type("Manuscript", "")
  expect tab.is_visible("Ida has no lines yet.")
}

test "a favorite says how often the others use it" {
  tab = open_tab("/")
  tab.type("Manuscript", "“Tea, tea,” said Ida.\n“No more tea,” said Tom.")
  tab.click(css(".member", showing: "Ida"))
  expect tab.attribute("tea ×2", "data-tip") == "Everyone else says it 1 time"
}

import test_tabs { css, open_tab }

with test_tabs

test "the sample's spots are listed and counted" {
  tab = open_tab("/")
  expect tab.texts(css(".spots li")) == [
    "“Tuesday was the funeral.” Unclear, with 1 line after it",
    "“You never even rang on Sundays.” Reads as Ruth",
    "“No. I suppose it isn’t.” 6 turns with no clue",
    "“Are you awake?” Unclear",
    "“She hated the chapel.” 6 turns with no clue",
  ]
  expect tab.texts(css(".tally")) == ["5 spots, in 6 of 33 lines"]

  tab.click("Attentive")
  tab.reload()
  expect tab.texts(css(".tally")) == ["3 spots, in 4 of 33 lines"]
}

test "a spot opens in the card, and Next goes round from the last to the first" {
  tab = open_tab("/")
  tab.click(css(".entry", showing: "Are you awake?"))
  expect tab.texts(css("blockquote")) == ["“Are you awake?”"]
  tab.click("Next spot")
  expect tab.texts(css("blockquote")) == ["“She hated the chapel.”"]
  tab.press("ctrl+.")
  expect tab.texts(css(".quote.current")) == ["“Tuesday was the funeral.”"]
}

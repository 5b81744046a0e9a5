import test_tabs { css, open_tab, role }

with test_tabs

test "the guide opens and closes" {
  tab = open_tab("/")
  tab.click("How the page reads")
  expect tab.has_text(role(:dialog), "exactly two people")
  expect tab.has_text(role(:dialog), "For a first draft, switch on Quiet")
  tab.click("Done")
  expect tab.count(role(:dialog)) == 0
}

test "on a phone the panels share a drawer, and nothing spills" {
  tab = open_tab("/")
  tab.resize(360, 740)
  tab.click("Spots (5)")
  expect not tab.overflows_horizontally(css("html"))
  tab.click(css(".entry", showing: "Sundays"))
  tab.click(css(".suggestion", showing: "said Tom."))
  expect tab.value("Manuscript").contains("Sundays,” said Tom.") and tab.is_visible("Spots (3)")

  tab.click(role(:tab, "Cast"))
  tab.click(css(".member", showing: "Tom"))
  expect tab.texts(css(".favorites button")) == ["honestly ×3", "probably ×2"]
}

test "clicking and typing at random breaks nothing" {
  set_time_limit(120s)
  open_tab("/").run_random_steps(80)
}

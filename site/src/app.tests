import test_tabs { css, open_tab, role }
import ./page_steps { choose, cues }

with test_tabs

test "the README's example runs as it's shown" {
  passage = """
    “You’re late,” said Ruth.
    “The van broke down,” said Tom.
    “Again?”
    “Tea, anyone?” asked Ida.
    “Yes, please.”
    """
  tab = open_tab("/")
  choose(tab, "New manuscript")
  for (name, pronoun) in [("Ruth", "she"), ("Ida", "she"), ("Tom", "he")] {
    tab.type("New character", name)
    tab.type("New character’s pronoun", pronoun)
    tab.click("Add to the cast")
  }

  tab.paste("Manuscript", passage)
  expect cues(tab) == "Ruth Tom Ruth Ida Unclear"
  expect tab.count(css(".cue .flag")) == 1 and tab.count(css("#passage-4 .cue .flag")) == 1
  expect tab.is_visible("Ruth, Tom and Ida are all talking, so a reader can’t go by turns.")

  tab.click("I meant Tom")
  suggestions = tab.texts(css(".suggestion"))
  expect suggestions.size == 3 and suggestions[0] == "“Yes, please,” said Tom."
  tab.click(css(".suggestion", text: suggestions[0]))
  expect tab.value("Manuscript") == passage.replace("please.”", "please,” said Tom.")
  expect cues(tab) == "Ruth Tom Ruth Ida Tom" and tab.count(css(".cue .flag")) == 0
}

test "the guide opens and closes" {
  tab = open_tab("/")
  tab.click("How the page reads")
  expect tab.has_text(role(:dialog), "exactly two people")
  expect tab.has_text(role(:dialog), "For a first draft, switch on Quiet")
  tab.click("Done")
  expect tab.count(role(:dialog)) == 0
}

test "on a phone the panels share a drawer, and nothing spills" {
  tab = open_tab("/")
  tab.resize(360, 740)
  tab.click("Spots (5)")
  expect not tab.overflows_horizontally(css("html"))
  tab.click(css(".entry", showing: "Sundays"))
  tab.click(css(".suggestion", showing: "said Tom."))
  expect tab.value("Manuscript").contains("Sundays,” said Tom.") and tab.is_visible("Spots (3)")

  tab.click(role(:tab, "Cast"))
  tab.click(css(".member", showing: "Tom"))
  expect tab.texts(css(".favorites button")) == ["honestly ×3", "probably ×2"]
}

test "clicking and typing at random breaks nothing" {
  set_time_limit(120s)
  open_tab("/").run_random_steps(80)
}

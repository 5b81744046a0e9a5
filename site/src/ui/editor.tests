import test_tabs { css, open_tab }
import ../fixtures { opening }
import ../notes/review { Standing }
import ../story/cast { Tint }
import ../story/sample

with test_tabs

const editor_styles: Str = embed "editor.css"
const page_styles: Str = embed "../../style.css"

test "each quotation is tinted for its speaker, or marked as unclear" {
  tab = open_tab("/")
  tab.type("Manuscript", "“A,” said Ruth.\nTom sat. “B.”\n“C.”\n***\n“D.”")
  expect tab.texts(css(".cue")) == ["Ruth", "Tom", "Ruth", "Unclear"]
  expect tab.texts(css(".quote.tint-rose")) == ["“A,”", "“C.”"]
  expect tab.texts(css(".quote.tint-sky")) == ["“B.”"]
  expect tab.texts(css(".quote.fade-1")) == ["“C.”"]
  expect tab.texts(css(".quote.is-unclear")) == ["“D.”"]
}

test "a quotation that runs over a line break is tinted throughout, and obeys its tag" {
  (left, right) = each(("“", "”"), ("\"", "\""))
  verse = "{left}Roses are red,\nviolets are blue,{right}"
  tab = open_tab("/")
  tab.type("Manuscript", "{opening}\n{verse} said Tom.\n“E.”")
  expect tab.texts(css(".quote.tint-sky")).map(shown => shown.replace("\n", " "))
    == ["“B,”", verse.replace("\n", " ")]
  expect tab.texts(css(".quote.tint-rose")) == ["“A,”", "“E.”"]
  expect tab.count(css(".quote")) == 4
}

test "the sample has one of each kind of trouble" {
  tab = open_tab("/")
  expect tab.texts(css(".quote.is-unclear"))
    == ["“Tuesday was the funeral.”", "“It was the only day they had.”", "“Are you awake?”"]
  expect tab.texts(css(".quote.is-misread")) == ["“You never even rang on Sundays.”"]
  expect tab.texts(css(".quote.is-losing_count"))
    == ["“No. I suppose it isn’t.”", "“She hated the chapel.”"]
}

test "the margin flags a paragraph for any of its quotations" {
  tab = open_tab("/")
  tab.type("Manuscript", "{opening} “C,” said Bo.")
  expect tab.texts(css(".cue")) == ["Ruth", "Unclear"]
  expect tab.count(css(".cue .flag")) == 1
}

test "an unclear line keeps its hatching, whatever is meant and whoever is selected" {
  tab = open_tab("/")
  tab.type("Manuscript", "It was a “cure” of sorts. “A,” said Ruth. “B,” said Tom.\n***\n“C.”")
  tab.click("I meant Ruth")
  tab.click(css(".member", showing: "Ruth"))
  expect tab.texts(css(".quote")) == ["“cure”", "“A,”", "“B,”", "“C.”"]
  expect tab.texts(css(".quote.tint-rose")) == ["“A,”"]
  expect tab.texts(css(".quote.tint-none.is-left_open")) == ["“cure”"]
  expect tab.texts(css(".quote.tint-none.is-unclear")) == ["“C.”"]
  expect tab.texts(css(".quote.dimmed")) == ["“cure”", "“B,”"]
}

// A page test sees classes but not colors, so it would miss a class that has lost its style.
test "every flag and tint has a style, and dimming a line doesn't hide its hatching" {
  for standing in Standing.all {
    expect standing == :clear or editor_styles.contains(".quote.is-{standing.name} \{")
  }

  for tint in Tint.all { expect page_styles.contains(".tint-{tint.name} \{") }

  after_dimming = editor_styles.cut_text(".quote.dimmed").1 else ""
  expect after_dimming.contains(
    ".quote.is-unclear, .quote.is-left_open \{ background: var(--hatching)"
  )
}

test "a long manuscript is read to its end, and can be typed in" {
  set_time_limit(120s)
  tab = open_tab("/")
  tab.type("Manuscript", "")
  tab.paste("Manuscript", sample.chapter().text.repeat(100))
  for key in ["\"", "a", "enter"] { tab.press(key) }

  // Each copy has 4 spots in 5 lines. The one misread line and the new line add a spot each.
  expect tab.texts(css(".tally")) == ["402 spots, in 502 of 3,301 lines"]
}

test "a click on a tinted word puts the caret in that word, however the text wraps" {
  tab = open_tab("/")
  tab.resize(each(360, 700, 1280), 4000)
  tab.press_in("Manuscript", "ctrl+end")
  tab.paste("Manuscript", "The office staff waffled. ".repeat(12) + "\"ww\"")

  (field, word) = (tab.bounding_box("Manuscript"), tab.bounding_box(css("#line-33")))
  tab.point_at(
    "Manuscript",
    word.x + word.width / 2.0 - field.x,
    word.y + word.height / 2.0 - field.y,
  )
  tab.pointer_down()
  tab.pointer_up()
  tab.press("o")
  expect tab.value("Manuscript").ends_with("\"wow\"")
}

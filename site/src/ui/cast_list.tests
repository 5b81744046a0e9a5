import test_tabs { css, open_tab, role }
import ../page_steps { cues }

with test_tabs

test "a character who is added gets her lines, and a second of that name is refused" {
  tab = open_tab("/")
  tab.type("Manuscript", "Mabel sat. “No.”")
  expect tab.texts(css(".cue")) == ["Unclear"]
  tab.type("New character", " Mabel ")
  tab.press("enter")
  expect tab.texts(css(".cue")) == ["Mabel"] and tab.value("New character") == ""

  tab.type("New character", "mabel")
  tab.press("enter")
  expect tab.texts(role(:alert)) == ["Mabel is already called “mabel”."]
  expect tab.texts(css(".cast .name")) == ["Ruth", "Tom", "Ida", "Mabel"]
}

test "the strangers in a chapter can be added, or turn out to be someone in the cast" {
  tab = open_tab("/")
  tab.type("Manuscript", "“A,” said his aunt.\n“B,” said Mr. Voss. “C.”\n“D,” I said.")
  expect tab.texts(css(".strangers > button")) == ["Mr. Voss", "his aunt", "I"]

  for (stranger, choice) in [
    ("Mr. Voss", "Add as “he”"), ("his aunt", "This is Ida"), ("I", "This is Ruth"),
  ] {
    tab.click(css(".strangers > button", text: stranger))
    tab.click(choice)
  }

  expect tab.texts(css(".cue")) == ["Ida", "Mr. Voss", "Ruth"]
}

test "six strangers are offered, the busiest first and then in the order that they speak" {
  speakers = ["Ann", "Bob", "Cy", "Di", "Ed", "Flo", "Gus", "Gus"]
  tab = open_tab("/")
  tab.type("Manuscript", speakers.map(name => "“A,” said {name}.").join("\n"))
  expect tab.texts(css(".strangers > button")) == ["Gus", "Ann", "Bob", "Cy", "Di", "Ed"]
}

test "a narrator who isn't in the cast isn't the stranger of a mark, and can be added" {
  tab = open_tab("/")
  tab.type("Manuscript", "“Ready?” I asked.\n“No,” said Tom.\n“Why not?”")
  expect cues(tab) == "Unclear Tom Unclear"
  expect tab.texts(css(".company b")) == ["Someone else (I)", "Tom"]

  tab.type("Someone else in this scene", "There from the start")
  expect tab.texts(css(".company b")) == ["Someone else", "Someone else (I)", "Tom"]

  tab.type("Someone else in this scene", "No mark")
  tab.click(css(".strangers > button", text: "I"))
  tab.click("Add a narrator")
  expect cues(tab) == "Narrator Tom Narrator"
}

test "a character's names and tint can be changed" {
  tab = open_tab("/")
  tab.type("Manuscript", "“No,” said Tommy.")
  tab.click("Edit Tom")
  tab.type("Name", "Thomas")
  tab.click("teal")
  tab.type("Also called", "Tommy")
  tab.click("Save")
  expect tab.texts(css(".cue.tint-teal")) == ["Thomas"]
}

test "an edit that's refused or abandoned changes nothing" {
  tab = open_tab("/")
  tab.click("Edit Tom")
  tab.type("Name", "")
  tab.click("Save")
  expect tab.texts(role(:alert)) == ["A character needs a name."]
  tab.press("escape")
  tab.click("Edit Tom")
  expect tab.value("Name") == "Tom"
}

test "a newcomer doesn't take a removed character's lines or place" {
  tab = open_tab("/")
  tab.click("I meant Ida")
  tab.click(css(".member", showing: "Ida"))
  tab.click("Edit Ida")
  tab.click("Remove")
  tab.type("New character", "Mabel")
  tab.press("enter")
  expect tab.texts(css(".cast li:last-child small")) == ["0 lines"]
  expect tab.count(css(".member[aria-pressed=true]")) == 0
}

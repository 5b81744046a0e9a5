import ../fixtures { tom }
import ./drafts { Draft }

test "a new mark replaces that person's old one, in its own scene alone" {
  var draft = Draft.marked(">“A.”\n<“B.”\n***\n>“C.”")
  expect draft.signs() == "<>" and draft.manuscript.marks.size == 2
  draft.manuscript.mark(0, :character(tom.id), none)
  expect draft.signs() == ".>"
  draft.manuscript.remove_character(tom.id)
  expect draft.manuscript.marks == []
}

test "a mark goes with the part of a split scene where it was made" {
  var draft = Draft.marked("“A.”\n>“B.”\n“C.”")
  expect draft.write("“A.”\n|B.”\n“C.”").signs() == ">"
  expect draft.write("“A.”\n***\n|B.”\n“C.”").signs() == ".>"
  expect draft.write("“A.”\n***\nB.”\n***|\n“C.”").signs() == ".>."
}

test "it stays with its scene when its own line is cut and pasted elsewhere" {
  var draft = Draft.marked("“A.”\n***\n>“B.”\n“C.”")
  expect draft.write("“A.”\n***\n|“C.”", gesture: :cut).signs() == ".>"
  expect draft.write("“B.”\n|“A.”\n***\n“C.”", gesture: :paste).signs() == ".>"
}

test "the earlier of two joined scenes wins, whichever was marked first and whatever else goes" {
  var draft = Draft.marked("“A.”\n“B.”\n***\n<“C.”\n“D.”")
  draft.manuscript.mark(10, :character(tom.id), :from_the_start)
  expect draft.write(each("“A.”\n“B.”\n|“C.”\n“D.”", "“A.”\n|“D.”")).signs() == ">"
  expect draft.write("|“D.”").signs() == ">"
  draft.manuscript.mark(0, :character(tom.id), none)
  expect draft.signs() == "."
}

test "deleting a scene drops its marks, with either break or neither" {
  var draft = Draft.marked("“A.”\n***\n“B.”>\n***\n“C.”")
  _ = draft.write(each("“A.”\n|***\n“C.”", "“A.”\n***\n|“C.”", "“A.”\n***\n|\n***\n“C.”"))
  expect draft.manuscript.marks == []
}

const chapter = "Ruth sat in the car.\n“Ready?”\n>“No.”\n***\nIda slept.\n<“Tea?”\n“Yes.”"

test "marks follow their scenes through a revision that's pasted over everything" {
  (revision, signs) = each(
    ("Snow fell.\n***\nRuth sat.\n\"Ready?\"\n\"No.\"\n***\nIda slept.\n“Tea?”\n“Yes.”", ".><"),
    ("Ida slept.\n“Tea?”\n“Yes.”\n***\nRuth sat in the car.\n“Ready?”\n“No.”", "<>"),
    ("Rain.\nRuth sat in the car.\n“Set?”\n***\nIda slept.\n“Coffee?”\n“No.”", "><"),
    ("Ida slept.\n“Tea?”\n“Yes.”", "<"),
    ("Ruth ran.\n“Stop!”\n***\n“Why?”", ".."),
  )
  var draft = Draft.marked(chapter)
  expect draft.write("{revision}|", gesture: :paste).signs() == signs
  expect draft.dropped.marks == 2 - signs.replace(".", "").size
}

test "a scene that's cut and pasted takes its marks along" {
  var draft = Draft.marked(">“A.”\n***\nRain.\n<“B.”\n***\n“C.”\n")
  expect draft.write("“A.”\n|***\n“C.”\n", gesture: :cut).signs() == ">."
  expect draft.write("“A.”\n***\n“C.”\nSnow.\n|", gesture: :paste).signs() == ">."
  expect draft.write("“A.”\n***\n“C.”\nSnow.\n***\nRain.\n“B.”\n|", gesture: :paste).signs()
    == ">.<"
  expect draft.dropped.marks == 0
}

test "but not for someone who has since been removed or replaced" {
  var draft = Draft.marked(">“A.”")
  _ = draft.write("|", gesture: :cut)
  if each(true, false) {
    draft.manuscript.remove_character(tom.id)
  } else {
    draft.cuttings = draft.cuttings.only_of([1, 3])
  }

  expect draft.write("“A.”|", gesture: :paste).signs() == "."
}

// The model is a list of lines of text, each with the signs that go with it.
data Row { text: Text, signs: Text = "" }
type Edit = add_line(at: u8) | add_break(at: u8) | reword(at: u8) | join(at: u8) | paste_all
type Edits = List<Edit> where it.size <= 12

fn typed(rows: [Row]) -> Text { rows.map(row => "{row.text}\n").join("") }

test "each mark stays where it was made through any run of edits" (edits: Edits) {
  var rows: List<Row> = [
    Row { text: "“A.”" },
    Row { text: "“B.”", signs: ">" },
    Row { text: "***" },
    Row { text: "“C.”", signs: "<" },
  ]
  var draft = Draft.marked("“A.”\n>“B.”\n***\n<“C.”\n")
  for step, change in edits {
    var end = rows.size
    match change {
      :add_line(pick) | :add_break(pick) => {
        end = Int(pick) % (rows.size + 1) + 1
        rows.insert(end - 1, Row {
          text: if change is :add_line(_) { "“New {step}.”" } else { "***" },
        })
      }
      :reword(pick) => {
        end = Int(pick) % rows.size + 1
        if rows[end - 1].text != "***" { rows[end - 1].text = "Step {step}." }
      }
      :join(pick) => {
        end = Int(pick) % rows.size
        if rows[end].text == "***" { _ = rows.remove(end) }
      }
      :paste_all => {
        rows.insert(0, Row { text: "Draft {step}." })
        end = rows.size
      }
    }

    above = typed(rows[..end])
    written = if change is :reword(_) { "{above.trim_suffix("\n")}|\n" } else { "{above}|" }
    var expected = List<Text>()
    for row in rows {
      if row.text == "***" or expected.is_empty() { expected.push("") }
      expected[expected.size - 1].add(row.signs)
    }

    expect draft.write(written + typed(rows[end..])).signs()
      == expected.map(signs => "{"{signs}."[..1]}").join("")
  }
}

fn jumbled(picks: [u8]) -> Text {
  pieces = ["\n", "\n", " ", "***", "“No.”", "“", "é", "Rain.", "\n# Two\n"]
  picks.map(pick => pieces[Int(pick) % pieces.size]).join("")
}

test "after any paste a mark is in the text, or is counted as dropped" (
  above: List<u8>,
  replaced: List<u8>,
  pasted: List<u8>,
  below: List<u8>,
) {
  var draft = Draft.marked("{jumbled(above)}\n>Hail.\n{jumbled(replaced)}{jumbled(below)}")
  signs = draft.write("{jumbled(above)}{jumbled(pasted)}|{jumbled(below)}", gesture: :paste).signs()
  expect signs.replace(".", "").size + draft.dropped.marks == 1
  expect draft.manuscript.marks.all(mark => 0 <= mark.at < draft.manuscript.text.size)
}

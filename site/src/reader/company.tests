import ../fixtures { Beat, first_name, story_of }
import ./helpers { heard }

fn shown(person: Attendee) -> Text {
  name = match person.voice {
    :member(id) => first_name(id)
    :stranger(description) => "<{description}>"
  }

  match person.whereabouts {
    :there => name
    :may_have_left(_) => "{name}?"
    :left(_) => "-{name}"
  }
}

// Who's there at each line.
fn companies(text: Str) -> List<Text> {
  heard(text).lines.map(line => line.company.map(shown).join(" "))
}

// Who's there at a line that follows some narration. A minus is for one who has left.
fn after(narration: Str) -> Text {
  companies("{narration}\nIt was a “cure” of sorts.").last() else panic("there's a line")
}

const three = "Ruth, Tom and Ida sat at breakfast.\n"

test "someone is there once they're named, called or given a line, until the scene ends" {
  text = "It rained. Ruth sat.\n“Where’s Ida?”\n“Well, Tom?”\n“Here,” said Ida.\n* * *\n“Hello?”"
  expect companies(text) == ["Ruth", "Ruth Tom", "Ruth Tom Ida", ""]
  expect heard(text).lines[2].company.map(person => person.cause)
    == [:narration("Ruth sat."), :call(1), :speech(2)]
}

test "a name in a heading or an answer puts nobody there" {
  expect companies("# Tom\n“Who?” asked Ida.\n“Tom,” said Ruth.") == ["Ida", "Ida Ruth"]
}

test "a later call in the paragraph doesn't reach back" {
  expect companies("“No,” said Ruth. “Come in, Tom.”") == ["Ruth", "Ruth Tom"]
}

test "one stranger counts once, and two count twice" {
  expect companies("A tall man came in. The man sat.\n“Tea,” said the man.") == ["<the man>"]
  expect companies("“Why?” the man in the hat asked.\n“No.”")[1] == "<the man in the hat>"
  expect companies("The doctor and the nurse sat.\n“No,” said Ruth.")
    == ["<the doctor> <the nurse> Ruth"]
  expect companies("The man sat. Another man stood.\n“No,” said Ruth.")
    == ["<the man> <another man> Ruth"]
  expect companies("“A,” said the man.\n“B,” said the tall man.")[1] == "<the man> <the tall man>"
}

test "a later arrival changes no earlier line" (beats: List<Beat>) {
  story = story_of(beats)
  earlier = heard(story).lines
  expect heard("{story}\nIda came in with the doctor.\n“Well, Tom?”").lines[..earlier.size]
    == earlier
}

test "whoever leaves by name is gone, and a pronoun leaves it in doubt" {
  exit = each(
    "Ida left the room.",
    "Ida rose. She went out.",
    "Ruth sat, and Ida rose and left.",
    "After Ida left, Tom sat.",
    "A minute later Ida left.",
    "Ida said nothing and left.",
    "Ida came back and went out again.",
  )
  expect after(three + exit) == "Ruth Tom -Ida"
  expect after("{three}Tom and Ida left.") == "Ruth -Tom -Ida"
  expect after("{three}She left.") == "Ruth? Tom Ida?"
  expect after("{three}If Ida left, Tom would sit.") == "Ruth Tom Ida?"
  expect after("{three}A waiter came over. The waiter got up and left.")
    == "Ruth Tom Ida -<a waiter>"
  expect after("{three}A waiter came over.\nHe left.") == "Ruth Tom? Ida <a waiter>?"
  expect after("{three}Ida left the house with Tom.") == "Ruth -Tom -Ida"
  expect after("Ruth sat with Mr. Voss. Voss left.") == "Ruth <Mr. Voss>?"
  expect after("{three}The light went out.") == "Ruth Tom Ida"
}

test "they're back once it's said, or a tag or an action gives them a line" {
  entrance = each(
    "Ida came back.",
    "She came back.",
    "Soon Ida was back.",
    "Ida knocked, came back in, and sat.",
    "A minute later Ida returned with the tea.",
    "The door opened and Ida came in.",
    "“Tea,” said Ida.",
    "Ida put her head in. “Tea?”",
  )
  expect after("{three}Ida left.\n“Well,” said Tom.\n{entrance}") == "Ruth Tom Ida"
  expect after("{three}Tom and Ida left.\nThey came back.") == "Ruth Tom Ida"
  expect after("{three}She went out and came back.") == "Ruth Tom Ida"
}

test "nothing less brings them back" {
  text = each(
    "Ruth stared after Ida.",
    "“Wait, Ida!” said Ruth.",
    "Ida never came back.",
    "Ruth wondered when Ida came back.",
    "If Ida came back, Tom would go.",
    "Tom went out and came back.",
    "Ruth and Tom walked out. They came back.",
  )
  expect after("{three}Ida left.\n{text}") == "Ruth Tom -Ida"
  expect after("{three}Ida left, and Tom rose and came back.") == "Ruth Tom -Ida"
}

test "if all who are there leave together, nobody has left" {
  exit = each("Ruth, Tom and Ida walked out.", "They left the house.", "They all left together.")
  expect after(three + exit) == "Ruth Tom Ida"
  expect after("Ruth walked out with Tom.") == "Ruth Tom"
  expect after("I sat with Ruth. We left the house.") == "Nick Ruth"
  expect after("Ruth and the doctor walked out.") == "Ruth <the doctor>"
}

test "it takes all of them, and at least two" {
  expect after("Ruth sat. They left.") == "Ruth?"
  expect after("{three}{each("Everyone left.", "They both left.")}") == "Ruth? Tom? Ida?"
  expect after("{three}Tom and Ida stood. They left.") == "Ruth? -Tom -Ida"
  expect after("I sat with Ruth and Tom. They left.") == "Nick? Ruth? Tom?"
}

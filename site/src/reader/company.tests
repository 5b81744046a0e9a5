import ../fixtures { Beat, first_name, players, story_of }
import ./reading { Line, Reading }

fn lines_in(text: Str) -> List<Line> { Reading(text, players).lines }

fn shown(person: Attendee) -> Text {
  match person.voice {
    :member(id) => first_name(id)
    :stranger(name) => "<{name}>"
  }
}

// Who's there at each line.
fn companies(text: Str) -> List<Text> {
  lines_in(text).map(line => line.company.map(shown).join(" "))
}

test "someone is there once they're named, called or given a line, until the scene ends" {
  text = "It rained. Ruth sat.\n“Where’s Ida?”\n“Well, Tom?”\n“Here,” said Ida.\n* * *\n“Hello?”"
  expect companies(text) == ["Ruth", "Ruth Tom", "Ruth Tom Ida", ""]
  expect lines_in(text)[2].company.map(person => person.cause)
    == [:narration("Ruth sat."), :call(1), :speech(2)]
}

test "a name in a heading or an answer puts nobody there" {
  expect companies("# Tom\n“Who?” asked Ida.\n“Tom,” said Ruth.") == ["Ida", "Ida Ruth"]
}

test "a later call in the paragraph doesn't reach back" {
  expect companies("“No,” said Ruth. “Come in, Tom.”") == ["Ruth", "Ruth Tom"]
}

test "one stranger counts once, and two count twice" {
  expect companies("A tall man came in. The man sat.\n“Tea,” said the man.") == ["<a tall man>"]
  expect companies("“Why?” the man in the hat asked.\n“No.”")[1] == "<the man in the hat>"
  expect companies("The doctor and the nurse sat.\n“No,” said Ruth.")
    == ["<the doctor> <the nurse> Ruth"]
}

test "a later arrival changes no earlier line" (beats: List<Beat>) {
  story = story_of(beats)
  earlier = lines_in(story)
  expect lines_in("{story}\nIda came in with the doctor.\n“Well, Tom?”")[..earlier.size] == earlier
}

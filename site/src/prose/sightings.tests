import ../fixtures { describe, players }
import ./names { Names }
import ./tokens { tokenize_all }

fn seen_in(text: Str) -> Text {
  known = Names(players)
  words = known.recognize(tokenize_all(text))
  people_seen(Sentence { tokens: words, paragraph: text, names: known })
    .map(person => describe(person.subject))
    .join(" ")
}

test "a name puts someone there, wherever it stands" {
  text = each(
    "Ruth and Tom sat in the car.",
    "Ruth found Tom in the shed.",
    "Ruth took Tom’s hand.",
    "Ruth sat with her brother Tom.",
    "Ruth sat with her brother, Tom.",
    "Ruth sat with Tom, her brother.",
    "Ruth spoke in front of Tom.",
    "Ruth poured tea for Tom.",
  )
  expect seen_in(text) == "Ruth Tom"
}

test "“I”, “me” and “we” name the narrator" {
  expect seen_in(each("I sat.", "It hit me.", "We sat.", "I’d been asleep.")) == "Nick"
  expect seen_in("My coat was wet.") == ""
}

test "an owner isn't there, and nor is anyone who's only in mind" {
  deed = each(
    "sat in <X>’s car",
    "sat in <X> and Ida’s kitchen",
    "discussed <X>",
    "thought of <X>",
    "was thinking about Ida and <X>",
    "remembered <X>",
    "remembered when <X> came",
    "remembered dancing with <X>",
    "missed <X>",
    "waited for <X>",
    "waited by the door for <X> to come back",
    "talked about <X>",
    "spoke of <X>",
    "wondered if <X> knew",
    "read about <X>",
  )
  for who in ["Tom", "the doctor", "Mr. Voss", "her brother Tom"] {
    expect seen_in("Ruth {deed.replace("<X>", who)}.") == "Ruth"
  }
}

expect seen_in("Tom was sorely missed.") == ""
expect seen_in("Ruth was missing Tom.") == "Ruth"

test "a thought doesn't hide the rest of its sentence" {
  text = each(
    "Ruth thought of Ida, and Tom drove.",
    "Ruth thought of Ida as Tom drove.",
    "Ruth thought for a moment, looking at Tom.",
    "Ruth missed Ida and turned to Tom.",
    "Thinking of Ida, Ruth and Tom sat.",
    "Ruth waited with Tom for Ida.",
    "Ruth waited for the bus with Tom.",
    "Ruth talked to Tom about Ida.",
  )
  expect seen_in(text) == "Ruth Tom"
}

test "a stranger counts in the same way" {
  who = each("the doctor", "a tall man", "Mr. Voss", "Voss", "Tom’s mother", "two men")
  expect seen_in("Ruth sat with {who}.") == "Ruth <{who}>"
}

test "a thing, a place or a comparison is no stranger" {
  text = each(
    "Ruth sat in the passenger seat.",
    "Ruth drove to London.",
    "Ruth was a nurse.",
    "Ruth wept like a child.",
    "Both smiled at Ruth.",
    "The dog bit Ruth.",
  )
  expect seen_in(text) == "Ruth"
}

// A line that follows a sentence about someone outside the cast.
import ../fixtures { Beat, story_of, tom }
import ./helpers { heard, on_ruths_turn, picked }

const outsiders = [
  "The waiter", "A tall man", "The young night nurse", "Her mother", "Tom’s sister", "Mr. Voss",
  "Two men", "Someone", "The man in the hat", "The doctor’s wife", "At last the porter",
  "The door opened and a girl", "When Tom sat down, the doctor", "One of the guards",
]

const outsiders_deeds = ["came over", "smiled", "brought Tom a cup", "was waiting", "left the key"]

const lines_without_name = [
  "“Coffee?”", "“Coffee?” he asked.", "“Coffee?” she asked.", "He said, “Coffee?”",
  "“Coffee?” He waited.", "“Coffee,” he said, “or tea?”", "“Well.” “Coffee?” he asked.",
  "“Well.\n“Coffee?” he asked.",
]

test "a line is unclear after a sentence about a stranger" {
  expect heard("Ruth sat alone. The waiter came over. “Coffee?” he asked.").speakers() == "?"
  expect on_ruths_turn("The waiter came over. “Coffee?”").speakers() == "?"
  expect on_ruths_turn("The waiter smiled.\n“Coffee?” he asked.").speakers() == "?"
}

test "it isn't after a thing, a later sentence or the stranger's exit" {
  text = each(
    "The door opened. “Coffee?” he asked.",
    "The waiter came over. Tom looked up. “Coffee,” he said.",
  )
  expect heard(text).speakers() == "Tom" and on_ruths_turn(text).speakers() == "Tom"
  expect on_ruths_turn("The waiter left.\n“C.”").speakers() == "Ruth"
}

test "a stranger is found after the time, before an aside or under a participle, and not as an object" {
  sentence = each(
    "A moment later the waiter came over.",
    "Then the waiter, a thin man, came over.",
    "The tall bearded man sat down.",
  )
  expect on_ruths_turn("{sentence} “C,” he said.").speakers() == "?"
  expect on_ruths_turn("The dog bit the man. “C,” he said.").speakers() == "Tom"
}

test "whoever the stranger is, nobody in the cast is guessed to speak next" (
  beats: List<Beat>,
  who: u8,
  deed: u8,
) {
  story = "{story_of(beats)}\n"
  sentence = "{picked([who], outsiders)} {picked([deed], outsiders_deeds)}."
  earlier = heard(story).verdicts().size
  for joint in [" ", "\n\n"] {
    for line in lines_without_name {
      found = heard("{story}{sentence}{joint}{line}").verdicts()
      expect found[earlier..].all(verdict => verdict is :unclear(_))
    }
  }
}

test "a name in one of the paragraph's tags, or in an action after the line, still settles it" {
  text = each(
    "<S> “Tea,” said Tom.",
    "<S> “Tea.” “Black,” said Tom.",
    "<S> “Tea,” he said. “Black,” Tom added.",
    "“Well,” said Tom. <S> “Tea.”",
    "“Well,” said Tom. <S> “Tea,” he said.",
    "“Well.” <S> “Tea.” “Black,” said Tom.",
    "<S> “Tea.” Tom held out his cup.",
    "<S>\n“Tea,” he said. Tom held out his cup.",
    "<S>\n“Tea.\n“Black,” said Tom.",
    "<S> Tom spat, “Tea.”",
  ).replace("<S>", each("The waiter came over.", "The waiter smiled."))
  expect on_ruths_turn(text).verdicts().all(verdict => verdict.speaker() == tom.id)
}

test "a name that doesn't suit the line settles nothing, and nor does an earlier action" {
  text = each(
    "The waiter came over. “Tea?” he asked. Ruth nodded.",
    "The waiter came over. “Tea, Tom?” Tom nodded.",
    "The waiter came over. “Tea?” Tom said nothing.",
    "Tom sat. The waiter came over. “Tea?” He smiled.",
    "Tom sat. “Well.” The waiter came over. “Tea?”",
    "“Well,” said Ruth. The waiter came over. “Tea?” he asked.",
    "“Well,” said Ruth. The waiter came over.\n“Tea?”",
    "The waiter brought the “special” over.\n“Tea?”",
    "The waiter spat, “Tea?”",
  )
  expect on_ruths_turn(text).verdicts().last() is some(:unclear(_))
}

test "a stranger who isn't the subject of the sentence just before casts no doubt" {
  text = each(
    "The waiter’s tray fell.",
    "Tom called the waiter.",
    "Her brother Tom came in.",
    "The waiter came over. It was late.",
    "The waiter came over and went out.",
    "The waiter came over.\n* * *",
  )
  expect on_ruths_turn("{text}\n“Tea,” he said.").speakers() == "Tom"
  expect heard("“A,” said Ruth.\n“B,” said the waiter.\n“C.”").speakers() == "Ruth ? Ruth"
}

test "the stranger is counted as talking, unless the line may as well be someone else's" {
  expect on_ruths_turn("The waiter came over. “Tea?”\n“Yes,” said Ruth.\n“Milk?”").speakers()
    == "? Ruth ?"
  expect heard("“A,” said Ruth.\nThe waiter came over.\n“Tea,” she said.\n“At once.”").speakers()
    == "Ruth ? ?"
}

test "a stranger's action is a paragraph's own, and an unlisted name may be a second subject" {
  expect on_ruths_turn("The waiter came over. “Long ago.\n“Then,” said Ida.").speakers() == "? Ida"
  expect on_ruths_turn("Ruth looked up, and Voss spat, “No.”").verdicts() == [:unclear(:unread_tag)]
}

// Turn-taking, between two who are talking or two who are alone.
import ../fixtures { exchange, opening, ruth, story_of, tom }
import ./helpers { heard, on_ruths_turn }

const in_the_car = "Ruth and Tom sat in the car."

test "counted turns add up until a clue names someone" {
  text = story_of([:tagged(1), :tagged(2), :bare, :bare, :tagged(1), :bare])
  expect heard(text).lines.map(line => line.counted_turns) == [0, 0, 1, 2, 0, 1]
}

test "an action after a speech doesn't lead into the next" {
  expect heard("“Hi,” said Tom.\n“No,” said Ruth. She sat.\n“Why?”").speakers() == "Tom Ruth Tom"
}

test "a quoted phrase takes no turn" {
  expect heard("“No,” said Tom. It was a “cure” of sorts. “Never.”").speakers() == "Tom ? Tom"
  expect heard(story_of([:tagged(1), :tagged(2), :phrase, :bare])).speakers() == "Ruth Tom ? Ruth"
}

test "a quoted phrase isn't speech, though a verb of speech is beside it" {
  narration = each("Ida asked about the so-called “cure.”", "The “cure” promised Ida nothing.")
  expect on_ruths_turn("{narration}\n“C.”").verdicts().map(verdict => verdict.speaker())
    == [none, some(ruth.id)]
}

test "a third speaker stops turn-taking, though their tag can't be read or is for several" {
  third = each("“No,” the waiter spat.", "“No,” said Ida and Nick.")
  expect on_ruths_turn("{third}\n“D,” said Ruth.\n“E.”").verdicts()[2] is :unclear(_)
}

test "an unclear “she said” stops turn-taking only if it fits neither of the two" {
  expect heard("“A,” said Tom.\n“B,” I said.\n“C,” she said.\n“D,” said Tom.\n“E.”").speakers()
    == "Tom Nick ? Tom ?"
  expect heard("“A,” she said.\n“B,” said Tom.\n“C,” said Ruth.\n“D.”").speakers()
    == "? Tom Ruth Tom"
}

test "two who are alone take turns from the first reply" {
  narration = each(
    in_the_car,
    "Ruth found Tom in the shed.",
    "Ruth and Tom sat in the car. Ruth thought of Ida.",
    "Ruth, Tom and Ida sat at breakfast. Ida left the room.",
    "Everyone left. Ruth and Tom sat on the stairs.",
  )
  expect heard("{narration}\n{exchange}").speakers() == "Ruth Tom Ruth Tom"
  expect heard("I sat beside Ruth.\n{exchange}").speakers() == "Ruth Nick Ruth Nick"
}

test "that reply is a counted turn" {
  lines = heard("{in_the_car}\n{exchange}").lines
  expect lines.map(line => line.counted_turns) == [0, 1, 2, 3]
  expect lines[1].verdict == :heard(tom.id, :two_alone(:member(ruth.id)))
}

test "it takes exactly two" {
  narration = each(
    "Ruth thought of Tom.",
    "Ruth sat in Tom’s car.",
    "Ruth, Tom and Ida sat in the car.",
    "Ruth and Tom sat with the doctor.",
    "Ruth and Tom sat in the car.\n* * *",
    "Ruth sat with the children.",
    "Ruth sat with the doctor and the nurse.",
    "Ruth, Tom and Ida sat in the car.\nShe left.",
  )
  expect heard("{narration}\n{exchange}").speakers() == "Ruth ? ? ?"
  expect heard("{in_the_car}\n“Ready?” Ruth asked.\n“Are we, Ida?”").speakers() == "Ruth ?"
}

test "two who have both spoken take turns in front of a silent third" {
  expect heard("Ida sat by the fire.\n{opening}\n“C.”").speakers() == "Ruth Tom Ruth"
}

test "the turns of two alone settle their pronouns, and begin with whoever is first heard" {
  dishes = """
    Ida and Ruth did the dishes.
    “Well?” Ida asked.
    “Tom won’t sign.”
    “Ask again.” She put a glass away.
    “I can’t,” she said.
    """
  expect heard(dishes).speakers() == "Ida Ruth Ida Ruth"
  expect heard("{in_the_car}\n“Ready?”\n“No,” said Tom.\n“Why not?”").speakers() == "? Tom Ruth"
}

test "whatever else stops turn-taking stops theirs" {
  second = each("“No,” came the reply.", "“No,” they said.", "He left.\n“No.”", "“No, Tom.”")
  expect heard("{in_the_car}\n“Ready?” Ruth asked.\n{second}").speakers() == "Ruth ?"
  expect heard("{in_the_car}\n“Ready?” Ruth asked.\n“No,” came the reply.\n“Why not?”").speakers()
    == "Ruth ? ?"
}

test "one of the two may be a stranger, who stays one person under another name" {
  visit = "Ruth sat with a doctor.\n“Ready?” Ruth asked."
  expect heard("{visit}\n“No.”\n“Why?”\n“Wait,” said the doctor.\n“Oh.”").speakers()
    == "Ruth ? Ruth ? Ruth"
  expect heard("{visit}\n“No,” he said.").verdicts()[1] == :unclear(:stranger("a doctor"))
  expect heard("{visit}\n“Well?” she said.").speakers() == "Ruth Ruth"
  expect heard("It was Ida’s room. {visit}\n“Well?” she said.").verdicts()[1] == :unclear(:pronoun)
}

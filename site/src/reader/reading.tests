import unicode
import ../fixtures { Beat, exchange, ida, opening, players, ruth, story_of, tom }
import ./helpers { heard, on_ruths_turn, picked }

test "a conversation is followed through its tags, actions, names and turns" {
  text = """
    Ruth put down the kettle.

    “Where were you, Tom?”

    “Out.”

    “Out where?”

    Tom said nothing.

    “I waited.”

    Ida came in. “Tea?”

    “Please.”
    """
  expect heard(text).speakers() == "Ruth Tom Ruth Ruth Ida ?"
}

test "a quoted phrase takes no turn" {
  expect heard("“No,” said Tom. It was a “cure” of sorts. “Never.”").speakers() == "Tom ? Tom"
  expect heard(story_of([:tagged(1), :tagged(2), :phrase, :bare])).speakers() == "Ruth Tom ? Ruth"
}

test "an action after a speech doesn't lead into the next" {
  expect heard("“Hi,” said Tom.\n“No,” said Ruth. She sat.\n“Why?”").speakers() == "Tom Ruth Tom"
}

test "turn-taking starts over at a scene break" {
  expect heard("{opening}\n“C.”\n* * *\n“D.”\n“E.”").speakers() == "Ruth Tom Ruth ? ?"
}

test "a scene reads the same whatever came before it" (first: List<Beat>, second: List<Beat>) {
  (one, other) = (story_of(first), story_of(second))
  expect heard("{one}\n* * *\n{other}").verdicts()
    == heard(one).verdicts() + heard(other).verdicts()
}

test "the passages of any text cover all of it" (text: Text) {
  expect Reading(text, players).passages.map(passage => passage.span.cut_from(text)).join("\n")
    == text
}

test "counted turns add up until a clue names someone" {
  text = story_of([:tagged(1), :tagged(2), :bare, :bare, :tagged(1), :bare])
  expect heard(text).lines.map(line => line.counted_turns) == [0, 0, 1, 2, 0, 1]
}

test "the caret is near a quotation of its own paragraph, or none" {
  reading = Reading("So: \"A.\" x \"B.\"\nRain.", players)
  expect [0, 9, 11, 15, 16, 99].map(at => reading.line_near(at) else -1) == [0, 0, 1, 1, -1, -1]
}

test "narration belongs to the scene on its own side of a break" {
  reading = Reading("\"A.\"\nRain.\n***\nSnow.\n\"B.\"", players)
  expect [6, 16].map(at => reading.scene_near(at) else -1) == [0, 1]
  expect Reading("Rain.", players).scene_near(0) is none
}

test "turn-taking doesn't run on into a numbered chapter" {
  heading = each(
    "12",
    "XII.",
    "TWO",
    "Twenty-One",
    "Chapter 2: Who Goes There?",
    "Chapter 2. The Van.",
    "*\t*\t*",
  )
  expect on_ruths_turn("“C.”\n{heading}\n“D.”").verdicts().map(verdict => verdict.speaker())
    == [some(ruth.id), none]
}

test "it does run on past a sentence that looks like a heading" {
  sentence = each("Two.", "I", "Part of her knew.", "Chapter 2 had bored her.")
  expect on_ruths_turn("“C.”\n{sentence}\n“D.”", cast: [ruth, tom, ida]).verdicts()[1].speaker()
    == tom.id
}

test "a name in a chapter's title doesn't lead into its first line" {
  expect heard("# Ruth\n“A.”").verdicts() == [:unclear(:no_one_yet)]
}

test "the count of turns starts over at a break, and a scene with no dialogue has no number" {
  text = "{opening}\n“C.”\n***\nRain.\n***\n“D.” It was late. “E,” said Ruth."
  expect heard(text).lines[2..].map(line => (line.scene, line.counted_turns))
    == [(0, 1), (1, 0), (1, 0)]
}

test "a third speaker stops turn-taking, though their tag can't be read or is for several" {
  third = each("“No,” the waiter spat.", "“No,” said Ida and Nick.")
  expect on_ruths_turn("{third}\n“D,” said Ruth.\n“E.”").verdicts()[2] is :unclear(_)
}

test "a quoted phrase isn't speech, though a verb of speech is beside it" {
  narration = each("Ida asked about the so-called “cure.”", "The “cure” promised Ida nothing.")
  expect on_ruths_turn("{narration}\n“C.”").verdicts().map(verdict => verdict.speaker())
    == [none, some(ruth.id)]
}

test "an unclear “she said” stops turn-taking only if it fits neither of the two" {
  expect heard("“A,” said Tom.\n“B,” I said.\n“C,” she said.\n“D,” said Tom.\n“E.”").speakers()
    == "Tom Nick ? Tom ?"
  expect heard("“A,” she said.\n“B,” said Tom.\n“C,” said Ruth.\n“D.”").speakers()
    == "? Tom Ruth Tom"
}

const in_the_car = "Ruth and Tom sat in the car."

test "two who are alone take turns from the first reply" {
  narration = each(
    in_the_car,
    "Ruth found Tom in the shed.",
    "Ruth and Tom sat in the car. Ruth thought of Ida.",
    "Ruth, Tom and Ida sat at breakfast. Ida left the room.",
    "Everyone left. Ruth and Tom sat on the stairs.",
  )
  expect heard("{narration}\n{exchange}").speakers() == "Ruth Tom Ruth Tom"
  expect heard("I sat beside Ruth.\n{exchange}").speakers() == "Ruth Nick Ruth Nick"
}

test "that reply is a counted turn" {
  lines = heard("{in_the_car}\n{exchange}").lines
  expect lines.map(line => line.counted_turns) == [0, 1, 2, 3]
  expect lines[1].verdict == :heard(tom.id, :two_alone(:member(ruth.id)))
}

test "it takes exactly two" {
  narration = each(
    "Ruth thought of Tom.",
    "Ruth sat in Tom’s car.",
    "Ruth, Tom and Ida sat in the car.",
    "Ruth and Tom sat with the doctor.",
    "Ruth and Tom sat in the car.\n* * *",
    "Ruth sat with the children.",
    "Ruth sat with the doctor and the nurse.",
    "Ruth, Tom and Ida sat in the car.\nShe left.",
  )
  expect heard("{narration}\n{exchange}").speakers() == "Ruth ? ? ?"
  expect heard("{in_the_car}\n“Ready?” Ruth asked.\n“Are we, Ida?”").speakers() == "Ruth ?"
}

test "two who have both spoken take turns in front of a silent third" {
  expect heard("Ida sat by the fire.\n{opening}\n“C.”").speakers() == "Ruth Tom Ruth"
}

test "the turns of two alone settle their pronouns, and begin with whoever is first heard" {
  dishes = """
    Ida and Ruth did the dishes.
    “Well?” Ida asked.
    “Tom won’t sign.”
    “Ask again.” She put a glass away.
    “I can’t,” she said.
    """
  expect heard(dishes).speakers() == "Ida Ruth Ida Ruth"
  expect heard("{in_the_car}\n“Ready?”\n“No,” said Tom.\n“Why not?”").speakers() == "? Tom Ruth"
}

test "whatever else stops turn-taking stops theirs" {
  second = each("“No,” came the reply.", "“No,” they said.", "He left.\n“No.”", "“No, Tom.”")
  expect heard("{in_the_car}\n“Ready?” Ruth asked.\n{second}").speakers() == "Ruth ?"
  expect heard("{in_the_car}\n“Ready?” Ruth asked.\n“No,” came the reply.\n“Why not?”").speakers()
    == "Ruth ? ?"
}

test "one of the two may be a stranger, who stays one person under another name" {
  visit = "Ruth sat with a doctor.\n“Ready?” Ruth asked."
  expect heard("{visit}\n“No.”\n“Why?”\n“Wait,” said the doctor.\n“Oh.”").speakers()
    == "Ruth ? Ruth ? Ruth"
  expect heard("{visit}\n“No,” he said.").verdicts()[1] == :unclear(:stranger("a doctor"))
  expect heard("{visit}\n“Well?” she said.").speakers() == "Ruth Ruth"
  expect heard("It was Ida’s room. {visit}\n“Well?” she said.").verdicts()[1] == :unclear(:pronoun)
}

test "turn-taking doesn't run on over a line of symbols, or a heading that's dressed up" {
  line = each(
    "**Chapter 2**",
    "_Chapter 2_",
    "**II**",
    `\* \* \*`,
    "★ ★ ★",
    "● ● ●",
    "♦",
    "❖",
    "<<<>>>",
    "Chapter Two “The Van”",
    "Chapter\u{a0}2",
  )
  expect on_ruths_turn("{line}\n“D.”").verdicts().last() == :unclear(:no_one_yet)
}

test "it does run on over narration in italics, and over a pause" {
  expect on_ruths_turn("{each("_Rain fell._", "…", "?!")}\n“D.”").speakers() == "Ruth"
}

test "a quotation that runs over line breaks is one speech, and takes one turn" {
  (left, right) = each(("“", "”"), ("\"", "\""), ("‘", "’"), ("'", "'"), ("«", "»"))
  verse = "Roses are red,\nviolets are blue"
  expect on_ruths_turn("{left}{verse},{right} said Tom.\n“E.”").script()
    == ["Tom: {verse},", "Ruth: E."]
  expect on_ruths_turn("{left}{verse},\nand so are you,{right} said Ida.\n“E.”").script()
    == ["Ida: {verse},\nand so are you,", "?: E."]
  expect on_ruths_turn("{left}{verse}.{right}\n“E.”").script() == ["Ruth: {verse}.", "Tom: E."]
}

test "it stops at its line's end if an opening mark, a blank line or a scene break comes next" {
  (left, right) = each(("“", "”"), ("\"", "\""), ("‘", "’"), ("'", "'"), ("«", "»"))
  expect on_ruths_turn("{left}It was long ago.\nRain fell.\n{left}D,{right} said Ida.").script()
    == ["Ruth: It was long ago.", "Ida: D,"]
  expect on_ruths_turn("{left}It was long ago.\n{left}Then it ended,{right} said Ida.").script()
    == ["Ida: It was long ago.", "Ida: Then it ended,"]
  for gap in ["* * *", "", " \u{a0}", "**Chapter 2**"] {
    expect on_ruths_turn("{left}Roses are red,\n{gap}\nviolets are blue,{right} said Tom.")
        .script()[0]
      == "Ruth: Roses are red,"
  }
}

const speeches_to_wrap = [
  "“I don’t know, Tom, where the boys’ coats are,” said Ida. “Ask at the inn.”",
  "\"Well, he said 'go home' to me.\" Tom sat. \"So I went, Ruth.\"",
  "Ruth said, ‘The boys’ coats aren’t here, and I’m goin’ to get ’em.’",
  "'Don't get 'em, he says, \"or else\" he says,' Tom went on.",
  "«Non, pas du tout», said Ida, «not at all.»",
  "“Wait for me—“ said Tom.",
]

test "line breaks inside quotations change nothing that a reader hears or sees, in any story" (
  above: List<Beat>,
  pick: u8,
  below: List<Beat>,
  wraps: List<Bool>,
) {
  text = "{story_of(above)}\n{picked([pick], speeches_to_wrap)}\n{story_of(below)}"
  plain = heard(text).lines
  var wrapped = "", spaces = 0
  for (at, char) in unicode.char_indices(text) {
    is_inside = plain.any(line => line.span.has(at) and not line.words.ends_with("May."))
    is_wrapped = char == ' ' and is_inside and (wraps.get(spaces) else true)
    wrapped.push_char(if is_wrapped { '\n' } else { char })
    if char == ' ' and is_inside { spaces += 1 }
  }

  expect heard(wrapped).lines.map(line => (line.span, line.verdict, line.counted_turns))
    == plain.map(line => (line.span, line.verdict, line.counted_turns))
}

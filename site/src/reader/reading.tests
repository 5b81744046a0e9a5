import unicode
import ../fixtures { Beat, exchange, ida, opening, players, ruth, story_of, tom }
import ./helpers { heard, on_ruths_turn, picked }

test "a conversation is followed through its tags, actions, names and turns" {
  text = """
    Ruth put down the kettle.

    “Where were you, Tom?”

    “Out.”

    “Out where?”

    Tom said nothing.

    “I waited.”

    Ida came in. “Tea?”

    “Please.”
    """
  expect heard(text).speakers() == "Ruth Tom Ruth Ruth Ida ?"
}

test "a quoted phrase takes no turn" {
  expect heard("“No,” said Tom. It was a “cure” of sorts. “Never.”").speakers() == "Tom ? Tom"
  expect heard(story_of([:tagged(1), :tagged(2), :phrase, :bare])).speakers() == "Ruth Tom ? Ruth"
}

test "an action after a speech doesn't lead into the next" {
  expect heard("“Hi,” said Tom.\n“No,” said Ruth. She sat.\n“Why?”").speakers() == "Tom Ruth Tom"
}

test "turn-taking starts over at a scene break" {
  expect heard("{opening}\n“C.”\n* * *\n“D.”\n“E.”").speakers() == "Ruth Tom Ruth ? ?"
}

test "a scene reads the same whatever came before it" (first: List<Beat>, second: List<Beat>) {
  (one, other) = (story_of(first), story_of(second))
  expect heard("{one}\n* * *\n{other}").verdicts()
    == heard(one).verdicts() + heard(other).verdicts()
}

test "the passages of any text cover all of it" (text: Text) {
  expect Reading(text, players).passages.map(passage => passage.span.cut_from(text)).join("\n")
    == text
}

test "counted turns add up until a clue names someone" {
  text = story_of([:tagged(1), :tagged(2), :bare, :bare, :tagged(1), :bare])
  expect heard(text).lines.map(line => line.counted_turns) == [0, 0, 1, 2, 0, 1]
}

test "the caret is near a quotation of its own paragraph, or none" {
  reading = Reading("So: \"A.\" x \"B.\"\nRain.", players)
  expect [0, 9, 11, 15, 16, 99].map(at => reading.line_near(at) else -1) == [0, 0, 1, 1, -1, -1]
}

test "narration belongs to the scene on its own side of a break" {
  reading = Reading("\"A.\"\nRain.\n***\nSnow.\n\"B.\"", players)
  expect [6, 16].map(at => reading.scene_near(at) else -1) == [0, 1]
  expect Reading("Rain.", players).scene_near(0) is none
}

test "turn-taking doesn't run on into a numbered chapter" {
  heading = each(
    "12",
    "XII.",
    "TWO",
    "Twenty-One",
    "Chapter 2: Who Goes There?",
    "Chapter 2. The Van.",
    "*\t*\t*",
  )
  expect on_ruths_turn("“C.”\n{heading}\n“D.”").verdicts().map(verdict => verdict.speaker())
    == [some(ruth.id), none]
}

test "it does run on past a sentence that looks like a heading" {
  sentence = each("Two.", "I", "Part of her knew.", "Chapter 2 had bored her.")
  expect on_ruths_turn("“C.”\n{sentence}\n“D.”", cast: [ruth, tom, ida]).verdicts()[1].speaker()
    == tom.id
}

test "nobody takes a turn after leaving, however the exit names them" {
  exit = each(
    "Ruth left the room.",
    "She left the room.",
    "Ida and Ruth went upstairs.",
    "“C,” she said, and left.\n“D,” said Tom.",
  )
  expect on_ruths_turn("{exit}\n“E.”").verdicts().last() is some(:unclear(_))
}

test "a stranger who has left is nobody's partner" {
  exit = each("“A,” said the porter, and left.", "“A,” said the porter.\nThe porter left the room.")
  expect heard("{exit}\n“B,” said Ruth.\n“C.”\n“D.”").verdicts()[2..]
    == [:unclear(:open_floor), :unclear(:open_floor)]
  expect on_ruths_turn("The last man left said, “C.”").verdicts()
    == [:unclear(:stranger("the last man left"))]
}

test "turn-taking goes on past someone else's exit, or once the one who may have left speaks" {
  between = each(
    "The light went out.",
    "Her voice was gone.\nIt was late.",
    "She left the room.\n“C,” said Ruth.\n“D,” said Tom.",
  )
  expect on_ruths_turn("{between}\n“E.”").verdicts().last()
    == :heard(ruth.id, :turn_taking(:member(tom.id)))
}

test "someone who has left doesn't go on, or answer what was asked before" {
  text = each(
    "“C,” said Ruth, and left the room.\nTom said nothing.\n“D.”",
    "“C,” she said, and left the room.\nTom said nothing.\n“D.”",
    "“Go, Tom.”\nHe left the room.\n“D.”",
  )
  expect on_ruths_turn(text).verdicts()[1] == :unclear(:open_floor)
}

test "an exit counts in the middle of a paragraph of speech too" {
  exit = each("Ruth left the room.", "She left the room.")
  expect on_ruths_turn("“C,” said Tom. {exit} “D,” said Tom.\n“E.”").verdicts()[2] is :unclear(_)
}

test "someone who's asked and then leaves by name doesn't answer" {
  expect on_ruths_turn("“Go, Tom.”\nTom left the room.\n“D.”").verdicts()[1]
    == :unclear(:alone(:member(ruth.id)))
}

test "a name in a chapter's title doesn't lead into its first line" {
  expect heard("# Ruth\n“A.”").verdicts() == [:unclear(:no_one_yet)]
}

test "the count of turns starts over at a break, and a scene with no dialogue has no number" {
  text = "{opening}\n“C.”\n***\nRain.\n***\n“D.” It was late. “E,” said Ruth."
  expect heard(text).lines[2..].map(line => (line.scene, line.counted_turns))
    == [(0, 1), (1, 0), (1, 0)]
}

test "nobody takes a turn after leaving in company, in mid-sentence or in a second clause" {
  exit = each(
    "Everyone left.",
    "I sat down. They left.",
    "Ruth left, slamming the door.",
    "“C,” said Tom, and Ruth left the room.",
  )
  expect on_ruths_turn("{exit}\n“D.”").verdicts().last() is some(:unclear(_))
}

test "whoever leaves has no turn, wherever the sentence says so and however it goes on" {
  frame = each(
    "<X>.",
    "<X>, slamming the door.",
    "<X> quietly; it was late.",
    "<X> and the door banged.",
    "Tom sat down and <X>.",
    "Tom said nothing, and <X>.",
    "After <X>, Tom sat down.",
    "Tom waited until <X>.",
    "“C,” said Tom, and <X>.",
    "“C,” said Tom as <X>.",
  )
  for subject in ["Ruth", "she", "Ruth and I", "we", "they", "they both", "everyone"] {
    for (deed, is_exit) in [
      ("left", true), ("had gone", true), ("left the kitchen", true), ("left without a word", true),
      ("rose and went out", true), ("left the key", false), ("never left", false),
      ("had gone pale", false),
    ] {
      narration = frame.replace("<X>", "{subject} {deed}")
      last = on_ruths_turn("{narration}\n“D,” said Tom.\n“E.”").verdicts().last()
      is_together = subject is "we" | "they" | "they both"
      expect (last?.speaker() != ruth.id) == (is_exit and not is_together)

      // With the narrator there too, "they" isn't all of them.
      if subject.starts_with("they") {
        watched = on_ruths_turn("I sat down.\n{narration}\n“D,” said Tom.\n“E.”").verdicts().last()
        expect (watched?.speaker() != ruth.id) == is_exit
      }
    }
  }
}

test "a third speaker stops turn-taking, though their tag can't be read or is for several" {
  third = each("“No,” the waiter spat.", "“No,” said Ida and Nick.")
  expect on_ruths_turn("{third}\n“D,” said Ruth.\n“E.”").verdicts()[2] is :unclear(_)
}

test "a quoted phrase isn't speech, though a verb of speech is beside it" {
  narration = each("Ida asked about the so-called “cure.”", "The “cure” promised Ida nothing.")
  expect on_ruths_turn("{narration}\n“C.”").verdicts().map(verdict => verdict.speaker())
    == [none, some(ruth.id)]
}

test "a line is unclear after a sentence about a stranger" {
  expect heard("Ruth sat alone. The waiter came over. “Coffee?” he asked.").speakers() == "?"
  expect on_ruths_turn("The waiter came over. “Coffee?”").speakers() == "?"
  expect on_ruths_turn("The waiter smiled.\n“Coffee?” he asked.").speakers() == "?"
}

test "it isn't after a thing, a later sentence or the stranger's exit" {
  text = each(
    "The door opened. “Coffee?” he asked.",
    "The waiter came over. Tom looked up. “Coffee,” he said.",
  )
  expect heard(text).speakers() == "Tom" and on_ruths_turn(text).speakers() == "Tom"
  expect on_ruths_turn("The waiter left.\n“C.”").speakers() == "Ruth"
}

const outsiders = [
  "The waiter", "A tall man", "The young night nurse", "Her mother", "Tom’s sister", "Mr. Voss",
  "Two men", "Someone", "The man in the hat", "The doctor’s wife", "At last the porter",
  "The door opened and a girl", "When Tom sat down, the doctor", "One of the guards",
]

const outsiders_deeds = ["came over", "smiled", "brought Tom a cup", "was waiting", "left the key"]

const lines_without_name = [
  "“Coffee?”", "“Coffee?” he asked.", "“Coffee?” she asked.", "He said, “Coffee?”",
  "“Coffee?” He waited.", "“Coffee,” he said, “or tea?”", "“Well.” “Coffee?” he asked.",
  "“Well.\n“Coffee?” he asked.",
]

test "whoever the stranger is, nobody in the cast is guessed to speak next" (
  beats: List<Beat>,
  who: u8,
  deed: u8,
) {
  story = "{story_of(beats)}\n"
  sentence = "{picked([who], outsiders)} {picked([deed], outsiders_deeds)}."
  earlier = heard(story).verdicts().size
  for joint in [" ", "\n\n"] {
    for line in lines_without_name {
      found = heard("{story}{sentence}{joint}{line}").verdicts()
      expect found[earlier..].all(verdict => verdict is :unclear(_))
    }
  }
}

test "a name in one of the paragraph's tags, or in an action after the line, still settles it" {
  text = each(
    "<S> “Tea,” said Tom.",
    "<S> “Tea.” “Black,” said Tom.",
    "<S> “Tea,” he said. “Black,” Tom added.",
    "“Well,” said Tom. <S> “Tea.”",
    "“Well,” said Tom. <S> “Tea,” he said.",
    "“Well.” <S> “Tea.” “Black,” said Tom.",
    "<S> “Tea.” Tom held out his cup.",
    "<S>\n“Tea,” he said. Tom held out his cup.",
    "<S>\n“Tea.\n“Black,” said Tom.",
    "<S> Tom spat, “Tea.”",
  ).replace("<S>", each("The waiter came over.", "The waiter smiled."))
  expect on_ruths_turn(text).verdicts().all(verdict => verdict.speaker() == tom.id)
}

test "a name that doesn't suit the line settles nothing, and nor does an earlier action" {
  text = each(
    "The waiter came over. “Tea?” he asked. Ruth nodded.",
    "The waiter came over. “Tea, Tom?” Tom nodded.",
    "The waiter came over. “Tea?” Tom said nothing.",
    "Tom sat. The waiter came over. “Tea?” He smiled.",
    "Tom sat. “Well.” The waiter came over. “Tea?”",
    "“Well,” said Ruth. The waiter came over. “Tea?” he asked.",
    "“Well,” said Ruth. The waiter came over.\n“Tea?”",
    "The waiter brought the “special” over.\n“Tea?”",
    "The waiter spat, “Tea?”",
  )
  expect on_ruths_turn(text).verdicts().last() is some(:unclear(_))
}

test "a stranger who isn't the subject of the sentence just before casts no doubt" {
  text = each(
    "The waiter’s tray fell.",
    "Tom called the waiter.",
    "Her brother Tom came in.",
    "The waiter came over. It was late.",
    "The waiter came over and went out.",
    "The waiter came over.\n* * *",
  )
  expect on_ruths_turn("{text}\n“Tea,” he said.").speakers() == "Tom"
  expect heard("“A,” said Ruth.\n“B,” said the waiter.\n“C.”").speakers() == "Ruth ? Ruth"
}

test "the stranger is counted as talking, unless the line may as well be someone else's" {
  expect on_ruths_turn("The waiter came over. “Tea?”\n“Yes,” said Ruth.\n“Milk?”").speakers()
    == "? Ruth ?"
  expect heard("“A,” said Ruth.\nThe waiter came over.\n“Tea,” she said.\n“At once.”").speakers()
    == "Ruth ? ?"
}

test "a name that answers a question calls nobody" {
  expect heard("Ruth came to the desk.\n“Name?” asked Tom.\n“Ruth,” she said.").speakers()
    == "Tom Ruth"
  expect heard("“Who did it?” asked Ida.\n“Tom,” said Ruth.\n“Never!”").speakers() == "Ida Ruth Ida"
  expect heard("“It’s late,” said Ida.\n“Tom,” said Ruth.\n“What?”").speakers() == "Ida Ruth Tom"
}

const answers = [
  "“<N>,” she said.", "“<N>!”", "“<N>?” said Ruth.", "She hesitated. “<N>…”",
  "“<N>,” she said. “I’m sure.”", "Ida said, “<N>!”", "\n“<N>,” he said.",
]

test "after a question, a lone name reads as any other word would, in any story" (
  before: List<Beat>,
  pick: u8,
  after: Beat,
) {
  for question in ["“Who?” I asked.", "“Well,” I said. “Who?!” I waited."] {
    story = "{story_of(before)}\n{question}\n{picked([pick], answers)}\n“No.”\n{after.text()}"
    for name in ["Ruth", "Tom", "Mrs. Pell"] {
      expect heard(story.replace("<N>", name)).verdicts()
        == heard(story.replace("<N>", "Nobody")).verdicts()
    }
  }
}

test "the asker's own name is still a call" {
  expect heard("“Ready?” asked Ruth.\n“Ruth,” she said.").speakers() == "Ruth Ida"
  expect on_ruths_turn("“Why?” asked Ida.\n“Ida!” said Tom. “Stop.”\n“No.”").speakers()
    == "Ida Tom Tom Ida"
}

test "so is a name that isn't the whole line, or isn't straight after someone else's question" {
  rest = each(
    "\n“Tom, come here,” said Ruth.",
    "\n“Tom,” said Ruth, “come here.”",
    "\n“Nick,” said Ruth. “Wasn’t it, Tom?”",
    "\nAn hour passed.\n“Tom,” said Ruth.",
    "\n* * *\n“Tom,” said Ruth.",
    " “Tom!”",
  )
  expect heard("“Who?” asked Ida.{rest}\n“What?”").verdicts().last() == :heard(tom.id, :answer)
}

test "an answer may share its question's paragraph" {
  expect heard("Ruth came in.\n“Name?” asked Tom. “Ruth,” she said.").speakers() == "Tom Ruth"
}

test "a later tag reaches back to an answer, but not to a call" {
  expect on_ruths_turn("“Name?” asked Tom.\n“Ida,” she said. “From Hull,” Ida added.").speakers()
    == "Tom Ida Ida"
  expect on_ruths_turn("“Ida,” she said. “What?” Ida asked.").speakers() == "Ruth Ida"
}

test "an unclear “she said” stops turn-taking only if it fits neither of the two" {
  expect heard("“A,” said Tom.\n“B,” I said.\n“C,” she said.\n“D,” said Tom.\n“E.”").speakers()
    == "Tom Nick ? Tom ?"
  expect heard("“A,” she said.\n“B,” said Tom.\n“C,” said Ruth.\n“D.”").speakers()
    == "? Tom Ruth Tom"
}

test "a stranger is found after the time, before an aside or under a participle, and not as an object" {
  sentence = each(
    "A moment later the waiter came over.",
    "Then the waiter, a thin man, came over.",
    "The tall bearded man sat down.",
  )
  expect on_ruths_turn("{sentence} “C,” he said.").speakers() == "?"
  expect on_ruths_turn("The dog bit the man. “C,” he said.").speakers() == "Tom"
}

test "a stranger's action is a paragraph's own, and an unlisted name may be a second subject" {
  expect on_ruths_turn("The waiter came over. “Long ago.\n“Then,” said Ida.").speakers() == "? Ida"
  expect on_ruths_turn("Ruth looked up, and Voss spat, “No.”").verdicts() == [:unclear(:unread_tag)]
}

test "the scene goes with two who leave together" {
  exit = each("Ruth and Tom walked out into the garden.", "They left the house.")
  expect on_ruths_turn("{exit}\n“C.”\n“D.”").speakers() == "Ruth Tom"
}

test "whoever comes back takes turns again, but not one who's only stared after" {
  rest = "\n“C,” said Ruth.\n“D.”"
  expect on_ruths_turn("{each("Tom", "He")} went out and came back.{rest}").speakers() == "Ruth Tom"
  expect on_ruths_turn("Tom left the room. Ruth stared after Tom.{rest}").speakers() == "Ruth ?"
}

const in_the_car = "Ruth and Tom sat in the car."

test "two who are alone take turns from the first reply" {
  narration = each(
    in_the_car,
    "Ruth found Tom in the shed.",
    "Ruth and Tom sat in the car. Ruth thought of Ida.",
    "Ruth, Tom and Ida sat at breakfast. Ida left the room.",
    "Everyone left. Ruth and Tom sat on the stairs.",
  )
  expect heard("{narration}\n{exchange}").speakers() == "Ruth Tom Ruth Tom"
  expect heard("I sat beside Ruth.\n{exchange}").speakers() == "Ruth Nick Ruth Nick"
}

test "that reply is a counted turn" {
  lines = heard("{in_the_car}\n{exchange}").lines
  expect lines.map(line => line.counted_turns) == [0, 1, 2, 3]
  expect lines[1].verdict == :heard(tom.id, :two_alone(:member(ruth.id)))
}

test "it takes exactly two" {
  narration = each(
    "Ruth thought of Tom.",
    "Ruth sat in Tom’s car.",
    "Ruth, Tom and Ida sat in the car.",
    "Ruth and Tom sat with the doctor.",
    "Ruth and Tom sat in the car.\n* * *",
    "Ruth sat with the children.",
    "Ruth sat with the doctor and the nurse.",
    "Ruth, Tom and Ida sat in the car.\nShe left.",
  )
  expect heard("{narration}\n{exchange}").speakers() == "Ruth ? ? ?"
  expect heard("{in_the_car}\n“Ready?” Ruth asked.\n“Are we, Ida?”").speakers() == "Ruth ?"
}

test "two who have both spoken take turns in front of a silent third" {
  expect heard("Ida sat by the fire.\n{opening}\n“C.”").speakers() == "Ruth Tom Ruth"
}

test "the turns of two alone settle their pronouns, and begin with whoever is first heard" {
  dishes = """
    Ida and Ruth did the dishes.
    “Well?” Ida asked.
    “Tom won’t sign.”
    “Ask again.” She put a glass away.
    “I can’t,” she said.
    """
  expect heard(dishes).speakers() == "Ida Ruth Ida Ruth"
  expect heard("{in_the_car}\n“Ready?”\n“No,” said Tom.\n“Why not?”").speakers() == "? Tom Ruth"
}

test "whatever else stops turn-taking stops theirs" {
  second = each("“No,” came the reply.", "“No,” they said.", "He left.\n“No.”", "“No, Tom.”")
  expect heard("{in_the_car}\n“Ready?” Ruth asked.\n{second}").speakers() == "Ruth ?"
  expect heard("{in_the_car}\n“Ready?” Ruth asked.\n“No,” came the reply.\n“Why not?”").speakers()
    == "Ruth ? ?"
}

test "one of the two may be a stranger, who stays one person under another name" {
  visit = "Ruth sat with a doctor.\n“Ready?” Ruth asked."
  expect heard("{visit}\n“No.”\n“Why?”\n“Wait,” said the doctor.\n“Oh.”").speakers()
    == "Ruth ? Ruth ? Ruth"
  expect heard("{visit}\n“No,” he said.").verdicts()[1] == :unclear(:stranger("a doctor"))
  expect heard("{visit}\n“Well?” she said.").speakers() == "Ruth Ruth"
  expect heard("It was Ida’s room. {visit}\n“Well?” she said.").verdicts()[1] == :unclear(:pronoun)
}

test "turn-taking doesn't run on over a line of symbols, or a heading that's dressed up" {
  line = each(
    "**Chapter 2**",
    "_Chapter 2_",
    "**II**",
    `\* \* \*`,
    "★ ★ ★",
    "● ● ●",
    "♦",
    "❖",
    "<<<>>>",
    "Chapter Two “The Van”",
    "Chapter\u{a0}2",
  )
  expect on_ruths_turn("{line}\n“D.”").verdicts().last() == :unclear(:no_one_yet)
}

test "it does run on over narration in italics, and over a pause" {
  expect on_ruths_turn("{each("_Rain fell._", "…", "?!")}\n“D.”").speakers() == "Ruth"
}

test "a quotation that runs over line breaks is one speech, and takes one turn" {
  (left, right) = each(("“", "”"), ("\"", "\""), ("‘", "’"), ("'", "'"), ("«", "»"))
  verse = "Roses are red,\nviolets are blue"
  expect on_ruths_turn("{left}{verse},{right} said Tom.\n“E.”").script()
    == ["Tom: {verse},", "Ruth: E."]
  expect on_ruths_turn("{left}{verse},\nand so are you,{right} said Ida.\n“E.”").script()
    == ["Ida: {verse},\nand so are you,", "?: E."]
  expect on_ruths_turn("{left}{verse}.{right}\n“E.”").script() == ["Ruth: {verse}.", "Tom: E."]
}

test "it stops at its line's end if an opening mark, a blank line or a scene break comes next" {
  (left, right) = each(("“", "”"), ("\"", "\""), ("‘", "’"), ("'", "'"), ("«", "»"))
  expect on_ruths_turn("{left}It was long ago.\nRain fell.\n{left}D,{right} said Ida.").script()
    == ["Ruth: It was long ago.", "Ida: D,"]
  expect on_ruths_turn("{left}It was long ago.\n{left}Then it ended,{right} said Ida.").script()
    == ["Ida: It was long ago.", "Ida: Then it ended,"]
  for gap in ["* * *", "", " \u{a0}", "**Chapter 2**"] {
    expect on_ruths_turn("{left}Roses are red,\n{gap}\nviolets are blue,{right} said Tom.")
        .script()[0]
      == "Ruth: Roses are red,"
  }
}

const speeches_to_wrap = [
  "“I don’t know, Tom, where the boys’ coats are,” said Ida. “Ask at the inn.”",
  "\"Well, he said 'go home' to me.\" Tom sat. \"So I went, Ruth.\"",
  "Ruth said, ‘The boys’ coats aren’t here, and I’m goin’ to get ’em.’",
  "'Don't get 'em, he says, \"or else\" he says,' Tom went on.",
  "«Non, pas du tout», said Ida, «not at all.»",
  "“Wait for me—“ said Tom.",
]

test "line breaks inside quotations change nothing that a reader hears or sees, in any story" (
  above: List<Beat>,
  pick: u8,
  below: List<Beat>,
  wraps: List<Bool>,
) {
  text = "{story_of(above)}\n{picked([pick], speeches_to_wrap)}\n{story_of(below)}"
  plain = heard(text).lines
  var wrapped = "", spaces = 0
  for (at, char) in unicode.char_indices(text) {
    is_inside = plain.any(line => line.span.has(at) and not line.words.ends_with("May."))
    is_wrapped = char == ' ' and is_inside and (wraps.get(spaces) else true)
    wrapped.push_char(if is_wrapped { '\n' } else { char })
    if char == ' ' and is_inside { spaces += 1 }
  }

  expect heard(wrapped).lines.map(line => (line.span, line.verdict, line.counted_turns))
    == plain.map(line => (line.span, line.verdict, line.counted_turns))
}

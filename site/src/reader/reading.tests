import unicode
import ../fixtures {
  Beat, Player, exchange, first_name, ida, nick, opening, players, ruth, story_of, tom,
}
import ./helpers { heard, made_up_verb, on_ruths_turn, picked }

test "a conversation is followed through its tags, actions, names and turns" {
  text = """
    Ruth put down the kettle.

    “Where were you, Tom?”

    “Out.”

    “Out where?”

    Tom said nothing.

    “I waited.”

    Ida came in. “Tea?”

    “Please.”
    """
  expect heard(text).speakers() == "Ruth Tom Ruth Ruth Ida ?"
}

test "a speech that isn't closed goes on in the next paragraph" {
  expect heard("“Go on,” said Ruth.\nTom said, “It was May.\n\n  “It rained.”\n“And?”").speakers()
    == "Ruth Tom Tom Ruth"
}

test "a tag later in the paragraph outranks the turn and an action" {
  expect on_ruths_turn("Ruth sat. “Well.” It was late. “No,” said Tom.").verdicts()[0]
    == :heard(tom.id, :same_paragraph)
  expect on_ruths_turn("Ruth sat. “Well.” It was late. “No,” he said.").verdicts()[0]
    == :heard(tom.id, :pronoun)
  expect on_ruths_turn("Ruth sat. “Well.” It was late. “No,” said Bo.").verdicts()[0]
    == :unclear(:stranger("Bo"))
}

test "a quoted phrase takes no turn" {
  expect heard("“No,” said Tom. It was a “cure” of sorts. “Never.”").speakers() == "Tom ? Tom"
  expect heard(story_of([:tagged(1), :tagged(2), :phrase, :bare])).speakers() == "Ruth Tom ? Ruth"
}

test "an action after a speech doesn't lead into the next" {
  expect heard("“Hi,” said Tom.\n“No,” said Ruth. She sat.\n“Why?”").speakers() == "Tom Ruth Tom"
}

test "turn-taking starts over at a scene break" {
  expect heard("{opening}\n“C.”\n* * *\n“D.”\n“E.”").speakers() == "Ruth Tom Ruth ? ?"
}

test "a scene reads the same whatever came before it" (first: List<Beat>, second: List<Beat>) {
  (one, other) = (story_of(first), story_of(second))
  expect heard("{one}\n* * *\n{other}").verdicts()
    == heard(one).verdicts() + heard(other).verdicts()
}

test "a written tag decides its line in any story" (beats: List<Beat>) {
  reading = Reading(story_of(beats), players)
  for at, beat in beats {
    if beat is :tagged(who) | :tagged_first(who) | :split(who) | :upstaged(who, _) {
      expect reading.lines[reading.passages[at].first_line].verdict == :heard(who, :tag)
    }
  }
}

test "the passages of any text cover all of it" (text: Text) {
  expect Reading(text, players).passages.map(passage => passage.span.cut_from(text)).join("\n")
    == text
}

test "counted turns add up until a clue names someone" {
  text = story_of([:tagged(1), :tagged(2), :bare, :bare, :tagged(1), :bare])
  expect heard(text).lines.map(line => line.counted_turns) == [0, 0, 1, 2, 0, 1]
}

test "the caret is near a quotation of its own paragraph, or none" {
  reading = Reading("So: \"A.\" x \"B.\"\nRain.", players)
  expect [0, 9, 11, 15, 16, 99].map(at => reading.line_near(at) else -1) == [0, 0, 1, 1, -1, -1]
}

test "narration belongs to the scene on its own side of a break" {
  reading = Reading("\"A.\"\nRain.\n***\nSnow.\n\"B.\"", players)
  expect [6, 16].map(at => reading.scene_near(at) else -1) == [0, 1]
  expect Reading("Rain.", players).scene_near(0) is none
}

test "a tag is the speaker's, and not the listener's" {
  text = each(
    "“No,” Ruth heard Tom say.",
    "“No,” I heard Tom say.",
    "Ruth looked at Tom, who said, “No.”",
    "Ruth waited until Tom said, “No.”",
    "When Ruth turned round Tom said, “No.”",
  )
  expect on_ruths_turn(text).verdicts() == [:heard(tom.id, :tag)]
  expect on_ruths_turn("“No,” she heard him say.").verdicts() == [:heard(tom.id, :pronoun)]
}

test "whoever opens the sentence keeps the line if nobody else says it" {
  text = each("Ruth turned to Tom and said, “No.”", "Ruth, who had been watching Tom, said, “No.”")
  expect on_ruths_turn(text).verdicts() == [:heard(ruth.id, :tag)]
  expect on_ruths_turn("“No.” Ruth heard Tom say something to the dog.").verdicts()
    == [:heard(ruth.id, :action)]
  expect on_ruths_turn("“No,” I heard myself say.").verdicts() == [:heard(nick.id, :tag)]
}

test "a verb that's in no list still makes a tag" {
  text = each(
    "“Never,” spat Tom.",
    "“Never,” sighs Tom.",
    "“Never!” cried out Tom.",
    "“Never,” shot back Tom.",
  )
  expect on_ruths_turn(text).verdicts() == [:heard(tom.id, :tag)]
}

test "a line whose tag can't be read doesn't go by turn" {
  expect on_ruths_turn(each("“No,” the waiter spat.", "“No,” spat the waiter.")).verdicts()
    is [:unclear(_)]
}

test "any verb and then a name is a tag" (letters: List<u8>, who: Player) {
  for mark in [",", "?", "!"] {
    for particle in ["", " out", " back", " in", " on", " up"] {
      text = "“No{mark}” {made_up_verb(letters)}{particle} {first_name(who)}."
      expect on_ruths_turn(text).verdicts() == [:heard(who, :tag)]
    }
  }
}

test "nothing in an earlier paragraph decides a line whose tag can't be read" (
  beats: List<Beat>,
  letters: List<u8>,
) {
  verb = made_up_verb(letters)
  for unread in [
    "the waiter {verb}",
    "{verb} the waiter",
    "someone {verb}",
    "it {verb}",
    "{verb}",
  ] {
    for mark in [",", "?", "!", "—", "…"] {
      expect heard("{story_of(beats)}\n“No{mark}” {unread}.").verdicts().last()
        == :unclear(:unread_tag)
    }
  }
}

test "the rest of its paragraph can still show who has a line with an unread tag" {
  text = each(
    "Tom stood. “No,” was all that came out.",
    "“No,” was all that came out. Tom stood.",
    "“Here,” and Tom threw the key.",
  )
  expect on_ruths_turn(text).verdicts() == [:heard(tom.id, :action)]
  expect heard("“Well,” said Tom. “No,” it seemed.").speakers() == "Tom Tom"
  expect heard("“No,” and then, “never,” said Tom.").speakers() == "Tom Tom"
}

test "a bystander doesn't show it, and nor does a line that has only its turn" {
  text = each(
    "“No,” the waiter spat, and Tom flinched.",
    "“No,” Ruth heard from the hall.",
    "“No”, the waiter spat.",
    "“Here,” and a key fell.",
    "“Well.” A pause. “No,” the waiter spat.",
    "“No,” the waiter spat, “never.”",
  )
  expect on_ruths_turn(text).verdicts().all(verdict => verdict == :unclear(:unread_tag))
}

test "a line keeps its turn if no comma ties it to the words after it" {
  text = each("“No,”", "“No.” A door slammed.", "“No!” It was late.")
  expect on_ruths_turn(text).verdicts() == [:heard(ruth.id, :turn_taking(:member(tom.id)))]
}

test "turn-taking doesn't run on into a numbered chapter" {
  heading = each(
    "12",
    "XII.",
    "TWO",
    "Twenty-One",
    "Chapter 2: Who Goes There?",
    "Chapter 2. The Van.",
    "*\t*\t*",
  )
  expect on_ruths_turn("“C.”\n{heading}\n“D.”").verdicts().map(verdict => verdict.speaker())
    == [some(ruth.id), none]
}

test "it does run on past a sentence that looks like a heading" {
  sentence = each("Two.", "I", "Part of her knew.", "Chapter 2 had bored her.")
  expect on_ruths_turn("“C.”\n{sentence}\n“D.”", cast: [ruth, tom, ida]).verdicts()[1].speaker()
    == tom.id
}

test "nobody takes a turn after leaving, however the exit names them" {
  exit = each(
    "Ruth left the room.",
    "She left the room.",
    "Ida and Ruth went upstairs.",
    "“C,” she said, and left.\n“D,” said Tom.",
  )
  expect on_ruths_turn("{exit}\n“E.”").verdicts().last() is some(:unclear(_))
}

test "a stranger who has left is nobody's partner" {
  exit = each("“A,” said the porter, and left.", "“A,” said the porter.\nThe porter left the room.")
  expect heard("{exit}\n“B,” said Ruth.\n“C.”\n“D.”").verdicts()[2..]
    == [:unclear(:open_floor), :unclear(:open_floor)]
  expect on_ruths_turn("The last man left said, “C.”").verdicts()
    == [:unclear(:stranger("the last man left"))]
}

test "turn-taking goes on past someone else's exit, or once the one who may have left speaks" {
  between = each(
    "The light went out.",
    "Her voice was gone.\nIt was late.",
    "She left the room.\n“C,” said Ruth.\n“D,” said Tom.",
  )
  expect on_ruths_turn("{between}\n“E.”").verdicts().last()
    == :heard(ruth.id, :turn_taking(:member(tom.id)))
}

test "someone who has left doesn't go on, or answer what was asked before" {
  text = each(
    "“C,” said Ruth, and left the room.\nTom said nothing.\n“D.”",
    "“C,” she said, and left the room.\nTom said nothing.\n“D.”",
    "“Go, Tom.”\nHe left the room.\n“D.”",
  )
  expect on_ruths_turn(text).verdicts()[1] == :unclear(:open_floor)
}

test "an exit counts in the middle of a paragraph of speech too" {
  exit = each("Ruth left the room.", "She left the room.")
  expect on_ruths_turn("“C,” said Tom. {exit} “D,” said Tom.\n“E.”").verdicts()[2] is :unclear(_)
}

test "someone who's asked and then leaves by name doesn't answer" {
  expect on_ruths_turn("“Go, Tom.”\nTom left the room.\n“D.”").verdicts()[1]
    == :unclear(:alone(:member(ruth.id)))
}

test "a pronoun could be anyone who has been named or called to, until they leave" {
  expect heard("“A,” said Ruth.\n“B,” she said.").speakers() == "Ruth Ruth"
  expect heard("It was Ida’s room.\n“A,” said Ruth.\n“B,” she said.").speakers() == "Ruth ?"
  expect heard("“Tea, Ida?” said Ruth.\n“B,” she said.").speakers() == "Ruth Ida"
  expect heard("Ida left the room.\n“A,” said Ruth.\n“B,” she said.").speakers() == "Ruth Ruth"
}

test "an open speech runs on only into a paragraph that begins with a quotation" {
  expect heard("Tom said, “It was May.\nRuth sat. “No.”").speakers() == "Tom Ruth"
}

test "a name in a chapter's title doesn't lead into its first line" {
  expect heard("# Ruth\n“A.”").verdicts() == [:unclear(:no_one_yet)]
}

test "the count of turns starts over at a break, and a scene with no dialogue has no number" {
  text = "{opening}\n“C.”\n***\nRain.\n***\n“D.” It was late. “E,” said Ruth."
  expect heard(text).lines[2..].map(line => (line.scene, line.counted_turns))
    == [(0, 1), (1, 0), (1, 0)]
}

test "a tag outranks the turn, though no comma comes before it or its subject is long" {
  text = each(
    "“Why?” the man in the hat asked.",
    "“Why?” asked one of the men.",
    "“No!” the waiter spat.",
    "A voice behind Tom said, “No.”",
  )
  expect on_ruths_turn(text).verdicts() is [:unclear(_)]
}

test "a tag outranks the turn, though it's contracted or begins with the time" {
  text = each("“Why?” he’d asked.", "A few minutes later Tom said, “No.”")
  expect on_ruths_turn(text).verdicts()[0].speaker() == tom.id
}

// Each way to put a subject, and whom in the cast it stands for.
const subjects: List<(Text, Int?)> = [
  ("Tom", tom.id), ("he", tom.id), ("he’d", tom.id), ("I’d", nick.id), ("her brother Tom", tom.id),
  ("the man in the hat", none), ("one of the men", none), ("a voice behind Tom", none),
  ("the tall young French waiter", none), ("Mr. van Dyke", none), ("Sam Avery", none),
]

test "a tag with a known verb gives a line to nobody but its subject, whatever leads up to it" (
  beats: List<Beat>,
  pick: u8,
) {
  (subject, speaker) = subjects[Int(pick) % subjects.size]
  capitalized = subject[..1].upper_ascii() + subject[1..]
  for lead in ["", "Ruth sat. "] {
    for tagged in [
      "“No,” {subject} said.",
      "“Why?” {subject} asked.",
      "“I—” {subject} finally said.",
      "{capitalized} said, “No.”",
      "The bell rang, and {subject} whispered, “No.”",
      "A few minutes later {subject} said, “No.”",
      "The next day at breakfast {subject} asked, “Why?”",
    ] {
      verdict =
        heard("{story_of(beats)}\n{lead}{tagged}").verdicts().last() else panic("there's a line")

      // "He" may be a stranger who's talking.
      may_be_unclear = subject is "he" | "he’d" and beats.has(:stranger)
      expect verdict.speaker() == speaker or (may_be_unclear and verdict is :unclear(_))
    }
  }
}

test "a tag isn't for someone who's only mentioned in it, is told, or shares part of the name" {
  text = each("“No,” said the man facing Tom.", "“No,” Tom was told.", "“No,” said Ruth Baker.")
  expect on_ruths_turn(text).verdicts() is [:unclear(_)]
}

test "a tag for several people is unclear, though they aren't just two names" {
  text = each("“No,” Ruth and I said.", "“No,” said Tom, Ruth and Ida.")
  expect on_ruths_turn(text).verdicts() == [:unclear(:several)]
}

test "nobody takes a turn after leaving in company, in mid-sentence or in a second clause" {
  exit = each(
    "Everyone left.",
    "I sat down. They left.",
    "Ruth left, slamming the door.",
    "“C,” said Tom, and Ruth left the room.",
  )
  expect on_ruths_turn("{exit}\n“D.”").verdicts().last() is some(:unclear(_))
}

test "whoever leaves has no turn, wherever the sentence says so and however it goes on" {
  frame = each(
    "<X>.",
    "<X>, slamming the door.",
    "<X> quietly; it was late.",
    "<X> and the door banged.",
    "Tom sat down and <X>.",
    "Tom said nothing, and <X>.",
    "After <X>, Tom sat down.",
    "Tom waited until <X>.",
    "“C,” said Tom, and <X>.",
    "“C,” said Tom as <X>.",
  )
  for subject in ["Ruth", "she", "Ruth and I", "we", "they", "they both", "everyone"] {
    for (deed, is_exit) in [
      ("left", true), ("had gone", true), ("left the kitchen", true), ("left without a word", true),
      ("rose and went out", true), ("left the key", false), ("never left", false),
      ("had gone pale", false),
    ] {
      narration = frame.replace("<X>", "{subject} {deed}")
      last = on_ruths_turn("{narration}\n“D,” said Tom.\n“E.”").verdicts().last()
      is_together = subject is "we" | "they" | "they both"
      expect (last?.speaker() != ruth.id) == (is_exit and not is_together)

      // With the narrator there too, "they" isn't all of them.
      if subject.starts_with("they") {
        watched = on_ruths_turn("I sat down.\n{narration}\n“D,” said Tom.\n“E.”").verdicts().last()
        expect (watched?.speaker() != ruth.id) == is_exit
      }
    }
  }
}

test "a third speaker stops turn-taking, though their tag can't be read or is for several" {
  third = each("“No,” the waiter spat.", "“No,” said Ida and Nick.")
  expect on_ruths_turn("{third}\n“D,” said Ruth.\n“E.”").verdicts()[2] is :unclear(_)
}

test "a quoted phrase isn't speech, though a verb of speech is beside it" {
  narration = each("Ida asked about the so-called “cure.”", "The “cure” promised Ida nothing.")
  expect on_ruths_turn("{narration}\n“C.”").verdicts().map(verdict => verdict.speaker())
    == [none, some(ruth.id)]
}

test "an aside doesn't take a line from its speaker" {
  text = each(
    "“No,” said Ruth, who had been warned, “never.”",
    "Ruth said what she was told, “No.”",
    "“Wait”—a long pause—“stop.”",
    "Tom sat. “He said—“…no.”” said Ruth.",
  )
  expect on_ruths_turn(text).verdicts().all(verdict => verdict.speaker() == ruth.id)
}

test "a later tag says who “she” is, unless the paragraph has shown someone else" {
  expect on_ruths_turn("“C,” she said. “D,” Ida added.").speakers() == "Ida Ida"
  expect on_ruths_turn("Ruth frowned. “C,” she said. “D,” Ida added.").speakers() == "Ruth Ida"
  expect on_ruths_turn("“C,” he said. “D,” Ida added.").speakers() == "Tom Ida"
  expect on_ruths_turn("“C,” she said. “D,” said Tom. “E,” Ida added.").speakers() == "Ruth Tom Ida"
  expect on_ruths_turn("“Ida,” she said, “come here.” “No,” said Ida.").speakers()
    == "Ruth Ruth Ida"
}

test "a later paragraph's tag covers the start of its speech, but not across a break" {
  expect on_ruths_turn("“It was long ago.\n“Then it ended,” said Ida.").speakers() == "Ida Ida"
  expect on_ruths_turn("“It was long ago.\n* * *\n“Then it ended,” said Ida.").speakers()
    == "Ruth Ida"
}

// Ways to begin a speech that don't say whose it is. Those that end a paragraph leave it open.
const open_paragraphs = ["“It began.\n", "“It rained.\n\n", "“Well.” It was late. “So it went.\n"]
const unnamed_lines = ["“C.” ", "“C,” she said. ", "“C,” she said, “and C.” ", "“C.” It was late. "]

type Picks = List<u8> where it.size <= 3

test "all of one speech goes to whom its last tag names, in any story" (
  beats: List<Beat>,
  paragraphs: Picks,
  lines: Picks,
) {
  story = "{story_of(beats)}\n"
  speech = picked(paragraphs, open_paragraphs) + picked(lines, unnamed_lines)
  for who in [ruth.id, ida.id] {
    found = heard("{story}{speech}“D,” {first_name(who)} added.").verdicts()
    expect found[heard(story).verdicts().size..].all(verdict => verdict.speaker() == who)
  }
}

test "an action shows someone else only if the pronoun could be theirs" {
  expect on_ruths_turn("{each("Tom", "She")} frowned. “C,” she said. “D,” Ida added.").speakers()
    == "Ida Ida"
  expect on_ruths_turn("Ruth frowned. Tom sat. “C,” she said. “D,” Ida added.").speakers()
    == "Ruth Ida"
  expect on_ruths_turn("“C,” said Ruth. “D,” she said. “E,” Ida added.").speakers()
    == "Ruth Ruth Ida"
}

test "any kind of tag covers an open speech" {
  expect on_ruths_turn("“Long ago.\n“Then,” he said.").speakers() == "Tom Tom"
  expect on_ruths_turn("“Long ago.\n“Then,” said {each("the porter", "Tom and Ida")}.").speakers()
    == "? ?"
}

test "it doesn't cover a paragraph that has its own tag or action, is closed or is cut off" {
  first = each(
    "Ruth sat. “Long ago.",
    "Ruth said, “Long ago.",
    "She said, “Long ago.",
    "“Long ago.”",
    "“Long ago.\nIt rained.",
  )
  expect on_ruths_turn("{first}\n“Then,” said Ida.").speakers() == "Ruth Ida"
  expect on_ruths_turn("“Long ago.\nIda said, “Then.”").speakers() == "Ruth Ida"
  expect on_ruths_turn("“Well,” it seemed, “long ago.\n“Then,” said Ida.").speakers() == "? ? Ida"
}

test "a line is unclear after a sentence about a stranger" {
  expect heard("Ruth sat alone. The waiter came over. “Coffee?” he asked.").speakers() == "?"
  expect on_ruths_turn("The waiter came over. “Coffee?”").speakers() == "?"
  expect on_ruths_turn("The waiter smiled.\n“Coffee?” he asked.").speakers() == "?"
}

test "it isn't after a thing, a later sentence or the stranger's exit" {
  text = each(
    "The door opened. “Coffee?” he asked.",
    "The waiter came over. Tom looked up. “Coffee,” he said.",
  )
  expect heard(text).speakers() == "Tom" and on_ruths_turn(text).speakers() == "Tom"
  expect on_ruths_turn("The waiter left.\n“C.”").speakers() == "Ruth"
}

const outsiders = [
  "The waiter", "A tall man", "The young night nurse", "Her mother", "Tom’s sister", "Mr. Voss",
  "Two men", "Someone", "The man in the hat", "The doctor’s wife", "At last the porter",
  "The door opened and a girl", "When Tom sat down, the doctor", "One of the guards",
]

const outsiders_deeds = ["came over", "smiled", "brought Tom a cup", "was waiting", "left the key"]

const lines_without_name = [
  "“Coffee?”", "“Coffee?” he asked.", "“Coffee?” she asked.", "He said, “Coffee?”",
  "“Coffee?” He waited.", "“Coffee,” he said, “or tea?”", "“Well.” “Coffee?” he asked.",
  "“Well.\n“Coffee?” he asked.",
]

test "whoever the stranger is, nobody in the cast is guessed to speak next" (
  beats: List<Beat>,
  who: u8,
  deed: u8,
) {
  story = "{story_of(beats)}\n"
  sentence = "{picked([who], outsiders)} {picked([deed], outsiders_deeds)}."
  earlier = heard(story).verdicts().size
  for joint in [" ", "\n\n"] {
    for line in lines_without_name {
      found = heard("{story}{sentence}{joint}{line}").verdicts()
      expect found[earlier..].all(verdict => verdict is :unclear(_))
    }
  }
}

test "a name in one of the paragraph's tags, or in an action after the line, still settles it" {
  text = each(
    "<S> “Tea,” said Tom.",
    "<S> “Tea.” “Black,” said Tom.",
    "<S> “Tea,” he said. “Black,” Tom added.",
    "“Well,” said Tom. <S> “Tea.”",
    "“Well,” said Tom. <S> “Tea,” he said.",
    "“Well.” <S> “Tea.” “Black,” said Tom.",
    "<S> “Tea.” Tom held out his cup.",
    "<S>\n“Tea,” he said. Tom held out his cup.",
    "<S>\n“Tea.\n“Black,” said Tom.",
    "<S> Tom spat, “Tea.”",
  ).replace("<S>", each("The waiter came over.", "The waiter smiled."))
  expect on_ruths_turn(text).verdicts().all(verdict => verdict.speaker() == tom.id)
}

test "a name that doesn't suit the line settles nothing, and nor does an earlier action" {
  text = each(
    "The waiter came over. “Tea?” he asked. Ruth nodded.",
    "The waiter came over. “Tea, Tom?” Tom nodded.",
    "The waiter came over. “Tea?” Tom said nothing.",
    "Tom sat. The waiter came over. “Tea?” He smiled.",
    "Tom sat. “Well.” The waiter came over. “Tea?”",
    "“Well,” said Ruth. The waiter came over. “Tea?” he asked.",
    "“Well,” said Ruth. The waiter came over.\n“Tea?”",
    "The waiter brought the “special” over.\n“Tea?”",
    "The waiter spat, “Tea?”",
  )
  expect on_ruths_turn(text).verdicts().last() is some(:unclear(_))
}

test "a stranger who isn't the subject of the sentence just before casts no doubt" {
  text = each(
    "The waiter’s tray fell.",
    "Tom called the waiter.",
    "Her brother Tom came in.",
    "The waiter came over. It was late.",
    "The waiter came over and went out.",
    "The waiter came over.\n* * *",
  )
  expect on_ruths_turn("{text}\n“Tea,” he said.").speakers() == "Tom"
  expect heard("“A,” said Ruth.\n“B,” said the waiter.\n“C.”").speakers() == "Ruth ? Ruth"
}

test "the stranger is counted as talking, unless the line may as well be someone else's" {
  expect on_ruths_turn("The waiter came over. “Tea?”\n“Yes,” said Ruth.\n“Milk?”").speakers()
    == "? Ruth ?"
  expect heard("“A,” said Ruth.\nThe waiter came over.\n“Tea,” she said.\n“At once.”").speakers()
    == "Ruth ? ?"
}

test "a name that answers a question calls nobody" {
  expect heard("Ruth came to the desk.\n“Name?” asked Tom.\n“Ruth,” she said.").speakers()
    == "Tom Ruth"
  expect heard("“Who did it?” asked Ida.\n“Tom,” said Ruth.\n“Never!”").speakers() == "Ida Ruth Ida"
  expect heard("“It’s late,” said Ida.\n“Tom,” said Ruth.\n“What?”").speakers() == "Ida Ruth Tom"
}

const answers = [
  "“<N>,” she said.", "“<N>!”", "“<N>?” said Ruth.", "She hesitated. “<N>…”",
  "“<N>,” she said. “I’m sure.”", "Ida said, “<N>!”", "\n“<N>,” he said.",
]

test "after a question, a lone name reads as any other word would, in any story" (
  before: List<Beat>,
  pick: u8,
  after: Beat,
) {
  for question in ["“Who?” I asked.", "“Well,” I said. “Who?!” I waited."] {
    story = "{story_of(before)}\n{question}\n{picked([pick], answers)}\n“No.”\n{after.text()}"
    for name in ["Ruth", "Tom", "Mrs. Pell"] {
      expect heard(story.replace("<N>", name)).verdicts()
        == heard(story.replace("<N>", "Nobody")).verdicts()
    }
  }
}

test "the asker's own name is still a call" {
  expect heard("“Ready?” asked Ruth.\n“Ruth,” she said.").speakers() == "Ruth Ida"
  expect on_ruths_turn("“Why?” asked Ida.\n“Ida!” said Tom. “Stop.”\n“No.”").speakers()
    == "Ida Tom Tom Ida"
}

test "so is a name that isn't the whole line, or isn't straight after someone else's question" {
  rest = each(
    "\n“Tom, come here,” said Ruth.",
    "\n“Tom,” said Ruth, “come here.”",
    "\n“Nick,” said Ruth. “Wasn’t it, Tom?”",
    "\nAn hour passed.\n“Tom,” said Ruth.",
    "\n* * *\n“Tom,” said Ruth.",
    " “Tom!”",
  )
  expect heard("“Who?” asked Ida.{rest}\n“What?”").verdicts().last() == :heard(tom.id, :answer)
}

test "an answer may share its question's paragraph" {
  expect heard("Ruth came in.\n“Name?” asked Tom. “Ruth,” she said.").speakers() == "Tom Ruth"
}

test "a later tag reaches back to an answer, but not to a call" {
  expect on_ruths_turn("“Name?” asked Tom.\n“Ida,” she said. “From Hull,” Ida added.").speakers()
    == "Tom Ida Ida"
  expect on_ruths_turn("“Ida,” she said. “What?” Ida asked.").speakers() == "Ruth Ida"
}

test "a sentence about two people, with no tag that can be read, leads into an unclear line" {
  expect on_ruths_turn("Ruth looked up, and Tom spat, “No.”").verdicts() == [:unclear(:unread_tag)]
  expect on_ruths_turn("Tom looked at Ruth and spat, “No.”").speakers() == "Tom"
  expect on_ruths_turn("“No,” said Ruth, and Tom flinched, “never.”").speakers() == "Ruth Ruth"
}

const two_clauses = [
  "<A> looked up, and <B> <V>,",
  "<A> looked up and <B> <V>,",
  "<A> sat; <B> quietly <V>,",
  "<A> flinched as <B> <V>,",
  "<A> waited until <B> <V>,",
  "When <A> looked up, <B> <V>,",
  "At last <A> sat, but <B>, furious, <V>,",
  "<A> sat, the door banged, and <B> turned and <V>,",
]

const different_people = [
  ("Ruth", "Tom"), ("Ruth", "Ida"), ("Ruth", "he"), ("she", "Tom"), ("she", "he"), ("I", "Tom"),
  ("Tom", "the waiter"), ("the waiter", "Ruth"), ("Ruth and Ida", "Tom"), ("Ida", "Mr. Voss"),
]

test "any two people's clauses and any unknown verb leave a line unclear, in any story" (
  beats: List<Beat>,
  letters: List<u8>,
  pick: u8,
) {
  frame = picked([pick], two_clauses).replace("<V>", made_up_verb(letters))
  for (one, other) in different_people {
    lead = frame.replace("<A>", one).replace("<B>", other)
    line = "{lead[..1].upper_ascii()}{lead[1..]} “No.”"
    for paragraph in [copy line, "“Well,” said Ida. {line}", "{line} Ida flinched."] {
      expect heard("{story_of(beats)}\n{paragraph}").verdicts().last() == :unclear(:unread_tag)
    }
  }
}

test "one person's clauses lead into that person's line, and any tag outranks two people's" {
  text = each(
    "Tom looked up, and he spat, “No.”",
    "The door opened, and Tom spat, “No.”",
    "Tom, who was tired, spat, “No.”",
    "Tom, a man of few words, spat, “No.”",
    "Tom looked at Ruth and Ida and spat, “No.”",
    "Tom gave Ruth flowers and spat, “No.”",
    "Looking at Ruth, Tom spat, “No.”",
    "Tom’s hands shook as he spat, “No.”",
    "Tom looked up, and Ruth sat. “No.”",
    "“No,” Tom spat, and Ruth flinched, “never.”",
    "Ruth looked up, and Tom said, “No.”",
    "Ruth looked up, and Tom spat, “No.” “Never,” Tom added.",
  )
  expect on_ruths_turn(text).verdicts().all(verdict => verdict.speaker() == tom.id)
  expect on_ruths_turn("Ruth looked at Tom, who spat, “No.”").verdicts() == [:unclear(:unread_tag)]
}

test "an unclear “she said” stops turn-taking only if it fits neither of the two" {
  expect heard("“A,” said Tom.\n“B,” I said.\n“C,” she said.\n“D,” said Tom.\n“E.”").speakers()
    == "Tom Nick ? Tom ?"
  expect heard("“A,” she said.\n“B,” said Tom.\n“C,” said Ruth.\n“D.”").speakers()
    == "? Tom Ruth Tom"
}

test "a stranger is found after the time, before an aside or under a participle, and not as an object" {
  sentence = each(
    "A moment later the waiter came over.",
    "Then the waiter, a thin man, came over.",
    "The tall bearded man sat down.",
  )
  expect on_ruths_turn("{sentence} “C,” he said.").speakers() == "?"
  expect on_ruths_turn("The dog bit the man. “C,” he said.").speakers() == "Tom"
}

test "a stranger's action is a paragraph's own, and an unlisted name may be a second subject" {
  expect on_ruths_turn("The waiter came over. “Long ago.\n“Then,” said Ida.").speakers() == "? Ida"
  expect on_ruths_turn("Ruth looked up, and Voss spat, “No.”").verdicts() == [:unclear(:unread_tag)]
}

test "the scene goes with two who leave together" {
  exit = each("Ruth and Tom walked out into the garden.", "They left the house.")
  expect on_ruths_turn("{exit}\n“C.”\n“D.”").speakers() == "Ruth Tom"
}

test "whoever comes back takes turns again, but not one who's only stared after" {
  rest = "\n“C,” said Ruth.\n“D.”"
  expect on_ruths_turn("{each("Tom", "He")} went out and came back.{rest}").speakers() == "Ruth Tom"
  expect on_ruths_turn("Tom left the room. Ruth stared after Tom.{rest}").speakers() == "Ruth ?"
}

const in_the_car = "Ruth and Tom sat in the car."

test "two who are alone take turns from the first reply" {
  narration = each(
    in_the_car,
    "Ruth found Tom in the shed.",
    "Ruth and Tom sat in the car. Ruth thought of Ida.",
    "Ruth, Tom and Ida sat at breakfast. Ida left the room.",
    "Everyone left. Ruth and Tom sat on the stairs.",
  )
  expect heard("{narration}\n{exchange}").speakers() == "Ruth Tom Ruth Tom"
  expect heard("I sat beside Ruth.\n{exchange}").speakers() == "Ruth Nick Ruth Nick"
}

test "that reply is a counted turn" {
  lines = heard("{in_the_car}\n{exchange}").lines
  expect lines.map(line => line.counted_turns) == [0, 1, 2, 3]
  expect lines[1].verdict == :heard(tom.id, :two_alone(:member(ruth.id)))
}

test "it takes exactly two" {
  narration = each(
    "Ruth thought of Tom.",
    "Ruth sat in Tom’s car.",
    "Ruth, Tom and Ida sat in the car.",
    "Ruth and Tom sat with the doctor.",
    "Ruth and Tom sat in the car.\n* * *",
    "Ruth sat with the children.",
    "Ruth sat with the doctor and the nurse.",
    "Ruth, Tom and Ida sat in the car.\nShe left.",
  )
  expect heard("{narration}\n{exchange}").speakers() == "Ruth ? ? ?"
  expect heard("{in_the_car}\n“Ready?” Ruth asked.\n“Are we, Ida?”").speakers() == "Ruth ?"
}

test "two who have both spoken take turns in front of a silent third" {
  expect heard("Ida sat by the fire.\n{opening}\n“C.”").speakers() == "Ruth Tom Ruth"
}

test "the turns of two alone settle their pronouns, and begin with whoever is first heard" {
  dishes = """
    Ida and Ruth did the dishes.
    “Well?” Ida asked.
    “Tom won’t sign.”
    “Ask again.” She put a glass away.
    “I can’t,” she said.
    """
  expect heard(dishes).speakers() == "Ida Ruth Ida Ruth"
  expect heard("{in_the_car}\n“Ready?”\n“No,” said Tom.\n“Why not?”").speakers() == "? Tom Ruth"
}

test "whatever else stops turn-taking stops theirs" {
  second = each("“No,” came the reply.", "“No,” they said.", "He left.\n“No.”", "“No, Tom.”")
  expect heard("{in_the_car}\n“Ready?” Ruth asked.\n{second}").speakers() == "Ruth ?"
  expect heard("{in_the_car}\n“Ready?” Ruth asked.\n“No,” came the reply.\n“Why not?”").speakers()
    == "Ruth ? ?"
}

test "one of the two may be a stranger, who stays one person under another name" {
  visit = "Ruth sat with a doctor.\n“Ready?” Ruth asked."
  expect heard("{visit}\n“No.”\n“Why?”\n“Wait,” said the doctor.\n“Oh.”").speakers()
    == "Ruth ? Ruth ? Ruth"
  expect heard("{visit}\n“No,” he said.").verdicts()[1] == :unclear(:stranger("a doctor"))
  expect heard("{visit}\n“Well?” she said.").speakers() == "Ruth Ruth"
  expect heard("It was Ida’s room. {visit}\n“Well?” she said.").verdicts()[1] == :unclear(:pronoun)
}

test "a line is for whoever says it, though someone else opens its sentence or is nearer the verb" {
  (text, speakers) = each(
    ("Ida screamed when Tom shouted, “Run!”", "Tom"),
    ("Ida cried as Tom whispered, “D.”", "Tom"),
    ("“Yes,” said Ida, just as Tom shouted, “No!”", "Ida Tom"),
    ("Ruth had no plan B. Ida said, “C.”", "Ida"),
    ("It was Ida, not Tom, who said, “C.”", "Ida"),
    ("Ida said, as Tom had said before her, “C.”", "Ida"),
    ("Ruth smiled as Tom came in and said, “C.”", "Ruth"),
    ("Ida turned to Tom and shouted, “Run!”", "Ida"),
  )
  expect heard(text).speakers() == speakers
}

// In each of these <S> says the last quotation, and <O> doesn't.
const sure_sayings = [
  "<O> screamed when <S> <V>, “No.”",
  "<O> cried out as <S> suddenly <V>: “No.”",
  "<O> shrieked because <S> had <V>, “No.”",
  "<O> screamed when <S> <V> from the stairs, “No.”",
  "“Yes,” said <O>, just as <S> <V>, “No.”",
  "“Yes,” <O> whispered while <S> <V> to the dog, “No.”",
  "<S> said, as <O> had <V> before, “No.”",
  "<S> replied, when <O> <V>, “No.”",
  "<S> whispered to <O>, who had <V>, “No.”",
  "“Yes,” said <S>, as <O> <V>, “but no.”",
  "“Yes,” cried <S> as <O> entered, “I will.”",
  "It was <S>, not <O>, who <V>, “No.”",
  "It was <S> and not <O> who <V>, “No.”",
  "It was <S>, rather than <O>, who finally <V>, “No.”",
  "It was not <O> but <S> who <V>, “No.”",
  "It was <O> at the door, so <S> <V>, “No.”",
  "<O> had no sooner sat than <S> <V>, “No.”",
  "<O> had no plan B. <S> <V>, “No.”",
  "<O> had an A. <S> turned and <V>, “No.”",
  "<O> had a flat in Baker St. <S> turned and <V>, “No.”",
  "<O> had a word with Mr. K. Then <S> <V>, “No.”",
  "<S> nodded to J. K. <O> and <V>, “No.”",
  "<S> met J. A. Smith at St. Mary’s and <V>, “No.”",
]

// A reader could take these either way, or needs more English than the page has.
const doubtful_sayings = [
  "<O> screamed, when <S> <V>, “No.”",
  "<O> said goodbye, as <S> <V>, “No.”",
  "<S> whispered as <O> <V> the news, “No.”",
  "<S> whispered as <O> <V> for the bill: “No.”",
  "“Yes,” said <S> when <O> had <V>, “I will.”",
  "“Yes,” said <S>, when <O> asked, “I will.”",
  "<S> repeated what <O> had <V>, “No.”",
  "It was <S>, standing beside <O>, who <V>, “No.”",
  "It wasn’t <O> who <V>, “No.”",
  "It was never <O> who <V>: “No.”",
  "<O> had no plan B. Voss turned and <V>, “No.”",
  "<O> had no Plan B. Voss <V>, “No.”",
  "<O> protested, though <S> <V>, “No.”",
  "<O> screamed, hearing <S> shout, “No.”",
  "<O> screamed when <S> spat, “No.”",
]

fn last_speaker_in(frame: Str, speaker: Int, other: Int, verb: Str) -> Int? {
  text = frame.replace("<S>", first_name(speaker)).replace("<O>", first_name(other))
  on_ruths_turn(text.replace("<V>", verb)).verdicts().last()?.speaker()
}

test "in a sentence with two people, a tag is for whoever does the saying, or its line is unclear" {
  verb = each("shouted", "whispered", "asked", "said", "called")
  for (speaker, other) in [
    (tom.id, ida.id),
    (ida.id, ruth.id),
    (ruth.id, tom.id),
    (ida.id, tom.id),
  ] {
    for frame in sure_sayings {
      expect last_speaker_in(frame, speaker, other, verb) == speaker
    }

    for frame in doubtful_sayings {
      expect (last_speaker_in(frame, speaker, other, verb) else speaker) == speaker
    }
  }
}

test "turn-taking doesn't run on over a line of symbols, or a heading that's dressed up" {
  line = each(
    "**Chapter 2**",
    "_Chapter 2_",
    "**II**",
    `\* \* \*`,
    "★ ★ ★",
    "● ● ●",
    "♦",
    "❖",
    "<<<>>>",
    "Chapter Two “The Van”",
    "Chapter\u{a0}2",
  )
  expect on_ruths_turn("{line}\n“D.”").verdicts().last() == :unclear(:no_one_yet)
}

test "it does run on over narration in italics, and over a pause" {
  expect on_ruths_turn("{each("_Rain fell._", "…", "?!")}\n“D.”").speakers() == "Ruth"
}

test "a quotation that runs over line breaks is one speech, and takes one turn" {
  (left, right) = each(("“", "”"), ("\"", "\""), ("‘", "’"), ("'", "'"), ("«", "»"))
  verse = "Roses are red,\nviolets are blue"
  expect on_ruths_turn("{left}{verse},{right} said Tom.\n“E.”").script()
    == ["Tom: {verse},", "Ruth: E."]
  expect on_ruths_turn("{left}{verse},\nand so are you,{right} said Ida.\n“E.”").script()
    == ["Ida: {verse},\nand so are you,", "?: E."]
  expect on_ruths_turn("{left}{verse}.{right}\n“E.”").script() == ["Ruth: {verse}.", "Tom: E."]
}

test "it stops at its line's end if an opening mark, a blank line or a scene break comes next" {
  (left, right) = each(("“", "”"), ("\"", "\""), ("‘", "’"), ("'", "'"), ("«", "»"))
  expect on_ruths_turn("{left}It was long ago.\nRain fell.\n{left}D,{right} said Ida.").script()
    == ["Ruth: It was long ago.", "Ida: D,"]
  expect on_ruths_turn("{left}It was long ago.\n{left}Then it ended,{right} said Ida.").script()
    == ["Ida: It was long ago.", "Ida: Then it ended,"]
  for gap in ["* * *", "", " \u{a0}", "**Chapter 2**"] {
    expect on_ruths_turn("{left}Roses are red,\n{gap}\nviolets are blue,{right} said Tom.")
        .script()[0]
      == "Ruth: Roses are red,"
  }
}

const speeches_to_wrap = [
  "“I don’t know, Tom, where the boys’ coats are,” said Ida. “Ask at the inn.”",
  "\"Well, he said 'go home' to me.\" Tom sat. \"So I went, Ruth.\"",
  "Ruth said, ‘The boys’ coats aren’t here, and I’m goin’ to get ’em.’",
  "'Don't get 'em, he says, \"or else\" he says,' Tom went on.",
  "«Non, pas du tout», said Ida, «not at all.»",
  "“Wait for me—“ said Tom.",
]

test "line breaks inside quotations change nothing that a reader hears or sees, in any story" (
  above: List<Beat>,
  pick: u8,
  below: List<Beat>,
  wraps: List<Bool>,
) {
  text = "{story_of(above)}\n{picked([pick], speeches_to_wrap)}\n{story_of(below)}"
  plain = heard(text).lines
  var wrapped = "", spaces = 0
  for (at, char) in unicode.char_indices(text) {
    is_inside = plain.any(line => line.span.has(at) and not line.words.ends_with("May."))
    is_wrapped = char == ' ' and is_inside and (wraps.get(spaces) else true)
    wrapped.push_char(if is_wrapped { '\n' } else { char })
    if char == ' ' and is_inside { spaces += 1 }
  }

  expect heard(wrapped).lines.map(line => (line.span, line.verdict, line.counted_turns))
    == plain.map(line => (line.span, line.verdict, line.counted_turns))
}

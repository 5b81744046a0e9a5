// A speech tag outranks every guess.
import ../fixtures { Beat, Player, first_name, nick, players, ruth, story_of, tom }
import ./helpers { heard, made_up_verb, on_ruths_turn }
import ./reading { Reading }

// Each way to put a subject, and whom in the cast it stands for.
const subjects: List<(Text, Int?)> = [
  ("Tom", tom.id), ("he", tom.id), ("he’d", tom.id), ("I’d", nick.id), ("her brother Tom", tom.id),
  ("the man in the hat", none), ("one of the men", none), ("a voice behind Tom", none),
  ("the tall young French waiter", none), ("Mr. van Dyke", none), ("Sam Avery", none),
]

test "a written tag decides its line in any story" (beats: List<Beat>) {
  reading = Reading(story_of(beats), players)
  for at, beat in beats {
    if beat is :tagged(who) | :tagged_first(who) | :split(who) | :upstaged(who, _) {
      expect reading.lines[reading.passages[at].first_line].verdict == :heard(who, :tag)
    }
  }
}

test "a verb that's in no list still makes a tag" {
  text = each(
    "“Never,” spat Tom.",
    "“Never,” sighs Tom.",
    "“Never!” cried out Tom.",
    "“Never,” shot back Tom.",
  )
  expect on_ruths_turn(text).verdicts() == [:heard(tom.id, :tag)]
}

test "any verb and then a name is a tag" (letters: List<u8>, who: Player) {
  for ending in [",", "?", "!"] {
    for particle in ["", " out", " back", " in", " on", " up"] {
      text = "“No{ending}” {made_up_verb(letters)}{particle} {first_name(who)}."
      expect on_ruths_turn(text).verdicts() == [:heard(who, :tag)]
    }
  }
}

test "a tag outranks the turn, though no comma comes before it or its subject is long" {
  text = each(
    "“Why?” the man in the hat asked.",
    "“Why?” asked one of the men.",
    "“No!” the waiter spat.",
    "A voice behind Tom said, “No.”",
  )
  expect on_ruths_turn(text).verdicts() is [:unclear(_)]
}

test "a tag outranks the turn, though it's contracted or begins with the time" {
  text = each("“Why?” he’d asked.", "A few minutes later Tom said, “No.”")
  expect on_ruths_turn(text).verdicts()[0].speaker() == tom.id
}

test "a tag with a known verb gives a line to nobody but its subject, whatever leads up to it" (
  beats: List<Beat>,
  pick: u8,
) {
  (subject, speaker) = subjects[Int(pick) % subjects.size]
  capitalized = subject[..1].upper_ascii() + subject[1..]
  for lead in ["", "Ruth sat. "] {
    for tagged in [
      "“No,” {subject} said.",
      "“Why?” {subject} asked.",
      "“I—” {subject} finally said.",
      "{capitalized} said, “No.”",
      "The bell rang, and {subject} whispered, “No.”",
      "A few minutes later {subject} said, “No.”",
      "The next day at breakfast {subject} asked, “Why?”",
    ] {
      verdict =
        heard("{story_of(beats)}\n{lead}{tagged}").verdicts().last() else panic("there's a line")

      // "He" may be a stranger who's talking.
      may_be_unclear = subject is "he" | "he’d" and beats.has(:stranger)
      expect verdict.speaker() == speaker or (may_be_unclear and verdict is :unclear(_))
    }
  }
}

test "a tag isn't for someone who's only mentioned in it, is told, or shares part of the name" {
  text = each("“No,” said the man facing Tom.", "“No,” Tom was told.", "“No,” said Ruth Baker.")
  expect on_ruths_turn(text).verdicts() is [:unclear(_)]
}

test "a tag for several people is unclear, though they aren't just two names" {
  text = each("“No,” Ruth and I said.", "“No,” said Tom, Ruth and Ida.")
  expect on_ruths_turn(text).verdicts() == [:unclear(:several)]
}

test "an aside doesn't take a line from its speaker" {
  text = each(
    "“No,” said Ruth, who had been warned, “never.”",
    "Ruth said what she was told, “No.”",
    "“Wait”—a long pause—“stop.”",
    "Tom sat. “He said—“…no.”” said Ruth.",
  )
  expect on_ruths_turn(text).verdicts().all(verdict => verdict.speaker() == ruth.id)
}

test "a pronoun could be anyone who has been named or called to, until they leave" {
  expect heard("“A,” said Ruth.\n“B,” she said.").speakers() == "Ruth Ruth"
  expect heard("It was Ida’s room.\n“A,” said Ruth.\n“B,” she said.").speakers() == "Ruth ?"
  expect heard("“Tea, Ida?” said Ruth.\n“B,” she said.").speakers() == "Ruth Ida"
  expect heard("Ida left the room.\n“A,” said Ruth.\n“B,” she said.").speakers() == "Ruth Ruth"
}

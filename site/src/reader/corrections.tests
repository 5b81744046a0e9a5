import ../fixtures { Beat, Player, exchange, first_name, ida, opening, players, story_of, tom }
import ../story/scene_marks { Presence, SceneMark }
import ./helpers { heard }

fn there(person: Person) -> SceneMark { SceneMark { at: 0, person, presence: :from_the_start } }
fn away(person: Person) -> SceneMark { SceneMark { at: 0, person, presence: :absent } }

const jumble = """
  Ruth Tom Ida I me we they he she her him the doctor men Mr. Voss ’s and with for of about if both
  left went out came back thought waited turned to looked at said asked was , . ; “No,” “Well?” “Tom!”
  """

test "someone who's there from the start is there in that scene alone, until they leave" {
  marks = [there(:character(tom.id))]
  expect heard("They sat in the car.\n{exchange}\n* * *\n{exchange}", marks: marks).speakers()
    == "Ruth Tom Ruth Tom Ruth ? ? ?"
  expect heard("Tom left the room.\n{exchange}", marks: marks).speakers() == "Ruth ? ? ?"
}

test "that's as if the scene opened by naming them, in any story" (beats: List<Beat>, who: Player) {
  story = story_of(beats)
  expect heard(story, marks: [there(:character(who))]).verdicts()
    == heard("It rained on {first_name(who)}.\n{story}").verdicts()
}

test "someone else who's there takes turns, or makes a third, and is the first stranger named" {
  marks = [there(:someone_else)]
  expect heard("{exchange}\n“Well?” said Ruth.\n“Wait,” said the doctor.\n“Oh.”", marks: marks)
      .speakers()
    == "Ruth ? Ruth ? Ruth ? Ruth"
  expect heard("Ruth sat with the doctor.\n{exchange}", marks: marks).speakers() == "Ruth ? Ruth ?"
  expect heard("Ruth and Tom sat.\n{exchange}", marks: marks).speakers() == "Ruth ? ? ?"
  expect heard("I sat.\n{exchange}", marks: marks, cast: players[..3]).lines[0].company.size == 3
}

test "someone who isn't in the scene is there from the line whose tag names them" {
  text = "Ruth, Tom and Ida sat in the car.\n{exchange}\n“Drive,” said Ida.\n“Where?”"
  marks = [away(:character(ida.id))]
  expect heard(text, marks: marks).speakers() == "Ruth Tom Ruth Tom Ida ?"
  expect heard(text, marks: marks).lines.map(line => line.company.size) == [2, 2, 2, 2, 3, 3]
  expect heard(text, marks: marks).lines[5].company[2].cause == :speech(4)
  expect heard("“No,” said Tom and Ida.\nIda sat. “Well.”", marks: marks).speakers() == "? Ida"
  expect heard("“Well.” It was late. “No,” said Ida.", marks: marks).speakers() == "Ida Ida"
}

test "no pronoun fits them until then" {
  text = "“A,” said Ruth.\n“B,” he said.\n“C,” said Tom.\n“D,” he said."
  expect heard(text).speakers() == "Ruth Tom Tom Tom"
  expect heard(text, marks: [away(:character(tom.id))]).speakers() == "Ruth ? Tom Tom"
  expect heard("“A,” she said.", marks: [away(:character(ida.id))]).speakers() == "Ruth"
}

test "a stranger who isn't in the scene casts no doubt, but still has their own tag" {
  text = "{opening}\nHer mother had always warned her. “C,” she said.\n“D.”\n“E,” said the porter."
  expect heard(text).speakers() == "Ruth Tom ? ? ?"
  expect heard(text, marks: [away(:someone_else)]).speakers() == "Ruth Tom Ruth Tom ?"
}

test "in any story, they have no line and aren't shown until a tag names them" (
  beats: List<Beat>,
  who: Player,
) {
  text = "{story_of(beats)}\n\nRain.\n“Here,” said {first_name(who)}."
  for line in heard(text, marks: [away(:character(who))]).lines {
    if line.verdict is :heard(speaker, :tag | :runs_into_tag) and speaker == who { return }
    expect line.verdict.speaker() != who
    expect not line.company.any(person => person.voice == :member(who))
  }

  panic("the tag always wins")
}

test "a mark changes no line outside its scene" (
  beats: List<Beat>,
  who: Player,
  presence: Presence,
) {
  scene = "* * *\n{story_of(beats)}\n"
  (text, count) = (scene.repeat(3), heard(scene).lines.size)
  plain = heard(text).lines
  for at in [scene.size, 2 * scene.size - 1] {
    marked = heard(text, marks: [SceneMark { at, person: :character(who), presence }]).lines
    expect marked[..count] == plain[..count] and marked[2 * count..] == plain[2 * count..]
  }
}

test "the clues that they displaced count again" {
  frame = each(
    "Tom sat. <X> had loved it. “C.”",
    "“C.” <X> had loved it. Tom sat.",
    "<X> had loved it, and Tom sat. “C.”",
    "Ruth said nothing. <X> had loved it.\n“C.”",
    "Ruth sat. <X> had loved it. She left the room.\n“C.”",
    "<X> had loved it, and Tom spat, “C.”",
    "Tom sat. <X> had loved it.\n“C.”",
    "Ruth, Tom and <X> walked out.\n“C.”",
  )
  unmentioned = heard("{opening}\n{frame.replace("<X>", "The town")}\n“D.”").speakers()
  for (name, person) in [("Ida", Person.character(ida.id)), ("Her mother", Person.someone_else)] {
    expect heard("{opening}\n{frame.replace("<X>", name)}\n“D.”", marks: [away(person)]).speakers()
      == unmentioned
  }
}

test "no jumble of words gives a line to someone who isn't there, or a first turn in a crowd" (
  picks: List<u8>,
) {
  words = jumble.words().list() + ["\n", "\n“Yes.”\n"]
  text = "Ida sat. “A,” said Ruth.\n"
    + picks.map(pick => words[Int(pick) % words.size]).join(" ").replace(" ’s", "’s")
  var is_tagged = false
  for line in heard("{text}\n“Yes.”", marks: [away(:character(tom.id))]).lines {
    if line.verdict is :heard(_, :two_alone(_)) {
      expect line.company.count(person => person.whereabouts is not :left(_)) == 2
    }

    names_tom = line.verdict is :heard(speaker, :tag | :same_paragraph) and speaker == tom.id
    is_tagged = is_tagged or names_tom or line.verdict == :unclear(:several)
    expect is_tagged or line.verdict.speaker() != tom.id
  }
}

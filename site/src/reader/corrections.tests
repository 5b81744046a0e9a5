import ../fixtures { Beat, Player, exchange, first_name, ida, players, story_of, tom }
import ../story/scene_marks { Presence, SceneMark }
import ./reading { Line, Reading }

fn there(person: Person) -> SceneMark { SceneMark { at: 0, person, presence: :from_the_start } }
fn away(person: Person) -> SceneMark { SceneMark { at: 0, person, presence: :absent } }

fn lines_in(text: Str, marks: [SceneMark]) -> List<Line> {
  Reading(text, players, marks: marks).lines
}

fn speakers(text: Str, marks: [SceneMark]) -> Text {
  lines_in(text, marks).map(line => line.verdict.speaker().map(first_name) else "?").join(" ")
}

const opening = "“A,” said Ruth.\n“B,” said Tom."

test "someone who's there from the start is there in that scene alone, until they leave" {
  marks = [there(:character(tom.id))]
  expect speakers("They sat in the car.\n{exchange}\n* * *\n{exchange}", marks)
    == "Ruth Tom Ruth Tom Ruth ? ? ?"
  expect speakers("Tom left the room.\n{exchange}", marks) == "Ruth ? ? ?"
}

test "that's as if the scene opened by naming them, in any story" (beats: List<Beat>, who: Player) {
  story = story_of(beats)
  expect lines_in(story, [there(:character(who))]).map(line => line.verdict)
    == lines_in("It rained on {first_name(who)}.\n{story}", []).map(line => line.verdict)
}

test "someone else who's there takes turns, or makes a third, and is the first stranger named" {
  marks = [there(:someone_else)]
  expect speakers("{exchange}\n“Well?” said Ruth.\n“Wait,” said the doctor.\n“Oh.”", marks)
    == "Ruth ? Ruth ? Ruth ? Ruth"
  expect speakers("Ruth sat with the doctor.\n{exchange}", marks) == "Ruth ? Ruth ?"
  expect speakers("Ruth and Tom sat.\n{exchange}", marks) == "Ruth ? ? ?"
  expect Reading("I sat.\n{exchange}", players[..3], marks: marks).lines[0].company.size == 3
}

test "someone who isn't in the scene is there from the line whose tag names them" {
  text = "Ruth, Tom and Ida sat in the car.\n{exchange}\n“Drive,” said Ida.\n“Where?”"
  marks = [away(:character(ida.id))]
  expect speakers(text, marks) == "Ruth Tom Ruth Tom Ida ?"
  expect lines_in(text, marks).map(line => line.company.size) == [2, 2, 2, 2, 3, 3]
  expect lines_in(text, marks)[5].company[2].cause == :speech(4)
  expect speakers("“No,” said Tom and Ida.\nIda sat. “Well.”", marks) == "? Ida"
  expect speakers("“Well.” It was late. “No,” said Ida.", marks) == "Ida Ida"
}

test "no pronoun fits them until then" {
  text = "“A,” said Ruth.\n“B,” he said.\n“C,” said Tom.\n“D,” he said."
  expect speakers(text, []) == "Ruth Tom Tom Tom"
  expect speakers(text, [away(:character(tom.id))]) == "Ruth ? Tom Tom"
  expect speakers("“A,” she said.", [away(:character(ida.id))]) == "Ruth"
}

test "a stranger who isn't in the scene casts no doubt, but still has their own tag" {
  text = "{opening}\nHer mother had always warned her. “C,” she said.\n“D.”\n“E,” said the porter."
  expect speakers(text, []) == "Ruth Tom ? ? ?"
  expect speakers(text, [away(:someone_else)]) == "Ruth Tom Ruth Tom ?"
}

test "in any story, they have no line and aren't shown until a tag names them" (
  beats: List<Beat>,
  who: Player,
) {
  for line in lines_in("{story_of(beats)}\n\nRain.\n“Here,” said {first_name(who)}.", [
    away(:character(who)),
  ]) {
    if line.verdict is :heard(speaker, :tag | :runs_into_tag) and speaker == who { return }
    expect line.verdict.speaker() != who
    expect not line.company.any(person => person.voice == :member(who))
  }

  panic("the tag always wins")
}

test "a mark changes no line outside its scene" (
  beats: List<Beat>,
  who: Player,
  presence: Presence,
) {
  scene = "* * *\n{story_of(beats)}\n"
  (text, count) = (scene.repeat(3), lines_in(scene, []).size)
  plain = lines_in(text, [])
  for at in [scene.size, 2 * scene.size - 1] {
    marked = lines_in(text, [SceneMark { at, person: :character(who), presence }])
    expect marked[..count] == plain[..count] and marked[2 * count..] == plain[2 * count..]
  }
}

test "the clues that they displaced count again" {
  frame = each(
    "Tom sat. <X> had loved it. “C.”",
    "“C.” <X> had loved it. Tom sat.",
    "<X> had loved it, and Tom sat. “C.”",
    "Ruth said nothing. <X> had loved it.\n“C.”",
    "Ruth sat. <X> had loved it. She left the room.\n“C.”",
    "<X> had loved it, and Tom spat, “C.”",
    "Tom sat. <X> had loved it.\n“C.”",
    "Ruth, Tom and <X> walked out.\n“C.”",
  )
  unmentioned = speakers("{opening}\n{frame.replace("<X>", "The town")}\n“D.”", [])
  for (name, person) in [("Ida", Person.character(ida.id)), ("Her mother", Person.someone_else)] {
    expect speakers("{opening}\n{frame.replace("<X>", name)}\n“D.”", [away(person)]) == unmentioned
  }
}

const jumble = """
  Ruth Tom Ida I me we they he she her him the doctor men Mr. Voss ’s and with for of about if both
  left went out came back thought waited turned to looked at said asked was , . ; “No,” “Well?” “Tom!”
  """

test "no jumble of words gives a line to someone who isn't there, or a first turn in a crowd" (
  picks: List<u8>,
) {
  words = jumble.words().list() + ["\n", "\n“Yes.”\n"]
  text = "Ida sat. “A,” said Ruth.\n"
    + picks.map(pick => words[Int(pick) % words.size]).join(" ").replace(" ’s", "’s")
  var is_tagged = false
  for line in lines_in("{text}\n“Yes.”", [away(:character(tom.id))]) {
    if line.verdict is :heard(_, :two_alone(_)) {
      expect line.company.count(person => person.whereabouts is not :left(_)) == 2
    }

    names_tom = line.verdict is :heard(speaker, :tag | :same_paragraph) and speaker == tom.id
    is_tagged = is_tagged or names_tom or line.verdict == :unclear(:several)
    expect is_tagged or line.verdict.speaker() != tom.id
  }
}

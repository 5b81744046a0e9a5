import ../fixtures { Beat, Player, ida, nick, players, ruth, tom }
import ../reader/reading { Reading }
import ../story/cast { Pronoun, objection }
import ../story/intents { Cutting }
import ../story/manuscript { Manuscript }
import ../story/splice { Splice }
import ./review { notes_on }

// The paragraph as each suggestion for its first line would leave it.
pub fn tagged(paragraph: Str, speaker: Character = ruth, tense: Tense = :past) -> List<Text> {
  suggest(paragraph, 0, speaker, Names(players), tense)
    .map(suggestion => suggestion.applied_to(paragraph))
}

pub fn words_spoken(text: Str) -> List<Text> {
  speech = Reading(text, players).lines.map(line => line.words).join(" ")
  tokens.tokenize_all(speech).filter(token => not token.is_punctuation()).map(token => token.word)
}

fn can_tag_everyone(cast: [Character]) -> Bool {
  names = Names(cast)
  ["“No.”", "“It was May.", "“No,” said Bo.", "It was a “cure” of sorts."].all(
    paragraph => cast.all(
      speaker => Tense.all.all(tense => not suggest(paragraph, 0, speaker, names, tense).is_empty())
    )
  )
}

const scraps = """
  “ ” " ‘ ’ , . ? — ’s Ruth Tom Mr. she I the her and said says went on poor é
  : ; heard say herself who when until then told to spat out waiter men later of smiled
  screamed as had it was not what B. St. hearing
  """.words()
  .list()

const name_parts = """
  Ruth Tom Avery Pell Ann Mr. Mrs. Dr. St. Jr. J. I Old the old woman de Will It You Tom’s Mary-Jo
  O’Neil 007 Élise 李 and to heard Said said said. says ask
  """.words()
  .list()

type NameParts = List<u8> where 1 <= it.size <= 3

test "a bare line can be tagged in three ways" {
  expect tagged("“No.”") == ["“No,” said Ruth.", "“No,” Ruth said.", "Ruth said, “No.”"]
}

test "the punctuation suits the line" {
  expect tagged("“Why?”")[0] == "“Why?” asked Ruth."
  expect tagged("'Well...' Tom sat.")[0] == "'Well...' said Ruth. Tom sat."
  expect tagged("“No”")[0] == "“No,” said Ruth."
  expect tagged("‘No’.")[0] == "‘No’ said Ruth."
  expect tagged("“Here,” and a key fell.")[0] == "“Here,” said Ruth, and a key fell."
  expect tagged("‘It was May.") == ["Ruth said, ‘It was May."]
  expect tagged("Tom sat“No.") == ["Tom sat, and Ruth said, “No."]
  expect tagged("Ask the Dr. “No.") == ["Ask the Dr., and Ruth said, “No."]
  expect tagged("“It was May.") == ["Ruth said, “It was May."]
}

test "a long speech is tagged after its first sentence" {
  expect tagged("“Ask Dr. Watt. He was there the whole evening, and he saw it all.”")[0]
    == "“Ask Dr. Watt,” said Ruth. “He was there the whole evening, and he saw it all.”"
}

test "a tag follows the story's tense and its narrator" {
  expect tagged("“No.”", tense: :present)[0] == "“No,” says Ruth."
  expect tagged("“No.”", speaker: nick, tense: :present) == ["“No,” I say.", "I say, “No.”"]
  expect tagged("“No,” replies Tom.", speaker: nick) == ["“No,” I reply."]
  expect tagged("“No,” I hiss.") == ["“No,” Ruth hisses."]
  expect wording.tense_of("“Who said so?” Tom says. “You,” I say.") == :present
}

test "a new tag doesn't become the end of a list of names" {
  expect tagged("Ida, Tom “No") == ["Ida, Tom; Ruth said, “No"]
  expect not tagged("Ruth,Ruth“").is_empty()
}

test "a suggestion doesn't run into the next quotation's opening mark" {
  paragraph = "“No.”, Mr.‘Yes.’"
  revisions = tagged(paragraph)
  expect not revisions.is_empty()
    and revisions.all(revised => words_spoken(revised) == ["no", "yes"])
}

test "a quoted phrase can be given a tag after it, even if someone is called “and”" {
  expect tagged("It was a “cure” of sorts.")[0] == "It was a “cure,” said Ruth, of sorts."
  expect can_tag_everyone(players + [Character { id: 5, name: "and", pronoun: :she }])
}

test "a speech of several lines can be given to anyone, and stays whole" {
  paragraph = each(
    "“Roses are red,\nviolets are blue.”",
    "\"Roses are red,\nviolets are blue,\" said Ida. \"So.\"",
    "‘Roses are red,\nviolets are blue. Sugar is sweet,\nand so, I’m told, are you.’",
  )
  for speaker in [ruth, tom, nick] {
    revisions = tagged(paragraph, speaker: speaker)
    expect not revisions.is_empty()
    for revised in revisions {
      expect Reading(revised, players).lines.all(line => line.verdict.speaker() == speaker.id)
      expect words_spoken(revised) == words_spoken(paragraph.replace("\n", " "))
    }
  }
}

test "any line can be given to anyone, and no spoken word changes" (
  first: Beat,
  second: Beat,
  third: Beat,
) {
  paragraph = "{first.text()} {second.text()} {third.text()}"
  for index in 0..Reading(paragraph, players).lines.size {
    for speaker in [ruth, tom, ida, nick] {
      suggestions = suggest(paragraph, index, speaker, Names(players), :past)
      expect not suggestions.is_empty()
      for suggestion in suggestions {
        revised = suggestion.applied_to(paragraph)
        expect Reading(revised, players).lines[index].verdict == :heard(speaker.id, :tag)
        expect words_spoken(revised) == words_spoken(paragraph)
      }
    }
  }
}

test "any jumble of words can be read, and its first line tagged" (picks: List<(u8, Bool)>) {
  paragraph = picks
    .map(
      ((pick, is_spaced)) => scraps[Int(pick) % scraps.size] + (if is_spaced { " " } else { "" })
    )
    .join("")
  expect Reading(paragraph, players).lines.is_empty() or not tagged(paragraph).is_empty()
}

test "a name that ends in a full stop can be given a line" {
  expect can_tag_everyone(
    players + [Character { id: 5, name: each("Tom Jr.", "Bo.."), pronoun: :he }]
  )
}

test "whatever names the cast accepts, anyone in it can be given a line" (
  parts: NameParts,
  pronoun: Pronoun,
) {
  name = parts.map(part => name_parts[Int(part) % name_parts.size]).join(" ")
  newcomer = Character { id: 5, name, pronoun }
  expect objection(players, newcomer) is not none or can_tag_everyone(players + [newcomer])
}

test "taking a suggestion mends the mismatch, and every declaration stays on its line" (
  above: Beat,
  first: Beat,
  second: Beat,
  below: Beat,
  who: Player,
) {
  paragraph = "{first.text()} {second.text()}"
  text = "{above.text()}\n{paragraph}\n{below.text()}"
  read = Reading(text, players)
  speakers = List.filled_by(read.lines.size, number => players[(who + number) % players.size])
  var declared = Manuscript("", text, players)
  for number, line in read.lines {
    declared.declare(line.span.start, :character(speakers[number].id))
  }

  passage = read.passages[1]
  for number in passage.first_line..passage.end_line {
    for suggestion in suggest(
      paragraph,
      number - passage.first_line,
      speakers[number],
      Names(players),
      :past,
    ) {
      revised = "{above.text()}\n{suggestion.applied_to(paragraph)}\n{below.text()}"
      caret = passage.span.start + suggestion.replaced.start + suggestion.text.size
      var taken = copy declared, cuttings = List<Cutting>()
      _ = taken.rewrite(revised, Splice.between(text, revised, caret), edit cuttings)

      notes = notes_on(Reading(revised, players).lines, taken.intents, :typical)
      expect notes[number].standing == :clear and notes[number].meant is not none
      expect notes.filter(note => note.meant is not none).filter_map(note => note.owner())
        == speakers.map(speaker => speaker.id)
    }
  }
}

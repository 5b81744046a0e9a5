import ../fixtures { Beat, Player, ida, nick, players, ruth, tom }
import ../reader/reading { Reading }
import ../story/cast { Pronoun, objection }
import ../story/intents { Cutting }
import ../story/manuscript { Manuscript }
import ../story/splice { Splice }
import ./review { notes_on }

fn tagged(paragraph: Str, speaker: Character = ruth, tense: Tense = :past) -> List<Text> {
  suggest(paragraph, 0, speaker, Names(players), tense)
    .map(suggestion => suggestion.applied_to(paragraph))
}

test "a bare line can be tagged in three ways" {
  expect tagged("“No.”") == ["“No,” said Ruth.", "“No,” Ruth said.", "Ruth said, “No.”"]
}

test "the punctuation suits the line" {
  expect tagged("“Why?”")[0] == "“Why?” asked Ruth."
  expect tagged("'Well...' Tom sat.")[0] == "'Well...' said Ruth. Tom sat."
  expect tagged("“No”")[0] == "“No,” said Ruth."
  expect tagged("‘No’.")[0] == "‘No’ said Ruth."
  expect tagged("“Here,” and a key fell.")[0] == "“Here,” said Ruth, and a key fell."
  expect tagged("‘It was May.") == ["Ruth said, ‘It was May."]
  expect tagged("Tom sat“No.") == ["Tom sat, and Ruth said, “No."]
  expect tagged("Ask the Dr. “No.") == ["Ask the Dr., and Ruth said, “No."]
  expect tagged("“It was May.") == ["Ruth said, “It was May."]
}

test "a long speech is tagged after its first sentence" {
  expect tagged("“Ask Dr. Watt. He was there the whole evening, and he saw it all.”")[0]
    == "“Ask Dr. Watt,” said Ruth. “He was there the whole evening, and he saw it all.”"
}

test "a wrong or vague tag is changed, and no second one is added" {
  expect tagged("“No,” whispered Tom sadly.") == ["“No,” whispered Ruth sadly."]
  expect tagged("“No,” she had said.") == ["“No,” Ruth had said."]
  expect tagged("“No,” came Tom’s voice.") == ["“No,” said Ruth."]
}

test "a tag follows the story's tense and its narrator" {
  expect tagged("“No.”", tense: :present)[0] == "“No,” says Ruth."
  expect tagged("“No.”", speaker: nick, tense: :present) == ["“No,” I say.", "I say, “No.”"]
  expect tagged("“No,” replies Tom.", speaker: nick) == ["“No,” I reply."]
  expect tagged("“No,” I hiss.") == ["“No,” Ruth hisses."]
  expect wording.tense_of("“Who said so?” Tom says. “You,” I say.") == :present
}

fn words_spoken(text: Str) -> List<Text> {
  speech = Reading(text, players).lines.map(line => line.words).join(" ")
  tokens.tokenize_all(speech).filter(token => not token.is_mark()).map(token => token.word)
}

test "any line can be given to anyone, and no spoken word changes" (
  first: Beat,
  second: Beat,
  third: Beat,
) {
  paragraph = "{first.text()} {second.text()} {third.text()}"
  for index in 0..Reading(paragraph, players).lines.size {
    for speaker in [ruth, tom, ida, nick] {
      suggestions = suggest(paragraph, index, speaker, Names(players), :past)
      expect not suggestions.is_empty()
      for suggestion in suggestions {
        revised = suggestion.applied_to(paragraph)
        expect Reading(revised, players).lines[index].verdict == :heard(speaker.id, :tag)
        expect words_spoken(revised) == words_spoken(paragraph)
      }
    }
  }
}

const scraps = """
  “ ” " ‘ ’ , . ? — ’s Ruth Tom Mr. she I the her and said says went on poor é
  : ; heard say herself who when until then told to spat out waiter men later of smiled
  screamed as had it was not what B. St. hearing
  """.words()
  .list()

test "any jumble of words can be read, and its first line tagged" (picks: List<(u8, Bool)>) {
  paragraph = picks
    .map(
      ((pick, is_spaced)) => scraps[Int(pick) % scraps.size] + (if is_spaced { " " } else { "" })
    )
    .join("")
  expect Reading(paragraph, players).lines.is_empty() or not tagged(paragraph).is_empty()
}

test "someone who's spoken to gets a plain tag, and doesn't talk to himself" {
  paragraph = each("“No,” Ruth told Tom.", "“No,” Ruth said to Tom.")
  expect tagged(paragraph, speaker: tom) == ["“No,” said Tom."]
}

test "a tag that can't be read is replaced, and not left beside the new one" {
  paragraph = each("“No,” the waiter spat.", "“No,” spat the waiter.")
  expect tagged(paragraph, speaker: tom) == ["“No,” said Tom."]
}

// The words outside the quotation marks, cut at each "and".
fn clauses_in(paragraph: Str) -> List<List<Text>> {
  narration = paragraph.split_text("”").map(part => part.cut_text("“").0).join(" ")
  narration.split_text(" and ").map(clause => tokens.tokenize_all(clause).map(token => token.word))
}

const verbs_in_frames = ["said", "say", "told", "asked", "whispered", "spat", "shot"]

test "whoever is meant, a tagged line is left with one tag, and nobody is their own listener" {
  frame = each(
    "“No,” <S> told <O>.",
    "“No?” <S> had quietly asked <O>, smiling.",
    "“No,” said <S> to <O>, “never.”",
    "“No,” <S> whispered, turning to <O>.",
    "“No!” shot back <S> at <O>.",
    "“No,” spat <S> at <O>, “never.”",
    "“No,” <S> spat at <O>, “never.”",
    "“No,” <S> heard <O> say.",
    "<S> told <O>, “No.”",
    "<S> turned to <O> and said, “No.”",
    "<S> turned and said to <O>: “No.”",
    "Turning to <O>, <S> said, “No.”",
    "<S> turned and heard <O> say, “No.”",
    "<S> looked at Ida, who said, “No.”",
    "Ida waited until <S> said, “No.”",
  )
  for (subject, object) in [
    ("Ruth", "Tom"), ("Tom", "me"), ("I", "Ruth"), ("she", "Tom"), ("the waiter", "Tom"),
  ] {
    paragraph = frame.replace("<S>", subject).replace("<O>", object)
    for index in 0..paragraph.count("“") {
      for (speaker, called) in [(ruth, "ruth"), (tom, "tom"), (ida, "ida"), (nick, "i me")] {
        suggestions = suggest(paragraph, index, speaker, Names(players), :past)
        expect not suggestions.is_empty()
        for suggestion in suggestions {
          revised = suggestion.applied_to(paragraph)
          clauses = clauses_in(revised)
          expect Reading(revised, players).lines[index].verdict == :heard(speaker.id, :tag)
          expect words_spoken(revised) == words_spoken(paragraph)
          expect clauses.sum(words => words.count(word => verbs_in_frames.has(word))) == 1
          expect clauses.all(words => words.count(word => called.words().list().has(word)) <= 1)
        }
      }
    }
  }
}

test "a plain tag takes the place of no more than the old one" {
  (paragraph, expected) = each(
    ("“No,” Ruth told him, putting down the cup.", "“No,” said Tom, putting down the cup."),
    ("“No?” Ruth asked Ida and Tom. “Why?”", "“No?” asked Tom. “Why?”"),
    ("“No,” Ruth turned to Tom and said.", "“No,” said Tom."),
    ("“No,” said Ruth, and gave Tom the key.", "“No,” said Tom, and Ruth gave Tom the key."),
    ("“No,” the waiter, who was tired, spat, and left.", "“No,” said Tom, and left."),
    ("Ruth turned to Tom and said, “No.”", "Ruth turned to Tom, who said, “No.”"),
    ("Ruth looked at Ida, who said, “No.”", "Ruth looked at Ida, and Tom said, “No.”"),
    ("Tom looked at Ida, who said, “No.”", "Tom looked at Ida, and said, “No.”"),
    ("When Tom came in, Ruth said, “No.”", "When Tom came in, Tom said, “No.”"),
    ("“No,” turning to Tom.", "“No,” said Tom."),
    ("The waiter spat, “No.”", "The waiter spat, and Tom said, “No.”"),
    ("Ruth spat, “No.”", "Ruth spat, and Tom said, “No.”"),
  )
  expect tagged(paragraph, speaker: tom) == [expected]
}

test "a tag keeps its own words if the one who's meant isn't its listener" {
  expect tagged("“No,” Ida told Tom.") == ["“No,” Ruth told Tom."]
  expect tagged("“No,” she told her.") == ["“No,” Ruth told her."]
  expect tagged("“No,” shot back Tom, taking her cup.") == ["“No,” shot back Ruth, taking her cup."]
  expect tagged("It was Tom who said, “No.”") == ["It was Ruth who said, “No.”"]
  expect tagged("Ida waited until Tom said, “No.”") == ["Ida waited until Ruth said, “No.”"]
  expect tagged("“No,” sighs Tom.", speaker: nick, tense: :present) == ["“No,” I say."]
}

fn can_tag_everyone(cast: [Character]) -> Bool {
  names = Names(cast)
  ["“No.”", "“It was May.", "“No,” said Bo.", "It was a “cure” of sorts."].all(
    paragraph => cast.all(
      speaker => Tense.all.all(tense => not suggest(paragraph, 0, speaker, names, tense).is_empty())
    )
  )
}

test "a name that ends in a full stop can be given a line" {
  expect can_tag_everyone(
    players + [Character { id: 5, name: each("Tom Jr.", "Bo.."), pronoun: :he }]
  )
}

const name_parts = """
  Ruth Tom Avery Pell Ann Mr. Mrs. Dr. St. Jr. J. I Old the old woman de Will It You Tom’s Mary-Jo
  O’Neil 007 Élise 李 and to heard Said said said. says ask
  """.words()
  .list()

type NameParts = List<u8> where 1 <= it.size <= 3

test "whatever names the cast accepts, anyone in it can be given a line" (
  parts: NameParts,
  pronoun: Pronoun,
) {
  name = parts.map(part => name_parts[Int(part) % name_parts.size]).join(" ")
  newcomer = Character { id: 5, name, pronoun }
  expect objection(players, newcomer) is not none or can_tag_everyone(players + [newcomer])
}

test "taking a suggestion mends the mismatch, and every declaration stays on its line" (
  above: Beat,
  first: Beat,
  second: Beat,
  below: Beat,
  who: Player,
) {
  paragraph = "{first.text()} {second.text()}"
  text = "{above.text()}\n{paragraph}\n{below.text()}"
  read = Reading(text, players)
  speakers = List.filled_by(read.lines.size, number => players[(who + number) % players.size])
  var declared = Manuscript("", text, players)
  for number, line in read.lines {
    declared.declare(line.span.start, :character(speakers[number].id))
  }

  passage = read.passages[1]
  for number in passage.first_line..passage.end_line {
    for suggestion in suggest(
      paragraph,
      number - passage.first_line,
      speakers[number],
      Names(players),
      :past,
    ) {
      revised = "{above.text()}\n{suggestion.applied_to(paragraph)}\n{below.text()}"
      caret = passage.span.start + suggestion.replaced.start + suggestion.text.size
      var taken = copy declared, cuttings = List<Cutting>()
      _ = taken.rewrite(revised, Splice.between(text, revised, caret), edit cuttings)

      notes = notes_on(Reading(revised, players).lines, taken.intents, :typical)
      expect notes[number].standing == :clear and notes[number].meant is not none
      expect notes.filter(note => note.meant is not none).filter_map(note => note.owner())
        == speakers.map(speaker => speaker.id)
    }
  }
}

test "a suggestion doesn't run into the next quotation's opening mark" {
  paragraph = "“No.”, Mr.‘Yes.’"
  revisions = tagged(paragraph)
  expect not revisions.is_empty()
    and revisions.all(revised => words_spoken(revised) == ["no", "yes"])
}

test "a suggestion doesn't keep words that suited only the old subject" {
  paragraph = each("“No,” I sigh.", "“No,” Tom’s voice broke.", "“No,” say Tom and Ida together.")
  expect tagged(paragraph, tense: :present) == ["“No,” says Ruth."]
  expect tagged("The next morning Tom said, “No.”") == ["The next morning Ruth said, “No.”"]
}

test "a suggestion's verbs agree with their subjects, whoever spoke and whoever is meant" {
  frame = each(
    "“No,” <S> say<s>.",
    "“No,” <S> sigh<s>.",
    "“No,” <S> <be> saying.",
    "<S> turn<s> and say<s>, “No.”",
    "“No,” <S> say<s>, and turn<s> away.",
  )
  plain_forms = ["say", "sigh", "turn", "am", "are"]
  third_forms = ["says", "sighs", "turns", "is"]
  for (subject, s, be) in [
    ("Tom", "s", "is"), ("I", "", "am"), ("we", "", "are"), ("they", "", "are"),
  ] {
    paragraph = frame.replace("<S>", subject).replace("<s>", s).replace("<be>", be)
    for speaker in [ruth, nick] {
      [revised] =
        tagged(paragraph, speaker: speaker, tense: :present) else panic("a tag has one change")
      var is_third = speaker == ruth
      for word in clauses_in(revised).flat_map(words => words) {
        if word is "ruth" | "tom" | "i" | "we" | "they" { is_third = word is "ruth" | "tom" }
        expect if is_third { not plain_forms.has(word) } else { not third_forms.has(word) }
      }
    }
  }
}

test "a suggestion keeps whatever comes before the subject" {
  opening = each(
    "The next morning",
    "One day",
    "A minute later",
    "The next day at breakfast",
    "At last",
    "Yesterday",
  )
  expect tagged("{opening} {each("Tom", "he")} said, “No.”") == ["{opening} Ruth said, “No.”"]
}

test "a quoted phrase can be given a tag after it, even if someone is called “and”" {
  expect tagged("It was a “cure” of sorts.")[0] == "It was a “cure,” said Ruth, of sorts."
  expect can_tag_everyone(players + [Character { id: 5, name: "and", pronoun: :she }])
}

test "a new tag doesn't become the end of a list of names" {
  expect tagged("Ida, Tom “No") == ["Ida, Tom; Ruth said, “No"]
  expect not tagged("Ruth,Ruth“").is_empty()
}

test "only the name changes if the one who's meant is just mentioned in the narration" {
  narration =
    each("pouring the wine into Tom’s glass", "looking out at the roses that Tom had planted")
  expect tagged("“C,” said Ruth, {narration}.", speaker: tom) == ["“C,” said Tom, {narration}."]
}

test "whatever narration goes with a tag, only the name changes unless she meant its listener" {
  frame = each(
    "“No,” said <S>, <N>.",
    "“No?” <S> asked, <N>. “Why?”",
    "“No,” <S> whispered, smiling and <N>.",
    "“No,” <S> told Ida, <N>, “never.”",
    "<N>, <S> said, “No.”",
    "<S> said, <N>, “No.”",
    "<S>, <N>, said, “No.”",
  )
  for narration in [
    "pouring the wine into Tom’s glass",
    "looking at Tom’s hands",
    "looking out at the roses that Tom had planted",
    "setting a place for Tom",
    "handing Tom the keys",
    "passing the salt to him",
    "thinking of Tom",
    "with a sigh that Tom knew well",
    "pouring the last of the wine and looking at Tom",
  ] {
    written = frame.replace("<N>", narration)
    expect tagged(written.replace("<S>", "Ruth"), speaker: tom) == [written.replace("<S>", "Tom")]
  }
}

test "narration in a tag's own phrase is kept too, and so is any beyond its listener" {
  (paragraph, expected) = each(
    ("“No,” said Ruth from behind Tom’s chair.", "“No,” said Tom from behind Tom’s chair."),
    ("“No,” said Ruth over the din Tom made.", "“No,” said Tom over the din Tom made."),
    ("“No,” said Ruth with a sigh for Tom.", "“No,” said Tom with a sigh for Tom."),
    ("“No,” Ruth told Tom, filling Tom’s glass.", "“No,” said Tom, filling Tom’s glass."),
    ("“No,” filling Tom’s glass.", "“No,” said Tom, filling Tom’s glass."),
  )
  expect tagged(paragraph, speaker: tom)[0] == expected
}

test "a speech of several lines can be given to anyone, and stays whole" {
  paragraph = each(
    "“Roses are red,\nviolets are blue.”",
    "\"Roses are red,\nviolets are blue,\" said Ida. \"So.\"",
    "‘Roses are red,\nviolets are blue. Sugar is sweet,\nand so, I’m told, are you.’",
  )
  for speaker in [ruth, tom, nick] {
    revisions = tagged(paragraph, speaker: speaker)
    expect not revisions.is_empty()
    for revised in revisions {
      expect Reading(revised, players).lines.all(line => line.verdict.speaker() == speaker.id)
      expect words_spoken(revised) == words_spoken(paragraph.replace("\n", " "))
    }
  }
}

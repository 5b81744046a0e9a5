import ../fixtures { ida, nick, players, ruth, tom }
import ../prose/names { Names }
import ../reader/reading { Reading }
import ./suggestions { suggest, tagged, words_spoken }

// The words outside the quotation marks, cut at each "and".
fn clauses_in(paragraph: Str) -> List<List<Text>> {
  narration = paragraph.split_text("”").map(part => part.cut_text("“").0).join(" ")
  narration.split_text(" and ").map(clause => tokens.tokenize_all(clause).map(token => token.word))
}

const verbs_in_frames = ["said", "say", "told", "asked", "whispered", "spat", "shot"]

test "a wrong or vague tag is changed, and no second one is added" {
  expect tagged("“No,” whispered Tom sadly.") == ["“No,” whispered Ruth sadly."]
  expect tagged("“No,” she had said.") == ["“No,” Ruth had said."]
  expect tagged("“No,” came Tom’s voice.") == ["“No,” said Ruth."]
}

test "a tag that can't be read is replaced, and not left beside the new one" {
  paragraph = each("“No,” the waiter spat.", "“No,” spat the waiter.")
  expect tagged(paragraph, speaker: tom) == ["“No,” said Tom."]
}

test "a tag keeps its own words if the one who's meant isn't its listener" {
  expect tagged("“No,” Ida told Tom.") == ["“No,” Ruth told Tom."]
  expect tagged("“No,” she told her.") == ["“No,” Ruth told her."]
  expect tagged("“No,” shot back Tom, taking her cup.") == ["“No,” shot back Ruth, taking her cup."]
  expect tagged("It was Tom who said, “No.”") == ["It was Ruth who said, “No.”"]
  expect tagged("Ida waited until Tom said, “No.”") == ["Ida waited until Ruth said, “No.”"]
  expect tagged("“No,” sighs Tom.", speaker: nick, tense: :present) == ["“No,” I say."]
}

test "a suggestion keeps whatever comes before the subject" {
  opening = each(
    "The next morning",
    "One day",
    "A minute later",
    "The next day at breakfast",
    "At last",
    "Yesterday",
  )
  expect tagged("{opening} {each("Tom", "he")} said, “No.”") == ["{opening} Ruth said, “No.”"]
}

test "only the name changes if the one who's meant is just mentioned in the narration" {
  narration =
    each("pouring the wine into Tom’s glass", "looking out at the roses that Tom had planted")
  expect tagged("“C,” said Ruth, {narration}.", speaker: tom) == ["“C,” said Tom, {narration}."]
}

test "whatever narration goes with a tag, only the name changes unless she meant its listener" {
  frame = each(
    "“No,” said <S>, <N>.",
    "“No?” <S> asked, <N>. “Why?”",
    "“No,” <S> whispered, smiling and <N>.",
    "“No,” <S> told Ida, <N>, “never.”",
    "<N>, <S> said, “No.”",
    "<S> said, <N>, “No.”",
    "<S>, <N>, said, “No.”",
  )
  for narration in [
    "pouring the wine into Tom’s glass",
    "looking at Tom’s hands",
    "looking out at the roses that Tom had planted",
    "setting a place for Tom",
    "handing Tom the keys",
    "passing the salt to him",
    "thinking of Tom",
    "with a sigh that Tom knew well",
    "pouring the last of the wine and looking at Tom",
  ] {
    written = frame.replace("<N>", narration)
    expect tagged(written.replace("<S>", "Ruth"), speaker: tom) == [written.replace("<S>", "Tom")]
  }
}

test "narration in a tag's own phrase is kept too, and so is any beyond its listener" {
  (paragraph, expected) = each(
    ("“No,” said Ruth from behind Tom’s chair.", "“No,” said Tom from behind Tom’s chair."),
    ("“No,” said Ruth over the din Tom made.", "“No,” said Tom over the din Tom made."),
    ("“No,” said Ruth with a sigh for Tom.", "“No,” said Tom with a sigh for Tom."),
    ("“No,” Ruth told Tom, filling Tom’s glass.", "“No,” said Tom, filling Tom’s glass."),
    ("“No,” filling Tom’s glass.", "“No,” said Tom, filling Tom’s glass."),
  )
  expect tagged(paragraph, speaker: tom)[0] == expected
}

test "someone who's spoken to gets a plain tag, and doesn't talk to himself" {
  paragraph = each("“No,” Ruth told Tom.", "“No,” Ruth said to Tom.")
  expect tagged(paragraph, speaker: tom) == ["“No,” said Tom."]
}

test "a plain tag takes the place of no more than the old one" {
  (paragraph, expected) = each(
    ("“No,” Ruth told him, putting down the cup.", "“No,” said Tom, putting down the cup."),
    ("“No?” Ruth asked Ida and Tom. “Why?”", "“No?” asked Tom. “Why?”"),
    ("“No,” Ruth turned to Tom and said.", "“No,” said Tom."),
    ("“No,” said Ruth, and gave Tom the key.", "“No,” said Tom, and Ruth gave Tom the key."),
    ("“No,” the waiter, who was tired, spat, and left.", "“No,” said Tom, and left."),
    ("Ruth turned to Tom and said, “No.”", "Ruth turned to Tom, who said, “No.”"),
    ("Ruth looked at Ida, who said, “No.”", "Ruth looked at Ida, and Tom said, “No.”"),
    ("Tom looked at Ida, who said, “No.”", "Tom looked at Ida, and said, “No.”"),
    ("When Tom came in, Ruth said, “No.”", "When Tom came in, Tom said, “No.”"),
    ("“No,” turning to Tom.", "“No,” said Tom."),
    ("The waiter spat, “No.”", "The waiter spat, and Tom said, “No.”"),
    ("Ruth spat, “No.”", "Ruth spat, and Tom said, “No.”"),
  )
  expect tagged(paragraph, speaker: tom) == [expected]
}

test "whoever is meant, a tagged line is left with one tag, and nobody is their own listener" {
  frame = each(
    "“No,” <S> told <O>.",
    "“No?” <S> had quietly asked <O>, smiling.",
    "“No,” said <S> to <O>, “never.”",
    "“No,” <S> whispered, turning to <O>.",
    "“No!” shot back <S> at <O>.",
    "“No,” spat <S> at <O>, “never.”",
    "“No,” <S> spat at <O>, “never.”",
    "“No,” <S> heard <O> say.",
    "<S> told <O>, “No.”",
    "<S> turned to <O> and said, “No.”",
    "<S> turned and said to <O>: “No.”",
    "Turning to <O>, <S> said, “No.”",
    "<S> turned and heard <O> say, “No.”",
    "<S> looked at Ida, who said, “No.”",
    "Ida waited until <S> said, “No.”",
  )
  for (subject, object) in [
    ("Ruth", "Tom"), ("Tom", "me"), ("I", "Ruth"), ("she", "Tom"), ("the waiter", "Tom"),
  ] {
    paragraph = frame.replace("<S>", subject).replace("<O>", object)
    for index in 0..paragraph.count("“") {
      for (speaker, called) in [(ruth, "ruth"), (tom, "tom"), (ida, "ida"), (nick, "i me")] {
        suggestions = suggest(paragraph, index, speaker, Names(players), :past)
        expect not suggestions.is_empty()
        for suggestion in suggestions {
          revised = suggestion.applied_to(paragraph)
          clauses = clauses_in(revised)
          expect Reading(revised, players).lines[index].verdict == :heard(speaker.id, :tag)
          expect words_spoken(revised) == words_spoken(paragraph)
          expect clauses.sum(words => words.count(word => verbs_in_frames.has(word))) == 1
          expect clauses.all(words => words.count(word => called.words().list().has(word)) <= 1)
        }
      }
    }
  }
}

test "a suggestion doesn't keep words that suited only the old subject" {
  paragraph = each("“No,” I sigh.", "“No,” Tom’s voice broke.", "“No,” say Tom and Ida together.")
  expect tagged(paragraph, tense: :present) == ["“No,” says Ruth."]
  expect tagged("The next morning Tom said, “No.”") == ["The next morning Ruth said, “No.”"]
}

test "a suggestion's verbs agree with their subjects, whoever spoke and whoever is meant" {
  frame = each(
    "“No,” <S> say<s>.",
    "“No,” <S> sigh<s>.",
    "“No,” <S> <be> saying.",
    "<S> turn<s> and say<s>, “No.”",
    "“No,” <S> say<s>, and turn<s> away.",
  )
  plain_forms = ["say", "sigh", "turn", "am", "are"]
  third_forms = ["says", "sighs", "turns", "is"]
  for (subject, s, be) in [
    ("Tom", "s", "is"), ("I", "", "am"), ("we", "", "are"), ("they", "", "are"),
  ] {
    paragraph = frame.replace("<S>", subject).replace("<s>", s).replace("<be>", be)
    for speaker in [ruth, nick] {
      [revised] =
        tagged(paragraph, speaker: speaker, tense: :present) else panic("a tag has one change")
      var is_third = speaker == ruth
      for word in clauses_in(revised).flat_map(words => words) {
        if word is "ruth" | "tom" | "i" | "we" | "they" { is_third = word is "ruth" | "tom" }
        expect if is_third { not plain_forms.has(word) } else { not third_forms.has(word) }
      }
    }
  }
}

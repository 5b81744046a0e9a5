import ../fixtures { describe, first_name, players }
import ./vocabulary

fn parse(text: Str) -> Paragraph { Paragraph(text, Names(players)) }
fn clues_in(text: Str) -> List<OwnClues> { parse(text).quotes.map(quote => quote.clues) }
fn tags_in(text: Str) -> List<Text> { clues_in(text).map(clues => describe(clues.tag)) }
fn actor_in(text: Str) -> Text { describe(clues_in(text)[0].action) }
fn called_in(text: Str) -> List<Text> { clues_in(text)[0].addressed.map(first_name) }

fn leavers_in(text: Str) -> List<Text> {
  parse(text).ending.events
    .filter_map(event => if event.move is :departs(id, _) { some(first_name(id)) } else { none })
}

test "each quotation in a paragraph gets its own tag" {
  expect tags_in("“Well,” said Ruth, “go.”") == ["Ruth", "Ruth"]
  expect tags_in("“No,” said Ruth, “Yes,” said Tom.") == ["Ruth", "Tom"]
  expect tags_in("“No,” said Ruth, “Yes,” spat Tom.") == ["Ruth", "Tom"]
  expect tags_in("Ruth said, “No,” kissed Tom, and left.") == ["Ruth"]
  expect tags_in("Ruth asked, “Why?” Tom answered, “Because.”") == ["Ruth", "Tom"]
  expect describe(clues_in("“No.” Tom flinched. “Never,” said Ruth.")[0].later_tag) == "Ruth"
}

test "the action is that of the nearest sentence's subject" {
  text = each(
    "Ruth looked at Tom. “No.”",
    "“No.” Ruth sat. Tom stood.",
    "Tom stood. Ruth sat. “No.” Ida slept.",
    "When Tom came in, Ruth stood. “No.”",
    "At last Ruth turned. “No.”",
    "Ruth’s left hand shook. “No.”",
    "Ruth stood. She sighed. “No.”",
    "The door opened and Ruth came in. It was late. “No.”",
    "Looking at Tom, Ruth sat. “No.”",
  )
  expect actor_in(text) == "Ruth"
}

test "someone who is only looked at, related to or silent isn't acting" {
  text = each("The dog ran to Tom. “No.”", "Tom’s mother sat. “No.”", "“Why?” Tom said nothing.")
  expect actor_in(text) == "-"
}

test "a stranger's gesture is an action, and a thing that happens to someone isn't" {
  expect actor_in("The waiter shrugged. “No.”") == "<the waiter>"
  expect actor_in(
    each("The door creaked. “No.”", "The dog bit Tom. “No.”", "The ball hit Tom hard. “No.”")
  ) == "-"
}

test "a name is in address when it's set off from the sentence" {
  expect called_in(
    each("“Tom, wait.”", "“Wait, Tom.”", "“Oh Tom!”", "“Tom?”", "“No.” She rose. “Go, Tom.”")
  ) == ["Tom"]
  expect called_in(
    each(
      "“Tom is late.”",
      "“Ask Tom.”",
      "“Tom.”",
      "“I saw Ida, Tom, and Ruth.”",
      "“Well, Tom’s late.”",
    )
  ) == []
}

test "the narration says who leaves" {
  text = each(
    "Ida left.",
    "Ida rose and quietly left the room.",
    "“Bye,” said Ida, and went out.",
    "“Bye,” shot back Ida, and went out.",
    "“Bye,” said Ida. She went to bed.",
  )
  expect leavers_in(text) == ["Ida"]
}

test "a thing that's left, or an exit that isn't made, takes nobody away" {
  text = each(
    "Ida left the key.",
    "Ida left the kitchen door open.",
    "Ida looked right, then left, and sat.",
    "Ida never went out.",
    "Ida sat and the lamp went out.",
    "Ida’s smile was gone.",
  )
  expect leavers_in(text) == []
}

test "quoted words inside the narrator's sentence are a phrase" {
  text = each(
    "Tom called it a “cure.”",
    "“Cure” was too strong.",
    "The word “cure” made Tom laugh.",
    "The “cure,” Tom thought, had failed.",
  )
  expect clues_in(text)[0].place == :phrase
  expect tags_in("Tom said “yes” at once.") == ["Tom"]
}

test "quoted words are a phrase where a noun would be, and speech straight after a verb of speech" {
  for verb in vocabulary.speech_verbs {
    for noun in ["the “cure”", "a “cure”", "his “cure”", "the so-called “cure”", "Ruth’s “cure”"] {
      for text in ["Ida {verb} Tom about {noun}.", "{noun} {verb} Ida nothing."] {
        expect clues_in(text)[0].place == :phrase
      }
    }

    if not vocabulary.has_other_sense(verb) {
      expect tags_in("Tom {verb} “yes.” Ida {verb} a “no.”") == ["Tom", "Ida"]
    }
  }
}
